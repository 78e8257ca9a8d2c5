// Carries what's proved of the packer's pieces over to the slips and keys that they stand for.
part of sheets

spec fn block_for(piece: Piece, blocks: [Block]) -> Block { blocks.get(piece.id) else :keys([]) }

proof fn counted_by_column(packed: [List<Piece>], piece: Piece) {
  claim packed.flat_map(column => column).count_of(piece)
    == packed.sum(column => column.count_of(piece))
}

proof fn pieces_are_all_placed(packed: [List<Piece>], pieces: [Piece]) {
  require every piece: Piece {
    packed.sum(column => column.count_of(piece)) == pieces.count_of(piece)
  }

  claim is_permutation(packed.flat_map(column => column), pieces)

  prove every piece: Piece {
    packed.flat_map(column => column).count_of(piece) == pieces.count_of(piece)
  } by {
    counted_by_column(packed, piece)
  }
}

proof fn columns_match(
  columns: [List<Block>],
  packed: [List<Piece>],
  blocks: [Block],
  block: Block,
) {
  require columns.size == packed.size
  require every i in 0..packed.size {
    is_permutation(columns[i], packed[i].map(piece => block_for(piece, blocks)))
  }

  claim columns.flat_map(column => column).count_of(block)
    == packed.flat_map(column => column).map(piece => block_for(piece, blocks)).count_of(block)

  if packed.size > 0 {
    spec last = packed.size - 1
    columns_match(columns[..last], packed[..last], blocks, block)
  }
}

proof fn blocks_are_all_placed(
  columns: [List<Block>],
  packed: [List<Piece>],
  pieces: [Piece],
  blocks: [Block],
) {
  require columns.size == packed.size and is_permutation(packed.flat_map(column => column), pieces)
  require every i in 0..packed.size {
    is_permutation(columns[i], packed[i].map(piece => block_for(piece, blocks)))
  }

  require pieces.size == blocks.size and every i in 0..pieces.size { pieces[i].id == i }
  claim is_permutation(columns.flat_map(column => column), blocks)

  prove pieces.map(piece => block_for(piece, blocks)) == blocks
  prove every block in columns.flat_map(column => column) + blocks {
    columns.flat_map(column => column).count_of(block) == blocks.count_of(block)
  } by {
    columns_match(columns, packed, blocks, block)
  }
}
