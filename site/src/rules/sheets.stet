// Lays slips and keys out on sheets. A sheet has two columns, so it comes apart with one cut down
// the middle and then straight cuts across.
import ./cards { TypesetCard }
import ./packing { Piece, pack }

part proofs/sheets

// In millimetres.
pub table Paper | width: Int | height: Int {
  a4            | 210        | 297
  letter        | 216        | 279
}

const margin = 10

pub fn Paper.room(self) -> Int { @height - 2 * margin }

// One thing to cut out.
pub type Block = slip(TypesetCard) | keys(List<TypesetCard>)

pub fn Block.height(self) -> Int {
  match self {
    :slip(card) => card.height()
    :keys(cards) => cards.sum(card => card.key_height())
  }
}

pub data Sheet { columns: List<List<Block>> }

// Keys are easiest to use on one card, so they're split up only if that saves a sheet.
const keys_to_a_card = [18, 4, 1]

pub fn lay_out(cards: [TypesetCard], paper: Paper, has_keys: Bool) -> List<Sheet> {
  claim prints_each_once(all_blocks(result), cards, has_keys)
  claim every sheet in result { stays_on_paper(sheet, paper) }

  if not has_keys { return layout_with(cards, [], paper) }
  layouts = keys_to_a_card.map(count => layout_with(cards, key_cards(cards, count, paper), paper))
  layouts.min_by(sheets => sheets.size) else panic("no layout was tried")
}

spec fn all_blocks(sheets: [Sheet]) -> [Block] {
  sheets.flat_map(sheet => sheet.columns).flat_map(column => column)
}

// Each card's slip is there exactly once, and so is its key if keys are wanted. Nothing else is.
spec fn prints_each_once(blocks: [Block], cards: [TypesetCard], has_keys: Bool) -> Bool {
  every card: TypesetCard {
    blocks.count_of(:slip(card)) == cards.count_of(card)
      and keys_for(card, blocks) == if has_keys { cards.count_of(card) } else { 0 }
  }
}

spec fn keys_for(card: TypesetCard, blocks: [Block]) -> Int {
  blocks.sum(block => if block is :keys(cards) { cards.count_of(card) } else { 0 })
}

spec fn stays_on_paper(sheet: Sheet, paper: Paper) -> Bool {
  1 <= sheet.columns.size <= 2 and sheet.columns.all(column => fits_paper(column, paper))
}

// A column isn't blank, and leaves 10 mm above and below it.
spec fn fits_paper(column: [Block], paper: Paper) -> Bool {
  not column.is_empty() and column.sum(block => block.height()) <= paper.height - 20
}

// Each card takes `count` keys, or as many of them as fit a column.
fn key_cards(cards: [TypesetCard], count: Size, paper: Paper) -> List<Block> {
  claim result.all(block => block is :keys(_))
  claim if cards.all(card => card.key_height() <= paper.room()) {
    result.all(block => block.height() <= paper.room())
  }

  claim every card: TypesetCard { keys_for(card, result) == cards.count_of(card) }

  var groups = List<List<TypesetCard>>()
  for card in cards {
    if edit groups.last() is some(group)
        and group.size < count
        and group.sum(it => it.key_height()) + card.key_height() <= paper.room() {
      group.push(card)
    } else {
      groups.push([card])
    }
  }

  groups.map(group => Block.keys(group))
}

fn layout_with(cards: [TypesetCard], keys: [Block], paper: Paper) -> List<Sheet> {
  proved require keys.all(block => block is :keys(_))
  claim every card: TypesetCard {
    all_blocks(result).count_of(:slip(card)) == cards.count_of(card)
      and keys_for(card, all_blocks(result)) == keys_for(card, keys)
  }

  claim every sheet in result { stays_on_paper(sheet, paper) }

  slips = cards.map(card => Block.slip(card))
  columns = columns_for(slips[..] + keys, paper)
  in_pairs(columns)
}

fn columns_for(blocks: [Block], paper: Paper) -> List<List<Block>> {
  claim is_permutation(result.flat_map(column => column), blocks)
  claim result.all(column => fits_paper(column, paper))

  pieces = List.filled_by(blocks.size, id => Piece { id, height: blocks[id].height() })
  packed = pack(pieces, paper.room())
  proof pieces_are_all_placed(packed, pieces)

  columns = packed.map(column => blocks_in(column, blocks))
  proof blocks_are_all_placed(columns, packed, pieces, blocks)
  columns
}

// Going back to the blocks' own order puts a column's keys together, below its slips.
fn blocks_in(column: [Piece], blocks: [Block]) -> List<Block> {
  spec stand_for_blocks =
    column.all(piece => piece.id < blocks.size and piece.height == blocks[piece.id].height())
  claim is_permutation(result, column.map(piece => block_for(piece, blocks)))
    and result.size == column.size
  claim if stand_for_blocks {
    result.sum(block => block.height()) == column.sum(piece => piece.height)
  }

  sorted = column.sorted_by(piece => piece.id)
  found = sorted.map(piece => blocks[piece.id])
  prove found == sorted.map(piece => block_for(piece, blocks))

  found
}

fn in_pairs(columns: [List<Block>]) -> List<Sheet> {
  claim result.flat_map(sheet => sheet.columns) == columns
  claim every sheet in result {
    1 <= sheet.columns.size <= 2 and sheet.columns.all(column => columns.has(column))
  }

  var sheets = List<Sheet>()
  for pair in columns.chunks(2) {
    invariant sheets.flat_map(sheet => sheet.columns) + _rest.remaining().flat_map(it => it)
      == columns

    sheets.push(Sheet { columns: pair })
  }

  sheets
}
