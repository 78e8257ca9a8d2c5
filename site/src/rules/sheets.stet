// Lays slips and keys out on sheets. A sheet has two columns, so it comes apart with one cut down
// the middle and then straight cuts across.
import ./cards { TypesetCard }
import ./packing { Piece, pack }

// In millimetres.
pub table Paper | width: Int | height: Int {
  a4            | 210        | 297
  letter        | 216        | 279
}

const margin = 10

pub fn Paper.room(self) -> Int { @height - 2 * margin }

// One thing to cut out.
pub type Block = slip(TypesetCard) | keys(List<TypesetCard>)

pub fn Block.height(self) -> Int {
  match self {
    :slip(card) => card.height()
    :keys(cards) => cards.sum(card => card.key_height())
  }
}

pub data Sheet { columns: List<List<Block>> }

// Keys are easiest to use on one card, so they're split up only if that saves a sheet.
const keys_to_a_card = [18, 4, 1]

pub fn lay_out(cards: [TypesetCard], paper: Paper, has_keys: Bool) -> List<Sheet> {
  slips = cards.map(card => Block.slip(card))
  if not has_keys { return sheets_for(slips, paper) }
  layouts =
    keys_to_a_card.map(count => sheets_for(copy slips + key_cards(cards, count, paper), paper))
  layouts.min_by(sheets => sheets.size) else panic("no layout was tried")
}

// Each card takes `count` keys, or as many of them as fit a column.
fn key_cards(cards: [TypesetCard], count: Size, paper: Paper) -> List<Block> {
  var groups = List<List<TypesetCard>>()
  for card in cards {
    if edit groups.last() is some(group)
        and group.size < count
        and group.sum(it => it.key_height()) + card.key_height() <= paper.room() {
      group.push(card)
    } else {
      groups.push([card])
    }
  }

  groups.map(group => Block.keys(group))
}

fn sheets_for(blocks: [Block], paper: Paper) -> List<Sheet> {
  pieces = List.filled_by(blocks.size, id => Piece { id, height: blocks[id].height() })

  // Going back to the blocks' own order puts a column's keys together, below its slips.
  columns = pack(pieces, paper.room())
    .map(column => column.sorted_by(piece => piece.id).map(piece => blocks[piece.id]))
  var sheets = List<Sheet>()
  for pair in columns.chunks(2) { sheets.push(Sheet { columns: pair }) }

  sheets
}
