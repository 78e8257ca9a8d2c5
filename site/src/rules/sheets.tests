import ./codes { Code }
import ./fixtures { monday }
import ./skills { Skill }
import ./slips { Slip }

fn cards_of(skills: [Skill]) -> List<Card> {
  List.filled_by(skills.size, i => Card {
    name: "Pupil {i}",
    slip: Slip { day: monday, code: Code { skill: skills[i], seed: i } },
    helper: if i % 3 == 0 { "Rosa" } else { none },
  })
}

fn blocks_on(sheets: [Sheet]) -> List<Block> {
  sheets.flat_map(sheet => sheet.columns.flat_map(column => column))
}

fn key_cards_on(sheets: [Sheet]) -> List<List<Card>> {
  blocks_on(sheets).filter_map(block => if block is :keys(cards) { cards } else { none })
}

test "each slip and each key is printed once, and no column runs off its sheet" (
  skills: List<Skill>,
  paper: Paper,
  has_keys: Bool,
) {
  cards = cards_of(skills)
  sheets = lay_out(cards, paper, has_keys)
  keys = key_cards_on(sheets).flat_map(card => card)
  expect blocks_on(sheets).count(block => block is :slip(_)) == cards.size
  expect keys.size == if has_keys { cards.size } else { 0 }
  for card in cards {
    expect blocks_on(sheets).has(:slip(card)) and keys.has(card) == has_keys
  }

  for sheet in sheets {
    expect 1 <= sheet.columns.size <= 2
    for column in sheet.columns {
      expect column.sum(block => block.height()) <= paper.height - 20
    }
  }
}

test "the keys stay on one card when that costs no paper" {
  sheets = lay_out(cards_of(List.filled(5, Skill.carrying)), :a4, true)
  expect sheets.size == 1 and key_cards_on(sheets).map(card => card.size) == [5]
}

test "the keys are split up to save a sheet" {
  // Seven slips of 61 to 66 mm leave no gap that would take all seven keys, which need 98.
  sheets = lay_out(cards_of(List.filled(7, Skill.easy_tables)), :a4, true)
  expect sheets.size == 1 and key_cards_on(sheets).size > 1
}

test "a class of sixty fits on the smaller paper" {
  sheets = lay_out(cards_of(List.filled_by(60, i => Skill.all[i % 24])), :letter, true)
  needed = blocks_on(sheets).sum(block => block.height()).ceil_div(2 * 259)
  expect sheets.size == needed
}

expect lay_out([], :a4, true).is_empty()
