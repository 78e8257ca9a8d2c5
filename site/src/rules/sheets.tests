import messages
import ../parts/slip { typeset }
import ./cards { Card }
import ./codes { Code }
import ./fixtures { monday }
import ./names { longest_name }
import ./skills { Skill }
import ./slips { Slip }

with Intl = messages.English {}

fn cards_of(skills: [Skill]) -> List<TypesetCard> {
  List
    .filled_by(skills.size, i => Card {
      name: "Pupil {i}",
      slip: Slip { day: monday, code: Code { skill: skills[i], seed: i } },
      helper: if i % 3 == 0 { "Rosa" } else { none },
    })
    .map(typeset)
}

fn blocks_on(sheets: [Sheet]) -> List<Block> {
  sheets.flat_map(sheet => sheet.columns.flat_map(column => column))
}

fn key_cards_on(sheets: [Sheet]) -> List<List<TypesetCard>> {
  blocks_on(sheets).filter_map(block => if block is :keys(cards) { cards } else { none })
}

fn expect_laid_out(cards: [TypesetCard], paper: Paper, has_keys: Bool) {
  sheets = lay_out(cards, paper, has_keys)
  keys = key_cards_on(sheets).flat_map(card => card)
  expect blocks_on(sheets).count(block => block is :slip(_)) == cards.size
  expect keys.size == if has_keys { cards.size } else { 0 }
  for card in cards {
    expect blocks_on(sheets).has(:slip(card)) and keys.has(card) == has_keys
  }

  for sheet in sheets {
    expect 1 <= sheet.columns.size <= 2
    for column in sheet.columns {
      expect column.sum(block => block.height()) <= paper.height - 20
    }
  }
}

test "each slip and each key is printed once, and no column runs off its sheet" (
  skills: List<Skill>,
  paper: Paper,
  has_keys: Bool,
) {
  expect_laid_out(cards_of(skills), paper, has_keys)
}

// Two long words waste the ends of their lines, and no letter is given more room than this one.
fn widest_name(first_word: Int) -> Text {
  "{"‱".repeat(first_word)} {"‱".repeat(longest_name - 1 - first_word)}"
}

test "the same goes for the tallest slips and keys that names can make" {
  name = widest_name(each(0..longest_name))
  cards = List.filled_by(24, i => Card {
    name,
    slip: Slip { day: monday, code: Code { skill: Skill.all[i], seed: i } },
    helper: name,
    helps: [name, name],
    needs_lesson: Skill.all[i],
  })

  expect_laid_out(cards.map(typeset), each(Paper.a4, Paper.letter), true)
}

test "short names take one line, and a longer one adds just the lines that it needs" {
  slip = Slip { day: monday, code: Code { skill: :carrying, seed: 1 } }
  heights = [
    Card { name: "Ana", slip },
    Card { name: "Efraín", slip, helper: "Tomás", helps: ["Wayra", "Amaru"] },
    Card { name: "Margarita Choque Apaza", slip, helper: "Esperanza Quispe Mamani" },
    Card {
      name: "M".repeat(30),
      slip,
      helps: ["Margarita Choque Apaza", "Juan Carlos Huamán Condori"],
    },
  ]
    .map(typeset)
    .map(card => (card.height(), card.key_height()))
  expect heights == [(63, 14), (73, 14), (68, 18), (78, 14)]
}

test "the keys stay on one card when that costs no paper" {
  sheets = lay_out(cards_of(List.filled(5, Skill.carrying)), :a4, true)
  expect sheets.size == 1 and key_cards_on(sheets).map(card => card.size) == [5]
}

test "the keys are split up to save a sheet" {
  // Seven slips of 61 to 66 mm leave no gap that would take all seven keys, which need 98.
  sheets = lay_out(cards_of(List.filled(7, Skill.easy_tables)), :a4, true)
  expect sheets.size == 1 and key_cards_on(sheets).size > 1
}

test "a class of sixty fits on the smaller paper" {
  sheets = lay_out(cards_of(List.filled_by(60, i => Skill.all[i % 24])), :letter, true)
  needed = blocks_on(sheets).sum(block => block.height()).ceil_div(2 * 259)
  expect sheets.size == needed
}

expect lay_out([], :a4, true).is_empty()
