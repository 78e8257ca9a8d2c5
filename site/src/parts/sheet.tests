// These measure the sheets in a real browser, at their printed size.
import test_tabs { BrowserTab, css, in_row, open_tab }
import unicode
import ../controls { holds, overlap }
import ../rules/cards { longest_wording }
import ../rules/dice { Dice }
import ../rules/fixtures { good, waiting_at }
import ../rules/names { Name, longest_name }
import ../rules/school { School }
import ../rules/skills { Skill }
import ../steps { add_pupils, open_school, open_with, run_day }

with test_tabs

const pixels_per_mm = 96.0 / 25.4

// Each skill has a pupil with the longest name that's allowed.
fn open_every_skill() -> BrowserTab {
  var school = School()
  for skill in Skill.all { school.enroll("{"M".repeat(28)}{Int(skill)}", 2019, skill) }

  open_school(school)
}

// Every element that matches `inner` has to lie within one that matches `outer`.
fn expect_inside(tab: BrowserTab, inner: Str, outer: Str) {
  frames = tab.bounding_boxes(css(outer))
  for box in tab.bounding_boxes(css(inner)) { expect frames.any(frame => holds(frame, box)) }
}

fn expect_nothing_spills(tab: BrowserTab) {
  expect_inside(tab, ".slip li *:not(.sr-only)", ".slip li")
  expect not tab.overflows_horizontally(css(".slip li, .key li, .slip header, .key header"))
  for kind in [".slip", ".key"] {
    frames = tab.bounding_boxes(css(kind))
    for i, last in tab.bounding_boxes(css("{kind} > :last-child")) {
      expect last.y + last.height <= frames[i].y + frames[i].height + 0.5
    }
  }
}

// Everything that's printed is whole, lies within its slip or key, and is clear of all the rest.
fn expect_legible(tab: BrowserTab) {
  parts = ".sheet :is(header > *, .note > *, .lesson > *, li)"
  expect not tab.overflows_horizontally(css(parts))
  expect_inside(tab, parts, ".slip, .key")
  expect_nothing_spills(tab)
  boxes = tab.bounding_boxes(css(parts))
  for i, box in boxes {
    expect boxes[..i].first_where(other => overlap(box, other)) == none
  }
}

// The helpers have mastered carrying, and the learners are starting it.
fn open_with_helpers(helpers: [Name], learners: [Name]) -> BrowserTab {
  var school = School()
  for name in helpers {
    id = school.enroll(name, 2016, :carrying)
    school.change(id, pupil => pupil.history.extend([good(:carrying), good(:carrying)]))
  }

  for name in learners { school.enroll(name, 2019, :carrying) }

  open_school(school)
}

test "every skill's questions and answers fit the room that was packed for them" {
  set_time_limit(120s)
  tab = open_every_skill()
  tab.set_printing(true)
  expect tab.count(css(".slip")) == 24
  expect_legible(tab)
}

test "so do the notes about helpers" {
  set_time_limit(120s)
  tab = open_tab("/")
  tab.click("Try an example class")
  tab.set_printing(true)
  expect tab.count(css(".note")) > 0
  expect_legible(tab)
}

// The proof that every key fits a column takes the length of this line for granted.
test "so does a key's line about a lesson, for every skill in both languages" {
  set_time_limit(120s)
  var school = School()
  for skill in Skill.all[1..] {
    id = school.enroll("{"M".repeat(28)}{Int(skill)}", 2019, skill)
    school.change(id, pupil => pupil.history = waiting_at(skill))
  }

  tab = open_school(school)
  (is_spanish, sample) = each(
    (false, "Needs a lesson: Long multiplication"),
    (true, "Necesita una lección: Multiplicar por dos cifras"),
  )
  if is_spanish { tab.click("Español") }
  tab.set_printing(true)
  lines = tab.texts(css(".key .lesson"))
  expect lines.size == 23 and lines.has(sample)
  expect lines.all(line => line.char_count() <= longest_name + longest_wording)
  expect_legible(tab)
}

test "a printed sheet leaves a margin of 10 mm on either paper" {
  set_time_limit(120s)
  (paper, height) = each(("A4", 297.0), ("Letter", 279.0))
  tab = open_every_skill()
  tab.type("Paper", paper)
  tab.set_printing(true)
  for sheet in tab.bounding_boxes(css(".printed-area")) {
    expect sheet.height <= (height - 10.0) * pixels_per_mm + 1.0
    expect (sheet.width - 190.0 * pixels_per_mm).abs() < 1.0
  }
}

test "names with two surnames leave the keys legible" {
  set_time_limit(180s)
  tab = open_with([("Esperanza Quispe Mamani", 11, "Carrying")])
  for day in [2, 3] { run_day(tab, day, [("Esperanza Quispe Mamani", "0")]) }

  add_pupils(tab, [
    ("Wilfredo Huamán Condori", 8, "Tables of 2, 5 and 10"),
    ("Margarita Choque Apaza", 8, "Carrying"),
    ("Juan Carlos Huamán Condori", 8, "Carrying"),
  ])
  is_spanish = each(false, true)
  if is_spanish {
    tab.type("Paper", "Letter")
    tab.click("Español")
  }

  tab.type(css("input[type=date]"), "2027-03-04")
  tab.press("tab")
  (helper, can_help) = if is_spanish {
    ("ayuda", "Puedes ayudar a")
  } else {
    ("helper", "You can help")
  }

  for (name, code, answers) in [
    ("Margarita Choque Apaza", "KXX-7EK", "54 51 91 51 91 51 44 92"),
    ("Juan Carlos Huamán Condori", "KK4-5F2", "43 62 61 63 41 72 54 73"),
  ] {
    expect tab.texts(in_row(code, css(".key strong")))
      == ["{name} ({helper}: Esperanza Quispe Mamani)"]
    expect tab.texts(in_row(code, css(".key b"))).join(" ") == answers
  }

  expect tab.texts(css(".note"))
    .has("{can_help} Margarita Choque Apaza, Juan Carlos Huamán Condori.")
  expect (tab.count(css(".slip")), tab.count(css(".key")), tab.count(css(".sheet"))) == (4, 4, 1)
  expect_legible(tab)
  tab.set_printing(true)
  expect_legible(tab)
}

test "a helper's slip names both children to the end in Spanish" {
  set_time_limit(120s)
  tab = open_with_helpers(["Rosa Quispe Mamani"], ["Juan Huamán Condori", "Luz Choque Apaza"])
  tab.click("Español")
  tab.set_printing(true)
  expect tab.texts(css(".note")).has("Puedes ayudar a Juan Huamán Condori, Luz Choque Apaza.")
  expect_legible(tab)
}

test "names of thirty wide capitals are printed to their last letter" {
  set_time_limit(120s)
  (a, b, c) = ("{"M".repeat(29)}A", "{"M".repeat(29)}B", "{"M".repeat(29)}C")
  tab = open_with_helpers([a], [b, c])
  tab.set_printing(true)
  expect tab.texts(css(".slip strong")).sorted() == [a, b, c]
  expect tab.texts(css(".note")).sorted()
    == ["Stuck? Ask {a}.", "Stuck? Ask {a}.", "You can help {b}, {c}."]
  expect tab.texts(css(".key strong")).sorted() == [a, "{b} (helper: {a})", "{c} (helper: {a})"]
  expect_legible(tab)
}

// The proof that every slip fits a column takes this for granted of each language.
test "no sentence on a slip or a key adds too many letters to its names" {
  set_time_limit(120s)
  tab = open_with_helpers(["#"], ["$", "%"])
  if each(false, true) { tab.click("Español") }
  sentences = tab.texts(css(".sheet :is(.note, .key strong)"))
  expect sentences.size == 6
  for sentence in sentences {
    expect sentence.chars.list().count(letter => letter is not '#' | '$' | '%') <= longest_wording
  }
}

test "twenty-four long names with helpers are each printed once, within sheets of Letter" {
  set_time_limit(120s)
  names: List<Name> = List.filled_by(36, i => "{"W".repeat(28)}{i.zero_pad(2)}")
  tab = open_with_helpers(names[..12], names[12..])
  tab.type("Paper", "Letter")
  expect tab.is_enabled("Print {tab.count(css(".sheet"))} sheets")
  tab.set_printing(true)
  expect tab.texts(css(".slip strong")).sorted() == names
  expect tab.texts(css(".key code")).sorted() == tab.texts(css(".slip code")).sorted()
  expect tab.count(css(".key strong", showing: "(helper: ")) == 24
  expect_legible(tab)
  for sheet in tab.bounding_boxes(css(".printed-area")) {
    expect sheet.height <= 269.0 * pixels_per_mm + 1.0
  }
}

test "the example class, whose names are short, takes two sheets" {
  tab = open_tab("/")
  tab.click("Try an example class")
  expect tab.texts(css("hgroup > *"))
    == ["Slips for Tuesday, March 2, 2027", "14 slips on 2 sheets of paper"]
}

// Each name is drawn from one of these. The accents of the sixth are characters of their own.
const alphabets: List<Text> = [
  "abcdefghijklmnopqrstuvwxyz    ",
  "ABCDEFGHIJKLMNOPQRSTUVWXYZ -",
  "WMmw@%",
  "ilI.' -",
  "áéíóúñüÁÑÆŒ ",
  "MaNi\u{301}\u{303} ",
  "ЖШЩЮжшщюΩ ",
  "Ǆ‱ᙱ⟹",
  "山田花子한글",
  "سشصمد ",
  "😀👩\u{200d}",
]

fn draw_text(letters: [Char], size: Int, edit dice: Dice) -> Text {
  Text.from_chars(List.filled_by(size, _ => letters[dice.roll(0, letters.size - 1)]))
}

// Every other name is as long as a name can be. Its first letter keeps it apart from the rest.
fn draw_names(count: Int, edit dice: Dice) -> List<Name> {
  List.filled_by(count, i => {
    size = if i % 2 == 0 { longest_name } else { dice.roll(1, longest_name) }
    "{Char(u8(65 + i))}{draw_text(alphabets[i % alphabets.size].chars.list(), size - 1, edit dice)}"
  })
}

test "whatever the pupils are called, each name is whole and nothing is printed over" {
  set_time_limit(180s)
  (seed, paper, is_spanish) = each((1, "A4", false), (2, "Letter", true))
  var dice = Dice(u32(seed))
  names = draw_names(24, edit dice)
  tab = open_with_helpers(names[..8], names[8..])
  tab.type("Paper", paper)
  if is_spanish { tab.click("Español") }

  // A helper is named on two slips and two keys besides their own, and a learner on one slip.
  printed = tab.texts(css(".sheet :is(strong, .note)")).join("").replace(" ", "")
  for i, name in names {
    times = printed.split_text(name.replace(" ", "")).list().size - 1
    expect times >= if i < 8 { 6 } else { 3 }
  }

  for width in [1280, 390] {
    tab.resize(width, 800)
    expect_legible(tab)
  }

  tab.set_printing(true)
  expect_legible(tab)
}

// Ink that strays from its line can't be measured, so this looks at what would be piled up.
const unbroken_text = ".sheet :is(strong, .note) span:not(:has(*))"

test "a letter with 29 accents doesn't tower over the slip above" {
  set_time_limit(120s)
  name: Name = "M{"\u{301}".repeat(29)}"
  tab = open_with_helpers(["Rosa"], [name])
  tab.set_printing(true)
  expect tab.texts(css(".slip strong")).has(name)
  expect tab.count(css(unbroken_text, showing: "\u{301}".repeat(3))) == 0
  expect_legible(tab)
}

test "no letter of any name carries more than the two accents that a line has room for" {
  set_time_limit(120s)
  marks = "\u{301}\u{307}\u{323}\u{615}\u{657}".chars.list()
  letters = "MiÁẪب ".chars.list() + marks + marks + marks
  var dice = Dice(1)
  names: List<Name> =
    List.filled_by(12, i => "{i.hex(1)}{draw_text(letters, longest_name - 1, edit dice)}")
  tab = open_with_helpers(names[..4], names[4..])
  tab.set_printing(true)
  for text in tab.texts(css(unbroken_text)) {
    piles = unicode.split_where(unicode.nfd(text), letter => unicode.mark_category(letter) is none)
    expect piles.all(pile => pile.char_count() <= 2)
  }

  expect_legible(tab)
}
