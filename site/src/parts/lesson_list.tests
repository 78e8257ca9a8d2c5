import test_tabs { BrowserTab, css, in_row, open_tab }
import ../controls { lessons_to_give }
import ../rules/entries { Entry }
import ../rules/fixtures { good, hard, slip, waiting_at }
import ../rules/school { School }
import ../steps { choose_day, open_school }

with test_tabs

fn open_with_histories(pupils: [(Text, Int, List<Entry>)]) -> BrowserTab {
  var school = School()
  for (name, born, history) in pupils {
    id = school.enroll(name, born, :counting)
    school.change(id, pupil => pupil.history = copy history)
  }

  open_school(school)
}

fn open_with_four() -> BrowserTab {
  open_with_histories([
    ("Rosa", 2016, waiting_at(:borrowing)),
    ("Beto", 2018, [:placed(:borrowing), hard(:borrowing), hard(:borrowing)]),
    ("Ana", 2019, waiting_at(:borrowing) + waiting_at(:middle_tables)[1..]),
    ("Cusi", 2017, waiting_at(:carrying)),
  ])
}

test "the list goes by skill and then youngest first, whatever the day and the ticks" {
  set_time_limit(120s)
  tab = open_with_four()
  everyone: List<Text> = [
    "Carrying", "Cusi", "Borrowing", "Ana", "Rosa", "Tables of 3 and 4", "Ana",
  ]
  expect lessons_to_give(tab) == everyone
  choose_day(tab, 20)
  tab.click("Untick all")
  expect lessons_to_give(tab) == everyone and tab.is_visible("Lessons to give")

  tab.click("Español")
  expect tab.is_visible("Lecciones por dar")
  tab.resize(390, 800)
  expect not tab.overflows_horizontally(css("html"))
  tab.set_printing(true)
  expect not tab.is_visible("Lecciones por dar")
}

test "Taught ends the wait of one entry alone, even if it's clicked twice" {
  set_time_limit(120s)
  tab = open_with_four()
  other = open_tab("/")
  tab.double_click(in_row("Cusi", "Taught"))
  expect lessons_to_give(tab) == ["Borrowing", "Ana", "Rosa", "Tables of 3 and 4", "Ana"]
  other.click(css(".lessons > ul:last-child button"))
  expect lessons_to_give(tab) == ["Borrowing", "Ana", "Rosa"]
    and lessons_to_give(other) == lessons_to_give(tab)
}

test "an entry has just the misses of the last slip that wasn't good, with their answers" {
  set_time_limit(120s)
  (skill, misses) = each(
    (Skill.missing_numbers, "4 + □ = 5, □ = 1; 3 + □ = 6, □ = 3"),
    (Skill.remainders, "22 ÷ 5 = 4 r 2; 23 ÷ 6 = 3 r 5"),
    (Skill.fractions_of, "2/8 of 64 = 16; 3/4 of 24 = 18"),
  )
  since = [slip(skill, :marked([2, 8])), good(skill), slip(skill, :absent), hard(:counting)]
  tab = open_with_histories([("Ana", 2019, waiting_at(skill) + since)])
  expect tab.texts(css(".missed li")).join("; ") == misses
}
