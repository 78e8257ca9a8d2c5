// A skill that a child keeps failing, from the marks to the lesson.
import test_tabs { BrowserTab, css, open_tab, wait }
import ./controls { change_pupil, go_to, go_to_pupil, lessons_to_give, plan_again, results }
import ./steps {
  add_pupils, choose_day, copy_to_another_laptop, mark_day, mark_days, move_pupil, open_with,
  plan_for, print_day, restore, run_day,
}

with test_tabs

// Prints and marks one day after another.
fn run_days(tab: BrowserTab, first: Int, marks: [Str], name: Str = "Ana") {
  for i, missed in marks { run_day(tab, first + i, [(name, missed)]) }
}

fn lesson_lines(tab: BrowserTab) -> List<Text> { tab.texts(css(".key .lesson")) }

// Ana has failed Borrowing, stepped back, and failed it again on the 5th and the 6th.
fn open_after_the_6th() -> BrowserTab {
  tab = open_with([("Ana", 8, "Borrowing")])
  run_days(tab, 1, ["1-4", "1-4", "0", "0", "1-4", "1-4"])
  tab
}

// The 1st to the 8th are all Borrowing.
fn open_printed_ahead() -> BrowserTab {
  tab = open_with([("Ana", 8, "Borrowing")])
  for day in 1..=8 { print_day(tab, day) }

  tab
}

test "a skill that's failed a second time waits, and the pupil goes on past what builds on it" {
  set_time_limit(180s)
  tab = open_after_the_6th()
  expect plan_for(tab, 7) == ["Ana Tables of 3 and 4 New skill"]
  expect lessons_to_give(tab) == ["Borrowing", "Ana"]
    and tab.texts(css(".lessons .code")) == ["MKP-BDZ"]
  expect tab.texts(css(".missed li"))
    == ["61 − 38 = 23", "71 − 29 = 42", "81 − 25 = 56", "41 − 13 = 28"]
  run_days(tab, 7, ["0", "0"])
  expect plan_for(tab, 9) == ["Ana Adding to 1000 New skill"]
  run_days(tab, 9, ["0", "0"])
  expect plan_for(tab, 11) == ["Ana Tables of 6 to 9 New skill"]

  tab.visit("/#mark/2027-03-06")
  expect results(tab) == ["4 of 8 right Waits for a lesson"]
  tab.visit("/#pupil/1")
  expect tab.texts(css(".result .danger.badge"))
    == ["Waits for a lesson", "Steps back to Subtracting to 100"]
}

test "a waiting pupil's key asks for a lesson, but neither her slip nor Find a slip does" {
  set_time_limit(180s)
  tab = open_after_the_6th()
  print_day(tab, 7)
  expect lesson_lines(tab) == ["Needs a lesson: Borrowing"]
  expect not tab.has_text(css(".slip"), "lesson")

  tab.visit("/#code/{tab.texts(css(".slip code"))[0]}")
  expect tab.texts(css(".key strong")) == ["Ana"] and lesson_lines(tab) == []
}

test "correcting the mark that began a wait ends it" {
  set_time_limit(180s)
  tab = open_after_the_6th()
  for missed in ["a", ""] {
    mark_day(tab, 6, [("Ana", missed)])
    expect plan_for(tab, 7) == ["Ana Borrowing Finding it hard"] and lesson_lines(tab) == []
    expect not tab.is_visible("Lessons to give")
    mark_day(tab, 6, [("Ana", "1-4")])
    expect plan_for(tab, 7) == ["Ana Tables of 3 and 4 New skill"]
  }
}

test "two skills can wait at once, and a move ends both waits" {
  set_time_limit(180s)
  tab = open_after_the_6th()
  run_days(tab, 7, ["1-6", "1-6", "0", "0", "1-6", "1-6"])
  expect plan_for(tab, 13) == ["Ana Adding to 1000 New skill"]
  expect lessons_to_give(tab) == ["Borrowing", "Ana", "Tables of 3 and 4", "Ana"]
  expect lesson_lines(tab) == ["Needs a lesson: Borrowing"]
  tab.visit("/#pupil/1")
  expect tab.texts(css(".is-waiting"))
    == ["Waits for a lesson", "11 Borrowing", "12 Tables of 3 and 4"]
  expect tab.attribute("Borrowing", "aria-description") == "Waits for a lesson"

  change_pupil(tab, "Working on", "Borrowing")
  expect tab.count(css(".is-waiting")) == 0
  expect plan_for(tab, 13) == ["Ana Borrowing New skill"] and lessons_to_give(tab) == []
}

test "slips that were printed ahead can make a skill wait, and then master it" {
  set_time_limit(180s)
  tab = open_printed_ahead()
  choose_day(tab, 5)
  questions = tab.texts(css(".slip li"))
  mark_days(tab, [1, 2, 3, 4], [("Ana", "1-4")])
  expect plan_for(tab, 9) == ["Ana Subtracting to 100 Stepped back from Borrowing"]
  expect lessons_to_give(tab) == ["Borrowing", "Ana"]
  choose_day(tab, 5)
  expect questions.size == 8 and tab.texts(css(".slip li")) == questions

  mark_days(tab, [5, 6], [("Ana", "0")])
  expect lessons_to_give(tab) == []
  tab.visit("/#pupil/1")
  expect tab.texts(css(".stop[data-level=mastered]")) == ["11 Borrowing"]
}

test "a pupil whose new skills are all held reviews the rest, and is checked only on those" {
  set_time_limit(240s)
  (start, check) =
    each(("Tables of 2, 5 and 10", ""), ("Taking away to 10", " Helper check: Taking away to 10"))
  tab = open_with([("Rosa", 11, "Carrying")])
  run_days(tab, 1, ["1-6", "1-6", "1-6", "1-6", "1-6", "1-6", "0", "0", "1-6", "1-6"], name: "Rosa")
  expect lessons_to_give(tab) == ["Adding past 10", "Rosa"]
  add_pupils(tab, [("Beto", 7, start)])
  expect plan_for(tab, 11) == ["Beto {start} New skill", "Rosa Counting to 10 Reviewing"]
  run_day(tab, 11, [("Rosa", "0"), ("Beto", "1-6")])
  expect plan_for(tab, 12) == ["Beto {start} Finding it hard", "Rosa Adding to 10 Reviewing{check}"]
}

fn expect_taught(tab: BrowserTab) {
  expect plan_for(tab, 7) == ["Ana Borrowing New skill"]
  expect not tab.is_visible("Lessons to give") and lesson_lines(tab) == []
}

test "a lesson brings the skill back, and outlasts a reload and a backup" {
  set_time_limit(180s)
  tab = open_after_the_6th()
  tab.click("Taught")
  expect_taught(tab)
  tab.reload()
  expect_taught(tab)

  other = copy_to_another_laptop(tab)
  expect_taught(other)
}

test "after a lesson it takes two good slips, and misses that persist step the pupil back" {
  set_time_limit(180s)
  tab = open_after_the_6th()
  tab.click("Taught")
  run_days(tab, 7, ["0"])
  expect plan_for(tab, 8) == ["Ana Borrowing One good slip to go"]
  run_days(tab, 8, ["0"])
  tab.visit("/#pupil/1")
  expect tab.texts(css(".stop[data-level=mastered]")) == ["8 Subtracting to 100", "11 Borrowing"]

  mark_days(tab, [7, 8], [("Ana", "1-4")])
  expect plan_for(tab, 9) == ["Ana Carrying Stepped back from Borrowing"]
    and lessons_to_give(tab) == []
}

test "a pupil's page lists a lesson among her slips, and takes it back after a yes" {
  set_time_limit(180s)
  tab = open_after_the_6th()
  tab.click("Taught")
  print_day(tab, 7)
  tab.visit("/#pupil/1")
  tab.click("Take back")
  tab.click("Cancel")
  expect tab.texts(css("tbody tr"))[1..3] == [
    "Mar 6, 2027 Lesson: Borrowing Take back",
    "Mar 6, 2027 Borrowing MKP-BDZ 1, 2, 3, 4 4 of 8 right Waits for a lesson",
  ]

  tab.click("Take back")
  tab.click("Take it back")
  expect tab.count(css("tbody tr")) == 7 and not tab.is_visible("Take back")

  // The 7th was printed while nothing waited, and its reprint has the line.
  choose_day(tab, 7)
  expect lessons_to_give(tab) == ["Borrowing", "Ana"]
    and lesson_lines(tab) == ["Needs a lesson: Borrowing"]
  tab.click("Taught")
  expect lessons_to_give(tab) == [] and lesson_lines(tab) == []
}

test "a lesson changes nothing if a corrected mark means that the skill wasn't waiting" {
  set_time_limit(180s)
  tab = open_after_the_6th()
  tab.click("Taught")
  mark_day(tab, 6, [("Ana", "a")])
  expect plan_for(tab, 7) == ["Ana Borrowing Finding it hard"]
  run_days(tab, 7, ["1-4"])
  expect lessons_to_give(tab) == ["Borrowing", "Ana"]
}

test "a lesson counts after the day of the latest marked slip, and before the days that follow" {
  set_time_limit(240s)
  tab = open_printed_ahead()
  is_late = each(true, false)
  mark_days(tab, [1, 2, 3, if is_late { 8 } else { 4 }], [("Ana", "1-4")])
  tab.click("Taught")
  mark_days(tab, [5, 6, 7, if is_late { 4 } else { 8 }], [("Ana", "1-4")])
  expect lessons_to_give(tab).join(", ") == if is_late { "" } else { "Borrowing, Ana" }
}

test "a lesson counts after today's slip, and outlasts planning today again" {
  set_time_limit(180s)
  tab = open_printed_ahead()
  mark_days(tab, [1, 2, 3, 4], [("Ana", "1-4")])
  wait(5 * 24h)
  tab.click("Taught")

  // Today is the 6th, so only two of these count after the lesson, which is too few for a wait.
  mark_days(tab, [5, 6, 7, 8], [("Ana", "1-4")])
  expect lessons_to_give(tab) == []

  mark_day(tab, 6, [("Ana", "")])
  choose_day(tab, 6)
  plan_again(tab)
  expect lessons_to_give(tab) == []
}

fn fail_until_taught(tab: BrowserTab, days: [Int]) {
  for day in days { print_day(tab, day) }

  mark_days(tab, days, [("Ana", "1-4")])
  tab.click("Taught")
}

// Each row of a pupil's page, as its day and its skill.
fn history_rows(tab: BrowserTab) -> Text {
  tab.texts(css("tbody td:nth-child(-n + 2)")).join(" ").replace(", 2027", "")
}

test "of two lessons with the same day and skill, just the one that's chosen is taken back" {
  set_time_limit(240s)
  tab = open_with([("Ana", 8, "Borrowing")])
  wait(18 * 24h)
  fail_until_taught(tab, [1, 2, 3, 4])
  move_pupil(tab, "Ana", "Borrowing")
  fail_until_taught(tab, [8, 9, 10, 11])

  go_to_pupil(tab, "Ana")
  lesson = "Mar 19 Lesson: Borrowing"
  later = "Mar 11 Borrowing Mar 10 Borrowing Mar 9 Borrowing Mar 8 Borrowing"
  earlier = "Mar 4 Borrowing Mar 3 Borrowing Mar 2 Borrowing Mar 1 Borrowing"
  expect history_rows(tab) == "{lesson} {later} {lesson} {earlier}"

  is_upper = each(true, false)
  tab.click(
    css(
      if is_upper { "tbody tr:has(~ tr button) button" } else { "tbody tr:has(button) ~ tr button" }
    )
  )
  tab.click("Take it back")
  expect history_rows(tab)
    == if is_upper { "{later} {lesson} {earlier}" } else { "{lesson} {later} {earlier}" }
  go_to(tab, "Print")
  if is_upper {
    expect lessons_to_give(tab) == ["Borrowing", "Ana"]
    expect tab.texts(css(".lessons .code")) == ["MSB-TY3"]
  } else {
    expect not tab.is_visible("Lessons to give")
  }
}

// The page saved this before skills could wait. Ana had failed Borrowing three times, and had
// stepped back to each of its prerequisites.
const old_backup: [u8] = embed "samples/before_waits.json"

test "a backup from before skills could wait is judged by these rules" {
  set_time_limit(120s)
  tab = open_tab("/")
  restore(tab, old_backup)
  expect lessons_to_give(tab) == ["Borrowing", "Ana"]
    and tab.texts(css(".lessons .code")) == ["MBT-BF5"]
  expect tab.count(css(".missed li")) == 4 and tab.texts(css(".missed li"))[0] == "55 − 38 = 17"
  expect plan_for(tab, 11) == ["Ana Tables of 3 and 4 New skill"]
  tab.visit("/#pupil/1")
  expect tab.texts(css(".stop[data-level=mastered]")) == ["8 Subtracting to 100", "10 Carrying"]
}
