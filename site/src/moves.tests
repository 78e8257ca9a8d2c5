// Moves by hand, with slips that are absent, unmarked or marked late around them.
import test_tabs { BrowserTab, css, in_row, open_tab, wait }
import ./controls { go_to, go_to_pupil }
import ./steps {
  add_pupils, choose_day, copy_to_another_laptop, download_backup, mark_day, mark_days, move_pupil,
  open_saved, open_with, plan_for, print_day, restore, run_day,
}

with test_tabs

fn notes_for(tab: BrowserTab, day: Int, name: Str) -> List<Text> {
  choose_day(tab, day)
  tab.texts(in_row(name, css(".note")))
}

// The pupil's skill, how it's going and how many they've mastered, as the Class screen has them.
fn on_the_roster(tab: BrowserTab, name: Str) -> (Text, Text, Text) {
  go_to(tab, "Class")
  cells = tab.texts(in_row(name, css("td")))
  (cells[2], cells[3], cells[4])
}

// Rosa has mastered Carrying, is moved to it on the 2nd, and has a slip for the 3rd, which is
// today.
fn open_after_moving_rosa() -> BrowserTab {
  tab = open_with([("Rosa", 11, "Carrying"), ("Beto", 8, "Carrying")])
  for day in [1, 2] { run_day(tab, day, [("Rosa", "0")]) }

  wait(24h)
  move_pupil(tab, "Rosa", "Carrying")
  wait(24h)
  print_day(tab, 3)
  tab
}

fn expect_rosa(tab: BrowserTab, has_mastered: Bool) {
  expect on_the_roster(tab, "Rosa")
    == ("Borrowing", "New skill", if has_mastered { "1" } else { "0" })
  expect notes_for(tab, 4, "Beto").join("") == if has_mastered { "Stuck? Ask Rosa." } else { "" }
}

test "an absence doesn't keep a move from being undone" {
  set_time_limit(180s)
  tab = open_after_moving_rosa()
  mark_day(tab, 3, [("Rosa", "a")])
  wait(24h)
  move_pupil(tab, "Rosa", "Borrowing")
  expect_rosa(tab, has_mastered: true)
}

test "both moves count just while the slip between them is marked, through a reload and a backup" {
  set_time_limit(240s)
  tab = open_after_moving_rosa()
  wait(24h)
  move_pupil(tab, "Rosa", "Borrowing")
  expect_rosa(tab, has_mastered: true)
  tab.reload()
  mark_day(tab, 3, [("Rosa", "0")])
  expect_rosa(tab, has_mastered: false)

  other = copy_to_another_laptop(tab)
  expect_rosa(other, has_mastered: false)
  mark_day(other, 3, [("Rosa", "a")])
  expect_rosa(other, has_mastered: true)
}

test "a good slip outlasts a move, an absence and a move back" {
  set_time_limit(120s)
  tab = open_with([("Ana", 8, "Carrying")])
  run_day(tab, 1, [("Ana", "0")])
  move_pupil(tab, "Ana", "Borrowing")
  run_day(tab, 2, [("Ana", "a")])
  wait(48h)
  move_pupil(tab, "Ana", "Carrying")
  expect plan_for(tab, 3) == ["Ana Carrying One good slip to go"]
}

// The page saved this when an absence kept Rosa's second move from undoing her first.
const old_class: [u8] = embed "samples/before_late_moves.json"

test "the moves of a class that's already saved are judged by its marks as it opens" {
  set_time_limit(120s)
  tab = open_saved(old_class)
  expect_rosa(tab, has_mastered: true)
  mark_day(tab, 3, [("Rosa", "0")])
  expect_rosa(tab, has_mastered: false)
}

// Rosa has a helper check on Carrying for the 2nd, and is moved before it's marked.
fn open_after_moving_and_marking(skill: Str) -> BrowserTab {
  tab = open_with([("Beto", 8, "Carrying")])
  run_day(tab, 1, [("Beto", "1-3")])
  add_pupils(tab, [("Rosa", 11, "Long division")])
  print_day(tab, 2)
  move_pupil(tab, "Rosa", skill)
  mark_day(tab, 2, [("Helper check: Carrying", "0")])
  tab
}

test "a check that's marked after a move counts from where its pupil stood before it" {
  set_time_limit(180s)
  skill = each("Long multiplication", "Adding to 100")
  tab = open_after_moving_and_marking(skill)
  expect plan_for(tab, 3) == ["Beto Carrying Finding it hard Rosa", "Rosa {skill} New skill"]
  expect notes_for(tab, 3, "Beto") == ["Stuck? Ask Rosa."]
  tab.visit("/#mark/2027-03-02")
  expect tab.texts(in_row("Helper check: Carrying", css(".result"))) == ["8 of 8 right Mastered"]
}

test "a check counts after a move to its own skill" {
  set_time_limit(120s)
  tab = open_after_moving_and_marking("Carrying")
  expect plan_for(tab, 3)[1] == "Rosa Carrying One good slip to go"
  expect on_the_roster(tab, "Rosa") == ("Carrying", "One good slip to go", "0")
}

test "a move to counting ends a wait that late marks begin before it" {
  set_time_limit(180s)
  tab = open_with([("Ana", 8, "Borrowing")])
  for day in 1..=4 { print_day(tab, day) }

  move_pupil(tab, "Ana", "Counting to 10")
  mark_days(tab, [1, 2, 3, 4], [("Ana", "1-4")])
  expect plan_for(tab, 5) == ["Ana Counting to 10 New skill"]
  expect not tab.is_visible("Lessons to give") and tab.count(css(".key .lesson")) == 0
}

test "a move that was undone stays undone when the slips before it are marked" {
  set_time_limit(180s)
  tab = open_with([("Ana", 8, "Carrying")])
  for day in [1, 2] { print_day(tab, day) }

  wait(48h)
  move_pupil(tab, "Ana", "Long division")
  run_day(tab, 3, [("Ana", "a")])
  move_pupil(tab, "Ana", "Carrying")
  tab.reload()
  mark_days(tab, [1, 2], [("Ana", "0")])
  expect on_the_roster(tab, "Ana") == ("Borrowing", "New skill", "1")
}

test "slips on either side of an undone move count, and are listed, by their days" {
  set_time_limit(180s)
  tab = open_with([("Ana", 8, "Carrying")])
  run_day(tab, 3, [("Ana", "1-4")])
  for skill in ["Long division", "Carrying"] { move_pupil(tab, "Ana", skill) }

  run_day(tab, 2, [("Ana", "0")])
  expect plan_for(tab, 4) == ["Ana Carrying Finding it hard"]
  tab.visit("/#pupil/1")
  expect tab.texts(css("tbody .result")) == ["4 of 8 right", "8 of 8 right"]
}

test "a lesson can be taken back when there are replaced moves before it" {
  set_time_limit(180s)
  tab = open_with([("Ana", 8, "Carrying")])
  move_pupil(tab, "Ana", "Borrowing")
  for day in 1..=4 { print_day(tab, day) }

  mark_days(tab, [1, 2, 3, 4], [("Ana", "1-4")])
  tab.click("Taught")
  expect not tab.is_visible("Lessons to give")
  tab.visit("/#pupil/1")
  tab.click("Take back")
  tab.click("Take it back")
  go_to(tab, "Print")
  expect tab.is_visible("Lessons to give")
}

test "a mastered skill outlasts a move to it that's replaced, and the moves after that" {
  set_time_limit(180s)
  tab = open_with([("Rosa", 11, "Carrying")])
  for day in [1, 2] { run_day(tab, day, [("Rosa", "0")]) }

  for skill in ["Carrying", "Long division"] { move_pupil(tab, "Rosa", skill) }

  expect on_the_roster(tab, "Rosa") == ("Long division", "New skill", "1")
  last = each("Borrowing", "Remainders")
  move_pupil(tab, "Rosa", last)
  expect on_the_roster(tab, "Rosa") == (last, "New skill", "1")
}

const with_an_undone_move: [u8] = embed "samples/undone_move.json"

test "a backup in which a move has been undone is read, and is written back just as it was" {
  set_time_limit(120s)
  tab = open_tab("/")
  restore(tab, with_an_undone_move)
  expect on_the_roster(tab, "Rosa") == ("Carrying", "One good slip to go", "0")
  go_to_pupil(tab, "Rosa")
  expect tab.texts(css("tbody tr")) == ["Mar 1, 2027 Carrying KDZ-TTK 8 of 8 right"]
  expect download_backup(tab) == with_an_undone_move
}
