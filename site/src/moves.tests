// Moves by hand, with slips that are absent, unmarked or marked late around them.
import test_tabs { BrowserTab, css, in_row, open_tab, wait }
import ./steps { add_pupil, choose_day, go_to, mark_day, move_pupil, print_day, restore, run_day }

with test_tabs

fn open_with(pupils: [(Str, Str, Str)]) -> BrowserTab {
  tab = open_tab("/#class")
  for (name, age, skill) in pupils { add_pupil(tab, name, age, skill) }

  go_to(tab, "Print")
  tab
}

fn move(tab: BrowserTab, name: Str, skill: Str) {
  move_pupil(tab, name, skill)
  go_to(tab, "Print")
}

fn slips_for(tab: BrowserTab, day: Int) -> List<Text> {
  choose_day(tab, day)
  tab.texts(css("tbody tr"))
}

fn notes_for(tab: BrowserTab, day: Int, name: Str) -> List<Text> {
  choose_day(tab, day)
  tab.texts(in_row(name, css(".note")))
}

// The pupil's skill, and how many they've mastered, as the Class screen has them.
fn on_the_roster(tab: BrowserTab, name: Str) -> (Text, Text) {
  go_to(tab, "Class")
  cells = tab.texts(in_row(name, css("td")))
  go_to(tab, "Print")
  (cells[2], cells[4])
}

// Rosa has mastered Carrying, is moved to it on the 2nd, and has a slip for the 3rd, which is
// today.
fn open_after_moving_rosa() -> BrowserTab {
  tab = open_with([("Rosa", "11", "Carrying"), ("Beto", "8", "Carrying")])
  for day in [1, 2] { run_day(tab, day, [("Rosa", "0")]) }

  wait(24h)
  move(tab, "Rosa", "Carrying")
  wait(24h)
  print_day(tab, 3)
  tab
}

fn expect_rosa(tab: BrowserTab, has_mastered: Bool) {
  expect on_the_roster(tab, "Rosa") == ("Borrowing", if has_mastered { "1" } else { "0" })
  expect notes_for(tab, 4, "Beto").join("") == if has_mastered { "Stuck? Ask Rosa." } else { "" }
}

test "an absence doesn't keep a move from being undone" {
  set_time_limit(180s)
  tab = open_after_moving_rosa()
  mark_day(tab, 3, [("Rosa", "a")])
  wait(24h)
  move(tab, "Rosa", "Borrowing")
  expect_rosa(tab, has_mastered: true)
}

test "both moves count just while the slip between them is marked, through a reload and a backup" {
  set_time_limit(240s)
  tab = open_after_moving_rosa()
  wait(24h)
  move(tab, "Rosa", "Borrowing")
  expect_rosa(tab, has_mastered: true)
  tab.reload()
  mark_day(tab, 3, [("Rosa", "0")])
  expect_rosa(tab, has_mastered: false)

  go_to(tab, "Class")
  tab.click("Download a backup")
  other = open_tab("/", browser: "other laptop")
  restore(other, tab.downloads()[0].body)
  expect_rosa(other, has_mastered: false)
  mark_day(other, 3, [("Rosa", "a")])
  expect_rosa(other, has_mastered: true)
}

test "a good slip outlasts a move, an absence and a move back" {
  set_time_limit(120s)
  tab = open_with([("Ana", "8", "Carrying")])
  run_day(tab, 1, [("Ana", "0")])
  move(tab, "Ana", "Borrowing")
  run_day(tab, 2, [("Ana", "a")])
  wait(48h)
  move(tab, "Ana", "Carrying")
  expect slips_for(tab, 3) == ["Ana Carrying One good slip to go"]
}

// The page saved this when an absence kept Rosa's second move from undoing her first.
const old_class: [u8] = embed "samples/before_late_moves.json"

test "the moves of a class that's already saved are judged by its marks as it opens" {
  set_time_limit(120s)
  tab = open_tab("/")
  tab.store(:unsent, "school", old_class.utf8_lossy())
  tab.reload()
  expect_rosa(tab, has_mastered: true)
  mark_day(tab, 3, [("Rosa", "0")])
  expect_rosa(tab, has_mastered: false)
}
