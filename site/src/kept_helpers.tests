// Days that are printed more than once, or a few slips at a time.
import test_tabs { BrowserTab, css, open_tab }
import ./controls { plan_again, print }
import ./steps {
  add_pupils, choose_day, copy_to_another_laptop, mark_day, open_saved, open_with, remove_pupil,
  rename_pupil, run_day,
}

with test_tabs

// Rosa has mastered carrying, which the other three are starting. The 3rd is being planned.
fn open_with_rosa() -> BrowserTab {
  tab = open_with([("Rosa", 11, "Carrying")])
  for day in [1, 2] { run_day(tab, day, [("Rosa", "0")]) }

  add_pupils(tab, [("Ana", 7, "Carrying"), ("Beto", 8, "Carrying"), ("Ciro", 9, "Carrying")])
  choose_day(tab, 3)
  tab
}

fn tick_only(tab: BrowserTab, names: [Str]) {
  if tab.is_visible("Tick all") { tab.click("Tick all") }
  tab.click("Untick all")
  for name in names { tab.click("Print a slip for {name}") }
}

// Each slip's name, with the lines about helping that are on it.
fn slips(tab: BrowserTab) -> List<Text> {
  var slips = List<Text>()
  names = tab.texts(css(".slip strong"))
  for text in tab.texts(css(".slip strong, .slip .note")) {
    if names.has(text) { slips.push(text) } else { slips[slips.size - 1].add(": {text}") }
  }

  slips.sorted()
}

fn keys(tab: BrowserTab) -> List<Text> { tab.texts(css(".key strong")).sorted() }

// Ana comes after all, once the others' slips have been printed.
fn print_ana_late(tab: BrowserTab) {
  tab.click("Print a slip for Ana")
  print(tab)
  expect slips(tab)
    == ["Beto: Stuck? Ask Rosa.", "Ciro: Stuck? Ask Rosa.", "Rosa: You can help Beto, Ciro."]

  tick_only(tab, ["Ana"])
  print(tab)
  expect slips(tab) == ["Ana"] and keys(tab) == ["Ana"]
}

fn expect_as_first_printed(tab: BrowserTab) {
  choose_day(tab, 3)
  expect slips(tab)
    == ["Ana", "Beto: Stuck? Ask Rosa.", "Ciro: Stuck? Ask Rosa.", "Rosa: You can help Beto, Ciro."]
  expect keys(tab) == ["Ana", "Beto (helper: Rosa)", "Ciro (helper: Rosa)", "Rosa"]
  expect tab.texts(css("tbody td:last-child")) == ["", "Rosa", "Rosa", ""]
}

test "a late slip sends no third child to a helper, and a reprint says what the first did" {
  set_time_limit(120s)
  tab = open_with_rosa()
  print_ana_late(tab)
  tab.reload()
  expect_as_first_printed(tab)
  print(tab)
  expect_as_first_printed(tab)

  expect_as_first_printed(copy_to_another_laptop(tab))
}

test "slips that are added later share the places that a helper has left" {
  set_time_limit(120s)
  tab = open_with_rosa()
  tick_only(tab, ["Ciro", "Rosa"])
  print(tab)
  expect slips(tab) == ["Ciro: Stuck? Ask Rosa.", "Rosa: You can help Ciro."]

  tick_only(tab, ["Ana", "Beto"])
  print(tab)
  expect slips(tab) == ["Ana: Stuck? Ask Rosa.", "Beto"]
  tick_only(tab, ["Rosa"])
  expect slips(tab) == ["Rosa: You can help Ana, Ciro."]
}

fn expect_no_helpers(tab: BrowserTab, names: [Str]) {
  choose_day(tab, 3)
  expect slips(tab).join(" ") == names.join(" ") and keys(tab).join(" ") == names.join(" ")
  expect tab.count(css("tbody .helper")) == 0
}

test "a reprint names a helper only while they're fit to help" {
  set_time_limit(120s)
  tab = open_with_rosa()
  print_ana_late(tab)
  mark_day(tab, 2, [("Rosa", "1-4")])
  expect_no_helpers(tab, ["Ana", "Beto", "Ciro", "Rosa"])
  print(tab)
  mark_day(tab, 2, [("Rosa", "0")])
  expect_as_first_printed(tab)

  mark_day(tab, 3, [("Rosa", "a")])
  expect_no_helpers(tab, ["Ana", "Beto", "Ciro"])
  mark_day(tab, 3, [("Rosa", "")])
  expect_as_first_printed(tab)

  remove_pupil(tab, "Rosa")
  expect_no_helpers(tab, ["Ana", "Beto", "Ciro"])
}

test "a helper who's renamed is reprinted under the new name" {
  set_time_limit(120s)
  tab = open_with_rosa()
  print(tab)
  rename_pupil(tab, "Rosa", "Rosita")
  choose_day(tab, 3)
  expect keys(tab) == ["Ana (helper: Rosita)", "Beto (helper: Rosita)", "Ciro", "Rosita"]
}

test "planning a day again chooses its helpers afresh" {
  set_time_limit(120s)
  tab = open_with_rosa()
  print_ana_late(tab)
  expect tab.is_visible(
    "If the paper didn't come out, or a helper will be away, plan this day again."
  )
  plan_again(tab)
  print(tab)
  expect slips(tab)
    == ["Ana: Stuck? Ask Rosa.", "Beto: Stuck? Ask Rosa.", "Ciro", "Rosa: You can help Ana, Beto."]
}

test "two tabs that plan the same day send two children to a helper between them" {
  set_time_limit(120s)
  tab = open_with_rosa()
  other = open_tab("/")
  choose_day(other, 3)
  tick_only(other, ["Ana", "Rosa"])
  expect slips(other) == ["Ana: Stuck? Ask Rosa.", "Rosa: You can help Ana."]

  tick_only(tab, ["Beto", "Ciro", "Rosa"])
  print(tab)
  print(other)
  expect slips(other) == ["Ana", "Rosa: You can help Beto, Ciro."]
  tab.reload()
  expect_as_first_printed(tab)
}

test "slips that were saved before helpers were kept name nobody" {
  set_time_limit(120s)
  tab = open_with_rosa()
  print(tab)
  saved = tab.stored(:unsent, "school") else panic("nothing is saved")
  reopened = open_saved(saved.replace(`,"helper_id":1`, ""))
  expect_no_helpers(reopened, ["Ana", "Beto", "Ciro", "Rosa"])
}
