// Typing that can't be saved, and is left behind on the Mark screen.
import test_tabs { BrowserTab, css, in_row, open_tab, role }
import ./controls { enter, go_to, overlap, plan_again, print }
import ./steps {
  add_pupils, download_backup, open_class, open_with, plan_for, rename_pupil, restore, run_day,
}

with test_tabs

// Luz has two perfect slips, and the second is there to mark again.
fn open_the_2nd() -> BrowserTab {
  tab = open_with([("Luz", 8, "Carrying")])
  for day in [1, 2] { run_day(tab, day, [("Luz", "0")]) }

  tab.visit("/#mark/2027-03-02")
  tab
}

fn warnings(tab: BrowserTab) -> List<Text> { tab.texts(css("[role=alert] li")) }

test "a warning names the pupil and the day of typing that's dropped, until she's marked again" {
  set_time_limit(120s)
  tab = open_the_2nd()
  tab.type("Missed", "1 2 3 4 5 9")
  if each(true, false) { go_to(tab, "Print") } else { tab.type("Day", "2027-03-01") }
  expect warnings(tab) == ["Luz, March 2, 2027: “1 2 3 4 5 9”"]
  expect plan_for(tab, 3) == ["Luz Borrowing New skill"]

  tab.click("Luz, March 2, 2027")
  expect tab.value("Missed") == "0" and warnings(tab).size == 1
  tab.type("Missed", "1 2 3 4 5 8")
  tab.press("enter")
  expect tab.count(role(:alert)) == 0
  expect plan_for(tab, 3) == ["Luz Carrying Finding it hard"]
}

type Next = other_screen | other_day | slip_code | back | address | own_tile

test "whatever follows some typing, it's saved or a warning says that it wasn't" {
  set_time_limit(240s)
  (typed, is_readable) = each(("2-4", true), ("2 9", false), ("two", false))
  tab = open_the_2nd()
  tab.type("Missed", typed)
  next = Next.all[each(0..Next.all.size)]
  match next {
    :other_screen => go_to(tab, "Class")
    :other_day => tab.type("Day", "2027-03-01")
    :slip_code => tab.click(css("a.code"))
    :back => tab.back()
    :address => tab.visit("/#print")
    :own_tile => tab.click("Missed question 8")
  }

  expect warnings(tab).join("") == if is_readable { "" } else { "Luz, March 2, 2027: “{typed}”" }
  tab.visit("/#mark/2027-03-02")
  expect tab.value("Missed") == match (next, is_readable) {
    (:own_tile, true) => "2 3 4 8"
    (:own_tile, false) => "8"
    (_, true) => "2 3 4"
    (_, false) => "0"
  }
}

// Inti's and Ana's slips are unmarked, and the typing for both has been dropped.
fn open_with_two_warnings() -> BrowserTab {
  tab = open_class()
  print(tab)
  go_to(tab, "Mark")
  enter(tab, "Inti", "7")
  tab.type(in_row("Ana", "Missed"), "x")
  go_to(tab, "Print")
  tab
}

const for_inti = "Inti, March 2, 2027: “7”"
const for_ana = "Ana, March 2, 2027: “x”"

test "the warning names each slip once, isn't printed, and stays until it's dismissed" {
  set_time_limit(120s)
  tab = open_with_two_warnings()
  expect warnings(tab) == [for_inti, for_ana]
  tab.set_printing(true)
  expect tab.texts(css("main")) == tab.texts(css(".sheet"))
  tab.set_printing(false)

  go_to(tab, "Mark")
  enter(tab, "Inti", "")
  enter(tab, "Ana", "y")
  rename_pupil(tab, "Inti", "Inti Q.")
  expect warnings(tab) == ["Inti Q., March 2, 2027: “7”", "Ana, March 2, 2027: “y”"]
  tab.click("Dismiss")
  expect tab.count(role(:alert)) == 0
}

test "a slip leaves the warning for good once it's marked, in this tab or another" {
  set_time_limit(120s)
  tab = open_with_two_warnings()
  other = if each(false, true) { open_tab("/") } else { tab }
  go_to(other, "Mark")
  other.click(in_row("Inti", each("Missed question 2", "None missed")))
  expect warnings(tab) == [for_ana]
  other.click(in_row("Inti", "Clear the marks"))
  expect warnings(tab) == [for_ana]
}

test "entering the marks that stood ends the warning too" {
  set_time_limit(120s)
  tab = open_the_2nd()
  tab.type("Missed", "9")
  go_to(tab, "Print")
  tab.click("Luz, March 2, 2027")
  tab.click("None missed")
  expect tab.count(role(:alert)) == 0
}

test "the warning goes with its slips, and doesn't pass to new ones that have their codes" {
  set_time_limit(120s)
  tab = open_with_two_warnings()
  if each(true, false) {
    plan_again(tab)
    print(tab)
  } else {
    laptop = open_tab("/#class", browser: "other laptop")
    add_pupils(laptop, [("Beto", 8, "Carrying"), ("Cusi", 8, "Carrying")])
    print(laptop)
    restore(tab, download_backup(laptop))
  }

  expect tab.count(role(:alert)) == 0
}

test "the warning is in the page's language" {
  set_time_limit(120s)
  tab = open_the_2nd()
  tab.click("Español")
  tab.type(css("#missed-0"), "9")
  go_to(tab, "Imprimir")
  expect tab.texts(css("[role=alert] :is(p, li, button)")) == [
    "No se guardó lo que escribió, así que hay que volver a corregir estas fichas.",
    "Luz, 2 de marzo de 2027: «9»",
    "Cerrar",
  ]
}

test "the warning is in sight on a laptop and on a phone" {
  set_time_limit(120s)
  tab = open_with_two_warnings()
  tab.resize(each(1366, 390), 600)
  box = tab.bounding_box(role(:alert))
  expect box.y >= 0.0 and box.y + box.height <= 600.0
  expect not overlap(box, tab.bounding_box(css("nav")))
}
