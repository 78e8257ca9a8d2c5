// Typing that can't be saved, and is left behind on the Mark screen.
import test_tabs { BrowserTab, css, in_row, open_tab, role }
import ./steps { add_pupil, choose_day, enter, go_to, run_day }

with test_tabs

// Luz has two perfect slips, and the second is there to mark again.
fn open_the_2nd() -> BrowserTab {
  tab = open_tab("/#class")
  add_pupil(tab, "Luz", "8", "Carrying")
  go_to(tab, "Print")
  for day in [1, 2] { run_day(tab, day, [("Luz", "0")]) }

  tab.visit("/#mark/2027-03-02")
  tab
}

fn warnings(tab: BrowserTab) -> List<Text> { tab.texts(css("[role=alert] li")) }

fn slip_for_the_3rd(tab: BrowserTab) -> List<Text> {
  go_to(tab, "Print")
  choose_day(tab, 3)
  tab.texts(css("tbody tr"))
}

test "a warning names the pupil and the day of typing that's dropped, until she's marked again" {
  set_time_limit(120s)
  tab = open_the_2nd()
  tab.type("Missed", "1 2 3 4 5 9")
  if each(true, false) { go_to(tab, "Print") } else { tab.type("Day", "2027-03-01") }
  expect warnings(tab) == ["Luz, March 2, 2027: “1 2 3 4 5 9”"]
  expect slip_for_the_3rd(tab) == ["Luz Borrowing New skill"]

  tab.click("Luz, March 2, 2027")
  expect tab.value("Missed") == "0" and warnings(tab).size == 1
  tab.type("Missed", "1 2 3 4 5 8")
  tab.press("enter")
  expect tab.count(role(:alert)) == 0
  expect slip_for_the_3rd(tab) == ["Luz Carrying Finding it hard"]
}

type Next = other_screen | other_day | slip_code | back | address | own_tile

test "whatever follows some typing, it's saved or a warning says that it wasn't" {
  set_time_limit(240s)
  (typed, is_readable) = each(("2-4", true), ("2 9", false), ("two", false))
  tab = open_the_2nd()
  tab.type("Missed", typed)
  next = Next.all[each(0..Next.all.size)]
  match next {
    :other_screen => go_to(tab, "Class")
    :other_day => tab.type("Day", "2027-03-01")
    :slip_code => tab.click(css("a.code"))
    :back => tab.back()
    :address => tab.visit("/#print")
    :own_tile => tab.click("Missed question 8")
  }

  expect warnings(tab).join("") == if is_readable { "" } else { "Luz, March 2, 2027: “{typed}”" }
  tab.visit("/#mark/2027-03-02")
  expect tab.value("Missed") == match (next, is_readable) {
    (:own_tile, true) => "2 3 4 8"
    (:own_tile, false) => "8"
    (_, true) => "2 3 4"
    (_, false) => "0"
  }
}
