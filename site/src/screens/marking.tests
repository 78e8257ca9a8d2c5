import test_tabs { BrowserTab, css, in_row, open_tab, role }
import ../controls { enter, go_to, print, results }
import ../steps { open_class, open_with, print_day }

with test_tabs

fn open_marking() -> BrowserTab {
  tab = open_class()
  print(tab)
  go_to(tab, "Mark")
  tab
}

fn missed_tiles(tab: BrowserTab) -> List<Text> {
  tab.texts(css(".tile[aria-pressed=true] .ordinal"))
}

test "there's nothing to mark until something is printed" {
  tab = open_class()
  go_to(tab, "Mark")
  expect tab.has_text(css(".empty"), "no slips to mark")
}

test "the tiles have the same questions and answers as the paper" {
  tab = open_class()
  printed = tab.texts(css(".key b"))
  remainders = tab.texts(in_row("Rosa", css(".in-line")))
  print(tab)
  go_to(tab, "Mark")
  expect tab.texts(in_row("Rosa", css(".tile small"))).map(question => "{question} = r")
    == remainders
  expect printed.size == 6 + 8 + 8 and tab.texts(css(".tile b")) == printed
}

test "misses are saved as they're clicked, and clearing the last leaves the slip unmarked" {
  tab = open_marking()
  for number in [7, 3] { tab.click(in_row("Ana", "Missed question {number}")) }

  expect tab.value(in_row("Ana", "Missed")) == "3 7"
  tab.reload()
  expect results(tab) == ["Not marked", "6 of 8 right", "Not marked"]
    and missed_tiles(tab) == ["3", "7"]
  expect tab.is_visible("1 of 3 slips entered")

  for number in [7, 3] { tab.click(in_row("Ana", "Missed question {number}")) }

  expect results(tab)[1] == "Not marked"
}

test "a whole day can be entered from the keyboard" {
  tab = open_marking()
  enter(tab, "Inti", "0")
  expect tab.is_focused(in_row("Ana", "Missed"))
  tab.press("enter")
  expect tab.is_focused(in_row("Rosa", "Missed"))
  enter(tab, "Rosa", "1, 6-8")
  expect tab.is_focused("Go to the next slips")
  expect results(tab) == ["6 of 6 right", "Not marked", "4 of 8 right"]
  expect missed_tiles(tab) == ["1", "6", "7", "8"]
}

test "a number that isn't on the slip is refused, and the marks stay as they were" {
  tab = open_marking()
  enter(tab, "Inti", "2")
  enter(tab, "Inti", "2 7")
  expect tab.texts(role(:alert)) == ["That wasn't saved. This slip has questions 1 to 6, and no 7."]
  expect tab.is_focused(in_row("Inti", "Missed")) and results(tab)[0] == "5 of 6 right"

  tab.click(in_row("Inti", "Missed question 4"))
  expect tab.count(role(:alert)) == 0 and tab.value(in_row("Inti", "Missed")) == "2 4"
}

test "numbers that are typed without Enter are kept, and a click adds to them" {
  tab = open_marking()
  tab.type(in_row("Ana", "Missed"), "2")
  tab.click(in_row("Ana", "Missed question 5"))
  tab.type(in_row("Rosa", "Missed"), "a")
  go_to(tab, "Class")
  go_to(tab, "Mark")
  expect missed_tiles(tab) == ["2", "5"] and results(tab)[2] == "Absent"
}

fn open_anas_slip() -> BrowserTab {
  tab = open_with([("Ana", 8, "Carrying")])
  print_day(tab, 1)
  go_to(tab, "Mark")
  tab
}

test "typing is saved as soon as Tab leaves its field" {
  tab = open_anas_slip()
  tab.type("Missed", "2-4")
  tab.press("tab")
  expect tab.value("Missed") == "2 3 4" and results(tab) == ["5 of 8 right"]
}

test "a refusal comes as soon as Tab leaves the field, and a click then ends it with no warning" {
  tab = open_anas_slip()
  tab.type("Missed", "3 9")
  tab.press("tab")
  expect tab.texts(role(:alert)) == ["That wasn't saved. This slip has questions 1 to 8, and no 9."]
  expect results(tab) == ["Not marked"]

  tab.click("Missed question 5")
  expect tab.value("Missed") == "5" and results(tab) == ["7 of 8 right"]
  expect tab.count(role(:alert)) == 0
  go_to(tab, "Print")
  expect tab.count(role(:alert)) == 0
}

test "the buttons mean the same when pressed twice, and the marks can be cleared" {
  tab = open_marking()
  tab.double_click(in_row("Inti", "None missed"))
  tab.double_click(in_row("Ana", role(:button, "Absent")))
  expect results(tab) == ["6 of 6 right", "Absent", "Not marked"]
  tab.click(in_row("Inti", "Clear the marks"))
  expect results(tab)[0] == "Not marked"
}

test "a result is colored by how it went, and the day counts what's left to mark" {
  tab = open_marking()
  enter(tab, "Inti", "1")
  enter(tab, "Ana", "1 2")
  expect tab.texts(css("option")) == ["Tuesday, March 2, 2027 (1 to mark)"]
  enter(tab, "Rosa", "1-4")
  expect tab.texts(css("option")) == ["Tuesday, March 2, 2027"]
  expect tab.texts(css(".status.success")) == ["5 of 6 right"]
  expect tab.texts(css(".status.warning")) == ["6 of 8 right"]
  expect tab.texts(css(".status.danger")) == ["4 of 8 right"]
}

test "two tabs can mark the same slip" {
  first = open_marking()
  second = open_tab("/#mark")
  first.click(in_row("Ana", "Missed question 1"))
  second.click(in_row("Ana", "Missed question 2"))
  expect missed_tiles(first) == ["1", "2"] and first.value(in_row("Ana", "Missed")) == "1 2"

  // Leaving saves only what was typed there, and so undoes nothing of the other's.
  first.hide()
  second.click(in_row("Ana", "Missed question 3"))
  first.close()
  expect missed_tiles(second) == ["1", "2", "3"]
}

fn open_two_days() -> BrowserTab {
  tab = open_class()
  for day in [2, 3] { print_day(tab, day) }

  tab
}

test "after a look at a slip's code, marking goes on with the same day" {
  tab = open_two_days()
  go_to(tab, "Mark")
  enter(tab, "Ana", "0")
  tab.type("Day", "2027-03-03")
  tab.click(in_row("Ana", css("a.code")))
  tab.back()
  enter(tab, "Ana", "1-8")
  tab.visit("/#mark/2027-03-02")
  expect results(tab)[1] == "8 of 8 right"
}

test "the day that's being marked stays, however it was come to and whatever interrupts" {
  set_time_limit(120s)
  tab = open_two_days()
  tab.visit(each("/#mark", "/#mark/2027-03-02"))
  if each(false, true) { tab.type("Day", "2027-03-03") }
  codes = tab.texts(css("a.code"))
  for name in ["Inti", "Ana", "Rosa"] { enter(tab, name, "0") }

  expect codes.size == 3 and tab.texts(css("a.code")) == codes
  go_to(tab, "Find a slip")
  tab.back()
  expect tab.texts(css("a.code")) == codes
  tab.reload()
  expect tab.texts(css("a.code")) == codes
  tab.click("Español")
  expect tab.texts(css("a.code")) == codes
}

test "misses that are typed just before going Back are kept" {
  tab = open_marking()
  tab.type(in_row("Ana", "Missed"), "2 3")
  tab.back()
  go_to(tab, "Mark")
  expect missed_tiles(tab) == ["2", "3"]
}

type Exit = link | back | address | reload | close

test "however the screen is left, what's typed is saved, unless it can't be read" {
  set_time_limit(120s)
  (typed, saved) = each(("2-4", "2 3 4"), ("2 9", "1"))
  tab = open_marking()
  enter(tab, "Ana", "1")
  tab.type(in_row("Ana", "Missed"), typed)
  match Exit.all[each(0..Exit.all.size)] {
    :link => go_to(tab, "Print")
    :back => tab.back()
    :address => tab.visit("/#print")
    :reload => tab.reload()
    :close => tab.close()
  }

  expect open_tab("/#mark").value(in_row("Ana", "Missed")) == saved
}

test "what's typed goes on its own day's slip when the address changes to another day" {
  tab = open_two_days()
  tab.visit("/#mark/2027-03-03")
  enter(tab, "Ana", "0")
  go_to(tab, "Mark")
  tab.type(in_row("Ana", "Missed"), "2 3")
  tab.back()
  expect tab.value("Day") == "2027-03-03" and results(tab)[1] == "8 of 8 right"
  tab.forward()
  expect tab.value("Day") == "2027-03-02" and results(tab)[1] == "6 of 8 right"
}
