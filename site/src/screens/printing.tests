import test_tabs { css, role, wait }
import ../controls { go_to, plan_again, plan_rows, print }
import ../steps { choose_day, open_class, open_with, run_day }

with test_tabs

const printed_three =
  "3 slips have been printed for this day. Printing again gives the same questions."

test "tomorrow's sheet has a slip and a key for each pupil" {
  tab = open_class()
  expect tab.texts(css("hgroup > *"))
    == ["Slips for Tuesday, March 2, 2027", "3 slips on 1 sheet of paper"]
  expect plan_rows(tab)
    == ["Inti Counting to 10 New skill", "Ana Carrying New skill", "Rosa Remainders New skill"]
  expect tab.texts(css(".slip strong")) == ["Inti", "Ana", "Rosa"]
  expect tab.texts(css(".slip time")) == ["Mar 2", "Mar 2", "Mar 2"]
    and tab.is_enabled("Print 1 sheet")
  expect tab.texts(css(".key strong")) == ["Inti", "Ana", "Rosa"]
  expect tab.texts(css(".key code")) == tab.texts(css(".slip code"))

  tab.click("Answer keys")
  expect tab.count(css(".key")) == 0
}

test "printing keeps the slips that were previewed, however often it's done" {
  tab = open_class()
  preview = tab.texts(css(".sheet"))
  print(tab)
  print(tab)
  tab.reload()
  expect tab.is_visible(printed_three) and tab.texts(css(".sheet")) == preview
}

test "a printed slip is found again by its code" {
  tab = open_class()
  print(tab)
  (code, slip, key) =
    (tab.texts(css(".slip code"))[1], tab.texts(css(".slip"))[1], tab.texts(css(".key"))[1])
  go_to(tab, "Find a slip")
  tab.type("Code", code)
  expect tab.is_visible("This was printed for Ana, for March 2, 2027.")
  expect tab.texts(css(".slip")) == [slip] and tab.texts(css(".key")) == [key]
}

test "the browser's own Print records the slips too, and prints nothing but the sheets" {
  tab = open_class()
  tab.set_printing(true)
  expect tab.texts(css("main")) == tab.texts(css(".sheet"))
  tab.set_printing(false)
  expect tab.is_visible(printed_three)
}

test "a pupil who was left out can be given a slip later, by itself" {
  tab = open_class()
  tab.click("Print a slip for Ana")
  expect tab.texts(css(".slip strong")) == ["Inti", "Rosa"]
  print(tab)
  tab.reload()
  expect plan_rows(tab)[1] == "Ana No slip"

  expect tab.is_visible("Tick just the slips that you need to print now.")
  tab.click("Tick all")
  tab.click("Untick all")
  expect tab.is_disabled(css("main > header button"))
  tab.click("Print a slip for Ana")
  expect tab.is_visible("1 slip on 1 sheet of paper")
  print(tab)
  expect tab.is_visible(printed_three)
}

test "another day has other slips, and starts with everyone ticked" {
  tab = open_class()
  tuesday = tab.texts(css(".slip code"))
  tab.click("Print a slip for Ana")
  choose_day(tab, 3)
  wednesday = tab.texts(css(".slip code"))
  expect wednesday.size == 3 and not wednesday.any(code => tuesday.has(code))
}

test "a day is planned again only after a yes" {
  tab = open_class()
  print(tab)
  tab.click("Plan this day again")
  tab.click("Cancel")
  expect tab.is_visible(printed_three)
  plan_again(tab)
  expect not tab.is_visible(printed_three)
}

test "the notice says when to plan a day again, in both languages, just while that's offered" {
  set_time_limit(120s)
  hint = "If the paper didn't come out, or a helper will be away, plan this day again."
  tab = open_class()
  print(tab)
  expect tab.texts(css(".notice p")) == ["{printed_three} {hint}"]
  tab.click("Español")
  expect tab.is_visible("Si el papel no salió, o si va a faltar un ayudante, rehaga este día.")
  tab.click("English")

  run_day(tab, 2, [("Inti", "0"), ("Ana", "a"), ("Rosa", "0")])
  choose_day(tab, 2)
  expect tab.texts(css(".notice")) == [printed_three]
}

test "planning a half-marked day again replaces only the slips that weren't marked" {
  tab = open_class()
  tab.click("Print a slip for Rosa")
  run_day(tab, 2, [("Inti", "0")])
  choose_day(tab, 2)
  expect tab.texts(css(".slip strong")) == ["Ana"]
  plan_again(tab)
  expect plan_rows(tab)
    == ["Inti Counting to 10 Already marked", "Ana Carrying New skill", "Rosa No slip"]
  expect tab.texts(css(".slip strong")) == ["Ana"]
}

test "from Friday to Sunday, the screen opens at Monday" {
  set_time_limit(120s)
  tab = open_with([("Ana", 8, "Carrying")])
  wait(each(4, 5, 6) * 24h)
  tab.reload()
  expect tab.texts(role(:heading)) == ["Slips for Monday, March 8, 2027"]
}

test "a page that's left open overnight moves on to the next day" {
  tab = open_class()
  wait(16h)
  expect tab.texts(role(:heading)) == ["Slips for Wednesday, March 3, 2027"]
}

test "printing a day again leaves out a check that's already marked" {
  set_time_limit(120s)
  tab = open_class()
  run_day(tab, 2, [("Ana", "1-4")])
  run_day(tab, 3, [("Helper check: Carrying", "1-8")])
  choose_day(tab, 3)
  expect tab.texts(css(".slip strong")) == ["Inti", "Ana", "Rosa"]
  expect tab.count(css(".slip", showing: "Remainders")) == 1
}

test "the day that's being planned stays, with its ticks, through a visit to any other screen" {
  set_time_limit(120s)
  tab = open_class()
  choose_day(tab, 4)
  tab.click("Print a slip for Rosa")
  for screen in ["Mark", "Map", "Class", "Find a slip"] {
    go_to(tab, screen)
    go_to(tab, "Print")
    expect tab.value("Day") == "2027-03-04" and tab.texts(css(".slip strong")) == ["Inti", "Ana"]
  }
}

test "a day that has been printed, or has gone by, isn't come back to" {
  tab = open_class()
  choose_day(tab, 1)
  tab.click("Print a slip for Rosa")
  is_printed = each(true, false)
  if is_printed { print(tab) }
  go_to(tab, "Mark")
  if not is_printed { wait(16h) }
  go_to(tab, "Print")
  expect tab.value("Day") == if is_printed { "2027-03-02" } else { "2027-03-03" }
  expect tab.count(css(".slip")) == 3
}
