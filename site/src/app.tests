// A teacher's days, from printing to marking and back.
import json
import test_tabs { css, in_row, open_tab }
import ./controls { go_to, plan_again, plan_rows, print, results }
import ./rules/school { School }
import ./steps {
  add_pupils, choose_day, move_pupil, open_class, open_with, plan_for, print_day, run_day,
}

with test_tabs

test "README.md's example runs as it's shown" {
  set_time_limit(120s)
  tab = open_with([("Inti", 6, "Counting to 10"), ("Ana", 8, "Carrying"), ("Rosa", 11, "Carrying")])
  run_day(tab, 2, [("Inti", "0"), ("Ana", "1-4"), ("Rosa", "0")])
  expect plan_rows(tab) == [
    "Inti Counting to 10 One good slip to go",
    "Ana Carrying Finding it hard",
    "Rosa Carrying One good slip to go",
  ]

  run_day(tab, 3, [("Inti", "5"), ("Ana", "a"), ("Rosa", "3")])
  expect plan_rows(tab) == [
    "Inti Adding to 10 New skill",
    "Ana Carrying Finding it hard Rosa",
    "Rosa Borrowing New skill",
  ]
  expect tab.texts(in_row("Ana", css(".note"))) == ["Stuck? Ask Rosa."]

  run_day(tab, 4, [("Inti", "0"), ("Ana", "2 4 6"), ("Rosa", "0")])
  expect plan_rows(tab) == [
    "Inti Adding to 10 One good slip to go",
    "Ana Adding to 100 Stepped back from Carrying",
    "Rosa Borrowing One good slip to go Helper check: Adding to 100",
  ]
}

test "good slips take a pupil on, misses step one back, and absences do nothing" {
  set_time_limit(120s)
  tab = open_class()
  tab.click("Helper checks")
  run_day(tab, 2, [("Inti", "0"), ("Ana", "1-4"), ("Rosa", "a")])
  expect plan_rows(tab) == [
    "Inti Counting to 10 One good slip to go",
    "Ana Carrying Finding it hard",
    "Rosa Remainders New skill",
  ]

  run_day(tab, 3, [("Inti", "5"), ("Ana", "2 4 6")])
  expect plan_rows(tab) == [
    "Inti Adding to 10 New skill",
    "Ana Adding to 100 Stepped back from Carrying",
    "Rosa Remainders New skill",
  ]
  expect tab.is_visible("1 slip from Mar 3 isn't marked yet. That counts against nobody.")

  tab.click("Mark now")
  expect results(tab)
    == ["5 of 6 right Mastered", "5 of 8 right Steps back to Adding to 100", "Not marked"]
}

test "correcting an old mark undoes the step back, and flags the slip that was printed since" {
  set_time_limit(120s)
  tab = open_class()
  tab.click("Helper checks")
  for day in [2, 3] { run_day(tab, day, [("Ana", "1-8")]) }

  print(tab)
  go_to(tab, "Mark")
  tab.type("Day", "2027-03-02")
  tab.click(in_row("Ana", "Absent"))
  expect plan_for(tab, 4)[1] == "Ana Adding to 100 Printed before their latest move"
  plan_again(tab)
  expect plan_rows(tab)[1] == "Ana Carrying Finding it hard"
}

test "an older pupil is named as a helper only after showing the skill on paper" {
  set_time_limit(120s)
  tab = open_class()
  run_day(tab, 2, [("Ana", "1-4")])
  expect plan_rows(tab)[1..]
    == ["Ana Carrying Finding it hard", "Rosa Remainders New skill Helper check: Carrying"]
  expect tab.count(css(".note")) == 0 and tab.is_visible("4 slips on 1 sheet of paper")

  run_day(tab, 3, [("Helper check: Carrying", "0")])
  expect plan_rows(tab)[1..] == ["Ana Carrying Finding it hard Rosa", "Rosa Remainders New skill"]
  expect tab.texts(in_row("Ana", css(".note"))) == ["Stuck? Ask Rosa."]
  expect tab.texts(in_row("Rosa", css(".note"))) == ["You can help Ana."]
  expect tab.texts(css(".key strong")) == ["Inti", "Ana (helper: Rosa)", "Rosa"]

  tab.click("Print a slip for Rosa")
  expect tab.count(css(".note")) == 0
}

test "a helper check is called that wherever it's shown, and its pupil's other slip isn't" {
  set_time_limit(180s)
  tab = open_with([("Beto", 8, "Carrying")])
  run_day(tab, 1, [("Beto", "1-3")])
  add_pupils(tab, [("Rosa", 11, "Long division")])
  print_day(tab, 2)
  (is_spanish, check, other) = each(
    (false, "Helper check: Carrying", "Long division"),
    (true, "Prueba de ayudante: Sumas llevando", "Divisiones largas"),
  )
  if is_spanish { tab.click("Español") }

  expect tab.texts(in_row("Rosa", css(".slip-cell > :not(.status)"))) == [other, check]
  expect tab.texts(css(".slip header > span")).count(title => title == other) == 1
  expect tab.texts(in_row("KFQ-9C6", css(".slip header > span"))) == [check]
  tab.click(css("nav a[href='#mark']"))
  tab.type(css("select"), "2027-03-02")
  expect tab.texts(css(".who > .muted"))[1..] == [other, check]
  tab.click(css("nav a[href='#class']"))
  tab.click("Rosa")
  expect tab.texts(css("tbody td:nth-child(2)")) == [check, other]
  tab.click("KFQ-9C6")
  expect tab.texts(css(".slip header > span")) == [check]
}

test "Spanish keeps the screen and the class, and a code gives the same questions" {
  tab = open_class()
  print(tab)
  go_to(tab, "Mark")
  tab.click(in_row("Ana", css("a.code")))
  (code, questions) = (tab.value("Code"), tab.texts(css(".slip li")))

  tab.click("Español")
  expect tab.value("Código") == code and tab.texts(css(".slip li")) == questions
  expect tab.is_visible("Se imprimió para Ana, para el 2 de marzo de 2027.")
  expect tab.has_text(css(".slip"), "Sumas llevando")
  tab.click("English")
  expect tab.value("Code") == code
}

test "every screen fits a phone" {
  set_time_limit(120s)
  tab = open_tab("/")
  tab.resize(390, 800)
  expect not tab.overflows_horizontally(css("html"))
  tab.click("Try an example class")
  for screen in ["print", "mark", "map", "class", "pupil/10", "code/M66-GG3"] {
    tab.visit("/#{screen}")
    expect tab.count(css("h1")) == 1 and not tab.overflows_horizontally(css("html"))
  }
}

test "clicking and typing at random breaks nothing, and leaves a class that can be read" {
  set_time_limit(180s)
  tab = open_tab("/")
  tab.click("Try an example class")
  go_to(tab, each("Print", "Mark", "Class"))
  tab.run_random_steps(40)
  saved = tab.stored(:unsent, "school") else panic("nothing is saved")
  expect json.try_decode<School>(saved) is not none
}

test "a pupil who's moved to the skill of their marked check gets a slip that's marked apart from it" {
  set_time_limit(120s)
  tab = open_class()
  run_day(tab, 2, [("Ana", "1-4")])
  run_day(tab, 3, [("Helper check: Carrying", "1-8")])
  move_pupil(tab, "Rosa", "Carrying")

  choose_day(tab, 3)
  plan_again(tab)
  print(tab)
  go_to(tab, "Mark")
  tab.type("Day", "2027-03-03")
  expect tab.texts(css(".who h2")) == ["Inti", "Ana", "Rosa", "Rosa"]
  tab.type(css("#missed-3"), "0")
  tab.press("enter")
  expect results(tab)[2..] == ["0 of 8 right", "8 of 8 right"]
}

test "it takes two good checks after a bad one, though the pupil is moved in between" {
  set_time_limit(120s)
  tab = open_class()
  run_day(tab, 2, [("Ana", "1-4")])
  run_day(tab, 3, [("Helper check: Carrying", "1-8")])
  move_pupil(tab, "Rosa", "Adding decimals")
  run_day(tab, 4, [("Helper check: Carrying", "1")])
  expect tab.texts(css(".note")) == []

  run_day(tab, 5, [("Helper check: Carrying", "1")])
  expect tab.texts(css(".note")) == ["Stuck? Ask Rosa.", "You can help Ana."]
}

test "slips that were printed ahead count once the pupil has been moved back to their skill" {
  set_time_limit(120s)
  tab = open_class()
  for day in 2..=5 { print_day(tab, day) }

  for day in [2, 3] { run_day(tab, day, [("Ana", "1-8")]) }

  move_pupil(tab, "Ana", "Carrying")
  for day in [4, 5] { run_day(tab, day, [("Ana", "0")]) }

  expect plan_rows(tab)[1] == "Ana Borrowing New skill"
}
