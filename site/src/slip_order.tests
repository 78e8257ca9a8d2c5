// Days that are printed out of order.
import test_tabs
import ./controls { plan_again, print }
import ./steps {
  choose_day, mark_day, move_pupil, open_saved, open_with, plan_for, print_day, run_day,
}

with test_tabs

test "a good day between two hard ones keeps a pupil in place, though it was planned again" {
  set_time_limit(120s)
  tab = open_with([("Ana", 8, "Carrying")])
  for day in 1..=3 { print_day(tab, day) }

  choose_day(tab, 2)
  plan_again(tab)
  print(tab)
  mark_day(tab, 1, [("Ana", "1-4")])
  mark_day(tab, 2, [("Ana", "0")])
  mark_day(tab, 3, [("Ana", "1-4")])
  expect plan_for(tab, 4) == ["Ana Carrying Finding it hard"]
}

test "two good slips master a skill only if their days are in a row" {
  set_time_limit(120s)
  tab = open_with([("Ana", 8, "Carrying")])
  for day in [1, 3, 2] { print_day(tab, day) }

  mark_day(tab, 1, [("Ana", "0")])
  mark_day(tab, 2, [("Ana", "1-4")])
  mark_day(tab, 3, [("Ana", "0")])
  expect plan_for(tab, 4) == ["Ana Carrying One good slip to go"]
  mark_day(tab, 2, [("Ana", "0")])
  mark_day(tab, 3, [("Ana", "1-4")])
  expect plan_for(tab, 4) == ["Ana Borrowing New skill"]
}

test "slips that are printed after a move count after it, though a later day's doesn't" {
  set_time_limit(120s)
  tab = open_with([("Ana", 8, "Carrying")])
  run_day(tab, 3, [("Ana", "0")])
  move_pupil(tab, "Ana", "Borrowing")
  for day in [1, 2] {
    expect plan_for(tab, day) == ["Ana Borrowing New skill"]
    print(tab)
  }

  mark_day(tab, 1, [("Ana", "0")])
  mark_day(tab, 2, [("Ana", "0")])
  expect plan_for(tab, 4) == ["Ana Tables of 3 and 4 New skill"]
}

// Ana's 1st, 3rd and 2nd, as a page that counted slips in the order of printing saved them.
fn saved_as_printed(outcomes: [Str]) -> Text {
  slips = [(1, 357299), (3, 240058), (2, 760439)].map(
    ((day, seed)) => concat([
      `{"slip":{"day":"2027-03-0`, "{day}", `","code":{"skill":"carrying","seed":`, "{seed}",
      `},"is_check":false,"outcome":`, outcomes[day - 1], "}}",
    ]).utf8_lossy()
  )
  `{"pupils":[{"id":1,"name":"Ana","born":2019,"history":[{"placed":"carrying"},`
    + slips.join(",")
    + `]}],"next_id":2,"is_example":false}`
}

const hard = `{"marked":[1,2,3,4]}`
const good = `{"marked":[]}`
const unmarked = `"unmarked"`

test "a pupil who was saved with marks out of order stays put, until one is entered again" {
  set_time_limit(120s)
  tab = open_saved(saved_as_printed([hard, good, hard]))
  expect plan_for(tab, 4) == ["Ana Adding to 100 Stepped back from Carrying"]
  run_day(tab, 4, [("Ana", "0")])
  expect plan_for(tab, 5) == ["Ana Adding to 100 One good slip to go"]
  mark_day(tab, 2, [("Ana", "")])
  mark_day(tab, 2, [("Ana", "0")])
  expect plan_for(tab, 5) == ["Ana Carrying Finding it hard"]
}

test "slips that were saved out of order, but not yet marked, count by their days" {
  set_time_limit(120s)
  tab = open_saved(saved_as_printed([hard, good, unmarked]))
  if each(true, false) {
    mark_day(tab, 3, [("Ana", "1-4")])
  } else {
    tab.visit("/#mark/2027-03-03")
    for number in 1..=4 { tab.click("Missed question {number}") }
  }

  expect plan_for(tab, 4) == ["Ana Carrying Finding it hard"]
}
