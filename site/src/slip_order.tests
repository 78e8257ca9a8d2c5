// Days that are printed out of order.
import test_tabs { BrowserTab, css, open_tab }
import ./steps {
  add_pupil, choose_day, go_to, mark_day, move_pupil, plan_again, print, print_day, run_day,
}

with test_tabs

fn open_with_ana() -> BrowserTab {
  tab = open_tab("/#class")
  add_pupil(tab, "Ana", "8", "Carrying")
  go_to(tab, "Print")
  tab
}

fn mark_ana(tab: BrowserTab, marks: [(Int, Str)]) {
  for (day, missed) in marks { mark_day(tab, day, [("Ana", missed)]) }
}

fn slip_for(tab: BrowserTab, day: Int) -> List<Text> {
  choose_day(tab, day)
  tab.texts(css("tbody tr"))
}

test "a good day between two hard ones keeps a pupil in place, though it was planned again" {
  set_time_limit(120s)
  tab = open_with_ana()
  for day in 1..=3 { print_day(tab, day) }

  choose_day(tab, 2)
  plan_again(tab)
  print(tab)
  mark_ana(tab, [(1, "1-4"), (2, "0"), (3, "1-4")])
  expect slip_for(tab, 4) == ["Ana Carrying Finding it hard"]
}

test "two good slips master a skill only if their days are in a row" {
  set_time_limit(120s)
  tab = open_with_ana()
  for day in [1, 3, 2] { print_day(tab, day) }

  mark_ana(tab, [(1, "0"), (2, "1-4"), (3, "0")])
  expect slip_for(tab, 4) == ["Ana Carrying One good slip to go"]
  mark_ana(tab, [(2, "0"), (3, "1-4")])
  expect slip_for(tab, 4) == ["Ana Borrowing New skill"]
}

test "slips that are printed after a move count after it, though a later day's doesn't" {
  set_time_limit(120s)
  tab = open_with_ana()
  run_day(tab, 3, [("Ana", "0")])
  move_pupil(tab, "Ana", "Borrowing")
  go_to(tab, "Print")
  for day in [1, 2] {
    expect slip_for(tab, day) == ["Ana Borrowing New skill"]
    print(tab)
  }

  mark_ana(tab, [(1, "0"), (2, "0")])
  expect slip_for(tab, 4) == ["Ana Tables of 3 and 4 New skill"]
}

// Ana's 1st, 3rd and 2nd, as a page that counted slips in the order of printing saved them.
fn saved_as_printed(outcomes: [Str]) -> Text {
  slips = [(1, 357299), (3, 240058), (2, 760439)].map(
    ((day, seed)) => concat([
      `{"slip":{"day":"2027-03-0`, "{day}", `","code":{"skill":"carrying","seed":`, "{seed}",
      `},"is_check":false,"outcome":`, outcomes[day - 1], "}}",
    ]).utf8_lossy()
  )
  `{"pupils":[{"id":1,"name":"Ana","born":2019,"history":[{"placed":"carrying"},`
    + slips.join(",")
    + `]}],"next_id":2,"is_example":false}`
}

const hard = `{"marked":[1,2,3,4]}`
const good = `{"marked":[]}`
const unmarked = `"unmarked"`

fn open_saved(outcomes: [Str]) -> BrowserTab {
  tab = open_tab("/")
  tab.store(:unsent, "school", saved_as_printed(outcomes))
  tab.reload()
  tab
}

test "a pupil who was saved with marks out of order stays put, until one is entered again" {
  set_time_limit(120s)
  tab = open_saved([hard, good, hard])
  expect slip_for(tab, 4) == ["Ana Adding to 100 Stepped back from Carrying"]
  run_day(tab, 4, [("Ana", "0")])
  expect slip_for(tab, 5) == ["Ana Adding to 100 One good slip to go"]
  mark_ana(tab, [(2, ""), (2, "0")])
  expect slip_for(tab, 5) == ["Ana Carrying Finding it hard"]
}

test "slips that were saved out of order, but not yet marked, count by their days" {
  set_time_limit(120s)
  tab = open_saved([hard, good, unmarked])
  if each(true, false) {
    mark_ana(tab, [(3, "1-4")])
  } else {
    tab.visit("/#mark/2027-03-03")
    for number in 1..=4 { tab.click("Missed question {number}") }

    go_to(tab, "Print")
  }

  expect slip_for(tab, 4) == ["Ana Carrying Finding it hard"]
}
