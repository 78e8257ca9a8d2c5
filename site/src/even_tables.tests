// Each times table gets the same share of a new slip, and printed slips stay as they were.
import test_tabs { BrowserTab, css, open_tab }
import ./controls { plan_again, plan_rows, results }
import ./steps { choose_day, mark_day, open_with, plan_for, print_day, restore, run_day }

with test_tabs

const easy = "Tables of 2, 5 and 10"
const middle = "Tables of 3 and 4"
const hard = "Tables of 6 to 9"

const easy_shares = "4 of 2, 4 of 5, 4 of 10"
const middle_shares = "6 of 3, 6 of 4"
const hard_shares = "3 of 6, 3 of 7, 3 of 8, 3 of 9"

type Fact = (Int, Int)

// Reads a question such as "7 × 8 =".
fn fact_in(question: Str) -> Fact {
  numbers = question.words().list().filter_map(word => word.to_int())
  (numbers[0], numbers[1])
}

// The questions of each slip on the screen, all of which have to be of times tables.
fn slips_shown(tab: BrowserTab) -> List<List<Fact>> {
  facts = tab.texts(css(".slip .in-line")).map(question => fact_in(question))
  expect facts.size == 12 * tab.count(css(".slip"))
  List.filled_by(facts.size / 12, i => facts[12 * i..12 * (i + 1)].map(fact => fact))
}

fn slip_of(tab: BrowserTab, name: Str) -> List<Fact> {
  slips_shown(tab)[tab.texts(css(".slip strong")).find(name) else panic("{name} has no slip")]
}

fn shares(slip: [Fact]) -> Text {
  tables = Set.of(slip.map(fact => fact.0).sorted())
  tables.keys().map(first => "{slip.count(fact => fact.0 == first)} of {first}").join(", ")
}

fn expect_right_keys(tab: BrowserTab) {
  (answers, keys) = (tab.texts(css(".key b")), tab.texts(css(".key code")))
  codes = tab.texts(css(".slip code"))
  for i, slip in slips_shown(tab) {
    at = keys.find(codes[i]) else panic("{codes[i]} has no key")
    expect answers[12 * at..12 * (at + 1)] == slip.map(((a, b)) => "{a * b}")
  }
}

test "each skill's tables have equal shares and the right key, on one sheet in either language" {
  set_time_limit(120s)
  tab = open_with([("Luz", 9, easy), ("Beto", 9, middle), ("Ana", 9, hard)])
  choose_day(tab, 1)
  if each(false, true) {
    tab.click("Español")
    tab.type("Día", "2027-03-01")
    tab.press("tab")
  }

  expect ["Luz", "Beto", "Ana"].map(name => shares(slip_of(tab, name)))
    == [easy_shares, middle_shares, hard_shares]
  expect_right_keys(tab)
  expect tab.count(css(".sheet")) == 1
}

test "a pupil who misses just her sevens doesn't master the tables, and steps back" {
  set_time_limit(180s)
  tab = open_with([("Luz", 9, hard), ("Beto", 9, hard), ("Ana", 9, hard)])
  for day in 1..=3 {
    print_day(tab, day)
    expect plan_rows(tab).any(row => row.starts_with("Ana {hard}"))
    var sevens = ""
    for i, fact in slip_of(tab, "Ana") {
      if fact.0 == 7 { sevens.add("{i + 1} ") }
    }

    mark_day(tab, day, [("Ana", sevens)])
  }

  expect plan_for(tab, 4).has("Ana {middle} Stepped back from {hard}")
  expect shares(slip_of(tab, "Ana")) == middle_shares
  tab.visit("/#pupil/3")
  expect results(tab).map(result => result.starts_with("9 of 12 right")) == [true, true, true]
}

test "two slips with two misses each still master the tables" {
  set_time_limit(120s)
  tab = open_with([("Ana", 9, hard)])
  for day in 1..=2 { run_day(tab, day, [("Ana", "1 2")]) }

  expect plan_rows(tab) == ["Ana Division facts New skill"]
  tab.visit("/#pupil/1")
  expect tab.texts(css(".stop[data-level=mastered]")) == ["15 {hard}"]
}

test "a helper check is shared equally too" {
  set_time_limit(120s)
  tab = open_with([("Beto", 7, easy), ("Rosa", 11, "Long division")])
  run_day(tab, 1, [("Beto", "1-6"), ("Rosa", "0")])
  expect plan_rows(tab)[1].ends_with("Helper check: {easy}")
  questions = tab.texts(css(".slip .in-line")).filter(question => question.contains("×"))
  expect questions.map(it => fact_in(it)).chunks(12).map(it => shares(it))
    == [easy_shares, easy_shares]
}

test "twenty days of slips for twelve pupils are all even, differ, and ask every fact" {
  set_time_limit(240s)
  (skill, expected, facts) = each(
    (easy, easy_shares, facts_of([2, 5, 10], 2, 10)),
    (middle, middle_shares, facts_of([3, 4], 2, 10)),
    (hard, hard_shares, facts_of([6, 7, 8, 9], 3, 9)),
  )
  names = List.filled_by(12, i => "Pupil {i + 1}")
  tab = open_with(names.map(name => (name[..], 9, skill)))
  var slips = List<List<Fact>>()
  for day in 1..=20 {
    choose_day(tab, day)
    slips.extend(slips_shown(tab))
  }

  expect slips.size == 240 and Set.of(slips).size == 240
  for slip in slips { expect shares(slip) == expected and Set.of(slip).size == 12 }
  expect Set.of(slips.flat_map(slip => slip)) == Set.of(facts)
}

fn facts_of(tables: [Int], lowest: Int, highest: Int) -> List<Fact> {
  tables.flat_map(first => List.filled_by(highest - lowest + 1, i => (first, lowest + i)))
}

test "a slip of another skill is as it was" {
  tab = open_with([("Ana", 8, "Borrowing")])
  choose_day(tab, 1)
  questions = tab.texts(css(".slip .stacked"))
  expect questions.size == 8 and (questions[0], questions[7]) == ("81 − 57", "76 − 59")
}

test "an even slip comes back from its code, with no class at all" {
  set_time_limit(120s)
  tab = open_with([("Ana", 9, each(easy, middle, hard))])
  choose_day(tab, 1)
  other = open_tab("/#code/{tab.texts(css(".slip code"))[0]}", browser: "other laptop")
  expect slips_shown(other) == [slip_of(tab, "Ana")]
  expect_right_keys(other)
}

test "the Map's sample slip is even" {
  tab = open_tab("/#map")
  tab.click(hard)
  expect slips_shown(tab).map(slip => shares(slip)) == [hard_shares]
}

// The page saved this before tables were shared equally. Luz, Beto and Ana have slips for the 1st
// and the 2nd, and only Ana's first is marked, as good.
const old_backup: [u8] = embed "samples/before_even_tables.json"

// These are the questions that it printed for Ana on the 2nd.
const old_slip: List<Fact> = [
  (8, 6), (7, 9), (6, 8), (8, 5), (8, 8), (6, 4), (8, 4), (9, 8), (9, 3), (9, 5), (9, 7), (6, 6),
]

test "an uneven slip that's already printed is reprinted, found and counted as it was" {
  set_time_limit(120s)
  tab = open_tab("/")
  restore(tab, old_backup)
  print_day(tab, 2)
  expect tab.texts(css(".slip code")).sorted() == ["JUJ-BBR", "NFQ-9CA", "R3V-7DU"]
  expect slip_of(tab, "Ana") == old_slip
  expect_right_keys(tab)

  tab.visit("/#code/R3V-7DU")
  expect slip_of(tab, "Ana") == old_slip
  mark_day(tab, 2, [("Ana", "2")])
  expect plan_for(tab, 3).has("Ana Division facts New skill")
}

test "an uneven slip and an even one master a skill together, after a day is planned again" {
  set_time_limit(120s)
  tab = open_tab("/")
  restore(tab, old_backup)
  choose_day(tab, 2)
  plan_again(tab)
  expect ["Luz", "Beto", "Ana"].map(name => shares(slip_of(tab, name)))
    == [easy_shares, middle_shares, hard_shares]
  run_day(tab, 2, [("Ana", "0")])
  expect plan_rows(tab).has("Ana Division facts New skill")
}
