expect Outcome.parse(each("3 7", "7,3", " 3.7 ", "3, 7, 3"), 8) == :marked([3, 7])
expect Outcome.parse("1 6-8", 8) == :marked([1, 6, 7, 8])
expect Outcome.parse("0", 8) == :marked([])
expect Outcome.parse(each("a", "A"), 8) == :absent
expect Outcome.parse(each("", "  "), 8) == :unmarked

expect Outcome.parse(each("9", "2 9", "7-9"), 8) fails Typo.no_such_question(9)
expect Outcome.parse("37", 8) fails Typo.no_such_question(37)
expect Outcome.parse("0 3", 8) fails Typo.no_such_question(0)

expect Outcome.parse(
  each("x", ",", "3 a", "-3", "3-", "5-2", "99999999999999999999"),
  8,
) fails Typo.unreadable(_)

test "whatever is accepted fits the slip" (typed: Text) {
  outcome = Outcome.parse(typed, 8) catch _ { return }
  expect outcome.fits(8)
}

type Number = Int where 1 <= it <= 8

test "the questions that are toggled an odd number of times are the missed ones" (
  clicks: List<Number>,
) {
  var outcome = Outcome.absent
  for number in clicks { outcome = outcome.toggled(number, 8) }

  for number in 1..=8 {
    expect outcome.misses(number) == (clicks.count(it => it == number) % 2 == 1)
  }

  expect outcome.fits(8) and outcome != :marked([])
  expect Outcome.parse(outcome.typed(), 8) == outcome
}
