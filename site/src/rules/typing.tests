import ./codes { Code }
import ./fixtures { monday }

// Its first question was missed.
const slip = Slip { day: monday, code: Code { skill: :carrying, seed: 0 }, outcome: :marked([1]) }

// The steps that are taken when these things happen after some typing, and whether it's refused.
fn after(text: Str, events: [Event]) -> (List<Step>, Bool) {
  var field = Field { text }, steps = List<Step>()
  for event in events { steps += field.handle(event, slip) }

  (steps, field.refusal is not none)
}

const saved: List<Step> = [:mark(:marked([2, 3])), :end_warning]

test "typing isn't saved or refused until the click that leaves it has landed" {
  expect after(each("2-3", "9"), [:focus_left]) == ([], false)
  expect after("2-3", [:focus_left, :click_landed]) == (saved, false)
  expect after("9", [:focus_left, :click_landed]) == ([], true)
}

test "a tile adds to typing that it saves, and warns only of typing that was never refused" {
  expect after("2-3", [:focus_left, :tile(5)]).0 == saved + [Step.toggle(5)]
  expect after("9", [:focus_left, :tile(5)]).0 == [:toggle(5), :warn("9")]
  expect after("9", [:enter, :tile(5), :marks_changed]) == ([:toggle(5)], false)
}

test "a button replaces the typing, and ends a warning unless it clears the marks" {
  expect after("9", [:enter, :button(:absent)]) == ([:mark(:absent), :end_warning], false)
  expect after("9", [:focus_left, :button(:unmarked)]) == ([:mark(:unmarked)], false)
}

test "leaving saves only new typing, and warns of the unreadable only while the page stays open" {
  leaving = each(Event.row_gone, Event.page_hidden)
  expect after("1", [leaving]).0 == [] and after("2-3", [leaving]).0 == saved
  expect after("9", [:row_gone]).0 == [:warn("9")] and after("9", [:page_hidden]).0 == []
}
