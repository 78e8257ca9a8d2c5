// A slip that has been printed for a pupil, and what became of it.
import time
import ./codes { Code }

// Only a slip that's `marked` says anything about a pupil. `missed` has the questions' numbers.
pub type Outcome = unmarked | absent | marked(missed: List<Int>)

// A check is a second slip, on which an older pupil shows a skill so as to help with it.
pub data Slip {
  day: time.Date,
  code: Code,
  is_check: Bool = false,
  outcome: Outcome = :unmarked,
  // The pupil whom it named as its helper when it was first printed.
  helper_id: Int? = none,
} where outcome.fits(code.skill.questions)

// A pupil's slips are told apart by their days and codes, whatever has become of them since.
pub fn Slip.is_same_as(self, other: Slip) -> Bool { @day == other.day and @code == other.code }

// Whether each missed number is on a slip of this many questions, and is listed once, in order.
pub fn Outcome.fits(self, questions: Int) -> Bool {
  :marked(missed) = self else return true
  missed.all(number => 1 <= number <= questions)
    and every i in 1..missed.size { missed[i - 1] < missed[i] }
}

pub fn Outcome.misses(self, number: Int) -> Bool { self is :marked(missed) and missed.has(number) }

// Toggles whether a question was missed. Clearing the last miss leaves the slip unmarked, so that a
// stray click that's put right doesn't count as a perfect score.
pub fn Outcome.toggled(self, number: Int, questions: Int) -> Outcome {
  claim result.fits(questions) and is_toggle(self, result, number, questions)

  missed = numbers_where(questions, other => @misses(other) != (other == number))
  if missed.is_empty() { :unmarked } else { :marked(missed) }
}

// Just one question has changed, and what's left is neither an absence nor a perfect score.
pub spec fn is_toggle(before: Outcome, after: Outcome, number: Int, questions: Int) -> Bool {
  after != :absent and after != :marked([]) and every other in 1..=questions {
    after.misses(other)
      == if other == number { not before.misses(other) } else { before.misses(other) }
  }
}

fn numbers_where(questions: Int, is_wanted: fn(Int) -> Bool) -> List<Int> {
  var numbers = List<Int>()
  for number in 1..=questions {
    if is_wanted(number) { numbers.push(number) }
  }

  numbers
}

pub type Typo = unreadable(word: Text) | no_such_question(number: Int)

// Reads what the teacher types for a slip: numbers such as "3 7" or "2, 5-8", "0" for no misses,
// "a" for absent, or nothing at all for a slip that isn't marked.
pub fn Outcome.parse(typed: Str, questions: Int) -> Outcome {
  claim if succeeds { result.fits(questions) }

  // Neither a blank nor an absence is ever read as a score, and nothing else is read as either.
  claim (succeeds and result == :unmarked) == (typed.trim() == "")
  claim (succeeds and result == :absent) == (typed.trim() == "a" or typed.trim() == "A")

  match typed.trim() {
    "" => return :unmarked
    "0" => return :marked([])
    "a" | "A" => return :absent
    else => {}
  }

  // A number pad has a point or a comma, but no space.
  words = typed.replace(",", " ").replace(".", " ").words().list().map(word => Text(word))
  if words.is_empty() { fail Typo.unreadable(typed.trim()) }
  runs = words.map(word => parse_run(word, questions))
  :marked(numbers_where(questions, number => runs.any(((first, last)) => first <= number <= last)))
}

// Reads "5" or "5-8" as its first and last numbers.
fn parse_run(word: Str, questions: Int) -> (Int, Int) {
  (from, to) = word.cut('-')
  first = from.parse_digits(10) else fail Typo.unreadable(word)
  last = (to else from).parse_digits(10) else fail Typo.unreadable(word)
  for number in [first, last] {
    if not 1 <= number <= questions { fail Typo.no_such_question(number) }
  }

  if last < first { fail Typo.unreadable(word) }
  (first, last)
}

// Writes an outcome as `parse` reads it.
pub fn Outcome.typed(self) -> Text {
  match self {
    :unmarked => ""
    :absent => "a"
    :marked(missed) if missed.is_empty() => "0"
    :marked(missed) => missed.map(number => "{number}").join(" ")
  }
}
