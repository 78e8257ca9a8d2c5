import codec
import sha256

fn carries(a: Int, b: Int) -> Bool { a % 10 + b % 10 >= 10 }
fn borrows(a: Int, b: Int) -> Bool { a % 10 < b % 10 }

// What each skill's title promises, said without looking at how its questions are drawn.
fn suits(skill: Skill, question: Question) -> Bool {
  match (skill, question) {
    (:counting, :dots(count)) => 1 <= count <= 10
    (:add_to_10, :sum(a, b)) => a > 0 and b > 0 and a + b <= 10
    (:subtract_to_10, :difference(a, b)) => 0 < b < a <= 10
    (:missing_numbers, :missing(known, total)) => 0 < known < total <= 10
    (:add_to_20, :sum(a, b)) => a < 10 and b < 10 and a + b > 10
    (:subtract_to_20, :difference(a, b)) => 10 < a < 20 and b < 10 and a - b < 10
    (:add_to_100, :sum(a, b)) => a > 10 and b > 10 and a + b < 100 and not carries(a, b)
    (:subtract_to_100, :difference(a, b)) => 10 < b < a < 100 and not borrows(a, b)
    (:carrying, :sum(a, b)) => a > 10 and b > 10 and a + b < 100 and carries(a, b)
    (:borrowing, :difference(a, b)) => 10 < b < a < 100 and borrows(a, b)
    (:add_to_1000, :sum(a, b)) => a > 100 and b > 100 and a + b < 1000 and carries(a, b)
    (:subtract_to_1000, :difference(a, b)) => 100 < b < a < 1000 and borrows(a, b)
    (:easy_tables, :product(2 | 5 | 10, b)) => 2 <= b <= 10
    (:middle_tables, :product(3 | 4, b)) => 2 <= b <= 10
    (:hard_tables, :product(6..=9, b)) => 2 <= b <= 10
    (:short_multiplying, :product(a, b)) => 10 < a < 100 and 2 <= b <= 9
    (:long_multiplying, :product(a, b)) => 10 < a < 100 and 10 < b < 100
    (:division_facts, :quotient(a, b)) => b < 10 and a % b == 0 and 2 <= a / b <= 10
    (:remainders, :quotient(a, b)) => b < 10 and a % b != 0 and 2 <= a / b <= 10
    (:long_division, :quotient(a, b)) => 100 < a < 1000 and b < 10
    (:fractions_of, :fraction_of(numerator, denominator, whole)) =>
      0 < numerator < denominator and whole < 100
    (:add_fractions, :fraction_sum(a, b, denominator)) => a > 0 and b > 0 and a + b < denominator
    (:add_decimals, :decimal_sum(a, b)) => a + b < 10_000
    (:subtract_decimals, :decimal_difference(a, b)) => b < a
    else => false
  }
}

test "every question suits its skill" (seed: codes.Seed) {
  for skill in Skill.all {
    for question in questions_for(Code { skill, seed }) { expect suits(skill, question) }
  }
}

// Writes out a slip's questions with their answers.
fn transcript(code: Code) -> Text {
  lines = questions_for(code).map(question => {
    answer = question.answer().written()
    written = question.written("of") else return "dots: {answer}"
    "{written.left} {written.sign} {written.right}: {answer}"
  })

  lines.join(", ")
}

fn fingerprint() -> Text {
  var all = sha256.Sha256()
  for skill in Skill.all {
    for seed in 0..seed_count by 9973 { all.add(transcript(Code { skill, seed })) }
  }

  codec.hex(all.digest()[..8])
}

// If either of these fails, slips that are already printed no longer match their codes. Put the
// code back as it was, and leave the test alone.
test "a code gives the questions that it always has" {
  code = Code.parse("M66-GG3") else panic("the code doesn't read")
  expect transcript(code)
    == "96 − 27: 69, 45 − 26: 19, 42 − 17: 25, 53 − 18: 35, "
      + "88 − 29: 59, 55 − 19: 36, 43 − 16: 27, 51 − 14: 37"
}

test "so does a sample of every skill's codes" { expect fingerprint() == "138d8c8328133ecf" }
