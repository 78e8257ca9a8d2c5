// Turns a code into its questions.
//
// Nothing here may change what a code gives, down to the order of the rolls, since slips that are
// already on paper would no longer match their keys. To drill something differently, give it
// codes of its own, as the even slips of times tables have.
import ./codes { Code, seed_count }
import ./dice { Dice }
import ./questions { Question }
import ./skills { Skill }

part proofs/drills

// `uses nothing` rules out the clock, storage and chance, so the code is all that this depends on.
pub fn questions_for(code: Code) -> List<Question> uses nothing {
  // Every code gives its questions. proofs/drills.stet says why the search for new ones ends.
  claim terminates
  claim never panics

  claim result.size == code.skill.questions
  claim every question in result { question.is_fair() and suits(code.skill, question) }
  claim every later in 0..result.size {
    every earlier in 0..later { result[earlier] != result[later] }
  }

  claim if code.is_even() { is_shared_evenly(code.skill, result) and is_mixed(result) }

  var dice = Dice(u32(Int(code.first_symbol()) * seed_count + code.short_seed()))
  if code.is_even() { return deal(code.skill, edit dice) }

  var questions = List<Question>()
  spec var lap = lap_of(code.skill, dice)
  while questions.size < code.skill.questions {
    // Each draw brings the dice nearer to the end of a sample that has enough questions.
    invariant is_on(lap, code.skill, dice, questions)
    decreases sample_size - lap.draws

    proof sample_is_unfinished(lap, code.skill, dice, questions)
    spec (dice_before, questions_before) = (dice, questions)
    question = draw(code.skill, edit dice)
    if not questions.has(question) { questions.push(question) }
    proof stays_on(lap, code.skill, dice_before, dice, questions_before, questions)
    spec lap = Lap { ..lap, draws: lap.draws + 1 }
  }

  questions
}

// Goes round the tables, in a fresh order each time, and takes the next fact from each one's pile.
fn deal(skill: Skill, edit dice: Dice) -> List<Question> {
  proved require not tables_of(skill).is_empty()
  claim never panics

  claim result.size == skill.questions and result.all_distinct(question => question)
  claim every question in result { question.is_fair() and suits(skill, question) }
  claim is_shared_evenly(skill, result) and is_mixed(result)

  tables = tables_of(skill)
  lowest = if skill == :hard_tables { 3 } else { 2 }
  highest = if skill == :hard_tables { 9 } else { 10 }
  factors = List.filled_by(highest - lowest + 1, i => lowest + i)
  var piles = List<List<Int>>()
  for done in 0..tables.size {
    invariant piles.size == done and piles.all(pile => is_pile(pile, lowest, highest))

    piles.push(dice.shuffled(factors))
  }

  var questions = List<Question>()
  for round in 0..skill.questions / tables.size {
    invariant questions.size == round * tables.size
    invariant questions.all_distinct(question => question) and is_mixed(questions)
    invariant every question in questions { is_dealt(question, tables, piles, round) }
    invariant every number in tables { share_of(number, questions) == round }
    invariant ends_with_a_change(questions)

    facts = List.filled_by(tables.size, i => Question.product(tables[i], piles[i][round]))
    shuffled = dice.shuffled(facts)
    prove every question in facts { not questions.has(question) }
    proof adding_a_round(questions, tables, facts, shuffled)
    questions.extend(shuffled)
  }

  questions
}

table tables_of(skill: Skill) -> List<Int> {
  :easy_tables   => [2, 5, 10]
  :middle_tables => [3, 4]
  :hard_tables   => [6, 7, 8, 9]
  else           => []
}

fn draw(skill: Skill, edit dice: Dice) -> Question {
  claim result.is_fair() and suits(skill, result)
  claim dice.position() == (old dice).position() +% rolls_for(skill)
  claim never panics

  match skill {
    :counting => :dots(dice.roll(1, 10))
    :add_to_10 => within_ten(edit dice).sum()
    :subtract_to_10 => within_ten(edit dice).difference()
    :missing_numbers => within_ten(edit dice).missing()
    :add_to_20 => across_ten(edit dice).sum()
    :subtract_to_20 => across_ten(edit dice).difference()
    :add_to_100 => two_digits(edit dice).sum()
    :subtract_to_100 => two_digits(edit dice).difference()
    :carrying => two_digits_carried(edit dice).sum()
    :borrowing => two_digits_carried(edit dice).difference()
    :add_to_1000 => three_digits_carried(edit dice).sum()
    :subtract_to_1000 => three_digits_carried(edit dice).difference()
    :easy_tables => :product(dice.pick([2, 5, 10]), dice.roll(2, 10))
    :middle_tables => :product(dice.pick([3, 4]), dice.roll(2, 10))
    :hard_tables => :product(dice.roll(6, 9), dice.roll(3, 9))
    :short_multiplying => :product(unround(edit dice), dice.roll(3, 9))
    :long_multiplying => :product(unround(edit dice), unround(edit dice))
    :division_facts => exact_division(edit dice)
    :remainders => inexact_division(edit dice)
    :long_division => :quotient(dice.roll(101, 999), dice.roll(3, 9))
    :fractions_of => fraction_of(edit dice)
    :add_fractions => fraction_sum(edit dice)
    :add_decimals => :decimal_sum(dice.roll(105, 4995), dice.roll(105, 4995))
    :subtract_decimals => :decimal_difference(dice.roll(3000, 9995), dice.roll(105, 2895))
  }
}

// Two parts of a total. A sum carries exactly when taking one part from its total borrows, so the
// same pairs serve for adding and for subtracting.
type Part = Int where 0 <= it <= 999
type Parts { first: Part, second: Part }

fn Parts.sum(self) -> Question { :sum(@first, @second) }
fn Parts.difference(self) -> Question { :difference(@first + @second, @second) }
fn Parts.missing(self) -> Question { :missing(@first, @first + @second) }

// Puts a column of digits to the right of these.
fn Parts.then(self, column: Parts) -> Parts {
  Parts { first: @first * 10 + column.first, second: @second * 10 + column.second }
}

// Two digits, neither of them zero, that add up to `most` or less.
fn digits_up_to(most: Int, edit dice: Dice) -> Parts {
  total = dice.roll(3, most)
  first = dice.roll(1, total - 1)
  Parts { first, second: total - first }
}

fn within_ten(edit dice: Dice) -> Parts { digits_up_to(10, edit dice) }

fn across_ten(edit dice: Dice) -> Parts {
  first = dice.roll(2, 9)
  Parts { first, second: dice.roll(11 - first, 9) }
}

fn two_digits(edit dice: Dice) -> Parts {
  digits_up_to(9, edit dice).then(digits_up_to(9, edit dice))
}

fn two_digits_carried(edit dice: Dice) -> Parts {
  digits_up_to(8, edit dice).then(across_ten(edit dice))
}

fn three_digits_carried(edit dice: Dice) -> Parts {
  hundreds = digits_up_to(8, edit dice)
  tens = Parts { first: dice.roll(0, 9), second: dice.roll(0, 9) }
  hundreds.then(tens).then(across_ten(edit dice))
}

// A number of two digits that doesn't end in 0 or 1, which would leave little to multiply.
fn unround(edit dice: Dice) -> Int { dice.roll(1, 9) * 10 + dice.roll(2, 9) }

fn exact_division(edit dice: Dice) -> Question {
  divisor = dice.roll(2, 9)
  :quotient(divisor * dice.roll(2, 10), divisor)
}

fn inexact_division(edit dice: Dice) -> Question {
  divisor = dice.roll(3, 9)
  :quotient(divisor * dice.roll(2, 9) + dice.roll(1, divisor - 1), divisor)
}

fn fraction_of(edit dice: Dice) -> Question {
  denominator = dice.pick([2, 3, 4, 5, 6, 8, 10])
  :fraction_of(dice.roll(1, denominator - 1), denominator, denominator * dice.roll(2, 9))
}

fn fraction_sum(edit dice: Dice) -> Question {
  denominator = dice.roll(4, 12)
  parts = digits_up_to(denominator - 1, edit dice)
  :fraction_sum(parts.first, parts.second, denominator)
}

fn carries(a: Int, b: Int) -> Bool { a % 10 + b % 10 >= 10 }
fn borrows(a: Int, b: Int) -> Bool { a % 10 < b % 10 }

// A question belongs to the table of its first number.
fn table_of(question: Question) -> Int? {
  if question is :product(first, _) { first } else { none }
}

pub spec fn asks_evenly(code: Code) -> Bool { is_shared_evenly(code.skill, questions_for(code)) }

// The shares that the teacher asked for, said without looking at how the questions are dealt.
fn is_shared_evenly(skill: Skill, questions: [Question]) -> Bool {
  match skill {
    :easy_tables => [2, 5, 10].all(number => share_of(number, questions) == 4)
    :middle_tables => [3, 4].all(number => share_of(number, questions) == 6)
    :hard_tables => [6, 7, 8, 9].all(number => share_of(number, questions) == 3)
    else => true
  }
}

fn share_of(number: Int, questions: [Question]) -> Int {
  questions.count(question => table_of(question) == number)
}

// No three in a row are from one table, as they would be if the tables were sorted.
fn is_mixed(questions: [Question]) -> Bool {
  every i in 2..questions.size {
    table_of(questions[i - 2]) != table_of(questions[i - 1])
      or table_of(questions[i - 1]) != table_of(questions[i])
  }
}

// What each skill's title promises, said without looking at how its questions are drawn.
fn suits(skill: Skill, question: Question) -> Bool {
  match (skill, question) {
    (:counting, :dots(count)) => 1 <= count <= 10
    (:add_to_10, :sum(a, b)) => a > 0 and b > 0 and a + b <= 10
    (:subtract_to_10, :difference(a, b)) => 0 < b < a <= 10
    (:missing_numbers, :missing(known, total)) => 0 < known < total <= 10
    (:add_to_20, :sum(a, b)) => a < 10 and b < 10 and a + b > 10
    (:subtract_to_20, :difference(a, b)) => 10 < a < 20 and b < 10 and a - b < 10
    (:add_to_100, :sum(a, b)) => a > 10 and b > 10 and a + b < 100 and not carries(a, b)
    (:subtract_to_100, :difference(a, b)) => 10 < b < a < 100 and not borrows(a, b)
    (:carrying, :sum(a, b)) => a > 10 and b > 10 and a + b < 100 and carries(a, b)
    (:borrowing, :difference(a, b)) => 10 < b < a < 100 and borrows(a, b)
    (:add_to_1000, :sum(a, b)) => a > 100 and b > 100 and a + b < 1000 and carries(a, b)
    (:subtract_to_1000, :difference(a, b)) => 100 < b < a < 1000 and borrows(a, b)
    (:easy_tables, :product(2 | 5 | 10, b)) => 2 <= b <= 10
    (:middle_tables, :product(3 | 4, b)) => 2 <= b <= 10
    (:hard_tables, :product(6..=9, b)) => 2 <= b <= 10
    (:short_multiplying, :product(a, b)) => 10 < a < 100 and 2 <= b <= 9
    (:long_multiplying, :product(a, b)) => 10 < a < 100 and 10 < b < 100
    (:division_facts, :quotient(a, b)) => b < 10 and a % b == 0 and 2 <= a / b <= 10
    (:remainders, :quotient(a, b)) => b < 10 and a % b != 0 and 2 <= a / b <= 10
    (:long_division, :quotient(a, b)) => 100 < a < 1000 and b < 10
    (:fractions_of, :fraction_of(numerator, denominator, whole)) =>
      0 < numerator < denominator and whole < 100
    (:add_fractions, :fraction_sum(a, b, denominator)) => a > 0 and b > 0 and a + b < denominator
    (:add_decimals, :decimal_sum(a, b)) => a + b < 10_000
    (:subtract_decimals, :decimal_difference(a, b)) => b < a
    else => false
  }
}
