// One question, and its answer for the key.

pub type Number = Int where 0 <= it <= 9999
pub type Divisor = Int where 2 <= it <= 12

// Decimals are counted in hundredths, as céntimos are.
pub type Question =
  | dots(Number)
  | sum(Number, Number)
  | difference(Number, Number)
  | missing(known: Number, total: Number)
  | product(Number, Number)
  | quotient(Number, Divisor)
  | fraction_of(numerator: Number, denominator: Divisor, whole: Number)
  | decimal_sum(Number, Number)
  | decimal_difference(Number, Number)
  | fraction_sum(first: Number, second: Number, denominator: Divisor)

pub type Answer =
  | whole(Int)
  | with_remainder(Int, left_over: Int)
  | hundredths(Int)
  | fraction(Int, denominator: Int)

// Whether a child who knows no negative numbers can answer this exactly.
pub fn Question.is_fair(self) -> Bool {
  match self {
    :difference(a, b) | :decimal_difference(a, b) => b <= a
    :missing(known, total) => known <= total
    :fraction_of(_, denominator, whole) => whole % denominator == 0
    else => true
  }
}

pub fn Question.answer(self) -> Answer {
  claim if @is_fair() { checks_out(self, result) }

  match self {
    :dots(count) => :whole(count)
    :sum(a, b) => :whole(a + b)
    :difference(a, b) => :whole(a - b)
    :missing(known, total) => :whole(total - known)
    :product(a, b) => :whole(a * b)
    :quotient(a, b) if a % b == 0 => :whole(a / b)
    :quotient(a, b) => :with_remainder(a / b, a % b)
    :fraction_of(numerator, denominator, whole) => :whole(whole / denominator * numerator)
    :decimal_sum(a, b) => :hundredths(a + b)
    :decimal_difference(a, b) => :hundredths(a - b)
    :fraction_sum(a, b, denominator) => :fraction(a + b, denominator)
  }
}

// Checks an answer as a teacher would, by working backward from it wherever that can be done.
spec fn checks_out(question: Question, answer: Answer) -> Bool {
  match (question, answer) {
    (:dots(count), :whole(n)) => n == count
    (:sum(a, b), :whole(n)) | (:decimal_sum(a, b), :hundredths(n)) => n - b == a
    (:difference(a, b), :whole(n)) | (:decimal_difference(a, b), :hundredths(n)) =>
      n >= 0 and n + b == a
    (:missing(known, total), :whole(n)) => n >= 0 and known + n == total
    (:product(a, b), :whole(n)) => n == b * a
    (:quotient(a, b), :whole(n)) => n * b == a
    (:quotient(a, b), :with_remainder(n, left_over)) => n * b + left_over == a and 0 < left_over < b
    (:fraction_of(numerator, denominator, whole), :whole(n)) => n * denominator == numerator * whole
    (:fraction_sum(a, b, parts), :fraction(n, denominator)) => n - b == a and denominator == parts
    else => false
  }
}

// A question as it's written: two terms with a sign between them.
pub data Written { left: Text, sign: Text, right: Text }

// The dots of a counting question are drawn, so it has nothing to write. The page has to supply
// `of`, which is the only word in any question.
pub fn Question.written(self, of: Str) -> Written? {
  (left, sign, right) = match self {
    :dots(_) => return none
    :sum(a, b) => ("{a}", "+", "{b}")
    :difference(a, b) => ("{a}", "−", "{b}")
    :missing(known, total) => ("{known}", "+ □ =", "{total}")
    :product(a, b) => ("{a}", "×", "{b}")
    :quotient(a, b) => ("{a}", "÷", "{b}")
    :fraction_of(numerator, denominator, whole) => ("{numerator}/{denominator}", of, "{whole}")
    :decimal_sum(a, b) => (decimal(a), "+", decimal(b))
    :decimal_difference(a, b) => (decimal(a), "−", decimal(b))
    :fraction_sum(a, b, denominator) => ("{a}/{denominator}", "+", "{b}/{denominator}")
  }

  Written { left, sign, right }
}

pub fn Answer.written(self) -> Text {
  match self {
    :whole(n) => "{n}"
    :with_remainder(n, left_over) => "{n} r {left_over}"
    :hundredths(n) => decimal(n)
    :fraction(n, denominator) => "{n}/{denominator}"
  }
}

fn decimal(hundredths: Int) -> Text { "{hundredths / 100}.{(hundredths % 100).zero_pad(2)}" }

expect Question.quotient(47, 5).answer().written() == "9 r 2"
expect Question.quotient(45, 5).answer().written() == "9"
expect Question.decimal_difference(1250, 1245).answer().written() == "0.05"
expect Question.fraction_of(3, 4, 20).answer().written() == "15"
expect Question.fraction_sum(2, 3, 7).answer().written() == "5/7"

expect Question.decimal_sum(305, 1240).written("of")
  == Written { left: "3.05", sign: "+", right: "12.40" }
