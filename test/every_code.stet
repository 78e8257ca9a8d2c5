// Works out the questions of all 25 million codes, and compares each skill's with a fingerprint.
//
// If this fails, slips that are already printed no longer match their codes. Put the code back as
// it was, and leave the fingerprints alone.
import /site/src/rules/codes { Code, Seed, seed_count }
import /site/src/rules/drills { questions_for }
import /site/src/rules/questions { Question }
import /site/src/rules/skills { Skill }

table pinned(skill: Skill) -> u64 {
  :counting          => 0x0e961135c0295fbd
  :add_to_10         => 0x8b5524f5430727ac
  :subtract_to_10    => 0x7969a4fb62ee2022
  :missing_numbers   => 0x7f1b2ec18e447ff7
  :add_to_20         => 0x3c49bc8d1c1d8f82
  :subtract_to_20    => 0x94aebd6458db3bf1
  :add_to_100        => 0x8b288a8f9375ebc6
  :subtract_to_100   => 0x008e398a57aab889
  :easy_tables       => 0x5f44032966bcfe72
  :carrying          => 0xea279d7342b74b13
  :borrowing         => 0x5cb81c1f36542183
  :middle_tables     => 0x3eb43c7e34ad3c4f
  :add_to_1000       => 0x248cfc31b9e2ef34
  :subtract_to_1000  => 0xe7f1e58e622af944
  :hard_tables       => 0x0578bd2ec6d22faa
  :division_facts    => 0x1d6c7f8199921a6c
  :short_multiplying => 0xd379c78ea9d7ab4e
  :remainders        => 0x71b9845d29df9d5a
  :fractions_of      => 0x4de66ea71c5badd0
  :add_decimals      => 0x54f39306f2bdb5e0
  :subtract_decimals => 0xb627cea0c9dd146c
  :long_multiplying  => 0xb5683c0a085c691c
  :long_division     => 0xe0d1d0158f1131cc
  :add_fractions     => 0xe7b2d99d24af2ff8
}

table pinned_even(skill: Skill) -> u64? {
  :easy_tables   => 0x0de331ea589df63a
  :middle_tables => 0xa2010392604bab11
  :hard_tables   => 0x4ffdcbd3917dbaea
  else           => none
}

fn numbers_of(question: Question) -> [Int; 4] {
  match question {
    :dots(count) => [0, count, 0, 0]
    :sum(a, b) => [1, a, b, 0]
    :difference(a, b) => [2, a, b, 0]
    :missing(known, total) => [3, known, total, 0]
    :product(a, b) => [4, a, b, 0]
    :quotient(a, b) => [5, a, b, 0]
    :fraction_of(numerator, denominator, whole) => [6, numerator, denominator, whole]
    :decimal_sum(a, b) => [7, a, b, 0]
    :decimal_difference(a, b) => [8, a, b, 0]
    :fraction_sum(a, b, denominator) => [9, a, b, denominator]
  }
}

// This is FNV-1a, a number at a time.
fn fingerprint(code_for: fn(Seed) -> Code) -> u64 {
  var hash: u64 = 0xcbf2_9ce4_8422_2325
  for seed in 0..seed_count {
    for question in questions_for(code_for(seed)) {
      for number in numbers_of(question) { hash = (hash ^ u64(number)) *% 0x100_0000_01b3 }
    }
  }

  hash
}

fn has_changed(skill: Skill) -> Bool {
  fingerprint(seed => Code { skill, seed }) != pinned(skill)
    or (pinned_even(skill) is some(even)
      and fingerprint(seed => Code.for_new_slip(skill, seed)) != even)
}

fn main() -> u8 {
  changed = Skill.all.filter(has_changed)
  for skill in changed {
    Log.line("the codes of {skill.name} no longer give the same questions")
  }

  if changed.is_empty() { 0 } else { 1 }
}
