// The map of skills. They're listed in the order that they're taught, and each comes after all of
// its prerequisites.

// A skill's `symbol` begins the code of each of its slips, but for the even ones of codes.stet, and
// `questions` is how many a slip has. Slips that are already on paper depend on both, so neither
// may ever change.
pub table Skill     | symbol: u8 | questions: Int {
  counting          | 'A'        | 6
  add_to_10         | 'B'        | 9
  subtract_to_10    | 'C'        | 9
  missing_numbers   | 'D'        | 9
  add_to_20         | 'E'        | 12
  subtract_to_20    | 'F'        | 12
  add_to_100        | 'G'        | 8
  subtract_to_100   | 'H'        | 8
  easy_tables       | 'J'        | 12
  carrying          | 'K'        | 8
  borrowing         | 'M'        | 8
  middle_tables     | 'N'        | 12
  add_to_1000       | 'P'        | 8
  subtract_to_1000  | 'Q'        | 8
  hard_tables       | 'R'        | 12
  division_facts    | 'S'        | 12
  short_multiplying | 'T'        | 8
  remainders        | 'U'        | 8
  fractions_of      | 'V'        | 8
  add_decimals      | 'W'        | 8
  subtract_decimals | 'X'        | 8
  long_multiplying  | 'Y'        | 6
  long_division     | 'Z'        | 6
  add_fractions     | '2'        | 6
}

pub const skill_count = 24

expect Skill.all.size == skill_count

// The skills that this one is built on, with the closest first.
pub fn Skill.prerequisites(self) -> List<Skill> {
  // The map has no circles, so stepping back always leads to something that's taught earlier.
  claim every earlier in result { Int(earlier) < Int(self) }
  claim result.is_empty() == (self == :counting)

  match self {
    :counting => []
    :add_to_10 => [:counting]
    :subtract_to_10 | :missing_numbers => [:add_to_10]
    :add_to_20 => [:missing_numbers]
    :subtract_to_20 => [:subtract_to_10, :add_to_20]
    :add_to_100 | :easy_tables => [:add_to_20]
    :subtract_to_100 => [:subtract_to_20]
    :carrying => [:add_to_100]
    :borrowing => [:subtract_to_100, :carrying]
    :middle_tables => [:easy_tables]
    :add_to_1000 => [:carrying]
    :subtract_to_1000 => [:borrowing]
    :hard_tables => [:middle_tables]
    :division_facts => [:hard_tables]
    :short_multiplying => [:hard_tables, :add_to_1000]
    :remainders | :fractions_of => [:division_facts]
    :add_decimals => [:add_to_1000]
    :subtract_decimals => [:subtract_to_1000, :add_decimals]
    :long_multiplying => [:short_multiplying]
    :long_division => [:remainders, :short_multiplying]
    :add_fractions => [:fractions_of]
  }
}

// Whether this skill is built on the other, directly or through others.
pub fn Skill.builds_on(self, other: Skill) -> Bool {
  claim result == @prerequisites().any(earlier => earlier == other or earlier.builds_on(other))
  claim if result { Int(other) < Int(self) }
  decreases Int(self)

  for earlier in @prerequisites() {
    if earlier == other or earlier.builds_on(other) { return true }
  }

  false
}

expect Skill.all.filter(it => it.builds_on(:borrowing)) == [:subtract_to_1000, :subtract_decimals]
expect Skill.all.filter(it => it.builds_on(:add_to_20)) == Skill.all[5..]
