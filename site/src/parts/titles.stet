// What each skill is called.
import messages
import ../rules/skills { Skill }

table Title         | text: Literal? {
  counting          | `Counting to 10`
  add_to_10         | `Adding to 10`
  subtract_to_10    | `Taking away to 10`
  missing_numbers   | `Missing numbers`
  add_to_20         | `Adding past 10`
  subtract_to_20    | `Taking away past 10`
  add_to_100        | `Adding to 100`
  subtract_to_100   | `Subtracting to 100`
  easy_tables       | `Tables of 2, 5 and 10`
  carrying          | `Carrying`
  borrowing         | `Borrowing`
  middle_tables     | `Tables of 3 and 4`
  add_to_1000       | `Adding to 1000`
  subtract_to_1000  | `Subtracting to 1000`
  hard_tables       | `Tables of 6 to 9`
  division_facts    | `Division facts`
  short_multiplying | `Short multiplication`
  remainders        | `Remainders`
  fractions_of      | `Fractions of amounts`
  add_decimals      | `Adding decimals`
  subtract_decimals | `Subtracting decimals`
  long_multiplying  | `Long multiplication`
  long_division     | `Long division`
  add_fractions     | `Adding fractions`
}

Title is translated

pub fn title(skill: Skill) -> Text {
  say(Title.from_name(skill.name) else panic("a skill has no title"))
}

expect Title.all.map(it => it.name) == Skill.all.map(it => it.name)
