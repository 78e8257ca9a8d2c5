// What a slip is called, on paper and on every screen.
import messages
import ../rules/slips { Slip }
import ./titles { title }

table Say            | text: Literal? {
  check(skill: Text) | `Helper check: {skill}`
}

Say is translated

pub fn slip_title(slip: Slip) -> Text {
  skill = title(slip.code.skill)
  if slip.is_check { say(:check(skill)) } else { skill }
}
