// Which screen an address stands for. The screens are told apart by what follows the `#`, so the
// page needs nothing from the host that it's on.
import time

pub type Screen =
  | printing
  | marking(day: time.Date?)
  | map
  | roster
  | pupil(id: Int)
  | lookup(code: Text)

pub fn screen_at(fragment: Str) -> Screen {
  (name, rest) = fragment.cut('/')
  detail = rest else ""
  match name {
    "mark" => :marking(time.Date.parse(detail))
    "map" => :map
    "class" => :roster
    "pupil" => if detail.to_int() is some(id) { :pupil(id) } else { :roster }
    "code" => :lookup(detail)
    else => :printing
  }
}

expect screen_at(each("", "print", "nonsense")) == :printing
expect screen_at(each("mark", "mark/2027-02-30")) == :marking(none)
expect screen_at("pupil/12") == :pupil(12) and screen_at("pupil/x") == :roster
