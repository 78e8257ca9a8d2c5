// Which screen an address stands for. The screens are told apart by what follows the `#`, so the
// page needs nothing from the host that it's on.

pub type Screen = printing | marking | map | roster | lookup(code: Text)

pub fn screen_at(fragment: Str) -> Screen {
  match fragment.split('/').list() {
    ["code"] => :lookup("")
    ["code", code] => :lookup(code)
    ["mark"] => :marking
    ["map"] => :map
    ["class"] => :roster
    else => :printing
  }
}
