// Where each skill is drawn. The map climbs from the valley at the bottom left.
import ../rules/skills { Skill }

pub const width = 1200
pub const stop_width = 122
pub const stop_height = 46

const least_height = 580
const top_terrace = 4

// Names that are no taller than this stay well clear of the terrace above.
const room_for_names = 46

// How much higher than usual each terrace has to be, for the names that stand on it.
pub type MapLayout { extra_room: [Int; top_terrace + 1] = [0; top_terrace + 1] }

// This is given the height of the names at each skill.
pub fn MapLayout.new(names_heights: [Int]) -> MapLayout {
  var layout = MapLayout {}
  for i, height in names_heights {
    edit extra = layout.extra_room[cell_of(Skill.all[i]).1]
    extra = max(extra, height - room_for_names)
  }

  layout
}

pub fn MapLayout.height(self) -> Int { least_height + @extra_room.sum() }

// How far the terraces above this one push it down.
pub fn MapLayout.drop(self, terrace: Int) -> Int { @extra_room[terrace + 1..].sum() }

// A column and a terrace. Subtraction is on the lowest terrace, with addition, multiplication,
// division and fractions above it.
table cell_of(skill: Skill) -> (Int, Int) {
  :counting          => (0, 0)
  :subtract_to_10    => (1, 0)
  :subtract_to_20    => (2, 0)
  :subtract_to_100   => (3, 0)
  :borrowing         => (4, 0)
  :subtract_to_1000  => (5, 0)
  :subtract_decimals => (7, 0)
  :add_to_10         => (0, 1)
  :missing_numbers   => (1, 1)
  :add_to_20         => (2, 1)
  :add_to_100        => (3, 1)
  :carrying          => (4, 1)
  :add_to_1000       => (5, 1)
  :add_decimals      => (6, 1)
  :easy_tables       => (3, 2)
  :middle_tables     => (4, 2)
  :hard_tables       => (5, 2)
  :short_multiplying => (6, 2)
  :long_multiplying  => (7, 2)
  :division_facts    => (5, 3)
  :remainders        => (6, 3)
  :long_division     => (7, 3)
  :fractions_of      => (6, 4)
  :add_fractions     => (7, 4)
}

pub fn MapLayout.center_of(self, skill: Skill) -> (Int, Int) {
  (column, terrace) = cell_of(skill)
  (82 + column * 148, least_height - 50 - terrace * 106 + @drop(terrace) + @extra_room[terrace])
}

// An SVG path from the edge of one skill to the edge of a later one.
pub fn MapLayout.trail(self, from: Skill, to: Skill) -> Text {
  ((x1, y1), (x2, y2)) = (@center_of(from), @center_of(to))
  if x1 == x2 {
    edge = if y1 < y2 { stop_height / 2 } else { -stop_height / 2 }
    return "M{x1} {y1 + edge}V{y2 - edge}"
  }

  // A trail that changes terrace runs from corner to corner.
  rise = (y2 - y1).clamp(-stop_height / 3, stop_height / 3)
  "M{x1 + stop_width / 2} {y1 + rise}L{x2 - stop_width / 2} {y2 - rise}"
}

test "no two skills are drawn in the same place" {
  expect Set.of(Skill.all.map(skill => MapLayout([]).center_of(skill))).size == Skill.all.size
}
