import ./fixtures { good, hard, shaky, slip }

fn verdicts(questions: Size) -> Text {
  List.filled_by(questions + 1, misses => Text(verdict(misses, questions).name[..1])).join("")
}

expect verdicts(6) == "ggshhhh"
expect verdicts(9) == "ggssshhhhh"
expect verdicts(12) == "gggssshhhhhhh"

// Where a pupil stands after being placed at `start` and doing these slips.
fn after(start: Skill, slips: List<Entry>) -> (Skill, Reason) {
  standing = standing_of([Entry.placed(start)] + slips)
  (standing.next_skill(), standing.reason())
}

const borrowing = Skill.borrowing

test "two good slips in a row move a pupil on" {
  expect after(borrowing, []) == (borrowing, :starting)
  expect after(borrowing, [good(borrowing)]) == (borrowing, :nearly_there)
  expect after(borrowing, [good(borrowing), good(borrowing)]) == (:middle_tables, :starting)
  expect after(borrowing, [good(borrowing), shaky(borrowing), good(borrowing)])
    == (borrowing, :nearly_there)
}

test "misses have to persist before a pupil steps back" {
  (g, s, h) = (good(borrowing), shaky(borrowing), hard(borrowing))
  stepped_back = (Skill.subtract_to_100, Reason.stepped_back(borrowing))
  expect after(borrowing, each([h], [s, s], [h, g, h])) == (borrowing, :struggling)
  expect after(borrowing, each([h, h], [s, h], [h, s], [s, s, s])) == stepped_back
}

test "a pupil returns from a prerequisite, and tries the other one if misses go on" {
  detour = [hard(borrowing), hard(borrowing), good(:subtract_to_100), good(:subtract_to_100)]
  expect after(borrowing, detour) == (borrowing, :trying_again)
  expect after(borrowing, detour + [hard(borrowing)]) == (borrowing, :struggling)
  expect after(borrowing, detour + [hard(borrowing), hard(borrowing)])
    == (:carrying, :stepped_back(borrowing))
}

test "slips that were printed ahead don't send a pupil back twice" {
  ahead = List.filled(4, hard(borrowing)) + [good(:subtract_to_100), good(:subtract_to_100)]
  expect after(borrowing, ahead).0 == borrowing
}

test "absences and unmarked slips neither fail a pupil nor break a run" {
  gaps = [slip(borrowing, :absent), slip(borrowing, :unmarked), slip(borrowing, :absent)]
  expect after(borrowing, gaps[..] + gaps) == (borrowing, :starting)
  expect after(borrowing, [hard(borrowing)] + gaps) == (borrowing, :struggling)
  expect after(borrowing, [good(borrowing)] + gaps + [good(borrowing)]).0 == :middle_tables
}

test "a pupil who can't count yet stays there, until a slip goes well" {
  misses = List.filled(3, hard(:counting))
  expect after(:counting, misses) == (:counting, :stuck)
  expect after(:counting, misses + [good(:counting)]) == (:counting, :nearly_there)
}

test "being placed beyond a skill isn't mastering it, but then one good slip is" {
  placed = [Entry.placed(borrowing)]
  expect not standing_of(placed).has_mastered(:carrying)
  expect standing_of(placed + [good(:carrying)]).has_mastered(:carrying)
  expect not standing_of(placed + [hard(:carrying), good(:carrying)]).has_mastered(:carrying)
}

test "stepping back takes away the mastery of the prerequisite" {
  mastered = [Entry.placed(:add_to_100), good(:add_to_100), good(:add_to_100), :placed(:carrying)]
  expect standing_of(mastered).has_mastered(:add_to_100)
  expect not standing_of(mastered + [hard(:carrying), hard(:carrying)]).has_mastered(:add_to_100)
}

test "at the end of the map, a pupil goes round the skills again" {
  all = Skill.all.flat_map(skill => [good(skill), good(skill)])
  expect after(:counting, all) == (:counting, :reviewing)
  expect after(:counting, all + [good(:counting)]) == (:add_to_10, :reviewing)
  expect after(:counting, all + [good(:counting), hard(:add_to_10)]) == (:add_to_10, :struggling)
}

test "each entry is credited with the move that it made" {
  history = [Entry.placed(borrowing), hard(borrowing), hard(borrowing)]
    + List.filled(3, good(:subtract_to_100))
  expect moves_of(history)
    == [:stayed, :stayed, :stepped_back(:subtract_to_100), :stayed, :mastered, :stayed]
}
