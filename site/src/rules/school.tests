import ./cards { cards_for }
import ./fixtures { Marks, monday, outcome_of, waiting_at }
import ./plan { Choices, plan_day }

fn march(day: Int) -> time.Date { monday.with_day(day) }

fn ana() -> Pupil {
  Pupil { id: 1, name: "Ana", born: 2019, history: [:placed(:carrying)] }
}

test "printing a slip again neither repeats it nor forgets its marks" {
  var pupil = ana()
  slip = pupil.new_slip(monday, :carrying)
  pupil.hand_out(slip)
  pupil.mark(slip, :marked([2]))
  pupil.hand_out(slip)
  expect pupil.slips().map(it => it.outcome) == [:marked([2])]
}

test "planning a day again keeps its marks, its absences and the other days" {
  var pupil = ana()
  for day in 1..=4 { pupil.hand_out(pupil.new_slip(march(day), :carrying)) }
  pupil.mark(pupil.slips()[0], :marked([]))
  pupil.mark(pupil.slips()[1], :absent)
  for day in 1..=3 { pupil.forget_unmarked(march(day)) }
  expect pupil.slips().map(it => it.day.day) == [1, 2, 4]
}

test "a mistaken move can be put right without losing a good slip" {
  var pupil = ana()
  slip = pupil.new_slip(monday, :carrying)
  pupil.hand_out(slip)
  pupil.mark(slip, :marked([]))
  pupil.move_to(:counting, monday)
  expect pupil.standing().next_skill() == :counting
  pupil.move_to(:carrying, monday)
  expect pupil.standing().reason() == :nearly_there
}

test "a move ends a wait, even if it replaces another and leads back to the same skill" {
  var pupil = Pupil { ..ana(), history: waiting_at(:borrowing) }
  skill = pupil.standing().next_skill()
  pupil.move_to(:remainders, march(2))
  pupil.move_to(skill, march(2))
  expect pupil.standing().next_skill() == skill and pupil.standing().waiting().is_empty()
}

test "in a year of slips for forty pupils, no code is used twice" {
  var seeds = Set<Int>()
  for days in 0..365 {
    day = monday.plus_days(days) else panic("no such day")
    for id in 1..=40 {
      seeds.add(Pupil { ..ana(), id }.new_slip(day, :carrying).code.seed)
    }
  }

  expect seeds.size == 365 * 40
}

test "a second slip of the same tables on one day has another even code" {
  var pupil = ana()
  check = pupil.new_slip(monday, :hard_tables, is_check: true)
  pupil.hand_out(check)
  slip = pupil.new_slip(monday, :hard_tables)
  expect check.code.is_even() and slip.code.is_even() and slip.code != check.code
}

test "a saved class keeps its even codes, and is refused if a skill with no tables has one" {
  var school = School()
  school.enroll("Ana", 2019, :hard_tables)
  school.hand_out(plan_day(school.pupils, Choices { day: monday }))
  saved = json.encode(school)
  expect json.try_decode<School>(saved) == school
  expect json.try_decode<School>(saved.replace("hard_tables", "division_facts")) is none
}

test "any day has a slip" (day: time.Date, id: Int) {
  expect Pupil { ..ana(), id }.new_slip(day, :carrying).day == day
}

test "a name is taken however it's capitalized, but not by its own pupil" {
  var school = School()
  id = school.enroll("Ñusta", 2019, :counting)
  expect school.is_name_taken("ñusta")
  expect not school.is_name_taken("ñusta", except: id) and not school.is_name_taken("Ana")
}

const spaces: List<Text> = [" ", "\t", "\u{a0}", "\u{2009}", "\u{202f}", "\u{3000}"]
const unprinted: List<Text> = ["\u{ad}", "\u{200b}", "\u{200e}", "\u{2060}", "\u{3164}", "\u{feff}"]

type OneOfSix = Int where 0 <= it <= 5

test "a name is taken however it's spaced, and whatever it hides" (
  first_space: OneOfSix,
  more_spaces: List<OneOfSix>,
  hidden: List<OneOfSix>,
) {
  var school = School()
  school.enroll("Ana Huamán", 2019, :counting)
  nothing = hidden.map(i => unprinted[i]).join("")
  gap = spaces[first_space] + nothing + more_spaces.map(i => spaces[i]).join("")
  expect school.is_name_taken("A{nothing}na{gap}Huamán{gap}")
  expect not school.is_name_taken(each("Ana{gap}Huaman", "Ana{nothing}Huamán", "Ana Huamán{gap}Q"))
}

test "a saved class reads back, unless its ids or its marks are impossible" {
  var school = School()
  school.enroll("Ana", 2019, :carrying)
  id = school.enroll("Beto", 2018, :carrying)
  slip = ana().new_slip(monday, :carrying)
  school.change(id, pupil => pupil.hand_out(Slip { ..slip, outcome: :marked([7, 8]) }))
  saved = json.encode(school)
  expect json.try_decode<School>(saved) == school
  expect json.try_decode<School>(saved.replace(`"id":2`, `"id":1`)) is none
  expect json.try_decode<School>(saved.replace("[7,8]", each("[7,9]", "[7,7]"))) is none
}

test "the day to mark is the latest that has come and isn't finished" {
  piles = [(9, 3), (8, 3), (5, 0), (4, 1), (3, 2)].map(((day, unmarked)) => Pile {
    day: march(day),
    slips: 3,
    unmarked,
  })

  expect day_to_mark(piles, march(5)) == march(4)
  expect day_to_mark(piles[..3], march(5)) == march(8)
  expect day_to_mark(piles[2..3], march(5)) == march(5)
  expect day_to_mark([], march(5)) is none
}

expect next_school_day(monday) == march(2)
expect next_school_day(march(each(5, 6, 7))) == march(8)

test "a mark lands on one slip, though others have its day or its code" {
  slips = [(1, 7), (2, 7), (2, 8)].map(((day, seed)) => Slip {
    day: march(day),
    code: Code { skill: :carrying, seed },
  })

  var school = School()
  for name in ["Ana", "Beto"] {
    id = school.enroll(name, 2019, :carrying)
    for slip in slips { school.change(id, pupil => pupil.hand_out(slip)) }
  }

  // The handout is as the screen last drew it, so it doesn't have the newer marks.
  at = each(0..6)
  handout = copy school.handouts()[at]
  school.mark(handout, :marked([2, 5]))
  school.toggle_miss(handout, 3)
  var expected = List.filled(6, Outcome.unmarked)
  expected[at] = :marked([2, 3, 5])
  expect school.handouts().map(it => it.slip.outcome) == expected
}

// With three pupils, three days and three skills, the steps often meet on the same slip.
type OneOfThree = Int where 0 <= it <= 2

type Step =
  | print(day: OneOfThree, left_out: OneOfThree?)
  | mark(day: OneOfThree, rows: [Marks; 4])
  | plan_again(day: OneOfThree)
  | move(pupil: OneOfThree, skill: OneOfThree)

type Steps = List<Step> where it.size <= 30

test "whatever the teacher does, what's on paper can be marked, and its helpers are fit to help" (
  steps: Steps,
) {
  var school = School()
  ids = [
    school.enroll("Inti", 2021, :counting),
    school.enroll("Ana", 2019, :add_to_10),
    school.enroll("Rosa", 2016, :subtract_to_10),
  ]

  // Two children start in difficulty, so that checks and helpers come soon.
  print_day(edit school, Choices { day: monday })
  mark_day(edit school, monday, [:all_missed, :all_missed])
  for step in steps {
    match step {
      :print(day, left_out) => {
        var choices = Choices { day: march(2 + day) }
        if left_out is some(who) { choices.ticks[ids[who]] = false }
        print_day(edit school, choices)
      }
      :mark(day, rows) => mark_day(edit school, march(2 + day), rows)
      :plan_again(day) => {
        printed = school.handouts_on(march(2 + day))
        school.forget_unmarked(march(2 + day))
        ticks =
          Map.of(printed.filter(it => it.slip.outcome == :unmarked), it => (it.pupil_id, true))
        print_day(edit school, Choices { day: march(2 + day), ticks })
      }
      :move(who, skill) =>
        school.change(ids[who], pupil => pupil.move_to(Skill.all[skill], march(3)))
    }
  }
}

fn mark_day(edit school: School, day: time.Date, rows: [Marks]) {
  for i, handout in school.handouts_on(day) {
    school.mark(handout, outcome_of(rows.get(i) else return))
  }
}

fn print_day(edit school: School, choices: Choices) {
  standings = school.pupils.map(pupil => pupil.standing())
  plan = plan_day(school.by_age(), choices)
  school.hand_out(plan)
  cards = cards_for(plan)
  expect cards_for(plan_day(school.by_age(), choices)) == cards
  expect school.pupils.map(pupil => pupil.standing()) == standings

  for card in cards {
    rows = school.handouts_on(choices.day).filter(it => it.slip.code == card.slip.code)
    expect rows.map(it => (it.name, it.slip)) == [(card.name, card.slip)]

    helper = school.pupils.first_where(pupil => pupil.name == card.helper) else continue
    latest = helper.slips()
      .last_where(it => it.code.skill == card.slip.code.skill and it.outcome is :marked(_))
    expect latest?.outcome == Outcome.marked([])
  }
}

type Week = List<Marks> where it.size <= 5

test "slips for the days to come count the same if they're printed before a move to their skill" (
  start: Skill,
  past: Week,
  mistake: Skill?,
  goal: Skill,
  coming: Week,
) {
  var moved_first = Pupil { ..ana(), history: [:placed(start)] }
  for i, marks in past {
    slip = moved_first.new_slip(march(1 + i), moved_first.standing().next_skill())
    moved_first.hand_out(Slip { ..slip, outcome: outcome_of(marks) })
  }

  var printed_first = copy moved_first
  skill = each(start, goal)
  slips = List.filled_by(coming.size, i => moved_first.new_slip(march(8 + i), skill))
  moved_first.move_to(skill, march(8))
  for slip in slips {
    moved_first.hand_out(slip)
    printed_first.hand_out(slip)
  }

  if mistake is some(wrong) { printed_first.move_to(wrong, march(8)) }
  printed_first.move_to(skill, march(8))
  for i, slip in slips {
    moved_first.mark(slip, outcome_of(coming[i]))
    printed_first.mark(slip, outcome_of(coming[i]))
    expect printed_first.standing() == moved_first.standing()
  }
}

test "a move isn't undone by the late marks of slips that were done before it" {
  var pupil = ana()
  for day in 1..=2 { pupil.hand_out(pupil.new_slip(march(day), :borrowing)) }
  skill = each(Skill.borrowing, Skill.remainders)
  pupil.move_to(skill, march(3))
  for slip in pupil.slips() { pupil.mark(slip, outcome_of(:all_missed)) }
  expect pupil.standing().next_skill() == skill
}

test "a slip that's still to be done counts after a move to its skill, though another was marked" {
  var pupil = ana()
  ahead = [3, 4].map(day => pupil.new_slip(march(day), :carrying))
  for slip in ahead { pupil.hand_out(slip) }

  pupil.move_to(:counting, monday)
  pupil.hand_out(Slip { ..pupil.new_slip(monday, :counting), outcome: :marked([]) })
  pupil.move_to(:carrying, march(2))
  for slip in ahead { pupil.mark(slip, :marked([])) }

  expect pupil.standing().next_skill() == :borrowing
}
