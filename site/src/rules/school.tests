import ./cards { cards_for }
import ./fixtures { Marks, ana, march, monday, outcome_of }
import ./plan { Choices, plan_day }

test "a saved class keeps its even codes, and is refused if a skill with no tables has one" {
  var school = School()
  school.enroll("Ana", 2019, :hard_tables)
  school.hand_out(plan_day(school.pupils, Choices { day: monday }))
  saved = json.encode(school)
  expect json.try_decode<School>(saved) == school
  expect json.try_decode<School>(saved.replace("hard_tables", "division_facts")) is none
}

test "a name is taken however it's capitalized, but not by its own pupil" {
  var school = School()
  id = school.enroll("Ñusta", 2019, :counting)
  expect school.is_name_taken("ñusta")
  expect not school.is_name_taken("ñusta", except: id) and not school.is_name_taken("Ana")
}

const spaces: List<Text> = [" ", "\t", "\u{a0}", "\u{2009}", "\u{202f}", "\u{3000}"]
const unprinted: List<Text> = ["\u{ad}", "\u{200b}", "\u{200e}", "\u{2060}", "\u{3164}", "\u{feff}"]

type OneOfSix = Int where 0 <= it <= 5

test "a name is taken however it's spaced, and whatever it hides" (
  first_space: OneOfSix,
  more_spaces: List<OneOfSix>,
  hidden: List<OneOfSix>,
) {
  var school = School()
  school.enroll("Ana Huamán", 2019, :counting)
  nothing = hidden.map(i => unprinted[i]).join("")
  gap = spaces[first_space] + nothing + more_spaces.map(i => spaces[i]).join("")
  expect school.is_name_taken("A{nothing}na{gap}Huamán{gap}")
  expect not school.is_name_taken(each("Ana{gap}Huaman", "Ana{nothing}Huamán", "Ana Huamán{gap}Q"))
}

test "a saved class reads back, unless its ids or its marks are impossible" {
  var school = School()
  school.enroll("Ana", 2019, :carrying)
  id = school.enroll("Beto", 2018, :carrying)
  slip = ana().new_slip(monday, :carrying)
  school.change(id, pupil => pupil.hand_out(Slip { ..slip, outcome: :marked([7, 8]) }))
  saved = json.encode(school)
  expect json.try_decode<School>(saved) == school
  expect json.try_decode<School>(saved.replace(`"id":2`, `"id":1`)) is none
  expect json.try_decode<School>(saved.replace("[7,8]", each("[7,9]", "[7,7]"))) is none
}

test "the day to mark is the latest that has come and isn't finished" {
  piles = [(9, 3), (8, 3), (5, 0), (4, 1), (3, 2)].map(((day, unmarked)) => Pile {
    day: march(day),
    slips: 3,
    unmarked,
  })

  expect day_to_mark(piles, march(5)) == march(4)
  expect day_to_mark(piles[..3], march(5)) == march(8)
  expect day_to_mark(piles[2..3], march(5)) == march(5)
  expect day_to_mark([], march(5)) is none
}

expect next_school_day(monday) == march(2)
expect next_school_day(march(each(5, 6, 7))) == march(8)

test "a mark lands on one slip, though others have its day or its code" {
  slips = [(1, 7), (2, 7), (2, 8)].map(((day, seed)) => Slip {
    day: march(day),
    code: Code { skill: :carrying, seed },
  })

  var school = School()
  for name in ["Ana", "Beto"] {
    id = school.enroll(name, 2019, :carrying)
    for slip in slips { school.change(id, pupil => pupil.hand_out(slip)) }
  }

  // The handout is as the screen last drew it, so it doesn't have the newer marks.
  at = each(0..6)
  handout = copy school.handouts()[at]
  school.mark(handout, :marked([2, 5]))
  school.toggle_miss(handout, 3)
  var expected = List.filled(6, Outcome.unmarked)
  expected[at] = :marked([2, 3, 5])
  expect school.handouts().map(it => it.slip.outcome) == expected
}

test "a slip that an earlier version saved out of order is put in order as it's marked" {
  var school = School()
  id = school.enroll("Ana", 2019, :carrying)
  for day in [1, 3, 2] {
    school.change(id, pupil => pupil.history.push(:slip(pupil.new_slip(march(day), :carrying))))
  }

  handout = copy school.handouts()[1]
  if each(true, false) {
    school.mark(handout, :marked([4]))
  } else {
    school.toggle_miss(handout, 4)
  }

  expect school.handouts().map(it => (it.slip.day.day, it.slip.outcome))
    == [(1, :unmarked), (2, :unmarked), (3, :marked([4]))]
}

// With three pupils, three days and three skills, the steps often meet on the same slip.
type OneOfThree = Int where 0 <= it <= 2

type Step =
  | print(day: OneOfThree, left_out: OneOfThree?)
  | mark(day: OneOfThree, rows: [Marks; 4])
  | plan_again(day: OneOfThree)
  | move(pupil: OneOfThree, skill: OneOfThree)

type Steps = List<Step> where it.size <= 30

test "whatever the teacher does, what's on paper can be marked, and its helpers are fit to help" (
  steps: Steps,
) {
  var school = School()
  ids = [
    school.enroll("Inti", 2021, :counting),
    school.enroll("Ana", 2019, :add_to_10),
    school.enroll("Rosa", 2016, :subtract_to_10),
  ]

  // Two children start in difficulty, so that checks and helpers come soon.
  print_day(edit school, Choices { day: monday })
  mark_day(edit school, monday, [:all_missed, :all_missed])
  for step in steps {
    match step {
      :print(day, left_out) => {
        var choices = Choices { day: march(2 + day) }
        if left_out is some(who) { choices.ticks[ids[who]] = false }
        print_day(edit school, choices)
      }
      :mark(day, rows) => mark_day(edit school, march(2 + day), rows)
      :plan_again(day) => {
        printed = school.handouts_on(march(2 + day))
        school.forget_unmarked(march(2 + day))
        ticks =
          Map.of(printed.filter(it => it.slip.outcome == :unmarked), it => (it.pupil_id, true))
        print_day(edit school, Choices { day: march(2 + day), ticks })
      }
      :move(who, skill) =>
        school.change(ids[who], pupil => pupil.move_to(Skill.all[skill], march(3)))
    }
  }
}

fn mark_day(edit school: School, day: time.Date, rows: [Marks]) {
  for i, handout in school.handouts_on(day) {
    school.mark(handout, outcome_of(rows.get(i) else return))
  }
}

fn print_day(edit school: School, choices: Choices) {
  standings = school.pupils.map(pupil => pupil.standing())
  plan = plan_day(school.by_age(), choices)
  school.hand_out(plan)
  cards = cards_for(plan)
  expect cards_for(plan_day(school.by_age(), choices)) == cards
  expect school.pupils.map(pupil => pupil.standing()) == standings

  for card in cards {
    rows = school.handouts_on(choices.day).filter(it => it.slip.code == card.slip.code)
    expect rows.map(it => (it.name, it.slip)) == [(card.name, card.slip)]

    helper = school.pupils.first_where(pupil => pupil.name == card.helper) else continue
    latest = helper.slips()
      .last_where(it => it.code.skill == card.slip.code.skill and it.outcome is :marked(_))
    expect latest?.outcome == Outcome.marked([])
  }
}
