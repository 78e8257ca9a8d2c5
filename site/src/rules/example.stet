// A made-up class, for trying the page. Its two weeks of slips are played out by the real rules.
import time
import ./dice { Dice }
import ./plan { Choices, plan_day }
import ./school { School }
import ./skills { Skill }
import ./slips { Outcome, Slip }

// `trips_on` is a skill that the child will have trouble with.
data Child { name: Text, age: Int, start: Skill, trips_on: Skill? = none }

const children: List<Child> = [
  Child { name: "Inti", age: 6, start: :counting, trips_on: :add_to_10 },
  Child { name: "Killa", age: 6, start: :counting },
  Child { name: "Mateo", age: 7, start: :add_to_10, trips_on: :add_to_20 },
  Child { name: "Sisa", age: 7, start: :missing_numbers },
  Child { name: "Luz", age: 8, start: :subtract_to_20 },
  Child { name: "Wayra", age: 8, start: :easy_tables, trips_on: :borrowing },
  Child { name: "Amaru", age: 9, start: :carrying },
  Child { name: "Nayra", age: 9, start: :add_to_1000, trips_on: :hard_tables },
  Child { name: "Efraín", age: 10, start: :subtract_to_1000 },
  Child { name: "Yana", age: 10, start: :hard_tables, trips_on: :remainders },
  Child { name: "Rosa", age: 11, start: :short_multiplying },
  Child { name: "Tomás", age: 11, start: :add_decimals, trips_on: :long_division },
]

// The last day's slips are left for the visitor to mark.
pub fn example_school(today: time.Date) -> School {
  var school = School(), dice = Dice(1)
  for child in children {
    school.enroll(child.name, today.year - child.age, child.start)
  }

  school.is_example = true
  days = weekdays_until(today)
  for day in days {
    school.hand_out(plan_day(school.by_age(), Choices { day }))
    if day == days.last() { break }
    for handout in school.handouts_on(day) {
      child = children.first_where(it => it.name == handout.name) else panic("an unknown pupil")
      outcome = attempt(child, handout.slip, edit dice)
      school.mark(handout, outcome)
    }
  }

  school
}

fn weekdays_until(today: time.Date) -> List<time.Date> {
  (today.plus_days(-13) else today).through(today).filter(day => day.weekday() <= 5)
}

fn attempt(child: Child, slip: Slip, edit dice: Dice) -> Outcome {
  if not slip.is_check and dice.roll(1, 100) <= 8 { return :absent }
  percent_missed = if slip.code.skill == child.trips_on { 50 } else { 10 }
  var missed = List<Int>()
  for number in 1..=slip.code.skill.questions {
    if dice.roll(1, 100) <= percent_missed { missed.push(number) }
  }

  :marked(missed)
}
