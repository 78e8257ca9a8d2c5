import json
import time
import ./fixtures { Marks, good, monday, outcome_of }
import ./school { School }

// Four children are starting carrying, and the last two have mastered it.
type Who = Int where 1 <= it <= 6
type Day = Int where 2 <= it <= 3

type Step =
  | print(Day, ticks: [Bool?; 6])
  | mark(Day, Who, Marks)
  | mark_the_past(Who, Marks)
  | plan_again(Day)
  | move(Who, is_to_carrying: Bool)
  | rename(Who)
  | grow_older(Who)
  | remove(Who)

type Steps = List<Step> where it.size <= 20

// A slip that has been printed and not forgotten, with the helper that it first named.
data OnPaper { day: time.Date, pupil_id: Int, helper_id: Int? }

test "however a day is printed, its slips name the helpers that they first did, if they're fit" (
  steps: Steps,
) {
  var school = School(), paper = List<OnPaper>()
  for i, name in ["Ana", "Beto", "Ciro", "Dina", "Rosa", "Sisa"] {
    id = school.enroll(name, 2020 - i, if i < 4 { :carrying } else { :remainders })
    if i >= 4 {
      school.change(id, pupil => pupil.history.push(good(:carrying)))
    }
  }

  for step in steps {
    match step {
      :print(day, ticks) => {
        var choices = Choices { day: monday.with_day(day) }
        for i, tick in ticks { choices.ticks[i + 1] = tick else continue }

        print(edit school, edit paper, choices)
      }
      :mark(day, id, marks) => mark(edit school, monday.with_day(day), id, marks)
      :mark_the_past(id, marks) => mark(edit school, monday, id, marks)
      :plan_again(day) => {
        school.forget_unmarked(monday.with_day(day))
        paper.retain(it => main_slip(school, it.day, it.pupil_id) is not none)
      }
      :move(id, is_to_carrying) => school.change(
        id,
        pupil => pupil.move_to(if is_to_carrying { :carrying } else { :borrowing }, monday),
      )
      :rename(id) => school.change(id, pupil => pupil.name = "{pupil.name}a")
      :grow_older(id) => school.change(id, pupil => pupil.born -= 2)
      :remove(id) => {
        school.remove(id, copy (school.pupil(id) else continue).name)
        paper.retain(it => it.pupil_id != id)
      }
    }

    school = json.decode<School>(json.encode(school))
  }
}

fn main_slip(school: School, day: time.Date, id: Int) -> Slip? {
  (try school.pupil(id)).slips().first_where(slip => slip.day == day and not slip.is_check)
}

fn mark(edit school: School, day: time.Date, id: Int, marks: Marks) {
  slip = main_slip(school, day, id) else return
  school.change(id, pupil => pupil.mark(slip, outcome_of(marks)))
}

fn print(edit school: School, edit paper: List<OnPaper>, choices: Choices) {
  day = choices.day
  plan = plan_day(school.by_age(), choices)
  cards = cards_for(plan).filter(card => not card.slip.is_check)
  school.hand_out(plan)

  var added = List<OnPaper>()
  for card in cards {
    pupil_id = id_of(school, card.name)
    if paper.any(it => it.day == day and it.pupil_id == pupil_id) { continue }
    added.push(OnPaper { day, pupil_id, helper_id: card.helper.map(name => id_of(school, name)) })
  }

  paper.extend(added)
  for helper in school.pupils {
    sent = paper.count(it => it.day == day and it.helper_id == helper.id)
    expect sent <= 2

    // A new slip goes without only if it needs nobody, or all who could help have two.
    for it in added {
      reason = plan.first_where(own => own.pupil_id == it.pupil_id)?.reason
      if it.helper_id is none and reason is not some(:nearly_there | :reviewing) {
        expect sent == 2 or not is_fit(school, helper, it)
      }
    }
  }

  for card in cards {
    slips = school.by_age()
      .filter_map(pupil => paper.first_where(it => it.day == day and it.pupil_id == pupil.id))
    own = slips.first_where(it => it.pupil_id == id_of(school, card.name)) else panic("no slip")
    expect card.helper == name_on(school, own)
    expect card.helps == slips
      .filter(it => name_on(school, it) == card.name)
      .filter_map(it => school.pupil(it.pupil_id)?.name)
  }
}

fn id_of(school: School, name: Str) -> Int {
  (school.pupils.first_where(pupil => pupil.name == name) else panic("no such pupil")).id
}

// Who a reprint should name, by README.md's rules.
fn name_on(school: School, slip: OnPaper) -> Text? {
  helper = try school.pupil(try slip.helper_id)
  if is_fit(school, helper, slip) { helper.name } else { none }
}

fn is_fit(school: School, helper: Pupil, slip: OnPaper) -> Bool {
  learner = school.pupil(slip.pupil_id) else panic("no such pupil")
  skill = (main_slip(school, slip.day, learner.id) else panic("no slip")).code.skill
  latest = helper.slips().last_where(it => it.code.skill == skill and it.outcome is :marked(_))
  helper.born < learner.born
    and main_slip(school, slip.day, helper.id) is some(own)
    and own.outcome != :absent
    and helper.standing().has_mastered(skill)
    and latest?.outcome is some(:marked(missed))
    and missed.size <= 1
}
