import ./fixtures { Marks, monday, outcome_of }

// With four days and three skills, the steps often meet on the same slip.
type Day = Int where 1 <= it <= 4
type Early = Int where 0 <= it <= 2

type Step =
  | print(Day, check: Early?)
  | mark(Day, Marks, is_check: Bool)
  | plan_again(Day)
  | move(Early, today: Day)

type Steps = List<Step> where it.size <= 30

// A plain model of README.md's rules for the order of slips. It keeps them as they were printed,
// each with the number of moves that it counts after.
data Printed { slip: Slip, after_moves: Int }
data Model { moves: List<Skill>, printed: List<Printed> = [] }

fn Model.history(self) -> List<Entry> {
  var history = List<Entry>()
  for moves in 0..=@moves.size {
    for it in @printed.filter(it => it.after_moves == moves).sorted_by(it => it.slip.day) {
      history.push(:slip(it.slip))
    }

    if @moves.get(moves) is some(skill) { history.push(:placed(skill)) }
  }

  history
}

fn Model.move(edit self, skill: Skill, today: time.Date) {
  waiting = @printed
    .map(it => it.slip)
    .filter(slip => slip.day >= today and slip.outcome is :unmarked | :absent)
  if @printed.all(it => it.after_moves < @moves.size or waiting.has(it.slip)) {
    _ = @moves.pop()
    for edit it in @printed { it.after_moves = min(it.after_moves, @moves.size) }
  }

  before = @history()
  is_any_waiting = Skill.all.any(it => standing_of(before).is_waiting(it))
  if not before.is_empty() and standing_of(before).next_skill() == skill and not is_any_waiting {
    return
  }

  @moves.push(skill)
  var is_reached = false
  for entry in before {
    :slip(slip) = entry else continue
    if waiting.has(slip) and (is_reached or slip.code.skill == skill) {
      is_reached = true
      @printed.retain(it => it.slip != slip)
      @printed.push(Printed { slip, after_moves: @moves.size })
    }
  }
}

test "a pupil's slips count in the order that a plain model gives" (steps: Steps) {
  var pupil = Pupil { id: 1, name: "Ana", born: 2019, history: [:placed(:add_to_10)] }
  var model = Model { moves: [:add_to_10] }
  for step in steps {
    match step {
      :print(day, check) => {
        skill = if check is some(at) { Skill.all[at] } else { pupil.standing().next_skill() }
        slip = pupil.new_slip(monday.with_day(day), skill, is_check: check is not none)
        pupil.hand_out(slip)
        model.printed.push(Printed { slip, after_moves: model.moves.size })
      }
      :mark(day, marks, is_check) => {
        at = model.printed.find_where(it => it.slip.day.day == day and it.slip.is_check == is_check)
          else continue
        slip = copy model.printed[at].slip
        pupil.mark(slip, outcome_of(marks))
        model.printed[at].slip = Slip { ..slip, outcome: outcome_of(marks) }
      }
      :plan_again(day) => {
        pupil.take_back(monday.with_day(day))
        model.printed.retain(it => it.slip.day.day != day or it.slip.outcome != :unmarked)
      }
      :move(at, today) => {
        pupil.place(Skill.all[at], monday.with_day(today))
        model.move(Skill.all[at], monday.with_day(today))
      }
    }

    expect pupil.history == model.history()
  }
}
