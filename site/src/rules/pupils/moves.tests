import ../fixtures { Day, Early, Marks, ana, march, monday, outcome_of, waiting_at }

test "a mistaken move can be put right without losing a good slip" {
  var pupil = ana()
  slip = pupil.new_slip(monday, :carrying)
  pupil.hand_out(slip)
  pupil.mark(slip, :marked([]))
  pupil.move_to(:counting, monday)
  expect pupil.standing().next_skill() == :counting
  pupil.move_to(:carrying, monday)
  expect pupil.standing().reason() == :nearly_there
}

test "a move ends a wait, even if it replaces another and leads back to the same skill" {
  var pupil = Pupil { ..ana(), history: waiting_at(:borrowing) }
  skill = pupil.standing().next_skill()
  pupil.move_to(:remainders, march(2))
  pupil.move_to(skill, march(2))
  expect pupil.standing().next_skill() == skill and pupil.standing().waiting().is_empty()
}

test "a move isn't undone by the late marks of slips that were done before it" {
  var pupil = ana()
  for day in 1..=2 { pupil.hand_out(pupil.new_slip(march(day), :borrowing)) }
  skill = each(Skill.borrowing, Skill.remainders)
  pupil.move_to(skill, march(3))
  for slip in pupil.slips() { pupil.mark(slip, outcome_of(:all_missed)) }
  expect pupil.standing().next_skill() == skill
}

test "a slip that's still to be done counts after a move to its skill, though another was marked" {
  var pupil = ana()
  ahead = [3, 4].map(day => pupil.new_slip(march(day), :carrying))
  for slip in ahead { pupil.hand_out(slip) }

  pupil.move_to(:counting, monday)
  pupil.hand_out(Slip { ..pupil.new_slip(monday, :counting), outcome: :marked([]) })
  pupil.move_to(:carrying, march(2))
  for slip in ahead { pupil.mark(slip, :marked([])) }

  expect pupil.standing().next_skill() == :borrowing
}

type Week = List<Marks> where it.size <= 5

test "slips for the days to come count the same if they're printed before a move to their skill" (
  start: Skill,
  past: Week,
  mistake: Skill?,
  goal: Skill,
  coming: Week,
) {
  var moved_first = Pupil { ..ana(), history: [:placed(start)] }
  for i, marks in past {
    slip = moved_first.new_slip(march(1 + i), moved_first.standing().next_skill())
    moved_first.hand_out(Slip { ..slip, outcome: outcome_of(marks) })
  }

  var printed_first = copy moved_first
  skill = each(start, goal)
  slips = List.filled_by(coming.size, i => moved_first.new_slip(march(8 + i), skill))
  moved_first.move_to(skill, march(8))
  for slip in slips {
    moved_first.hand_out(slip)
    printed_first.hand_out(slip)
  }

  if mistake is some(wrong) { printed_first.move_to(wrong, march(8)) }
  printed_first.move_to(skill, march(8))
  for i, slip in slips {
    moved_first.mark(slip, outcome_of(coming[i]))
    printed_first.mark(slip, outcome_of(coming[i]))
    expect printed_first.standing() == moved_first.standing()
  }
}

// What can happen to a pupil. A `blank` is a slip that's absent, or is never marked.
type Event =
  | slip(Day, Early, is_good: Bool)
  | blank(Day, Early, is_absent: Bool)
  | move(Early, today: Day)
  | move_and_back(Early, blank_day: Day, is_absent: Bool, today: Day)
  | teach(today: Day)

type Events = List<Event> where it.size <= 20

fn Pupil.give(edit self, day: Day, skill: Skill, outcome: Outcome) {
  @hand_out(Slip { ..@new_slip(march(day), skill), outcome })
}

fn score(is_good: Bool) -> Outcome {
  outcome_of(if is_good { :perfect } else { :all_missed })
}

fn no_score(is_absent: Bool) -> Outcome {
  if is_absent { :absent } else { :unmarked }
}

test "a pupil stands where they would without their absent and unmarked slips" (events: Events) {
  var pupil = Pupil { id: 1, name: "Ana", born: 2019, history: [:placed(:add_to_10)] }
  var never_away = copy pupil
  for event in events {
    match event {
      :slip(day, at, is_good) => {
        pupil.give(day, Skill.all[at], score(is_good))
        never_away.give(day, Skill.all[at], score(is_good))
      }
      :blank(day, at, is_absent) => pupil.give(day, Skill.all[at], no_score(is_absent))
      :move(at, today) => {
        pupil.move_to(Skill.all[at], march(today))
        never_away.move_to(Skill.all[at], march(today))
      }
      :move_and_back(at, blank_day, is_absent, today) => {
        before = pupil.standing()
        pupil.move_to(Skill.all[at], monday)
        pupil.give(blank_day, Skill.all[at], no_score(is_absent))
        pupil.move_to(before.next_skill(), march(today))
        if before.waiting().is_empty() {
          expect pupil.standing() == before
        } else {
          never_away.move_to(before.next_skill(), monday)
        }
      }
      :teach(today) => for skill in Skill.all[..3] {
        pupil.teach(skill, march(today))
        never_away.teach(skill, march(today))
      }
    }

    expect pupil.standing() == never_away.standing()
  }
}

type Pile = List<(Day, Early, Bool)> where it.size <= 6
type Rounds = List<(Pile, Early)> where it.size <= 3

test "slips that a move doesn't take along count the same if they're marked after it" (
  start: Early,
  rounds: Rounds,
  today: Day,
) {
  var on_time = Pupil { id: 1, name: "Ana", born: 2019, history: [:placed(Skill.all[start])] }
  var late = copy on_time, marks = List<(Slip, Outcome)>()
  for (pile, to) in rounds {
    skill = Skill.all[to]
    for (day, at, is_good) in pile {
      if at == to and day >= today { continue }
      slip = on_time.new_slip(march(day), Skill.all[at])
      on_time.hand_out(slip)
      on_time.mark(slip, score(is_good))
      late.hand_out(slip)
      marks.push((slip, score(is_good)))
    }

    // The page can't move a pupil to where they are. Moves that lead back are tested below, and
    // what a move takes along is tested above.
    if on_time.standing().next_skill() == skill or late.history.has(:placed(skill)) { break }
    if late.slips().any(slip => slip.code.skill == skill and slip.day.day >= today) { break }
    on_time.move_to(skill, march(today))
    late.move_to(skill, march(today))
  }

  for (slip, outcome) in marks { late.mark(slip, outcome) }

  expect late.standing() == on_time.standing()
}

type Detour = List<(Early, Day, Bool)> where 1 <= it.size <= 3

test "moves that are undone leave no trace, whenever the slips before them are marked" (
  start: Early,
  pile: Pile,
  detour: Detour,
) {
  var moved = Pupil { id: 1, name: "Ana", born: 2019, history: [:placed(Skill.all[start])] }
  for (day, at, _) in pile { moved.give(day, Skill.all[at], :unmarked) }

  var left_alone = copy moved
  slips = moved.slips()
  today = march(5)
  for (to, day, is_absent) in detour {
    moved.move_to(Skill.all[to], today)
    moved.give(day, Skill.all[to], no_score(is_absent))
  }

  moved.move_to(Skill.all[start], today)
  for i, slip in slips {
    moved.mark(slip, score(pile[i].2))
    left_alone.mark(slip, score(pile[i].2))
  }

  // If a skill turns out to have been waiting, the move back counts, and ends the wait.
  if left_alone.standing().waiting().is_empty() { expect moved.standing() == left_alone.standing() }
}
