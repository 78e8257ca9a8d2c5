import ./fixtures { Marks, ana, march, monday, outcome_of, waiting_at }

test "printing a slip again neither repeats it nor forgets its marks" {
  var pupil = ana()
  slip = pupil.new_slip(monday, :carrying)
  pupil.hand_out(slip)
  pupil.mark(slip, :marked([2]))
  pupil.hand_out(slip)
  expect pupil.slips().map(it => it.outcome) == [:marked([2])]
}

test "planning a day again keeps its marks, its absences and the other days" {
  var pupil = ana()
  for day in 1..=4 { pupil.hand_out(pupil.new_slip(march(day), :carrying)) }
  pupil.mark(pupil.slips()[0], :marked([]))
  pupil.mark(pupil.slips()[1], :absent)
  for day in 1..=3 { pupil.forget_unmarked(march(day)) }
  expect pupil.slips().map(it => it.day.day) == [1, 2, 4]
}

test "in a year of slips for forty pupils, no code is used twice" {
  var seeds = Set<Int>()
  for days in 0..365 {
    day = monday.plus_days(days) else panic("no such day")
    for id in 1..=40 {
      seeds.add(Pupil { ..ana(), id }.new_slip(day, :carrying).code.seed)
    }
  }

  expect seeds.size == 365 * 40
}

test "a second slip of the same tables on one day has another even code" {
  var pupil = ana()
  check = pupil.new_slip(monday, :hard_tables, is_check: true)
  pupil.hand_out(check)
  slip = pupil.new_slip(monday, :hard_tables)
  expect check.code.is_even() and slip.code.is_even() and slip.code != check.code
}

test "any day has a slip" (day: time.Date, id: Int) {
  expect Pupil { ..ana(), id }.new_slip(day, :carrying).day == day
}

test "a mistaken move can be put right without losing a good slip" {
  var pupil = ana()
  slip = pupil.new_slip(monday, :carrying)
  pupil.hand_out(slip)
  pupil.mark(slip, :marked([]))
  pupil.move_to(:counting, monday)
  expect pupil.standing().next_skill() == :counting
  pupil.move_to(:carrying, monday)
  expect pupil.standing().reason() == :nearly_there
}

test "a move ends a wait, even if it replaces another and leads back to the same skill" {
  var pupil = Pupil { ..ana(), history: waiting_at(:borrowing) }
  skill = pupil.standing().next_skill()
  pupil.move_to(:remainders, march(2))
  pupil.move_to(skill, march(2))
  expect pupil.standing().next_skill() == skill and pupil.standing().waiting().is_empty()
}

test "a move isn't undone by the late marks of slips that were done before it" {
  var pupil = ana()
  for day in 1..=2 { pupil.hand_out(pupil.new_slip(march(day), :borrowing)) }
  skill = each(Skill.borrowing, Skill.remainders)
  pupil.move_to(skill, march(3))
  for slip in pupil.slips() { pupil.mark(slip, outcome_of(:all_missed)) }
  expect pupil.standing().next_skill() == skill
}

test "a slip that's still to be done counts after a move to its skill, though another was marked" {
  var pupil = ana()
  ahead = [3, 4].map(day => pupil.new_slip(march(day), :carrying))
  for slip in ahead { pupil.hand_out(slip) }

  pupil.move_to(:counting, monday)
  pupil.hand_out(Slip { ..pupil.new_slip(monday, :counting), outcome: :marked([]) })
  pupil.move_to(:carrying, march(2))
  for slip in ahead { pupil.mark(slip, :marked([])) }

  expect pupil.standing().next_skill() == :borrowing
}

type Week = List<Marks> where it.size <= 5

test "slips for the days to come count the same if they're printed before a move to their skill" (
  start: Skill,
  past: Week,
  mistake: Skill?,
  goal: Skill,
  coming: Week,
) {
  var moved_first = Pupil { ..ana(), history: [:placed(start)] }
  for i, marks in past {
    slip = moved_first.new_slip(march(1 + i), moved_first.standing().next_skill())
    moved_first.hand_out(Slip { ..slip, outcome: outcome_of(marks) })
  }

  var printed_first = copy moved_first
  skill = each(start, goal)
  slips = List.filled_by(coming.size, i => moved_first.new_slip(march(8 + i), skill))
  moved_first.move_to(skill, march(8))
  for slip in slips {
    moved_first.hand_out(slip)
    printed_first.hand_out(slip)
  }

  if mistake is some(wrong) { printed_first.move_to(wrong, march(8)) }
  printed_first.move_to(skill, march(8))
  for i, slip in slips {
    moved_first.mark(slip, outcome_of(coming[i]))
    printed_first.mark(slip, outcome_of(coming[i]))
    expect printed_first.standing() == moved_first.standing()
  }
}

// With four days and three skills, the steps often meet on the same slip.
type Day = Int where 1 <= it <= 4
type Early = Int where 0 <= it <= 2

type Step =
  | print(Day, check: Early?)
  | mark(Day, Marks, is_check: Bool)
  | plan_again(Day)
  | move(Early, today: Day)
  | keep_failing(Day, Early)
  | teach(today: Day)
  | take_back_lesson(is_first: Bool)

type Steps = List<Step> where it.size <= 30

// A plain model of README.md's rules for the order of slips and lessons. It keeps them as they were
// printed or given, each with the number of moves that it comes after.
data Printed { entry: Entry, day: time.Date, after_moves: Int }
data Made { skill: Skill, undid_from: Int? = none }
data Model { moves: List<Made>, printed: List<Printed> = [] }

fn Model.add(edit self, entry: Entry, day: time.Date) {
  @printed.push(Printed { entry, day, after_moves: @moves.size })
}

// The earlier moves that have no marked slip between them and this one.
fn Model.replaced_by(self, move: Int) -> List<Int> {
  List
    .filled_by(move, i => i)
    .filter(
      earlier => not @printed.any(
        it => earlier < it.after_moves <= move
          and it.entry is :slip(slip)
          and slip.outcome is :marked(_)
      )
    )
}

// What comes before a move, if just those that are `kept` count.
fn Model.before(self, move: Int, kept: [Int]) -> List<Entry> {
  var history = List<Entry>(), since = List<Printed>()
  for earlier in 0..=move {
    since += @printed.filter(it => it.after_moves == earlier)
    if kept.has(earlier) {
      history += by_day(since) + [Entry.placed(@moves[earlier].skill)]
      since = []
    }
  }

  history + by_day(since)
}

fn by_day(printed: [Printed]) -> List<Entry> { printed.sorted_by(it => it.day).map(it => it.entry) }

// Which moves count before the first is made, and after each.
fn Model.kept(self) -> List<List<Int>> {
  var kept: List<List<Int>> = [[]]
  for move, made in @moves {
    replaced = @replaced_by(move)
    undone = replaced.first_where(earlier => earlier == made.undid_from)
    others = copy kept[undone else replaced.first() else move]
    standing = standing_of(@before(move, others))
    is_back =
      undone is not none or (not replaced.is_empty() and standing.next_skill() == made.skill)
    kept.push(if is_back and not has_a_wait(standing) { others } else { others + [move] })
  }

  kept
}

fn has_a_wait(standing: Standing) -> Bool { Skill.all.any(it => standing.is_waiting(it)) }

fn Model.history(self) -> List<Entry> { @before(@moves.size, @kept()[@moves.size]) }

fn Model.would_be_at(self, skill: Skill, without_moves_from: Int) -> Bool {
  standing = standing_of(@before(@moves.size, @kept()[without_moves_from]))
  standing.next_skill() == skill and not has_a_wait(standing)
}

fn Model.move(edit self, skill: Skill, today: time.Date) {
  if @would_be_at(skill, @moves.size) { return }
  undid_from = @replaced_by(@moves.size).last_where(earlier => @would_be_at(skill, earlier))
  to_do = @printed
    .map(it => it.entry)
    .filter(
      entry => entry is :slip(slip) and slip.day >= today and slip.outcome is :unmarked | :absent
    )
  @moves.push(Made { skill, undid_from })
  var is_reached = false
  for entry in @history() {
    :slip(slip) = entry else continue
    if to_do.has(entry) and (is_reached or slip.code.skill == skill) {
      is_reached = true
      @printed.retain(it => it.entry != entry)
      @add(entry, slip.day)
    }
  }
}

fn Model.teach(edit self, skill: Skill, today: time.Date) {
  if not standing_of(@history()).is_waiting(skill) { return }
  var day = today
  for it in @printed {
    if it.entry is :slip(slip) and slip.outcome is :marked(_) and slip.day > day { day = slip.day }
  }

  @add(:lesson(Lesson { day, skill }), day)
}

test "a pupil's slips and lessons count in the order that a plain model gives" (steps: Steps) {
  var pupil = Pupil { id: 1, name: "Ana", born: 2019, history: [:placed(:add_to_10)] }
  var model = Model { moves: [Made { skill: :add_to_10 }] }
  for step in steps {
    match step {
      :print(day, check) => {
        skill = if check is some(at) { Skill.all[at] } else { pupil.standing().next_skill() }
        slip = pupil.new_slip(march(day), skill, is_check: check is not none)
        pupil.hand_out(slip)
        model.add(:slip(slip), slip.day)
      }
      :mark(day, marks, is_check) => {
        at = model.printed.find_where(
          it => it.day.day == day and it.entry is :slip(slip) and slip.is_check == is_check
        ) else continue
        :slip(slip) = copy model.printed[at].entry else continue
        pupil.mark(slip, outcome_of(marks))
        model.printed[at].entry = :slip(Slip { ..slip, outcome: outcome_of(marks) })
      }
      :plan_again(day) => {
        pupil.forget_unmarked(march(day))
        model.printed.retain(
          it => not (it.day.day == day and it.entry is :slip(slip) and slip.outcome == :unmarked)
        )
      }
      :move(at, today) => {
        pupil.move_to(Skill.all[at], march(today))
        model.move(Skill.all[at], march(today))
      }
      :keep_failing(day, at) => for _ in 0..4 {
        blank = pupil.new_slip(march(day), Skill.all[at])
        slip = Slip { ..blank, outcome: outcome_of(:all_missed) }
        pupil.hand_out(slip)
        model.add(:slip(slip), slip.day)
      }
      :teach(today) => for skill in Skill.all[..3] {
        pupil.teach(skill, march(today))
        model.teach(skill, march(today))
        expect not pupil.standing().is_waiting(skill)
      }
      :take_back_lesson(is_first) => {
        at = find_lesson(pupil.history, is_first) else continue
        :lesson(lesson) = copy pupil.history[at] else continue
        pupil.take_back_lesson(at, lesson)
        given = model.printed.map(it => it.entry)
        same = if is_first {
          given.find(:lesson(lesson))
        } else {
          given.find_last_where(it => it == :lesson(lesson))
        }

        _ = model.printed.remove(same else panic("the model has no such lesson"))
      }
    }

    expect as_counted(pupil.history) == model.history()
  }
}

fn find_lesson(history: [Entry], is_first: Bool) -> Size? {
  if is_first { return history.find_where(entry => entry is :lesson(_)) }
  history.find_last_where(entry => entry is :lesson(_))
}

test "a lesson isn't taken back if another tab has put something else in its place" {
  var pupil = Pupil { id: 1, name: "Ana", born: 2019, history: waiting_at(:borrowing) }
  pupil.teach(:borrowing, monday)
  before = copy pupil
  pupil.take_back_lesson(each(0, 4, 6), Lesson { day: monday, skill: :borrowing })
  pupil.take_back_lesson(5, Lesson { day: monday, skill: :carrying })
  expect pupil == before and pupil.history.size == 6
}

// What can happen to a pupil. A `blank` is a slip that's absent, or is never marked.
type Event =
  | slip(Day, Early, is_good: Bool)
  | blank(Day, Early, is_absent: Bool)
  | move(Early, today: Day)
  | move_and_back(Early, blank_day: Day, is_absent: Bool, today: Day)
  | teach(today: Day)

type Events = List<Event> where it.size <= 20

fn Pupil.give(edit self, day: Day, skill: Skill, outcome: Outcome) {
  @hand_out(Slip { ..@new_slip(march(day), skill), outcome })
}

fn score(is_good: Bool) -> Outcome {
  outcome_of(if is_good { :perfect } else { :all_missed })
}

fn no_score(is_absent: Bool) -> Outcome {
  if is_absent { :absent } else { :unmarked }
}

test "a pupil stands where they would without their absent and unmarked slips" (events: Events) {
  var pupil = Pupil { id: 1, name: "Ana", born: 2019, history: [:placed(:add_to_10)] }
  var never_away = copy pupil
  for event in events {
    match event {
      :slip(day, at, is_good) => {
        pupil.give(day, Skill.all[at], score(is_good))
        never_away.give(day, Skill.all[at], score(is_good))
      }
      :blank(day, at, is_absent) => pupil.give(day, Skill.all[at], no_score(is_absent))
      :move(at, today) => {
        pupil.move_to(Skill.all[at], march(today))
        never_away.move_to(Skill.all[at], march(today))
      }
      :move_and_back(at, blank_day, is_absent, today) => {
        before = pupil.standing()
        pupil.move_to(Skill.all[at], monday)
        pupil.give(blank_day, Skill.all[at], no_score(is_absent))
        pupil.move_to(before.next_skill(), march(today))
        if before.waiting().is_empty() {
          expect pupil.standing() == before
        } else {
          never_away.move_to(before.next_skill(), monday)
        }
      }
      :teach(today) => for skill in Skill.all[..3] {
        pupil.teach(skill, march(today))
        never_away.teach(skill, march(today))
      }
    }

    expect pupil.standing() == never_away.standing()
  }
}

type Pile = List<(Day, Early, Bool)> where it.size <= 6
type Rounds = List<(Pile, Early)> where it.size <= 3

test "slips that a move doesn't take along count the same if they're marked after it" (
  start: Early,
  rounds: Rounds,
  today: Day,
) {
  var on_time = Pupil { id: 1, name: "Ana", born: 2019, history: [:placed(Skill.all[start])] }
  var late = copy on_time, marks = List<(Slip, Outcome)>()
  for (pile, to) in rounds {
    skill = Skill.all[to]
    for (day, at, is_good) in pile {
      if at == to and day >= today { continue }
      slip = on_time.new_slip(march(day), Skill.all[at])
      on_time.hand_out(slip)
      on_time.mark(slip, score(is_good))
      late.hand_out(slip)
      marks.push((slip, score(is_good)))
    }

    // The page can't move a pupil to where they are. Moves that lead back are tested below, and
    // what a move takes along is tested above.
    if on_time.standing().next_skill() == skill or late.history.has(:placed(skill)) { break }
    if late.slips().any(slip => slip.code.skill == skill and slip.day.day >= today) { break }
    on_time.move_to(skill, march(today))
    late.move_to(skill, march(today))
  }

  for (slip, outcome) in marks { late.mark(slip, outcome) }

  expect late.standing() == on_time.standing()
}

type Detour = List<(Early, Day, Bool)> where 1 <= it.size <= 3

test "moves that are undone leave no trace, whenever the slips before them are marked" (
  start: Early,
  pile: Pile,
  detour: Detour,
) {
  var moved = Pupil { id: 1, name: "Ana", born: 2019, history: [:placed(Skill.all[start])] }
  for (day, at, _) in pile { moved.give(day, Skill.all[at], :unmarked) }

  var left_alone = copy moved
  slips = moved.slips()
  today = march(5)
  for (to, day, is_absent) in detour {
    moved.move_to(Skill.all[to], today)
    moved.give(day, Skill.all[to], no_score(is_absent))
  }

  moved.move_to(Skill.all[start], today)
  for i, slip in slips {
    moved.mark(slip, score(pile[i].2))
    left_alone.mark(slip, score(pile[i].2))
  }

  // If a skill turns out to have been waiting, the move back counts, and ends the wait.
  if left_alone.standing().waiting().is_empty() { expect moved.standing() == left_alone.standing() }
}
