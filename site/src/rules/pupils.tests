import ./fixtures { Day, Early, Marks, march, outcome_of }

type Step =
  | print(Day, check: Early?)
  | mark(Day, Marks, is_check: Bool)
  | plan_again(Day)
  | move(Early, today: Day)
  | keep_failing(Day, Early)
  | teach(today: Day)
  | take_back_lesson(is_first: Bool)

type Steps = List<Step> where it.size <= 30

// A plain model of README.md's rules for the order of slips and lessons. It keeps them as they were
// printed or given, each with the number of moves that it comes after.
data Printed { entry: Entry, day: time.Date, after_moves: Int }
data Made { skill: Skill, undid_from: Int? = none }
data Model { moves: List<Made>, printed: List<Printed> = [] }

fn Model.add(edit self, entry: Entry, day: time.Date) {
  @printed.push(Printed { entry, day, after_moves: @moves.size })
}

// The earlier moves that have no marked slip between them and this one.
fn Model.replaced_by(self, move: Int) -> List<Int> {
  List
    .filled_by(move, i => i)
    .filter(
      earlier => not @printed.any(
        it => earlier < it.after_moves <= move
          and it.entry is :slip(slip)
          and slip.outcome is :marked(_)
      )
    )
}

// What comes before a move, if just those that are `kept` count.
fn Model.before(self, move: Int, kept: [Int]) -> List<Entry> {
  var history = List<Entry>(), since = List<Printed>()
  for earlier in 0..=move {
    since += @printed.filter(it => it.after_moves == earlier)
    if kept.has(earlier) {
      history += by_day(since) + [Entry.placed(@moves[earlier].skill)]
      since = []
    }
  }

  history + by_day(since)
}

fn by_day(printed: [Printed]) -> List<Entry> { printed.sorted_by(it => it.day).map(it => it.entry) }

// Which moves count before the first is made, and after each.
fn Model.kept(self) -> List<List<Int>> {
  var kept: List<List<Int>> = [[]]
  for move, made in @moves {
    replaced = @replaced_by(move)
    undone = replaced.first_where(earlier => earlier == made.undid_from)
    others = copy kept[undone else replaced.first() else move]
    standing = standing_of(@before(move, others))
    is_back =
      undone is not none or (not replaced.is_empty() and standing.next_skill() == made.skill)
    kept.push(if is_back and not has_a_wait(standing) { others } else { others + [move] })
  }

  kept
}

fn has_a_wait(standing: Standing) -> Bool { Skill.all.any(it => standing.is_waiting(it)) }

fn Model.history(self) -> List<Entry> { @before(@moves.size, @kept()[@moves.size]) }

fn Model.would_be_at(self, skill: Skill, without_moves_from: Int) -> Bool {
  standing = standing_of(@before(@moves.size, @kept()[without_moves_from]))
  standing.next_skill() == skill and not has_a_wait(standing)
}

fn Model.move(edit self, skill: Skill, today: time.Date) {
  if @would_be_at(skill, @moves.size) { return }
  undid_from = @replaced_by(@moves.size).last_where(earlier => @would_be_at(skill, earlier))
  to_do = @printed
    .map(it => it.entry)
    .filter(
      entry => entry is :slip(slip) and slip.day >= today and slip.outcome is :unmarked | :absent
    )
  @moves.push(Made { skill, undid_from })
  var is_reached = false
  for entry in @history() {
    :slip(slip) = entry else continue
    if to_do.has(entry) and (is_reached or slip.code.skill == skill) {
      is_reached = true
      @printed.retain(it => it.entry != entry)
      @add(entry, slip.day)
    }
  }
}

fn Model.teach(edit self, skill: Skill, today: time.Date) {
  if not standing_of(@history()).is_waiting(skill) { return }
  var day = today
  for it in @printed {
    if it.entry is :slip(slip) and slip.outcome is :marked(_) and slip.day > day { day = slip.day }
  }

  @add(:lesson(Lesson { day, skill }), day)
}

test "a pupil's slips and lessons count in the order that a plain model gives" (steps: Steps) {
  var pupil = Pupil { id: 1, name: "Ana", born: 2019, history: [:placed(:add_to_10)] }
  var model = Model { moves: [Made { skill: :add_to_10 }] }
  for step in steps {
    match step {
      :print(day, check) => {
        skill = if check is some(at) { Skill.all[at] } else { pupil.standing().next_skill() }
        slip = pupil.new_slip(march(day), skill, is_check: check is not none)
        pupil.hand_out(slip)
        model.add(:slip(slip), slip.day)
      }
      :mark(day, marks, is_check) => {
        at = model.printed.find_where(
          it => it.day.day == day and it.entry is :slip(slip) and slip.is_check == is_check
        ) else continue
        :slip(slip) = copy model.printed[at].entry else continue
        pupil.mark(slip, outcome_of(marks))
        model.printed[at].entry = :slip(Slip { ..slip, outcome: outcome_of(marks) })
      }
      :plan_again(day) => {
        pupil.forget_unmarked(march(day))
        model.printed.retain(
          it => not (it.day.day == day and it.entry is :slip(slip) and slip.outcome == :unmarked)
        )
      }
      :move(at, today) => {
        pupil.move_to(Skill.all[at], march(today))
        model.move(Skill.all[at], march(today))
      }
      :keep_failing(day, at) => for _ in 0..4 {
        blank = pupil.new_slip(march(day), Skill.all[at])
        slip = Slip { ..blank, outcome: outcome_of(:all_missed) }
        pupil.hand_out(slip)
        model.add(:slip(slip), slip.day)
      }
      :teach(today) => for skill in Skill.all[..3] {
        pupil.teach(skill, march(today))
        model.teach(skill, march(today))
        expect not pupil.standing().is_waiting(skill)
      }
      :take_back_lesson(is_first) => {
        at = find_lesson(pupil.history, is_first) else continue
        :lesson(lesson) = copy pupil.history[at] else continue
        pupil.take_back_lesson(at, lesson)
        given = model.printed.map(it => it.entry)
        same = if is_first {
          given.find(:lesson(lesson))
        } else {
          given.find_last_where(it => it == :lesson(lesson))
        }

        _ = model.printed.remove(same else panic("the model has no such lesson"))
      }
    }

    history = model.history()
    expect with_moves_settled(pupil.history) == history
    expect pupil.counted() == history.filter(it => it is not :slip(_) or is_marked(it))
    expect pupil.timeline().map(entry_in) == history.filter(it => it is not :placed(_))
  }
}

fn entry_in(listed: Listed) -> Entry {
  match listed {
    :slip(slip, _) => :slip(slip)
    :lesson(lesson, _) => :lesson(lesson)
  }
}

fn find_lesson(history: [Entry], is_first: Bool) -> Size? {
  if is_first { return history.find_where(entry => entry is :lesson(_)) }
  history.find_last_where(entry => entry is :lesson(_))
}
