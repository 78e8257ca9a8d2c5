import ./fixtures { good, hard, lesson, shaky, slip, waiting_at }

fn verdicts(questions: Size) -> Text {
  List.filled_by(questions + 1, misses => Text(verdict(misses, questions).name[..1])).join("")
}

expect verdicts(6) == "ggshhhh"
expect verdicts(9) == "ggssshhhhh"
expect verdicts(12) == "gggssshhhhhhh"

// Where a pupil stands after being started at `start` and doing these slips.
fn after(start: Skill, slips: List<Entry>) -> (Skill, Reason) {
  standing = standing_of([Entry.placed(start)] + slips)
  (standing.next_skill(), standing.reason())
}

const borrowing = Skill.borrowing

test "two good slips in a row take a pupil on" {
  expect after(borrowing, []) == (borrowing, :starting)
  expect after(borrowing, [good(borrowing)]) == (borrowing, :nearly_there)
  expect after(borrowing, [good(borrowing), good(borrowing)]) == (:middle_tables, :starting)
  expect after(borrowing, [good(borrowing), shaky(borrowing), good(borrowing)])
    == (borrowing, :nearly_there)
}

test "misses have to persist before a pupil steps back" {
  (g, s, h) = (good(borrowing), shaky(borrowing), hard(borrowing))
  stepped_back = (Skill.subtract_to_100, Reason.stepped_back(borrowing))
  expect after(borrowing, each([h], [s, s], [h, g, h])) == (borrowing, :struggling)
  expect after(borrowing, each([h, h], [s, h], [h, s], [s, s, s])) == stepped_back
}

fn detour() -> List<Entry> {
  [hard(borrowing), hard(borrowing), good(:subtract_to_100), good(:subtract_to_100)]
}

test "a pupil returns from a prerequisite, and goes on to other skills if misses persist again" {
  expect after(borrowing, detour()) == (borrowing, :trying_again)
  expect after(borrowing, detour() + [hard(borrowing)]) == (borrowing, :struggling)
  expect after(borrowing, detour() + [hard(borrowing), hard(borrowing)])
    == (:middle_tables, :starting)
}

test "mastering a skill, or any move, restarts its count, and the other prerequisite is tried" {
  restart: List<Entry> =
    each([good(borrowing), good(borrowing)], [:placed(borrowing)], [:placed(:remainders)])
  expect after(borrowing, detour() + restart + [hard(borrowing), hard(borrowing)])
    == (:carrying, :stepped_back(borrowing))
}

test "slips that were printed ahead don't send a pupil back twice" {
  ahead = List.filled(each(4, 6, 9), hard(borrowing))
  back = [good(:subtract_to_100), good(:subtract_to_100)]
  expect after(borrowing, ahead + back).0 == :middle_tables
  expect after(borrowing, detour() + ahead).0 == :middle_tables
}

test "it takes two good slips in a row to master a skill that waits" {
  (g, s) = (good(borrowing), shaky(borrowing))
  expect standing_of(waiting_at(borrowing) + each([g], [g, s, g])).waiting() == [borrowing]
  standing = standing_of(waiting_at(borrowing) + [g, g])
  expect standing.waiting().is_empty() and standing.has_mastered(borrowing)
}

test "it takes two good slips after a lesson, though there was one just before it" {
  taught = waiting_at(borrowing) + [good(borrowing), lesson(borrowing), good(borrowing)]
  expect standing_of(taught).waiting().is_empty()
  expect not standing_of(taught).has_mastered(borrowing)
  expect standing_of(taught + [good(borrowing)]).has_mastered(borrowing)
}

test "a pupil with nothing new that isn't held goes round the skills that aren't" {
  var history = waiting_at(:add_to_20) + [good(:missing_numbers), good(:missing_numbers)]
  for skill in [Skill.counting, :add_to_10, :subtract_to_10] {
    expect after(:add_to_20, history) == (skill, :reviewing)
    history.push(good(skill))
  }

  expect after(:add_to_20, history) == (:missing_numbers, :reviewing)
  expect after(:add_to_20, history + [good(:missing_numbers)]) == (:counting, :reviewing)
}

test "absences and unmarked slips neither fail a pupil nor break a run" {
  gaps = [slip(borrowing, :absent), slip(borrowing, :unmarked), slip(borrowing, :absent)]
  expect after(borrowing, gaps[..] + gaps) == (borrowing, :starting)
  expect after(borrowing, [hard(borrowing)] + gaps) == (borrowing, :struggling)
  expect after(borrowing, [good(borrowing)] + gaps + [good(borrowing)]).0 == :middle_tables
}

test "a pupil who can't count yet stays there, until a slip goes well" {
  misses = List.filled(each(3, 8), hard(:counting))
  expect after(:counting, misses) == (:counting, :stuck)
  expect after(:counting, misses + [good(:counting)]) == (:counting, :nearly_there)
}

test "being started beyond a skill isn't mastering it, but then one good slip is" {
  placed = [Entry.placed(borrowing)]
  expect not standing_of(placed).has_mastered(:carrying)
  expect standing_of(placed + [good(:carrying)]).has_mastered(:carrying)
  expect not standing_of(placed + [hard(:carrying), good(:carrying)]).has_mastered(:carrying)
}

test "stepping back takes away the mastery of the prerequisite" {
  mastered = [Entry.placed(:add_to_100), good(:add_to_100), good(:add_to_100), :placed(:carrying)]
  expect standing_of(mastered).has_mastered(:add_to_100)
  expect not standing_of(mastered + [hard(:carrying), hard(:carrying)]).has_mastered(:add_to_100)
}

test "at the end of the map, a pupil goes round the skills again" {
  all = Skill.all.flat_map(skill => [good(skill), good(skill)])
  expect after(:counting, all) == (:counting, :reviewing)
  expect after(:counting, all + [good(:counting)]) == (:add_to_10, :reviewing)
  expect after(:counting, all + [good(:counting), hard(:add_to_10)]) == (:add_to_10, :struggling)
}

test "each entry is credited with the effect that it had" {
  history = [Entry.placed(borrowing), hard(borrowing), hard(borrowing)]
    + List.filled(3, good(:subtract_to_100))
  expect effects_of(history)
    == [:stayed, :stayed, :stepped_back(:subtract_to_100), :stayed, :mastered, :stayed]
}

test "only the slip that began a wait is credited with it" {
  effects = effects_of(waiting_at(borrowing) + [hard(borrowing), hard(borrowing)])
  expect effects[3..] == [:stayed, :began_waiting, :stayed, :stayed]
}

// A plain model of README.md's rules for progress. `run` has the slips since the skill was opened,
// and `persisted` counts the times that misses on it have persisted.
data Progress {
  level: Level = :to_learn,
  run: List<Verdict> = [],
  shown_at: Int = 0,
  persisted: Int = 0,
}

fn model_waiting(model: [Progress]) -> List<Skill> {
  Skill.all.filter(skill => model[Int(skill)].persisted >= 2)
}

fn model_held(model: [Progress]) -> List<Skill> {
  var held = List<Skill>()
  for skill in Skill.all {
    if model[Int(skill)].persisted >= 2 or skill.prerequisites().any(it => held.has(it)) {
      held.push(skill)
    }
  }

  held
}

fn model_next(model: [Progress]) -> Skill {
  held = model_held(model)
  free = Skill.all.filter(skill => not held.has(skill))
  free.first_where(skill => model[Int(skill)].level == :to_learn) else longest_unshown(model, free)
}

fn longest_unshown(model: [Progress], skills: [Skill]) -> Skill {
  skills.sorted_by(skill => model[Int(skill)].shown_at)[0]
}

fn model_move(edit model: List<Progress>, start: Skill) {
  for at in 0..model.size {
    model[at].persisted = 0
    if at < Int(start) and model[at].level != :mastered { model[at] = Progress { level: :assumed } }
    if at > Int(start) and model[at].level != :mastered { model[at] = Progress {} }
  }

  model[Int(start)] = Progress {}
}

fn model_slip(edit model: List<Progress>, skill: Skill, how: Verdict, history: [Entry]) {
  edit own = model[Int(skill)]
  own.run.push(how)
  latest = own.run.reversed()
  previous = history.last_where(it => [good(skill), shaky(skill), hard(skill)].has(it))
  is_one_enough = own.level == :assumed and (previous is none or previous == good(skill))
  if latest is [:good, :good, ..] or (latest is [:good] and is_one_enough) {
    (own.level, own.shown_at, own.persisted) = (:mastered, history.size, 0)
  }

  bad = latest[..latest.find(:good) else latest.size]
  if bad.size < 2 or (bad.size == 2 and not bad.has(:hard)) { return }
  own.level = :to_learn
  if skill == :counting { return }
  own.run = []
  own.persisted += 1
  if own.persisted >= 2 { return }
  if skill.prerequisites().all(earlier => model[Int(earlier)].level != :to_learn) {
    edit earlier = model[Int(longest_unshown(model, skill.prerequisites()))]
    earlier = Progress { persisted: earlier.persisted }
  }
}

// Slips that are printed ahead come in a batch, all on the skill that was next at the time.
type Batch = List<Verdict> where it.size <= 4

type Step =
  | move(Skill)
  | next(Batch)
  | check(Skill, Batch)
  | keep_failing
  // With no skill, a lesson is on the first that waits.
  | teach(Skill?)
  | away
  | lost

test "a pupil progresses as a plain model of the rules does" (start: Skill, steps: List<Step>) {
  var history: List<Entry> = [:placed(start)], model = List.filled(skill_count, Progress {})
  model_move(edit model, start)
  for step in steps {
    next = model_next(model)
    match step {
      :move(skill) => {
        history.push(:placed(skill))
        model_move(edit model, skill)
      }
      :next(batch) => do_slips(edit history, edit model, next, batch)
      :check(skill, batch) => do_slips(edit history, edit model, skill, batch)
      :keep_failing => do_slips(edit history, edit model, next, List.filled(4, Verdict.hard))
      :teach(chosen) => {
        skill = chosen else model_waiting(model).first() else next
        history.push(lesson(skill))
        if model_waiting(model).has(skill) { model[Int(skill)] = Progress {} }
      }
      :away => history.push(slip(next, :absent))
      :lost => history.push(slip(next, :unmarked))
    }

    standing = standing_of(history)
    expect Skill.all.map(skill => standing.record(skill).level) == model.map(it => it.level)
    expect standing.waiting() == model_waiting(model)
    expect Skill.all.filter(skill => standing.is_held(skill)) == model_held(model)
    expect standing.next_skill() == model_next(model)
  }
}

fn do_slips(edit history: List<Entry>, edit model: List<Progress>, skill: Skill, batch: [Verdict]) {
  for how in batch {
    model_slip(edit model, skill, how, history)
    history.push(match how {
      :good => good(skill)
      :shaky => shaky(skill)
      :hard => hard(skill)
    })
  }
}
