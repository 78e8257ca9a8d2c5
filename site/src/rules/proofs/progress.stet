// The rules for progress, said of a pupil's whole history and of the misses on their slips. `marks`
// is that history without its absences and unmarked slips, which may come anywhere in it.
part of progress

pub proof fn two_good_slips_master_a_skill(history: [Entry], skill: Skill) {
  spec marks = history.filter(is_evidence)
  spec n = marks.size

  require n >= 2 and shows(marks[n - 2], skill) and shows(marks[n - 1], skill)

  claim if standing_of(history) returns now { now.has_mastered(skill) }
}

// It takes three slips that aren't good, or two if either was hard. Either way, the pupil isn't
// given that skill next.
pub proof fn misses_that_persist_send_a_pupil_back_or_begin_a_wait(history: [Entry], skill: Skill) {
  spec marks = history.filter(is_evidence)
  spec n = marks.size

  require skill != :counting
  require n >= 2 and falls_short(marks[n - 2], skill) and falls_short(marks[n - 1], skill)
  require is_hard(marks[n - 1])
    or is_hard(marks[n - 2])
    or (n >= 3 and falls_short(marks[n - 3], skill))

  claim if standing_of(history) returns now {
    is_set_back(now, skill) and (now.is_held(skill) or Int(now.next_skill()) < Int(skill))
  }

  a_run_sets_back(marks, skill)
}

spec fn is_set_back(standing: Standing, skill: Skill) -> Bool {
  standing.is_waiting(skill) or has_stepped_back(standing, skill)
}

// A bad slip keeps a pupil set back, or sets them back, or else adds to their trouble.
proof fn bad_step(entries: [Entry], skill: Skill) {
  require skill != :counting and entries.size >= 1 and falls_short(entries[entries.size - 1], skill)
  claim if replayed(entries) is some(now) {
    replayed(entries[..entries.size - 1]) is some(before)
      and (is_set_back(now, skill)
        or (not is_set_back(before, skill)
          and now.record(skill).trouble < 3
          and now.record(skill).trouble
            == before.record(skill).trouble
              + if is_hard(entries[entries.size - 1]) { 2 } else { 1 }))
  }
}

proof fn a_run_sets_back(marks: [Entry], skill: Skill) {
  spec n = marks.size

  require skill != :counting
  require n >= 2 and falls_short(marks[n - 2], skill) and falls_short(marks[n - 1], skill)
  require is_hard(marks[n - 1])
    or is_hard(marks[n - 2])
    or (n >= 3 and falls_short(marks[n - 3], skill))

  claim if replayed(marks) is some(now) { is_set_back(now, skill) }

  bad_step(marks, skill)
  bad_step(marks[..n - 1], skill)

  // It takes a third if neither of those was hard.
  if n >= 3 and falls_short(marks[n - 3], skill) { bad_step(marks[..n - 2], skill) }
}

pub proof fn a_good_slip_or_one_bad_day_costs_no_skill(
  history: [Entry],
  skill: Skill,
  other: Skill,
) {
  spec marks = history.filter(is_evidence)
  spec n = marks.size

  require n >= 1
    and (shows(marks[n - 1], skill)
      or (n >= 2 and shows(marks[n - 2], skill) and falls_short(marks[n - 1], skill)))

  claim if standing_of(history) returns now {
    replayed(marks[..n - 1]) is some(before)
      and (now.knows(other) or not before.knows(other))
      and (now.has_mastered(other) or not before.has_mastered(other))
  }

  last_step(marks)
  if n >= 2 { last_step(marks[..n - 1]) }
}

pub proof fn one_good_check_masters_a_skill(history: [Entry], skill: Skill) {
  spec marks = history.filter(is_evidence)
  spec n = marks.size

  require n >= 1 and shows(marks[n - 1], skill)
  require replayed(marks[..n - 1]) is some(before) and before.record(skill).level == :assumed
  require not last_fell_short(marks[..n - 1], skill)

  claim if standing_of(history) returns now { now.has_mastered(skill) }

  bad_slip_is_remembered(marks[..n - 1], skill)
}

// Moves, and slips of other skills, may come between the two.
pub proof fn one_good_slip_after_a_bad_one_masters_nothing(history: [Entry], skill: Skill) {
  spec marks = history.filter(is_evidence)
  spec n = marks.size

  require n >= 1 and last_fell_short(marks[..n - 1], skill) and shows(marks[n - 1], skill)
  require replayed(marks[..n - 1]) is some(before) and not before.has_mastered(skill)

  claim if standing_of(history) returns now { not now.has_mastered(skill) }

  bad_slip_is_remembered(marks[..n - 1], skill)
}

// A skill is held just if it waits, or one of its prerequisites is held.
pub proof fn held_skills(standing: Standing, skill: Skill) { claim holds_pass_on(standing, skill) }

spec fn holds_pass_on(standing: Standing, skill: Skill) -> Bool {
  standing.is_held(skill)
    == (standing.is_waiting(skill) or skill.prerequisites().any(it => standing.is_held(it)))
}

// A helper needs mastery and no trouble, which are both in the record that's left as it was.
pub proof fn a_lesson_masters_nothing(history: [Entry], skill: Skill) {
  spec marks = history.filter(is_evidence)
  spec n = marks.size

  require n >= 1 and marks[n - 1] is :lesson(_)

  claim if standing_of(history) returns now {
    replayed(marks[..n - 1]) is some(before)
      and now.has_mastered(skill) == before.has_mastered(skill)
      and (not now.has_mastered(skill) or now.record(skill) == before.record(skill))
  }

  last_step(marks)
}

// Whether the latest marked slip of this skill wasn't good.
spec fn last_fell_short(entries: [Entry], skill: Skill) -> Bool {
  last = entries.last() else return false
  falls_short(last, skill)
    or (not shows(last, skill) and last_fell_short(entries[..entries.size - 1], skill))
}

spec fn is_hard(entry: Entry) -> Bool {
  entry is :slip(slip)
    and slip.outcome is :marked(missed)
    and 2 * missed.size >= slip.code.skill.questions
}

spec fn has_stepped_back(standing: Standing, skill: Skill) -> Bool {
  not standing.knows(skill) and skill.prerequisites().any(earlier => not standing.knows(earlier))
}

proof fn same_next_skill(a: Standing, b: Standing) {
  require every skill: Skill {
    a.knows(skill) == b.knows(skill)
      and a.is_waiting(skill) == b.is_waiting(skill)
      and a.record(skill).last_shown == b.record(skill).last_shown
  }

  claim a.next_skill() == b.next_skill()

  prove every skill: Skill { a.is_held(skill) == b.is_held(skill) }
}

proof fn last_move_goes_on(history: [Entry], at: Int, before: Standing, after: Standing) {
  require 0 <= at < history.size and follows_last_move(history[..at], before)
  require is_evidence(history[at]) or identical(after, before)
  require if history[at] is :placed(skill) { is_just_moved(after, skill) }
  claim follows_last_move(history[..at + 1], after)
}

proof fn last_step(entries: [Entry]) {
  require not entries.is_empty()
  claim if replayed(entries) is some(now) {
    replayed(entries[..entries.size - 1]) is some(before)
      and after_if_it_returns(before, entries[entries.size - 1]) == now
  }
}

proof fn bad_slip_is_remembered(entries: [Entry], skill: Skill) {
  claim if replayed(entries) is some(now) {
    (now.record(skill).last_slip == :bad) == last_fell_short(entries, skill)
  }

  if not entries.is_empty() { bad_slip_is_remembered(entries[..entries.size - 1], skill) }
}
