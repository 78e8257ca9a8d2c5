// The rules for moving, said of a pupil's whole history and of the misses on their slips. `marks`
// is that history without its absences and unmarked slips, which may come anywhere in it.
part of progress

pub proof fn two_good_slips_master_a_skill(history: [Entry], skill: Skill) {
  spec marks = history.filter(is_evidence)
  spec n = marks.size

  require n >= 2 and shows(marks[n - 2], skill) and shows(marks[n - 1], skill)

  claim if standing_of(history) returns now { now.has_mastered(skill) }
}

// It takes three slips that aren't good, or two if either was hard.
pub proof fn misses_that_persist_send_a_pupil_back(history: [Entry], skill: Skill) {
  spec marks = history.filter(is_evidence)
  spec n = marks.size

  require skill != :counting
  require n >= 2 and falls_short(marks[n - 2], skill) and falls_short(marks[n - 1], skill)
  require is_hard(marks[n - 1])
    or is_hard(marks[n - 2])
    or (n >= 3 and falls_short(marks[n - 3], skill))

  claim if standing_of(history) returns now {
    has_stepped_back(now, skill) and Int(now.next_skill()) < Int(skill)
  }

  last_step(marks)
  last_step(marks[..n - 1])
  if n >= 3 { last_step(marks[..n - 2]) }
}

pub proof fn a_good_slip_or_one_bad_day_costs_no_skill(
  history: [Entry],
  skill: Skill,
  other: Skill,
) {
  spec marks = history.filter(is_evidence)
  spec n = marks.size

  require n >= 1
    and (shows(marks[n - 1], skill)
      or (n >= 2 and shows(marks[n - 2], skill) and falls_short(marks[n - 1], skill)))

  claim if standing_of(history) returns now {
    replayed(marks[..n - 1]) is some(before)
      and (now.knows(other) or not before.knows(other))
      and (now.has_mastered(other) or not before.has_mastered(other))
  }

  last_step(marks)
  if n >= 2 { last_step(marks[..n - 1]) }
}

pub proof fn one_good_check_masters_a_skill(history: [Entry], skill: Skill) {
  spec marks = history.filter(is_evidence)
  spec n = marks.size

  require n >= 1 and shows(marks[n - 1], skill)
  require replayed(marks[..n - 1]) is some(before) and before.record(skill).level == :assumed
  require not last_fell_short(marks[..n - 1], skill)

  claim if standing_of(history) returns now { now.has_mastered(skill) }

  bad_slip_is_remembered(marks[..n - 1], skill)
}

// Moves, and slips of other skills, may come between the two.
pub proof fn one_good_slip_after_a_bad_one_masters_nothing(history: [Entry], skill: Skill) {
  spec marks = history.filter(is_evidence)
  spec n = marks.size

  require n >= 1 and last_fell_short(marks[..n - 1], skill) and shows(marks[n - 1], skill)
  require replayed(marks[..n - 1]) is some(before) and not before.has_mastered(skill)

  claim if standing_of(history) returns now { not now.has_mastered(skill) }

  bad_slip_is_remembered(marks[..n - 1], skill)
}

// Whether the latest marked slip of this skill wasn't good.
spec fn last_fell_short(entries: [Entry], skill: Skill) -> Bool {
  last = entries.last() else return false
  falls_short(last, skill)
    or (not shows(last, skill) and last_fell_short(entries[..entries.size - 1], skill))
}

spec fn is_hard(entry: Entry) -> Bool {
  entry is :slip(slip)
    and slip.outcome is :marked(missed)
    and 2 * missed.size >= slip.code.skill.questions
}

spec fn has_stepped_back(standing: Standing, skill: Skill) -> Bool {
  not standing.knows(skill) and skill.prerequisites().any(earlier => not standing.knows(earlier))
}

proof fn last_step(entries: [Entry]) {
  require not entries.is_empty()
  claim if replayed(entries) is some(now) {
    replayed(entries[..entries.size - 1]) is some(before)
      and after_if_it_returns(before, entries[entries.size - 1]) == now
  }
}

proof fn bad_slip_is_remembered(entries: [Entry], skill: Skill) {
  claim if replayed(entries) is some(now) {
    (now.record(skill).last_slip == :bad) == last_fell_short(entries, skill)
  }

  if not entries.is_empty() { bad_slip_is_remembered(entries[..entries.size - 1], skill) }
}
