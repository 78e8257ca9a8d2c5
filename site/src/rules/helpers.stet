// Suggests who can help whom.
import ./progress { Reason, Standing }
import ./skills { Skill }

// A helper has a slip of their own to do too.
const most_helped = 2

// A pupil on one day. `skill` is what their slip is for.
pub data Seat {
  born: Int,
  standing: Standing,
  skill: Skill,
  is_present: Bool,
  printing: Printing = :first,
}

// A slip that has been printed keeps its helper, whose position this is, or keeps none.
pub type Printing = first | again(kept: Size?)

fn Seat.kept(self) -> Size? {
  if @printing is :again(kept) { kept } else { none }
}

pub type Need = urgent | some_help | no_help

pub table need_for(reason: Reason) -> Need {
  :stuck or :struggling or :stepped_back(_) => :urgent
  :starting or :trying_again                => :some_help
  :nearly_there or :reviewing               => :no_help
}

pub fn Seat.need(self) -> Need {
  if @is_present { need_for(@standing.reason_for(@skill)) } else { :no_help }
}

fn Seat.wants_helper(self) -> Bool { @printing == :first and @need() != :no_help }

// Someone who has lately been missing a skill that they'd mastered is left out too.
fn can_help(helper: Seat, learner: Seat) -> Bool {
  helper.is_present
    and helper.born < learner.born
    and helper.standing.has_mastered(learner.skill)
    and helper.standing.record(learner.skill).trouble == 0
}

// Returns the position of the helper whom each pupil's slip keeps, for those who get one.
pub fn suggest_helpers(seats: [Seat]) -> List<Size?> {
  claim result.size == seats.size
  claim every i, seat in seats { seat.wants_helper() or result[i] == seat.kept() }

  // A new slip is never a helper's third, and goes without only if all who could help have two.
  claim every i, seat in seats {
    if seat.wants_helper() {
      match result[i] {
        some(j) =>
          j < seats.size and can_help(seats[j], seat) and result.count(helper => helper == j) <= 2
        none => has_nobody_free(seats, result, seat)
      }
    }
  }

  var helpers = seats.map(seat => seat.kept())
  order = in_order_of_need(seats, helpers)
  for at, learner in order {
    invariant every k in at..order.size { helpers[order[k]] is none }
    invariant every k in 0..at {
      helpers[order[k]] is not none or has_nobody_free(seats, helpers, seats[order[k]])
    }

    helpers[learner] = best_helper(seats, helpers, seats[learner])
  }

  helpers
}

// Of the helpers whom the slips keep, those whom they name now.
pub fn helpers_to_name(seats: [Seat], kept: [Size?]) -> List<Size?> {
  require kept.size == seats.size
  claim result.size == seats.size
  claim every i in 0..seats.size {
    if result[i] is some(helper) {
      kept[i] == helper
        and helper < seats.size
        and seats[helper].standing.has_mastered(seats[i].skill)
        and seats[helper].born < seats[i].born
        and seats[helper].is_present
        and seats[helper].standing.record(seats[i].skill).trouble == 0
    }
  }

  // Nobody helps more than two, and within that, a helper who's fit is always named.
  claim every j in 0..seats.size { result.count(helper => helper == j) <= 2 }
  claim every i in 0..seats.size {
    if kept[i] is some(j) and j < seats.size and can_help(seats[j], seats[i]) {
      result[i] == j or kept.count(helper => helper == j) > 2
    }
  }

  List.filled_by(seats.size, i => if_fit(seats, kept, i))
}

// Printing never leaves a helper with more than two, but a backup that was edited by hand can.
fn if_fit(seats: [Seat], kept: [Size?], learner: Size) -> Size? {
  j = try kept[learner]
  is_fit = can_help(try seats.get(j), seats[learner])
  if is_fit and kept.count(helper => helper == j) <= most_helped { j } else { none }
}

spec fn has_nobody_free(seats: [Seat], helpers: [Size?], learner: Seat) -> Bool {
  every j in 0..seats.size {
    not can_help(seats[j], learner) or helpers.count(helper => helper == j) >= 2
  }
}

fn positions(seats: [Seat]) -> List<Size> { List.filled_by(seats.size, i => i) }

// Among equal needs, those with the fewest possible helpers choose first.
fn in_order_of_need(seats: [Seat], kept: [Size?]) -> List<Size> {
  claim every i in result { i < seats.size }
  claim every i in 0..seats.size { result.has(i) == seats[i].wants_helper() }
  claim every later in 0..result.size {
    every earlier in 0..later { result[earlier] != result[later] }
  }

  positions(seats)
    .filter(i => seats[i].wants_helper())
    .sorted_by(i => (Int(seats[i].need()), free_helpers(seats, kept, seats[i]).size))
}

fn free_helpers(seats: [Seat], helpers: [Size?], learner: Seat) -> List<Size> {
  positions(seats)
    .filter(i => can_help(seats[i], learner) and helpers.count(helper => helper == i) < most_helped)
}

// Prefers a helper who isn't in difficulty, and then the one who has the least to do.
fn best_helper(seats: [Seat], helpers: [Size?], learner: Seat) -> Size? {
  claim if result is some(i) {
    i < seats.size and can_help(seats[i], learner) and helpers.count(helper => helper == i) < 2
  }

  claim if result is none { has_nobody_free(seats, helpers, learner) }

  free_helpers(seats, helpers, learner)
    .min_by(i => (seats[i].need() == :urgent, helpers.count(helper => helper == i)))
}

// Older pupils are started beyond the early skills without ever showing them, so at first they
// can't help with those. When a child in difficulty has no helper, this picks one older pupil to be
// checked on that skill. It returns the skill that each pupil is checked on, if any.
pub fn suggest_checks(seats: [Seat], helpers: [Size?]) -> List<Skill?> {
  claim result.size == seats.size
  claim every i, seat in seats {
    if result[i] is some(skill) { not seat.standing.is_held(skill) }
  }

  var checks: List<Skill?> = List.filled(seats.size, none)
  for i, learner in seats {
    if learner.need() != :urgent or helpers[i] is not none or checks.has(learner.skill) { continue }
    chosen = positions(seats)
      .filter(j => checks[j] is none and can_be_checked(seats[j], learner))
      .min_by(j => (seats[j].standing.record(learner.skill).trouble, seats[j].born))
    if chosen is some(j) { checks[j] = learner.skill }
  }

  checks
}

fn can_be_checked(older: Seat, learner: Seat) -> Bool {
  older.is_present
    and older.born < learner.born
    and older.need() != :urgent
    and older.skill != learner.skill
    and older.standing.record(learner.skill).level == :assumed
    and not older.standing.is_held(learner.skill)
}
