// From the helpers' positions to their ids.
part of plan

// Only the helper and the check have been filled in.
spec fn is_completed(bare: Assignment, done: Assignment) -> Bool {
  (done.pupil_id, done.name, done.is_printed, done.is_chosen)
      == (bare.pupil_id, bare.name, bare.is_printed, bare.is_chosen)
    and done.needs_lesson == bare.needs_lesson
    and (done.slip.day, done.slip.code, done.slip.is_check, done.slip.outcome)
      == (bare.slip.day, bare.slip.code, bare.slip.is_check, bare.slip.outcome)
    and if bare.is_printed {
      done.slip == bare.slip
    } else {
      done.slip.helper_id == done.helper?.id
    }
}

spec fn is_seated(seat: Seat, pupil: Pupil, own: Assignment, pupils: [Pupil]) -> Bool {
  standing_after(pupil.counted()) == seat.standing
    and (seat.born, seat.skill) == (pupil.born, own.slip.code.skill)
    and seat.is_present == if own.is_printed { own.slip.outcome != :absent } else { own.is_chosen }
    and match seat.printing {
      :first => not own.is_printed
      :again(kept) => own.is_printed and match kept {
        some(j) => j < pupils.size and pupils[j].id == own.slip.helper_id
        none => pupils.all(helper => helper.id != own.slip.helper_id)
      }
    }
}

spec fn is_checked_as_suggested(printed: Slip?, planned: Slip?, suggested: Skill?) -> Bool {
  planned == printed
    or (planned is some(check) and suggested == check.code.skill and asks_evenly(check.code))
}

spec fn is_named(helper: Helper?, position: Size?, pupils: [Pupil]) -> Bool {
  at = position else return helper is none
  at < pupils.size and helper is some(it) and (it.id, it.name) == (pupils[at].id, pupils[at].name)
}

// Carries what's known of the seats, by position, over to the plan, by id.
proof fn helpers_by_their_ids(
  plan: [Assignment],
  pupils: [Pupil],
  bare: [Assignment],
  seats: [Seat],
  kept: [Size?],
  named: [Size?],
) {
  require plan.size == pupils.size == bare.size == seats.size == kept.size == named.size
  require kept == suggest_helpers(seats)
  require named == helpers_to_name(seats, kept)
  require every i in 0..pupils.size {
    belongs_to(bare[i], pupils[i])
      and (bare[i].is_printed or bare[i].slip.outcome == :unmarked)
      and is_seated(seats[i], pupils[i], bare[i], pupils)
      and is_completed(bare[i], plan[i])
      and is_named(plan[i].helper, named[i], pupils)
  }

  claim every i, pupil in pupils { helper_is_an_older_master(plan[i], pupil, pupils) }
  claim every own in plan { helper_is_at_school(own, plan) }
  claim every own in plan { names_no_helper_but_its_own(own) }
  claim if have_own_ids(pupils) { nobody_helps_more_than_two(plan, pupils) }
  claim if have_own_ids(pupils) { no_new_slip_is_a_helpers_third(plan) }

  prove every i in 0..pupils.size {
    if plan[i].helper is some(helper) {
      named[i] is some(j)
        and j < pupils.size
        and seats[j].is_present
        and plan[j].pupil_id == helper.id
    }
  }

  prove every i in 0..pupils.size {
    if seats[i].is_present {
      plan[i].slip.outcome != :absent and (plan[i].is_printed or plan[i].is_chosen)
    }
  }

  prove every i in 0..pupils.size {
    if not plan[i].is_printed and kept[i] is some(j) {
      j < pupils.size and kept.count(helper => helper == j) <= 2
    }
  }

  if have_own_ids(pupils) { counted_as_suggested(plan, pupils, kept, named) }
}

proof fn counted_as_suggested(
  plan: [Assignment],
  pupils: [Pupil],
  kept: [Size?],
  helpers: [Size?],
) {
  require plan.size == pupils.size == kept.size == helpers.size and have_own_ids(pupils)
  require every i in 0..plan.size { is_named(plan[i].helper, helpers[i], pupils) }
  require every i in 0..plan.size {
    every j in 0..pupils.size { (plan[i].slip.helper_id == pupils[j].id) == (kept[i] == j) }
  }

  claim every j in 0..pupils.size { has_same_counts(plan, pupils[j].id, kept, helpers, j) }
}

spec fn has_same_counts(
  plan: [Assignment],
  id: Int,
  kept: [Size?],
  helpers: [Size?],
  at: Int,
) -> Bool {
  plan.count(it => it.helper?.id == id) == helpers.count(helper => helper == at)
    and plan.count(it => it.slip.helper_id == id) == kept.count(helper => helper == at)
}
