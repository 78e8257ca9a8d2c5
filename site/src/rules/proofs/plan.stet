// From the helpers' positions to their ids.
part of plan

// Only the helper and the check have been filled in.
spec fn is_completed(bare: Assignment, done: Assignment) -> Bool {
  (done.pupil_id, done.name, done.is_printed, done.is_chosen)
      == (bare.pupil_id, bare.name, bare.is_printed, bare.is_chosen)
    and done.needs_lesson == bare.needs_lesson
    and (done.slip.day, done.slip.code, done.slip.is_check, done.slip.outcome)
      == (bare.slip.day, bare.slip.code, bare.slip.is_check, bare.slip.outcome)
    and if bare.is_printed {
      done.slip == bare.slip
    } else {
      done.slip.helper_id == done.helper?.id
    }
}

spec fn is_seated(seat: Seat, pupil: Pupil, own: Assignment, pupils: [Pupil]) -> Bool {
  standing_after(pupil.counted()) == seat.standing
    and (seat.born, seat.skill) == (pupil.born, own.slip.code.skill)
    and seat.is_present == if own.is_printed { own.slip.outcome != :absent } else { own.is_chosen }
    and match seat.printing {
      :first => not own.is_printed
      :again(kept) => own.is_printed and match kept {
        some(j) => j < pupils.size and pupils[j].id == own.slip.helper_id
        none => pupils.all(helper => helper.id != own.slip.helper_id)
      }
    }
}

spec fn is_checked_as_suggested(printed: Slip?, planned: Slip?, suggested: Skill?) -> Bool {
  planned == printed or (planned is some(check) and suggested == check.code.skill)
}

spec fn is_named(helper: Helper?, position: Size?, pupils: [Pupil]) -> Bool {
  at = position else return helper is none
  at < pupils.size and helper is some(it) and (it.id, it.name) == (pupils[at].id, pupils[at].name)
}

proof fn counted_as_suggested(
  plan: [Assignment],
  pupils: [Pupil],
  kept: [Size?],
  helpers: [Size?],
) {
  require plan.size == pupils.size == kept.size == helpers.size and have_own_ids(pupils)
  require every i in 0..plan.size { is_named(plan[i].helper, helpers[i], pupils) }
  require every i in 0..plan.size {
    every j in 0..pupils.size { (plan[i].slip.helper_id == pupils[j].id) == (kept[i] == j) }
  }

  claim every j in 0..pupils.size { has_same_counts(plan, pupils[j].id, kept, helpers, j) }
}

spec fn has_same_counts(
  plan: [Assignment],
  id: Int,
  kept: [Size?],
  helpers: [Size?],
  at: Int,
) -> Bool {
  plan.count(it => it.helper?.id == id) == helpers.count(helper => helper == at)
    and plan.count(it => it.slip.helper_id == id) == kept.count(helper => helper == at)
}
