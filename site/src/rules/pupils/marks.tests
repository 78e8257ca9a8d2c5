import ../fixtures { ana, march, monday }

test "printing a slip again neither repeats it nor forgets its marks" {
  var pupil = ana()
  slip = pupil.new_slip(monday, :carrying)
  pupil.hand_out(slip)
  pupil.mark(slip, :marked([2]))
  pupil.hand_out(slip)
  expect pupil.slips().map(it => it.outcome) == [:marked([2])]
}

test "planning a day again keeps its marks, its absences and the other days" {
  var pupil = ana()
  for day in 1..=4 { pupil.hand_out(pupil.new_slip(march(day), :carrying)) }
  pupil.mark(pupil.slips()[0], :marked([]))
  pupil.mark(pupil.slips()[1], :absent)
  for day in 1..=3 { pupil.forget_unmarked(march(day)) }
  expect pupil.slips().map(it => it.day.day) == [1, 2, 4]
}

test "in a year of slips for forty pupils, no code is used twice" {
  var seeds = Set<Int>()
  for days in 0..365 {
    day = monday.plus_days(days) else panic("no such day")
    for id in 1..=40 {
      seeds.add(Pupil { ..ana(), id }.new_slip(day, :carrying).code.seed)
    }
  }

  expect seeds.size == 365 * 40
}

test "a second slip of the same tables on one day has another even code" {
  var pupil = ana()
  check = pupil.new_slip(monday, :hard_tables, is_check: true)
  pupil.hand_out(check)
  slip = pupil.new_slip(monday, :hard_tables)
  expect check.code.is_even() and slip.code.is_even() and slip.code != check.code
}

test "any day has a slip" (day: time.Date, id: Int) {
  expect Pupil { ..ana(), id }.new_slip(day, :carrying).day == day
}
