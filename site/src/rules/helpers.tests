import ./entries { Entry }
import ./fixtures { good, hard, shaky }
import ./progress { standing_of }

fn seat(born: Int, history: List<Entry>) -> Seat {
  standing = standing_of(history)
  Seat { born, standing, skill: standing.next_skill(), is_present: true }
}

fn beginner() -> Seat { seat(2019, [:placed(:carrying)]) }
fn struggler() -> Seat { seat(2019, [:placed(:carrying), hard(:carrying)]) }
fn started_beyond(born: Int) -> Seat { seat(born, [:placed(:remainders)]) }
fn master(born: Int) -> Seat { seat(born, [:placed(:remainders), good(:carrying)]) }

test "a helper is older, is at school, and has mastered the skill on paper" {
  expect suggest_helpers([struggler(), master(2018)]) == [some(1), none]

  absent = Seat { ..master(2018), is_present: false }
  slipping = seat(2018, [:placed(:remainders), good(:carrying), shaky(:carrying)])
  unfit = each(master(2019), master(2020), started_beyond(2016), absent, slipping)
  expect suggest_helpers([struggler(), unfit]) == [none, none]
}

test "a pupil who's away or nearly there gets no helper" {
  away = Seat { ..struggler(), is_present: false }
  nearly_there = seat(2019, [:placed(:carrying), good(:carrying)])
  expect suggest_helpers([away, nearly_there, master(2016)]) == [none, none, none]
}

test "a helper takes two children at most, and those in difficulty come first" {
  helpers = suggest_helpers([beginner(), beginner(), struggler(), master(2016)])
  expect helpers == [some(3), none, some(3), none]
}

test "the helping is shared out" {
  helpers = suggest_helpers([struggler(), struggler(), master(2016), master(2017)])
  expect helpers == [some(2), some(3), none, none]
}

test "a helper who's in difficulty is asked last" {
  troubled = seat(2016, [:placed(:remainders), good(:carrying), hard(:remainders)])
  expect suggest_helpers([struggler(), troubled, master(2017)])[0] == 2
}

fn checks(seats: [Seat]) -> List<Skill?> { suggest_checks(seats, suggest_helpers(seats)) }

test "the oldest pupil is checked, once, for children in difficulty who have no helper" {
  seats = [struggler(), struggler(), started_beyond(2017), started_beyond(2016)]
  expect checks(seats) == [none, none, none, some(:carrying)]
  expect checks([beginner(), started_beyond(2016)]) == [none, none]
  expect checks([struggler(), started_beyond(2019)]) == [none, none]
  expect checks([struggler(), started_beyond(2016), master(2017)]) == [none, none, none]
}

test "nobody is checked on a skill that's held for them" {
  fails_adding = List.filled(4, hard(:add_to_20)) + List.filled(2, good(:missing_numbers))
  older = seat(2016, [Entry.placed(:remainders)] + fails_adding)
  expect checks([struggler(), older]) == [none, none]
  expect checks([struggler(), older, started_beyond(2017)]) == [none, none, some(:carrying)]
}

fn named(seats: [Seat]) -> List<Size?> { helpers_to_name(seats, suggest_helpers(seats)) }
fn kept_by(seat: Seat, helper: Size?) -> Seat { Seat { ..seat, printing: :again(helper) } }

test "a kept helper counts toward the two, though a reprint wouldn't name them" {
  too_old = kept_by(Seat { ..beginner(), born: 2016 }, 0)
  seats = [master(2016), too_old, kept_by(beginner(), 0), struggler()]
  expect named(seats) == [none, none, some(0), none]
}

test "a new slip goes to the helper whom fewer slips have kept" {
  seats = [
    master(2016), master(2017), kept_by(beginner(), 0), kept_by(beginner(), none), beginner(),
  ]
  expect named(seats) == [none, none, some(0), none, some(1)]
}

test "a helper whom three slips of an edited backup have kept is named on none" {
  expect named([master(2016)] + List.filled(3, kept_by(beginner(), 0))).all(it => it is none)
}
