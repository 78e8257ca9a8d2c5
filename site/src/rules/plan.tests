import ./cards { cards_for }
import ./fixtures { good, hard, monday, waiting_at }

const tuesday = time.Date { ..monday, day: 2 }

fn ana() -> Pupil {
  Pupil { id: 1, name: "Ana", born: 2019, history: [:placed(:carrying), hard(:carrying)] }
}

fn rosa() -> Pupil {
  Pupil { id: 2, name: "Rosa", born: 2016, history: [:placed(:remainders)] }
}

fn able_rosa() -> Pupil {
  Pupil { ..rosa(), history: rosa().history + [good(:carrying)] }
}

fn print(edit pupils: List<Pupil>, choices: Choices) {
  for i, assignment in plan_day(pupils, choices) {
    for slip in assignment.slips_to_print() { pupils[i].hand_out(slip) }
  }
}

fn without(id: Int) -> Choices {
  Choices { day: tuesday, ticks: Map.of([id], it => (it, false)) }
}

test "what's printed is what was previewed, helpers and checks included" {
  var pupils: List<Pupil> = [ana(), each(rosa(), able_rosa())]
  preview = plan_day(pupils, Choices { day: tuesday })
  print(edit pupils, Choices { day: tuesday })
  expect plan_day(pupils, Choices { day: tuesday })
    == preview.map(it => Assignment { ..it, is_printed: true })
}

test "a check that goes well makes a helper for the next day" {
  var pupils: List<Pupil> = [ana(), rosa()]
  expect plan_day(pupils, Choices { day: tuesday, has_checks: false })[1].check is none
  print(edit pupils, Choices { day: tuesday })
  check = pupils[1].slips()[1]
  expect check.is_check and check.code.skill == :carrying

  pupils[1].mark(check, :marked([]))
  plan = plan_day(pupils, Choices { day: tuesday.with_day(3) })
  expect plan[0].helper == Helper { id: 2, name: "Rosa" } and plan[1].check is none
}

test "after a bad check, it takes two good ones to make a helper" {
  var pupils: List<Pupil> = [ana(), rosa()]
  for i, outcome in [Outcome.marked([1, 2]), :marked([]), :marked([])] {
    choices = Choices { day: tuesday.with_day(2 + i) }
    plan = plan_day(pupils, choices)
    expect plan[0].helper is none
    print(edit pupils, choices)
    pupils[1].mark(plan[1].check else panic("Rosa has no check"), outcome)
  }

  expect plan_day(pupils, Choices { day: tuesday.with_day(5) })[0].helper?.name == "Rosa"
}

test "a pupil who's left out gets no slip, helps nobody, and stays out of a reprint" {
  var pupils: List<Pupil> = [ana(), able_rosa()]
  expect plan_day(pupils, without(2))[0].helper is none
  print(edit pupils, without(2))
  expect pupils[1] == able_rosa()
  expect plan_day(pupils, Choices { day: tuesday }).map(it => it.is_chosen) == [true, false]
}

test "reprinting one slip keeps its helper, unless the helper was absent" {
  var pupils: List<Pupil> = [ana(), able_rosa()]
  print(edit pupils, Choices { day: tuesday })
  expect plan_day(pupils, without(2))[0].helper is not none
  pupils[1].mark(pupils[1].slips_on(tuesday)[0], :absent)
  expect plan_day(pupils, without(2))[0].helper is none
}

test "a partly marked day gets no new check when it's planned again" {
  var pupils: List<Pupil> = [ana(), rosa()]
  print(edit pupils, Choices { day: tuesday })
  expect pupils[1].slips().any(slip => slip.is_check)
  pupils[0].mark(pupils[0].slips_on(tuesday)[0], :marked([1, 2]))
  pupils[1].forget_unmarked(tuesday)
  plan = plan_day(pupils, Choices { day: tuesday, ticks: Map.of([2], it => (it, true)) })
  expect plan[1].is_chosen and plan[1].check is none
}

test "a printed slip stays as it is when the pupil moves, and is flagged" {
  var pupils: List<Pupil> = [ana()]
  print(edit pupils, Choices { day: tuesday })
  pupils[0].move_to(:counting, monday)
  assignment = plan_day(pupils, Choices { day: tuesday })[0]
  expect assignment.slip.code.skill == :carrying and assignment.is_outdated
}

expect plan_day([], Choices { day: tuesday }).is_empty()

test "a helper's own slip names just the children whose slips name the helper" {
  (beto, cusi) = (Pupil { ..ana(), id: 3, name: "Beto" }, Pupil { ..ana(), id: 4, name: "Cusi" })
  sisa = Pupil { ..able_rosa(), id: 5, name: "Sisa" }
  plan = plan_day([ana(), beto, cusi, able_rosa(), sisa], Choices { day: tuesday })
  expect cards_for(plan).map(card => "{card.name}: {card.helper else "-"} [{card.helps.join(" ")}]")
    == ["Ana: Rosa []", "Beto: Sisa []", "Cusi: Rosa []", "Rosa: - [Ana Cusi]", "Sisa: - [Beto]"]
}

test "a slip's card has the first skill that waits at that printing, and a check's has none" {
  var pupils: List<Pupil> = [ana(), rosa()]
  print(edit pupils, Choices { day: tuesday })
  pupils[1].history += waiting_at(:remainders)[1..] + waiting_at(:borrowing)[1..]
  cards = cards_for(plan_day(pupils, Choices { day: tuesday }))
  expect cards.map(card => card.slip.is_check) == [false, false, true]
  expect cards.map(card => card.needs_lesson) == [none, some(:borrowing), none]
}
