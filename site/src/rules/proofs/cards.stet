// The brief's rule about helpers, from the pupils' histories to both of the lines on a slip.
part of cards

pub proof fn slips_name_only_masters(pupils: [Pupil], choices: Choices) {
  require have_own_ids(pupils)
  claim if plan_day(pupils, choices) returns plan {
    if cards_for(plan) returns cards {
      every card in cards {
        asks_a_master(card, pupils) and is_master_for_all_it_helps(card, pupils, plan)
      }
    }
  }

  if plan_day(pupils, choices) returns plan {
    prove every j in 0..plan.size { plan[j].pupil_id == pupils[j].id }
    prove every j in 0..plan.size { plan.count(it => it.helper?.id == plan[j].pupil_id) <= 2 }
    prove every card: Card {
      every j in 0..plan.size {
        if is_card_for(card, plan[j], plan) { is_master_for_all_it_helps(card, pupils, plan) }
      }
    }
  }
}

// "Stuck? Ask"
spec fn asks_a_master(card: Card, pupils: [Pupil]) -> Bool {
  name = card.helper else return true
  pupils.any(learner => learner.name == card.name and may_help(pupils, name, learner, card.slip))
}

// "You can help"
spec fn is_master_for_all_it_helps(card: Card, pupils: [Pupil], plan: [Assignment]) -> Bool {
  card.helps.size <= 2 and every name in card.helps {
    any i in 0..min(pupils.size, plan.size) {
      pupils[i].name == name and may_help(pupils, card.name, pupils[i], plan[i].slip)
    }
  }
}

spec fn may_help(pupils: [Pupil], name: Str, learner: Pupil, slip: Slip) -> Bool {
  pupils.any(
    helper => helper.name == name
      and helper.born < learner.born
      and leads_to_mastery(helper.counted(), slip.code.skill)
  )
}
