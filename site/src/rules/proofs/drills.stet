// Why drawing until there are enough different questions always ends.
//
// The dice go round a circle, and each of a skill's questions takes the same number of rolls. So
// from any seed they come to one of the first few positions, and then draw the sample that starts
// there. The build works out that each of those samples has enough different questions.
part of drills

table rolls_for(skill: Skill) -> u32 {
  :counting                         => 1
  :short_multiplying or :remainders or :fractions_of or :add_fractions => 3
  :add_to_100 or :subtract_to_100 or :carrying or :borrowing or :long_multiplying => 4
  :add_to_1000 or :subtract_to_1000 => 6
  else                              => 2
}

const sample_size = 60

fn drawn(skill: Skill, dice: Dice) -> Question {
  claim never panics

  var rolled = copy dice
  draw(skill, edit rolled)
}

// A place on the circle. `draws` counts from the start of a sample, and is negative on the way
// there.
spec data Lap { start: Int, draws: Int }

spec fn position_of(lap: Lap, skill: Skill) -> u32 {
  u32.wrap(lap.start + lap.draws * Int(rolls_for(skill)))
}

fn sampled(skill: Skill, start: u32, draws: u32) -> Question {
  claim never panics

  drawn(skill, Dice.at(start +% draws *% rolls_for(skill)))
}

// The different questions in one sample.
fn variety(skill: Skill, start: u32) -> List<Question> {
  claim result.all_distinct(question => question)
  claim every question in result {
    any draws in 0..sample_size { question == sampled(skill, start, u32(draws)) }
  }

  claim never panics

  var found = List<Question>()
  for draws in 0..sample_size {
    question = sampled(skill, start, u32(draws))
    if not found.has(question) { found.push(question) }
  }

  found
}

// Only `new` makes one of these, and it stops the build unless every sample is varied enough.
type Survey { starts: Int }
  claim @starts == 6 and every skill: Skill {
    every start in 0..6 { variety(skill, u32(start)).size >= skill.questions }
  }

fn Survey.new() -> Survey {
  for skill in Skill.all {
    for start in 0..6 {
      if variety(skill, u32(start)).size < skill.questions {
        panic("{skill.name} has too few questions")
      }
    }
  }

  Survey { starts: 6 }
}

const survey = Survey()

spec fn lap_of(skill: Skill, dice: Dice) -> Lap {
  claim is_on(result, skill, dice, [])

  behind = Int(dice.position()) - (1 << 32)
  rolls = Int(rolls_for(skill))
  Lap { start: behind.floor_mod(rolls), draws: behind.floor_div(rolls) }
}

// The dice are at this place, and the questions include all of the sample that lies behind it.
spec fn is_on(lap: Lap, skill: Skill, dice: Dice, questions: [Question]) -> Bool {
  0 <= lap.start < 6
    and lap.draws <= sample_size
    and dice.position() == position_of(lap, skill)
    and every draws in 0..lap.draws { questions.has(sampled(skill, u32(lap.start), u32(draws))) }
}

proof fn sample_is_varied(skill: Skill, start: Int) {
  require 0 <= start < 6
  claim variety(skill, u32(start)).size >= skill.questions

  prove survey.starts == 6
}

proof fn sample_is_unfinished(lap: Lap, skill: Skill, dice: Dice, questions: [Question]) {
  require is_on(lap, skill, dice, questions) and questions.size < skill.questions
  claim lap.draws < sample_size

  sample_is_varied(skill, lap.start)
  if lap.draws == sample_size {
    pigeonhole(variety(skill, u32(lap.start)), question => question, questions)
  }
}

proof fn stays_on(
  lap: Lap,
  skill: Skill,
  dice: Dice,
  rolled: Dice,
  questions: [Question],
  more: [Question],
) {
  require is_on(lap, skill, dice, questions) and lap.draws < sample_size
  require rolled.position() == dice.position() +% rolls_for(skill)
  require more.has(drawn(skill, dice)) and questions.all(question => more.has(question))
  claim is_on(Lap { ..lap, draws: lap.draws + 1 }, skill, rolled, more)
}

spec fn is_pile(pile: [Int], lowest: Int, highest: Int) -> Bool {
  pile.size == highest - lowest + 1
    and pile.all_distinct(factor => factor)
    and pile.all(factor => lowest <= factor <= highest)
}

// The question was taken from its table's pile in one of the first rounds.
spec fn is_dealt(question: Question, tables: [Int], piles: [List<Int>], rounds: Int) -> Bool {
  :product(first, second) = question else return false
  any i in 0..tables.size {
    tables[i] == first and any round in 0..rounds { piles[i][round] == second }
  }
}

spec fn ends_with_a_change(questions: [Question]) -> Bool {
  size = questions.size
  size == 0 or (size >= 2 and table_of(questions[size - 2]) != table_of(questions[size - 1]))
}

// A round has one question from each table, so only its first can repeat the table before it.
proof fn adding_a_round(
  questions: [Question],
  tables: [Int],
  facts: [Question],
  round: [Question],
) {
  require 2 <= tables.size <= 4 and facts.size == tables.size and questions.size <= 12
  require tables.all_distinct(number => number)
  require every i in 0..tables.size { table_of(facts[i]) == tables[i] }
  require is_permutation(round, facts) and is_mixed(questions) and ends_with_a_change(questions)

  claim if questions.all_distinct(it => it) and facts.all(fact => not questions.has(fact)) {
    (questions + round).all_distinct(it => it)
  }

  claim is_mixed(questions + round) and ends_with_a_change(questions + round)
  claim every number in tables {
    share_of(number, questions + round) == share_of(number, questions) + 1
  }

  // Shuffling neither repeats a table nor changes a share.
  prove round.all_distinct(table_of)
  prove every number in tables { share_of(number, facts) == 1 }
}
