import codec
import sha256

test "every question suits its skill" (seed: codes.Seed) {
  for skill in Skill.all {
    for question in questions_for(Code { skill, seed }) { expect suits(skill, question) }
  }
}

const table_skills: List<Skill> = [:easy_tables, :middle_tables, :hard_tables]

test "an even code asks twelve different questions, mixed and equally shared" (seed: codes.Seed) {
  for skill in table_skills {
    questions = questions_for(Code.for_new_slip(skill, seed))
    expect questions.size == 12 and Set.of(questions).size == 12
    expect is_shared_evenly(skill, questions) and is_mixed(questions)
  }
}

test "even codes ask the facts that uneven ones do, and each comes up in every place" {
  skill = table_skills[each(0..3)]
  uneven =
    Set.of(List.filled_by(50, seed => questions_for(Code { skill, seed })).flat_map(it => it))
  even = List.filled_by(400, seed => questions_for(Code.for_new_slip(skill, seed)))
  for place in 0..12 {
    expect Set.of(even.map(questions => questions[place])) == uneven
  }
}

// Writes out a slip's questions with their answers.
fn transcript(code: Code) -> Text {
  lines = questions_for(code).map(question => {
    answer = question.answer().written()
    written = question.written("of") else return "dots: {answer}"
    "{written.left} {written.sign} {written.right}: {answer}"
  })

  lines.join(", ")
}

fn fingerprint() -> Text {
  var all = sha256.Sha256()
  for skill in Skill.all {
    for seed in 0..seed_count by 9973 { all.add(transcript(Code { skill, seed })) }
  }

  codec.hex(all.digest()[..8])
}

// If any of these fails, slips that are already printed no longer match their codes. Put the
// code back as it was, and leave the test alone.
test "a code gives the questions that it always has" {
  code = Code.parse("M66-GG3") else panic("the code doesn't read")
  expect transcript(code)
    == "96 − 27: 69, 45 − 26: 19, 42 − 17: 25, 53 − 18: 35, "
      + "88 − 29: 59, 55 − 19: 36, 43 − 16: 27, 51 − 14: 37"
}

test "so does a sample of every skill's codes" { expect fingerprint() == "138d8c8328133ecf" }

test "and so does an even code" {
  code = Code.parse("766-GG8") else panic("the code doesn't read")
  expect transcript(code)
    == "8 × 5: 40, 7 × 9: 63, 6 × 9: 54, 9 × 7: 63, 6 × 6: 36, 7 × 8: 56, "
      + "8 × 3: 24, 9 × 9: 81, 8 × 8: 64, 6 × 8: 48, 9 × 4: 36, 7 × 3: 21"
}
