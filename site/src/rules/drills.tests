import codec
import sha256

test "every question suits its skill" (seed: codes.Seed) {
  for skill in Skill.all {
    for question in questions_for(Code { skill, seed }) { expect suits(skill, question) }
  }
}

// Writes out a slip's questions with their answers.
fn transcript(code: Code) -> Text {
  lines = questions_for(code).map(question => {
    answer = question.answer().written()
    written = question.written("of") else return "dots: {answer}"
    "{written.left} {written.sign} {written.right}: {answer}"
  })

  lines.join(", ")
}

fn fingerprint() -> Text {
  var all = sha256.Sha256()
  for skill in Skill.all {
    for seed in 0..seed_count by 9973 { all.add(transcript(Code { skill, seed })) }
  }

  codec.hex(all.digest()[..8])
}

// If either of these fails, slips that are already printed no longer match their codes. Put the
// code back as it was, and leave the test alone.
test "a code gives the questions that it always has" {
  code = Code.parse("M66-GG3") else panic("the code doesn't read")
  expect transcript(code)
    == "96 − 27: 69, 45 − 26: 19, 42 − 17: 25, 53 − 18: 35, "
      + "88 − 29: 59, 55 − 19: 36, 43 − 16: 27, 51 − 14: 37"
}

test "so does a sample of every skill's codes" { expect fingerprint() == "138d8c8328133ecf" }
