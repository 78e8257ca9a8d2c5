expect Code { skill: :counting, seed: 0 }.printed() == "A22-22J"
expect Code.parse(" a22 22j ") == Code { skill: :counting, seed: 0 }
expect Code.parse(each("", "A22", "A22-22JJ", "A22-22O", "Ñ22-22J", "922-22G")) is none

expect Code.for_new_slip(:counting, 0).printed() == "A22-22J"
expect Code { skill: :hard_tables, seed: 0 }.printed() == "R22-22F"

expect [Skill.easy_tables, :middle_tables, :hard_tables].map(
  skill => Code.for_new_slip(skill, 0).printed()
) == ["522-228", "322-224", "722-22C"]

// These have the right check digits, and symbols that no skill uses.
expect Code.parse(each("422-226", "622-22A", "822-22E")) is none

test "a printed code reads back" (code: Code) { expect Code.parse(code.printed()) == code }

test "one wrong symbol is always noticed" (code: Code) {
  for at in 0..6 {
    for wrong in alphabet {
      var symbols = code.symbols()
      if symbols[at] == wrong { continue }
      symbols[at] = wrong
      expect from_symbols(symbols) is none
    }
  }
}

test "two swapped symbols are always noticed" (code: Code) {
  for second in 0..6 {
    for first in 0..second {
      var symbols = code.symbols()
      if symbols[first] == symbols[second] { continue }
      symbols.swap(first, second)
      expect from_symbols(symbols) is none
    }
  }
}
