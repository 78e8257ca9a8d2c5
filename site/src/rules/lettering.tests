fn lines_of(text: Str, style: Style) -> List<Text> {
  Lettering(text.chars.list(), style).lines.map(line => Text.from_chars(line))
}

expect lines_of("Juan Carlos Huamán Condori", :name) == ["Juan Carlos Huamán Condori"]

test "a line ends after its last space" {
  expect lines_of("You can help Margarita Choque Apaza, Juan Carlos Huamán Condori.", :note)
    == ["You can help Margarita Choque Apaza, Juan Carlos ", "Huamán Condori."]
}

test "a word that's wider than a line fills it, and goes on in the next" {
  // A bold M is 3.83 mm wide, so 19 fit in 73.
  expect lines_of("M".repeat(30), :name) == ["M".repeat(19), "M".repeat(11)]
}

test "every line is filled, and a word is broken only if it has a line to itself" {
  expect lines_of("Ana Luz {"M".repeat(21)} Rosa {"M".repeat(15)}", :name)
    == ["Ana Luz ", "M".repeat(19), "MM Rosa ", "M".repeat(15)]
}

test "an accent stays with its letter" {
  expect lines_of("{"M".repeat(18)}N\u{303}A", :name) == ["M".repeat(18), "N\u{303}A"]
}

fn runs_in(text: Str) -> List<(Text, Bool)> {
  runs_of(text.chars.list()).map(run => (Text.from_chars(run.letters), run.is_loose))
}

test "real names keep their marks on their letters" {
  name = each("Huama\u{301}n Nu\u{301}n\u{303}ez", "Nguye\u{302}\u{303}n", "مُحَمَّد", "שִּׁמְעוֹן", "น้ำผึ้ง")
  expect runs_in(name) == [(Text(name), false)]
}

test "a third accent starts a pile of its own, counting any that the letter came with" {
  expect runs_in("á\u{301}\u{301}\u{301}\u{301}n")
    == [("á\u{301}", false), ("\u{301}\u{301}", true), ("\u{301}n", true)]
}
