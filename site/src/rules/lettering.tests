fn lines_of(text: Str, style: Style) -> List<Text> {
  Lettering(text.chars.list(), style).lines.map(line => Text.from_chars(line))
}

expect lines_of("Juan Carlos Huamán Condori", :name) == ["Juan Carlos Huamán Condori"]

test "a line ends after its last space" {
  expect lines_of("You can help Margarita Choque Apaza, Juan Carlos Huamán Condori.", :note)
    == ["You can help Margarita Choque Apaza, Juan Carlos ", "Huamán Condori."]
}

test "a word that's wider than a line fills it, and goes on in the next" {
  // A bold M is 3.83 mm wide, so 19 fit in 73.
  expect lines_of("M".repeat(30), :name) == ["M".repeat(19), "M".repeat(11)]
}

test "an accent stays with its letter" {
  expect lines_of("{"M".repeat(18)}N\u{303}A", :name) == ["M".repeat(18), "N\u{303}A"]
}
