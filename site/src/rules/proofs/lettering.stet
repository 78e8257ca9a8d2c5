// Why a text of any letters takes only so many lines.
part of lettering

// This many letters fit on a line, however wide they are.
spec fn sure_fit(style: Style) -> Int {
  match style {
    :name => 8
    :note => 14
    :key_heading => 13
  }
}

proof fn few_have_room(letters: [Char], style: Style) {
  claim has_room_for(letters, style) or letters.size > sure_fit(style)
}

spec fn rank(letters: [Char], at: Int) -> Int {
  if starts_word(letters, at) {
    2
  } else if 0 <= at < letters.size and not is_mark(letters[at]) {
    1
  } else {
    0
  }
}

// A line that ends early does so at a better place than any within its sure reach.
proof fn ends_early_for_a_reason(letters: [Char], start: Int, end: Int, later: Int, style: Style) {
  require 0 <= start < end < later < letters.size and later <= start + sure_fit(style)
  require is_first_line(end - start, letters[start..], style)
  claim rank(letters, later) < rank(letters, end)
}

// There are only three kinds of place, so the third line reaches past what the first was sure to.
proof fn three_lines_go_far(letters: [Char], a: Int, b: Int, c: Int, d: Int, style: Style) {
  require 0 <= a < b < c < d < letters.size
  require is_first_line(b - a, letters[a..], style)
  require is_first_line(c - b, letters[b..], style)
  require is_first_line(d - c, letters[c..], style)
  claim d - a > sure_fit(style)

  if d - a <= sure_fit(style) {
    few_have_room(letters[c..], style)
    ends_early_for_a_reason(letters, a, b, c, style)
    ends_early_for_a_reason(letters, b, c, d, style)
    ends_early_for_a_reason(letters, c, d, d + 1, style)
  }
}

spec fn start_of(lines: [List<Char>], i: Int) -> Int {
  if 0 <= i <= lines.size { lines[..i].sum(line => line.size) } else { 0 }
}

proof fn one_line(lines: [List<Char>], letters: [Char], style: Style, i: Int) {
  require are_broken_well(lines, letters, style) and 0 <= i < lines.size
  claim 0 <= start_of(lines, i) < letters.size and start_of(lines, i) < start_of(lines, i + 1)
  claim is_first_line(
    start_of(lines, i + 1) - start_of(lines, i),
    letters[start_of(lines, i)..],
    style,
  )
}

proof fn lines_go_far(lines: [List<Char>], letters: [Char], style: Style, i: Int) {
  require are_broken_well(lines, letters, style) and 0 <= i < lines.size
  claim start_of(lines, i) >= i / 3 * (sure_fit(style) + 1)
  decreases i

  if i >= 3 {
    lines_go_far(lines, letters, style, i - 3)
    three_lines_go_far(
      letters,
      start_of(lines, i - 3),
      start_of(lines, i - 2),
      start_of(lines, i - 1),
      start_of(lines, i),
      style,
    )
  }
}

// The last two lines didn't fit on one, so they hold more than a line is sure to as well.
proof fn lines_are_few(lines: [List<Char>], letters: [Char], style: Style) {
  require are_broken_well(lines, letters, style)
  claim lines.size <= most_lines(letters.size, style)

  if lines.size >= 2 {
    lines_go_far(lines, letters, style, lines.size - 2)
    one_line(lines, letters, style, lines.size - 2)
    few_have_room(letters[start_of(lines, lines.size - 2)..], style)
  }
}
