// Breaks the text that has names in it into lines. That's done here, and not left to the browser,
// because a slip's height has to be known before it's packed.
import unicode

part proofs/lettering

// `size` is the type's, in tenths of a millimetre. `room` is the width that slip.css leaves for a
// line, beside any icon or code. It and `line_height` are in millimetres.
pub table Style | size: Int | is_bold: Bool | room: Int | line_height: Int {
  name          | 46        | true          | 73        | 6
  note          | 32        | false         | 84        | 4
  key_heading   | 28        | true          | 70        | 4
}

pub type Lettering { pub readonly style: Style, pub readonly lines: List<List<Char>> }
  // No line is wider than its room.
  claim every line in @lines { has_room_for(line, @style) }

pub fn Lettering.new(letters: [Char], style: Style) -> Lettering {
  // Every letter is kept, in order, and text that fits on one line takes no more.
  claim result.style == style and result.lines.flat_map(line => line) == letters
  claim if has_room_for(letters, style) { result.lines.size <= 1 }
  claim are_broken_well(result.lines, letters, style)
  claim result.lines.size <= most_lines(letters.size, style)

  var lines = List<List<Char>>(), start = 0
  while start < letters.size {
    invariant start == lines.sum(line => line.size) and start <= letters.size

    end = start + first_line_size(letters[start..], style)
    lines.push(letters[start..end])
    start = end
  }

  proof lines_are_few(lines, letters, style)
  Lettering { style, lines }
}

spec fn are_broken_well(lines: [List<Char>], letters: [Char], style: Style) -> Bool {
  every i in 0..lines.size {
    start = lines[..i].sum(line => line.size)
    0 <= start < letters.size and is_first_line(lines[i].size, letters[start..], style)
  }
}

// A line takes all that's left if that fits. If not, it's as long as it can be, except that it
// never ends in a word where a space would do, or before an accent where a letter would.
spec fn is_first_line(size: Int, letters: [Char], style: Style) -> Bool {
  if has_room_for(letters, style) { return size == letters.size }
  1 <= size < letters.size and every other in 1..letters.size {
    if has_room_for(letters[..other], style) {
      if starts_word(letters, other) {
        starts_word(letters, size) and size >= other
      } else if not is_mark(letters[other]) {
        starts_word(letters, size) or (not is_mark(letters[size]) and size >= other)
      } else {
        not is_mark(letters[size]) or size >= other
      }
    }
  }
}

spec fn starts_word(letters: [Char], at: Int) -> Bool {
  1 <= at < letters.size and letters[at - 1] == ' ' and not is_mark(letters[at])
}

// A line may end early at a space, and the next early before a pile of accents. But any three hold
// more letters than a line of the widest does.
pub spec fn most_lines(letters: Int, style: Style) -> Int {
  match style {
    :name => letters / 9 * 3 + 1
    :note => letters / 15 * 3 + 1
    :key_heading => letters / 14 * 3 + 1
  }
}

pub fn Lettering.height(self) -> Int { @lines.size * @style.line_height }

// A line ends after a space if it can, and otherwise anywhere but between a letter and its accent.
fn first_line_size(letters: [Char], style: Style) -> Size {
  require not letters.is_empty()
  claim 1 <= result <= letters.size and has_room_for(letters[..result], style)
  claim is_first_line(result, letters, style)

  if fits(letters, style) { return letters.size }
  var best = 1, best_break = Break.before_mark
  for size in 1..letters.size {
    invariant if size == 1 {
      best_break == :before_mark
    } else {
      best_break == break_between(letters[best - 1], letters[best])
    }

    invariant every other in 1..size {
      there = break_between(letters[other - 1], letters[other])
      Int(there) < Int(best_break) or (there == best_break and other <= best)
    }

    if not fits(letters[..size], style) {
      prove every more in size..letters.size { not has_room_for(letters[..more], style) }

      break
    }

    here = break_between(letters[size - 1], letters[size])
    if Int(here) >= Int(best_break) { (best, best_break) = (size, here) }
  }

  best
}

// The places to end a line, from the worst to the best.
type Break = before_mark | in_word | after_space

fn break_between(before: Char, after: Char) -> Break {
  if is_mark(after) { :before_mark } else if before == ' ' { :after_space } else { :in_word }
}

// A mark, such as an accent, is drawn on the letter before it.
fn is_mark(letter: Char) -> Bool { unicode.mark_category(letter) is not none }

// A part of a line. A loose one begins with a mark, and has to be given a ring to draw that on.
pub data Run { letters: List<Char>, is_loose: Bool }

// Marks pile up on their letter, and a tall pile would reach into the next line. So a mark that's
// one too many starts a new pile beside it.
pub fn runs_of(line: [Char]) -> List<Run> {
  claim result.flat_map(run => run.letters) == line

  var runs = List<Run>(), pile = 0
  for at, letter in line {
    invariant runs.flat_map(run => run.letters) == line[..at]

    if runs.is_empty() or (is_mark(letter) and pile >= tallest_pile(letter)) {
      runs.push(Run { letters: [], is_loose: is_mark(letter) })
      pile = 0
    }

    runs[runs.size - 1].letters.push(letter)
    marks = unicode.nfd("{letter}").chars.list().count(is_mark)
    pile = if is_mark(letter) { pile + marks } else { marks }
  }

  runs
}

// European and Arabic marks go on top of each other. Other scripts place more around a letter.
table tallest_pile(mark: Char) -> Int {
  '\u{300}'..='\u{36f}' or '\u{600}'..='\u{6ff}' => 2
  else => 4
}

spec fn has_room_for(letters: [Char], style: Style) -> Bool {
  letters.sum(letter => width_of(letter, style)) * style.size <= style.room * 10_000
}

fn fits(letters: [Char], style: Style) -> Bool {
  claim result == has_room_for(letters, style)

  letters.sum(letter => width_of(letter, style)) * style.size <= style.room * 10_000
}

// In thousandths of the type's size.
fn width_of(letter: Char, style: Style) -> Int {
  claim 0 < result <= 1800

  (regular, bold) = widths(letter)
  if style.is_bold { bold } else { regular }
}

// A letter's regular and bold widths in Arial, which Liberation Sans and Helvetica share. Rarer
// letters may come from any font, so they're given as much as the widest that was measured.
table widths(letter: Char) -> (Int, Int) {
  '\'' or 'j' or 'l' or 'i'             => (222, 278)
  ' ' or ',' or '.' or '/' or '\\' or 'I' or 'Ì'..='Ï' or 'ì'..='ï' => (278, 278)
  '!' or ':' or ';' or '[' or ']' or '|' or 'f' or 't' => (278, 333)
  '(' or ')' or '-' or '`' or '’'       => (333, 333)
  'r' or '{' or '}'                     => (334, 389)
  '"' or '*'                            => (389, 474)
  'z'                                   => (500, 500)
  'J' or 'c' or 'k' or 's' or 'v' or 'x' or 'y' or 'ç' => (500, 556)
  '#' or '$' or '0'..='9' or '_' or 'a' or 'e' or 'à'..='å' or 'è'..='ë' => (556, 556)
  '?' or 'L' or 'b' or 'd' or 'g' or 'h' or 'n'..='q' or 'u' => (556, 611)
  'ñ'..='ö' or 'ù'..='ü'                => (556, 611)
  '+' or '<'..='>' or '^' or '~' or 'F' or 'T' or 'Z' => (611, 611)
  'E' or 'P' or 'S' or 'V' or 'X' or 'Y' or 'È'..='Ë' => (667, 667)
  '&' or 'A' or 'B' or 'K' or 'À'..='Å' => (667, 722)
  'C' or 'D' or 'H' or 'N' or 'R' or 'U' or 'Ç' or 'Ñ' or 'Ù'..='Ü' => (722, 722)
  'w'                                   => (722, 778)
  'G' or 'O' or 'Q' or 'Ò'..='Ö'        => (778, 778)
  'M'                                   => (833, 833)
  'm'                                   => (833, 889)
  '%' or 'W'                            => (944, 944)
  // The rest of the European alphabets, and their accents.
  '@' or '\u{a0}'..='\u{17f}' or '\u{300}'..='\u{45f}' => (1100, 1100)
  else                                  => (1800, 1800)
}
