// A slip's code, such as K7Q-M2X. It holds everything that the slip's questions are made from, so
// it reads the same on any laptop, with or without the class's records.
//
// Its six symbols are the skill, four digits of the seed, and a check digit. A skill of times
// tables has a second symbol, for the slips that are even: those that ask equally about each table.
import ./skills { Skill }

part proofs/codes

// The alphabet leaves out 0, O, 1, I and L, which look alike on a faint printout. Its size is
// prime, which lets one check digit catch any one wrong symbol, and any two that are swapped.
const alphabet: [u8] = "23456789ABCDEFGHJKMNPQRSTUVWXYZ"
const base = 31

pub const seed_count = base * base * base * base

pub type Seed = Int where 0 <= it < seed_count

// An even code has `seed_count` added to its seed. An earlier version of the page would drop a
// field that said so, and show the wrong key, but it refuses a seed that's too large.
pub type WideSeed = Int where 0 <= it < 2 * seed_count

pub data Code { skill: Skill, seed: WideSeed }
  where seed < seed_count or even_symbol(skill) is not none

// Slips that are already on paper depend on these, so they may never change.
table even_symbol(skill: Skill) -> u8? {
  :easy_tables   => '5'
  :middle_tables => '3'
  :hard_tables   => '7'
  else           => none
}

// It's even, if the skill has tables. The record with the same seed is the uneven code that an
// earlier version printed, which asks other questions.
pub fn Code.for_new_slip(skill: Skill, seed: Seed) -> Code {
  Code { skill, seed: if even_symbol(skill) is none { seed } else { seed + seed_count } }
}

pub fn Code.is_even(self) -> Bool { @seed >= seed_count }

pub fn Code.first_symbol(self) -> u8 {
  if @is_even() and even_symbol(@skill) is some(symbol) { symbol } else { @skill.symbol }
}

// The part of the seed that the four digits spell.
pub fn Code.short_seed(self) -> Seed {
  if @is_even() { @seed - seed_count } else { @seed }
}

type Digit = Int where 0 <= it < base

fn digit_of(symbol: u8) -> Digit? { Digit.of(try alphabet.find(symbol)) }

fn symbol_of(digit: Digit) -> u8 {
  claim digit_of(result) == digit

  alphabet[digit]
}

fn code_of(symbol: u8, seed: Seed) -> Code? {
  claim every code: Code {
    (result == code) == (code.first_symbol() == symbol and code.short_seed() == seed)
  }

  if Skill.all.first_where(it => it.symbol == symbol) is some(skill) { return Code { skill, seed } }
  Code.for_new_slip(try Skill.all.first_where(it => even_symbol(it) == symbol), seed)
}

// Each place has a weight of its own, so that swapping two symbols changes the sum.
fn check_digit(symbol: u8, a: Digit, b: Digit, c: Digit, d: Digit) -> Digit {
  first = digit_of(symbol) else panic("a skill's symbol isn't in the alphabet")
  (2 * first + 3 * a + 4 * b + 5 * c + 6 * d) % base
}

fn digits_of(seed: Seed) -> (Digit, Digit, Digit, Digit) {
  claim seed_of(result.0, result.1, result.2, result.3) == seed

  (seed / base / base / base, seed / base / base % base, seed / base % base, seed % base)
}

fn seed_of(a: Digit, b: Digit, c: Digit, d: Digit) -> Seed {
  ((a * base + b) * base + c) * base + d
}

fn Code.symbols(self) -> [u8; 6] {
  // The six symbols on a slip always lead back to the code that it was made from.
  claim from_symbols(result) == self

  (a, b, c, d) = digits_of(@short_seed())
  check = check_digit(@first_symbol(), a, b, c, d)
  [@first_symbol(), symbol_of(a), symbol_of(b), symbol_of(c), symbol_of(d), symbol_of(check)]
}

fn from_symbols(symbols: [u8]) -> Code? {
  if symbols.size != 6 { return none }
  (a, b) = (try digit_of(symbols[1]), try digit_of(symbols[2]))
  (c, d) = (try digit_of(symbols[3]), try digit_of(symbols[4]))
  code = try code_of(symbols[0], seed_of(a, b, c, d))
  if digit_of(symbols[5]) != check_digit(symbols[0], a, b, c, d) { return none }
  code
}

pub fn Code.printed(self) -> Text {
  claim Code.parse(result) == self

  symbols = @symbols()

  // Reading a code back drops only its dash, and changes no symbol's case.
  prove every symbol in symbols { symbol is '2'..='9' | 'A'..='Z' }
  text = concat([symbols[..3], "-", symbols[3..]]).utf8_lossy()
  prove text.bytes == [symbols[0], symbols[1], symbols[2], '-', symbols[3], symbols[4], symbols[5]]
  prove text.bytes.upper_ascii() == text.bytes
  prove symbols_in(text) == symbols
  text
}

// Reads a code as someone might type it, in either case and with or without its dash.
pub fn Code.parse(typed: Str) -> Code? {
  // It takes a code's own six symbols, in order, and nothing else.
  claim every code: Code { (result == code) == (symbols_in(typed) == code.symbols()) }

  from_symbols(typed.bytes.upper_ascii().filter(symbol => symbol != '-' and not symbol.is_space()))
}

spec fn symbols_in(typed: Str) -> [u8] {
  typed.bytes.upper_ascii().filter(symbol => symbol != '-' and not symbol.is_space())
}
