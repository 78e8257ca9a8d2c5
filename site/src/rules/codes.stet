// A slip's code, such as K7Q-M2X. It holds everything that the slip's questions are made from, so
// it reads the same on any laptop, with or without the class's records.
//
// Its six symbols are the skill, four digits of the seed, and a check digit.
import ./skills { Skill }

part proofs/codes

// The alphabet leaves out 0, O, 1, I and L, which look alike on a faint printout. Its size is
// prime, which lets one check digit catch any one wrong symbol, and any two that are swapped.
const alphabet: [u8] = "23456789ABCDEFGHJKMNPQRSTUVWXYZ"
const base = 31

pub const seed_count = base * base * base * base

pub type Seed = Int where 0 <= it < seed_count
pub data Code { skill: Skill, seed: Seed }

type Digit = Int where 0 <= it < base

fn digit_of(symbol: u8) -> Digit? { Digit.of(try alphabet.find(symbol)) }

fn symbol_of(digit: Digit) -> u8 {
  claim digit_of(result) == digit

  alphabet[digit]
}

fn skill_of(symbol: u8) -> Skill? {
  claim every skill: Skill { (result == skill) == (skill.symbol == symbol) }

  Skill.all.first_where(skill => skill.symbol == symbol)
}

// Each place has a weight of its own, so that swapping two symbols changes the sum.
fn check_digit(skill: Skill, a: Digit, b: Digit, c: Digit, d: Digit) -> Digit {
  first = digit_of(skill.symbol) else panic("a skill's symbol isn't in the alphabet")
  (2 * first + 3 * a + 4 * b + 5 * c + 6 * d) % base
}

fn digits_of(seed: Seed) -> (Digit, Digit, Digit, Digit) {
  claim seed_of(result.0, result.1, result.2, result.3) == seed

  (seed / base / base / base, seed / base / base % base, seed / base % base, seed % base)
}

fn seed_of(a: Digit, b: Digit, c: Digit, d: Digit) -> Seed {
  ((a * base + b) * base + c) * base + d
}

fn Code.symbols(self) -> [u8; 6] {
  // The six symbols on a slip always lead back to the code that it was made from.
  claim from_symbols(result) == self

  (a, b, c, d) = digits_of(@seed)
  check = check_digit(@skill, a, b, c, d)
  [@skill.symbol, symbol_of(a), symbol_of(b), symbol_of(c), symbol_of(d), symbol_of(check)]
}

fn from_symbols(symbols: [u8]) -> Code? {
  if symbols.size != 6 { return none }
  skill = try skill_of(symbols[0])
  (a, b) = (try digit_of(symbols[1]), try digit_of(symbols[2]))
  (c, d) = (try digit_of(symbols[3]), try digit_of(symbols[4]))
  if digit_of(symbols[5]) != check_digit(skill, a, b, c, d) { return none }
  Code { skill, seed: seed_of(a, b, c, d) }
}

pub fn Code.printed(self) -> Text {
  claim Code.parse(result) == self

  symbols = @symbols()
  concat([symbols[..3], "-", symbols[3..]]).utf8_lossy()
}

// Reads a code as someone might type it, in either case and with or without its dash.
pub fn Code.parse(typed: Str) -> Code? {
  // It takes a code's own six symbols, in order, and nothing else.
  claim every code: Code { (result == code) == (symbols_in(typed) == code.symbols()) }

  from_symbols(typed.bytes.upper_ascii().filter(symbol => symbol != '-' and not symbol.is_space()))
}

spec fn symbols_in(typed: Str) -> [u8] {
  typed.bytes.upper_ascii().filter(symbol => symbol != '-' and not symbol.is_space())
}
