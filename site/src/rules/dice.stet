// The random numbers behind a slip. They're worked out here, and not by a library, because a code
// has to give the same questions for as long as its slip is in somebody's drawer.

pub type Dice { state: u32 }

// The stride is odd, so rolling takes the dice round a circle of all 2^32 states.
const stride: u32 = 0x9e37_79b9
const inverse_of_stride: u32 = 0x144c_bc89

pub spec fn Dice.position(self) -> u32 { @state *% inverse_of_stride }

pub fn Dice.at(position: u32) -> Dice {
  claim every dice: Dice { (dice.position() == position) == (dice == result) }

  Dice { state: position *% stride }
}

pub fn Dice.new(seed: u32) -> Dice { Dice { state: mix(seed) } }

// This is the last step of MurmurHash3, which spreads each bit over all the others.
fn mix(value: u32) -> u32 {
  first = (value ^ (value >> 16)) *% 0x85eb_ca6b
  second = (first ^ (first >> 13)) *% 0xc2b2_ae35
  second ^ (second >> 16)
}

// Returns a number from `low` to `high`, including both.
pub fn Dice.roll(edit self, low: Int, high: Int) -> Int {
  require 0 <= low <= high <= 9999
  claim low <= result <= high
  claim @position() == (old self).position() +% 1

  @state = @state +% stride
  low + Int(mix(@state)) % (high - low + 1)
}

pub fn Dice.pick(edit self, choices: [Int]) -> Int {
  require 1 <= choices.size <= 9999
  claim choices.has(result)
  claim @position() == (old self).position() +% 1

  choices[@roll(0, choices.size - 1)]
}

pub fn Dice.shuffled<T: Copy>(edit self, items: [T]) -> List<T> {
  require items.size <= 9999
  claim is_permutation(result, items)

  var shuffled = List<T>()
  for item in items { shuffled.insert(@roll(0, shuffled.size), item) }

  shuffled
}
