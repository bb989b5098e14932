// What a meter's dials show, and how many units lie between two sightings of them.

pub type DialCount = Int where 1 <= it <= 12
pub type Value = Int where 0 <= it < 1_000_000_000_000

// The units in one full turn, after which the dials show zero again.
pub table full_turn(dials: DialCount) -> Int {
  1  => 10
  2  => 100
  3  => 1_000
  4  => 10_000
  5  => 100_000
  6  => 1_000_000
  7  => 10_000_000
  8  => 100_000_000
  9  => 1_000_000_000
  10 => 10_000_000_000
  11 => 100_000_000_000
  12 => 1_000_000_000_000
}

// What a meter shows at one moment.
pub data Face { dials: DialCount, value: Value } where value < full_turn(dials)

// Reads one digit for each dial, so leading zeros matter.
pub fn Face.parse(digits: [u8]) -> Face? {
  dials = try DialCount.of(digits.size)
  Face { dials, value: try digits.parse_digits(10) }
}

pub Face is Shown {
  fn text(self) -> Text { @value.zero_pad(@dials) }
}
