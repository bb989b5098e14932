// What a meter's dials show, and how many units lie between two sightings of them.
import bytes { Bytes }

pub type DialCount = Int where 1 <= it <= 12
pub type Value = Int where 0 <= it < 1_000_000_000_000

// The units in one full turn, after which the dials show zero again.
pub table full_turn(dials: DialCount) -> Int {
  1  => 10
  2  => 100
  3  => 1_000
  4  => 10_000
  5  => 100_000
  6  => 1_000_000
  7  => 10_000_000
  8  => 100_000_000
  9  => 1_000_000_000
  10 => 10_000_000_000
  11 => 100_000_000_000
  12 => 1_000_000_000_000
}

// What a meter shows at one moment.
pub data Face { dials: DialCount, value: Value } where value < full_turn(dials)
pub Face is Bytes

// Reads one digit for each dial, so leading zeros matter.
pub fn Face.parse(digits: [u8]) -> Face? {
  dials = try DialCount.of(digits.size)
  Face { dials, value: try digits.parse_digits(10) }
}

pub Face is Shown {
  fn text(self) -> Text { @value.zero_pad(@dials) }
}

// How the dials got from one face to the next. A lower face has two explanations that are a full
// turn apart: they passed zero, or they stand lower than was recorded. So has one that's over half
// a turn higher: they went forward, or back past zero.
pub type Movement = forward | rollover | backwards

// Returns none if that movement can't lead from this face to the later one.
pub fn Face.units_to(self, later: Face, movement: Movement) -> Int? {
  claim (result is not none)
    == (later.dials == @dials and match movement {
      :forward => later.value >= @value
      :rollover => later.value < @value
      :backwards => later.value < @value or 2 * (later.value - @value) > full_turn(@dials)
    })

  // Turning the dials by that many units shows the later face.
  claim if result is some(units) {
    (@value + units).floor_mod(full_turn(@dials)) == later.value and units.abs() < full_turn(@dials)
  }

  // That leaves two answers, and the movement decides between them.
  claim if result is some(units) { (units < 0) == (movement is :backwards) }

  if later.dials != @dials { return none }
  difference = later.value - @value
  match movement {
    :forward if difference >= 0 => difference
    :rollover if difference < 0 => difference + full_turn(@dials)
    :backwards if difference < 0 => difference
    :backwards if difference > full_turn(@dials) / 2 => difference - full_turn(@dials)
    else => none
  }
}

// What a real meter shows once this much more water has gone through it.
pub spec fn Face.turns_into(self, later: Face, units: Int) -> Bool {
  later.dials == @dials
    and 0 <= units < full_turn(@dials)
    and later.value == (@value + units) % full_turn(@dials)
}

pub spec fn Face.movement_for(self, units: Int) -> Movement {
  if @value + units < full_turn(@dials) { :forward } else { :rollover }
}

// **Exact units.** Any use of less than a full turn is recovered, wherever the dials started.
pub proof fn use_is_exact(earlier: Face, later: Face, units: Int) {
  require earlier.turns_into(later, units)

  claim earlier.units_to(later, earlier.movement_for(units)) == units
}

// How far a real meter's dials went back to show the later face, if that's under half a turn.
pub spec fn Face.units_back_to(self, later: Face) -> Int? {
  turn = full_turn(@dials)
  units = if later.value <= @value { @value - later.value } else { @value + turn - later.value }
  if later.dials == @dials and 0 < 2 * units < turn { units } else { none }
}

// **Exact units.** Any such step back is recovered, wherever zero lies.
pub proof fn credit_is_exact(earlier: Face, later: Face) {
  claim if earlier.units_back_to(later) is some(units) {
    later.turns_into(earlier, units) and earlier.units_to(later, :backwards) == -units
  }
}
