// Where a property's metering stands, and how readings, estimates and replacements move it on.
import time { Date }
import server/store
import ./dials { Face, Movement }
import ./names { MeterNumber }
import ./refusal { Refusal }

pub type Account {
  pub readonly meter: MeterNumber,

  // What the meter showed when someone last saw it. Use is measured from here, and never from an
  // estimate.
  pub readonly face: Face,
  pub readonly seen_on: Date,

  // All the units that the property's meters had measured by then.
  pub readonly total: Int = 0,

  // The units that replaced meters measured after the last reading, which the next one includes.
  pub readonly carried: Int = 0,

  // The units since the last reading, according to the latest estimate.
  pub readonly estimated: Int? = none,

  // The highest digits that have been estimated since this meter was last seen.
  pub readonly highest_estimate: dials.Value? = none,
}

pub Account is store.Row

pub fn Account.new(meter: MeterNumber, face: Face, seen_on: Date) -> Account {
  Account { meter, face, seen_on }
}

// The units through this meter since it was last seen.
pub fn Account.units_to(self, face: Face, movement: Movement) -> Int {
  if face.dials != @face.dials { fail Refusal.wrong_length }
  @face.units_to(face, movement) else {
    fail if movement is :forward { Refusal.movement_needed } else { Refusal.not_lower }
  }
}

pub fn Account.is_below_an_estimate(self, face: Face) -> Bool {
  @highest_estimate is some(highest) and face.value < highest
}

// Returns the use since the last reading, through this meter and any that it replaced.
pub fn Account.add_reading(edit self, date: Date, face: Face, movement: Movement) -> Int {
  claim succeeds == ((old @face).units_to(face, movement) is not none)
  claim if succeeds and (old @face).units_to(face, movement) is some(units) {
    result == old @carried + units and @total == old @total + units
  }

  // The next reading starts from this one, so no unit is counted twice.
  claim if succeeds {
    @meter == old @meter and @face == face and @seen_on == date and @carried == 0
  }

  // The estimates are settled, so none is subtracted from a second bill or questions a later
  // rollover.
  claim if succeeds { @estimated is none and @highest_estimate is none }

  units = @units_to(face, movement)
  units_used = @carried + units
  self = Account { meter: @meter, face, seen_on: date, total: @total + units }
  units_used
}

pub fn Account.add_estimate(edit self, estimate: Face, movement: Movement) {
  claim succeeds == ((old @face).units_to(estimate, movement) is not none)

  // An estimate changes nothing that use is measured from.
  claim @face == old @face and @total == old @total and @carried == old @carried
  claim @meter == old @meter and @seen_on == old @seen_on

  // Like use, it's counted from the last reading, and not added to an earlier estimate.
  claim if (old @face).units_to(estimate, movement) is some(units) {
    @estimated is some(estimated) and estimated == @carried + units
  }

  // A lower estimate doesn't hide a higher one.
  claim if succeeds {
    @highest_estimate == max(estimate.value, (old @highest_estimate) else 0)
  }

  @estimated = @carried + @units_to(estimate, movement)
  if not @is_below_an_estimate(estimate) { @highest_estimate = estimate.value }
}

pub data Replacement {
  last_face: Face,     // What the old meter showed when it was taken out.
  movement: Movement,  // How it got there.
  new_meter: MeterNumber,
  new_face: Face,
}

pub fn Account.replace_meter(edit self, date: Date, replacement: Replacement) {
  spec measured = (old @face).units_to(replacement.last_face, replacement.movement)

  claim succeeds == (measured is not none)
  claim if measured is some(units) {
    @carried == old @carried + units
      and @total == old @total + units
      and @face == replacement.new_face
  }

  claim if succeeds { @meter == replacement.new_meter and @seen_on == date }

  // Estimated units may have been billed, so they wait for the next reading. Estimated digits say
  // nothing of the new meter.
  claim if succeeds { @estimated == old @estimated and @highest_estimate is none }

  units = @units_to(replacement.last_face, replacement.movement)
  self = Account {
    meter: replacement.new_meter,
    face: replacement.new_face,
    seen_on: date,
    total: @total + units,
    carried: @carried + units,
    estimated: @estimated,
  }
}

// ## The whole of a replacement

// **Exact units.** The first reading of a new meter comes to exactly the water that went through
// both, whether either of them rolled over, and whatever their sizes. This is proved, not called.
pub fn replacement_is_exact(
  take account: Account,
  date: Date,
  replacement: Replacement,
  face: Face,
  movement: Movement,
  through_old: Int,
  through_new: Int,
) -> Bool {
  proved require account.face.turns_into(replacement.last_face, through_old)
  proved require replacement.new_face.turns_into(face, through_new)
  proved require replacement.movement == account.face.movement_for(through_old)
  proved require movement == replacement.new_face.movement_for(through_new)

  claim succeeds and result

  carried = account.carried
  account.replace_meter(date, replacement)
  account.add_reading(date, face, movement) == carried + through_old + through_new
}

// ## The whole of an estimate

// **Exact units.** If an estimate is billed, and the meter turns out to show just those digits,
// then the customer neither owes nor is owed a unit. This is proved, not called.
pub fn right_estimate_leaves_nothing_to_bill(
  take account: Account,
  date: Date,
  face: Face,
  movement: Movement,
) -> Bool {
  proved require account.face.units_to(face, movement) is not none

  claim succeeds and result

  account.add_estimate(face, movement)
  billed = account.estimated
  billed == account.add_reading(date, face, movement)
}
