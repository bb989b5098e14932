// The lines of a property's history.
part follows

import time { Date }
import ./accounts { Account }
import ./checks { Reading }
import ./dials { Face }

// Entries are numbered from 1 across all properties, and no number is used twice.
pub type EntryId = distinct Int

pub type Event =
  | installed
  | reading(reading: Reading, units_used: Int)
  | estimate(Face)
  | replaced(last_face: Face)

// What the office found when it looked into a possible leak.
pub type Finding =
  | leak      // It was a leak or a one-off.
  | ordinary  // It was ordinary use.
  | changed   // Use has changed for good, as with a new household.

pub data Entry {
  date: Date,
  author: Text,
  event: Event,
  account: Account,  // As it stood afterward.

  // A replaced meter's units since it was last seen, if the office was warned about them.
  high_last_use: Int? = none,

  // This is all that can change once the entry is saved, and only if it's a possible leak.
  finding: Finding? = none,

  // The entered digits of a READ-AGAIN of this date, if this is a replacement that ended one. It
  // keeps its first name, since a new one would have the store rebuild the history's index.
  unanswered: Face? = none,
}

pub fn Entry.is_possible_leak(self) -> Bool {
  claim result
    == ((@event is :reading(reading, _) and reading.is_possible_leak)
      or (@event is :replaced(_) and @high_last_use is not none))

  match @event {
    :reading(reading, _) => reading.is_possible_leak
    :replaced(_) => @high_last_use is not none
    :installed | :estimate(_) => false
  }
}
