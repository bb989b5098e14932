// The lines of a property's history.
import time { Date }
import ./accounts { Account }
import ./checks { Reading }
import ./dials { Face }
import ./seasons { Period }

// Entries are numbered from 1 across all properties, and no number is used twice.
pub type EntryId = distinct Int

pub type Event =
  | installed
  | reading(reading: Reading, units_used: Int)
  | estimate(Face)
  | replaced(last_face: Face)

pub data Entry {
  date: Date,
  author: Text,
  event: Event,
  account: Account,  // As it stood afterward.
}

// The periods that show a property's ordinary use, from entries that come oldest first. That leaves
// out possible leaks, the periods on both sides of a reading that turned out to be too high, and a
// meter's last period, in which it may have been failing.
pub fn ordinary_periods(measured: [Entry]) -> List<Period> {
  require measured.all(entry => entry.event is not :estimate(_))

  var periods = List<Period>()
  for at in 1..measured.size {
    earlier = measured[at - 1]
    later = measured[at]
    units = later.account.total - earlier.account.total
    if units < 0 {
      periods.retain(period => period.to != earlier.date)
    } else if later.event is :reading(reading, _) and not reading.is_possible_leak {
      periods.push(Period { from: earlier.date, to: later.date, units })
    }
  }

  periods
}
