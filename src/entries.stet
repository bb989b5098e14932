// The lines of a property's history.
import time { Date }
import ./accounts { Account }
import ./checks { Reading }
import ./dials { Face }
import ./seasons { Period }

// Entries are numbered from 1 across all properties, and no number is used twice.
pub type EntryId = distinct Int

pub type Event =
  | installed
  | reading(reading: Reading, units_used: Int)
  | estimate(Face)
  | replaced(last_face: Face)

// What the office found when it looked into a possible leak.
pub type Finding =
  | leak      // It was a leak or a one-off.
  | ordinary  // It was ordinary use.
  | changed   // Use has changed for good, as with a new household.

pub data Entry {
  date: Date,
  author: Text,
  event: Event,
  account: Account,  // As it stood afterward.

  // A replaced meter's units since it was last seen, if the office was warned about them.
  high_last_use: Int? = none,

  // This is all that can change once the entry is saved, and only if it's a possible leak.
  finding: Finding? = none,

  // The entered digits of a READ-AGAIN of this date, if this is a replacement that ended one. It
  // keeps its first name, since a new one would have the store rebuild the history's index.
  unanswered: Face? = none,
}

pub fn Entry.is_possible_leak(self) -> Bool {
  claim result
    == ((@event is :reading(reading, _) and reading.is_possible_leak)
      or (@event is :replaced(_) and @high_last_use is not none))

  match @event {
    :reading(reading, _) => reading.is_possible_leak
    :replaced(_) => @high_last_use is not none
    :installed | :estimate(_) => false
  }
}

// ## What may come next in a history

// Whether this entry carries on from the one before it, with no unit lost or counted twice. It
// doesn't call the methods of Account that made the entry, so that it can't share their mistakes.
// Only claims use it, but it's ordinary code so that it can be tested.
pub fn Entry.follows(self, previous: Entry?) -> Bool {
  earlier = previous else return @is_fresh_installation()
  was = earlier.account
  now = @account
  units = i128(now.total) - was.total
  earlier.date <= @date and match @event {
    :installed => false
    :reading(reading, units_used) => turns_by(was.face, units, reading.face)
      and (units >= 0 and reading.face.value >= was.face.value) == (reading.movement is :forward)
      and (units < 0) == (reading.movement is :backwards)
      and units_used == was.carried + units
      and now.meter == was.meter
      and now.face == reading.face
      and @is_sighting()
      and @leaves_nothing_open()
    :estimate(face) => units == 0
      and (now.meter, now.face, now.seen_on, now.carried)
        == (was.meter, was.face, was.seen_on, was.carried)
      and now.estimated is some(estimated)
      and turns_by(was.face, i128(estimated) - was.carried, face)
      and now.highest_estimate == max(face.value, was.highest_estimate else 0)
    :replaced(last_face) => turns_by(was.face, units, last_face)
      and now.carried == was.carried + units
      and now.estimated == was.estimated
      and @is_sighting()
  }
}

fn Entry.is_fresh_installation(self) -> Bool {
  @event is :installed and @account.total == 0 and @is_sighting() and @leaves_nothing_open()
}

fn Entry.is_sighting(self) -> Bool {
  @account.seen_on == @date and @account.highest_estimate is none
}

fn Entry.leaves_nothing_open(self) -> Bool { @account.carried == 0 and @account.estimated is none }

// Whether that many units, which are less than a full turn, take the dials from one face to the
// other. They go back past zero only by under half a turn.
fn turns_by(from: Face, units: i128, to: Face) -> Bool {
  rise = to.value - from.value
  turn = dials.full_turn(from.dials)
  passes_zero = (rise < 0 and units == rise + turn) or (2 * rise > turn and units == rise - turn)
  from.dials == to.dials and (units == rise or passes_zero)
}

// ## Seasons

// Whether the meter that was seen at this entry measured nothing more before it was taken out.
spec fn stood_still_until_replaced(measured: [Entry], at: Size) -> Bool {
  any removal in at..measured.size {
    measured[removal].event is :replaced(_) and every seen in at..removal {
      measured[seen].account.total == measured[removal].account.total
    }
  }
}

spec fn is_from_a_working_meter(measured: [Entry], period: Period) -> Bool {
  any at in 1..measured.size {
    (period.from, period.to) == (measured[at - 1].date, measured[at].date)
      and period.units == measured[at].account.total - measured[at - 1].account.total
      and not stood_still_until_replaced(measured, at)
  }
}

spec fn is_allowed_by_findings(measured: [Entry], period: Period) -> Bool {
  any at in 1..measured.size {
    (period.from, period.to) == (measured[at - 1].date, measured[at].date)
      and period.units == measured[at].account.total - measured[at - 1].account.total
      and not (measured[at].is_possible_leak() and measured[at].finding is none | some(:leak))
      and every next in at + 1..measured.size { measured[next].finding is not some(:changed) }
  }
}

// The periods that show a property's ordinary use, from entries that come oldest first. That leaves
// out those that may have leaked, those from before use changed for good, those on both sides of a
// reading that turned out to be too high, and those in which a replaced meter may have been
// failing: the last in which it moved, all after that, and any that ends on the date that it was
// taken out.
pub fn ordinary_periods(measured: [Entry]) -> List<Period> {
  require measured.all(entry => entry.event is not :estimate(_))

  // **Stuck meters.** A replaced meter's period counts only if that meter moved again afterward.
  claim every period in result { is_from_a_working_meter(measured, period) }

  // **Findings.** No real or unsettled leak counts, and nor does a period from before a change.
  claim every period in result { is_allowed_by_findings(measured, period) }

  var periods = List<Period>()

  // Going back in time, these say what became of the meter that was in service.
  var lowest_total = Int.max_value(), removed_on: Date? = none, stopped_at: Int? = none
  for at in reverse 1..measured.size {
    invariant every period in periods { is_from_a_working_meter(measured, period) }
    invariant every period in periods { is_allowed_by_findings(measured, period) }
    invariant every next in at..measured.size { measured[next].finding is not some(:changed) }
    invariant if stood_still_until_replaced(measured, at) {
      stopped_at == measured[at].account.total
    }

    earlier = measured[at - 1]
    later = measured[at]
    total = later.account.total
    if later.event is :replaced(_) {
      lowest_total = total
      removed_on = later.date
      stopped_at = total
    }

    if total != stopped_at { stopped_at = none }  // It moved after this sighting.
    lowest_total = min(lowest_total, total)
    was_too_high = max(earlier.account.total, total) > lowest_total
    is_unreliable = was_too_high or stopped_at is not none or later.date == removed_on
    if later.shows_ordinary_use() and not is_unreliable {
      units = total - earlier.account.total
      periods.push(Period { from: earlier.date, to: later.date, units })
    }

    if later.finding is some(:changed) { break }
  }

  periods.reversed()
}

fn Entry.shows_ordinary_use(self) -> Bool {
  @event is :reading(_, _) and (not @is_possible_leak() or @finding is some(:ordinary | :changed))
}
