// Chooses the periods of a history that shape what's expected.
import time { Date }
import ./entries { Entry }
import ./seasons { Period }

// Whether the meter that was seen at this entry measured nothing more before it was taken out.
spec fn stood_still_until_replaced(measured: [Entry], at: Size) -> Bool {
  any removal in at..measured.size {
    measured[removal].event is :replaced(_) and every seen in at..removal {
      measured[seen].account.total == measured[removal].account.total
    }
  }
}

spec fn is_from_a_working_meter(measured: [Entry], period: Period) -> Bool {
  any at in 1..measured.size {
    (period.from, period.to) == (measured[at - 1].date, measured[at].date)
      and period.units == measured[at].account.total - measured[at - 1].account.total
      and not stood_still_until_replaced(measured, at)
  }
}

spec fn is_allowed_by_findings(measured: [Entry], period: Period) -> Bool {
  any at in 1..measured.size {
    (period.from, period.to) == (measured[at - 1].date, measured[at].date)
      and period.units == measured[at].account.total - measured[at - 1].account.total
      and not (measured[at].is_possible_leak() and measured[at].finding is none | some(:leak))
      and every next in at + 1..measured.size { measured[next].finding is not some(:changed) }
  }
}

// The periods that show a property's ordinary use, from entries that come oldest first. That leaves
// out those that may have leaked, those from before use changed for good, those on both sides of a
// reading that turned out to be too high, and those in which a replaced meter may have been
// failing: the last in which it moved, all after that, and any that ends on the date that it was
// taken out.
pub fn ordinary_periods(measured: [Entry]) -> List<Period> {
  require measured.all(entry => entry.event is not :estimate(_))

  // **Stuck meters.** A replaced meter's period counts only if that meter moved again afterward.
  claim every period in result { is_from_a_working_meter(measured, period) }

  // **Findings.** No real or unsettled leak counts, and nor does a period from before a change.
  claim every period in result { is_allowed_by_findings(measured, period) }

  var periods = List<Period>()

  // Going back in time, these say what became of the meter that was in service.
  var lowest_total = Int.max_value(), removed_on: Date? = none, stopped_at: Int? = none
  for at in reverse 1..measured.size {
    invariant every period in periods { is_from_a_working_meter(measured, period) }
    invariant every period in periods { is_allowed_by_findings(measured, period) }
    invariant every next in at..measured.size { measured[next].finding is not some(:changed) }
    invariant if stood_still_until_replaced(measured, at) {
      stopped_at == measured[at].account.total
    }

    earlier = measured[at - 1]
    later = measured[at]
    total = later.account.total
    if later.event is :replaced(_) {
      lowest_total = total
      removed_on = later.date
      stopped_at = total
    }

    if total != stopped_at { stopped_at = none }  // It moved after this sighting.
    lowest_total = min(lowest_total, total)
    was_too_high = max(earlier.account.total, total) > lowest_total
    is_unreliable = was_too_high or stopped_at is not none or later.date == removed_on
    if shows_ordinary_use(later) and not is_unreliable {
      units = total - earlier.account.total
      periods.push(Period { from: earlier.date, to: later.date, units })
    }

    if later.finding is some(:changed) { break }
  }

  periods.reversed()
}

fn shows_ordinary_use(entry: Entry) -> Bool {
  entry.event is :reading(_, _)
    and (not entry.is_possible_leak() or entry.finding is some(:ordinary | :changed))
}
