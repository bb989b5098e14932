// Chooses the periods of a history that shape what's expected, with a function for each rule.
//
// `measured` is a property's entries, oldest first, without its estimates. Each but the first ends
// a period, which goes by that entry's position.
import time { Date }
import ./entries { Entry }
import ./seasons { Period }

// The periods that show a property's ordinary use.
pub fn ordinary_periods(measured: [Entry]) -> List<Period> {
  require measured.all(entry => entry.event is not :estimate(_))

  // **Stuck meters.** A replaced meter's period counts only if that meter moved again afterward.
  claim every period in result { is_from_a_working_meter(measured, period) }

  // **Findings.** No real or unsettled leak counts, and nor does a period from before a change.
  claim every period in result { is_allowed_by_findings(measured, period) }

  was_too_high = mark_readings_too_high(measured)
  ends_on_a_removal = mark_removal_dates(measured)
  may_have_stuck = mark_stuck_meters(measured)

  var periods = List<Period>()
  for at in first_since_use_changed(measured)..measured.size {
    earlier = measured[at - 1]
    later = measured[at]
    if not shows_ordinary_use(later) { continue }
    if was_too_high[at] or ends_on_a_removal[at] or may_have_stuck[at] { continue }

    units = later.account.total - earlier.account.total
    periods.push(Period { from: earlier.date, to: later.date, units })
  }

  periods
}

// ## The rules

// A period has to end with a reading. If that's a possible leak, the office has to have found that
// it wasn't one.
fn shows_ordinary_use(entry: Entry) -> Bool {
  entry.event is :reading(_, _)
    and (not entry.is_possible_leak() or entry.finding is some(:ordinary | :changed))
}

// The periods before one that's settled as CHANGED are left out.
fn first_since_use_changed(measured: [Entry]) -> Size {
  max(measured.find_last_where(entry => entry.finding is some(:changed)) else 1, 1)
}

// A reading was too high if the same meter was later seen to stand lower. The periods on both sides
// of it are left out.
fn mark_readings_too_high(measured: [Entry]) -> List<Bool> {
  var marks = List.filled(measured.size, false)
  var lowest_total = Int.max_value()  // The lowest that this meter was seen at, from here on.
  for at in reverse 1..measured.size {
    total = measured[at].account.total
    lowest_total = if measured[at].event is :replaced(_) { total } else { min(lowest_total, total) }
    marks[at] = max(measured[at - 1].account.total, total) > lowest_total
  }

  marks
}

// A period that ends on the date that a meter was taken out is left out.
fn mark_removal_dates(measured: [Entry]) -> List<Bool> {
  var marks = List.filled(measured.size, false)
  var removed_on: Date? = none  // The date of the next replacement.
  for at in reverse 1..measured.size {
    if measured[at].event is :replaced(_) { removed_on = measured[at].date }
    marks[at] = measured[at].date == removed_on
  }

  marks
}

// A replaced meter may have stuck during the last period in which it moved. That one is left out,
// and so are its later ones.
fn mark_stuck_meters(measured: [Entry]) -> List<Bool> {
  claim result.size == measured.size
  claim every at in 1..measured.size {
    if stood_still_until_replaced(measured, at) { result[at] }
  }

  var marks = List.filled(measured.size, false)
  var stopped_at: Int? = none  // The total at the next replacement, unless it moved before that.
  for at in reverse 1..measured.size {
    invariant if stood_still_until_replaced(measured, at) {
      stopped_at == measured[at].account.total
    }

    total = measured[at].account.total
    if measured[at].event is :replaced(_) { stopped_at = total }
    if total != stopped_at { stopped_at = none }
    marks[at] = stopped_at is not none
  }

  marks
}

// ## What the claims mean

spec fn ends_at(measured: [Entry], at: Size, period: Period) -> Bool {
  1 <= at < measured.size
    and (period.from, period.to) == (measured[at - 1].date, measured[at].date)
    and period.units == measured[at].account.total - measured[at - 1].account.total
}

spec fn is_from_a_working_meter(measured: [Entry], period: Period) -> Bool {
  any at in 1..measured.size {
    ends_at(measured, at, period) and not stood_still_until_replaced(measured, at)
  }
}

// Whether the meter that was seen at this entry measured nothing more before it was taken out.
spec fn stood_still_until_replaced(measured: [Entry], at: Size) -> Bool {
  any removal in at..measured.size {
    measured[removal].event is :replaced(_) and every seen in at..removal {
      measured[seen].account.total == measured[removal].account.total
    }
  }
}

spec fn is_allowed_by_findings(measured: [Entry], period: Period) -> Bool {
  any at in 1..measured.size {
    ends_at(measured, at, period)
      and not (measured[at].is_possible_leak() and measured[at].finding is none | some(:leak))
      and every next in at + 1..measured.size { measured[next].finding is not some(:changed) }
  }
}
