// How much water a property would be expected to use between two dates.
import time { Date }

const days_in_year = 365
const years_compared = 3

// Less history than this says little about a property's habits.
const min_recent_days = 28

// A period that ended longer ago than this has no bearing on what's expected.
pub const days_remembered = years_compared * days_in_year

// Dials show whole units, so each end of a period can be nearly one out.
const spare_units = 2

pub type Expected = Int where it >= 0

// The use that was measured between two sightings of the dials.
pub data Period { from: Date, to: Date, units: Int }

// What's known about a stretch of days, which the periods may cover only in part.
data Sample { days: Int = 0, units: F64 = 0.0 }

// Takes each period's use to be spread evenly over its days.
fn sample(periods: [Period], first_day: Int, end_day: Int) -> Sample {
  var known = Sample {}
  for period in periods {
    overlap = min(end_day, period.to.day_number()) - max(first_day, period.from.day_number())
    if overlap <= 0 { continue }
    known.days += overlap
    known.units += F64(period.units) * F64(overlap) / F64(time.days_between(period.from, period.to))
  }

  known
}

fn Sample.daily_use(self, min_days: Int) -> F64? {
  require min_days > 0

  if @days >= min_days { @units / F64(@days) } else { none }
}

fn median(values: [F64]) -> F64? {
  if values.is_empty() { return none }
  sorted = values.sorted_by(value => value)
  (sorted[(sorted.size - 1) / 2] + sorted[sorted.size / 2]) / 2.0
}

// Goes by the same days in earlier years. Failing that it goes by the past year as a whole, and
// failing that by `yearly_use`.
pub fn expected_use(periods: [Period], yearly_use: Size, from: Date, to: Date) -> Expected {
  require from <= to

  days = time.days_between(from, to)
  if days == 0 { return 0 }

  first_day = from.day_number()
  var same_season = List<F64>()
  for years_ago in 1..=years_compared {
    start = first_day - years_ago * days_in_year
    if sample(periods, start, start + days).daily_use(days.ceil_div(2)) is some(daily) {
      same_season.push(daily)
    }
  }

  past_year = sample(periods, first_day - days_in_year, first_day).daily_use(min_recent_days)
  daily = median(same_season) else past_year else (F64(yearly_use) / F64(days_in_year))
  (daily * F64(days)).round().to_int() else panic("twelve dials a day for 10,000 years fit an Int")
}

pub type Level = low | usual | high | extreme

pub fn level(units: Int, expected: Expected) -> Level {
  claim (result is :usual) == (units >= 0 and expected / 2 - 2 <= units <= 2 * expected + 2)
  claim (result is :high) == (2 * expected + 2 < units <= 10 * expected + 20)
  claim (result is :extreme) == (units > 10 * expected + 20)

  if units < 0 or units < expected / 2 - spare_units { return :low }
  if units <= 2 * i128(expected) + spare_units { return :usual }
  if units <= 10 * (i128(expected) + spare_units) { :high } else { :extreme }
}

pub fn is_above_usual(units: Int, expected: Expected) -> Bool {
  level(units, expected) is :high | :extreme
}
