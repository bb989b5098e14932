// How much water a property would be expected to use between two dates.
import time { Date }

const days_in_year = 365
const days_in_400_years = 146_097
const years_compared = 3

// Less history than this says little about a property's habits.
const min_recent_days = 28

// A period that ended longer ago than this has no bearing on what's expected. Any of those
// years may have had a leap day.
pub const days_remembered = years_compared * (days_in_year + 1)

// Dials show whole units, so each end of a period can be nearly one out.
const spare_units = 2

pub type Expected = Int where it >= 0

// The use that was measured between two sightings of the dials.
pub data Period { from: Date, to: Date, units: Int }

// What's known about a stretch of days, which the periods may cover only in part.
data Sample { days: Int = 0, units: F64 = 0.0 }

// Takes each period's use to be spread evenly over its days.
fn sample(periods: [Period], first_day: Int, end_day: Int) -> Sample {
  var known = Sample {}
  for period in periods {
    overlap = min(end_day, period.to.day_number()) - max(first_day, period.from.day_number())
    if overlap <= 0 { continue }
    known.days += overlap
    known.units += F64(period.units) * F64(overlap) / F64(time.days_between(period.from, period.to))
  }

  known
}

fn Sample.daily_use(self, min_days: Int) -> F64? {
  require min_days > 0

  if @days >= min_days { @units / F64(@days) } else { none }
}

fn median(values: [F64]) -> F64? {
  if values.is_empty() { return none }
  sorted = values.sorted_by(value => value)
  (sorted[(sorted.size - 1) / 2] + sorted[sorted.size / 2]) / 2.0
}

// The number of the day that had this date in an earlier year, where 28 February stands for a
// missing 29th.
fn day_in_earlier_year(date: Date, years_ago: Int) -> Int {
  require 1 <= years_ago <= years_compared

  if date.plus_months(-12 * years_ago) is some(earlier) { return earlier.day_number() }

  // No Date comes before the year 0, but the calendar repeats every 400 years.
  later = date.plus_months(12 * (400 - years_ago)) else panic("that's before the year 400")
  later.day_number() - days_in_400_years
}

// Goes by the same dates in earlier years. Failing that it goes by the past year as a whole, and
// failing that by `yearly_use`.
pub fn expected_use(periods: [Period], yearly_use: Size, from: Date, to: Date) -> Expected {
  require from <= to

  days = time.days_between(from, to)
  if days == 0 { return 0 }

  var same_season = List<F64>()
  for years_ago in 1..=years_compared {
    start = day_in_earlier_year(from, years_ago)
    end = max(day_in_earlier_year(to, years_ago), start + 1)  // 28 to 29 February is still a day.
    if sample(periods, start, end).daily_use((end - start).ceil_div(2)) is some(daily) {
      same_season.push(daily)
    }
  }

  first_day = from.day_number()
  past_year = sample(periods, first_day - days_in_year, first_day).daily_use(min_recent_days)
  daily = median(same_season) else past_year else (F64(yearly_use) / F64(days_in_year))
  (daily * F64(days)).round().to_int() else panic("twelve dials a day for 10,000 years fit an Int")
}

pub type Level = low | usual | high | extreme

pub fn level(units: Int, expected: Expected) -> Level {
  claim (result is :usual) == (units >= 0 and expected / 2 - 2 <= units <= 2 * expected + 2)
  claim (result is :high) == (2 * expected + 2 < units <= 10 * expected + 20)
  claim (result is :extreme) == (units > 10 * expected + 20)

  if units < 0 or units < expected / 2 - spare_units { return :low }
  if units <= 2 * i128(expected) + spare_units { return :usual }
  if units <= 10 * (i128(expected) + spare_units) { :high } else { :extreme }
}

pub fn is_above_usual(units: Int, expected: Expected) -> Bool {
  level(units, expected) is :high | :extreme
}
