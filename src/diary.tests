// Sends years of generated readings, and compares what the server expects, and its verdicts, with a
// plain model of the rules in NOTES.md. The model keeps a diary of each day's use.
import time { Date }
import ./entries { Finding }
import ./samples { day, field, Server }

// ## The tests

// What ends a stretch of days. `found_lower` is a reading that many units below the last.
type Ending = read | recorded | replaced | found_lower(Shortfall)
type Shortfall = Int where 1 <= it <= 5_000

data Stretch {
  days: Int,
  daily: Int,
  was_estimated: Bool = false,
  had_voided_replacement: Bool = false,
  had_undone_reading: Bool = false,
  settles: (Size, Finding)? = none,  // Picks one of the earlier possible leaks.
  ending: Ending,
} where 0 <= days <= 400 and 0 <= daily <= 12

fn Stretch.units(self) -> Int {
  if @ending is :found_lower(shortfall) { -shortfall } else { @days * @daily }
}

// Any more could reach the future, which the server refuses.
type Stretches = List<Stretch> where it.size <= 18

test "what's expected, and each verdict, agree with a diary of every day" (stretches: Stretches) {
  compare_with_diary(stretches)
}

// Generated histories seldom get as far as a third year.
test "the diary agrees over six years of monthly or quarterly readings" {
  days = each(30, 91)
  compare_with_diary(List.filled_by(6 * 365 / days, at => Stretch {
    days,
    daily: 4 + at * at % 7,
    ending: :read,
  }))
}

test "the diary agrees on any dates around the end of February, in each year of the leap cycle" {
  var visits: List<Text> = ["01-15"]
  for visit in ["02-26", "02-27", "02-28", "02-29", "03-01", "03-02"] {
    if each(true, false) { visits.push(visit) }
  }

  last_year = each(2021..=2027)
  var stretches = List<Stretch>(), last = date_at(0)
  for year in 2020..=last_year {
    for date in visits.filter_map(visit => Date.parse("{year}-{visit}")) {
      stretches.push(Stretch {
        days: time.days_between(last, date),
        daily: 5 * stretches.size % 13,
        ending: if year == last_year { :read } else { :recorded },
      })

      last = date
    }
  }

  compare_with_diary(stretches)
}

test "the diary agrees however meters stick, move and are replaced over four months" {
  var stretches = List<Stretch>()
  for month in 0..4 {
    (daily, ending) = each(
      (0, Ending.read),
      (0, Ending.replaced),
      (3 + month, Ending.read),
      (3 + month, Ending.replaced),
      (0, Ending.found_lower(1)),
    )
    stretches.push(Stretch { days: 30, daily, ending })
  }

  compare_with_diary(stretches + [Stretch { days: 30, daily: 2, ending: :read }])
}

test "the diary agrees however two possible leaks are settled, and the first of them again" {
  compare_with_diary([
    Stretch { days: 30, daily: 1, ending: :read },
    Stretch { days: 30, daily: 3, ending: each(Ending.read, Ending.replaced) },
    Stretch { days: 30, daily: 12, settles: (0, each(Finding.all)), ending: :read },
    Stretch {
      days: 30,
      daily: 0,
      settles: (1, each(Finding.all)),
      ending: each(Ending.read, Ending.replaced, Ending.found_lower(1)),
    },
    Stretch { days: 30, daily: 2, settles: (0, each(Finding.all)), ending: :read },
  ])
}

fn compare_with_diary(stretches: [Stretch]) {
  var house = House.new()
  for stretch in stretches { house.go_through(stretch) }
}

// ## The diary, which never sees the server

// The units of each day from 2020-01-01. A day is none if it doesn't shape what's expected.
type DailyUse = List<Int?>

// What the present meter was said to show, and where the days that led up to that begin.
data Sighting { count: Int, first_day: Int }

// A possible leak, and the days that led up to it.
data Leak { entry: Int, first_day: Int, days: Int, finding: Finding? = none }

type Diary {
  daily_use: DailyUse = [],
  count: Int = 500_000,  // What the meter last showed. A new one is set to the same.
  sightings: List<Sighting> = [],
  leaks: List<Leak> = [],
  last_seen: Int = 0,   // Where the latest stretch that had any days began.
  last_moved: Int = 0,  // Where the present meter's last change of digits began, or its service.
}

fn Diary.end_of(self, stretch: Stretch) -> Date { date_at(@daily_use.size + stretch.days) }

// Whether the stretch would end on a date when this meter has been read.
fn Diary.is_already_read(self, stretch: Stretch) -> Bool {
  stretch.days == 0 and not @sightings.is_empty()
}

// `leak_entry` is the number of the entry that ended the stretch, if that was a possible leak.
fn Diary.add(edit self, stretch: Stretch, leak_entry: Int?) {
  first_day = @daily_use.size
  @count += stretch.units()
  @forget_readings_too_high()
  @sightings.push(Sighting { count: @count, first_day })
  if leak_entry is some(entry) { @leaks.push(Leak { entry, first_day, days: stretch.days }) }

  if stretch.days > 0 { @last_seen = first_day }
  if stretch.units() != 0 { @last_moved = first_day }
  daily = if stretch.ending is :read | :recorded { some(stretch.daily) } else { none }
  @daily_use.grow_by(stretch.days, daily)
  if stretch.ending is :replaced { @take_meter_out() }
}

fn Diary.forget_readings_too_high(edit self) {
  count = @count
  too_high = @sightings.first_where(earlier => earlier.count > count) else return
  @forget_from(too_high.first_day)
  @sightings.retain(earlier => earlier.count <= count)
}

// The stretch that ended on this date is left out, and so is all since the meter last moved.
fn Diary.take_meter_out(edit self) {
  @forget_from(min(@last_seen, @last_moved))
  @last_moved = @daily_use.size
  @sightings.clear()
}

fn Diary.forget_from(edit self, first_day: Int) {
  for at in first_day..@daily_use.size { @daily_use[at] = none }
}

// The daily use without the days that the possible leaks rule out, by their latest findings.
fn Diary.after_findings(self) -> DailyUse {
  var daily_use = copy @daily_use
  for leak in @leaks {
    (from, to) = match leak.finding {
      none | some(:leak) => (leak.first_day, leak.first_day + leak.days)
      some(:ordinary) => continue
      some(:changed) => (0, leak.first_day)
    }

    for at in from..to { daily_use[at] = none }
  }

  daily_use
}

fn Diary.expected_in(self, stretch: Stretch) -> Int {
  expected_next(@after_findings(), stretch.days)
}

// The use that's expected in the days after the diary ends. The office's figure is two units a day.
fn expected_next(daily_use: DailyUse, days: Int) -> Int {
  if days == 0 { return 0 }
  years = [1, 2, 3].filter_map(ago => {
    from = years_before(daily_use.size, ago)
    own_days = max(years_before(daily_use.size + days, ago) - from, 1)
    average(daily_use, from, own_days, (own_days + 1) / 2)
  })

  in_order = years.sorted_by(daily => daily)
  daily = match in_order[..] {
    [middle] | [_, middle, _] => middle
    [low, high] => (low + high) / 2.0
    else => average(daily_use, daily_use.size - 365, 365, 28) else 2.0
  }

  (daily * F64(days)).round().to_int() else panic("the model's numbers are small")
}

fn average(daily_use: DailyUse, from: Int, days: Int, min_known: Int) -> F64? {
  var known = List<Int>()
  for at in max(from, 0)..min(from + days, daily_use.size) {
    if daily_use[at] is some(units) { known.push(units) }
  }

  if known.size < min_known { none } else { F64(known.sum()) / F64(known.size) }
}

fn date_at(position: Int) -> Date {
  day("2020-01-01").plus_days(position) else panic("that's too late")
}

// Where the diary has the same calendar date, that many years earlier.
fn years_before(position: Int, years: Int) -> Int {
  date = date_at(position)
  year = date.year - years
  time.days_between(date_at(0), Date.of(year, date.month, date.day) else day("{year}-02-28"))
}

// ## Sending the requests

type House {
  server: Server = Server {},
  diary: Diary = Diary {},
  guesses: List<(Date, Int)> = [],  // Each estimate's date and digits.
}

fn House.new() -> House {
  var house = House {}
  expect house.server.ask("office", "INSTALL P A {date_at(0)} {house.diary.count} 730")
    == "OK entry=1"
  house
}

fn House.go_through(edit self, stretch: Stretch) {
  if stretch.settles is some((pick, finding)) { @settle(pick, finding) }

  // None of these three should change what's expected, so the diary takes no note of them.
  if stretch.had_voided_replacement { @replace_and_void(stretch) }
  if stretch.was_estimated and not @diary.is_already_read(stretch) { @estimate(stretch) }
  if stretch.had_undone_reading and stretch.days > 0 { @read_and_undo(stretch) }

  if @is_refused_as_already_read(stretch) or @is_refused_as_old_digits(stretch) { return }

  reply = match stretch.ending {
    :read => @read_and_check(stretch)
    :recorded => @server.ask("office", "RECORD {@report(stretch)}")
    :replaced => @replace_and_check(stretch)
    :found_lower(_) => @server.ask("office", "RECORD {@report(stretch)} BACKWARDS")
  }

  entry = field(reply, "entry") else panic("the stretch's end got {reply}")
  @diary.add(stretch, if reply.starts_with("POSSIBLE-LEAK") { entry } else { none })
}

// The meter, date and digits that end the stretch.
fn House.report(self, stretch: Stretch) -> Text {
  "A {@diary.end_of(stretch)} {@diary.count + stretch.units()}"
}

fn House.settle(edit self, pick: Size, finding: Finding) {
  if @diary.leaks.is_empty() { return }
  at = pick % @diary.leaks.size
  @diary.leaks[at].finding = finding
  expect @server.ask("office", "SETTLE P {@diary.leaks[at].entry} {finding.name.upper_ascii()}")
    == "OK"
}

fn House.replace_and_void(edit self, stretch: Stretch) {
  reply = @server.ask("office", "REPLACE A {@diary.end_of(stretch)} {@diary.count} B 000")
  id = field(reply, "entry") else panic("the replacement got {reply}")
  expect @server.ask("office", "VOID P {id}") == "OK"
}

fn House.estimate(edit self, stretch: Stretch) {
  date = @diary.end_of(stretch)
  guess = max(@diary.count + 50, (@guesses.last()?.1 else 0) + 1)  // No two are the same.
  @guesses.push((date, guess))
  expect @server.ask("office", "ESTIMATE A {date} {guess}").starts_with("OK")
}

// Sends wrong digits that are usual enough to be accepted, and takes them back.
fn House.read_and_undo(edit self, stretch: Stretch) {
  date = @diary.end_of(stretch)
  reply = @server.ask("ann", "READ A {date} {@diary.count + @diary.expected_in(stretch) + 2}")
  id = field(reply, "entry") else panic("the reading got {reply}")
  expect @server.ask("ann", "UNDO A {id}", today: date) == "OK"
}

// Only a replacement can follow a reading on the same date.
fn House.is_refused_as_already_read(edit self, stretch: Stretch) -> Bool {
  if not @diary.is_already_read(stretch) { return false }
  expect @server.ask("office", "RECORD A {@diary.end_of(stretch)} {@diary.count}")
    == "ERROR already-read"
  stretch.ending is not :replaced
}

// Digits that were estimated that day for the old meter aren't taken for the new one's.
fn House.is_refused_as_old_digits(edit self, stretch: Stretch) -> Bool {
  was_guessed = @guesses.has((@diary.end_of(stretch), @diary.count + stretch.units()))
  if not (stretch.ending is :found_lower(_) and was_guessed) { return false }
  expect @server.ask("office", "RECORD {@report(stretch)} BACKWARDS") == "ERROR meter-replaced"
  true
}

// Sends the reading, stands by it if need be, and returns the reply that saved it.
fn House.read_and_check(edit self, stretch: Stretch) -> Text {
  units = stretch.units()
  expected = @diary.expected_in(stretch)
  var reply = @server.ask("ann", "READ {@report(stretch)}")
  expect reply.starts_with("ACCEPT") == (expected / 2 - 2 <= units <= 2 * expected + 2)

  if reply.starts_with("READ-AGAIN") { reply = @server.ask("ann", "CONFIRM {@report(stretch)}") }
  expect field(reply, "expected") == expected + (field(reply, "carried") else 0)
  expect reply.starts_with("POSSIBLE-LEAK") == (units > 2 * expected + 2)
  reply
}

// Puts in a meter that shows the same count, and returns the reply.
fn House.replace_and_check(edit self, stretch: Stretch) -> Text {
  units = stretch.units()
  count = @diary.count + units
  expected = @diary.expected_in(stretch)
  reply = @server.ask("office", "REPLACE {@report(stretch)} A {count}")
  entry = "entry={@server.state.entries_made}"
  line = @server.ask("office", "HISTORY P").lines()[1]
  if units > 2 * expected + 2 {
    expect reply == "POSSIBLE-LEAK high-use {entry} digits={count} use={units} expected={expected}"
    expect line.ends_with(" old-digits={count} possible-leak={units} by=office")
  } else {
    expect reply == "OK {entry}"
    expect line.ends_with(" old-digits={count} by=office")
  }

  reply
}
