// Sends years of generated readings, and compares what the server expects, and its verdicts, with a
// plain model of the rules in NOTES.md. The model keeps a diary of each day's use.
import time { Date }
import ./entries { Finding }
import ./samples { day, field, Server }

// A day is none if it doesn't shape what's expected.
type Diary = List<Int?>

fn average(diary: Diary, from: Int, days: Int, min_known: Int) -> F64? {
  var known = List<Int>()
  for at in max(from, 0)..min(from + days, diary.size) {
    if diary[at] is some(units) { known.push(units) }
  }

  if known.size < min_known { none } else { F64(known.sum()) / F64(known.size) }
}

fn date_at(position: Int) -> Date {
  day("2020-01-01").plus_days(position) else panic("that's too late")
}

// Where the diary has the same calendar date, that many years earlier.
fn years_before(position: Int, years: Int) -> Int {
  date = date_at(position)
  year = date.year - years
  time.days_between(date_at(0), Date.of(year, date.month, date.day) else day("{year}-02-28"))
}

// The use that's expected in the days after the diary ends. The office's figure is two units a day.
fn expected_next(diary: Diary, days: Int) -> Int {
  if days == 0 { return 0 }
  years = [1, 2, 3].filter_map(ago => {
    from = years_before(diary.size, ago)
    own_days = max(years_before(diary.size + days, ago) - from, 1)
    average(diary, from, own_days, (own_days + 1) / 2)
  })

  in_order = years.sorted_by(daily => daily)
  daily = match in_order[..] {
    [middle] | [_, middle, _] => middle
    [low, high] => (low + high) / 2.0
    else => average(diary, diary.size - 365, 365, 28) else 2.0
  }

  (daily * F64(days)).round().to_int() else panic("the model's numbers are small")
}

// A possible leak, and the days that led up to it.
data Leak { entry: Int, first_day: Int, days: Int, finding: Finding? = none }

// The diary without the days that its possible leaks rule out, by their latest findings.
fn after_findings(take diary: Diary, leaks: [Leak]) -> Diary {
  for leak in leaks {
    (from, to) = match leak.finding {
      none | some(:leak) => (leak.first_day, leak.first_day + leak.days)
      some(:ordinary) => continue
      some(:changed) => (0, leak.first_day)
    }

    for at in from..to { diary[at] = none }
  }

  diary
}

// What ends a stretch of days. `found_lower` is a reading that many units below the last.
type Ending = read | recorded | replaced | found_lower(Shortfall)
type Shortfall = Int where 1 <= it <= 5_000

data Stretch {
  days: Int,
  daily: Int,
  was_estimated: Bool = false,
  had_voided_replacement: Bool = false,
  had_undone_reading: Bool = false,
  settles: (Size, Finding)? = none,  // Picks one of the earlier possible leaks.
  ending: Ending,
} where 0 <= days <= 400 and 0 <= daily <= 12

fn Stretch.units(self) -> Int {
  if @ending is :found_lower(shortfall) { -shortfall } else { @days * @daily }
}

// Any more could reach the future, which the server refuses.
type Stretches = List<Stretch> where it.size <= 18

test "what's expected, and each verdict, agree with a diary of every day" (stretches: Stretches) {
  compare_with_diary(stretches)
}

// Generated histories seldom get as far as a third year.
test "the diary agrees over six years of monthly or quarterly readings" {
  days = each(30, 91)
  compare_with_diary(List.filled_by(6 * 365 / days, at => Stretch {
    days,
    daily: 4 + at * at % 7,
    ending: :read,
  }))
}

test "the diary agrees on any dates around the end of February, in each year of the leap cycle" {
  var visits: List<Text> = ["01-15"]
  for visit in ["02-26", "02-27", "02-28", "02-29", "03-01", "03-02"] {
    if each(true, false) { visits.push(visit) }
  }

  last_year = each(2021..=2027)
  var stretches = List<Stretch>(), last = date_at(0)
  for year in 2020..=last_year {
    for date in visits.filter_map(visit => Date.parse("{year}-{visit}")) {
      stretches.push(Stretch {
        days: time.days_between(last, date),
        daily: 5 * stretches.size % 13,
        ending: if year == last_year { :read } else { :recorded },
      })

      last = date
    }
  }

  compare_with_diary(stretches)
}

test "the diary agrees however meters stick, move and are replaced over four months" {
  var stretches = List<Stretch>()
  for month in 0..4 {
    (daily, ending) = each(
      (0, Ending.read),
      (0, Ending.replaced),
      (3 + month, Ending.read),
      (3 + month, Ending.replaced),
      (0, Ending.found_lower(1)),
    )
    stretches.push(Stretch { days: 30, daily, ending })
  }

  compare_with_diary(stretches + [Stretch { days: 30, daily: 2, ending: :read }])
}

test "the diary agrees however two possible leaks are settled, and the first of them again" {
  compare_with_diary([
    Stretch { days: 30, daily: 1, ending: :read },
    Stretch { days: 30, daily: 3, ending: each(Ending.read, Ending.replaced) },
    Stretch { days: 30, daily: 12, settles: (0, each(Finding.all)), ending: :read },
    Stretch {
      days: 30,
      daily: 0,
      settles: (1, each(Finding.all)),
      ending: each(Ending.read, Ending.replaced, Ending.found_lower(1)),
    },
    Stretch { days: 30, daily: 2, settles: (0, each(Finding.all)), ending: :read },
  ])
}

// What the present meter was said to show, and where the days that led up to that begin.
data Sighting { count: Int, first_day: Int }

fn compare_with_diary(stretches: [Stretch]) {
  var server = Server {}, diary: Diary = [], sightings = List<Sighting>()
  var count = 500_000, guesses = List<(Date, Int)>(), last_seen = 0, leaks = List<Leak>()
  var last_moved = 0  // Where the present meter's last change of digits began, or else its service.
  expect server.ask("office", "INSTALL elm M1 2020-01-01 {count} 730") == "OK entry=1"
  for stretch in stretches {
    date = date_at(diary.size + stretch.days)

    if stretch.settles is some((pick, finding)) and not leaks.is_empty() {
      edit leak = leaks[pick % leaks.size]
      leak.finding = finding
      expect server.ask("office", "SETTLE elm {leak.entry} {finding.name.upper_ascii()}") == "OK"
    }

    if stretch.had_voided_replacement {
      mistake = server.ask("office", "REPLACE M1 {date} {count} M2 000")
      id = field(mistake, "entry") else panic("the replacement got {mistake}")
      expect server.ask("office", "VOID elm {id}") == "OK"
    }

    // Only a replacement can follow a reading on the same date.
    if stretch.days == 0 and not sightings.is_empty() {
      expect server.ask("office", "RECORD M1 {date} {count}") == "ERROR already-read"
      if stretch.ending is not :replaced { continue }
    } else if stretch.was_estimated {
      guess = max(count + 50, (guesses.last()?.1 else 0) + 1)  // No two are the same.
      guesses.push((date, guess))
      expect server.ask("office", "ESTIMATE M1 {date} {guess}").starts_with("OK")
    }

    if stretch.had_undone_reading and stretch.days > 0 {
      usual_slip = count + expected_next(after_findings(diary, leaks), stretch.days) + 2
      read_and_undo(edit server, date, usual_slip)
    }

    units = stretch.units()
    report = "M1 {date} {count + units}"

    // Digits that were estimated today for the old meter aren't taken for the new one's.
    if units < 0 and guesses.has((date, count + units)) {
      expect server.ask("office", "RECORD {report} BACKWARDS") == "ERROR meter-replaced"
      continue
    }

    count += units
    expected = expected_next(after_findings(diary, leaks), stretch.days)
    reply = match stretch.ending {
      :read => read_and_check(edit server, report, units, expected)
      :recorded => server.ask("office", "RECORD {report}")
      :replaced => replace_and_check(edit server, date, count, units, expected)
      :found_lower(_) => server.ask("office", "RECORD {report} BACKWARDS")
    }

    expect reply.contains(" entry=")
    if sightings.first_where(earlier => earlier.count > count) is some(too_high) {
      forget(edit diary, too_high.first_day)
    }

    sightings.retain(earlier => earlier.count <= count)
    sightings.push(Sighting { count, first_day: diary.size })

    if reply.starts_with("POSSIBLE-LEAK") {
      leaks.push(Leak {
        entry: server.state.entries_made,
        first_day: diary.size,
        days: stretch.days,
      })
    }

    if stretch.days > 0 { last_seen = diary.size }
    if units != 0 { last_moved = diary.size }
    diary.grow_by(
      stretch.days,
      if stretch.ending is :read | :recorded { stretch.daily } else { none },
    )
    if stretch.ending is :replaced {
      forget(edit diary, min(last_seen, last_moved))
      last_moved = diary.size
      sightings.clear()
    }
  }
}

fn forget(edit diary: Diary, from: Int) {
  for at in from..diary.size { diary[at] = none }
}

// Sends the reading, stands by it if need be, and returns the reply that saved it.
fn read_and_check(edit server: Server, report: Str, units: Int, expected: Int) -> Text {
  var reply = server.ask("ann", "READ {report}")
  expect reply.starts_with("ACCEPT") == (expected / 2 - 2 <= units <= 2 * expected + 2)

  if reply.starts_with("READ-AGAIN") { reply = server.ask("ann", "CONFIRM {report}") }
  expect field(reply, "expected") == expected + (field(reply, "carried") else 0)
  expect reply.starts_with("POSSIBLE-LEAK") == (units > 2 * expected + 2)
  reply
}

// Sends digits that are accepted, and takes them back. The diary takes no note of it.
fn read_and_undo(edit server: Server, date: Date, count: Int) {
  reply = server.ask("ann", "READ M1 {date} {count}")
  id = field(reply, "entry") else panic("the reading got {reply}")
  expect server.ask("ann", "UNDO M1 {id}", today: date) == "OK"
}

// Puts in a meter that shows the same count, and returns the reply.
fn replace_and_check(
  edit server: Server,
  date: Date,
  count: Int,
  units: Int,
  expected: Int,
) -> Text {
  reply = server.ask("office", "REPLACE M1 {date} {count} M1 {count}")
  entry = "entry={server.state.entries_made}"
  line = server.ask("office", "HISTORY elm").lines()[1]
  if units > 2 * expected + 2 {
    expect reply == "POSSIBLE-LEAK high-use {entry} digits={count} use={units} expected={expected}"
    expect line.ends_with(" old-digits={count} possible-leak={units} by=office")
  } else {
    expect reply == "OK {entry}"
    expect line.ends_with(" old-digits={count} by=office")
  }

  reply
}
