// Examples of the use that the server expects, and of which periods shape it.
import ./samples { day, house_at }

// ## Seasons

test "use that's usual in summer is a possible leak in winter" {
  var server = house_at("1000", since: "2020-01-01", then: [
    "RECORD A 2020-06-01 1152",
    "ESTIMATE A 2020-07-01 1160",
    "RECORD A 2020-09-01 1704",
    "RECORD A 2021-06-01 1977",
  ])
  expect server.ask("ann", "READ A 2021-07-01 2165")
    == "ACCEPT usual entry=6 digits=2165 use=188 expected=180"
  expect server.ask("office", "RECORD A 2021-11-01 2600") == "OK entry=7 digits=2600 use=435"
  expect server.ask("ann", "READ A 2021-12-01 2788")
    == "POSSIBLE-LEAK high-use entry=8 digits=2788 use=188 expected=30"
}

test "after a leap day, May is still compared with May" {
  var server = house_at("00000", since: "2023-05-01", then: [
    "RECORD A 2023-06-01 00010",
    "RECORD A 2023-07-01 00910",
    "RECORD A 2024-05-01 01400",
  ])
  suggestions = "suggest=01407:swapped suggest=01410:wrong-digit suggest=01420:wrong-digit"
  expect server.ask("ann", "READ A 2024-06-01 01470")
    == "READ-AGAIN high-use entered=01470 {suggestions}"
  expect server.ask("ann", "READ A 2024-06-01 01410")
    == "ACCEPT usual entry=5 digits=01410 use=10 expected=10"
}

test "a February of 29 days, and its last days, go by the daily use of one that had 28" {
  var server = house_at("00000", since: "2023-02-01", then: [
    "RECORD A 2023-03-01 00280",
    "RECORD A 2023-04-01 03380",
    "RECORD A 2024-02-01 04000",
  ])
  expect server.ask("ann", "READ A 2024-03-01 04290")
    == "ACCEPT usual entry=5 digits=04290 use=290 expected=290"
  expect server.ask("office", "VOID P 5") == "OK"
  expect server.ask("office", "RECORD A 2024-02-28 04270").starts_with("OK")
  expect server.ask("ann", "READ A 2024-02-29 04280")
    == "ACCEPT usual entry=7 digits=04280 use=10 expected=10"
  expect server.ask("ann", "READ A 2024-03-01 04290")
    == "ACCEPT usual entry=8 digits=04290 use=10 expected=10"
}

// ## Possible leaks and findings

test "a possible leak is saved, but doesn't become what's expected" {
  var server = house_at("1200")
  expect server.ask("ann", "READ A 2026-01-31 1388")
    == "POSSIBLE-LEAK high-use entry=2 digits=1388 use=188 expected=30"
  expect server.ask("ann", "READ A 2026-03-02 1577")
    == "POSSIBLE-LEAK high-use entry=3 digits=1577 use=189 expected=30"
}

test "CHANGED leaves out the earlier periods, until another finding replaces it" {
  var server = house_at("1000", then: [
    "RECORD A 2026-01-31 1030",
    "READ A 2026-03-02 1218",
    "SETTLE P 3 CHANGED",
  ])
  expect server.ask("ann", "READ A 2026-04-01 1406")
    == "ACCEPT usual entry=4 digits=1406 use=188 expected=188"
  server.send_all(["VOID P 4", "SETTLE P 3 ORDINARY"])
  expect server.ask("ann", "READ A 2026-04-01 1406")
    == "ACCEPT usual entry=5 digits=1406 use=188 expected=109"
}

test "a new family that uses four times the water raises one possible leak" {
  var server = house_at("1000"), count = 1000
  server.send_all(["INSTALL Q B 2020-01-01 {count} 365"])
  for quarter in 1..=26 {
    count += if quarter <= 12 { 91 } else { 364 }
    date = day("2020-01-01").plus_days(91 * quarter) else panic("that's too late")
    report = "B {date} {count}"
    reply = server.ask("ann", "READ {report}")
    expect reply.starts_with("ACCEPT usual ") == (quarter != 13)
    if reply.starts_with("READ-AGAIN") { server.send_all(["CONFIRM {report}"]) }
    if quarter == 13 { server.send_all(["SETTLE Q 15 CHANGED"]) }
  }
}

test "CHANGED mends what a stuck meter that moved a little left behind" {
  var server = house_at("1000", then: [
    "RECORD A 2026-04-01 1000",
    "REPLACE A 2026-05-01 1001 B 0000",
    "READ B 2026-05-31 0030",
    "CONFIRM B 2026-05-31 0030",
    "SETTLE P 4 CHANGED",
  ])
  expect server.ask("ann", "READ B 2026-06-30 0060")
    == "ACCEPT usual entry=5 digits=0060 use=30 expected=30"
}

test "a settled replacement's own period stays out, but CHANGED drops those before it" {
  (finding, units) = each(("LEAK", 60), ("ORDINARY", 60), ("CHANGED", 30))
  var server = house_at("1000", then: ["RECORD A 2026-01-31 1060"])
  expect server.ask("office", "REPLACE A 2026-03-02 1400 B 0000").starts_with("POSSIBLE-LEAK")
  server.send_all(["SETTLE P 3 {finding}"])
  expect server.ask("ann", "READ B 2026-04-01 0045")
    == "ACCEPT usual entry=4 digits=0045 use=385 carried=340 expected={340 + units}"
}

// ## Readings that were too high

test "a reading that was too high is given back, and doesn't shape what's expected" {
  var server = house_at("1200")
  expect server.ask("ann", "READ A 2026-01-31 1260").starts_with("ACCEPT")
  expect server.ask("ann", "READ A 2026-03-02 1255").starts_with("READ-AGAIN below-last-reading")
  expect server.ask("ann", "CONFIRM A 2026-03-02 1255 BACKWARDS")
    == "ACCEPT backwards entry=3 digits=1255 use=-5 expected=60"
  expect server.ask("ann", "READ A 2026-04-01 1280")
    == "ACCEPT usual entry=4 digits=1280 use=25 expected=30"
}

test "two readings in a row that were too high don't shape what's expected" {
  var server = house_at("1200", then: [
    "RECORD A 2026-01-31 1330",
    "RECORD A 2026-03-02 1360",
    "RECORD A 2026-04-01 1290 BACKWARDS",
  ])
  expect server.ask("ann", "READ A 2026-05-01 1478")
    == "POSSIBLE-LEAK high-use entry=5 digits=1478 use=188 expected=30"
}

test "a BACKWARDS leaves out the same periods wherever zero lies" {
  first = each(9_800..10_000)
  var server = house_at("{first}"), last = first
  for (date, units) in [("01-31", 60), ("03-02", 70), ("04-01", 30), ("05-01", -40)] {
    next = (last + units).floor_mod(10_000)
    word = if units < 0 { "BACKWARDS" } else if next < last { "ROLLOVER" } else { "" }
    expect server.ask("office", "RECORD A 2026-{date} {next.zero_pad(4)} {word}")
      .ends_with(" use={units}")
    last = next
  }

  expect server.ask("ann", "READ A 2026-05-31 {((last + 50) % 10_000).zero_pad(4)}")
    .ends_with(" use=50 expected=60")
}

// ## Replaced meters

test "a stuck meter doesn't make its successor's ordinary use look like a leak" {
  var server = house_at("1200", then: ["REPLACE A 2026-03-02 1200 B 0000"])
  expect server.ask("ann", "READ B 2026-04-01 0030")
    == "ACCEPT usual entry=3 digits=0030 use=30 expected=30"
}

test "a stuck meter's lack of use is left out if it was read on the day that it was replaced" {
  var server =
    house_at("1200", then: ["RECORD A 2026-03-02 1200", "REPLACE A 2026-03-02 1200 B 0000"])
  expect server.ask("ann", "READ B 2026-04-01 0030")
    == "ACCEPT usual entry=4 digits=0030 use=30 expected=30"
}

test "a stuck meter's lack of use is left out if a reader confirmed it days before the REPLACE" {
  var server = house_at("1000")
  expect server.ask("ann", "READ A 2026-01-31 1000").starts_with("READ-AGAIN low-use")
  expect server.ask("ann", "CONFIRM A 2026-01-31 1000").starts_with("ACCEPT confirmed")
  expect server.ask("office", "REPLACE A 2026-02-10 1000 B 0000") == "OK entry=3"
  expect server.ask("ann", "READ B 2026-03-12 0033")
    == "ACCEPT usual entry=4 digits=0033 use=33 expected=30"
  expect server.ask("ann", "READ B 2026-04-11 0066")
    == "ACCEPT usual entry=5 digits=0066 use=33 expected=33"
}

test "the period in which a replaced meter stuck is left out, and those before it count" {
  var server = house_at("1000", then: [
    "RECORD A 2026-01-31 1060",
    "RECORD A 2026-03-02 1065",
    "RECORD A 2026-04-01 1065",
    "REPLACE A 2026-04-11 1065 B 0000",
  ])
  expect server.ask("ann", "READ B 2026-05-11 0060")
    == "ACCEPT usual entry=6 digits=0060 use=60 expected=60"
}

test "an empty house counts if its meter moved again before it was replaced, but not by estimate" {
  (last_digits, fields) = each(
    ("1001", "use=1 carried=1 estimated=5 expected=1"),
    ("1000", "use=0 estimated=5 expected=2"),
  )
  var server = house_at("1000", then: [
    "RECORD A 2026-01-31 1000",
    "ESTIMATE A 2026-02-05 1005",
    "REPLACE A 2026-02-10 {last_digits} B 0000",
  ])
  expect server.ask("ann", "READ B 2026-02-12 0000")
    == "ACCEPT overestimated entry=5 digits=0000 {fields}"
}

test "a meter's lack of use counts again if its replacement is voided" {
  var server = house_at("1000", then: [
    "RECORD A 2026-01-31 1000",
    "REPLACE A 2026-02-10 1000 B 0000",
    "VOID P 3",
  ])
  expect server.ask("ann", "READ A 2026-03-02 1000")
    == "ACCEPT usual entry=4 digits=1000 use=0 expected=0"
}
