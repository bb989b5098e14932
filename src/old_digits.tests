// Examples of a new meter that keeps the old one's number. same_day.tests generates more.
import ./samples { house_at }

test "the old meter's digits aren't taken for those of a new one with its number" {
  guess = "ESTIMATE A 2026-01-31 1230"
  var server = house_at("1200", then: [guess])
  expect server.ask("ann", "READ A 2026-01-31 1324").starts_with("READ-AGAIN")
  expect server.ask("ann", "CONFIRM A 2026-01-31 1234").starts_with("ACCEPT")
  replacement = "REPLACE A 2026-01-31 1235 A 0000"
  expect server.ask("office", replacement) == "OK entry=4"
  if each(false, true) {
    expect server.ask("office", "ESTIMATE A 2026-01-31 0001") == "OK entry=5"
  }

  for body in [replacement, guess, "RECORD A 2026-01-31 1234", "READ A 2026-01-31 1324"] {
    expect server.ask("office", body) == "ERROR meter-replaced"
  }

  // The new meter can still be read, and replaced in its turn.
  expect server.ask("ann", "READ A 2026-01-31 0001").contains(" use=2 carried=1 ")
  expect server.ask("office", "REPLACE A 2026-01-31 0001 A 0000").starts_with("OK")
  expect server.ask("office", "REPLACE A 2029-01-31 1235 A 0000").starts_with("OK")
}

test "the digits that an old meter was installed with that day are refused until a VOID" {
  var server = house_at("1000", since: "2026-01-31", then: ["REPLACE A 2026-01-31 1001 A 0000"])
  expect server.ask("office", "RECORD A 2026-01-31 1000") == "ERROR meter-replaced"
  expect server.ask("office", "VOID P 2") == "OK"
  expect server.ask("office", "RECORD A 2026-01-31 1000") == "OK entry=3 digits=1000 use=0"
}

test "the digits that a REPLACE put an old meter in with that day are refused" {
  var server =
    house_at("5000", then: ["REPLACE A 2026-01-31 5030 B 1000", "REPLACE B 2026-01-31 1001 B 0000"])
  expect server.ask("office", "RECORD B 2026-01-31 1000") == "ERROR meter-replaced"
}

test "a READ-AGAIN's digits are the old meter's only if it was still open at the REPLACE" {
  var server = house_at("1000")
  for digits in ["1300", "1900"] {
    expect server.ask("ann", "READ A 2026-01-31 {digits}").starts_with("READ-AGAIN high-use ")
  }

  server.send_all(["REPLACE A 2026-01-31 1030 A 0000"])
  expect server.ask("office", "RECORD A 2026-01-31 1900") == "ERROR meter-replaced"
  expect server.ask("office", "RECORD A 2026-01-31 1300")
    == "OK entry=3 digits=1300 use=1330 carried=30"
}

test "a new meter may show the old one's digits, if it was set to them or has its own number" {
  (meter, first) = each(("A", "0001"), ("B", "0000"))
  var server = house_at("0000", then: ["REPLACE A 2026-01-02 0001 {meter} {first}"])
  expect server.ask("ann", "READ {meter} 2026-01-02 0001").starts_with("ACCEPT")
}

test "the old meter's digits aren't suggested for the new one" {
  var server = house_at("9972", then: ["REPLACE A 2026-01-31 0002 A 0000 ROLLOVER"])
  expect server.ask("ann", "READ A 2026-01-31 0020")
    == "READ-AGAIN high-use entered=0020 suggest=0000:wrong-digit"
  expect server.ask("ann", "CONFIRM A 2026-01-31 0000")
    == "ACCEPT corrected entry=3 digits=0000 use=30 carried=30 expected=30"
}

test "high use that only an old meter's digits would explain is still read again" {
  var server = house_at("4972", then: ["REPLACE A 2026-01-31 5002 A 5000"])
  expect server.ask("ann", "READ A 2026-01-31 5012") == "READ-AGAIN high-use entered=5012"
}
