import ./samples { house_at, told_to_read_again, Server }

// ## READ

test "a usual reading is saved, and the next is measured from it" {
  var server = house_at("9950")
  expect server.ask("ann", "READ A 2026-01-31 9990")
    == "ACCEPT usual entry=2 digits=9990 use=40 expected=30"
  expect server.ask("ann", "READ A 2026-03-02 0025")
    == "ACCEPT rollover entry=3 digits=0025 use=35 expected=40"
}

test "a reading that has to be read again isn't saved" {
  var server = house_at("1200")
  expect server.ask("ann", "READ A 2026-01-31 1324")
    == "READ-AGAIN high-use entered=1324 suggest=1234:swapped suggest=1224:misread"
  expect server.ask("ann", "READ A 2026-01-31 1235")
    == "ACCEPT usual entry=2 digits=1235 use=35 expected=30"
}

test "a dropped or an extra digit is read again, and can't be confirmed" {
  var server = house_at("1200")
  digits = each("123", "01230")
  expect server.ask("ann", "READ A 2026-01-31 {digits}")
    == "READ-AGAIN wrong-length entered={digits} dials=4"
  expect server.ask("ann", "CONFIRM A 2026-01-31 {digits}") == "ERROR nothing-to-confirm"
  expect server.ask("office", "RECORD A 2026-01-31 {digits}") == "ERROR wrong-length"
}

test "a reading needs a known meter, and a date that can come next" {
  var server = house_at("1200")
  expect server.ask("ann", "READ X 2026-01-31 1230") == "ERROR unknown-meter"
  expect server.ask("ann", "READ A 2025-12-31 1230") == "ERROR old-date"
  expect server.ask("ann", "READ A {each("2040-01-03", "9999-12-31")} 8500") == "ERROR future-date"
  expect server.ask("ann", "READ A 2040-01-02 8500").starts_with("ACCEPT")
  expect server.ask("bob", "READ A 2040-01-02 8501") == "ERROR already-read"
}

// ## CONFIRM

test "a suggestion is saved once the reader confirms it" {
  var server = told_to_read_again("1200", "1324")
  expect server.ask("ann", "CONFIRM A 2026-01-31 1224")
    == "ACCEPT corrected entry=2 digits=1224 use=24 expected=30"
  expect server.ask("ann", "CONFIRM A 2026-01-31 1234") == "ERROR nothing-to-confirm"
}

test "a suggestion may be on the far side of a rollover" {
  var server = told_to_read_again("9980", "0100")
  expect server.ask("ann", "CONFIRM A 2026-01-31 0010")
    == "ACCEPT corrected entry=2 digits=0010 use=30 expected=30"
}

test "a reader may stand by the entered digits" {
  (digits, reply) = each(
    ("1324", "POSSIBLE-LEAK high-use entry=2 digits=1324 use=124 expected=30"),
    ("1200", "ACCEPT confirmed entry=2 digits=1200 use=0 expected=30"),
  )
  var server = told_to_read_again("1200", digits)
  expect server.ask("ann", "READ A 2026-01-31 {digits}").starts_with("READ-AGAIN")
  expect server.ask("ann", "CONFIRM A 2026-01-31 {digits}") == reply
}

test "a confirmation has to answer the latest READ-AGAIN" {
  var server = told_to_read_again("1200", "1324")
  expect server.ask(each("bob", "office"), "CONFIRM A 2026-01-31 1234")
    == "ERROR nothing-to-confirm"
  expect server.ask("ann", "CONFIRM A 2026-02-01 1234") == "ERROR nothing-to-confirm"
  expect server.ask("ann", "CONFIRM A 2026-01-31 1235") == "ERROR not-suggested"

  expect server.ask("ann", "READ A 2026-01-31 7788") == "READ-AGAIN high-use entered=7788"
  expect server.ask("ann", "CONFIRM A 2026-01-31 1234") == "ERROR not-suggested"
}

test "a dropped digit on the second look leaves the READ-AGAIN open" {
  var server = told_to_read_again("1200", "1324")
  expect server.ask("ann", "READ A 2026-01-31 123").starts_with("READ-AGAIN wrong-length")
  expect server.ask("ann", "CONFIRM A 2026-01-31 1234").starts_with("ACCEPT corrected")
}

test "a reader who confirms lower digits has to say how they got there" {
  var server = told_to_read_again("9987", "0177")
  expect server.ask("ann", "CONFIRM A 2026-01-31 0177") == "ERROR movement-needed"
  expect server.ask("ann", "CONFIRM A 2026-01-31 0177 ROLLOVER")
    == "POSSIBLE-LEAK high-use entry=2 digits=0177 use=190 expected=30"
}

// ## BACKWARDS

test "a mistaken BACKWARDS doesn't credit most of a turn, and the READ-AGAIN stays open" {
  var server = house_at("9980")
  expect server.ask("ann", "READ A 2026-01-31 0100").starts_with("READ-AGAIN")
  expect server.ask("ann", "CONFIRM A 2026-01-31 0010 BACKWARDS") == "ERROR too-far-back"
  expect server.ask("ann", "CONFIRM A 2026-01-31 0010")
    == "ACCEPT corrected entry=2 digits=0010 use=30 expected=30"
}

test "nobody can confirm that the dials went back by half a turn" {
  var server = house_at("6000")
  name = each("ann", "office")
  expect server.ask(name, "READ A 2026-01-31 1000").starts_with("READ-AGAIN")
  expect server.ask(name, "CONFIRM A 2026-01-31 1000 BACKWARDS") == "ERROR too-far-back"
  expect server.ask(name, "READ A 2026-01-31 1001").starts_with("READ-AGAIN")
  expect server.ask(name, "CONFIRM A 2026-01-31 1001 BACKWARDS")
    == "ACCEPT backwards entry=2 digits=1001 use=-4999 expected=30"
}

test "a confirmation's other errors come before too-far-back" {
  var server = told_to_read_again("6000", "1000")
  expect server.ask("bob", "CONFIRM A 2026-01-31 1000 BACKWARDS") == "ERROR nothing-to-confirm"
  expect server.ask("ann", "CONFIRM A 2026-01-31 0777 BACKWARDS") == "ERROR not-suggested"
  expect server.ask("ann", "READ A 2026-01-31 9999").starts_with("READ-AGAIN")
  expect server.ask("ann", "CONFIRM A 2026-01-31 9999 BACKWARDS") == "ERROR not-lower"
}

test "carried units count neither toward too-far-back nor against it" {
  replacement =
    each("REPLACE A 2026-01-21 6020 B 6000", "REPLACE A 2026-01-21 5980 B 6000 BACKWARDS")
  var server = house_at("6000", then: [replacement])
  (digits, outcome) = each(("1000", "ERROR too-far-back"), ("1001", "ACCEPT backwards"))
  expect server.ask("ann", "READ B 2026-01-31 {digits}").starts_with("READ-AGAIN")
  expect server.ask("ann", "CONFIRM B 2026-01-31 {digits} BACKWARDS").starts_with(outcome)
}

test "dials that went back past zero are credited those units" {
  var server = house_at("9970")
  expect server.ask("ann", "READ A 2026-01-31 0002")
    == "ACCEPT rollover entry=2 digits=0002 use=32 expected=30"
  expect server.ask("ann", "READ A 2026-02-03 9995") == "READ-AGAIN high-use entered=9995"
  expect server.ask("ann", "CONFIRM A 2026-02-03 9995 BACKWARDS")
    == "ACCEPT backwards entry=3 digits=9995 use=-7 expected=3"
  expect server.ask("ann", "READ A 2026-03-05 0025")
    == "ACCEPT rollover entry=4 digits=0025 use=30 expected=30"
}

test "without BACKWARDS, higher digits count as going forward" {
  var server = house_at("0002")
  expect server.ask("ann", "READ A 2026-01-04 9995") == "READ-AGAIN high-use entered=9995"
  (name, command, reply) = each(
    ("ann", "CONFIRM", "POSSIBLE-LEAK high-use entry=2 digits=9995 use=9993 expected=3"),
    ("office", "RECORD", "OK entry=2 digits=9995 use=9993"),
  )
  expect server.ask(name, "{command} A 2026-01-04 9995") == reply
}

test "the office's own commands may go back by half a turn" {
  var server = house_at("6000")
  (body, reply) = each(
    ("RECORD A 2026-01-31 1000 BACKWARDS", "OK entry=2 digits=1000 use=-5000"),
    ("ESTIMATE A 2026-01-31 1000 BACKWARDS", "OK entry=2"),
    ("REPLACE A 2026-01-31 1000 B 0000 BACKWARDS", "OK entry=2"),
  )
  expect server.ask("office", body) == reply
}

test "the office's commands may go back past zero, but only by less than half a turn" {
  var server = house_at("0000")
  for words in ["0000 BACKWARDS", "5000 BACKWARDS", "9998 ROLLOVER"] {
    expect server.ask("office", "RECORD A 2026-01-31 {words}") == "ERROR not-lower"
  }

  expect server.ask("office", "RECORD A 2026-01-31 5001 BACKWARDS")
    == "OK entry=2 digits=5001 use=-4999"
  expect server.ask("office", "VOID P 2") == "OK"
  expect server.ask("office", "ESTIMATE A 2026-01-11 9999 BACKWARDS") == "OK entry=3"
  expect server.ask("office", "REPLACE A 2026-01-31 9998 B 0000 BACKWARDS") == "OK entry=4"
  expect server.ask("ann", "READ B 2026-03-02 0030")
    == "ACCEPT usual entry=5 digits=0030 use=28 carried=-2 estimated=-1 expected=28"
}

test "on a small meter, a READ takes a step back past zero for use, and the office mends it" {
  var server = Server {}
  server.send_all(["INSTALL P A 2026-01-01 02 730"])
  expect server.ask("ann", "READ A 2026-01-31 99")
    == "ACCEPT usual entry=2 digits=99 use=97 expected=60"
  server.send_all(["VOID P 2"])
  expect server.ask("office", "RECORD A 2026-01-31 99 BACKWARDS") == "OK entry=3 digits=99 use=-3"
}

// ## The office

test "a property is installed once, and a meter serves one property" {
  var server = house_at("1200")
  expect server.ask("office", "INSTALL P B 2026-01-01 0000 365") == "ERROR property-exists"
  expect server.ask("office", "INSTALL Q A 2026-01-01 0000 365") == "ERROR meter-in-use"
  expect server.ask("office", "INSTALL Q B 2050-01-01 0000 365") == "ERROR future-date"
}

test "case matters in a name, which may have some punctuation, and at most 40 characters" {
  var server = house_at("1000")
  expect server.ask("office", "INSTALL p a 2026-01-01 5000 365") == "OK entry=2"
  expect server.ask("ann", "READ a 2026-01-31 5030")
    == "ACCEPT usual entry=3 digits=5030 use=30 expected=30"
  expect server.ask("office", "INSTALL {"q".repeat(41)} B 2026-01-01 1000 365") == "ERROR bad-name"
  expect server.ask("office", "INSTALL q.1/b B 2026-01-01 1000 365") == "OK entry=4"
}

test "a reader can't use the office's commands" {
  var server = house_at("1200")
  body = each(
    "INSTALL Q B 2026-01-01 0000 365",
    "HISTORY P",
    "LEAKS",
    "UNANSWERED",
    "SETTLE P 1 LEAK",
    "VOID P 1",
    "RECORD A 2026-01-31 1230",
    "ESTIMATE A 2026-01-31 1230",
    "REPLACE A 2026-01-31 1230 B 0000",
  )
  expect server.ask("ann", body) == "ERROR office-only"
}

test "no rollover is assumed for the office" {
  var server = house_at("9990")
  body = each(
    "RECORD A 2026-01-31 0020",
    "ESTIMATE A 2026-01-31 0020",
    "REPLACE A 2026-01-31 0020 B 0000",
  )
  expect server.ask("office", body) == "ERROR movement-needed"
  expect server.ask("office", "{body} ROLLOVER").starts_with("OK entry=2")
}

// ## Estimates

test "a reading below an estimate shows that too much was estimated" {
  var server = house_at("1200", then: ["ESTIMATE A 2026-01-16 1250"])
  expect server.ask("ann", "READ A 2026-01-31 1234")
    == "ACCEPT overestimated entry=3 digits=1234 use=34 estimated=50 expected=30"
}

test "an estimate that was exactly right wasn't too high" {
  var server = house_at("1200", then: ["ESTIMATE A 2026-01-16 1234"])
  expect server.ask("ann", "READ A 2026-01-31 1234")
    == "ACCEPT usual entry=3 digits=1234 use=34 estimated=34 expected=30"
}

test "a rollover to below an estimate is saved only on the reader's word" {
  var server = house_at("9980", then: ["ESTIMATE A 2026-01-16 9995"])
  expect server.ask("ann", "READ A 2026-01-31 0010") == "READ-AGAIN below-estimate entered=0010"
  expect server.ask("ann", "CONFIRM A 2026-01-31 0010") == "ERROR movement-needed"
  expect server.ask("ann", "CONFIRM A 2026-01-31 0010 ROLLOVER")
    == "ACCEPT rollover entry=3 digits=0010 use=30 estimated=15 expected=30"
}

test "a READ-AGAIN lapses when the history changes" {
  var server = told_to_read_again("9980", "0100")
  expect server.ask("office", "ESTIMATE A 2026-01-16 9995") == "OK entry=2"
  expect server.ask("ann", "CONFIRM A 2026-01-31 0010") == "ERROR nothing-to-confirm"
}

// ## Replacements

test "use across a replacement is what both meters measured" {
  var server = house_at("9990", then: ["REPLACE A 2026-01-21 0012 B 000003 ROLLOVER"])
  expect server.ask("ann", "READ A 2026-01-31 0014") == "ERROR meter-replaced"
  expect server.ask("ann", "READ B 2026-01-31 000014")
    == "ACCEPT usual entry=3 digits=000014 use=33 carried=22 expected=32"
}

test "the office is told when a replaced meter's last use is higher than usual" {
  var server = house_at("9980")
  expect server.ask("office", "REPLACE A 2026-01-31 0042 B 0000 ROLLOVER") == "OK entry=2"
  expect server.ask("office", "REPLACE B 2026-03-02 0063 C 0000")
    == "POSSIBLE-LEAK high-use entry=3 digits=0063 use=63 expected=30"
  expect server.ask("office", "HISTORY P") == """
    OK
    3 2026-03-02 replaced meter=C digits=0000 old-digits=0063 possible-leak=63 by=office
    2 2026-01-31 replaced meter=B digits=0000 old-digits=0042 by=office
    1 2026-01-01 installed meter=A digits=9980 by=office
    """
}

test "a replaced meter's last use is judged while its own periods still count" {
  var server = house_at("1000", then: ["RECORD A 2026-01-31 1000", "ESTIMATE A 2026-02-20 1020"])
  expect server.ask("office", "REPLACE A 2026-03-02 1030 B 0000")
    == "POSSIBLE-LEAK high-use entry=4 digits=1030 use=30 expected=0"
}

test "a replaced meter may keep its number, or go back into service elsewhere" {
  var server = house_at("1200", then: ["INSTALL Q B 2026-01-01 0000 365"])
  expect server.ask("office", "REPLACE B 2026-01-11 0010 A 0000") == "ERROR meter-in-use"
  expect server.ask("office", "REPLACE A 2026-01-11 1210 A 0000") == "OK entry=3"
  expect server.ask("office", "REPLACE A 2026-01-11 0000 C 0000") == "OK entry=4"
  expect server.ask("office", "REPLACE B 2026-01-11 0007 A 0000") == "OK entry=5"
  expect server.ask("ann", "READ A 2026-01-31 0020").contains(" use=27 ")
}

test "a replacement that's voided and sent again is judged afresh" {
  var server = house_at("1000", then: ["RECORD A 2026-01-31 1030"])
  expect server.ask("office", "REPLACE A 2026-01-31 1032 B 0000") == "OK entry=3"
  server.send_all(["VOID P 3"])
  expect server.ask("office", "REPLACE A 2026-01-31 1033 B 0000")
    == "POSSIBLE-LEAK high-use entry=4 digits=1033 use=3 expected=0"
  expect server.ask("office", "LEAKS") == "OK\n4 2026-01-31 property=P meter=A units=3 days=0"
}

test "a meter's dates at two properties aren't compared" {
  var server = house_at("1000", then: ["REPLACE A 2026-03-02 1060 B 0000"])
  expect server.ask("office", "INSTALL Q A 2026-01-31 1060 365") == "OK entry=3"
  expect server.ask("ann", "READ A 2026-03-02 1090")
    == "ACCEPT usual entry=4 digits=1090 use=30 expected=30"
  expect server.ask("office", "HISTORY P") == """
    OK
    2 2026-03-02 replaced meter=B digits=0000 old-digits=1060 by=office
    1 2026-01-01 installed meter=A digits=1000 by=office
    """
}

// ## Errors

test "a request to which two errors apply always gets the same one" {
  var server = house_at("1000", then: ["INSTALL Q B 2026-01-01 1000 365"])
  expect server.ask("ann", "READ X 9999-01-01 1030") == "ERROR unknown-meter"
  expect server.ask("office", "INSTALL P B 9999-01-01 1000 365") == "ERROR future-date"
  expect server.ask("office", "INSTALL P B 2026-01-01 1000 365") == "ERROR property-exists"
  expect server.ask("ann", "READ A 2025-12-31 103") == "ERROR old-date"
  expect server.ask("office", "REPLACE A 2026-01-31 0990 B 0000") == "ERROR movement-needed"

  server.send_all(["RECORD A 2026-01-31 1030"])
  expect server.ask("ann", "READ A 2026-01-31 103") == "ERROR already-read"
  expect server.ask("office", "ESTIMATE A 2026-01-31 0990") == "ERROR already-read"
}
