import ./samples { day, house_at, Server }

// ## READ

test "a usual reading is saved, and the next is measured from it" {
  var server = house_at("9950")
  expect server.ask("ann", "READ A 2026-01-31 9990")
    == "ACCEPT usual entry=2 digits=9990 use=40 expected=30"
  expect server.ask("ann", "READ A 2026-03-02 0025")
    == "ACCEPT rollover entry=3 digits=0025 use=35 expected=40"
}

test "a reading that has to be read again isn't saved" {
  var server = house_at("1200")
  expect server.ask("ann", "READ A 2026-01-31 1324")
    == "READ-AGAIN high-use entered=1324 suggest=1234:swapped suggest=1224:misread"
  expect server.ask("ann", "READ A 2026-01-31 1235")
    == "ACCEPT usual entry=2 digits=1235 use=35 expected=30"
}

test "a dropped or an extra digit is read again, and can't be confirmed" {
  var server = house_at("1200")
  digits = each("123", "01230")
  expect server.ask("ann", "READ A 2026-01-31 {digits}")
    == "READ-AGAIN wrong-length entered={digits} dials=4"
  expect server.ask("ann", "CONFIRM A 2026-01-31 {digits}") == "ERROR nothing-to-confirm"
  expect server.ask("office", "RECORD A 2026-01-31 {digits}") == "ERROR wrong-length"
}

test "a reading needs a known meter, and a date that can come next" {
  var server = house_at("1200")
  expect server.ask("ann", "READ X 2026-01-31 1230") == "ERROR unknown-meter"
  expect server.ask("ann", "READ A 2025-12-31 1230") == "ERROR old-date"
  expect server.ask("ann", "READ A {each("2040-01-03", "9999-12-31")} 8500") == "ERROR future-date"
  expect server.ask("ann", "READ A 2040-01-02 8500").starts_with("ACCEPT")
  expect server.ask("bob", "READ A 2040-01-02 8501") == "ERROR already-read"
}

// ## CONFIRM

// Ann has been told to read the meter again.
fn doubted(last: Str, entered: Str) -> Server {
  var server = house_at(last)
  expect server.ask("ann", "READ A 2026-01-31 {entered}").starts_with("READ-AGAIN")
  server
}

test "a suggestion is saved once the reader confirms it" {
  var server = doubted("1200", "1324")
  expect server.ask("ann", "CONFIRM A 2026-01-31 1224")
    == "ACCEPT corrected entry=2 digits=1224 use=24 expected=30"
  expect server.ask("ann", "CONFIRM A 2026-01-31 1234") == "ERROR nothing-to-confirm"
}

test "a suggestion may be on the far side of a rollover" {
  var server = doubted("9980", "0100")
  expect server.ask("ann", "CONFIRM A 2026-01-31 0010")
    == "ACCEPT corrected entry=2 digits=0010 use=30 expected=30"
}

test "a reader may stand by the entered digits" {
  (digits, reply) = each(
    ("1324", "POSSIBLE-LEAK high-use entry=2 digits=1324 use=124 expected=30"),
    ("1200", "ACCEPT confirmed entry=2 digits=1200 use=0 expected=30"),
  )
  var server = doubted("1200", digits)
  expect server.ask("ann", "READ A 2026-01-31 {digits}").starts_with("READ-AGAIN")
  expect server.ask("ann", "CONFIRM A 2026-01-31 {digits}") == reply
}

test "a confirmation has to answer the latest question" {
  var server = doubted("1200", "1324")
  expect server.ask(each("bob", "office"), "CONFIRM A 2026-01-31 1234")
    == "ERROR nothing-to-confirm"
  expect server.ask("ann", "CONFIRM A 2026-02-01 1234") == "ERROR nothing-to-confirm"
  expect server.ask("ann", "CONFIRM A 2026-01-31 1235") == "ERROR not-suggested"

  expect server.ask("ann", "READ A 2026-01-31 7788") == "READ-AGAIN high-use entered=7788"
  expect server.ask("ann", "CONFIRM A 2026-01-31 1234") == "ERROR not-suggested"
}

test "a dropped digit on the second look leaves the question open" {
  var server = doubted("1200", "1324")
  expect server.ask("ann", "READ A 2026-01-31 123").starts_with("READ-AGAIN wrong-length")
  expect server.ask("ann", "CONFIRM A 2026-01-31 1234").starts_with("ACCEPT corrected")
}

test "a reader who confirms lower digits has to say how they got there" {
  var server = doubted("9987", "0177")
  expect server.ask("ann", "CONFIRM A 2026-01-31 0177") == "ERROR movement-needed"
  expect server.ask("ann", "CONFIRM A 2026-01-31 0177 ROLLOVER")
    == "POSSIBLE-LEAK high-use entry=2 digits=0177 use=190 expected=30"
}

test "a mistaken BACKWARDS doesn't credit most of a turn, and the question stays open" {
  var server = house_at("9980")
  expect server.ask("ann", "READ A 2026-01-31 0100").starts_with("READ-AGAIN")
  expect server.ask("ann", "CONFIRM A 2026-01-31 0010 BACKWARDS") == "ERROR too-far-back"
  expect server.ask("ann", "CONFIRM A 2026-01-31 0010")
    == "ACCEPT corrected entry=2 digits=0010 use=30 expected=30"
}

test "nobody can confirm that the dials went back by half a turn" {
  var server = house_at("6000")
  name = each("ann", "office")
  expect server.ask(name, "READ A 2026-01-31 1000").starts_with("READ-AGAIN")
  expect server.ask(name, "CONFIRM A 2026-01-31 1000 BACKWARDS") == "ERROR too-far-back"
  expect server.ask(name, "READ A 2026-01-31 1001").starts_with("READ-AGAIN")
  expect server.ask(name, "CONFIRM A 2026-01-31 1001 BACKWARDS")
    == "ACCEPT backwards entry=2 digits=1001 use=-4999 expected=30"
}

test "a confirmation's other errors come before too-far-back" {
  var server = doubted("6000", "1000")
  expect server.ask("bob", "CONFIRM A 2026-01-31 1000 BACKWARDS") == "ERROR nothing-to-confirm"
  expect server.ask("ann", "CONFIRM A 2026-01-31 0777 BACKWARDS") == "ERROR not-suggested"
  expect server.ask("ann", "READ A 2026-01-31 9999").starts_with("READ-AGAIN")
  expect server.ask("ann", "CONFIRM A 2026-01-31 9999 BACKWARDS") == "ERROR not-lower"
}

test "carried units count neither toward too-far-back nor against it" {
  replacement =
    each("REPLACE A 2026-01-21 6020 B 6000", "REPLACE A 2026-01-21 5980 B 6000 BACKWARDS")
  var server = house_at("6000", then: [replacement])
  (digits, outcome) = each(("1000", "ERROR too-far-back"), ("1001", "ACCEPT backwards"))
  expect server.ask("ann", "READ B 2026-01-31 {digits}").starts_with("READ-AGAIN")
  expect server.ask("ann", "CONFIRM B 2026-01-31 {digits} BACKWARDS").starts_with(outcome)
}

test "dials that went back past zero are credited those units" {
  var server = house_at("9970")
  expect server.ask("ann", "READ A 2026-01-31 0002")
    == "ACCEPT rollover entry=2 digits=0002 use=32 expected=30"
  expect server.ask("ann", "READ A 2026-02-03 9995") == "READ-AGAIN high-use entered=9995"
  expect server.ask("ann", "CONFIRM A 2026-02-03 9995 BACKWARDS")
    == "ACCEPT backwards entry=3 digits=9995 use=-7 expected=3"
  expect server.ask("ann", "READ A 2026-03-05 0025")
    == "ACCEPT rollover entry=4 digits=0025 use=30 expected=30"
}

test "without BACKWARDS, higher digits count as going forward" {
  var server = house_at("0002")
  expect server.ask("ann", "READ A 2026-01-04 9995") == "READ-AGAIN high-use entered=9995"
  (name, command, reply) = each(
    ("ann", "CONFIRM", "POSSIBLE-LEAK high-use entry=2 digits=9995 use=9993 expected=3"),
    ("office", "RECORD", "OK entry=2 digits=9995 use=9993"),
  )
  expect server.ask(name, "{command} A 2026-01-04 9995") == reply
}

// ## The office

test "the office's own commands may go back by half a turn" {
  var server = house_at("6000")
  (body, reply) = each(
    ("RECORD A 2026-01-31 1000 BACKWARDS", "OK entry=2 digits=1000 use=-5000"),
    ("ESTIMATE A 2026-01-31 1000 BACKWARDS", "OK entry=2"),
    ("REPLACE A 2026-01-31 1000 B 0000 BACKWARDS", "OK entry=2"),
  )
  expect server.ask("office", body) == reply
}

test "the office's commands may go back past zero, but only by less than half a turn" {
  var server = house_at("0000")
  for words in ["0000 BACKWARDS", "5000 BACKWARDS", "9998 ROLLOVER"] {
    expect server.ask("office", "RECORD A 2026-01-31 {words}") == "ERROR not-lower"
  }

  expect server.ask("office", "RECORD A 2026-01-31 5001 BACKWARDS")
    == "OK entry=2 digits=5001 use=-4999"
  expect server.ask("office", "VOID P 2") == "OK"
  expect server.ask("office", "ESTIMATE A 2026-01-11 9999 BACKWARDS") == "OK entry=3"
  expect server.ask("office", "REPLACE A 2026-01-31 9998 B 0000 BACKWARDS") == "OK entry=4"
  expect server.ask("ann", "READ B 2026-03-02 0030")
    == "ACCEPT usual entry=5 digits=0030 use=28 carried=-2 estimated=-1 expected=28"
}

test "a property is installed once, and a meter serves one property" {
  var server = house_at("1200")
  expect server.ask("office", "INSTALL P B 2026-01-01 0000 365") == "ERROR property-exists"
  expect server.ask("office", "INSTALL Q A 2026-01-01 0000 365") == "ERROR meter-in-use"
  expect server.ask("office", "INSTALL Q B 2050-01-01 0000 365") == "ERROR future-date"
}

test "a reader can't use the office's commands" {
  var server = house_at("1200")
  body = each(
    "INSTALL Q B 2026-01-01 0000 365",
    "HISTORY P",
    "LEAKS",
    "UNANSWERED",
    "SETTLE P 1 LEAK",
    "VOID P 1",
    "RECORD A 2026-01-31 1230",
    "ESTIMATE A 2026-01-31 1230",
    "REPLACE A 2026-01-31 1230 B 0000",
  )
  expect server.ask("ann", body) == "ERROR office-only"
}

test "no rollover is assumed for the office" {
  var server = house_at("9990")
  body = each(
    "RECORD A 2026-01-31 0020",
    "ESTIMATE A 2026-01-31 0020",
    "REPLACE A 2026-01-31 0020 B 0000",
  )
  expect server.ask("office", body) == "ERROR movement-needed"
  expect server.ask("office", "{body} ROLLOVER").starts_with("OK entry=2")
}

// ## Estimates

test "a reading below an estimate shows that too much was estimated" {
  var server = house_at("1200", then: ["ESTIMATE A 2026-01-16 1250"])
  expect server.ask("ann", "READ A 2026-01-31 1234")
    == "ACCEPT overestimated entry=3 digits=1234 use=34 estimated=50 expected=30"
}

test "an estimate that was exactly right wasn't too high" {
  var server = house_at("1200", then: ["ESTIMATE A 2026-01-16 1234"])
  expect server.ask("ann", "READ A 2026-01-31 1234")
    == "ACCEPT usual entry=3 digits=1234 use=34 estimated=34 expected=30"
}

test "a rollover to below an estimate is saved only on the reader's word" {
  var server = house_at("9980", then: ["ESTIMATE A 2026-01-16 9995"])
  expect server.ask("ann", "READ A 2026-01-31 0010") == "READ-AGAIN below-estimate entered=0010"
  expect server.ask("ann", "CONFIRM A 2026-01-31 0010") == "ERROR movement-needed"
  expect server.ask("ann", "CONFIRM A 2026-01-31 0010 ROLLOVER")
    == "ACCEPT rollover entry=3 digits=0010 use=30 estimated=15 expected=30"
}

test "a question lapses when the history changes" {
  var server = doubted("9980", "0100")
  expect server.ask("office", "ESTIMATE A 2026-01-16 9995") == "OK entry=2"
  expect server.ask("ann", "CONFIRM A 2026-01-31 0010") == "ERROR nothing-to-confirm"
}

// ## Replacements

test "use across a replacement is what both meters measured" {
  var server = house_at("9990", then: ["REPLACE A 2026-01-21 0012 B 000003 ROLLOVER"])
  expect server.ask("ann", "READ A 2026-01-31 0014") == "ERROR meter-replaced"
  expect server.ask("ann", "READ B 2026-01-31 000014")
    == "ACCEPT usual entry=3 digits=000014 use=33 carried=22 expected=32"
}

test "the office is told when a replaced meter's last use is higher than usual" {
  var server = house_at("9980")
  expect server.ask("office", "REPLACE A 2026-01-31 0042 B 0000 ROLLOVER") == "OK entry=2"
  expect server.ask("office", "REPLACE B 2026-03-02 0063 C 0000")
    == "POSSIBLE-LEAK high-use entry=3 digits=0063 use=63 expected=30"
  expect server.ask("office", "HISTORY P") == """
    OK
    3 2026-03-02 replaced meter=C digits=0000 old-digits=0063 possible-leak=63 by=office
    2 2026-01-31 replaced meter=B digits=0000 old-digits=0042 by=office
    1 2026-01-01 installed meter=A digits=9980 by=office
    """
}

test "a replaced meter's last use is judged while its own periods still count" {
  var server = house_at("1000", then: ["RECORD A 2026-01-31 1000", "ESTIMATE A 2026-02-20 1020"])
  expect server.ask("office", "REPLACE A 2026-03-02 1030 B 0000")
    == "POSSIBLE-LEAK high-use entry=4 digits=1030 use=30 expected=0"
}

test "a replaced meter may keep its number, or go back into service elsewhere" {
  var server = house_at("1200", then: ["INSTALL Q B 2026-01-01 0000 365"])
  expect server.ask("office", "REPLACE B 2026-01-11 0010 A 0000") == "ERROR meter-in-use"
  expect server.ask("office", "REPLACE A 2026-01-11 1210 A 0000") == "OK entry=3"
  expect server.ask("office", "REPLACE A 2026-01-11 0000 C 0000") == "OK entry=4"
  expect server.ask("office", "REPLACE B 2026-01-11 0007 A 0000") == "OK entry=5"
  expect server.ask("ann", "READ A 2026-01-31 0020").contains(" use=27 ")
}

test "the old meter's digits aren't taken for those of a new one with its number" {
  guess = "ESTIMATE A 2026-01-31 1230"
  var server = house_at("1200", then: [guess])
  expect server.ask("ann", "READ A 2026-01-31 1324").starts_with("READ-AGAIN")
  expect server.ask("ann", "CONFIRM A 2026-01-31 1234").starts_with("ACCEPT")
  replacement = "REPLACE A 2026-01-31 1235 A 0000"
  expect server.ask("office", replacement) == "OK entry=4"
  if each(false, true) {
    expect server.ask("office", "ESTIMATE A 2026-01-31 0001") == "OK entry=5"
  }

  for body in [replacement, guess, "RECORD A 2026-01-31 1234", "READ A 2026-01-31 1324"] {
    expect server.ask("office", body) == "ERROR meter-replaced"
  }

  // The new meter can still be read, and replaced in its turn.
  expect server.ask("ann", "READ A 2026-01-31 0001").contains(" use=2 carried=1 ")
  expect server.ask("office", "REPLACE A 2026-01-31 0001 A 0000").starts_with("OK")
  expect server.ask("office", "REPLACE A 2029-01-31 1235 A 0000").starts_with("OK")
}

test "the digits that an old meter was installed with that day are refused until a VOID" {
  var server = house_at("1000", since: "2026-01-31", then: ["REPLACE A 2026-01-31 1001 A 0000"])
  expect server.ask("office", "RECORD A 2026-01-31 1000") == "ERROR meter-replaced"
  expect server.ask("office", "VOID P 2") == "OK"
  expect server.ask("office", "RECORD A 2026-01-31 1000") == "OK entry=3 digits=1000 use=0"
}

test "the digits that a REPLACE put an old meter in with that day are refused" {
  var server =
    house_at("5000", then: ["REPLACE A 2026-01-31 5030 B 1000", "REPLACE B 2026-01-31 1001 B 0000"])
  expect server.ask("office", "RECORD B 2026-01-31 1000") == "ERROR meter-replaced"
}

test "a new meter may show the old one's digits, if it was set to them or has its own number" {
  (meter, first) = each(("A", "0001"), ("B", "0000"))
  var server = house_at("0000", then: ["REPLACE A 2026-01-02 0001 {meter} {first}"])
  expect server.ask("ann", "READ {meter} 2026-01-02 0001").starts_with("ACCEPT")
}

test "the old meter's digits aren't suggested for the new one" {
  var server = house_at("9972", then: ["REPLACE A 2026-01-31 0002 A 0000 ROLLOVER"])
  expect server.ask("ann", "READ A 2026-01-31 0020")
    == "READ-AGAIN high-use entered=0020 suggest=0000:wrong-digit"
  expect server.ask("ann", "CONFIRM A 2026-01-31 0000")
    == "ACCEPT corrected entry=3 digits=0000 use=30 carried=30 expected=30"
}

test "high use that only an old meter's digits would explain is still read again" {
  var server = house_at("4972", then: ["REPLACE A 2026-01-31 5002 A 5000"])
  expect server.ask("ann", "READ A 2026-01-31 5012") == "READ-AGAIN high-use entered=5012"
}

// ## HISTORY

test "the history lists a property's own entries, newest first, in pages" {
  var server = doubted("1200", "1324")
  expect server.ask("ann", "CONFIRM A 2026-01-31 1234").starts_with("ACCEPT")
  for body in [
    "INSTALL P1 A1 2026-01-01 0000 365",
    "RECORD A 2026-03-02 1260",
    "ESTIMATE A 2026-04-02 1290",
    "REPLACE A 2026-05-02 1320 B 0000",
    "READ B 2026-06-01 0188",
    "CONFIRM B 2026-06-01 0188",
    "READ B 2026-07-01 0218",
  ] {
    expect not server.ask("office", body).starts_with("ERROR")
  }

  expect server.ask("office", "HISTORY P") == """
    OK more-before=2
    8 2026-07-01 reading meter=B digits=0218 use=30 by=office
    7 2026-06-01 possible-leak meter=B digits=0188 use=248 entered=0188 by=office
    6 2026-05-02 replaced meter=B digits=0000 old-digits=1320 by=office
    5 2026-04-02 estimate meter=A digits=1290 estimated=30 by=office
    4 2026-03-02 reading meter=A digits=1260 use=26 by=office
    2 2026-01-31 reading meter=A digits=1234 use=34 entered=1324 by=ann
    """
  expect server.ask("office", "HISTORY P 2")
    == "OK\n1 2026-01-01 installed meter=A digits=1200 by=office"
  expect server.ask("office", "HISTORY P 0") == "OK"

  // A name isn't matched by how it begins.
  server.send_all(["INSTALL Q1 C 2026-01-01 0000 365"])
  expect server.ask("office", "HISTORY Q") == "ERROR unknown-property"
}

test "a history that just fills its page has no more" {
  var server = house_at("1200")
  for _ in 0..5 {
    expect server.ask("office", "ESTIMATE A 2026-01-31 1230").starts_with("OK")
  }

  expect server.ask("office", "HISTORY P").starts_with("OK\n6 ")
}

// ## VOID

test "voiding the latest reading lets the meter be read again" {
  var server = house_at("1200", then: ["RECORD A 2026-01-31 1260"])
  expect server.ask("office", "VOID P 1") == "ERROR not-latest"
  expect server.ask("office", "VOID Q 2") == "ERROR unknown-property"
  expect server.ask("office", "VOID P 2") == "OK"
  expect server.ask("ann", "READ A 2026-01-31 1230")
    == "ACCEPT usual entry=3 digits=1230 use=30 expected=30"
  expect server.ask("office", "VOID P 2") == "ERROR not-latest"
}

test "voiding a replacement puts the old meter back, unless it's in service elsewhere" {
  var server =
    house_at("1200", then: ["REPLACE A 2026-01-11 1210 B 0000", "INSTALL Q A 2026-01-12 1210 365"])
  expect server.ask("office", "VOID P 2") == "ERROR meter-in-use"
  expect server.ask("office", "VOID Q 3") == "OK"
  expect server.ask("office", "HISTORY Q") == "ERROR unknown-property"
  expect server.ask("office", "VOID P 2") == "OK"
  expect server.ask("ann", "READ B 2026-01-31 0020") == "ERROR unknown-meter"
  expect server.ask("ann", "READ A 2026-01-31 1230").contains(" use=30 ")
}

test "a question lapses when the entry behind it is voided" {
  var server = doubted("1200", "1324")
  expect server.ask("office", "VOID P 1") == "OK"
  expect server.ask("office", "INSTALL P A 2026-01-01 1300 365") == "OK entry=2"
  expect server.ask("ann", "CONFIRM A 2026-01-31 1234") == "ERROR nothing-to-confirm"
}

// ## UNDO

test "taking back a new meter's first reading leaves its carried and estimated units to the next" {
  var server =
    house_at("1000", then: ["ESTIMATE A 2026-01-11 1015", "REPLACE A 2026-01-30 1029 B 0000"])
  server.today = day("2026-01-31")
  expect server.ask("ann", "READ B 2026-01-31 0003").starts_with("ACCEPT usual entry=4 ")
  expect server.ask("ann", "UNDO A 4") == "ERROR meter-replaced"
  expect server.ask("ann", "UNDO B 4") == "OK"
  expect server.ask("ann", "UNDO B 3") == "ERROR ask-office"
  expect server.ask("ann", "READ B 2026-01-31 0002")
    == "ACCEPT usual entry=5 digits=0002 use=31 carried=29 estimated=15 expected=30"
}

test "taking back a confirmed reading doesn't reopen its question" {
  var server = house_at("1000")
  server.today = day("2026-01-31")
  expect server.ask("ann", "READ A 2026-01-31 1000").starts_with("READ-AGAIN low-use")
  expect server.ask("ann", "CONFIRM A 2026-01-31 1000").starts_with("ACCEPT confirmed entry=2 ")
  expect server.ask("ann", "UNDO A 2") == "OK"
  expect server.ask("office", "UNANSWERED") == "OK"
  expect server.ask("ann", "CONFIRM A 2026-01-31 1000") == "ERROR nothing-to-confirm"
}

test "a reading from before yesterday can't be taken back" {
  var server = house_at("1000")
  server.today = day("2026-01-31")
  expect server.ask("ann", "READ A 2026-01-29 1028").starts_with("ACCEPT usual entry=2 ")
  expect server.ask("ann", "UNDO A 2") == "ERROR ask-office"
  expect server.ask("ann", "READ A 2026-01-30 1029").starts_with("ACCEPT usual entry=3 ")
  expect server.ask("ann", "UNDO A 2") == "ERROR not-latest"
  expect server.ask("ann", "UNDO A 3") == "OK"
}

test "tomorrow's, today's and yesterday's readings can be taken back in turn" {
  var server = house_at("1000")
  server.today = day("2026-01-31")
  for report in ["2026-01-30 1029", "2026-01-31 1030", "2026-02-01 1031"] {
    expect server.ask("ann", "READ A {report}").starts_with("ACCEPT")
  }

  for id in reverse 2..=4 { expect server.ask("ann", "UNDO A {id}") == "OK" }
}

test "only its own reader can take back a reading, which ends the question that followed it" {
  var server = house_at("1000")
  server.today = day("2026-01-31")
  expect server.ask("ann", "READ A 2026-01-30 1052").starts_with("ACCEPT usual entry=2 ")
  expect server.ask("ann", "READ A 2026-01-31 1026").starts_with("READ-AGAIN below-last-reading")
  for name in ["bob", "office"] {
    expect server.ask(name, "UNDO A 2") == "ERROR ask-office"
    expect server.ask("office", "UNANSWERED").starts_with("OK\nP ")
  }

  expect server.ask("ann", "UNDO A 2") == "OK"
  expect server.ask("office", "UNANSWERED") == "OK"
  expect server.ask("ann", "READ A 2026-01-31 1026")
    == "ACCEPT usual entry=3 digits=1026 use=26 expected=30"
}

test "an UNDO has to name a meter in service, and that property's latest entry" {
  var server = house_at("1000")
  server.today = day("2026-01-31")
  expect server.ask("ann", "READ A 2026-01-31 1030").starts_with("ACCEPT usual entry=2 ")
  expect server.ask("ann", "UNDO X 2") == "ERROR unknown-meter"
  expect server.ask("ann", "UNDO A 9") == "ERROR not-latest"
  expect server.ask("ann", "UNDO A x") == "ERROR bad-number"
  expect server.ask("ann", "UNDO A") == "ERROR bad-request"
  expect server.ask("ann", "VOID P 2") == "ERROR office-only"

  expect server.ask("office", "INSTALL Q B 2026-01-01 1000 365") == "OK entry=3"
  expect server.ask("ann", "UNDO B 2") == "ERROR not-latest"
  expect server.ask("office", "HISTORY P").starts_with("OK\n2 ")
}

test "the office can take back its own recent reading, but no other kind of entry" {
  (body, reply) = each(
    ("READ A 2026-01-31 1030", "OK"),
    ("READ A 2026-01-31 1188", "OK"),
    ("RECORD A 2026-01-30 1029", "OK"),
    ("RECORD A 2026-01-29 1028", "ERROR ask-office"),
    ("ESTIMATE A 2026-01-31 1030", "ERROR ask-office"),
    ("REPLACE A 2026-01-31 1030 A 0000", "ERROR ask-office"),
  )
  var server = house_at("1000")
  server.today = day("2026-01-31")
  expect server.ask("office", body).contains(" entry=2")
  expect server.ask("office", "UNDO A 2") == reply

  expect server.ask("office", "INSTALL Q B 2026-01-31 1000 365") == "OK entry=3"
  expect server.ask("office", "UNDO B 3") == "ERROR ask-office"
}

test "only the office can remove a possible leak, whether or not it's settled" {
  var server = house_at("1000")
  server.today = day("2026-01-31")
  expect server.ask("ann", "READ A 2026-01-31 1188").starts_with("POSSIBLE-LEAK")
  expect server.ask("ann", "UNDO A 2") == "ERROR ask-office"
  expect server.ask("office", "LEAKS").starts_with("OK\n2 ")

  for finding in ["LEAK", "ORDINARY", "CHANGED"] {
    expect server.ask("office", "SETTLE P 2 {finding}") == "OK"
    expect server.ask("ann", "UNDO A 2") == "ERROR ask-office"
  }

  expect server.ask("office", "HISTORY P").lines()[1]
    == "2 2026-01-31 possible-leak meter=A digits=1188 use=188 settled=changed by=ann"

  // The finding goes with its entry.
  expect server.ask("office", "VOID P 2") == "OK"
  expect server.ask("ann", "READ A 2026-01-31 1030")
    == "ACCEPT usual entry=3 digits=1030 use=30 expected=30"
}

test "the office can take back its own possible leak after settling it" {
  var server = house_at("1000")
  server.today = day("2026-01-31")
  expect server.ask("office", "READ A 2026-01-31 1188").starts_with("POSSIBLE-LEAK")
  expect server.ask("office", "SETTLE P 2 {each("LEAK", "ORDINARY", "CHANGED")}") == "OK"
  expect server.ask("office", "UNDO A 2") == "OK"
  expect server.ask("ann", "READ A 2026-01-31 1030")
    == "ACCEPT usual entry=3 digits=1030 use=30 expected=30"
}

test "an estimate questions a rollover again once the reading that settled it is taken back" {
  var server = house_at("9980", then: ["ESTIMATE A 2026-01-16 9995"])
  server.today = day("2026-01-31")
  expect server.ask("ann", "READ A 2026-01-31 9999").starts_with("ACCEPT usual entry=3 ")
  expect server.ask("ann", "UNDO A 3") == "OK"
  expect server.ask("ann", "READ A 2026-01-31 0010") == "READ-AGAIN below-estimate entered=0010"
}
