// Examples of removing an entry, by VOID or by UNDO.
import ./samples { day, house_at, told_to_read_again }

// ## VOID

test "voiding the latest reading lets the meter be read again" {
  var server = house_at("1200", then: ["RECORD A 2026-01-31 1260"])
  expect server.ask("office", "VOID P 1") == "ERROR not-latest"
  expect server.ask("office", "VOID Q 2") == "ERROR unknown-property"
  expect server.ask("office", "VOID P 2") == "OK"
  expect server.ask("ann", "READ A 2026-01-31 1230")
    == "ACCEPT usual entry=3 digits=1230 use=30 expected=30"
  expect server.ask("office", "VOID P 2") == "ERROR not-latest"
}

test "voiding a replacement puts the old meter back, unless it's in service elsewhere" {
  var server =
    house_at("1200", then: ["REPLACE A 2026-01-11 1210 B 0000", "INSTALL Q A 2026-01-12 1210 365"])
  expect server.ask("office", "VOID P 2") == "ERROR meter-in-use"
  expect server.ask("office", "VOID Q 3") == "OK"
  expect server.ask("office", "HISTORY Q") == "ERROR unknown-property"
  expect server.ask("office", "VOID P 2") == "OK"
  expect server.ask("ann", "READ B 2026-01-31 0020") == "ERROR unknown-meter"
  expect server.ask("ann", "READ A 2026-01-31 1230").contains(" use=30 ")
}

test "a READ-AGAIN lapses when the entry behind it is voided" {
  var server = told_to_read_again("1200", "1324")
  expect server.ask("office", "VOID P 1") == "OK"
  expect server.ask("office", "INSTALL P A 2026-01-01 1300 365") == "OK entry=2"
  expect server.ask("ann", "CONFIRM A 2026-01-31 1234") == "ERROR nothing-to-confirm"
}

// ## UNDO

test "taking back a new meter's first reading leaves its carried and estimated units to the next" {
  var server =
    house_at("1000", then: ["ESTIMATE A 2026-01-11 1015", "REPLACE A 2026-01-30 1029 B 0000"])
  server.today = day("2026-01-31")
  expect server.ask("ann", "READ B 2026-01-31 0003").starts_with("ACCEPT usual entry=4 ")
  expect server.ask("ann", "UNDO A 4") == "ERROR meter-replaced"
  expect server.ask("ann", "UNDO B 4") == "OK"
  expect server.ask("ann", "UNDO B 3") == "ERROR ask-office"
  expect server.ask("ann", "READ B 2026-01-31 0002")
    == "ACCEPT usual entry=5 digits=0002 use=31 carried=29 estimated=15 expected=30"
}

test "taking back a confirmed reading doesn't reopen its READ-AGAIN" {
  var server = house_at("1000")
  server.today = day("2026-01-31")
  expect server.ask("ann", "READ A 2026-01-31 1000").starts_with("READ-AGAIN low-use")
  expect server.ask("ann", "CONFIRM A 2026-01-31 1000").starts_with("ACCEPT confirmed entry=2 ")
  expect server.ask("ann", "UNDO A 2") == "OK"
  expect server.ask("office", "UNANSWERED") == "OK"
  expect server.ask("ann", "CONFIRM A 2026-01-31 1000") == "ERROR nothing-to-confirm"
}

test "a reading from before yesterday can't be taken back" {
  var server = house_at("1000")
  server.today = day("2026-01-31")
  expect server.ask("ann", "READ A 2026-01-29 1028").starts_with("ACCEPT usual entry=2 ")
  expect server.ask("ann", "UNDO A 2") == "ERROR ask-office"
  expect server.ask("ann", "READ A 2026-01-30 1029").starts_with("ACCEPT usual entry=3 ")
  expect server.ask("ann", "UNDO A 2") == "ERROR not-latest"
  expect server.ask("ann", "UNDO A 3") == "OK"
}

test "tomorrow's, today's and yesterday's readings can be taken back in turn" {
  var server = house_at("1000")
  server.today = day("2026-01-31")
  for report in ["2026-01-30 1029", "2026-01-31 1030", "2026-02-01 1031"] {
    expect server.ask("ann", "READ A {report}").starts_with("ACCEPT")
  }

  for id in reverse 2..=4 { expect server.ask("ann", "UNDO A {id}") == "OK" }
}

test "only its own reader can take back a reading, which ends the READ-AGAIN that followed it" {
  var server = house_at("1000")
  server.today = day("2026-01-31")
  expect server.ask("ann", "READ A 2026-01-30 1052").starts_with("ACCEPT usual entry=2 ")
  expect server.ask("ann", "READ A 2026-01-31 1026").starts_with("READ-AGAIN below-last-reading")
  for name in ["bob", "office"] {
    expect server.ask(name, "UNDO A 2") == "ERROR ask-office"
    expect server.ask("office", "UNANSWERED").starts_with("OK\nP ")
  }

  expect server.ask("ann", "UNDO A 2") == "OK"
  expect server.ask("office", "UNANSWERED") == "OK"
  expect server.ask("ann", "READ A 2026-01-31 1026")
    == "ACCEPT usual entry=3 digits=1026 use=26 expected=30"
}

test "an UNDO has to name a meter in service, and that property's latest entry" {
  var server = house_at("1000")
  server.today = day("2026-01-31")
  expect server.ask("ann", "READ A 2026-01-31 1030").starts_with("ACCEPT usual entry=2 ")
  expect server.ask("ann", "UNDO X 2") == "ERROR unknown-meter"
  expect server.ask("ann", "UNDO A 9") == "ERROR not-latest"
  expect server.ask("ann", "UNDO A x") == "ERROR bad-number"
  expect server.ask("ann", "UNDO A") == "ERROR bad-request"
  expect server.ask("ann", "VOID P 2") == "ERROR office-only"

  expect server.ask("office", "INSTALL Q B 2026-01-01 1000 365") == "OK entry=3"
  expect server.ask("ann", "UNDO B 2") == "ERROR not-latest"
  expect server.ask("office", "HISTORY P").starts_with("OK\n2 ")
}

test "the office can take back its own recent reading, but no other kind of entry" {
  (body, reply) = each(
    ("READ A 2026-01-31 1030", "OK"),
    ("READ A 2026-01-31 1188", "OK"),
    ("RECORD A 2026-01-30 1029", "OK"),
    ("RECORD A 2026-01-29 1028", "ERROR ask-office"),
    ("ESTIMATE A 2026-01-31 1030", "ERROR ask-office"),
    ("REPLACE A 2026-01-31 1030 A 0000", "ERROR ask-office"),
  )
  var server = house_at("1000")
  server.today = day("2026-01-31")
  expect server.ask("office", body).contains(" entry=2")
  expect server.ask("office", "UNDO A 2") == reply

  expect server.ask("office", "INSTALL Q B 2026-01-31 1000 365") == "OK entry=3"
  expect server.ask("office", "UNDO B 3") == "ERROR ask-office"
}

test "only the office can remove a possible leak, whether or not it's settled" {
  var server = house_at("1000")
  server.today = day("2026-01-31")
  expect server.ask("ann", "READ A 2026-01-31 1188").starts_with("POSSIBLE-LEAK")
  expect server.ask("ann", "UNDO A 2") == "ERROR ask-office"
  expect server.ask("office", "LEAKS").starts_with("OK\n2 ")

  for finding in ["LEAK", "ORDINARY", "CHANGED"] {
    expect server.ask("office", "SETTLE P 2 {finding}") == "OK"
    expect server.ask("ann", "UNDO A 2") == "ERROR ask-office"
  }

  expect server.ask("office", "HISTORY P").lines()[1]
    == "2 2026-01-31 possible-leak meter=A digits=1188 use=188 settled=changed by=ann"

  // The finding goes with its entry.
  expect server.ask("office", "VOID P 2") == "OK"
  expect server.ask("ann", "READ A 2026-01-31 1030")
    == "ACCEPT usual entry=3 digits=1030 use=30 expected=30"
}

test "the office can take back its own possible leak after settling it" {
  var server = house_at("1000")
  server.today = day("2026-01-31")
  expect server.ask("office", "READ A 2026-01-31 1188").starts_with("POSSIBLE-LEAK")
  expect server.ask("office", "SETTLE P 2 {each("LEAK", "ORDINARY", "CHANGED")}") == "OK"
  expect server.ask("office", "UNDO A 2") == "OK"
  expect server.ask("ann", "READ A 2026-01-31 1030")
    == "ACCEPT usual entry=3 digits=1030 use=30 expected=30"
}

test "an estimate questions a rollover again once the reading that settled it is taken back" {
  var server = house_at("9980", then: ["ESTIMATE A 2026-01-16 9995"])
  server.today = day("2026-01-31")
  expect server.ask("ann", "READ A 2026-01-31 9999").starts_with("ACCEPT usual entry=3 ")
  expect server.ask("ann", "UNDO A 3") == "OK"
  expect server.ask("ann", "READ A 2026-01-31 0010") == "READ-AGAIN below-estimate entered=0010"
}
