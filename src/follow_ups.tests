import ./samples { house_at, Server }

// A page's heading, and then the first word of each line.
fn Server.outline(edit self, body: Str) -> Text {
  page = @ask("office", body)
  lines = page.lines()
  "{lines[0]}: {lines[1..].map(line => line.cut(' ').0).join(" ")}"
}

// Each of Q4 to Q10 has a possible leak, and then an open READ-AGAIN.
fn seven_properties() -> Server {
  var server = house_at("1000")
  for n in 4..=10 {
    server.send_all([
      "INSTALL Q{n} M{n} 2026-01-01 1000 365",
      "READ M{n} 2026-01-31 1188",
      "READ M{n} 2026-03-02 1188",
    ])
  }

  server
}

// ## LEAKS

fn three_leaks() -> Server {
  var server = house_at("1000", then: ["READ A 2026-01-31 1188", "ESTIMATE A 2026-02-15 1200"])
  expect server.ask("office", "REPLACE A 2026-03-02 1400 B 0000").starts_with("POSSIBLE-LEAK")
  server.send_all(["READ B 2026-04-01 0188", "CONFIRM B 2026-04-01 0188"])
  server
}

test "each possible leak is listed with what its own meter measured since it was last seen" {
  var server = house_at("1000")
  expect server.ask("office", "LEAKS") == "OK"

  server = three_leaks()
  expect server.ask("office", "LEAKS") == """
    OK
    2 2026-01-31 property=P meter=A units=188 days=30
    4 2026-03-02 property=P meter=A units=212 days=30
    5 2026-04-01 property=P meter=B units=188 days=30
    """
}

test "possible leaks are listed in pages, which may start after any number" {
  var server = seven_properties()
  expect server.outline("LEAKS") == "OK more-after=13: 3 5 7 9 11 13"
  expect server.outline("LEAKS {each(3, 4)}") == "OK: 5 7 9 11 13 15"
  expect server.ask("office", "LEAKS {each(15, Int.max_value())}") == "OK"
}

test "a BACKWARDS takes no possible leak off the list, but voiding it does" {
  var server =
    house_at("1000", then: ["READ A 2026-01-31 1188", "RECORD A 2026-03-02 1060 BACKWARDS"])
  expect server.ask("office", "LEAKS") == "OK\n2 2026-01-31 property=P meter=A units=188 days=30"
  server.send_all(["VOID P 3", "VOID P 2"])
  expect server.ask("office", "LEAKS") == "OK"
}

// ## UNANSWERED

test "open READ-AGAINs are listed in pages, which may start after one that has ended" {
  var server = seven_properties()
  expect server.outline("UNANSWERED") == "OK more-after=Q8: Q10 Q4 Q5 Q6 Q7 Q8"
  server.send_all(["ESTIMATE M8 2026-03-02 1218"])
  expect server.outline("UNANSWERED") == "OK: Q10 Q4 Q5 Q6 Q7 Q9"
  expect server.ask("office", "UNANSWERED Q8")
    == "OK\nQ9 2026-03-02 low-use meter=M9 entered=1188 by=ann"
}

test "UNANSWERED is in byte order, and may start after a property that doesn't exist" {
  var server = house_at("1000")
  for name in ["a-", "a", "_", "Z", "9", "-"] {
    server.send_all(["INSTALL {name} {name} 2026-01-01 1000 365", "READ {name} 2026-01-31 1000"])
  }

  expect server.outline("UNANSWERED") == "OK: - 9 Z _ a a-"
  expect server.outline("UNANSWERED Y") == "OK: Z _ a a-"
  expect server.outline("UNANSWERED a") == "OK: a-"
  expect server.ask("office", "UNANSWERED b") == "OK"
}

test "a property's latest READ-AGAIN is listed, with its present meter, but never wrong-length" {
  var server = house_at("1000", then: ["REPLACE A 2026-01-01 1000 B 0500", "READ B 2026-01-31 530"])
  expect server.ask("office", "UNANSWERED") == "OK"

  server.send_all(["READ B 2026-01-31 0500"])
  expect server.ask("bob", "READ B 2026-02-01 0350").starts_with("READ-AGAIN")
  server.send_all(["READ B 2026-02-02 530"])
  expect server.ask("office", "UNANSWERED")
    == "OK\nP 2026-02-01 below-last-reading meter=B entered=0350 by=bob"
}

test "a READ-AGAIN leaves the list when it's answered or lapses" {
  var server = house_at("1000", then: ["READ A 2026-01-31 1000"])
  expect server.outline("UNANSWERED") == "OK: P"
  ending = each(
    "READ A 2026-01-31 1030",
    "CONFIRM A 2026-01-31 1000",
    "RECORD A 2026-01-31 1030",
    "REPLACE A 2026-01-31 1000 B 0000",
    "VOID P 1",
  )
  server.send_all([ending])
  expect server.ask("office", "UNANSWERED") == "OK"
}

// ## SETTLE

test "a settled leak leaves the list, and its finding shows in the history" {
  var server = three_leaks()
  expect server.ask("office", "SETTLE P 4 LEAK") == "OK"
  server.send_all(["VOID P 5"])
  expect server.outline("LEAKS") == "OK: 2"
  expect server.ask("office", "HISTORY P")
    .lines()[1]
    .ends_with("possible-leak=212 settled=leak by=office")
}

test "a page may start after a leak that has been settled" {
  var server = seven_properties()
  server.send_all(["SETTLE Q9 13 LEAK"])
  expect server.ask("office", "LEAKS 13")
    == "OK\n15 2026-01-31 property=Q10 meter=M10 units=188 days=30"
  expect server.outline("LEAKS") == "OK: 3 5 7 9 11 15"
}

test "settling again replaces the finding, takes no number, and doesn't outlast a VOID" {
  var server =
    house_at("1000", then: ["READ A 2026-01-31 1188", "SETTLE P 2 ORDINARY", "SETTLE P 2 CHANGED"])
  expect server.ask("office", "HISTORY P").lines()[1]
    == "2 2026-01-31 possible-leak meter=A digits=1188 use=188 settled=changed by=ann"

  server.send_all(["VOID P 2"])
  expect server.ask("office", "SETTLE P 2 LEAK") == "ERROR not-a-leak"
  expect server.ask("ann", "READ A 2026-01-31 1188")
    == "POSSIBLE-LEAK high-use entry=3 digits=1188 use=188 expected=30"
  expect server.outline("LEAKS") == "OK: 3"
}

test "only the office can settle, and only a property's own possible leak" {
  var server = house_at("1000", then: [
    "READ A 2026-01-31 1188",
    "INSTALL Q B 2026-01-01 1000 365",
    "REPLACE B 2026-01-31 1030 C 0000",
  ])
  (name, body, refusal) = each(
    ("office", "SETTLE X 2 LEAK", "unknown-property"),
    ("office", "SETTLE P 1 LEAK", "not-a-leak"),
    ("office", "SETTLE P 9 LEAK", "not-a-leak"),
    ("office", "SETTLE Q 2 LEAK", "not-a-leak"),
    ("office", "SETTLE Q 4 LEAK", "not-a-leak"),
    ("office", "SETTLE P 2 FIXED", "bad-request"),
    ("office", "LEAKS x", "bad-number"),
    ("ann", "LEAKS", "office-only"),
    ("ann", "UNANSWERED", "office-only"),
    ("ann", "SETTLE P 2 LEAK", "office-only"),
  )
  expect server.ask(name, body) == "ERROR {refusal}"
  expect server.outline("LEAKS") == "OK: 2"
}

// ## A finding while a READ-AGAIN is open

test "a READ-AGAIN stays open, and its answer is judged by what's expected by then" {
  var server = house_at("1000", then: ["READ A 2026-01-31 1188", "READ A 2026-03-02 1318"])
  listed = "OK\nP 2026-03-02 high-use meter=A entered=1318 by=ann"
  expect server.ask("office", "UNANSWERED") == listed
  server.send_all(["SETTLE P 2 ORDINARY"])
  expect server.ask("office", "UNANSWERED") == listed
  expect server.ask("ann", "CONFIRM A 2026-03-02 1318")
    == "ACCEPT confirmed entry=3 digits=1318 use=130 expected=188"
  expect server.ask("office", "UNANSWERED") == "OK"
}

test "a suggested rollover needs the reader's word if a finding has made it unusual" {
  var server = house_at("1000", then: [
    "REPLACE A 2026-01-01 1000 B 9500",
    "READ B 2026-01-31 9980",
    "CONFIRM B 2026-01-31 9980",
  ])
  expect server.ask("ann", "READ B 2026-03-02 0100").contains(" suggest=0010:")
  server.send_all(["SETTLE P 3 ORDINARY"])
  expect server.ask("ann", "CONFIRM B 2026-03-02 0010") == "ERROR movement-needed"
  expect server.ask("ann", "CONFIRM B 2026-03-02 0010 ROLLOVER")
    == "ACCEPT corrected entry=4 digits=0010 use=30 expected=480"
}
