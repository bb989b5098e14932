import ./samples { house_at, told_to_read_again }

test "the history lists a property's own entries, newest first, in pages" {
  var server = told_to_read_again("1200", "1324")
  expect server.ask("ann", "CONFIRM A 2026-01-31 1234").starts_with("ACCEPT")
  for body in [
    "INSTALL P1 A1 2026-01-01 0000 365",
    "RECORD A 2026-03-02 1260",
    "ESTIMATE A 2026-04-02 1290",
    "REPLACE A 2026-05-02 1320 B 0000",
    "READ B 2026-06-01 0188",
    "CONFIRM B 2026-06-01 0188",
    "READ B 2026-07-01 0218",
  ] {
    expect not server.ask("office", body).starts_with("ERROR")
  }

  expect server.ask("office", "HISTORY P") == """
    OK more-before=2
    8 2026-07-01 reading meter=B digits=0218 use=30 by=office
    7 2026-06-01 possible-leak meter=B digits=0188 use=248 entered=0188 by=office
    6 2026-05-02 replaced meter=B digits=0000 old-digits=1320 by=office
    5 2026-04-02 estimate meter=A digits=1290 estimated=30 by=office
    4 2026-03-02 reading meter=A digits=1260 use=26 by=office
    2 2026-01-31 reading meter=A digits=1234 use=34 entered=1324 by=ann
    """
  expect server.ask("office", "HISTORY P 2")
    == "OK\n1 2026-01-01 installed meter=A digits=1200 by=office"
  expect server.ask("office", "HISTORY P 0") == "OK"

  // A name isn't matched by how it begins.
  server.send_all(["INSTALL Q1 C 2026-01-01 0000 365"])
  expect server.ask("office", "HISTORY Q") == "ERROR unknown-property"
}

test "a history that just fills its page has no more" {
  var server = house_at("1200")
  for _ in 0..5 {
    expect server.ask("office", "ESTIMATE A 2026-01-31 1230").starts_with("OK")
  }

  expect server.ask("office", "HISTORY P").starts_with("OK\n6 ")
}
