// These tests run the real main on a simulated network, disk and clock.
import tasks
import time
import server/scenarios {
  checkpoint, power_loss, send_sigterm, set_disk_fault, start, udp_connect_to, write_bytes,
}
import ./samples { day }

with scenarios

// The office's clerk also has a handheld, with a reader's token.
fn with_server(scenario: fn()) {
  readers = "ann:{token_of("ann")},bob:{token_of("bob")},cy:short"
  settings: List<Text> = [
    "--listen",
    "127.0.0.1:8090",
    "READER_TOKENS={readers},office:{token_of("handheld")}",
    "OFFICE_TOKENS=office:{token_of("office")}",
  ]
  scenarios.run(main, settings: settings, scenario)
}

fn token_of(name: Str) -> Text { "{name}-0123456789abcdef" }

// Returns the reply, which is empty if there wasn't one.
fn send(client: Str, datagram: Str) -> Text {
  udp_connect_to(client, 8090)
  write_bytes(client, datagram, 5s).bytes().utf8_lossy().trim_end()
}

// Sends a request with the caller's own token, and returns the reply without its id.
fn ask(name: Str, id: Int, body: Str) -> Text {
  reply = send(name, "WM1 {id} {token_of(name)} {body}")
  expect reply == "" or reply.starts_with("{id} ")
  reply.trim_prefix("{id} ")
}

// Moves the server's clock to this date, at the same time of day.
fn set_today(date: Str) {
  today = time.date(Moment.from_ms(checkpoint().at))
  scenarios.move_clock(24h * time.days_between(today, day(date)))
}

const install = "INSTALL P A 2026-01-01 1200 365"
const reading = "READ A 2026-01-31 1234"
const accepted = "ACCEPT usual entry=2 digits=1234 use=34 expected=30"

test "a request needs a listed token that's long enough, and the right role" {
  with_server(() => {
    expect ask("stranger", 1, install) == "ERROR denied"
    expect send("cy", "WM1 1 short {install}") == "1 ERROR denied"
    expect ask("ann", 1, install) == "ERROR office-only"
  })
}

test "nobody can tell from a refusal what they aren't allowed to see" {
  with_server(() => {
    if each(true, false) {
      expect ask("office", 1, install) == "OK entry=1"
      expect ask("ann", 1, reading) == accepted
    }

    // These have the same id as the requests above, whose replies are remembered.
    for body in [
      install,
      "HISTORY P",
      "VOID P 2",
      "RECORD A 2026-01-31 1234",
      "LEAKS",
      "UNANSWERED",
      "SETTLE P 2 LEAK",
    ] {
      expect ask("stranger", 1, body) == "ERROR denied"
      expect ask("bob", 1, body) == "ERROR office-only"
    }

    token = token_of("ann")
    for guess in [token.trim_suffix("f"), "{token}0", token.upper_ascii(), "ann:{token}"] {
      expect send("stranger", "WM1 1 {guess} {reading}") == "1 ERROR denied"
    }
  })
}

test "a reader's token neither gets nor blocks the replies of the same person's office token" {
  with_server(() => {
    for name in each(["office", "handheld"], ["handheld", "office"]) {
      expected = if name == "office" { "OK entry=1" } else { "ERROR office-only" }
      expect ask(name, 1, install) == expected
    }
  })
}

test "tomorrow goes by the server's clock" {
  with_server(() => {
    expect ask("office", 1, install) == "OK entry=1"
    set_today("2027-03-01")
    expect ask("office", 2, "RECORD A 2027-03-02 1300").starts_with("OK")
    expect ask("office", 3, "RECORD A 2027-03-03 1301") == "ERROR future-date"
    scenarios.move_clock(24h)
    expect ask("office", 4, "RECORD A 2027-03-03 1301").starts_with("OK")
  })
}

test "a property survives a power failure" {
  with_server(() => {
    expect ask("office", 1, install) == "OK entry=1"
    power_loss()
    start([])
    expect ask("office", 2, install) == "ERROR property-exists"
  })
}

test "a repeated request gets its first reply, even after a restart" {
  with_server(() => {
    expect ask("ann", 1, reading) == "ERROR unknown-meter"
    expect ask("office", 1, install) == "OK entry=1"
    expect ask("ann", 1, reading) == "ERROR unknown-meter"
    expect ask("ann", 2, reading) == accepted

    power_loss()
    start([])
    expect ask("ann", 2, reading) == accepted
    expect ask("bob", 2, reading) == "ERROR already-read"
    expect ask("ann", 2, "READ A 2026-03-02 1264").starts_with("ACCEPT usual entry=3 ")
  })
}

test "a replacement that's sent again a day later counts once, even with a new id" {
  with_server(() => {
    replacement = "REPLACE A 2026-01-21 1220 A 0000"
    expect ask("office", 1, install) == "OK entry=1"
    expect ask("office", 2, replacement) == "OK entry=2"

    scenarios.move_clock(25h)
    expect ask("office", 3, install) == "ERROR property-exists"  // Any write clears old replies.
    expect ask("office", 2, replacement) == "OK entry=2"
    late_reply = ask("office", 4, replacement)
    expect ask("ann", 1, "READ A 2026-01-31 0010")
      == "ACCEPT usual entry=3 digits=0010 use=30 carried=20 expected=30"
    expect late_reply == "ERROR meter-replaced"
  })
}

fn let_a_day_pass() {
  scenarios.move_clock(25h)

  // Each write clears a few old replies.
  for id in 100..105 {
    expect ask("office", id, "VOID nowhere 1") == "ERROR unknown-property"
  }
}

test "a voided reading isn't brought back by a late repeat" {
  with_server(() => {
    expect ask("office", 1, install) == "OK entry=1"
    expect ask("ann", 1, reading) == accepted
    expect ask("office", 2, "VOID P 2") == "OK"

    let_a_day_pass()
    power_loss()
    start([])
    late_reply = ask("ann", 1, reading)
    expect not ask("office", 3, "HISTORY P").contains("digits=1234")
    expect late_reply == accepted

    // It can still be sent again on purpose, with a new id.
    expect ask("ann", 2, reading).starts_with("ACCEPT usual entry=3 ")
  })
}

test "a late repeat isn't billed to the house that the meter was moved to" {
  with_server(() => {
    record = "RECORD A 2026-01-31 1234"
    expect ask("office", 1, install) == "OK entry=1"
    expect ask("office", 2, record) == "OK entry=2 digits=1234 use=34"
    expect ask("office", 3, "REPLACE A 2026-01-31 1234 B 0000") == "OK entry=3"
    expect ask("office", 4, "INSTALL Q A 2026-01-31 0000 365") == "OK entry=4"

    let_a_day_pass()
    expect ask("office", 2, record) == "OK entry=2 digits=1234 use=34"
    expect not ask("office", 5, "HISTORY Q").contains("use=")
  })
}

test "a late repeat of an estimate doesn't undo its correction" {
  with_server(() => {
    mistake = "ESTIMATE A 2026-01-16 1290"
    expect ask("office", 1, install) == "OK entry=1"
    expect ask("office", 2, mistake) == "OK entry=2"
    expect ask("office", 3, "ESTIMATE A 2026-01-16 1215") == "OK entry=3"

    let_a_day_pass()
    late_reply = ask("office", 2, mistake)
    expect ask("ann", 1, reading).contains(" use=34 estimated=15 ")
    expect late_reply == "OK entry=2"
  })
}

// With two meters, two dates and a few digits, an old request often fits a later history too.
type Meter = east | west
type Action = read | record | estimate | replace(Meter) | install | void

type Day = Int where 30 <= it <= 31
type Digits = Int where 1212 <= it <= 1214
data Step { action: Action, meter: Meter, day: Day, digits: Digits }

type Steps = List<Step> where it.size <= 12

fn Step.bodies(self) -> List<Text> {
  report = "{@meter.name} 2026-01-{@day} {@digits}"
  match @action {
    :read => ["READ {report}", "CONFIRM {report}"]
    :record => ["RECORD {report}"]
    :estimate => ["ESTIMATE {report}"]
    :replace(new_meter) => ["REPLACE {report} {new_meter.name} 1212"]
    :install => ["INSTALL Q {report} 365"]
    :void => ["P", "Q"].filter_map(property => {
      latest = try ask("office", 0, "HISTORY {property}").lines().get(1)
      "VOID {property} {latest.cut(' ').0}"
    })
  }
}

fn histories() -> List<Text> {
  ["P", "Q"].map(property => ask("office", 0, "HISTORY {property}"))
}

test "no request that saved an entry is carried out again, however late it comes" (steps: Steps) {
  with_server(() => {
    var sent = List<(Text, Text)>()
    first = "INSTALL P east 2026-01-01 1200 365"
    sent.push((first, ask("office", 0, first)))
    for step in steps {
      for body in step.bodies() { sent.push((body, ask("office", sent.size, body))) }
    }

    before = histories()
    let_a_day_pass()
    for id, (body, reply) in sent {
      if reply.contains(" entry=") { expect ask("office", id, body) == reply }
    }

    expect histories() == before
  })
}

test "copies of a request that arrive together count once" {
  with_server(() => {
    expect ask("office", 1, install) == "OK entry=1"
    datagram = "WM1 1 {token_of("ann")} {reading}"
    answers = simulate(only: [], () => tasks.map_index(3, i => send("copy-{i}", datagram)))
    expect answers.all(reply => reply == "1 {accepted}")
  })
}

test "when two readers send the same meter at once, one reading is saved" {
  with_server(() => {
    expect ask("office", 1, install) == "OK entry=1"
    answers = simulate(only: [], () => tasks.map(["ann", "bob"], name => ask(name, 1, reading)))
    expect answers.sorted() == [accepted, "ERROR already-read"]
  })
}

test "a suggested rollover can't slip in behind an estimate that arrives with its confirmation" {
  with_server(() => {
    expect ask("office", 1, "INSTALL P A 2026-01-01 9980 365") == "OK entry=1"
    expect ask("ann", 1, "READ A 2026-01-31 0100").contains("suggest=0010")
    racers = [("ann", "CONFIRM A 2026-01-31 0010"), ("office", "ESTIMATE A 2026-01-16 9995")]
    answers = simulate(only: [], () => tasks.map(racers, ((name, body)) => ask(name, 2, body)))
    expect answers == ["ACCEPT corrected entry=2 digits=0010 use=30 expected=30", "ERROR old-date"]
      or answers == ["ERROR nothing-to-confirm", "OK entry=2"]
  })
}

test "a reading that can't be saved isn't accepted" {
  with_server(() => {
    expect ask("office", 1, install) == "OK entry=1"
    set_disk_fault(:full)
    expect ask("ann", 1, reading) == "ERROR try-later"
    set_disk_fault(:ok)
    expect scenarios.becomes_true(1m, () => ask("ann", 1, reading) == accepted)
  })
}

// Uses a new socket, since a copy of the first reply may still be waiting at the old one.
fn ask_again(name: Str, id: Int, body: Str) -> Text {
  reply = send("retry", "WM1 {id} {token_of(name)} {body}")
  expect reply.starts_with("{id} ")
  reply.trim_prefix("{id} ")
}

test "a retry is saved once the disk has room, even if the refusal arrived twice" {
  with_server(() => {
    expect ask("office", 1, install) == "OK entry=1"
    faults = "disk_full(write, 1), repeated(datagram, 2)"
    expect simulate(replay: faults, () => ask("ann", 1, reading)) == "ERROR try-later"
    expect ask_again("ann", 1, reading) == accepted
  })
}

test "whatever fails, an accepted reading is kept, and a retry doesn't count it twice" {
  with_server(() => {
    expect ask("office", 1, install) == "OK entry=1"
    reply = simulate(() => ask("ann", 1, reading))
    if reply != accepted {
      expect reply is "" | "ERROR try-later"
      expect ask_again("ann", 1, reading) == accepted
    }

    expect ask("bob", 1, "READ A 2026-03-02 1264")
      == "ACCEPT usual entry=3 digits=1264 use=30 expected=34"
    expect ask("office", 2, "HISTORY P").count("digits=1234") == 1
  })
}

test "whatever fails, a copy isn't told that a reading is saved before it really is" {
  with_server(() => {
    expect ask("office", 1, install) == "OK entry=1"
    datagram = "WM1 1 {token_of("ann")} {reading}"
    answers = simulate(() => tasks.map_index(2, i => send("copy-{i}", datagram)))
    times_saved = ask("office", 2, "HISTORY P").count("digits=1234")
    expect if answers.has("1 {accepted}") { times_saved == 1 } else { times_saved <= 1 }
  })
}

// Sends a request while anything may fail, and again afterward if it got no answer.
fn ask_through_faults(name: Str, id: Int, body: Str) -> Text {
  reply = simulate(() => ask(name, id, body))
  if reply is "" | "ERROR try-later" { ask_again(name, id, body) } else { reply }
}

test "whatever fails, a replacement neither loses a unit nor counts one twice" {
  with_server(() => {
    expect ask("office", 1, install) == "OK entry=1"
    expect ask_through_faults("office", 2, "REPLACE A 2026-01-21 1220 A 0000") == "OK entry=2"
    expect ask("ann", 1, "READ A 2026-01-31 0010")
      == "ACCEPT usual entry=3 digits=0010 use=30 carried=20 expected=30"
  })
}

test "an estimate and an open READ-AGAIN survive a power failure" {
  with_server(() => {
    expect ask("office", 1, "INSTALL P A 2026-01-01 9980 365") == "OK entry=1"
    expect ask("office", 2, "ESTIMATE A 2026-01-16 9995") == "OK entry=2"
    expect ask("ann", 1, "READ A 2026-01-31 0010") == "READ-AGAIN below-estimate entered=0010"

    power_loss()
    start([])
    expect ask("ann", 2, "CONFIRM A 2026-01-31 0010") == "ERROR movement-needed"
    expect ask("ann", 3, "CONFIRM A 2026-01-31 0010 ROLLOVER")
      == "ACCEPT rollover entry=3 digits=0010 use=30 estimated=15 expected=30"
  })
}

test "a replacement's possible leak survives a power failure, and isn't put to the next reader" {
  with_server(() => {
    replacement = "REPLACE A 2026-01-31 9030 B 0000"
    warning = "POSSIBLE-LEAK high-use entry=2 digits=9030 use=8030 expected=30"
    expect ask("office", 1, "INSTALL P A 2026-01-01 1000 365") == "OK entry=1"
    expect ask("office", 2, replacement) == warning

    power_loss()
    start([])
    expect ask("office", 2, replacement) == warning
    expect ask("office", 3, "HISTORY P").lines()[1]
      == "2 2026-01-31 replaced meter=B digits=0000 old-digits=9030 possible-leak=8030 by=office"
    expect ask("ann", 1, "READ B 2026-03-02 0030")
      == "ACCEPT usual entry=3 digits=0030 use=8060 carried=8030 expected=8060"
  })
}

test "digits that had an open READ-AGAIN when their meter came out aren't charged to the new one" {
  with_server(() => {
    expect ask("office", 1, "INSTALL P A 2026-01-01 1000 365") == "OK entry=1"
    expect ask("ann", 1, "READ A 2026-01-31 1300").starts_with("READ-AGAIN high-use ")
    expect ask("office", 2, "REPLACE A 2026-01-31 1301 A 0000").contains(" entry=2 ")

    power_loss()
    start([])
    for (name, command) in [("ann", "READ"), ("ann", "CONFIRM"), ("office", "RECORD")] {
      expect ask(name, 3, "{command} A 2026-01-31 1300") == "ERROR meter-replaced"
    }

    expect ask("ann", 4, "READ A 2026-01-31 0001")
      == "ACCEPT usual entry=3 digits=0001 use=302 carried=301 expected=301"
  })
}

fn raise_a_leak() {
  expect ask("office", 1, "INSTALL P A 2026-01-01 1000 365") == "OK entry=1"
  expect ask("ann", 1, "READ A 2026-01-31 1188").starts_with("POSSIBLE-LEAK high-use entry=2 ")
}

test "a finding survives a power failure, with all its effects" {
  with_server(() => {
    raise_a_leak()
    expect ask("office", 2, "SETTLE P 2 ORDINARY") == "OK"

    power_loss()
    start([])
    expect ask("office", 3, "LEAKS") == "OK"
    expect ask("office", 4, "HISTORY P").lines()[1]
      == "2 2026-01-31 possible-leak meter=A digits=1188 use=188 settled=ordinary by=ann"
    expect ask("ann", 2, "READ A 2026-03-02 1376")
      == "ACCEPT usual entry=3 digits=1376 use=188 expected=188"
  })
}

test "a late repeat of a SETTLE doesn't undo a newer finding, even if it changed nothing itself" {
  with_server(() => {
    raise_a_leak()
    expect ask("office", 2, "SETTLE P 2 ORDINARY") == "OK"
    expect ask("office", 3, "SETTLE P 2 ORDINARY") == "OK"
    expect ask("office", 4, "SETTLE P 2 LEAK") == "OK"

    scenarios.move_clock(24h * 6)
    let_a_day_pass()
    expect ask("office", each(2, 3), "SETTLE P 2 ORDINARY") == "OK"
    expect ask("office", 5, "HISTORY P").contains(" settled=leak ")
    expect ask("ann", 2, "READ A 2026-03-02 1218")
      == "ACCEPT usual entry=3 digits=1218 use=30 expected=30"
  })
}

test "a correction that a finding has turned into a possible leak can be settled in its turn" {
  with_server(() => {
    raise_a_leak()
    expect ask("office", 2, "SETTLE P 2 ORDINARY") == "OK"
    expect ask("ann", 2, "READ A 2026-03-02 3176").contains(" suggest=1376:")
    expect ask("office", 3, "SETTLE P 2 LEAK") == "OK"
    expect ask("ann", 3, "CONFIRM A 2026-03-02 1376")
      == "POSSIBLE-LEAK high-use entry=3 digits=1376 use=188 expected=30"
    expect ask("office", 4, "SETTLE P 3 LEAK") == "OK"
    expect ask("office", 5, "HISTORY P").lines()[1]
      == "3 2026-03-02 possible-leak meter=A digits=1376 use=188 entered=3176 settled=leak by=ann"
  })
}

test "whatever fails, a possible leak is listed once" {
  with_server(() => {
    expect ask("office", 1, install) == "OK entry=1"
    expect ask_through_faults("ann", 1, "READ A 2026-01-31 1388").starts_with("POSSIBLE-LEAK")
    expect ask("office", 2, "LEAKS") == "OK\n2 2026-01-31 property=P meter=A units=188 days=30"
  })
}

test "whatever fails, a finding is kept, and so is the record of its request" {
  with_server(() => {
    raise_a_leak()
    expect ask_through_faults("office", 2, "SETTLE P 2 CHANGED") == "OK"
    expect ask("office", 3, "LEAKS") == "OK"
    expect ask("office", 4, "SETTLE P 2 LEAK") == "OK"
    expect ask("office", 2, "SETTLE P 2 CHANGED") == "OK"
    expect ask("office", 5, "HISTORY P").contains(" settled=leak ")
  })
}

test "a reading and a list that arrive with a finding each see it whole or not at all" {
  with_server(() => {
    raise_a_leak()
    racers = [
      ("office", "SETTLE P 2 ORDINARY"),
      ("ann", "READ A 2026-03-02 1376"),
      ("office", "LEAKS"),
    ]
    answers = simulate(only: [], () => tasks.map_index(3, at => {
      (name, body) = racers[at]
      copy send("racer-{at}", "WM1 2 {token_of(name)} {body}").trim_prefix("2 ")
    }))

    expect answers[0] == "OK"
    expect answers[2] is "OK" | "OK\n2 2026-01-31 property=P meter=A units=188 days=30"
    expect [
      ("ACCEPT usual entry=3 digits=1376 use=188 expected=188", "OK"),
      (
        "POSSIBLE-LEAK high-use entry=3 digits=1376 use=188 expected=30",
        "OK\n3 2026-03-02 property=P meter=A units=188 days=30",
      ),
    ].has((answers[1], ask("office", 3, "LEAKS")))
  })
}

const slip = "READ A 2026-01-31 1032"
const slip_accepted = "ACCEPT usual entry=2 digits=1032 use=32 expected=30"

fn save_a_slip() {
  set_today("2026-01-31")
  expect ask("office", 1, "INSTALL P A 2026-01-01 1000 365") == "OK entry=1"
  expect ask("ann", 1, slip) == slip_accepted
}

test "a reading that's taken back stays gone, and repeats of it and of its UNDO change nothing" {
  with_server(() => {
    save_a_slip()
    expect ask("ann", 2, "UNDO A 2") == "OK"

    power_loss()
    start([])
    expect ask("ann", 3, "READ A 2026-01-31 1023")
      == "ACCEPT usual entry=3 digits=1023 use=23 expected=30"
    corrected = """
      OK
      3 2026-01-31 reading meter=A digits=1023 use=23 by=ann
      1 2026-01-01 installed meter=A digits=1000 by=office
      """
    expect ask("office", 2, "HISTORY P") == corrected

    expect ask("ann", 1, slip) == slip_accepted
    expect ask("ann", 2, "UNDO A 2") == "OK"
    expect ask("office", 3, "HISTORY P") == corrected
    expect ask("ann", 4, "UNDO A 2") == "ERROR not-latest"

    // By now the UNDO is forgotten, though its reading's request isn't.
    let_a_day_pass()
    expect ask("ann", 1, slip) == slip_accepted
    expect ask("ann", 2, "UNDO A 2") == "ERROR not-latest"
    expect ask("office", 4, "HISTORY P") == corrected
  })
}

test "yesterday goes by the server's clock" {
  with_server(() => {
    save_a_slip()
    (days, reply) = each((1, "OK"), (2, "ERROR ask-office"))
    scenarios.move_clock(24h * days)
    expect ask("ann", 2, "UNDO A 2") == reply
  })
}

test "the clerk's handheld can take back the clerk's reading, unless it's a possible leak" {
  with_server(() => {
    save_a_slip()
    expect ask("office", 2, "RECORD A 2026-02-01 1033") == "OK entry=3 digits=1033 use=1"
    expect ask("handheld", 3, "UNDO A 3") == "OK"

    expect ask("handheld", 4, "READ A 2026-02-01 1999").starts_with("READ-AGAIN")
    expect ask("handheld", 5, "CONFIRM A 2026-02-01 1999").starts_with("POSSIBLE-LEAK")
    expect ask("handheld", 6, "UNDO A 4") == "ERROR ask-office"
    expect ask("office", 7, "UNDO A 4") == "OK"
    expect ask("office", 8, "LEAKS") == "OK"
  })
}

test "whatever fails, a reading is taken back once, and the next is charged without it" {
  with_server(() => {
    save_a_slip()
    expect ask_through_faults("ann", 2, "UNDO A 2") == "OK"
    expect ask("bob", 1, "READ A 2026-01-31 1023")
      == "ACCEPT usual entry=3 digits=1023 use=23 expected=30"
  })
}

test "an UNDO that arrives with a VOID and another's reading never removes that reading" {
  with_server(() => {
    save_a_slip()
    racers = [("ann", "UNDO A 2"), ("office", "VOID P 2"), ("bob", "READ A 2026-02-01 1033")]
    answers = simulate(only: [], () => tasks.map(racers, ((name, body)) => ask(name, 2, body)))

    without_slip = "ACCEPT usual entry=3 digits=1033 use=33 expected=31"
    after_slip = "ACCEPT usual entry=3 digits=1033 use=1 expected=1"
    expect answers == ["OK", "ERROR not-latest", without_slip]
      or answers == ["ERROR not-latest", "OK", without_slip]
      or answers == ["ERROR not-latest", "ERROR not-latest", after_slip]

    history = ask("office", 3, "HISTORY P")
    expect history.starts_with("OK\n3 ")
    expect history.contains("digits=1032") == (answers[2] == after_slip)
  })
}

test "a datagram that isn't a request gets no reply" {
  with_server(() => {
    expect send("stranger", "1 ERROR bad-request") == ""
    expect send("stranger", "WM1 1 {"x ".repeat(max_request_size)}") == ""
  })
}

test "a request may have 1,200 bytes and an id of 40 characters, and no more" {
  with_server(() => {
    request = "{token_of("office")} LEAKS"
    expect send("office", "WM1 1 {request}".pad_end(1_200)) == "1 OK"
    expect send("office", "WM1 2 {request}".pad_end(1_201)) == ""

    id = "i".repeat(40)
    expect send("office", "WM1 {id} {request}") == "{id} OK"
    expect send("office", "WM1 {id}i {request}") == ""
  })
}

test "a second server on the same data exits with 3, and the first still answers" {
  with_server(() => {
    expect scenarios.run_command("--listen 127.0.0.1:8091").exit_code == 3
    expect ask("office", 1, install) == "OK entry=1"
  })
}

test "a server that's given one token for both roles exits with 2" {
  with_server(() => {
    readers = "READER_TOKENS=ann:{token_of("office")}"
    expect scenarios.run_command("{readers} --listen 127.0.0.1:8091").exit_code == 2
  })
}

test "the server stops promptly when it's told to" {
  with_server(() => {
    since = checkpoint()
    send_sigterm()
    expect since.exit_codes() == [0] and checkpoint().at - since.at < 1000
  })
}
