// Runs the built server on real sockets. A town's records are loaded and read by many handhelds at
// once, the server is killed in between, and the largest requests and replies are tried.
//
// It runs in an empty folder, with the program's path in PROGRAM and a free port in PORT.
import exec
import net
import settings
import tasks
import time

const handhelds = 50
const meters_each = 40
const reader_token: Literal = "reader-0123456789abcdef"
const office_token: Literal = "office-0123456789abcdef"
const long_name_token: Literal = "long-0123456789abcdef"
const leaks_each = 25
const max_datagram_size = 1_200

// Five of these make the longest name that a caller can have, which is 255 bytes.
const part: Literal = "nnnnnnnnnnnnnnnnnnnnnnnnnnnnnnnnnnnnnnnnnnnnnnnnnnn"

type Client { socket: net.Socket, token: Text, requests_made: Int = 0 }

fn Client.new(port: net.Port, token: Str) -> Client {
  :ok(socket) = Udp.connect("127.0.0.1", port) else panic("no socket")
  Client { socket, token }
}

// Sends the request until it's answered, as a handheld does, and returns the reply without its id.
fn Client.ask(edit self, body: Str) -> Text {
  @requests_made += 1
  id = @requests_made.zero_pad(40)
  for _ in 0..30 {
    _ = Udp.write(@socket, "WM1 {id} {@token} {body}".pad_end(max_datagram_size))
    var bytes = List<u8>()
    while tasks.limit_waits(1s, () => Udp.receive(@socket, edit bytes, max_datagram_size))
        is :ok(_, _) {
      reply = bytes.utf8_lossy()
      if reply.strip_prefix("{id} ") is some(rest) { return rest }
      bytes.clear()
    }
  }

  panic("no reply to {body}")
}

fn Client.check(edit self, body: Str, wanted: Str) {
  reply = @ask(body)
  if not reply.contains(wanted) { panic("{body} got {reply}") }
}

fn load_route(port: net.Port, route: Int) {
  var office = Client(port, office_token)
  for stop in 0..meters_each {
    meter = "M{route}-{stop}"
    office.check("INSTALL house-{route}-{stop} {meter} 2020-01-01 9900 365", "OK")
    office.check("RECORD {meter} 2020-03-21 9980", "OK")
  }
}

fn walk_route(port: net.Port, route: Int) {
  var reader = Client(port, reader_token)
  for stop in 0..meters_each {
    reader.check("READ M{route}-{stop} 2020-04-20 0100", "suggest=0010:swapped")
    reader.check("CONFIRM M{route}-{stop} 2020-04-20 0010", " use=30 ")
  }
}

// Nothing is expected on the date of a reading, so each of these is a possible leak.
fn raise_leaks(port: net.Port, route: Int) {
  var office = Client(port, office_token)
  for stop in 0..meters_each {
    meter = "M{route}-{stop}"
    for at in 0..leaks_each {
      digits = 1000 + 100 * at
      office.check("REPLACE {meter} 2020-04-20 {digits} {meter} {digits}", "POSSIBLE-LEAK")
    }
  }
}

fn take_back_readings(port: net.Port, route: Int) {
  var reader = Client(port, reader_token)
  for stop in 0..meters_each {
    meter = "M{route}-{stop}"
    report = "{meter} {time.date(Clock.now())} {1000 + 100 * (leaks_each - 1)}"
    reader.check("READ {report}", "READ-AGAIN low-use")
    reader.check("UNDO {meter} {entry_in(reader.ask("CONFIRM {report}"))}", "OK")
  }
}

fn entry_in(reply: Str) -> Str {
  rest = reply.cut_text("entry=").1 else panic("there's no entry in {reply}")
  rest.cut(' ').0
}

fn Client.check_length(edit self, list: Str, wanted: Int) {
  var length = 0, after = ""
  loop {
    page = @ask("{list} {after}")
    length += page.lines().size - 1
    after = page.lines()[0].cut('=').1 else break
  }

  if length != wanted { panic("{list} has {length} lines in all, and not {wanted}") }
}

// The longest names, the most dials, and two thousand years between readings.
fn try_the_largest(port: net.Port) {
  var office = Client(port, office_token)
  name = "x".repeat(40)
  most = "9".repeat(12)
  office.check("INSTALL {name} {name} 0000-01-01 {most} {most}", "OK")
  for day in 1..=9 {
    report = "{name} 2020-01-0{day} {"9".repeat(11)}{9 - day}"
    office.check("READ {report}", "READ-AGAIN below-last-reading")
    office.check("CONFIRM {report} ROLLOVER", " use={most} ")
  }

  office.check("HISTORY {name}", "OK more-before=")

  // Replacements with possible leaks have the longest lines.
  for last_digit in 1..=6 {
    digits = "{"8".repeat(11)}{last_digit}"
    office.check("REPLACE {name} 2020-01-09 {digits} {name} {most} ROLLOVER", "POSSIBLE-LEAK")
  }

  office.check("HISTORY {name}", " old-digits=888888888881 possible-leak=888888888891 by=office")
}

// The most dials go as far back past zero as they can, and then the meter is replaced.
fn try_the_furthest_back(port: net.Port) {
  var office = Client(port, office_token)
  name = "y".repeat(40)
  zero = "0".repeat(12)
  visit = "{name} 2024-02-29"
  office.check("INSTALL {name} {name} 0000-02-29 {zero} 0", "OK")
  office.check("ESTIMATE {visit} 500000000000 BACKWARDS", "ERROR not-lower")
  office.check("ESTIMATE {visit} 500000000001 BACKWARDS", "OK")
  office.check("READ {visit} 500000000001", "READ-AGAIN high-use")
  for command in ["CONFIRM", "RECORD"] {
    reply = office.ask("{command} {visit} 500000000001 BACKWARDS")
    if not reply.contains(" use=-499999999999 ") { panic("{command} got {reply}") }
    office.check("VOID {name} {entry_in(reply)}", "OK")
  }

  office.check("READ {visit} 500000000002", "READ-AGAIN high-use")
  office.check("REPLACE {visit} 500000000001 {name} {zero} BACKWARDS", "OK")
  office.check("READ {visit} 500000000002", "ERROR meter-replaced")
  office.check("READ {visit} {zero}", " carried=-499999999999 ")
}

// Six lines with this caller's name wouldn't fit in a packet, and a Client drops a longer reply.
fn try_the_longest_lines(port: net.Port) {
  var office = Client(port, long_name_token)
  most = "9".repeat(12)
  for house in 0..7 {
    name = "{house}".repeat(40)
    office.check("INSTALL {name} {name} 0000-01-01 {most} 0", "OK")
    for last_digit in 1..=6 {
      digits = "{"8".repeat(11)}{last_digit}"
      reply = office.ask("REPLACE {name} 2020-01-09 {digits} {name} {most} ROLLOVER")
      office.check("SETTLE {name} {entry_in(reply)} ORDINARY", "OK")
    }

    mistake = office.ask("RECORD {name} {time.date(Clock.now())} {most}")
    office.check("UNDO {name} {Int.max_value()}", "ERROR not-latest")
    office.check("UNDO {name} {entry_in(mistake)}", "OK")

    office.check("READ {name} 2020-01-10 {"7".repeat(12)}", "READ-AGAIN below-last-reading")
    office.check_length("HISTORY {name}", 7)
  }

  office.check_length("UNANSWERED", 7)
}

fn start_server(port: net.Port) -> exec.Child {
  program = Env.get("PROGRAM") else panic("PROGRAM isn't set")
  command = exec.any_program(program, ["--listen", "127.0.0.1:{port}"])
  options = exec.Start {
    output: :pipe,
    error: :inherit,
    settings: [
      exec.EnvVar { name: "READER_TOKENS", value: "ann:{reader_token}" },
      exec.EnvVar {
        name: "OFFICE_TOKENS",
        value: "office:{office_token},{part}{part}{part}{part}{part}:{long_name_token}",
      },
    ],
  }

  :started(server) = exec.start(command, options) else panic("the server didn't start")
  if Exec.stream(server, :output)?.next() is none { panic("the server didn't start") }
  server
}

fn main() {
  port = settings.port("PORT") else panic("PORT isn't set")
  first = start_server(port)
  _ = tasks.map_index(handhelds, route => load_route(port, route))
  _ = exec.stop(first, :kill, 10s)

  second = start_server(port)
  _ = tasks.map_index(handhelds, route => walk_route(port, route))
  _ = tasks.map_index(handhelds, route => raise_leaks(port, route))
  _ = tasks.map_index(handhelds, route => take_back_readings(port, route))
  var office = Client(port, office_token)
  office.check_length("LEAKS", handhelds * meters_each * leaks_each)

  try_the_largest(port)
  try_the_furthest_back(port)
  try_the_longest_lines(port)
  if exec.stop(second, :term, 10s) is not :exited(0) { panic("the server didn't stop cleanly") }
}
