// Shorthands for the other tests.
import time { Date }
import ./accounts { Account }
import ./callers { Caller }
import ./commands
import ./dials { Face }
import ./follow_ups
import ./history
import ./protocol
import ./replies
import ./state { State }

pub fn shown(digits: Str) -> Face { Face.parse(digits) else panic("those aren't digits") }

pub fn day(text: Str) -> Date { Date.parse(text) else panic("that isn't a date") }

pub fn account_at(digits: Str) -> Account { Account("A", shown(digits), day("2026-01-01")) }

// All that a reader might enter after making one slip.
pub fn slips_of(actual: Str) -> List<Text> {
  var mistyped = List<Text>()
  for at in 0..actual.size - 1 {
    mistyped.push("{actual[..at]}{Char(actual[at + 1])}{Char(actual[at])}{actual[at + 2..]}")
  }

  for digit in 0..10 {
    mistyped.push("{actual[1..]}{digit}")
    for at in 0..actual.size { mistyped.push("{actual[..at]}{digit}{actual[at + 1..]}") }
  }

  mistyped
}

// ## Sending requests

// Handles requests as requests.stet does, but with no disk, and no memory of its replies.
pub data Server { state: State = State.new(), today: Date = day("2040-01-01") }

// A server that has property P, whose meter A shows these digits. It's expected to use a unit a
// day, which makes 30 by 2026-01-31. The requests in `then` are sent by `send_all`.
pub fn house_at(digits: Str, since: Str = "2026-01-01", then: [Str] = []) -> Server {
  var server = Server {}
  expect server.ask("office", "INSTALL P A {since} {digits} 365") == "OK entry=1"
  server.send_all(then)
  server
}

// Ann's READ of the `entered` digits on 2026-01-31 has an open READ-AGAIN.
pub fn told_to_read_again(last: Str, entered: Str) -> Server {
  var server = house_at(last)
  expect server.ask("ann", "READ A 2026-01-31 {entered}").starts_with("READ-AGAIN")
  server
}

// Ann sends each READ and CONFIRM, which mustn't be refused. The office sends the rest, which have
// to get OK.
pub fn Server.send_all(edit self, bodies: [Str]) {
  for body in bodies {
    if body.cut(' ').0 is "READ" | "CONFIRM" {
      expect not @ask("ann", body).starts_with("ERROR")
    } else {
      expect @ask("office", body).starts_with("OK")
    }
  }
}

// Anyone but "office" is a reader. A refused request's draft is discarded.
pub fn Server.ask(edit self, name: Str, body: Str, today: Date? = none) -> Text {
  caller = Caller { name, role: if name == "office" { :office } else { :reader } }
  var draft = copy @state
  reply = carry_out(edit draft, caller, today else @today, body) catch refusal {
    return replies.refused(refusal)
  }

  @state = draft
  reply
}

fn carry_out(edit state: State, caller: Caller, today: Date, body: Str) -> Text {
  match protocol.parse(body) {
    :command(command) => commands.run(edit state, caller, today, command)
    :history(property, before) => history.page(state, caller, property, before)
    :leaks(after) => follow_ups.leaks(state, caller, after)
    :unanswered(after) => follow_ups.unanswered(state, caller, after)
  }
}

// The number that follows `name=` in a reply.
pub fn field(reply: Str, name: Str) -> Int? {
  reply.words().filter_map(word => word.strip_prefix("{name}=")).first()?.to_int()
}
