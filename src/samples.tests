// Shorthands for the other tests.
import time { Date }
import ./accounts { Account }
import ./callers { Caller }
import ./commands
import ./dials { Face }
import ./follow_ups
import ./history
import ./protocol
import ./replies
import ./state { State }

pub fn shown(digits: Str) -> Face { Face.parse(digits) else panic("those aren't digits") }

pub fn day(text: Str) -> Date { Date.parse(text) else panic("that isn't a date") }

pub fn account_at(digits: Str) -> Account { Account("M1", shown(digits), day("2020-01-01")) }

// All that a reader might enter after making one slip.
pub fn slips_of(actual: Str) -> List<Text> {
  var mistyped = List<Text>()
  for at in 0..actual.size - 1 {
    mistyped.push("{actual[..at]}{Char(actual[at + 1])}{Char(actual[at])}{actual[at + 2..]}")
  }

  for digit in 0..10 {
    mistyped.push("{actual[1..]}{digit}")
    for at in 0..actual.size { mistyped.push("{actual[..at]}{digit}{actual[at + 1..]}") }
  }

  mistyped
}

// Handles a request as requests.stet does, but without a disk. A refused request's draft is
// discarded.
pub fn ask(edit state: State, name: Str, body: Str, today: Date = day("2040-01-01")) -> Text {
  caller = Caller { name, role: if name == "office" { :office } else { :reader } }
  var draft = copy state
  reply = carry_out(edit draft, caller, today, body) catch refusal {
    return replies.refused(refusal)
  }

  state = draft
  reply
}

fn carry_out(edit state: State, caller: Caller, today: Date, body: Str) -> Text {
  match protocol.parse(body) {
    :command(command) => commands.run(edit state, caller, today, command)
    :history(property, before) => history.page(state, caller, property, before)
    :leaks(after) => follow_ups.leaks(state, caller, after)
    :unanswered(after) => follow_ups.unanswered(state, caller, after)
  }
}

// The number that follows `name=` in a reply.
pub fn field(reply: Str, name: Str) -> Int? {
  reply.words().filter_map(word => word.strip_prefix("{name}=")).first()?.to_int()
}
