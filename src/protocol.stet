// Parses a datagram into a request. README.md describes the protocol.
import time { Date }
import ./dials { Face, Movement }
import ./entries { EntryId, Finding }
import ./names { MeterNumber, PropertyId }
import ./refusal { Refusal }

// The parts that every request has. The reply begins with the same `id`.
pub data Envelope { id: Text, token: Text, body: Text }

// A meter's digits on a date.
pub data Report { meter: MeterNumber, date: Date, face: Face }

pub data Installation { property: PropertyId, report: Report, yearly_use: dials.Value }

pub type Request =
  | command(Command)
  | history(PropertyId, before: EntryId?)
  | leaks(after: EntryId?)
  | unanswered(after: PropertyId?)

pub type Command =
  | read(Report)
  | confirm(Report, Movement?)
  | undo(MeterNumber, EntryId)
  | install(Installation)
  | record(Report, Movement)
  | estimate(Report, Movement)
  | replace(Report, Movement, new_meter: MeterNumber, new_face: Face)
  | void(PropertyId, EntryId)
  | settle(PropertyId, EntryId, Finding)

// Returns none for a datagram of some other protocol. That includes this server's own replies, so
// two servers can't be set to answer each other for ever.
pub fn open_envelope(datagram: [u8]) -> Envelope? {
  words = (try datagram.utf8()).words().list()
  ["WM1", id, token, _, ..] = words[..] else return none
  if id == "WM1" or not names.is_name(id) { return none }
  Envelope { id, token, body: words[3..].join(" ") }
}

pub fn parse(body: Str) -> Request {
  words = body.words().list()
  match words[..] {
    ["HISTORY", property] => :history(parse_property(property), none)
    ["HISTORY", property, before] =>
      :history(parse_property(property), EntryId(parse_number(before)))
    ["LEAKS"] => :leaks(none)
    ["LEAKS", after] => :leaks(EntryId(parse_number(after)))
    ["UNANSWERED"] => :unanswered(none)
    ["UNANSWERED", after] => :unanswered(parse_property(after))
    else => :command(parse_command(words))
  }
}

fn parse_command(words: [Str]) -> Command {
  match words[..] {
    ["READ", meter, date, digits] => :read(parse_report(meter, date, digits))
    ["CONFIRM", meter, date, digits, ..] =>
      :confirm(parse_report(meter, date, digits), parse_movement(words[4..]))
    ["UNDO", meter, id] => :undo(parse_meter(meter), EntryId(parse_number(id)))
    ["INSTALL", property, meter, date, digits, yearly_use] => :install(Installation {
      property: parse_property(property),
      report: parse_report(meter, date, digits),
      yearly_use: dials.Value.of(parse_number(yearly_use)) else fail Refusal.bad_number,
    })
    ["RECORD", meter, date, digits, ..] =>
      :record(parse_report(meter, date, digits), parse_movement(words[4..]) else :forward)
    ["ESTIMATE", meter, date, digits, ..] =>
      :estimate(parse_report(meter, date, digits), parse_movement(words[4..]) else :forward)
    ["REPLACE", meter, date, digits, new_meter, new_digits, ..] => :replace(
      parse_report(meter, date, digits),
      parse_movement(words[6..]) else :forward,
      parse_meter(new_meter),
      parse_face(new_digits),
    )
    ["VOID", property, id] => :void(parse_property(property), EntryId(parse_number(id)))
    ["SETTLE", property, id, finding] =>
      :settle(parse_property(property), EntryId(parse_number(id)), parse_finding(finding))
    else => fail Refusal.bad_request
  }
}

fn parse_report(meter: Str, date: Str, digits: Str) -> Report {
  Report { meter: parse_meter(meter), date: parse_date(date), face: parse_face(digits) }
}

fn parse_movement(last_words: [Str]) -> Movement? {
  match last_words {
    [] => none
    ["ROLLOVER"] => :rollover
    ["BACKWARDS"] => :backwards
    else => fail Refusal.bad_request
  }
}

fn parse_finding(word: Str) -> Finding {
  match word {
    "LEAK" => :leak
    "ORDINARY" => :ordinary
    "CHANGED" => :changed
    else => fail Refusal.bad_request
  }
}

fn parse_property(word: Str) -> PropertyId { PropertyId.of(word) else fail Refusal.bad_name }
fn parse_meter(word: Str) -> MeterNumber { MeterNumber.of(word) else fail Refusal.bad_name }
fn parse_date(word: Str) -> Date { Date.parse(word) else fail Refusal.bad_date }
fn parse_face(word: Str) -> Face { Face.parse(word) else fail Refusal.bad_digits }
fn parse_number(word: Str) -> Int { word.parse_digits(10) else fail Refusal.bad_number }
