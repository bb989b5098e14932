// The wording of replies. README.md explains each one.
import ./accounts { Account }
import ./checks { ReadAgain, Reading }
import ./dials { DialCount, Face }
import ./entries { EntryId }
import ./refusal { Refusal }

// A reading that has just been saved.
pub data Saved { id: EntryId, reading: Reading, before: Account, units_used: Int }

// `expected` is the use that was expected of the present meter.
pub fn verdict(saved: Saved, expected: Int) -> Text {
  outcome = if saved.reading.is_possible_leak {
    "POSSIBLE-LEAK high-use"
  } else {
    "ACCEPT {reason_to_accept(saved)}"
  }

  "{outcome} {details(saved)} expected={saved.before.carried + expected}"
}

fn reason_to_accept(saved: Saved) -> Str {
  reading = saved.reading
  if reading.face != reading.entered { return "corrected" }
  if reading.movement is not :forward { return reading.movement.name }
  if reading.is_confirmed { return "confirmed" }
  if saved.before.estimated is some(units) and units > saved.units_used { return "overestimated" }
  "usual"
}

fn details(saved: Saved) -> Text {
  var text = "entry={Int(saved.id)} digits={saved.reading.face} use={saved.units_used}"
  if saved.before.carried != 0 { text.add(" carried={saved.before.carried}") }
  if saved.before.estimated is some(units) { text.add(" estimated={units}") }
  text
}

pub fn read_again(read_again: ReadAgain) -> Text {
  var reply = "READ-AGAIN {read_again.concern.word} entered={read_again.sighting.face}"
  for suggestion in read_again.suggestions {
    reply.add(" suggest={suggestion.face}:{suggestion.slip.word}")
  }

  reply
}

pub fn wrong_length(entered: Face, dial_count: DialCount) -> Text {
  "READ-AGAIN wrong-length entered={entered} dials={dial_count}"
}

pub fn recorded(saved: Saved) -> Text { "OK {details(saved)}" }

pub fn added(id: EntryId) -> Text { "OK entry={Int(id)}" }

pub fn high_last_use(id: EntryId, last_face: Face, units: Int, expected: Int) -> Text {
  "POSSIBLE-LEAK high-use entry={Int(id)} digits={last_face} use={units} expected={expected}"
}

pub fn refused(refusal: Refusal) -> Text { "ERROR {refusal.word}" }
