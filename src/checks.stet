// Decides whether a reading is accepted, is a possible leak, or has to be read again.
import time { Date }
import server/store
import ./accounts { Account }
import ./dials { Face, Movement }
import ./refusal { Refusal }
import ./seasons { Expected }
import ./slips { Suggestion }

const max_suggestions = 3

// What a reader says that a meter shows.
pub data Sighting { reader: Text, date: Date, face: Face }

// A reading that may be saved. Only this module can make one.
pub type Reading {
  pub readonly entered: Face,
  pub readonly face: Face,
  pub readonly movement: Movement,
  pub readonly is_possible_leak: Bool = false,
  pub readonly is_confirmed: Bool = false,
}
  // **Corrections.** Unless the reader has confirmed them, the digits are those that were entered.
  claim @is_confirmed or @face == @entered

pub Reading is store.Row

// The office's own readings, such as those from before the server was in use, aren't judged.
pub fn Reading.from_office(face: Face, movement: Movement) -> Reading {
  Reading { entered: face, face, movement }
}

pub table Concern | word: Str {
  low             | "low-use"
  high            | "high-use"
  below_last      | "below-last-reading"
  below_estimate  | "below-estimate"
}

// A sighting that the reader is asked to look at again. It's open until it's answered or lapses.
pub data ReadAgain { sighting: Sighting, concern: Concern, suggestions: List<Suggestion> }

pub type Verdict = save(Reading) | read_again(ReadAgain)

// Whether a face deserves no second look. The use has to be usual, and a rollover also has to be
// of under half a turn, and not end below an estimate.
pub spec fn is_ordinary(account: Account, expected: Expected, face: Face) -> Bool {
  rise = face.value - account.face.value
  turn = dials.full_turn(account.face.dials)
  units = if rise < 0 { rise + turn } else { rise }
  face.dials == account.face.dials
    and expected / 2 - 2 <= units <= 2 * expected + 2
    and (rise >= 0 or (2 * units < turn and face.value >= (account.highest_estimate else 0)))
}

spec fn has_ordinary_original(account: Account, expected: Expected, entered: Face) -> Bool {
  any original in slips.possible_originals(entered) {
    is_ordinary(account, expected, original.face)
  }
}

// `expected` is the use that's expected of this meter since it was last seen.
pub fn judge(account: Account, expected: Expected, sighting: Sighting) -> Verdict {
  spec rise = sighting.face.value - account.face.value
  spec turn = dials.full_turn(account.face.dials)

  claim succeeds == (sighting.face.dials == account.face.dials)

  // **Corrections.** What's saved or asked about is what the reader entered.
  claim if succeeds {
    match result {
      :save(reading) => reading.face == sighting.face
        and reading.entered == sighting.face
        and not reading.is_confirmed
      :read_again(read_again) => read_again.sighting == sighting
    }
  }

  // **Estimates.** A reading below an estimate is saved only if the dials simply went forward.
  claim if succeeds and result is :save(reading) and account.highest_estimate is some(estimate) {
    if sighting.face.value < estimate { reading.movement is :forward and rise >= 0 }
  }

  // **Movement.** Dials that stand a little lower than last time are never billed as most of a
  // turn, and higher ones are taken to have gone forward.
  claim if succeeds and result is :save(reading) and rise < 0 {
    reading.movement is :rollover and 2 * (rise + turn) < turn
  }

  claim if succeeds and result is :save(reading) and rise >= 0 { reading.movement is :forward }

  // **Unusual use.** A reading is saved as ordinary just when it deserves no second look.
  claim (succeeds and result is :save(reading) and not reading.is_possible_leak)
    == is_ordinary(account, expected, sighting.face)

  // So usual use with no rollover is always accepted.
  claim if succeeds and seasons.level(rise, expected) is :usual {
    result is :save(reading) and reading.movement is :forward and not reading.is_possible_leak
  }

  // **Leaks.** One is reported just when use is high but believable, and no slip explains it.
  claim if succeeds {
    (result is :save(reading) and reading.is_possible_leak)
      == (2 * expected + 2 < rise <= 10 * expected + 20
        and not has_ordinary_original(account, expected, sighting.face))
  }

  // **Second looks.** The reason that the reader is given is true.
  claim if succeeds and result is :read_again(read_again) {
    is_below_estimate = sighting.face.value < (account.highest_estimate else 0)
    match read_again.concern {
      :low => 0 <= rise < expected / 2 - 2
      :high => rise > 2 * expected + 2
      :below_last => rise < 0 and not is_below_estimate
      :below_estimate => rise < 0 and is_below_estimate
    }
  }

  // **Suggestions.** Each is one slip away, and would have been accepted if it had been entered.
  claim if succeeds and result is :read_again(read_again) {
    every suggestion in read_again.suggestions {
      slips.possible_originals(sighting.face).has(suggestion)
        and is_ordinary(account, expected, suggestion.face)
    }
  }

  claim if succeeds and result is :read_again(read_again) {
    read_again.suggestions.size <= 3
      and (read_again.suggestions.size > 0)
        == has_ordinary_original(account, expected, sighting.face)
  }

  face = sighting.face
  if face.dials != account.face.dials { fail Refusal.wrong_length }
  if usual_advance(account, expected, face) is some(advance) {
    return :save(Reading { entered: face, face, movement: advance.movement })
  }

  suggestions = corrections(account, expected, face)
  units = account.face.units_to(face, :forward) else {
    concern: Concern = if account.is_below_an_estimate(face) {
      :below_estimate
    } else {
      :below_last
    }

    return :read_again(ReadAgain { sighting, concern, suggestions })
  }

  match seasons.level(units, expected) {
    :high if suggestions.is_empty() =>
      :save(Reading { entered: face, face, movement: :forward, is_possible_leak: true })
    :high | :extreme => :read_again(ReadAgain { sighting, concern: :high, suggestions })
    :low => :read_again(ReadAgain { sighting, concern: :low, suggestions })
    :usual => panic("usual use was accepted above")
  }
}

// The reader has looked again, and `sighting` has the digits that they entered before or one of the
// suggestions. `stated` is what they say about how the dials got there, if anything.
pub fn confirm(
  account: Account,
  expected: Expected,
  read_again: ReadAgain,
  sighting: Sighting,
  stated: Movement?,
) -> Reading {
  spec rise = sighting.face.value - account.face.value
  spec turn = dials.full_turn(account.face.dials)
  spec is_suggested = any suggestion in read_again.suggestions { suggestion.face == sighting.face }

  // **Corrections.** Only the reader who was asked can confirm, and the digits saved are theirs.
  claim if succeeds {
    sighting.reader == read_again.sighting.reader
      and result.face == sighting.face
      and result.entered == read_again.sighting.face
  }

  // It answers the READ-AGAIN of that date, with the digits entered or suggested.
  claim if succeeds {
    sighting.date == read_again.sighting.date
      and (sighting.face == read_again.sighting.face or is_suggested)
      and result.is_confirmed
  }

  // **Movement.** What the reader states is what's saved. If they state nothing, lower digits pass
  // only as a rollover that a READ of them would have passed.
  claim if succeeds {
    account.face.units_to(result.face, result.movement) is not none
  }

  claim if succeeds and stated is some(movement) { result.movement == movement }
  claim if succeeds and stated is none and rise < 0 {
    result.movement is :rollover and is_ordinary(account, expected, sighting.face)
  }

  // **Credits.** A reader can stand by what they entered, if they say truly how the dials moved,
  // unless that's back by half a turn or more.
  claim if sighting == read_again.sighting
      and account.face.units_to(sighting.face, stated else Movement.forward) is some(moved) {
    succeeds == (-2 * moved < turn)
  }

  // **Estimates.** Confirming the digits isn't enough. The reader has to state the rollover.
  claim if succeeds
      and result.movement is :rollover
      and account.highest_estimate is some(estimate) {
    sighting.face.value >= estimate or stated is some(:rollover)
  }

  // **Unusual use.** Confirming high use doesn't make it ordinary.
  claim if succeeds {
    units = match result.movement {
      :rollover => rise + turn
      :backwards if rise > 0 => rise - turn
      else => rise
    }

    result.is_possible_leak == (units > 2 * expected + 2)
  }

  asked = read_again.sighting
  if sighting.reader != asked.reader or sighting.date != asked.date {
    fail Refusal.nothing_to_confirm
  }

  face = sighting.face
  if face != asked.face and not read_again.suggests(face) { fail Refusal.not_suggested }

  movement = stated else usual_advance(account, expected, face)?.movement else Movement.forward
  units = account.units_to(face, movement)
  if -units >= dials.full_turn(face.dials) / 2 { fail Refusal.too_far_back }

  is_possible_leak = seasons.is_above_usual(units, expected)
  Reading { entered: asked.face, face, movement, is_possible_leak, is_confirmed: true }
}

// **Suggestions.** A reader who takes one is never refused, and never raises a leak by it. The
// dials are taken to have moved just as if those digits had been entered in the first place.
pub proof fn suggestions_can_be_confirmed(
  account: Account,
  expected: Expected,
  entered: Sighting,
  suggestion: Suggestion,
) {
  spec corrected = Sighting { ..entered, face: suggestion.face }

  claim if judge(account, expected, entered) returns :read_again(read_again)
      and read_again.suggestions.has(suggestion) {
    confirm(account, expected, read_again, corrected, none) returns confirmed
      and judge(account, expected, corrected) returns :save(direct)
      and confirmed.movement == direct.movement
      and not confirmed.is_possible_leak
  }
}

fn ReadAgain.suggests(self, face: Face) -> Bool {
  @suggestions.any(suggestion => suggestion.face == face)
}

data Advance { movement: Movement, units: Int }

// Returns how the dials got to this face, if that can be accepted without asking the reader.
fn usual_advance(account: Account, expected: Expected, face: Face) -> Advance? {
  movement: Movement = if face.value >= account.face.value { :forward } else { :rollover }
  units = try account.face.units_to(face, movement)
  if seasons.level(units, expected) is not :usual { return none }
  if movement is :rollover and not may_assume_rollover(account, face, units) { return none }
  Advance { movement, units }
}

fn may_assume_rollover(account: Account, face: Face, units: Int) -> Bool {
  not account.is_below_an_estimate(face) and units < dials.full_turn(face.dials) / 2
}

// The faces that are one slip away and would have been accepted. The likeliest slips come first,
// and then the faces that are closest to the expected use.
fn corrections(account: Account, expected: Expected, entered: Face) -> List<Suggestion> {
  fitting = slips.possible_originals(entered).filter_map(suggestion => {
    advance = try usual_advance(account, expected, suggestion.face)
    (suggestion, (advance.units - expected).abs())
  })

  ranked = fitting.sorted_by(((suggestion, distance)) => (Int(suggestion.slip), distance))
  ranked.first_items(max_suggestions).map(((suggestion, _)) => suggestion)
}
