// What each command should do to the saved histories, for the claims of `commands.run`. None of
// this runs.
import time { Date }
import ./accounts { Account }
import ./checks { Reading }
import ./dials { Face, Movement }
import ./entries { Entry, EntryId }
import ./names { PropertyId }
import ./protocol { Command, Report }
import ./state { State }

// ## What each command does

pub spec fn is_carried_out(command: Command, author: Str, before: State, after: State) -> Bool {
  match command {
    :install(installation) => after.only_addition(before, installation.property) is some(entry)
      and entry.event is :installed
      and entry.author == author
      and is_about(installation.report, entry.account, entry)
      and entry.account.face == installation.report.face
    :void(property, id) => before.is_latest(property, id)
      and after.entry(property, id) is none
      and after.differs_only_at(before, property, id)
    :undo(meter, id) => any property: PropertyId {
      before.is_latest(property, id)
        and before.entry(property, id) is some(entry)
        and entry.event is :reading(_, _)
        and entry.account.meter == meter
        and after.entry(property, id) is none
        and after.differs_only_at(before, property, id)
    }
    :settle(property, id, finding) => before.entry(property, id) is some(entry)
      and after.entry(property, id) == Entry { ..entry, finding }
      and after.differs_only_at(before, property, id)
    :read(_) => after.has_same_entries(before) or adds_one_entry(command, author, before, after)
    :confirm(_, _) | :record(_, _) | :estimate(_, _) | :replace(_, _, _, _) =>
      adds_one_entry(command, author, before, after)
  }
}

spec fn adds_one_entry(command: Command, author: Str, before: State, after: State) -> Bool {
  any property: PropertyId, id: EntryId {
    before.is_latest(property, id)
      and before.entry(property, id) is some(latest)
      and after.only_addition(before, property) is some(entry)
      and entry.author == author
      and entry.finding is none
      and entry.follows(latest)
      and is_as_sent(command, latest.account, entry)
  }
}

// Whether the entry has the command's own meter, date, digits and movement. `was` is the account
// that it was added to.
spec fn is_as_sent(command: Command, was: Account, entry: Entry) -> Bool {
  now = entry.account
  match (command, entry.event) {
    (:read(report), :reading(reading, _)) => is_about(report, was, entry)
      and reading.face == report.face
      and not reading.is_confirmed
      and moved_as_stated(was, reading, none)
    (:confirm(report, stated), :reading(reading, _)) => is_about(report, was, entry)
      and reading.face == report.face
      and reading.is_confirmed
      and moved_as_stated(was, reading, stated)
    (:record(report, movement), :reading(reading, _)) => is_about(report, was, entry)
      and reading.face == report.face
      and not reading.is_confirmed
      and moved_as_stated(was, reading, movement)
    (:estimate(report, movement), :estimate(face)) => is_about(report, was, entry)
      and face == report.face
      and was.face.units_to(face, movement) is some(units)
      and now.estimated is some(estimated)
      and estimated == was.carried + units
    (:replace(report, movement, meter, first_face), :replaced(face)) => is_about(report, was, entry)
      and face == report.face
      and was.face.units_to(face, movement) is some(units)
      and now.total == was.total + units
      and now.meter == meter
      and now.face == first_face
    else => false
  }
}

spec fn is_about(report: Report, account: Account, entry: Entry) -> Bool {
  account.meter == report.meter and entry.date == report.date
}

spec fn moved_as_stated(was: Account, reading: Reading, stated: Movement?) -> Bool {
  if stated is some(movement) { return reading.movement == movement }
  if reading.face.value >= was.face.value { return reading.movement is :forward }
  reading.movement is :rollover and reading.face.value >= (was.highest_estimate else 0)
}

// ## The harms that no command may do, by the rules in NOTES.md

// Whether some property has a new entry that `is_harmful`, given the account as it stood at that
// property's latest entry before.
spec fn any_new_entry(before: State, after: State, is_harmful: fn(Account, Entry) -> Bool) -> Bool {
  any property: PropertyId, last: EntryId, id: EntryId {
    before.is_latest(property, last)
      and before.entry(property, last) is some(latest)
      and before.entry(property, id) is none
      and after.entry(property, id) is some(entry)
      and is_harmful(latest.account, entry)
  }
}

// ## Exact units

// Whether the same entries are saved, each with the digits, use and totals that it had.
pub spec fn keeps_digits_and_units(before: State, after: State) -> Bool {
  every property: PropertyId, id: EntryId {
    was = before.entry(property, id)
    now = after.entry(property, id)
    now?.event == was?.event and now?.account == was?.account
  }
}

// The command's report, if it says that the dials went back.
pub spec fn report_of_going_back(command: Command) -> Report? {
  match command {
    :confirm(report, some(:backwards)) => report
    :record(report, :backwards) | :estimate(report, :backwards) => report
    :replace(report, :backwards, _, _) => report
    else => none
  }
}

// Whether a new entry has the wrong units for dials that went back to this face.
pub spec fn miscounts_going_back(face: Face, before: State, after: State) -> Bool {
  any_new_entry(before, after, (was, entry) => {
    was.face.units_back_to(face) is some(units) and not credits(units, was, entry)
  })
}

spec fn credits(units: Int, was: Account, entry: Entry) -> Bool {
  if entry.event is :estimate(_) {
    entry.account.estimated is some(estimated) and estimated == was.carried - units
  } else {
    entry.account.total == was.total - units
  }
}

pub proof fn going_back_is_counted(command: Command, author: Str, before: State, after: State) {
  claim if is_carried_out(command, author, before, after)
      and report_of_going_back(command) is some(report) {
    not miscounts_going_back(report.face, before, after)
  }
}

// ## Estimates

// Whether a customer is charged for water although their meter shows less than both its last
// sighting and an estimate. This goes by the units, whatever an entry calls its movement.
pub spec fn charges_below_an_estimate(before: State, after: State) -> Bool {
  any_new_entry(
    before,
    after,
    (was, entry) => is_below_both(was, entry) and entry.account.total >= was.total,
  )
}

spec fn is_below_both(was: Account, entry: Entry) -> Bool {
  seen = match entry.event {
    :reading(reading, _) => reading.face
    :replaced(last_face) => last_face
    :installed | :estimate(_) => return false
  }

  seen.value < was.face.value and seen.value < (was.highest_estimate else 0)
}

pub spec fn states_rollover(command: Command) -> Bool {
  command is :confirm(_, some(:rollover)) | :record(_, :rollover) | :replace(_, :rollover, _, _)
}

// ## Credits

// Whether a new entry lowers a property's total by half a turn of its meter's dials, or more.
pub spec fn credits_half_a_turn(before: State, after: State) -> Bool {
  any_new_entry(before, after, (was, entry) => {
    2 * (was.total - entry.account.total) >= dials.full_turn(was.face.dials)
  })
}

// ## Leaks

// Whether every possible leak is as it was, with any finding.
pub spec fn keeps_leaks_and_findings(before: State, after: State) -> Bool {
  every property: PropertyId, id: EntryId {
    if before.entry(property, id) is some(entry) and entry.is_possible_leak() {
      after.entry(property, id) == entry
    }
  }
}

// ## Taking back

// Whether every entry is as it was, apart from the sender's own of yesterday or later.
pub spec fn keeps_others_and_older_entries(
  sender: Str,
  today: Date,
  before: State,
  after: State,
) -> Bool {
  every property: PropertyId, id: EntryId {
    if before.entry(property, id) is some(entry)
        and (entry.author != sender or entry.date.day_number() < today.day_number() - 1) {
      after.entry(property, id) == entry
    }
  }
}
