// The requests that write. Each edits a draft of the State, which is discarded if it's refused.
part guarantees, old_digits

import time { Date }
import ./accounts { Account, Replacement }
import ./callers { Caller, Role }
import ./checks { ReadAgain, Reading, Sighting }
import ./dials { Face, Movement }
import ./entries { Entry, EntryId, Event }
import ./meaning
import ./names { MeterNumber, PropertyId }
import ./protocol { Command, Installation, Report }
import ./refusal { Refusal }
import ./replies { Saved }
import ./seasons
import ./state { State }

pub table role_for(command: Command) -> Role {
  :read(_)             => :reader
  :confirm(_, _)       => :reader
  :undo(_, _)          => :reader
  :install(_)          => :office
  :record(_, _)        => :office
  :estimate(_, _)      => :office
  :replace(_, _, _, _) => :office
  :void(_, _)          => :office
  :settle(_, _, _)     => :office
}

// Returns the reply. `today` is the date in UTC. guarantees.stet has more claims about this.
pub fn run(edit state: State, caller: Caller, today: Date, command: Command) -> Text {
  // **Exact units.** Each entry still follows from the one before, with no unit lost or counted
  // twice.
  claim if succeeds and (old state).is_valid() { state.is_valid() }

  // Settling never changes anyone's digits, or the units that they're charged.
  claim if succeeds and command is :settle(_, _, _) {
    meaning.keeps_digits_and_units(old state, state)
  }

  // **Estimates.** A rollover below one is saved only if the command says ROLLOVER.
  claim if succeeds and not meaning.states_rollover(command) {
    not meaning.charges_below_an_estimate(old state, state)
  }

  // **Corrections.** What's saved is what was sent, and no other entry is added, changed or lost.
  claim if succeeds {
    meaning.is_carried_out(command, caller.name, old state, state)
  }

  // **Credits.** No CONFIRM takes the dials back by half a turn or more.
  claim if succeeds and command is :confirm(_, _) {
    not meaning.credits_half_a_turn(old state, state)
  }

  // **Leaks.** Nothing that a reader sends removes one, or the office's finding about one.
  claim if succeeds and caller.role is :reader {
    meaning.keeps_leaks_and_findings(old state, state)
  }

  // **Taking back.** An UNDO never removes someone else's entry, or one from before yesterday.
  claim if succeeds and command is :undo(_, _) {
    meaning.keeps_others_and_older_entries(caller.name, today, old state, state)
  }

  // **Roles.** A reader can't use the office's commands.
  claim if caller.role is :reader and command is not :read(_) | :confirm(_, _) | :undo(_, _) {
    fails Refusal.office_only
  }

  // **What has to succeed,** since a server that refused everything would meet the claims above. A
  // valid READ gets its verdict.
  claim if command is :read(report)
      and (old state).is_due_a_reading(report.meter, report.date)
      and report.date.day_number() <= today.day_number() + 1 {
    succeeds
  }

  // A reading can be taken back while it's the latest, unless one of those rules forbids it.
  claim if command is :undo(meter, id)
      and (old state).is_valid()
      and (old state).latest_at(meter, id) is some(entry)
      and entry.event is :reading(reading, _)
      and entry.author == caller.name
      and entry.date.day_number() >= today.day_number() - 1
      and (caller.role is :office or not reading.is_possible_leak) {
    succeeds
  }

  // The office can settle any possible leak, which takes no number and ends no READ-AGAIN.
  claim if command is :settle(property, id, _)
      and caller.role is :office
      and (old state).is_valid() {
    succeeds == ((old state).entry(property, id) is some(entry) and entry.is_possible_leak())
      and state.entries_made == (old state).entries_made
      and identical(state.read_agains, (old state).read_agains)
  }

  caller.check_may_act_as(role_for(command))

  match command {
    :read(report) => read_meter(edit state, begin_visit(state, caller, today, report))
    :confirm(report, stated) =>
      confirm(edit state, begin_visit(state, caller, today, report), stated)
    :undo(meter, id) => undo(edit state, caller, today, meter, id)
    :install(installation) => install(edit state, caller, today, installation)
    :record(report, movement) =>
      record(edit state, begin_visit(state, caller, today, report), movement)
    :estimate(report, movement) =>
      estimate(edit state, begin_visit(state, caller, today, report), movement)
    :replace(report, movement, new_meter, new_face) => {
      replacement = Replacement { last_face: report.face, movement, new_meter, new_face }
      replace_meter(edit state, begin_visit(state, caller, today, report), replacement)
    }
    :void(property, id) => {
      state.remove_latest(property, id)
      "OK"
    }
    :settle(property, id, finding) => {
      state.settle(property, id, finding)
      "OK"
    }
  }
}

// A report that has been matched to its property, and whose date may come next in the history.
data Visit {
  property: PropertyId,
  latest_id: EntryId,
  latest: Entry,
  author: Text,
  date: Date,
  face: Face,
}

spec fn Visit.is_current(self, state: State) -> Bool {
  state.is_latest(@property, @latest_id)
    and state.entry(@property, @latest_id) == @latest
    and @latest.date <= @date
}

spec fn Visit.report(self) -> Report {
  Report { meter: @latest.account.meter, date: @date, face: @face }
}

fn begin_visit(state: State, caller: Caller, today: Date, report: Report) -> Visit {
  claim if succeeds {
    result.is_current(state) and result.report() == report and result.author == caller.name
  }

  property = state.property_served_by(report.meter)
  (latest_id, latest) = state.latest(property)
  check_not_future(report.date, today)
  if report.date < latest.date { fail Refusal.old_date }

  visit = Visit {
    property,
    latest_id,
    latest,
    author: caller.name,
    date: report.date,
    face: report.face,
  }

  visit.check_not_old_digits(state)
  visit
}

// The town's date can be a day ahead of UTC.
fn check_not_future(date: Date, today: Date) {
  if time.days_between(today, date) > 1 { fail Refusal.future_date }
}

fn Visit.check_not_read(self) {
  if @latest.event is :reading(_, _) and @latest.date == @date { fail Refusal.already_read }
}

fn Visit.sighting(self) -> Sighting { Sighting { reader: @author, date: @date, face: @face } }

fn Visit.expected_use(self, state: State) -> seasons.Expected {
  state.expected_use(@property, @latest.account.seen_on, @date)
}

fn Visit.entry(self, event: Event, account: Account) -> Entry {
  Entry { date: @date, author: @author, event, account }
}

fn save_reading(edit state: State, visit: Visit, reading: Reading) -> Saved {
  var account = visit.latest.account
  units_used = account.add_reading(visit.date, reading.face, reading.movement)
  id = state.append(visit.property, visit.entry(:reading(reading, units_used), account))
  Saved { id, reading, before: visit.latest.account, units_used }
}

// ## The reader's commands

fn read_meter(edit state: State, visit: Visit) -> Text {
  proved require visit.is_current(state)

  claim if succeeds and (old state).is_valid() { state.is_valid() }
  claim if succeeds {
    meaning.is_carried_out(:read(visit.report()), visit.author, old state, state)
  }

  visit.check_not_read()
  dial_count = visit.latest.account.face.dials
  if visit.face.dials != dial_count { return replies.wrong_length(visit.face, dial_count) }

  expected = visit.expected_use(state)
  match checks.judge(visit.latest.account, expected, visit.sighting()) {
    :save(reading) => replies.verdict(save_reading(edit state, visit, reading), expected)
    :read_again(judged) => {
      read_again = visit.without_old_digits(state, judged)
      state.read_agains.put(visit.property, read_again)
      replies.read_again(read_again)
    }
  }
}

fn confirm(edit state: State, visit: Visit, stated: Movement?) -> Text {
  proved require visit.is_current(state)

  claim if succeeds and (old state).is_valid() { state.is_valid() }
  claim if succeeds {
    meaning.is_carried_out(:confirm(visit.report(), stated), visit.author, old state, state)
  }

  claim if succeeds { not meaning.credits_half_a_turn(old state, state) }

  read_again = state.read_agains.get(visit.property) else fail Refusal.nothing_to_confirm
  expected = visit.expected_use(state)
  reading = checks.confirm(visit.latest.account, expected, read_again, visit.sighting(), stated)
  replies.verdict(save_reading(edit state, visit, reading), expected)
}

fn undo(edit state: State, caller: Caller, today: Date, meter: MeterNumber, id: EntryId) -> Text {
  property = state.property_served_by(meter)
  (latest_id, latest) = state.latest(property)
  if latest_id != id { fail Refusal.not_latest }
  if not may_take_back(caller, today, latest) { fail Refusal.ask_office }

  state.remove_latest(property, id)
  "OK"
}

// A reading from before yesterday may have been billed, and only the office may remove a possible
// leak.
fn may_take_back(caller: Caller, today: Date, entry: Entry) -> Bool {
  entry.event is :reading(_, _)
    and entry.author == caller.name
    and time.days_between(entry.date, today) <= 1
    and (caller.role is :office or not entry.is_possible_leak())
}

// ## The office's commands

fn install(edit state: State, caller: Caller, today: Date, installation: Installation) -> Text {
  claim if succeeds and (old state).is_valid() { state.is_valid() }
  claim if succeeds {
    meaning.is_carried_out(:install(installation), caller.name, old state, state)
  }

  Installation { property, report, yearly_use } = installation
  check_not_future(report.date, today)
  state.add_property(property, yearly_use)
  state.place_meter(report.meter, property)
  account = Account(report.meter, report.face, report.date)
  entry = Entry { date: report.date, author: caller.name, event: :installed, account }
  replies.added(state.append(property, entry))
}

fn record(edit state: State, visit: Visit, movement: Movement) -> Text {
  proved require visit.is_current(state)

  claim if succeeds and (old state).is_valid() { state.is_valid() }
  claim if succeeds {
    meaning.is_carried_out(:record(visit.report(), movement), visit.author, old state, state)
  }

  visit.check_not_read()
  replies.recorded(save_reading(edit state, visit, Reading.from_office(visit.face, movement)))
}

fn estimate(edit state: State, visit: Visit, movement: Movement) -> Text {
  proved require visit.is_current(state)

  claim if succeeds and (old state).is_valid() { state.is_valid() }
  claim if succeeds {
    meaning.is_carried_out(:estimate(visit.report(), movement), visit.author, old state, state)
  }

  visit.check_not_read()
  var account = visit.latest.account
  account.add_estimate(visit.face, movement)
  replies.added(state.append(visit.property, visit.entry(:estimate(visit.face), account)))
}

fn replace_meter(edit state: State, visit: Visit, replacement: Replacement) -> Text {
  spec command = Command.replace(
    visit.report(),
    replacement.movement,
    replacement.new_meter,
    replacement.new_face,
  )

  proved require visit.is_current(state) and replacement.last_face == visit.face

  claim if succeeds and (old state).is_valid() { state.is_valid() }
  claim if succeeds {
    meaning.is_carried_out(command, visit.author, old state, state)
  }

  // **Unusual use.** The office is warned, and the entry is marked, just when the old meter's last
  // use is higher than usual.
  claim if succeeds {
    visit.latest.account.face.units_to(visit.face, replacement.movement) is some(units)
      and state.only_addition(old state, visit.property) is some(entry)
      and last Visit.expected_use(visit) returned usual
      and if units > 2 * usual + 2 {
        result.starts_with("POSSIBLE-LEAK ") and entry.high_last_use == units
      } else {
        result.starts_with("OK ") and entry.high_last_use is none
      }
  }

  var account = visit.latest.account
  last_use = account.units_to(visit.face, replacement.movement)
  account.replace_meter(visit.date, replacement)
  state.place_meter(replacement.new_meter, visit.property)

  // This comes before saving, which would leave out some of the old meter's periods.
  expected = visit.expected_use(state)
  high_last_use = if seasons.is_above_usual(last_use, expected) { some(last_use) } else { none }
  entry = Entry {
    ..visit.entry(:replaced(replacement.last_face), account),
    high_last_use,
    unanswered: visit.read_again_digits(state),
  }

  id = state.append(visit.property, entry)
  if high_last_use is none { return replies.added(id) }
  replies.high_last_use(id, visit.face, last_use, expected)
}
