// The stored data, and the rules that every change to it has to follow.
part invariants

import time { Date }
import server/saved_state
import server/store
import ./checks { ReadAgain, Sighting }
import ./dials
import ./entries { Entry, EntryId, Finding }
import ./names { MeterNumber, PropertyId }
import ./periods
import ./receipts { Receipts }
import ./refusal { Refusal }
import ./seasons

data Property {
  yearly_use: dials.Value,  // The office's figure, which stands in until there's a history.
}

// Where a meter is, or was when it was last in service.
data Placement { property: PropertyId }

// The store keeps this up to date, and builds it for entries that were saved without it.
data HistoryIndexes { open_leaks: store.Index<EntryId> }

HistoryIndexes is store.Indexes<(PropertyId, EntryId), Entry> {
  fn add_keys(edit self, key: (PropertyId, EntryId), entry: Entry) {
    claim every id: EntryId {
      @open_leaks.has(id)
        == ((old @open_leaks).has(id)
          or (id == key.1 and entry.is_possible_leak() and entry.finding is none))
    }

    if entry.is_possible_leak() and entry.finding is none { @open_leaks.add(key.1) }
  }
}

pub type State {
  properties: store.Table<PropertyId, Property> = store.Table(),
  meters: store.Table<MeterNumber, Placement> = store.Table(),
  pub readonly history: store.Table<(PropertyId, EntryId), Entry, store.OnDisk, HistoryIndexes> =
    store.Table(),
  pub readonly entries_made: Int = 0,
  findings_made: Int = 0,  // Including those that replaced another, or said the same again.

  // Each property's open READ-AGAIN: its latest, if no entry has been added or removed since.
  pub read_agains: store.Table<PropertyId, ReadAgain> = store.Table(),

  pub receipts: Receipts = Receipts.new(),
}

pub State is store.Tables { read_agains as "doubts" }

pub const database = saved_state.Database<State>.new()

pub fn State.new() -> State { State {} }

// The requests that have saved an entry or a finding. Each has to be remembered for good.
pub fn State.lasting_requests(self) -> i128 { i128(@entries_made) + @findings_made }

pub State is saved_state.Stored {
  // This runs after every change, and nothing is saved if a rule is broken.
  fn rules(before: State, after: State, edit tx: saved_state.Tx) {
    is_unedited = after.history.all_changes(before.history, (_, was, now) => {
      saved = was else return true
      edited = now else return true
      edited == Entry { ..saved, finding: edited.finding }
        and edited.finding is not none
        and after.findings_made > before.findings_made
    })

    kept_unedited =
      tx.keeps_rule("an entry is never edited, except to record a finding", is_unedited)
    proved require kept_unedited

    // **Corrections.** Only the reader who was asked can have other digits saved.
    were_asked = after.history.all_changes(before.history, ((property, _), was, now) => {
      if was is not none { return true }  // By the rule above, its digits haven't changed.
      entry = now else return true
      :reading(reading, _) = entry.event else return true
      entry.account.face == reading.entered
        or before.read_agains.get(property)?.sighting
          == Sighting { reader: entry.author, date: entry.date, face: reading.entered }
    })

    kept_were_asked = tx.keeps_rule(
      "entered digits are replaced only by the reader who was asked about them",
      were_asked,
    )
    proved require kept_were_asked

    // **Repeats.** Each request that saves something counts once.
    replies = after.receipts.lasting
    earlier_replies = before.receipts.lasting
    counts_once = replies.all_changes(earlier_replies, (_, was, _) => was is none)
      and replies.size() - earlier_replies.size()
        == after.lasting_requests() - before.lasting_requests()
    kept_counts_once = tx.keeps_rule(
      "each entry or finding comes from a new request, which is never forgotten",
      counts_once,
    )
    proved require kept_counts_once

    if not tx.skips_proof {
      proved require if before.is_valid() { after.is_valid() }
    }
  }
}

// ## Properties and meters

// Add the property's first entry in the same change.
pub fn State.add_property(edit self, property: PropertyId, yearly_use: dials.Value) {
  if @properties.has(property) { fail Refusal.property_exists }
  @properties.insert(property, Property { yearly_use })
}

pub fn State.property_served_by(self, meter: MeterNumber) -> PropertyId {
  placement = @meters.get(meter) else fail Refusal.unknown_meter
  if not @has_meter(placement.property, meter) { fail Refusal.meter_replaced }
  placement.property
}

pub fn State.place_meter(edit self, meter: MeterNumber, property: PropertyId) {
  if @meters.get(meter)?.property is some(other)
      and other != property
      and @has_meter(other, meter) {
    fail Refusal.meter_in_use
  }

  @meters.put(meter, Placement { property })
}

fn State.has_meter(self, property: PropertyId, meter: MeterNumber) -> Bool {
  (_, latest) = @latest(property)
  latest.account.meter == meter
}

// ## History

pub fn State.latest(self, property: PropertyId) -> (EntryId, Entry) {
  @find_latest(property) else panic("a property's history begins with its installation")
}

fn State.find_latest(self, property: PropertyId) -> (EntryId, Entry)? {
  claim match result {
    some((id, entry)) => @is_latest(property, id) and @entry(property, id) == entry
    none => every id: EntryId { @entry(property, id) is none }
  }

  var newest_first = @history.all().under(property).reversed()
  row = try newest_first.next()
  (row.key().1, row.value())
}

// Returns at most `count` entries, newest first.
pub fn State.entries_before(
  self,
  property: PropertyId,
  before: EntryId?,
  count: Size,
) -> List<(EntryId, Entry)> {
  if not @properties.has(property) { fail Refusal.unknown_property }
  end = before else EntryId(@entries_made + 1)
  rows = @history.all().under(property).before((property, end)).reversed().limit(count).to_list()
  rows.map((((_, id), entry)) => (id, entry))
}

pub fn State.append(edit self, property: PropertyId, entry: Entry) -> EntryId {
  claim if (old self).is_valid() and (old self).may_come_next(property, entry) { @is_valid() }
  claim @only_addition(old self, property) == entry

  @entries_made += 1
  id = EntryId(@entries_made)
  @history.insert((property, id), entry)
  @read_agains.remove(property)
  id
}

// Undoes the property's latest entry, which has to be the one with this id.
pub fn State.remove_latest(edit self, property: PropertyId, id: EntryId) {
  claim if succeeds and (old self).is_valid() { @is_valid() }
  claim if succeeds {
    (old self).is_latest(property, id)
      and @entry(property, id) is none
      and @differs_only_at(old self, property, id)
  }

  // A reading leaves the same meter in service, so nothing can stand in the way of removing one.
  claim if (old self).is_valid()
      and (old self).is_latest(property, id)
      and (old self).entry(property, id)?.event is some(:reading(_, _)) {
    succeeds
  }

  (latest_id, latest) = @find_latest(property) else fail Refusal.unknown_property
  if latest_id != id { fail Refusal.not_latest }

  @history.remove((property, id))
  @read_agains.remove(property)
  @meters.remove(latest.account.meter)
  match @find_latest(property) {
    some((previous_id, previous)) => {
      prove (old self).are_adjacent(property, previous_id, id)
      prove if (old self).is_valid() { latest.follows(previous) }
      @place_meter(previous.account.meter, property)
    }
    none => @properties.remove(property)
  }
}

// The use that the property's history suggests between two dates.
pub fn State.expected_use(self, property: PropertyId, from: Date, to: Date) -> seasons.Expected {
  var recent = List<Entry>()
  for row in @history.all().under(property).reversed() {
    entry = row.value()
    if entry.event is :estimate(_) { continue }
    recent.push(entry)
    if time.days_between(entry.date, from) >= seasons.days_remembered { break }
  }

  recent.reverse()
  yearly_use = @properties.get(property)?.yearly_use else panic("a history has a property")
  seasons.expected_use(periods.ordinary_periods(recent), yearly_use, from, to)
}

// ## Possible leaks

// Returns at most `count` unsettled ones, from any property, by rising id.
pub fn State.open_leaks_after(
  self,
  after: EntryId?,
  count: Size,
) -> List<((PropertyId, EntryId), Entry)> {
  @history.all_by(it => it.open_leaks).after(after).limit(count).to_list()
}

// Records the finding in place of any earlier one.
pub fn State.settle(edit self, property: PropertyId, id: EntryId, finding: Finding) {
  claim if succeeds and (old self).is_valid() { @is_valid() }
  claim if succeeds {
    (old self).entry(property, id) is some(was)
      and @entry(property, id) == Entry { ..was, finding }
      and @differs_only_at(old self, property, id)
  }

  // Any possible leak can be settled, however old, and nothing else can.
  claim if (old self).is_valid() {
    succeeds == ((old self).entry(property, id) is some(was) and was.is_possible_leak())
  }

  claim @entries_made == old @entries_made and identical(@read_agains, old @read_agains)

  if not @properties.has(property) { fail Refusal.unknown_property }
  entry = @history.get((property, id)) else fail Refusal.not_a_leak
  if not entry.is_possible_leak() { fail Refusal.not_a_leak }

  @findings_made += 1
  @history.put((property, id), Entry { ..entry, finding })
}
