// What's true of every saved history. None of this runs. `State.rules` has it proved for every
// change, including any that's added later.
part of state

pub spec fn State.is_valid(self) -> Bool {
  @has_no_stray_entries() and @begins_with_installations() and @is_unbroken()
}

pub proof fn new_state_is_valid() { claim State {}.is_valid() }

// So a new entry goes at the end of its history, and a new property starts with none.
spec fn State.has_no_stray_entries(self) -> Bool {
  every property: PropertyId, id: EntryId {
    if @entry(property, id) is not none {
      Int(id) <= @entries_made and @properties.row(property) is not none
    }
  }
}

spec fn State.begins_with_installations(self) -> Bool {
  every property: PropertyId, id: EntryId {
    if @entry(property, id) is some(entry) and @has_none_before(property, id) {
      entry.follows(none)
    }
  }
}

spec fn State.is_unbroken(self) -> Bool {
  every property: PropertyId, earlier: EntryId, later: EntryId {
    if @entry(property, earlier) is some(previous)
        and @entry(property, later) is some(entry)
        and @are_adjacent(property, earlier, later) {
      entry.follows(previous)
    }
  }
}

spec fn State.may_come_next(self, property: PropertyId, entry: Entry) -> Bool {
  if @properties.row(property) is none { return false }
  if entry.event is :installed {
    entry.follows(none) and every id: EntryId { @entry(property, id) is none }
  } else {
    any id: EntryId {
      @is_latest(property, id) and entry.follows(@entry(property, id))
    }
  }
}

// Whether the meter is in service, at a property whose history ends before that date.
pub spec fn State.is_due_a_reading(self, meter: MeterNumber, date: Date) -> Bool {
  property = @meters.row(meter)?.property else return false
  any id: EntryId {
    @is_latest(property, id)
      and @entry(property, id) is some(latest)
      and latest.account.meter == meter
      and latest.date < date
  }
}

// The entry with this id, if it's the latest where the meter is in service.
pub spec fn State.latest_at(self, meter: MeterNumber, id: EntryId) -> Entry? {
  property = try @meters.row(meter)?.property
  entry = try @entry(property, id)
  if @is_latest(property, id) and entry.account.meter == meter { entry } else { none }
}

// ## Positions in a history

pub spec fn State.entry(self, property: PropertyId, id: EntryId) -> Entry? {
  @history.row((property, id))
}

pub spec fn State.is_latest(self, property: PropertyId, id: EntryId) -> Bool {
  @entry(property, id) is not none and every later: EntryId {
    if later > id { @entry(property, later) is none }
  }
}

spec fn State.has_none_before(self, property: PropertyId, id: EntryId) -> Bool {
  every earlier: EntryId {
    if earlier < id { @entry(property, earlier) is none }
  }
}

spec fn State.are_adjacent(self, property: PropertyId, earlier: EntryId, later: EntryId) -> Bool {
  earlier < later and every id: EntryId {
    if earlier < id < later { @entry(property, id) is none }
  }
}

// ## Changes to the histories

pub spec fn State.has_same_entries(self, before: State) -> Bool {
  every property: PropertyId, id: EntryId { @entry(property, id) == before.entry(property, id) }
}

pub spec fn State.differs_only_at(self, before: State, property: PropertyId, id: EntryId) -> Bool {
  every other: PropertyId, other_id: EntryId {
    (other == property and other_id == id)
      or @entry(other, other_id) == before.entry(other, other_id)
  }
}

// The entry that this property has gained, if no history has changed in any other way.
pub spec fn State.only_addition(self, before: State, property: PropertyId) -> Entry? {
  id = EntryId(@entries_made)
  if before.entry(property, id) is none and @differs_only_at(before, property, id) {
    @entry(property, id)
  } else {
    none
  }
}
