// What's true of every saved history. None of this runs. `State.rules` has it proved for every
// change, including any that's added later.
part of state

pub spec fn State.is_valid(self) -> Bool {
  @has_no_stray_entries() and @begins_with_installations() and @is_unbroken()
}

pub proof fn new_state_is_valid() { claim State {}.is_valid() }

// So a new entry goes at the end of its history, and a new property starts with none.
spec fn State.has_no_stray_entries(self) -> Bool {
  every property: PropertyId, id: EntryId {
    if @entry(property, id) is not none {
      Int(id) <= @entries_made and @properties.row(property) is not none
    }
  }
}

spec fn State.begins_with_installations(self) -> Bool {
  every property: PropertyId, id: EntryId {
    if @entry(property, id) is some(entry) and @has_none_before(property, id) {
      entry.follows(none)
    }
  }
}

spec fn State.is_unbroken(self) -> Bool {
  every property: PropertyId, earlier: EntryId, later: EntryId {
    if @entry(property, earlier) is some(previous)
        and @entry(property, later) is some(entry)
        and @are_adjacent(property, earlier, later) {
      entry.follows(previous)
    }
  }
}

spec fn State.may_come_next(self, property: PropertyId, entry: Entry) -> Bool {
  if @properties.row(property) is none { return false }
  if entry.event is :installed {
    entry.follows(none) and every id: EntryId { @entry(property, id) is none }
  } else {
    any id: EntryId {
      @is_latest(property, id) and entry.follows(@entry(property, id))
    }
  }
}

// ## Positions in a history

pub spec fn State.entry(self, property: PropertyId, id: EntryId) -> Entry? {
  @history.row((property, id))
}

pub spec fn State.is_latest(self, property: PropertyId, id: EntryId) -> Bool {
  @entry(property, id) is not none and every later: EntryId {
    if later > id { @entry(property, later) is none }
  }
}

spec fn State.has_none_before(self, property: PropertyId, id: EntryId) -> Bool {
  every earlier: EntryId {
    if earlier < id { @entry(property, earlier) is none }
  }
}

spec fn State.are_adjacent(self, property: PropertyId, earlier: EntryId, later: EntryId) -> Bool {
  earlier < later and every id: EntryId {
    if earlier < id < later { @entry(property, id) is none }
  }
}
