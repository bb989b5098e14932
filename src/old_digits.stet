// The rule on an old meter's digits.
//
// If a new meter keeps the old one's number, then on that date only the digits tell them apart. A
// request about the old meter that's sent again under a new id would be billed to the new one. So
// the digits that were reported that day for the old meter are refused, unless they're also the new
// one's last. The commands have three duties under this rule, which come first.
part of commands

// Every report is checked, whatever its command.
fn Visit.check_not_old_digits(self, state: State) {
  if @are_old_digits(state, @face) { fail Refusal.meter_replaced }
}

// A READ doesn't suggest digits that its CONFIRM would be refused for. They're left out after
// judging, since such a slip is still a reason to look again.
fn Visit.without_old_digits(self, state: State, read_again: ReadAgain) -> ReadAgain {
  suggestions =
    read_again.suggestions.filter(suggestion => not @are_old_digits(state, suggestion.face))
  ReadAgain { ..read_again, suggestions }
}

// A REPLACE ends the open READ-AGAIN, whose digits are in no entry. If it has this date, they were
// reported for the old meter, so the REPLACE keeps them in `Entry.unanswered`.
fn Visit.read_again_digits(self, state: State) -> Face? {
  asked = try state.read_agains.get(@property)?.sighting
  if asked.date == @date { asked.face } else { none }
}

// ## Which digits they are

// Whether these digits were reported on the visit's date for a removed meter of its number, and
// aren't those last seen on the meter in service.
fn Visit.are_old_digits(self, state: State, face: Face) -> Bool {
  if @date != @latest.date or face == @latest.account.face { return false }

  recent = entries_back_to(state, @property, @date)
  last_removal = recent.find_last_where(entry => entry.event is :replaced(_)) else return false
  for at in 1..=last_removal {
    // An entry is about the meter that was in service before it. Its own account would name the
    // wrong one if it's a replacement.
    was = recent[at - 1].account
    if was.meter != @latest.account.meter { continue }

    // No entry reports the digits that a meter was put in with, so those come from its account.
    was_showing = was.seen_on == @date and was.face == face
    if was_showing or reports_digits(recent[at], face) { return true }
  }

  false
}

// Returns that date's entries, oldest first, after the one before them, if there is one.
fn entries_back_to(state: State, property: PropertyId, date: Date) -> List<Entry> {
  var recent = List<Entry>()
  for row in state.history.all().under(property).reversed() {
    entry = row.value()
    recent.push(entry)
    if entry.date < date { break }
  }

  recent.reverse()
  recent
}

// Whether the entry has these digits for the meter that was in service before it.
fn reports_digits(entry: Entry, face: Face) -> Bool {
  match entry.event {
    :installed => false
    :reading(reading, _) => face == reading.face or face == reading.entered
    :estimate(estimated) => face == estimated
    :replaced(last_face) => face == last_face or face == entry.unanswered
  }
}
