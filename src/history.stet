// Lists a property's entries for the office, a page at a time.
import ./callers { Caller }
import ./entries { Entry, EntryId }
import ./names { PropertyId }
import ./pages
import ./refusal { Refusal }
import ./state { State }

pub fn page(state: State, caller: Caller, property: PropertyId, before: EntryId?) -> Text {
  // A reader gets the same refusal, whatever the records hold.
  claim if caller.role is :reader { fails Refusal.office_only }

  caller.check_may_act_as(:office)
  found = state.entries_before(property, before, pages.lines_needed)
  lines = found.map(((id, entry)) => {
    settled = if entry.finding is some(finding) { " settled={finding.name}" } else { "" }
    "{Int(id)} {entry.date} {describe(entry)}{settled} by={entry.author}"
  })

  pages.first_of(lines, "more-before")
}

fn describe(entry: Entry) -> Text {
  account = entry.account
  match entry.event {
    :installed => "installed meter={account.meter} digits={account.face}"
    :estimate(face) => {
      units = account.estimated else panic("an estimate leaves its units in the account")
      "estimate meter={account.meter} digits={face} estimated={units}"
    }
    :replaced(last_face) => {
      var text = "replaced meter={account.meter} digits={account.face} old-digits={last_face}"
      if entry.high_last_use is some(units) { text.add(" possible-leak={units}") }
      text
    }
    :reading(reading, units_used) => {
      kind = if reading.is_possible_leak { "possible-leak" } else { "reading" }
      var text = "{kind} meter={account.meter} digits={reading.face} use={units_used}"
      if reading.is_confirmed { text.add(" entered={reading.entered}") }
      text
    }
  }
}
