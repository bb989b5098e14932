// Lists what the office has to follow up across the town, a page at a time.
import time
import ./callers { Caller }
import ./entries { EntryId }
import ./names { PropertyId }
import ./pages
import ./refusal { Refusal }
import ./state { State }

pub fn leaks(state: State, caller: Caller, after: EntryId?) -> Text {
  claim if caller.role is :reader { fails Refusal.office_only }

  caller.check_may_act_as(:office)
  lines = state.open_leaks_after(after, pages.lines_needed).map((((property, id), entry)) => {
    [(_, previous)] =
      state.entries_before(property, id, 1) else panic("an installation comes first")
    was = previous.account
    units = entry.account.total - was.total
    days = time.days_between(was.seen_on, entry.date)
    "{Int(id)} {entry.date} property={property} meter={was.meter} units={units} days={days}"
  })

  pages.first_of(lines, "more-after")
}

pub fn unanswered(state: State, caller: Caller, after: PropertyId?) -> Text {
  claim if caller.role is :reader { fails Refusal.office_only }

  caller.check_may_act_as(:office)
  found = state.read_agains.all().after(after).limit(pages.lines_needed).to_list()
  lines = found.map(((property, read_again)) => {
    (_, latest) = state.latest(property)  // A change of meter would have ended it.
    asked = read_again.sighting
    fields = "meter={latest.account.meter} entered={asked.face} by={asked.reader}"
    "{property} {asked.date} {read_again.concern.word} {fields}"
  })

  pages.first_of(lines, "more-after")
}
