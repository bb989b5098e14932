// These tests break each rule in `State.rules` on purpose, which the commands never do.
import ./samples { account_at, day, shown }

fn installed() -> State {
  var state = State.new()
  state.add_property("P", 365)
  entry = Entry {
    date: day("2026-01-01"),
    author: "office",
    event: :installed,
    account: account_at("1200"),
  }

  state.save_as_request("1", entry)
  state
}

fn State.save_as_request(edit self, id: Str, entry: Entry) {
  _ = @append("P", entry)
  @receipts.add_lasting((entry.author, id, "a request"), "OK")
}

fn is_allowed(before: State, make_edit: fn(edit State) fails Refusal) -> Bool {
  var after = copy before, tx = saved_state.fake_tx("", Moment.epoch())
  make_edit(edit after)
  saved_state.run_rules(before, after, edit tx)
  tx.broken_rule is none
}

test "an entry can't be edited" {
  expect not is_allowed(installed(), state => {
    _ = state.history.update(("P", EntryId(1)), entry => { entry.author = "ann" })
  })
}

test "a finding has to be counted and remembered, and can't bring another edit with it" {
  is_counted = each(true, false)
  is_remembered = each(true, false)
  author = each("office", "ann")
  was_allowed = is_allowed(installed(), state => {
    (id, entry) = state.latest("P")
    state.history.put(("P", id), Entry { ..entry, author, finding: :leak })
    if is_counted { state.findings_made += 1 }
    if is_remembered {
      state.receipts.add_lasting(("office", "2", "a finding"), "OK")
    }
  })

  expect was_allowed == (is_counted and is_remembered and author == "office")
}

test "a correction is saved only for the reader who was asked" {
  date = day("2026-01-31")
  entered = Sighting { reader: "ann", date, face: shown("1324") }
  var before = installed(), account = account_at("1200")
  :read_again(read_again) = checks.judge(account, 30, entered) else panic("124 units are unusual")
  reading =
    checks.confirm(account, 30, read_again, Sighting { ..entered, face: shown("1234") }, none)
  units_used = account.add_reading(date, reading.face, reading.movement)

  was_asked = each(true, false)
  author = each("ann", "bob")
  if was_asked { before.read_agains.put("P", read_again) }
  entry = Entry { date, author, event: :reading(reading, units_used), account }
  expect is_allowed(before, state => state.save_as_request("2", entry))
    == (was_asked and author == "ann")
}

test "an entry can't be saved without remembering its request" {
  (_, entry) = installed().latest("P")
  expect is_allowed(installed(), state => state.save_as_request("2", entry))
  expect not is_allowed(installed(), state => { _ = state.append("P", entry) })
}

test "the request behind an entry can't be forgotten" {
  expect not is_allowed(installed(), state => {
    state.receipts = Receipts.new()
    state.receipts.add_lasting(("office", "2", "another request"), "OK")
  })
}
