// These tests break each rule in `State.rules` on purpose, which the commands never do.
import ./samples { account_at, day }

fn installed() -> State {
  var state = State.new()
  state.add_property("elm-1", 365)
  entry = Entry {
    date: day("2020-01-01"),
    author: "office",
    event: :installed,
    account: account_at("1200"),
  }

  _ = state.append("elm-1", entry)
  state
}

fn is_allowed(before: State, make_edit: fn(edit State) fails Refusal) -> Bool {
  var after = copy before, tx = saved_state.fake_tx("", Moment.epoch())
  make_edit(edit after)
  saved_state.run_rules(before, after, edit tx)
  tx.broken_rule is none
}

test "an entry can't be edited" {
  expect not is_allowed(installed(), state => {
    _ = state.history.update(("elm-1", EntryId(1)), entry => { entry.author = "ann" })
  })
}
