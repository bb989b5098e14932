// Every saved history is proved to pass `Entry.follows`, so these check that it refuses bad ones.
import ./accounts { Replacement }
import ./dials { Movement }
import ./samples { account_at, day, shown }

// An installation, an estimate, a replacement after a rollover, and a reading of 20 + 7 units.
fn sample_history() -> List<Entry> {
  var account = account_at("9990"), history = List<Entry>()
  history.push(entry_on("2026-01-01", :installed, account))

  account.add_estimate(shown("9995"), :forward)
  history.push(entry_on("2026-01-02", :estimate(shown("9995")), account))

  replacement = Replacement {
    last_face: shown("0010"),
    movement: :rollover,
    new_meter: "B",
    new_face: shown("500"),
  }

  account.replace_meter(day("2026-01-03"), replacement)
  history.push(entry_on("2026-01-03", :replaced(shown("0010")), account))

  _ = account.add_reading(day("2026-01-04"), shown("507"), :forward)
  history.push(entry_on("2026-01-04", read_as("507", 27), account))
  history
}

fn entry_on(date: Str, event: Event, account: Account) -> Entry {
  Entry { date: day(date), author: "office", event, account }
}

fn read_as(digits: Str, units_used: Int, movement: Movement = :forward) -> Event {
  :reading(Reading.from_office(shown(digits), movement), units_used)
}

test "an entry follows the one before it, and no other" {
  history = sample_history()
  for at, entry in history {
    expect entry.follows(none) == (at == 0)
    for other_at, other in history {
      if other_at != at { expect entry.follows(other) == (other_at == at - 1) }
    }
  }
}

test "an entry can't have digits or units that its account doesn't bear out" {
  history = sample_history()
  (at, event) = each(
    (1, Event.estimate(shown("9994"))),
    (2, Event.replaced(shown("0011"))),
    (2, Event.replaced(shown("10010"))),
    (3, read_as("508", 27)),
    (3, read_as("507", 28)),
    (3, read_as("507", 7)),
    (3, read_as("507", 1027)),
    (3, read_as("507", 27, :rollover)),
    (3, read_as("507", 27, :backwards)),
  )
  expect not Entry { ..history[at], event }.follows(history[at - 1])
}

test "higher digits are a credit if the reading says that they went back, and otherwise a charge" {
  installed = entry_on("2026-01-01", :installed, account_at("0002"))
  (moved, said) = (each(Movement.forward, Movement.backwards), each(Movement.all))
  var account = account_at("0002")
  units_used = account.add_reading(day("2026-01-04"), shown("9995"), moved)
  expect entry_on("2026-01-04", read_as("9995", units_used, said), account).follows(installed)
    == (said == moved)
}

test "a reading can't be billed twice" {
  reading = sample_history()[3]
  expect not reading.follows(reading)
}

test "an entry can't be older than the one before it" {
  history = sample_history()
  expect not Entry { ..history[1], date: day("2025-12-31") }.follows(history[0])
}
