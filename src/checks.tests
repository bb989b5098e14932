import ./samples { account_at, day, shown, slips_of }

fn ann_sees(digits: Str) -> Sighting {
  Sighting { reader: "ann", date: day("2026-01-31"), face: shown(digits) }
}

// Thirty units are expected, so 13 to 62 are usual.
fn verdict(account: Account, digits: Str, expected: Expected = 30) -> Text {
  match judge(account, expected, ann_sees(digits)) {
    :save(reading) => if reading.is_possible_leak { "leak" } else { reading.movement.name }
    :read_again(read_again) => {
      var text = "{read_again.concern.word}"
      for suggestion in read_again.suggestions {
        text.add(" {suggestion.face}:{suggestion.slip.word}")
      }

      text
    }
  }
}

fn estimated(last: Str, estimate: Str, movement: Movement = :forward) -> Account {
  var account = account_at(last)
  account.add_estimate(shown(estimate), movement)
  account
}

test "usual use is accepted, with or without a rollover" {
  expect verdict(account_at("1200"), each("1213", "1234", "1262")) == "forward"
  expect verdict(account_at("9987"), each("0000", "0017", "0049")) == "rollover"
}

test "unusual use that a slip would explain is read again" {
  account = account_at("1200")
  expect verdict(account, "1324") == "high-use 1234:swapped 1224:misread"
  expect verdict(account, "2345") == "high-use 1234:shifted"
  expect verdict(account, "1834") == "high-use 1234:wrong-digit"
  expect verdict(account, "1134") == "below-last-reading 1234:misread"
  expect verdict(account, "1203") == "low-use 1230:swapped 1213:misread 1233:wrong-digit"
}

test "high use that no slip explains is a possible leak, unless it's beyond belief" {
  expect verdict(account_at("1200"), "1388") == "leak"
  expect verdict(account_at("1200"), "7788") == "high-use"
}

test "a rollover is assumed only for usual use of under half a turn" {
  expect verdict(account_at("9987"), "0177") == "below-last-reading 0017:shifted"
  expect verdict(account_at("700"), "199", expected: 500) == "rollover"
  expect verdict(account_at("700"), each("200", "699"), expected: 500).starts_with("below-last")
}

test "a reading between the last one and an estimate shows that the estimate was too high" {
  expect verdict(estimated("1200", "1300"), "1234") == "forward"
  expect verdict(estimated("9950", "0020", :rollover), "9990") == "forward"
}

test "a reading below an estimate isn't taken for a rollover, however well that would fit" {
  expect verdict(estimated("9980", "9999"), "0010").starts_with("below-estimate")
  expect verdict(estimated("9980", "0011", :rollover), "0010").starts_with("below-estimate")
  expect verdict(estimated("9980", "0010", :rollover), "0010") == "rollover"
}

test "a rollover to below an estimate isn't suggested" {
  expect verdict(account_at("9980"), "0100").contains("0010:swapped")
  expect verdict(estimated("9980", "9999"), "0100") == "below-estimate"
}

type FourDigits = Int where 0 <= it <= 9999
type UsualUse = Int where 13 <= it <= 62

test "a slip in a usual reading is never called a leak" (last: FourDigits, units: UsualUse) {
  account = account_at(last.zero_pad(4))
  actual = ((last + units) % 10_000).zero_pad(4)
  for digits in slips_of(actual) { expect verdict(account, digits) != "leak" }
}
