import ./samples { account_at, day, shown }

fn Account.swap_meter(edit self, last: Str, movement: Movement, first: Str) {
  replacement = Replacement {
    last_face: shown(last),
    movement,
    new_meter: "B",
    new_face: shown(first),
  }

  @replace_meter(day("2026-02-01"), replacement)
}

test "a reading includes what every replaced meter measured, and only once" {
  var account = account_at("9990")
  account.swap_meter("0010", :rollover, "00500")
  account.swap_meter("00507", :forward, "998")
  expect account.add_reading(day("2026-03-02"), shown("003"), :rollover) == 20 + 7 + 5
  expect account.add_reading(day("2026-04-02"), shown("033"), :forward) == 30
  expect account.total == 62
}

test "use is measured from the last reading, whatever was estimated" {
  var account = account_at("1000")
  account.add_estimate(shown("1100"), :forward)
  expect account.estimated == 100
  expect account.add_reading(day("2026-03-02"), shown("1060"), :forward) == 60
  expect account.estimated is none and not account.is_below_an_estimate(shown("1070"))
}

test "a lower estimate doesn't hide a higher one" {
  var account = account_at("9950")
  account.add_estimate(shown("9990"), :forward)
  account.add_estimate(shown("0020"), :rollover)
  expect account.estimated == 70
  expect account.is_below_an_estimate(shown("0030"))
  expect not account.is_below_an_estimate(shown("9990"))
}

test "an old meter's estimate still counts as estimated use, but not as digits" {
  var account = account_at("1000")
  account.add_estimate(shown("1030"), :forward)
  account.swap_meter("1025", :forward, "0000")
  expect account.estimated == 30 and not account.is_below_an_estimate(shown("0010"))

  account.add_estimate(shown("0010"), :forward)
  expect account.estimated == 35
}

test "a face has to suit the meter and the movement" {
  account = account_at("1000")
  expect account.units_to(shown("01010"), :forward) fails :wrong_length
  expect account.units_to(shown("0990"), :forward) fails :movement_needed
  expect account.units_to(shown("1010"), :rollover) fails :not_lower
}
