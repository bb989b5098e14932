import ./samples { day }

fn used(from: Str, to: Str, units: Int) -> Period { Period { from: day(from), to: day(to), units } }

// The office's figure is one unit a day.
fn expected_in_june(periods: [Period]) -> Int {
  expected_use(periods, 365, day("2023-06-01"), day("2023-07-01"))
}

fn june(year: Int, units: Int) -> Period { used("{year}-06-01", "{year}-07-01", units) }

test "a garden's summer is expected in summer, and not in winter" {
  periods = [used("2022-05-01", "2022-09-01", 123 * 5), used("2022-09-01", "2023-05-01", 242 * 2)]
  expect expected_in_june(periods) == 150
  expect expected_use(periods, 365, day("2023-11-01"), day("2023-12-01")) == 60
}

test "a stretch that straddles two periods takes its share of each" {
  periods = [used("2022-05-01", "2022-06-11", 41 * 2), used("2022-06-11", "2022-08-01", 51 * 8)]
  expect expected_in_june(periods) == 10 * 2 + 20 * 8
}

test "one odd year in three is outvoted, and a fourth is forgotten" {
  expect expected_in_june([june(2022, 900), june(2019, 900), june(2020, 60), june(2021, 66)]) == 66
  expect expected_in_june([june(2021, 60), june(2022, 80)]) == 70
}

test "an unknown season goes by the past year, and an unknown year by the office's figure" {
  expect expected_in_june([used("2023-04-01", "2023-05-01", 90)]) == 90
  expect expected_in_june([used("2023-05-30", "2023-06-01", 0)]) == 30
  expect expected_in_june([used("2022-06-01", "2022-06-05", 400)]) == 30
  expect expected_in_june([]) == 30
}

test "a season needs half of its days to be known, and the past year needs 28" {
  expect expected_in_june([used("2022-06-01", "2022-06-16", 45)]) == 90
  expect expected_in_june([used("2022-06-01", "2022-06-15", 42)]) == 30
  expect expected_in_june([used("2023-04-01", "2023-04-29", 84)]) == 90
  expect expected_in_june([used("2023-04-01", "2023-04-28", 81)]) == 30
}

test "a season needs half of the earlier year's own days, which may be one more or one fewer" {
  (year, known_until, expected) =
    each((2023, 15, 29 * 3), (2023, 14, 29), (2024, 16, 28 * 3), (2024, 15, 28))
  known = used("{year}-02-01", "{year}-02-{known_until}", 3 * (known_until - 1))
  expect expected_use([known], 365, day("{year + 1}-02-01"), day("{year + 1}-03-01")) == expected
}

test "a season may begin before the first date that there is" {
  periods = [used("0000-01-01", "0000-03-01", 60 * 3), used("0000-03-01", "0000-10-27", 240 * 8)]
  expect expected_use(periods, 365, day("0000-11-02"), day("0001-03-01")) == 119 * 3
  expect expected_use(periods, 365, day("0000-11-01"), day("0001-03-01")) == 120 * 7
}

test "a period of no days says nothing, and nothing is expected in one" {
  expect expected_in_june([used("2022-06-10", "2022-06-10", 5)]) == 30
  expect expected_use([june(2022, 60)], 365, day("2023-06-10"), day("2023-06-10")) == 0
}

test "the largest use over the longest time can be judged" {
  expected = expected_use([], 999_999_999_999, day("0000-01-01"), day("9999-12-31"))
  expect level(999_999_999_999, expected) == :low
}

test "each level ends where it should" {
  expect [12, 13, 62, 63, 320, 321].map(units => level(units, 30))
    == [:low, :usual, :usual, :high, :high, :extreme]
  expect [-1, 0, 2, 3].map(units => level(units, 0)) == [:low, :usual, :usual, :high]
}
