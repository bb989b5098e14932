import ./samples { shown, slips_of }

fn slip_between(entered: Str, actual: Str) -> Slip? {
  possible_originals(shown(entered))
    .first_where(suggestion => suggestion.face == shown(actual))?.slip
}

expect slip_between(each("2134", "1324", "1243"), "1234") == :swapped
expect slip_between(each("1334", "1134"), "1234") == :misread
expect slip_between("1034", "1934") == :misread and slip_between("1934", "1034") == :misread
expect slip_between("2345", "1234") == :shifted
expect slip_between("1834", "1234") == :wrong_digit
expect slip_between("2143", "1234") is none
expect possible_originals(shown("7")).size == 9

test "suggestions differ from each other and from what was entered" (entered: Face) {
  suggestions = possible_originals(entered)
  values = Set.of(suggestions.map(suggestion => suggestion.face.value))
  expect values.size == suggestions.size and not values.has(entered.value)
  expect suggestions.all(suggestion => suggestion.face.dials == entered.dials)
}

// The likeliest slip that turns what a meter shows into what was entered, by README.md's words.
fn likeliest_slip(entered: [u8], actual: [u8]) -> Slip? {
  var wrong = List<Int>()
  for at in 0..actual.size {
    if entered[at] != actual[at] { wrong.push(at) }
  }

  match wrong[..] {
    [] => none
    [a, b] if b == a + 1 and entered[a] == actual[b] and entered[b] == actual[a] => :swapped
    [at] if (Int(entered[at]) - actual[at]).abs() is 1 | 9 => :misread
    _ if entered.starts_with(actual[1..]) => :shifted
    [_] => :wrong_digit
    else => none
  }
}

test "each suggestion names the likeliest slip that explains it" (entered: Face) {
  for suggestion in possible_originals(entered) {
    expect likeliest_slip("{entered}", "{suggestion.face}") == suggestion.slip
  }
}

test "every slip is found, on a meter of any size" (face: Face) {
  actual = "{face}"
  for entered in slips_of(actual) {
    expect slip_between(entered, actual) == likeliest_slip(entered, actual)
  }
}
