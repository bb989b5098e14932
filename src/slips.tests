import ./samples { shown }

fn slip_between(entered: Str, actual: Str) -> Slip? {
  undo(shown(entered)).first_where(suggestion => suggestion.face == shown(actual))?.slip
}

expect slip_between(each("2134", "1324", "1243"), "1234") == :swapped
expect slip_between(each("1334", "1134"), "1234") == :misread
expect slip_between("1034", "1934") == :misread and slip_between("1934", "1034") == :misread
expect slip_between("2345", "1234") == :shifted
expect slip_between("1834", "1234") == :wrong_digit
expect slip_between("2143", "1234") is none
expect undo(shown("7")).size == 9

test "suggestions differ from each other and from what was entered" (entered: Face) {
  suggestions = undo(entered)
  values = Set.of(suggestions.map(suggestion => suggestion.face.value))
  expect values.size == suggestions.size and not values.has(entered.value)
  expect suggestions.all(suggestion => suggestion.face.dials == entered.dials)
}
