import ./samples { shown }

expect Face.parse("0042") == Face { dials: 4, value: 42 }

test "only one to twelve digits make a face" {
  expect Face.parse(each("", "-12", "+12", "1 2", "12a", "1_0", "1.5", "1234567890123")) is none
}

test "a face reads back as it was written" (face: Face) { expect Face.parse("{face}") == face }

test "each dial has ten positions" {
  for dials in 1..=12 { expect full_turn(dials) == 10.pow(dials) }
}

expect shown("1200").units_to(shown("1234"), :forward) == 34
expect shown("1200").units_to(shown("1200"), :forward) == 0
expect shown("9999").units_to(shown("0000"), :rollover) == 1
expect shown("9950").units_to(shown("0030"), :rollover) == 80
expect shown("1234").units_to(shown("1230"), :backwards) == -4
expect shown("0002").units_to(shown("9995"), :backwards) == -7

test "a movement that can't give those faces has no use" {
  expect shown("9950").units_to(shown("0030"), :forward) is none
  expect shown("1200").units_to(shown(each("1200", "1234")), each(:rollover, :backwards)) is none
  expect shown("1200").units_to(shown("01234"), :forward) is none
}
