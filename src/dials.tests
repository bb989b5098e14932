expect Face.parse("0042") == Face { dials: 4, value: 42 }

test "only one to twelve digits make a face" {
  expect Face.parse(each("", "-12", "+12", "1 2", "12a", "1_0", "1.5", "1234567890123")) is none
}

test "a face reads back as it was written" (face: Face) { expect Face.parse("{face}") == face }
