fn numbered(count: Size, width: Size) -> List<Text> {
  List.filled_by(count, at => "{at + 1} ".pad_end(width, 'x'))
}

expect first_of([], "more") == "OK"
expect first_of(numbered(6, 3), "more") == "OK\n1 x\n2 x\n3 x\n4 x\n5 x\n6 x"
expect first_of(numbered(7, 3), "more") == "OK more=6\n1 x\n2 x\n3 x\n4 x\n5 x\n6 x"

test "a page may fill its packet, but ends early if it would need one more byte" {
  var lines = numbered(6, 191)
  lines[0].add("xxxx")
  expect "{"i".repeat(40)} {first_of(lines, "more")}\n".size == 1_200

  lines[0].add("x")
  expect first_of(lines, "more") == "OK more=5\n{lines[..5].join("\n")}"
}
