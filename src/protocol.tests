expect open_envelope("WM1 7 t  INSTALL  a\r\n")
  == Envelope { id: "7", token: "t", body: "INSTALL a" }

test "a datagram of another protocol isn't a request" {
  expect open_envelope(each("", "WM1 7", "WM1 7 t", "7 OK entry=1", "WM1 WM1 a b", "WM1 é a b"))
    is none
  expect open_envelope([0xff, 0xfe]) is none
}

test "a malformed request is told which part is wrong" {
  expect parse("HELLO") fails :bad_request
  expect parse("READ M1 2020-01-01 0000 ROLLOVER") fails :bad_request
  expect parse("CONFIRM M1 2020-01-01 0000 {each("YES", "ROLLOVER BACKWARDS")}") fails :bad_request
  expect parse("INSTALL elm-1 M1 2020-01-01 0000") fails :bad_request
  expect parse("INSTALL elm=1 M1 2020-01-01 0000 365") fails :bad_name
  expect parse("INSTALL elm-1 M1 2020-02-30 0000 365") fails :bad_date
  expect parse("INSTALL elm-1 M1 2020-01-01 00x0 365") fails :bad_digits
  expect parse("INSTALL elm-1 M1 2020-01-01 0000 {each("-1", "1000000000000")}") fails :bad_number
  expect parse("LEAKS {each("x", "-1", "99999999999999999999")}") fails :bad_number
  expect parse("LEAKS 1 2") fails :bad_request
  expect parse("SETTLE elm-1 2 {each("", "leak", "LEAK LEAK")}") fails :bad_request
  expect parse("SETTLE elm=1 2 LEAK") fails :bad_name
  expect parse("SETTLE elm-1 x LEAK") fails :bad_number
  expect parse("UNDO M1 {each("", "2 2")}") fails :bad_request
  expect parse("UNDO M=1 2") fails :bad_name
  expect parse("UNANSWERED elm=1") fails :bad_name
  expect parse("UNANSWERED elm-1 elm-2") fails :bad_request
}

test "no datagram makes the parser panic" (datagram: List<u8>) {
  envelope = open_envelope(concat(["WM1 7 t ", datagram])) else return
  _ = parse(envelope.body) catch _ { return }
}
