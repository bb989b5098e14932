import system { FakeEnv }

fn listing(readers: Text, office: Text) -> FakeEnv {
  FakeEnv { vars: Map.of_pairs([("READER_TOKENS", readers), ("OFFICE_TOKENS", office)]) }
}

test "a token can't be both a reader's and the office's"
    with Env = listing("ann:0123456789abcdef", "billing:0123456789abcdef") {
  expect Staff.from_env() fails _
}

test "a token needs sixteen characters"
    with Env = listing("ann:0123456789abcdef", "billing:0123456789abcde") {
  staff = Staff.from_env()
  expect staff.identify("0123456789abcdef") == Caller { name: "ann", role: :reader }
  expect staff.identify("0123456789abcde") is none
}
