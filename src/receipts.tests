test "a reply is kept for a day, and then cleared" {
  var receipts = Receipts.new()
  receipts.add(("ann", "1", "READ"), "first", Moment.epoch())
  receipts.add(("ann", "2", "READ"), "second", Moment.epoch() + 24h)
  expect receipts.reply_to(("ann", "1", "READ")) == "first"

  receipts.add(("ann", "3", "READ"), "third", Moment.epoch() + 25h)
  expect receipts.reply_to(("ann", "1", "READ")) is none
  expect receipts.reply_to(("ann", "2", "READ")) == "second"
}
