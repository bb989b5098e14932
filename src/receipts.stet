// The replies to writes. UDP can repeat a datagram, and a client repeats one whose reply was lost,
// so a repeat gets the first reply and isn't carried out again.
import server/store

const kept_for = 24h

// Each new receipt clears this many old ones, so they go faster than they come.
const cleared_per_write = 8

// The caller's name, and the request's id and body. With the body in the key, a handheld that
// restarts its ids never gets another request's reply.
pub type RequestKey = (Text, Text, Text)

data Receipt { reply: Text, sent_at: Moment }
data ReceiptIndexes { sent_at: store.Index<Moment> }

ReceiptIndexes is store.Indexes<RequestKey, Receipt> {
  fn add_keys(edit self, _key: RequestKey, receipt: Receipt) { @sent_at.add(receipt.sent_at) }
}

pub type Receipts {
  rows: store.Table<RequestKey, Receipt, store.OnDisk, ReceiptIndexes> = store.Table(),

  // The replies to requests that saved an entry or a finding. They never expire, even if the entry
  // is voided, since a handheld can be out of reach for any length of time.
  pub readonly lasting: store.Table<RequestKey, Text, store.OnDisk> = store.Table(),
}

pub Receipts is store.Tables

pub fn Receipts.new() -> Receipts { Receipts {} }

pub fn Receipts.reply_to(self, key: RequestKey) -> Text? {
  @lasting.get(key) else @rows.get(key)?.reply
}

pub fn Receipts.add_lasting(edit self, key: RequestKey, reply: Str) { @lasting.insert(key, reply) }

// Remembers the reply for at least a day.
pub fn Receipts.add(edit self, key: RequestKey, reply: Str, now: Moment) {
  expired = @rows.all_by(it => it.sent_at).before(now - kept_for).limit(cleared_per_write).keys()
  for old_key in expired { @rows.remove(old_key) }

  @rows.insert(key, Receipt { reply, sent_at: now })
}
