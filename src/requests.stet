// Answers one datagram. A write gets its reply only once it's safely on disk.
import error
import time
import server/rules
import ./callers { Staff }
import ./commands
import ./protocol { Envelope }
import ./refusal { Refusal }
import ./replies
import ./state { database }

// Returns none if the datagram gets no reply.
pub fn answer(staff: Staff, datagram: [u8]) -> Text? {
  envelope = try protocol.open_envelope(datagram)
  reply = carry_out(staff, envelope) catch e {
    match e {
      Refusal(refusal) => replies.refused(refusal)
      error.Error(failure) => {
        Log.line("the store failed: {failure}")
        "ERROR try-later"
      }
    }
  }

  "{envelope.id} {reply}\n"
}

fn carry_out(staff: Staff, envelope: Envelope) -> Text {
  caller = staff.identify(envelope.token) else fail Refusal.denied
  command = protocol.parse(envelope.body)
  database.change(
    rules.no_caller(),
    (state, tx) => commands.run(edit state, caller, time.date(tx.now), command),
  )
}
