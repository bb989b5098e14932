// Answers one datagram. A write gets its reply only once it's safely on disk.
import error
import server/rules
import ./commands
import ./protocol { Envelope }
import ./refusal { Refusal }
import ./state { database }

// Returns none if the datagram gets no reply.
pub fn answer(datagram: [u8]) -> Text? {
  envelope = try protocol.open_envelope(datagram)
  reply = carry_out(envelope) catch e {
    match e {
      Refusal(refusal) => "ERROR {refusal.word}"
      error.Error(failure) => {
        Log.line("the store failed: {failure}")
        "ERROR try-later"
      }
    }
  }

  "{envelope.id} {reply}\n"
}

fn carry_out(envelope: Envelope) -> Text {
  command = protocol.parse(envelope.body)
  database.change(rules.no_caller(), (state, _) => commands.run(edit state, command))
}
