// Answers one datagram. A write gets its reply only once it's safely on disk.
import error
import time
import server/marks
import server/rules
import server/store
import ./callers { Caller, Role, Staff }
import ./commands
import ./follow_ups
import ./history
import ./protocol { Command, Envelope, Request }
import ./receipts { RequestKey }
import ./refusal { Refusal }
import ./replies
import ./state { database, State }

// Returns none if the datagram gets no reply.
pub fn answer(staff: Staff, datagram: [u8]) -> Text? {
  envelope = try protocol.open_envelope(datagram)
  reply = carry_out(staff, envelope) catch e {
    match e {
      Refusal(refusal) => replies.refused(refusal)
      error.Error(failure) => {
        Log.line("the store failed: {failure}")
        "ERROR try-later"
      }
    }
  }

  "{envelope.id} {reply}\n"
}

fn carry_out(staff: Staff, envelope: Envelope) -> Text {
  // A stranger gets the same refusal, whatever they ask and whatever the records hold.
  claim if not Staff.identify returned some(_) { fails Refusal.denied }
  claim before Staff.identify(_, token) { token == envelope.token }
  claim before commands.run(_, sender, _, _) { Staff.identify returned some(sender) }
  claim before history.page(_, sender, _, _) { Staff.identify returned some(sender) }
  claim before follow_ups.leaks(_, sender, _) { Staff.identify returned some(sender) }
  claim before follow_ups.unanswered(_, sender, _) { Staff.identify returned some(sender) }

  // So does a reader who sends one of the office's requests, even if its reply is remembered.
  claim if any Staff.identify returned some(sender) { sender.role is :reader }
      and any protocol.parse returned request {
        request is not :command(:read(_) | :confirm(_, _) | :undo(_, _))
      } {
    fails Refusal.office_only
  }

  // The command that's carried out is the one that was sent.
  claim before protocol.parse(body) { body == envelope.body }
  claim before commands.run(_, _, _, command) { protocol.parse returned :command(command) }

  caller = staff.identify(envelope.token) else fail Refusal.denied
  request = protocol.parse(envelope.body)

  // This comes first because replies are remembered by name, and a name can have both roles.
  caller.check_may_act_as(role_for(request))

  match request {
    :command(command) => write(caller, envelope, command)
    :history(property, before) =>
      store.read_state(database.state(), state => history.page(state, caller, property, before))
    :leaks(after) =>
      store.read_state(database.state(), state => follow_ups.leaks(state, caller, after))
    :unanswered(after) =>
      store.read_state(database.state(), state => follow_ups.unanswered(state, caller, after))
  }
}

fn role_for(request: Request) -> Role {
  match request {
    :command(command) => commands.role_for(command)
    :history(_, _) | :leaks(_) | :unanswered(_) => :office
  }
}

fn write(caller: Caller, envelope: Envelope, command: Command) -> Text {
  key: RequestKey = (caller.name, envelope.id, envelope.body)
  change_once(
    key,
    (state, today) => commands.run(edit state, caller, today, command),
  ) catch Refusal(refusal) {
    // The draft has been discarded. Remember the refusal too, or a late repeat of this request
    // might succeed after its sender was told that it hadn't.
    change_once(key, (_, _) => replies.refused(refusal))
  }
}

// Saves the edits together with their reply, unless this request has been answered already.
fn change_once(
  key: RequestKey,
  apply: pure fn(edit State, time.Date) -> Text fails Refusal allowing marks.Rows,
) -> Text {
  database.change(rules.no_caller(), (state, tx) => {
    if state.receipts.reply_to(key) is some(first_reply) { return first_reply }
    lasting_before = state.lasting_requests()
    reply = apply(edit state, time.date(tx.now))
    if state.lasting_requests() == lasting_before {
      state.receipts.add(key, reply, tx.now)
    } else {
      state.receipts.add_lasting(key, reply)
    }

    reply
  })
}
