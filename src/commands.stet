// The requests that write. Each edits a draft of the State, which is discarded if it's refused.
import ./callers { Caller }
import ./protocol { Command }
import ./refusal { Refusal }
import ./state { State }

// Returns the reply.
pub fn run(edit state: State, caller: Caller, command: Command) -> Text {
  if caller.role is not :office { fail Refusal.office_only }
  match command {
    :install(installation) => {
      state.add_property(installation.property, installation.yearly_use)
      "OK"
    }
  }
}
