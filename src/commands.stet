// The requests that write. Each edits a draft of the State, which is discarded if it's refused.
import ./protocol { Command }
import ./state { State }

// Returns the reply.
pub fn run(edit state: State, command: Command) -> Text {
  match command {
    :install(installation) => {
      state.add_property(installation.property, installation.yearly_use)
      "OK"
    }
  }
}
