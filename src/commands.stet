// The requests that write. Each edits a draft of the State, which is discarded if it's rejected.
import ./measures { check_not_future, Family }
import ./protocol { Command }
import ./state { State }

// Returns the reply.
pub fn run(edit state: State, family: Family, command: Command, now: Moment) -> Text {
  match command {
    :launch(buoy, at) => {
      check_not_future(at, now)
      state.launch_buoy(family, buoy, at)
      "OK"
    }
  }
}
