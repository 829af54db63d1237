// The requests that write. Each edits a draft of the State, which is discarded if it's rejected.
import ./buoys { Visit }
import ./measures { check_not_future, Family }
import ./protocol { Command }
import ./rejection { Rejection }
import ./state { State }

// Returns the reply.
pub fn run(edit state: State, family: Family, command: Command, now: Moment) -> Text {
  match command {
    :launch(buoy, at) => {
      check_not_future(at, now)
      state.launch_buoy(family, buoy, at)
      "OK"
    }
    :visit(name, before, after) => {
      if before.at >= after.at { fail Rejection.order }
      check_not_future(after.at, now)
      state.edit_buoy(name, buoy => buoy.add_visit(Visit { reporter: family, before, after }))
      "OK"
    }
    :withdraw(name, begun) => {
      state.edit_buoy(name, buoy => buoy.withdraw_visit(family, begun))
      "OK"
    }
  }
}
