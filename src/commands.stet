// The requests that write. Each edits a draft of the State, which is discarded if it's rejected.
import ./buoys { Visit }
import ./measures { check_not_future, Family, Name }
import ./plots { Plot }
import ./protocol { Command }
import ./queries
import ./rejection { Rejection }
import ./state { State }

// Returns the reply.
pub fn run(edit state: State, family: Family, command: Command, now: Moment) -> Text {
  match command {
    :launch(buoy, at) => {
      check_not_future(at, now)
      state.launch_buoy(family, buoy, at)
      "OK"
    }
    :visit(name, before, after) => {
      if before.at >= after.at { fail Rejection.order }
      check_not_future(after.at, now)
      report_visit(edit state, name, Visit { reporter: family, before, after })
    }
    :plot(name, buoy, threshold) => {
      state.set_plot(name, Plot { owner: family, buoy, threshold })
      "OK"
    }
    :withdraw(name, begun) => {
      state.edit_buoy(name, buoy => buoy.withdraw_visit(family, begun))
      "OK"
    }
  }
}

// The reply has the errors that the visit found, so that a mistyped number stands out.
fn report_visit(edit state: State, name: Name, visit: Visit) -> Text {
  state.edit_buoy(name, buoy => buoy.add_visit(visit))
  buoy = state.buoy(name)
  index = buoy.visits.find(visit) else panic("the visit was just added")
  "OK {queries.errors_found(state, name, buoy, index)}"
}
