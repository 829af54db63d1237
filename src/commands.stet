// The requests that write. Each edits a draft of the State, which is discarded if it's rejected.
import ./buoys { LoneCheck, Visit }
import ./findings { compare_lone, compare_visit }
import ./measures { check_not_future, Family, Name }
import ./plots { Plot }
import ./protocol { Command }
import ./queries { error_word }
import ./rejection { Rejection }
import ./rights { is_within_rights }
import ./state { State }

// Checks that are further apart usually have a mistyped date, which would hide all the readings
// between them.
const longest_visit = 6h

// Returns the reply.
pub fn run(edit state: State, family: Family, command: Command, now: Moment) -> Text {
  claim is_within_rights(family, command, old state, state)
  claim if succeeds { is_carried_out(command, family, state) }

  // Whatever is stored, `long` is for just the visits that need `ashore` and aren't in the future.
  claim (fails Rejection.long)
    == (command is :visit(_, before, after, is_ashore)
      and not is_ashore
      and after.at - before.at > 6h
      and after.at <= now + 10m)
  claim if fails Rejection.long { identical(state, old state) }

  match command {
    :launch(buoy, at, may_mend) => {
      check_not_future(at, now)
      state.launch_buoy(family, buoy, at, may_mend)
      "OK"
    }
    :visit(name, before, after, is_ashore) => {
      if before.at >= after.at { fail Rejection.order }
      check_not_future(after.at, now)
      if after.at - before.at > longest_visit and not is_ashore { fail Rejection.long }
      report_visit(edit state, name, Visit { reporter: family, before, after })
    }
    :plot(name, buoy, threshold) => {
      state.set_plot(name, Plot { owner: family, buoy, threshold })
      "OK"
    }
    :withdraw(name, begun) => {
      state.edit_buoy(name, buoy => buoy.withdraw_visit(family, begun))
      "OK"
    }
    :check(name, at, salinity) => {
      check_not_future(at, now)
      report_check(edit state, name, LoneCheck { reporter: family, at, salinity })
    }
    :uncheck(name, at) => {
      state.edit_buoy(name, buoy => buoy.withdraw_check(family, at))
      "OK"
    }
  }
}

pub spec fn is_carried_out(command: Command, family: Family, state: State) -> Bool {
  match command {
    :launch(name, at, _) => state.buoys.row(name)?.launched == at
    :visit(name, before, after, _) => state.buoys.row(name) is some(buoy)
      and any visit in buoy.visits {
        visit.reporter == family and visit.before == before and visit.after == after
      }
    :plot(name, buoy, threshold) => state.plots.row(name) == Plot { owner: family, buoy, threshold }
    :withdraw(name, begun) => state.buoys.row(name) is some(buoy)
      and every visit in buoy.visits { visit.before.at != begun }
    :check(name, at, salinity) => state.buoys.row(name) is some(buoy)
      and buoy.checks.has(LoneCheck { reporter: family, at, salinity })
    :uncheck(name, at) => state.buoys.row(name) is some(buoy)
      and every check in buoy.checks { check.at != at }
  }
}

// The reply has the errors that the visit found, so that a mistyped number stands out.
fn report_visit(edit state: State, name: Name, visit: Visit) -> Text {
  state.edit_buoy(name, buoy => buoy.add_visit(visit))
  buoy = state.buoy(name)
  index = buoy.visits.find(visit) else panic("the visit was just added")
  (before, after) = compare_visit(state, name, buoy, index)
  "OK {error_word(before)} {error_word(after)}"
}

fn report_check(edit state: State, name: Name, check: LoneCheck) -> Text {
  state.edit_buoy(name, buoy => buoy.add_check(check))
  "OK {error_word(compare_lone(state, name, state.buoy(name), check))}"
}
