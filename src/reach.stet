// Proves which readings a visit or a lone check can't change, and that the order of arrival changes
// none. That compares two requests, so it can't be a claim on either. Nothing calls this code.
part proofs/reach

import ./buoys { Buoy, reports_decide_buoy }
import ./commands
import ./drift { Period, Sample, shields }
import ./findings { is_paired, MeasuredError }
import ./measures { Family, Name, Window }
import ./periods { has_same_winner, is_found_first, is_period, period_is_unique }
import ./protocol { Command }
import ./rights { differ_by_check, differ_by_visit }
import ./samples { is_from_own_span, samples_in }
import ./state { State }

// Reads any buoy's window, reports or withdraws any visit, and reads the window again.
pub fn visit_stays_in_its_period(
  state: State,
  family: Family,
  command: Command,
  now: Moment,
  name: Name,
  window: Window,
) -> ProofOnly<Bool> {
  claim if succeeds { result }

  (visited, begun) = match command {
    :visit(buoy, before, _, _) => (buoy, before.at)
    :withdraw(buoy, at) => (buoy, at)
    :launch(_, _, _) | :plot(_, _, _) | :check(_, _, _) | :uncheck(_, _) => return proof_only(true)
  }

  var changed = copy state

  // allow(lost-edit): the changed state is only read, to compare it with the original.
  _ = commands.run(edit changed, family, command, now)
  (earlier, later) = (samples_in(state, name, window), samples_in(changed, name, window))
  buoy = state.buoy(name)
  spec changed_buoy = changed.buoys.row(name) else buoy
  prove every was in earlier {
    every sample in later {
      if sample.reading.at == was.reading.at
          and (name != visited or is_beyond_neighbors(was.reading.at, begun, buoy)) {
        sample == was
      }
    }
  } by {
    if name == visited { keeps_span(buoy, changed_buoy, begun, was.reading.at) }
    is_corrected_alike(was, sample, state, changed, name, buoy, changed_buoy)
  }

  proof_only(
    every was in earlier {
      if name != visited or is_beyond_neighbors(was.reading.at, begun, buoy) { later.has(was) }
    }
  )
}

// Whether a time is outside the period between the visits on either side of the one that begins at
// `begun`. If there's none before it, that period starts at the launch.
spec fn is_beyond_neighbors(at: Moment, begun: Moment, buoy: Buoy) -> Bool {
  at < buoy.launched or any neighbor in buoy.visits {
    at < neighbor.after.at < begun or begun < neighbor.before.at < at
  }
}

// Reads any buoy's window, reports or takes back any lone check, and reads the window again.
pub fn check_stays_between_its_neighbors(
  state: State,
  family: Family,
  command: Command,
  now: Moment,
  name: Name,
  window: Window,
) -> ProofOnly<Bool> {
  claim if succeeds { result }

  (checked, at) = match command {
    :check(buoy, at, _) | :uncheck(buoy, at) => (buoy, at)
    :launch(_, _, _) | :plot(_, _, _) | :visit(_, _, _, _) | :withdraw(_, _) =>
      return proof_only(true)
  }

  var changed = copy state

  // allow(lost-edit): the changed state is only read, to compare it with the original.
  _ = commands.run(edit changed, family, command, now)
  (earlier, later) = (samples_in(state, name, window), samples_in(changed, name, window))
  buoy = state.buoy(name)
  spec changed_buoy = changed.buoys.row(name) else buoy
  prove every was in earlier {
    every sample in later {
      if sample.reading.at == was.reading.at
          and (name != checked or not is_within_reach(was.reading.at, at, state, name, buoy)) {
        sample == was
      }
    }
  } by {
    if name == checked {
      keeps_sample(was, sample, at, state, changed, name, buoy, changed_buoy)
    } else {
      is_corrected_alike(was, sample, state, changed, name, buoy, changed_buoy)
    }
  }

  proof_only(
    every was in earlier {
      if name != checked or not is_within_reach(was.reading.at, at, state, name, buoy) {
        later.has(was)
      }
    }
  )
}

// Whether a time is in the period of a check that takes a reading, with no measured error between
// it and that reading. The launch's and the visits' errors are at the period's ends.
spec fn is_within_reach(at: Moment, checked: Moment, state: State, name: Name, buoy: Buoy) -> Bool {
  span = buoy.span_at(at) else return false
  any own: Moment {
    is_paired(state, name, span, checked, own) and every other: MeasuredError {
      if is_found_first(other, state, name, buoy, span) {
        not (at < other.at < own or own < other.at < at)
      }
    }
  }
}

// Reads a window from two states that hold the same reports for its buoy, however those arrived.
pub fn arrival_order_is_ignored(
  state: State,
  other: State,
  name: Name,
  window: Window,
) -> ProofOnly<Bool> {
  claim if succeeds { result }

  (samples, others) = (samples_in(state, name, window), samples_in(other, name, window))
  (buoy, other_buoy) = (state.buoy(name), other.buoy(name))
  spec holds_the_same = buoy.has_same_reports(other_buoy)
    and every at: Moment { state.raw_at(name, at) == other.raw_at(name, at) }
  prove if holds_the_same {
    every was in samples { others.has(was) }
  } by {
    reports_decide_buoy(buoy, other_buoy)
    prove every was in samples {
      every sample in others {
        if sample.reading.at == was.reading.at { sample == was }
      }
    } by {
      is_corrected_alike(was, sample, state, other, name, buoy, other_buoy)
    }
  }

  proof_only(
    if holds_the_same {
      every sample in samples { others.has(sample) }
    }
  )
}
