// Proves that a visit changes no reading outside its period. That compares two requests, so it
// can't be a claim on either. Nothing calls this code.
import ./buoys { Buoy }
import ./commands
import ./drift { Period, Sample }
import ./measures { Family, Name, Window }
import ./periods { is_period, period_is_unique }
import ./protocol { Command }
import ./rights { differ_by_visit }
import ./samples { is_from_own_span, samples_in }
import ./state { State }

// Reads any buoy's window, reports or withdraws any visit, and reads the window again.
pub fn visit_stays_in_its_period(
  state: State,
  family: Family,
  command: Command,
  now: Moment,
  name: Name,
  window: Window,
) -> ProofOnly<Bool> {
  claim if succeeds { result }

  (visited, begun) = match command {
    :visit(buoy, before, _, _) => (buoy, before.at)
    :withdraw(buoy, at) => (buoy, at)
    :launch(_, _) | :plot(_, _, _) | :check(_, _, _) | :uncheck(_, _) => return proof_only(true)
  }

  var changed = copy state

  // allow(lost-edit): the changed state is only read, to compare it with the original.
  _ = commands.run(edit changed, family, command, now)
  (earlier, later) = (samples_in(state, name, window), samples_in(changed, name, window))
  buoy = state.buoy(name)
  spec changed_buoy = changed.buoys.row(name) else buoy
  prove if name != visited { buoy == changed_buoy }
  prove every was in earlier {
    every sample in later {
      if sample.reading.at == was.reading.at
          and (name != visited or is_beyond_neighbors(was.reading.at, begun, buoy)) {
        sample == was
      }
    }
  } by {
    prove state.has_reading(name, was.reading) and changed.has_reading(name, sample.reading)
    if name == visited { keeps_span(buoy, changed_buoy, begun, was.reading.at) }
    is_corrected_alike(was, sample, state, changed, name, buoy, changed_buoy)
  }

  proof_only(
    every was in earlier {
      if name != visited or is_beyond_neighbors(was.reading.at, begun, buoy) { later.has(was) }
    }
  )
}

// Whether a time is outside the period between the visits on either side of the one that begins at
// `begun`. If there's none before it, that period starts at the launch.
spec fn is_beyond_neighbors(at: Moment, begun: Moment, buoy: Buoy) -> Bool {
  at < buoy.launched or any neighbor in buoy.visits {
    at < neighbor.after.at < begun or begun < neighbor.before.at < at
  }
}

proof fn keeps_span(buoy: Buoy, other: Buoy, begun: Moment, at: Moment) {
  require differ_by_visit(buoy, other, begun) and is_beyond_neighbors(at, begun, buoy)

  claim buoy.span_at(at) == other.span_at(at)
}

proof fn is_corrected_alike(
  was: Sample,
  sample: Sample,
  state: State,
  changed: State,
  name: Name,
  buoy: Buoy,
  changed_buoy: Buoy,
) {
  require is_from_own_span(state, name, buoy, was)
    and is_from_own_span(changed, name, changed_buoy, sample)
  require was.reading == sample.reading
    and buoy.span_at(was.reading.at) == changed_buoy.span_at(was.reading.at)
  require every at: Moment { state.raw_at(name, at) == changed.raw_at(name, at) }
  require buoy.checks == changed_buoy.checks

  claim was == sample

  prove every a: Period {
    every b: Period {
      if a.span == b.span
          and is_period(a, state, name, buoy)
          and is_period(b, changed, name, changed_buoy) {
        a == b
      }
    }
  } by {
    period_is_unique(a, b, state, changed, name, buoy, changed_buoy)
  }
}
