// Lemmas for the claims on `samples_in`.
part of samples

proof fn jumps_are_hidden(state: State, name: Name, buoy: Buoy, window: Window, samples: [Sample]) {
  require state.lists_readings(name, window, samples.map(sample => sample.reading))
  require every sample in samples {
    hides_jump(state, name, buoy, sample)
      and (sample.estimate is none) == (buoy.span_at(sample.reading.at) is none)
  }

  claim hides_jumps(samples, buoy)

  prove every earlier in samples {
    every later in samples {
      if straddle_cleaning(earlier, later, samples, buoy) {
        shows_hand_check(earlier, buoy) and shows_hand_check(later, buoy)
      }
    }
  } by {
    jump_is_hidden(state, name, buoy, earlier, later)
  }
}

proof fn jump_is_hidden(state: State, name: Name, buoy: Buoy, earlier: Sample, later: Sample) {
  require hides_jump(state, name, buoy, earlier) and state.has_reading(name, earlier.reading)
  require hides_jump(state, name, buoy, later) and state.has_reading(name, later.reading)
  require buoy.span_at(earlier.reading.at) is not none
    and buoy.span_at(later.reading.at) is not none
  require any visit in buoy.visits {
    earlier.reading.at <= visit.before.at and visit.after.at <= later.reading.at
  }

  require (later.reading.at - earlier.reading.at <= 70m
      and is_measured_between(earlier.reading, later.reading, buoy))
    or (earlier.estimate?.status == Status.corrected and later.estimate?.status == Status.corrected)
  require every at: Moment {
    if earlier.reading.at < at < later.reading.at and state.raw_at(name, at) is not none {
      buoy.span_at(at) is none
    }
  }

  claim shows_hand_check(earlier, buoy) and shows_hand_check(later, buoy)

  (from, to) = (earlier.reading.at, later.reading.at)
  closed = buoy.span_at(from) else return
  opened = buoy.span_at(to) else return
  prove closed.closing is some(hand) and from <= hand.at < to
  prove opened.opening is some(hand) and from < hand.at <= to
  prove is_last_in(state, name, closed, earlier.reading)
  prove is_first_in(state, name, opened, later.reading)
}

proof fn own_span_hides_jump(state: State, name: Name, buoy: Buoy, sample: Sample) {
  require is_from_own_span(state, name, buoy, sample) and state.has_reading(name, sample.reading)

  claim hides_jump(state, name, buoy, sample)

  prove every period: Period {
    if corrects(period, state, name, buoy, sample) { hides_jump(state, name, buoy, sample) }
  } by {
    period_hides_jump(period, state, name, buoy, sample)
  }
}

spec fn corrects(period: Period, state: State, name: Name, buoy: Buoy, sample: Sample) -> Bool {
  buoy.span_at(sample.reading.at) == period.span
    and is_period(period, state, name, buoy)
    and state.has_reading(name, sample.reading)
    and sample.estimate == period.estimate(sample.reading)
}

proof fn period_hides_jump(period: Period, state: State, name: Name, buoy: Buoy, sample: Sample) {
  require corrects(period, state, name, buoy, sample)

  claim hides_jump(state, name, buoy, sample)

  // A reading beside a cleaning is corrected only if a check took it.
  prove if sample.estimate?.status == Status.corrected
      and (is_last_in(state, name, period.span, sample.reading)
        or (not period.span.is_first() and is_first_in(state, name, period.span, sample.reading))) {
    period.is_checked_at(sample.reading.at)
  }

  if period.is_checked_at(sample.reading.at) { takes_own_error(period, sample.reading) }
}
