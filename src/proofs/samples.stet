// Lemmas for the claims on `samples_in`.
part of samples

proof fn jumps_are_hidden(state: State, name: Name, buoy: Buoy, window: Window, samples: [Sample]) {
  require state.lists_readings(name, window, samples.map(sample => sample.reading))
  require every sample in samples { is_from_own_span(state, name, buoy, sample) }

  claim hides_jumps(samples, buoy)

  prove every earlier in samples {
    every later in samples {
      if straddle_cleaning(earlier, later, samples, buoy) {
        shows_hand_check(earlier, buoy) and shows_hand_check(later, buoy)
      }
    }
  } by {
    jump_is_hidden(state, name, buoy, earlier, later)
  }
}

proof fn jump_is_hidden(state: State, name: Name, buoy: Buoy, earlier: Sample, later: Sample) {
  require is_from_own_span(state, name, buoy, earlier) and state.has_reading(name, earlier.reading)
  require is_from_own_span(state, name, buoy, later) and state.has_reading(name, later.reading)
  require earlier.estimate is not none and later.estimate is not none
  require any visit in buoy.visits {
    earlier.reading.at <= visit.before.at and visit.after.at <= later.reading.at
  }

  require (later.reading.at - earlier.reading.at <= 70m
      and is_measured_between(earlier.reading, later.reading, buoy))
    or (earlier.estimate?.status == Status.corrected and later.estimate?.status == Status.corrected)
  require every at: Moment {
    if earlier.reading.at < at < later.reading.at and state.raw_at(name, at) is not none {
      buoy.span_at(at) is none
    }
  }

  claim shows_hand_check(earlier, buoy) and shows_hand_check(later, buoy)

  (from, to) = (earlier.reading.at, later.reading.at)
  prove every period: Period {
    if corrects(period, state, name, buoy, earlier) { shows_hand_check(earlier, buoy) }
  } by {
    prove period.span.closing is some(hand) and from <= hand.at < to
    last_is_checked(period, state, name, buoy, earlier)
    checked_shows_hand_check(period, state, name, buoy, earlier)
  }

  prove every period: Period {
    if corrects(period, state, name, buoy, later) { shows_hand_check(later, buoy) }
  } by {
    prove period.span.opening is some(hand) and from < hand.at <= to
    first_is_checked(period, state, name, buoy, later)
    checked_shows_hand_check(period, state, name, buoy, later)  // As on the earlier side.
  }
}

spec fn corrects(period: Period, state: State, name: Name, buoy: Buoy, sample: Sample) -> Bool {
  buoy.span_at(sample.reading.at) == period.span
    and is_period(period, state, name, buoy)
    and state.has_reading(name, sample.reading)
    and sample.estimate == period.estimate(sample.reading)
}

// A period's last reading is corrected only if a check took it.
proof fn last_is_checked(period: Period, state: State, name: Name, buoy: Buoy, sample: Sample) {
  require corrects(period, state, name, buoy, sample)
  require every at: Moment {
    if period.span.contains(at) and state.raw_at(name, at) is not none { at <= sample.reading.at }
  }

  require sample.estimate?.status == Status.corrected
    or (period.span.closing is some(hand)
      and hand.salinity is not none
      and not is_far_out(sample.reading.raw, hand.salinity)
      and hand.at - sample.reading.at <= 70m)

  claim period.is_checked_at(sample.reading.at)
}

// So is its first, unless the launch opens it.
proof fn first_is_checked(period: Period, state: State, name: Name, buoy: Buoy, sample: Sample) {
  require corrects(period, state, name, buoy, sample)
  require every at: Moment {
    if period.span.contains(at) and state.raw_at(name, at) is not none { sample.reading.at <= at }
  }

  require period.span.opening is some(hand)
    and (sample.estimate?.status == Status.corrected
      or (hand.salinity is not none
        and not is_far_out(sample.reading.raw, hand.salinity)
        and sample.reading.at - hand.at <= 70m))

  claim period.is_checked_at(sample.reading.at)
}

proof fn checked_shows_hand_check(
  period: Period,
  state: State,
  name: Name,
  buoy: Buoy,
  sample: Sample,
) {
  require corrects(period, state, name, buoy, sample) and period.is_checked_at(sample.reading.at)

  claim shows_hand_check(sample, buoy)

  takes_own_error(period, sample.reading)
}
