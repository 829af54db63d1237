// Lemmas for the claims on `samples_in`.
part of samples

proof fn jumps_are_hidden(state: State, name: Name, buoy: Buoy, window: Window, samples: [Sample]) {
  require state.lists_readings(name, window, samples.map(sample => sample.reading))
  require every sample in samples { is_from_own_span(state, name, buoy, sample) }

  claim hides_jumps(samples, buoy)

  prove every earlier in samples {
    every later in samples {
      if straddle_cleaning(earlier, later, samples, buoy) {
        shows_hand_check(earlier, buoy) and shows_hand_check(later, buoy)
      }
    }
  } by {
    jump_is_hidden(state, name, buoy, earlier, later)
  }
}

proof fn jump_is_hidden(state: State, name: Name, buoy: Buoy, earlier: Sample, later: Sample) {
  require is_from_own_span(state, name, buoy, earlier) and state.has_reading(name, earlier.reading)
  require is_from_own_span(state, name, buoy, later) and state.has_reading(name, later.reading)
  require earlier.estimate is not none and later.estimate is not none
  require any visit in buoy.visits {
    earlier.reading.at <= visit.before.at and visit.after.at <= later.reading.at
  }

  require (later.reading.at - earlier.reading.at <= 70m
      and not buoy.has_dash_between(earlier.reading.at, later.reading.at))
    or (earlier.estimate?.status == Status.corrected and later.estimate?.status == Status.corrected)
  require every at: Moment {
    if earlier.reading.at < at < later.reading.at and state.raw_at(name, at) is not none {
      buoy.span_at(at) is none
    }
  }

  claim shows_hand_check(earlier, buoy) and shows_hand_check(later, buoy)
}
