// Reads a buoy's readings from the store, and corrects them. READINGS and SPELLS both start here,
// so the rules for what a family is sent are claimed here.
part proofs/samples

import ./buoys { Buoy, HandCheck, Span }
import ./drift { Period, Sample, Status, takes_own_error }
import ./findings { is_far_out }
import ./measures { Name, Reading, Window }
import ./periods { is_period, period_of }
import ./state { State }

// The most readings that one request may cover. That's nearly two years of one every ten minutes.
pub const max_readings = 100_000

// Corrections aren't stored. They're worked out afresh, so the order in which readings, visits and
// checks arrived never matters.
pub fn samples_in(state: State, name: Name, window: Window) -> List<Sample> {
  claim if succeeds {
    state.lists_readings(name, window, result.map(sample => sample.reading))
  }

  claim if succeeds {
    state.buoys.row(name) is some(buoy)
      and every sample in result { is_from_own_span(state, name, buoy, sample) }
  }

  // Readings since the last check are provisional, and those from out of the water are never used.
  claim if succeeds and state.buoys.row(name) is some(buoy) {
    every sample in result {
      if sample.estimate is some(estimate) and buoy.is_unchecked_since(sample.reading.at) {
        estimate.status is :provisional
      }
    }
  }

  claim if succeeds and state.buoys.row(name) is some(buoy) {
    every sample in result {
      (sample.estimate is none)
        == (sample.reading.at < buoy.launched
          or any visit in buoy.visits { visit.before.at < sample.reading.at < visit.after.at })
    }
  }

  // Whatever was reported, no reading is corrected by more than 20.
  claim if succeeds {
    every sample in result {
      if sample.estimate is some(estimate) {
        sample.reading.raw - 20 <= estimate.salinity <= sample.reading.raw + 20
      }
    }
  }

  // On each side of a cleaning, a reading shows what was measured by hand, or it's provisional.
  claim if succeeds and state.buoys.row(name) is some(buoy) {
    every sample in result { hides_jump(state, name, buoy, sample) }
  }

  buoy = state.buoy(name)
  periods = periods_during(state, name, buoy, window)
  samples = state.readings_in(name, window, max_readings)
    .map(reading => drift.correct(buoy, periods, reading))
  prove every sample in samples { hides_jump(state, name, buoy, sample) } by {
    own_span_hides_jump(state, name, buoy, sample)
  }

  prove every sample in samples {
    if buoy.is_unchecked_since(sample.reading.at) { sample.estimate?.status != Status.corrected }
  } by {
    unchecked_is_provisional(state, name, buoy, sample)
  }

  samples
}

// A reading is corrected by the errors that are measured in its own span, whether or not those are
// in the window.
pub spec fn is_from_own_span(state: State, name: Name, buoy: Buoy, sample: Sample) -> Bool {
  span = buoy.span_at(sample.reading.at) else return sample.estimate is none
  any period: Period {
    period.span == span
      and is_period(period, state, name, buoy)
      and sample.estimate == period.estimate(sample.reading)
  }
}

fn periods_during(state: State, name: Name, buoy: Buoy, window: Window) -> Map<Moment, Period> {
  claim every at: Moment {
    if window.from <= at < window.to and buoy.span_at(at) is some(span) {
      result.get(span.start) is some(period)
        and period.span == span
        and is_period(period, state, name, buoy)
    }
  }

  var periods = Map<Moment, Period>()
  spans = buoy.spans_during(window)
  for done, span in spans {
    invariant every i in 0..done {
      periods.get(spans[i].start) is some(period)
        and period.span == spans[i]
        and is_period(period, state, name, buoy)
    }

    periods[span.start] = period_of(state, name, buoy, span)
  }

  periods
}

// ## A cleaning's jump

// The last reading before a cleaning and the first after it each show the visit's check beside
// them, whatever the sensor read. Where that check measures no error, the reading shows a lone
// check, or else it's provisional. So two corrected readings on the two sides of a cleaning differ
// only as the hand checks did.
spec fn hides_jump(state: State, name: Name, buoy: Buoy, sample: Sample) -> Bool {
  Sample { reading, estimate } = sample
  span = buoy.span_at(reading.at) else return true
  is_before_cleaning = span.closing is not none and is_last_in(state, name, span, reading)
  is_after_cleaning = not span.is_first() and is_first_in(state, name, span, reading)

  // A period's only reading is both, and then the check that closes the period comes first.
  if is_before_cleaning and measures_error(span.closing, reading) {
    estimate?.salinity == span.closing?.salinity
  } else if is_after_cleaning and measures_error(span.opening, reading) {
    estimate?.salinity == span.opening?.salinity
  } else if is_before_cleaning or is_after_cleaning {
    estimate?.status == Status.provisional or shows_lone_check(sample, buoy)
  } else {
    true
  }
}

spec fn is_first_in(state: State, name: Name, span: Span, reading: Reading) -> Bool {
  every at: Moment {
    if span.contains(at) and state.raw_at(name, at) is not none { reading.at <= at }
  }
}

spec fn is_last_in(state: State, name: Name, span: Span, reading: Reading) -> Bool {
  every at: Moment {
    if span.contains(at) and state.raw_at(name, at) is not none { at <= reading.at }
  }
}

// Whether the check has a salinity, within 70 minutes of the reading and within 20 of it.
spec fn measures_error(check: HandCheck?, reading: Reading) -> Bool {
  check is some(hand)
    and hand.salinity is not none
    and -70m <= reading.at - hand.at <= 70m
    and not is_far_out(reading.raw, hand.salinity)
}

// Whether its salinity is that of a lone check from the 70 minutes after it.
spec fn shows_lone_check(sample: Sample, buoy: Buoy) -> Bool {
  any check in buoy.checks {
    sample.estimate?.salinity == check.salinity and 0s <= check.at - sample.reading.at <= 70m
  }
}
