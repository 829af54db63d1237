// Reads a buoy's readings from the store, and corrects them. READINGS and SPELLS both start here,
// so the rules for what a family is sent are claimed here.
import ./buoys { Buoy }
import ./drift { Ends, Period, Sample }
import ./measures { Name, Window }
import ./state { State }

// The most readings that one request may cover. That's nearly two years of one every ten minutes.
pub const max_readings = 100_000

// Corrections aren't stored. They're worked out afresh, so the order in which readings and visits
// arrived never matters.
pub fn samples_in(state: State, name: Name, window: Window) -> List<Sample> {
  claim if succeeds {
    state.lists_readings(name, window, result.map(sample => sample.reading))
  }

  claim if succeeds {
    state.buoys.row(name) is some(buoy)
      and every sample in result { is_from_own_span(state, name, buoy, sample) }
  }

  buoy = state.buoy(name)
  ends = ends_during(state, name, buoy, window)
  state.readings_in(name, window, max_readings).map(reading => drift.correct(buoy, ends, reading))
}

// A reading is corrected by the hand checks on either side of it, which are compared with the first
// and last readings that are stored between them, whether or not those are in the window.
spec fn is_from_own_span(state: State, name: Name, buoy: Buoy, sample: Sample) -> Bool {
  span = buoy.span_at(sample.reading.at) else return sample.estimate is none
  any ends: Ends {
    state.are_ends(name, span, ends)
      and sample.estimate == Period(span, ends).estimate(sample.reading)
  }
}

fn ends_during(state: State, name: Name, buoy: Buoy, window: Window) -> Map<Moment, Ends> {
  claim every at: Moment {
    if window.from <= at < window.to and buoy.span_at(at) is some(span) {
      state.are_ends(name, span, result.get(span.start))
    }
  }

  var ends = Map<Moment, Ends>()
  spans = buoy.spans_during(window)
  for done, span in spans {
    invariant every i in 0..done { state.are_ends(name, spans[i], ends.get(spans[i].start)) }
    invariant every i in done..spans.size { ends.get(spans[i].start) is none }

    if state.ends_of(name, span) is some(found) { ends[span.start] = found }
  }

  ends
}
