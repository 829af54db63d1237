// Lemmas that compare a reading's corrections in two states.
part of reach

proof fn keeps_span(buoy: Buoy, other: Buoy, begun: Moment, at: Moment) {
  require differ_by_visit(buoy, other, begun) and is_beyond_neighbors(at, begun, buoy)

  claim buoy.span_at(at) == other.span_at(at)

  prove (buoy.span_at(at) is none) == (other.span_at(at) is none)

  span = buoy.span_at(at) else return
  other_span = other.span_at(at) else return
  prove span.start == other_span.start
  prove span.opening == other_span.opening
  prove span.closing == other_span.closing
}

// The same span, readings and lone checks give the same correction.
proof fn is_corrected_alike(
  was: Sample,
  sample: Sample,
  state: State,
  changed: State,
  name: Name,
  buoy: Buoy,
  changed_buoy: Buoy,
) {
  require is_from_own_span(state, name, buoy, was)
    and is_from_own_span(changed, name, changed_buoy, sample)
  require was.reading == sample.reading
    and buoy.span_at(was.reading.at) == changed_buoy.span_at(was.reading.at)
  require every at: Moment { state.raw_at(name, at) == changed.raw_at(name, at) }
  require buoy.checks == changed_buoy.checks

  claim was == sample

  prove every a: Period {
    every b: Period {
      if a.span == b.span
          and is_period(a, state, name, buoy)
          and is_period(b, changed, name, changed_buoy) {
        a == b
      }
    }
  } by {
    period_is_unique(a, b, state, changed, name, buoy, changed_buoy)
  }
}

// If the check takes a reading in this period, a measured error lies between the two readings.
// If it doesn't, the period is as it was.
proof fn keeps_sample(
  was: Sample,
  sample: Sample,
  checked: Moment,
  state: State,
  changed: State,
  name: Name,
  buoy: Buoy,
  changed_buoy: Buoy,
) {
  require is_from_own_span(state, name, buoy, was)
    and is_from_own_span(changed, name, changed_buoy, sample)
  require was.reading == sample.reading and state.has_reading(name, was.reading)
  require every at: Moment { state.raw_at(name, at) == changed.raw_at(name, at) }
  require differ_by_check(buoy, changed_buoy, checked)
  require not is_within_reach(was.reading.at, checked, state, name, buoy)

  claim was == sample

  prove buoy.span_at(was.reading.at) == changed_buoy.span_at(was.reading.at)

  span = buoy.span_at(was.reading.at) else return
  prove every a: Period {
    every b: Period {
      if a.span == span
          and b.span == span
          and is_period(a, state, name, buoy)
          and is_period(b, changed, name, changed_buoy) {
        a.estimate(was.reading) == b.estimate(was.reading)
      }
    }
  } by {
    if every own: Moment { not is_paired(state, name, span, checked, own) } {
      period_is_unique(a, b, state, changed, name, buoy, changed_buoy)
    } else {
      prove every own: Moment {
        every fence: MeasuredError {
          if is_paired(state, name, span, checked, own)
              and is_found_first(fence, state, name, buoy, span)
              and (was.reading.at < fence.at < own or own < fence.at < was.reading.at) {
            a.estimate(was.reading) == b.estimate(was.reading)
          }
        }
      } by {
        prove a.origin == b.origin and a.closing == b.closing
        prove a.lone.has(fence)
        prove every measured: MeasuredError {
          if measured.at != own { a.lone.has(measured) == b.lone.has(measured) }
        } by {
          has_same_winner(measured, state, changed, name, span, buoy, changed_buoy)
        }

        shields(fence, a, b, own, was.reading)
      }
    }
  }
}
