// Compares each hand check with its reading, and decides whether to believe what it finds. The
// corrections and the errors in a reply both come from here.
import ./buoys { Buoy, Ends, HandCheck, LoneCheck, Span }
import ./measures { max_gap, Name, Ppt, Reading, Salinity }
import ./state { State }

// How much more one reading shows than a hand check. It's listed, whether or not it's believed.
pub data Finding { at: Moment, error: Ppt }

// How much more the sensor reads than the sea has. Growth usually makes it negative. A check that
// finds more than this was probably mistyped, or compared with a reading from the air.
pub type SensorError = Ppt where -20 <= it <= 20

// What a believed check found, at its reading's time, or the 0 of a believed launch. A period has
// those of the checks that won their readings. A 0 that's only assumed is never one of these.
pub data MeasuredError { at: Moment, error: SensorError }

// Returns none if either is missing, or they're too far apart.
fn compare(near: Reading?, check: HandCheck?) -> Finding? {
  (reading, hand) = (try near, try check)
  sea = try hand.salinity
  if (reading.at - hand.at).abs() > max_gap { return none }
  Finding { at: reading.at, error: reading.raw - sea }
}

// Returns none if the error is too large to be the sensor's.
pub fn believe(found: Finding?) -> MeasuredError? {
  Finding { at, error } = try found
  MeasuredError { at, error: try SensorError.of(error) }
}

// Whether there's both a reading and a hand measurement, and they differ by more than 20.
pub spec fn is_far_out(reading: Salinity?, hand: Salinity?) -> Bool {
  reading is some(raw) and hand is some(sea) and (raw > sea + 20 or sea > raw + 20)
}

// ## A visit's checks

// The check after a cleaning is compared with the first reading of the span that it opens.
pub fn compare_opening(span: Span, ends: Ends?) -> Finding? { compare(ends?.first, span.opening) }

// The check before a cleaning is compared with the last reading of the span that it closes.
pub fn compare_closing(span: Span, ends: Ends?) -> Finding? { compare(ends?.last, span.closing) }

// Returns what's found before and after the cleaning at this position among the buoy's visits.
pub fn compare_visit(state: State, name: Name, buoy: Buoy, index: Int) -> (Finding?, Finding?) {
  (closed, opened) = (buoy.span(index), buoy.span(index + 1))
  before = compare_closing(closed, state.ends_of(name, closed))
  after = compare_opening(opened, state.ends_of(name, opened))
  (before, after)
}

// A check measures an error just when it has a salinity, and there's a reading within 70 minutes of
// it that differs by at most 20. The error is how much more that reading shows.
pub spec fn is_measurement(found: MeasuredError?, near: Reading?, check: HandCheck?) -> Bool {
  if near is some(reading)
      and check is some(hand)
      and hand.salinity is some(sea)
      and -70m <= reading.at - hand.at <= 70m
      and not is_far_out(reading.raw, sea) {
    found is some(measured) and measured.at == reading.at and sea + measured.error == reading.raw
  } else {
    found is none
  }
}

// ## Lone checks

// A check from before the launch, or from during a cleaning, finds nothing.
pub fn compare_lone(state: State, name: Name, buoy: Buoy, check: LoneCheck) -> Finding? {
  compare_lone_in(state, name, try buoy.span_at(check.at), check)
}

// A lone check is compared as if it closed its span.
pub fn compare_lone_in(state: State, name: Name, span: Span, check: LoneCheck) -> Finding? {
  proved require span.contains(check.at)

  claim every at: Moment {
    is_paired(state, name, span, check.at, at) == (result?.at == at)
  }

  claim if result is some(found) {
    state.raw_at(name, found.at) is some(raw) and check.salinity + found.error == raw
  }

  hand = HandCheck { at: check.at, salinity: check.salinity }
  compare(state.last_reading_in(name, Span { ..span, closing: hand }), hand)
}

// Whether a lone check at the time `checked` is compared with a reading at the time `at`. That's
// the span's latest one at or before the check, if it's within 70 minutes.
pub spec fn is_paired(state: State, name: Name, span: Span, checked: Moment, at: Moment) -> Bool {
  span.contains(checked)
    and span.start <= at <= checked
    and checked - at <= 70m
    and state.raw_at(name, at) is not none
    and every later: Moment {
      if at < later <= checked { state.raw_at(name, later) is none }
    }
}

// Whether the check is paired with that reading, and the two differ by at most 20.
pub spec fn is_paired_and_believed(
  state: State,
  name: Name,
  span: Span,
  check: LoneCheck,
  at: Moment,
) -> Bool {
  is_paired(state, name, span, check.at, at)
    and not is_far_out(state.raw_at(name, at), check.salinity)
}

// Whether the check is paired with this error's reading, and the two differ by just that error.
pub spec fn is_paired_with_error(
  state: State,
  name: Name,
  span: Span,
  check: LoneCheck,
  measured: MeasuredError,
) -> Bool {
  is_paired(state, name, span, check.at, measured.at)
    and state.raw_at(name, measured.at) is some(raw)
    and check.salinity + measured.error == raw
}
