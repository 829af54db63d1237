// Corrects readings for drift. The sensor's error is taken to change evenly from one measured error
// to the next.
part proofs/drift

import ./buoys { Buoy, Ends, Span }
import ./findings {
  believe, compare_closing, compare_opening, is_measurement, MeasuredError, SensorError,
}
import ./measures { Ppt, Reading }

// A launch that's longer than this before the first reading was probably mistyped.
const max_launch_lead = 14 * 24h

pub type Status = corrected | provisional

// The sea's salinity at the time of a reading, as well as it's known.
pub data Estimate { salinity: Ppt, status: Status }

// There's no estimate if the sensor was out of the water.
pub data Sample { reading: Reading, estimate: Estimate? }

// Where a period's line starts.
pub type Origin =
  | launch(Moment)          // A launch that's believed, which is a measured error of 0.
  | checked(MeasuredError)  // What the check after a cleaning measured.
  | assumed(Moment)         // Nothing was measured, so the sensor is taken to be right then.

// A span, and the errors that its hand checks found. A check with no salinity, or no reading near
// it, finds none, and one that isn't believed is left out.
pub data Period {
  span: Span,
  origin: Origin,
  lone: List<MeasuredError> = [],  // Those of the lone checks that won, in order of time.
  closing: MeasuredError?,         // What the check before the next cleaning measured.
}

// Compares just the visits' checks.
pub fn Period.new(span: Span, ends: Ends?) -> Period {
  claim result.span == span and result.lone.is_empty()
  claim is_origin(result.origin, span, ends?.first)
  claim is_measurement(result.closing, ends?.last, span.closing)

  Period { span, origin: origin_of(span, ends), closing: believe(compare_closing(span, ends)) }
}

fn origin_of(span: Span, ends: Ends?) -> Origin {
  if span.is_first() {
    // A line from a mistyped launch would spread the growth over too long a time.
    if ends?.first is some(first) and first.at - span.start > max_launch_lead {
      return :assumed(first.at)
    }

    return :launch(span.start)
  }

  measured = believe(compare_opening(span, ends)) else return :assumed(span.start)
  :checked(measured)
}

// The launch is believed unless the first reading is over 14 days later, and then 0 is assumed at
// that reading. After a cleaning, 0 is assumed at the visit's end unless its check measures an
// error.
spec fn is_origin(origin: Origin, span: Span, first: Reading?) -> Bool {
  is_too_early = first is some(reading) and reading.at - span.start > 14 * 24h
  match origin {
    :launch(at) => span.is_first() and not is_too_early and at == span.start
    :checked(measured) => is_measurement(measured, first, span.opening)
    :assumed(at) if span.is_first() => is_too_early and at == first?.at
    :assumed(at) => is_measurement(none, first, span.opening) and at == span.start
  }
}

// ## A period's measured errors

// All of them, in order of time.
pub spec fn Period.measured(self) -> [MeasuredError] {
  opening: MeasuredError? = match @origin {
    :launch(at) => MeasuredError { at, error: 0 }
    :checked(measured) => measured
    :assumed(_) => none
  }

  listed(opening) + @lone + listed(@closing)
}

spec fn listed(measured: MeasuredError?) -> [MeasuredError] {
  if measured is some(it) { [it] } else { [] }
}

// Whether a visit's check measured the error of a reading at this time.
pub spec fn Period.is_visit_checked_at(self, at: Moment) -> Bool {
  (@origin is :checked(opening) and opening.at == at) or @closing?.at == at
}

// Whether any hand check did.
pub spec fn Period.is_checked_at(self, at: Moment) -> Bool {
  @is_visit_checked_at(at) or any measured in @lone { measured.at == at }
}

pub spec fn Period.is_in_order(self) -> Bool {
  start = @origin.anchor().at
  (@closing is none or @closing is some(last) and start <= last.at) and every i, measured in @lone {
    start <= measured.at
      and not @is_visit_checked_at(measured.at)
      and (@closing is none or @closing is some(last) and measured.at < last.at)
      and every j in 0..i { @lone[j].at < measured.at }
  }
}

// How many measured errors a period has, which decides what's corrected and what gives a rate.
pub type Tally = nothing | one(MeasuredError) | several(first: MeasuredError, last: MeasuredError)

pub fn Period.tally(self) -> Tally {
  spec measured = @measured()

  claim match result {
    :nothing => measured.size == 0
    :one(only) => measured.size == 1 and measured.first() == only
    :several(first, last) =>
      measured.size >= 2 and measured.first() == first and measured.last() == last
  }

  opening = @origin.measured()
  last = (@closing else @lone.last() else opening) else return :nothing
  first = opening else @lone.first() else last
  count = @lone.size + [opening, @closing].count(end => end is not none)
  if count == 1 { :one(last) } else { :several(first, last) }
}

fn Origin.measured(self) -> MeasuredError? {
  match self {
    :launch(at) => MeasuredError { at, error: 0 }
    :checked(measured) => measured
    :assumed(_) => none
  }
}

// ## The line of the sensor's error

// A point that the line runs from. Its error may be measured, or an assumed 0.
data Anchor { at: Moment, error: SensorError }

fn anchor_of(measured: MeasuredError) -> Anchor {
  claim result.at == measured.at and result.error == measured.error

  Anchor { at: measured.at, error: measured.error }
}

fn Origin.anchor(self) -> Anchor {
  claim if self is :checked(measured) { result == anchor_of(measured) } else { result.error == 0 }
  claim if self is :launch(at) | :assumed(at) { result.at == at }

  match self {
    :checked(measured) => anchor_of(measured)
    :launch(at) | :assumed(at) => Anchor { at, error: 0 }
  }
}

pub fn Period.estimate(self, reading: Reading) -> Estimate {
  claim result.salinity >= 0
  claim (result.status is :corrected)
    == (@measured().size >= 2
      and @measured()[0].at <= reading.at <= @measured()[@measured().size - 1].at)

  // The error runs from each point of this line to the next.
  spec line = [@origin.anchor()] + (@lone + listed(@closing)).map(measured => anchor_of(measured))

  claim every i in 1..line.size {
    if @is_in_order() and line[i - 1].at <= reading.at < line[i].at {
      result.salinity == max(reading.raw - error_between(line[i - 1], line[i], reading.at), 0)
    }
  }

  // After the last, it's held steady. No drift is guessed.
  claim if @is_in_order() and reading.at >= line[line.size - 1].at {
    result.salinity == max(reading.raw - line[line.size - 1].error, 0)
  }

  is_corrected = @tally() is :several(first, last) and first.at <= reading.at <= last.at
  Estimate {
    // No water is fresher than fresh water, whatever the error was at the checks.
    salinity: max(reading.raw - @error_at(reading.at), 0),
    status: if is_corrected { :corrected } else { :provisional },
  }
}

fn Period.error_at(self, at: Moment) -> SensorError {
  passed = @lone.partition_point(measured => measured.at <= at)
  previous = @lone.get(passed - 1).map(measured => anchor_of(measured)) else @origin.anchor()
  next = (@lone.get(passed) else @closing) else return previous.error
  error_between(previous, anchor_of(next), at)
}

fn error_between(first: Anchor, last: Anchor, at: Moment) -> SensorError {
  // A correction is never larger than what the hand checks found.
  claim min(first.error, last.error) <= result <= max(first.error, last.error)

  // It's on the straight line from one to the other, to the nearest hundredth.
  spec length = last.at.micros() - first.at.micros()
  spec exact = (last.error.units - first.error.units) * (at.micros() - first.at.micros())

  claim if first.at <= at < last.at {
    -length <= 2 * ((result.units - first.error.units) * length - exact) <= length
  }

  claim if at >= last.at { result == last.error }

  if at >= last.at { return last.error }
  if at <= first.at { return first.error }

  (elapsed, whole) = (at.micros() - first.at.micros(), last.at.micros() - first.at.micros())
  drift = (last.error.units - first.error.units).mul_div(elapsed, whole, :half_even)
    else panic("a share of the drift is no larger than the drift")
  Ppt.units(first.error.units + drift)
}

// `periods` has the buoy's periods, by the time that each starts.
pub fn correct(buoy: Buoy, periods: Map<Moment, Period>, reading: Reading) -> Sample {
  proved require buoy.span_at(reading.at) is none
    or buoy.span_at(reading.at) is some(span) and periods.has(span.start)

  claim result.reading == reading

  // What the sensor read out of the water is never used, and all else is.
  claim (result.estimate is none)
    == (reading.at < buoy.launched
      or any visit in buoy.visits { visit.before.at < reading.at < visit.after.at })

  // A reading's correction depends on its own span, and on nothing else.
  claim every index in 0..=buoy.visits.size {
    if buoy.span(index).contains(reading.at) {
      result.estimate == periods.get(buoy.span(index).start)?.estimate(reading)
    }
  }

  span = buoy.span_at(reading.at) else return Sample { reading, estimate: none }
  Sample { reading, estimate: periods[span.start].estimate(reading) }
}
