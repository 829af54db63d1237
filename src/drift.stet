// Corrects readings for drift. The sensor's error is measured at each end of a span, by comparing a
// hand check with the nearest reading, and is taken to change evenly in between.
import ./buoys { Buoy, Span }
import ./measures { Ppt, Reading, Salinity }

// Measurements that are further apart than this say nothing about each other.
pub const max_gap = 1h

// How much more the sensor reads than the sea has. Growth usually makes it negative.
pub type SensorError = Ppt where -100 <= it <= 100

// The sensor's error at the time of one reading.
pub data Anchor { at: Moment, error: SensorError }

pub type Status = corrected | provisional

// The sea's salinity at the time of a reading, as well as it's known.
pub data Estimate { salinity: Ppt, status: Status }

// There's no estimate if the sensor was out of the water.
pub data Sample { reading: Reading, estimate: Estimate? }

// A span's first and last readings.
pub data Ends { first: Reading, last: Reading }

// A span, and the errors that its hand checks found. A check with no reading near it finds none.
pub data Period { span: Span, opening: Anchor?, closing: Anchor? }

pub fn Period.new(span: Span, ends: Ends?) -> Period {
  Ends { first, last } = ends else return Period { span, opening: none, closing: none }
  opening = if span.opening is some(hand) { compare(first, span.start, hand) } else { none }
  closing = if span.closing is some(hand) { compare(last, hand.at, hand.salinity) } else { none }
  Period { span, opening, closing }
}

fn compare(reading: Reading, checked_at: Moment, hand: Salinity) -> Anchor? {
  if (reading.at - checked_at).abs() > max_gap { return none }
  Anchor { at: reading.at, error: reading.raw - hand }
}

// A clean sensor is taken to be right, unless a hand check showed otherwise.
pub fn Period.baseline(self) -> Anchor { @opening else Anchor { at: @span.start, error: 0 } }

pub fn Period.estimate(self, reading: Reading) -> Estimate {
  (error, status) = match @closing {
    some(closing) => (error_between(@baseline(), closing, reading.at), Status.corrected)
    none => (@baseline().error, Status.provisional)
  }

  // No water is fresher than fresh water, whatever the error was at the checks.
  Estimate { salinity: max(reading.raw - error, 0), status }
}

fn error_between(first: Anchor, last: Anchor, at: Moment) -> SensorError {
  if at >= last.at { return last.error }
  if at <= first.at { return first.error }

  (elapsed, whole) = (at.micros() - first.at.micros(), last.at.micros() - first.at.micros())
  drift = (last.error.units - first.error.units).mul_div(elapsed, whole, :half_even)
    else panic("a share of the drift is no larger than the drift")
  Ppt.units(first.error.units + drift)
}

// Returns a sample for each of the buoy's readings. `find_ends` looks in all that it has sent,
// since a span may run past the readings that are asked about.
pub fn correct(buoy: Buoy, readings: [Reading], find_ends: fn(Span) -> Ends?) -> List<Sample> {
  var samples = List<Sample>(), latest: Period? = none
  for reading in readings {
    span = buoy.span_at(reading.at) else {
      samples.push(Sample { reading, estimate: none })
      continue
    }

    period = if latest is some(known) and known.span == span {
      known
    } else {
      Period(span, find_ends(span))
    }

    samples.push(Sample { reading, estimate: period.estimate(reading) })
    latest = period
  }

  samples
}
