// Corrects readings for drift. The sensor's error is measured by comparing a hand check with a
// reading, and is taken to change evenly from one such measurement to the next.
part proofs/drift

import ./buoys { Buoy, HandCheck, Span }
import ./measures { Ppt, Reading, Salinity }

// Measurements that are further apart than this say nothing about each other. It leaves room for
// an hourly reading to be late.
pub const max_gap = 70m

// A launch that's longer than this before the first reading was probably mistyped.
const max_launch_lead = 14 * 24h

// How much more the sensor reads than the sea has. Growth usually makes it negative. A check that
// finds more than this was probably mistyped, or compared with a reading from the air.
pub type SensorError = Ppt where -20 <= it <= 20

// How much more one reading shows than a hand check. It's listed, whether or not it's believed.
pub data Finding { at: Moment, error: Ppt }

// The sensor's error at the time of one reading. Corrections and rates are made from these alone.
pub data Anchor { at: Moment, error: SensorError }

pub type Status = corrected | provisional

// The sea's salinity at the time of a reading, as well as it's known.
pub data Estimate { salinity: Ppt, status: Status }

// There's no estimate if the sensor was out of the water.
pub data Sample { reading: Reading, estimate: Estimate? }

// A span's first and last readings.
pub data Ends { first: Reading, last: Reading }

// A span, and the errors that its hand checks found. A check with no salinity, or no reading near
// it, finds none, and one that isn't believed is left out.
pub data Period {
  span: Span,
  first_read: Moment?,  // The time of its first reading.
  opening: Anchor?,
  closing: Anchor?,
  lone: List<Anchor> = [],  // Those of the lone checks that won their readings, in order of time.
}

// Compares just the visits' checks.
pub fn Period.new(span: Span, ends: Ends?) -> Period {
  claim result.span == span and result.first_read == ends?.first.at and result.lone.is_empty()
  claim is_measurement(result.opening, ends?.first, span.opening)
  claim is_measurement(result.closing, ends?.last, span.closing)

  Period {
    span,
    first_read: ends?.first.at,
    opening: believe(compare(ends?.first, span.opening)),
    closing: believe(compare(ends?.last, span.closing)),
  }
}

// A check measures an error just when it has a salinity, and there's a reading within 70 minutes of
// it that differs by at most 20. The error is how much more that reading shows.
spec fn is_measurement(found: Anchor?, near: Reading?, check: HandCheck?) -> Bool {
  if near is some(reading)
      and check is some(hand)
      and hand.salinity is some(sea)
      and -70m <= reading.at - hand.at <= 70m
      and not is_far_out(reading.raw, sea) {
    found is some(anchor) and anchor.at == reading.at and sea + anchor.error == reading.raw
  } else {
    found is none
  }
}

// Whether there's both a reading and a hand measurement, and they differ by more than 20.
pub spec fn is_far_out(reading: Salinity?, hand: Salinity?) -> Bool {
  reading is some(raw) and hand is some(sea) and (raw > sea + 20 or sea > raw + 20)
}

pub fn compare(near: Reading?, check: HandCheck?) -> Finding? {
  (reading, hand) = (try near, try check)
  sea = try hand.salinity
  if (reading.at - hand.at).abs() > max_gap { return none }
  Finding { at: reading.at, error: reading.raw - sea }
}

// Returns none if the error is too large to be the sensor's.
pub fn believe(found: Finding?) -> Anchor? {
  Finding { at, error } = try found
  Anchor { at, error: try SensorError.of(error) }
}

// When the sensor is taken to have been clean. That's the period's start, unless that's a launch
// that's too early to be believed.
fn Period.clean_at(self) -> Moment {
  claim if @has_early_launch() { result == @first_read } else { result == @span.start }

  first = @first_read else return @span.start
  if @span.opening is none and first - @span.start > max_launch_lead { first } else { @span.start }
}

spec fn Period.has_early_launch(self) -> Bool {
  @span.opening is none and @first_read is some(at) and at - @span.start > 14 * 24h
}

// A clean sensor is taken to be right, unless a hand check showed otherwise.
pub fn Period.baseline(self) -> Anchor {
  claim result.error == (@opening?.error else 0) and result.at == (@opening?.at else @clean_at())

  @opening else Anchor { at: @clean_at(), error: 0 }
}

// The errors that are known in the period. The launch counts as one, unless it's too early.
pub spec fn Period.measured(self) -> [Anchor] {
  counts = @span.opening is none and not @has_early_launch()
  launch: Anchor? = if counts { Anchor { at: @span.start, error: 0 } } else { none }
  listed(@opening else launch) + @lone + listed(@closing)
}

spec fn listed(anchor: Anchor?) -> [Anchor] {
  if anchor is some(it) { [it] } else { [] }
}

// Whether a hand check measured the error of a reading at this time.
pub spec fn Period.is_checked_at(self, at: Moment) -> Bool {
  @opening?.at == at or @closing?.at == at or any anchor in @lone { anchor.at == at }
}

pub spec fn Period.is_in_order(self) -> Bool {
  (@span.opening is not none or @opening is none)
    and (@closing is none or @closing is some(last) and @baseline().at <= last.at)
    and every i, anchor in @lone {
      @baseline().at <= anchor.at
        and @opening?.at != anchor.at
        and (@closing is none or @closing is some(last) and anchor.at < last.at)
        and every j in 0..i { @lone[j].at < anchor.at }
    }
}

// Returns the first and the last measured errors, if there are two or more. A cleaning may shift
// the sensor, so the 0 that's assumed after one isn't among them, and nor is an early launch's.
pub fn Period.extremes(self) -> (Anchor, Anchor)? {
  claim (result is not none) == (@measured().size >= 2)
  claim if result is some((first, last)) {
    @measured().first() == first and @measured().last() == last
  }

  last = try (@closing else @lone.last())
  has_launch = @span.opening is none and @clean_at() == @span.start
  if has_launch or @opening is not none { return (@baseline(), last) }
  first = try @lone.first()
  if @closing is none and @lone.size == 1 { none } else { (first, last) }
}

// Returns the error that a hand check measured after a cleaning, if there's just the one.
pub fn Period.only_error_since_cleaning(self) -> Anchor? {
  claim (result is not none) == (@span.opening is not none and @measured().size == 1)
  claim if result is some(only) { @measured().first() == only }

  if @span.opening is none or @extremes() is not none { return none }
  @opening else @lone.first() else @closing
}

pub fn Period.estimate(self, reading: Reading) -> Estimate {
  claim result.salinity >= 0
  claim (result.status is :corrected)
    == (@measured().size >= 2
      and @measured()[0].at <= reading.at <= @measured()[@measured().size - 1].at)

  // The error runs from each point of this line to the next.
  spec line = [@baseline()] + @lone + listed(@closing)

  claim every i in 1..line.size {
    if @is_in_order() and line[i - 1].at <= reading.at < line[i].at {
      result.salinity == max(reading.raw - error_between(line[i - 1], line[i], reading.at), 0)
    }
  }

  // After the last, it's held steady. No drift is guessed.
  claim if @is_in_order() and reading.at >= line[line.size - 1].at {
    result.salinity == max(reading.raw - line[line.size - 1].error, 0)
  }

  is_corrected = @extremes() is some((first, last)) and first.at <= reading.at <= last.at
  Estimate {
    // No water is fresher than fresh water, whatever the error was at the checks.
    salinity: max(reading.raw - @error_at(reading.at), 0),
    status: if is_corrected { :corrected } else { :provisional },
  }
}

fn Period.error_at(self, at: Moment) -> SensorError {
  passed = @lone.partition_point(anchor => anchor.at <= at)
  previous = @lone.get(passed - 1) else @baseline()
  next = (@lone.get(passed) else @closing) else return previous.error
  error_between(previous, next, at)
}

fn error_between(first: Anchor, last: Anchor, at: Moment) -> SensorError {
  // A correction is never larger than what the hand checks found.
  claim min(first.error, last.error) <= result <= max(first.error, last.error)

  // It's on the straight line from one to the other, to the nearest hundredth.
  spec length = last.at.micros() - first.at.micros()
  spec exact = (last.error.units - first.error.units) * (at.micros() - first.at.micros())

  claim if first.at <= at < last.at {
    -length <= 2 * ((result.units - first.error.units) * length - exact) <= length
  }

  claim if at >= last.at { result == last.error }

  if at >= last.at { return last.error }
  if at <= first.at { return first.error }

  (elapsed, whole) = (at.micros() - first.at.micros(), last.at.micros() - first.at.micros())
  drift = (last.error.units - first.error.units).mul_div(elapsed, whole, :half_even)
    else panic("a share of the drift is no larger than the drift")
  Ppt.units(first.error.units + drift)
}

// `periods` has the buoy's periods, by the time that each starts.
pub fn correct(buoy: Buoy, periods: Map<Moment, Period>, reading: Reading) -> Sample {
  proved require buoy.span_at(reading.at) is none
    or buoy.span_at(reading.at) is some(span) and periods.has(span.start)

  claim result.reading == reading

  // What the sensor read out of the water is never used, and all else is.
  claim (result.estimate is none)
    == (reading.at < buoy.launched
      or any visit in buoy.visits { visit.before.at < reading.at < visit.after.at })

  // A reading's correction depends on its own span, and on nothing else.
  claim every index in 0..=buoy.visits.size {
    if buoy.span(index).contains(reading.at) {
      result.estimate == periods.get(buoy.span(index).start)?.estimate(reading)
    }
  }

  span = buoy.span_at(reading.at) else return Sample { reading, estimate: none }
  Sample { reading, estimate: periods[span.start].estimate(reading) }
}

// Where the readings on the two sides of a cleaning are close enough to be compared, they're
// reported as the hand checks, whatever the sensor read. So the sensor's jump can't show, unless a
// side wasn't measured or isn't believed.
pub proof fn cleaning_makes_no_jump(buoy: Buoy, index: Size, earlier: Ends, later: Ends) {
  require index < buoy.visits.size
  require earlier.last.at <= buoy.visits[index].before.at
  require buoy.visits[index].after.at <= later.first.at
  require later.first.at - earlier.last.at <= max_gap

  spec visit = buoy.visits[index]
  spec before = Period(buoy.span(index), earlier).estimate(earlier.last)
  spec after = Period(buoy.span(index + 1), later).estimate(later.first)

  claim visit.before.salinity is none
    or is_far_out(earlier.last.raw, visit.before.salinity)
    or before.salinity == visit.before.salinity

  // A period's only reading may take the next visit's check instead.
  claim visit.after.salinity is none
    or is_far_out(later.first.raw, visit.after.salinity)
    or after.salinity == visit.after.salinity
    or (later.last.at <= later.first.at and index + 1 < buoy.visits.size)
  claim if later.last == later.first
      and visit.after.salinity is some(sea)
      and not is_far_out(later.first.raw, sea)
      and after.salinity != sea {
    after.salinity == buoy.visits[index + 1].before.salinity
  }
}
