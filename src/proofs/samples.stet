// Lemmas for the claims on `samples_in`.
part of samples

proof fn own_span_hides_jump(state: State, name: Name, buoy: Buoy, sample: Sample) {
  require is_from_own_span(state, name, buoy, sample) and state.has_reading(name, sample.reading)

  claim hides_jump(state, name, buoy, sample)

  prove every period: Period {
    if corrects(period, state, name, buoy, sample) { hides_jump(state, name, buoy, sample) }
  } by {
    period_hides_jump(period, state, name, buoy, sample)
  }
}

spec fn corrects(period: Period, state: State, name: Name, buoy: Buoy, sample: Sample) -> Bool {
  buoy.span_at(sample.reading.at) == period.span
    and is_period(period, state, name, buoy)
    and state.has_reading(name, sample.reading)
    and sample.estimate == period.estimate(sample.reading)
}

proof fn period_hides_jump(period: Period, state: State, name: Name, buoy: Buoy, sample: Sample) {
  require corrects(period, state, name, buoy, sample)

  claim hides_jump(state, name, buoy, sample)

  // A reading beside a cleaning is corrected only if a check took it.
  prove if sample.estimate?.status == Status.corrected
      and (is_last_in(state, name, period.span, sample.reading)
        or (not period.span.is_first() and is_first_in(state, name, period.span, sample.reading))) {
    period.is_checked_at(sample.reading.at)
  }

  if period.is_checked_at(sample.reading.at) { takes_own_error(period, sample.reading) }
}

proof fn unchecked_is_provisional(state: State, name: Name, buoy: Buoy, sample: Sample) {
  require is_from_own_span(state, name, buoy, sample) and buoy.is_unchecked_since(sample.reading.at)

  claim sample.estimate?.status != Status.corrected

  prove every period: Period {
    if buoy.span_at(sample.reading.at) == period.span and is_period(period, state, name, buoy) {
      period.estimate(sample.reading).status is :provisional
    }
  } by {
    // No visit's check has closed its period, and the lone checks' errors are from before it.
    prove period.closing is none
    prove every measured in period.lone { measured.at < sample.reading.at }
  }
}
