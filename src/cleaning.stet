// Works out when a buoy should next be cleaned, from how fast its sensor has drifted before.
import ./buoys { Buoy, Span }
import ./drift { Ends, Period }
import ./measures { Ppt }

const day = 24h

// A buoy is due once its sensor is expected to have drifted this far.
const tolerated_drift: Ppt = 1

// For a buoy whose drift hasn't been measured.
const usual_interval = 14 * day

// Even a steady sensor has to be checked, or its readings would stay provisional.
const longest_interval = 30 * day

// How far a sensor drifted, in either direction. Over less than a day, that would mostly be the
// error of the hand checks.
pub data Rate { drift: Ppt, over: Duration } where -200 <= drift <= 200 and over >= day

pub fn Rate.per_day(self) -> Ppt {
  @drift.mul_div(day.micros(), @over.micros(), :half_even)
    else panic("a day's drift is no larger than the whole")
}

pub data Forecast { cleaned: Moment, due: Moment, rate: Rate? }

pub fn forecast(buoy: Buoy, find_ends: fn(Span) -> Ends?) -> Forecast {
  cleaned = buoy.span(buoy.visits.size).start
  rate = latest_rate(buoy, find_ends)
  Forecast { cleaned, due: cleaned + interval(rate), rate }
}

// Growth changes with the season, so the latest period that shows a rate is the best guide.
fn latest_rate(buoy: Buoy, find_ends: fn(Span) -> Ends?) -> Rate? {
  for index in reverse 0..buoy.visits.size {
    span = buoy.span(index)
    if rate_of(Period(span, find_ends(span))) is some(rate) { return rate }
  }

  none
}

fn rate_of(period: Period) -> Rate? {
  (first, last) = (period.baseline(), try period.closing)
  over = last.at - first.at
  if over < day { none } else { Rate { drift: last.error - first.error, over } }
}

fn interval(measured: Rate?) -> Duration {
  rate = measured else return usual_interval
  drift = rate.drift.units.abs()
  if drift == 0 { return longest_interval }
  min(rate.over * tolerated_drift.units / drift, longest_interval).round_down(1m)
}
