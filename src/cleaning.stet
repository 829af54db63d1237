// Works out when a buoy should next be cleaned, from how fast its sensor has drifted before.
import ./buoys { Buoy, Span }
import ./drift { Period }
import ./findings { MeasuredError }
import ./measures { Name, Ppt }
import ./periods { is_period, period_of }
import ./state { State }

const day = 24h

// A buoy is due once its sensor is expected to have drifted this far.
const tolerated_drift: Ppt = 1

// For a buoy whose drift hasn't been measured.
const usual_interval = 14 * day

// Even a steady sensor has to be checked, or its readings would stay provisional.
const longest_interval = 30 * day

// How far a sensor drifted, in either direction. Over less than a day, that would mostly be the
// error of the hand checks.
pub data Rate { drift: Ppt, over: Duration } where -40 <= drift <= 40 and over >= day

pub fn Rate.per_day(self) -> Ppt {
  @drift.mul_div(day.micros(), @over.micros(), :half_even)
    else panic("a day's drift is no larger than the whole")
}

pub data Forecast { cleaned: Moment, due: Moment, rate: Rate? }

// Returns each buoy's forecast. The buoy that's due first comes first, and those that tie are in
// order of name.
pub fn order(state: State) -> List<(Name, Forecast)> {
  claim every name: Name {
    state.buoys.row(name) is none or any entry in result { entry.0 == name }
  }

  claim every (name, found) in result {
    state.buoys.row(name) is some(buoy) and is_forecast(found, state, name, buoy)
  }

  claim every i in 0..result.size {
    every j in 0..i {
      (result[j].1.due, result[j].0) < (result[i].1.due, result[i].0)
    }
  }

  var forecasts = List<(Name, Forecast)>()
  for row in state.buoys.all() {
    invariant every name: Name {
      state.buoys.row(name) is none
        or _rest.rows_left().has(name)
        or any entry in forecasts { entry.0 == name }
    }

    invariant every name: Name {
      if _rest.rows_left().has(name) {
        every entry in forecasts { entry.0 < name }
      }
    }

    invariant every (name, found) in forecasts {
      state.buoys.row(name) is some(buoy) and is_forecast(found, state, name, buoy)
    }

    invariant every i in 0..forecasts.size {
      every j in 0..i { forecasts[j].0 < forecasts[i].0 }
    }

    name = row.key()
    forecasts.push((name, forecast(state, name, row.value())))
  }

  forecasts.sort_by(((_, found)) => found.due)
  forecasts
}

fn forecast(state: State, name: Name, buoy: Buoy) -> Forecast {
  claim is_forecast(result, state, name, buoy)

  current = period_of(state, name, buoy, buoy.span(buoy.visits.size))
  forecast_from(latest_rate(state, name, buoy), current)
}

fn forecast_from(finished: Rate?, current: Period) -> Forecast {
  claim current.span.is_first() or is_due_once_far_out(result, current.measured())

  cleaned = current.span.start
  rate = deciding_rate(finished, rate_so_far(current))
  Forecast { cleaned, due: cleaned + interval(rate), rate }
}

// Growth speeds up, so a slow start to the current period is no reason to wait longer.
fn deciding_rate(finished: Rate?, current: Rate?) -> Rate? {
  claim result == finished or (result == current and current is not none)
  claim interval(result) <= interval(finished)
  claim current is none or interval(result) <= interval(current)
  claim result == finished or interval(result) < interval(finished)

  if current is not none and interval(current) < interval(finished) { current } else { finished }
}

spec fn is_forecast(found: Forecast, state: State, name: Name, buoy: Buoy) -> Bool {
  found.cleaned == (buoy.visits.last()?.after.at else buoy.launched)
    and (any finished: Rate? {
      is_latest_rate(finished, state, name, buoy) and any current: Period {
        current.span == buoy.span(buoy.visits.size)
          and is_period(current, state, name, buoy)
          and found.rate == deciding_rate(finished, rate_so_far(current))
          and (buoy.visits.is_empty() or is_due_once_far_out(found, current.measured()))
      }
    })
    and any wait: Duration {
      is_interval(wait, found.rate) and found.due == found.cleaned + wait
    }
}

// If all that's known since a cleaning is that the sensor was 1 or more out, a day or more later,
// then the buoy was due by then.
spec fn is_due_once_far_out(found: Forecast, measured: [MeasuredError]) -> Bool {
  [only] = measured else return true
  only.at - found.cleaned < 24h or -1 < only.error < 1 or found.due <= only.at
}

// Growth changes with the season, so the latest finished period that shows a rate is the best
// guide.
fn latest_rate(state: State, name: Name, buoy: Buoy) -> Rate? {
  claim is_latest_rate(result, state, name, buoy)

  for index in reverse 0..buoy.visits.size {
    invariant every later in index..buoy.visits.size {
      shows(none, state, name, buoy, buoy.span(later))
    }

    if rate_of(period_of(state, name, buoy, buoy.span(index))) is some(rate) { return rate }
  }

  none
}

spec fn is_latest_rate(rate: Rate?, state: State, name: Name, buoy: Buoy) -> Bool {
  if rate is none {
    every index in 0..buoy.visits.size { shows(none, state, name, buoy, buoy.span(index)) }
  } else {
    any index in 0..buoy.visits.size {
      shows(rate, state, name, buoy, buoy.span(index))
        and every later in index + 1..buoy.visits.size {
          shows(none, state, name, buoy, buoy.span(later))
        }
    }
  }
}

// Whether the span's stored readings and checks show this rate.
spec fn shows(rate: Rate?, state: State, name: Name, buoy: Buoy, span: Span) -> Bool {
  any period: Period {
    period.span == span and is_period(period, state, name, buoy) and rate == rate_of(period)
  }
}

fn rate_of(period: Period) -> Rate? {
  spec measured = period.measured()

  claim (result is not none)
    == (measured.size > 0 and measured[measured.size - 1].at - measured[0].at >= 24h)
  claim if result is some(rate) {
    measured[0].error + rate.drift == measured[measured.size - 1].error
      and rate.over == measured[measured.size - 1].at - measured[0].at
  }

  :several(first, last) = period.tally() else return none
  rate_over(last.at - first.at, last.error - first.error)
}

// The current period's rate. One measured error is enough after a cleaning, which is taken to have
// left the sensor right. It may not have, but this rate can only bring the next cleaning forward.
fn rate_so_far(period: Period) -> Rate? {
  spec measured = period.measured()
  spec has_just_one = not period.span.is_first() and measured.size == 1

  claim has_just_one or result == rate_of(period)
  claim if has_just_one {
    (result is not none) == (measured[0].at - period.span.start >= 24h)
  }

  claim if has_just_one and result is some(rate) {
    rate.drift == measured[0].error and rate.over == measured[0].at - period.span.start
  }

  if period.tally() is :one(only) and not period.span.is_first() {
    return rate_over(only.at - period.span.start, only.error)
  }

  rate_of(period)
}

fn rate_over(over: Duration, drift: Ppt) -> Rate? {
  if over < day { none } else { Rate { drift, over } }
}

fn interval(measured: Rate?) -> Duration {
  claim is_interval(result, measured)

  // No buoy is put off for ever, or is due the moment that it's been cleaned.
  claim 0s < result <= 30 * 24h

  rate = measured else return usual_interval
  drift = rate.drift.units.abs()
  if drift == 0 { return longest_interval }
  min(rate.over * tolerated_drift.units / drift, longest_interval).round_down(1m)
}

// A buoy is due no later than its drift is expected to reach 1, and less than a minute sooner,
// unless 30 days come first. With no rate, it's due in 14 days.
spec fn is_interval(wait: Duration, measured: Rate?) -> Bool {
  rate = measured else return wait == 14 * 24h
  hundredths = max(rate.drift.units, -rate.drift.units)
  wait <= 30 * 24h
    and wait.micros() * hundredths <= rate.over.micros() * 100
    and (wait == 30 * 24h or (wait + 1m).micros() * hundredths > rate.over.micros() * 100)
}
