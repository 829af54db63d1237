// Works out a span's period from the store, and decides which check wins each reading.
part proofs/periods

import ./buoys { Buoy, Ends, Span }
import ./drift { Period }
import ./findings {
  believe, compare_lone_in, is_far_out, is_paired, is_paired_and_believed, is_paired_with_error,
  MeasuredError,
}
import ./measures { Name }
import ./state { State }

pub fn period_of(state: State, name: Name, buoy: Buoy, span: Span) -> Period {
  claim result.span == span and is_period(result, state, name, buoy)

  ends = state.ends_of(name, span)
  var period = Period(span, ends)
  checks = buoy.checks_during(span)
  for done, check in checks {
    invariant period.is_in_order()
    invariant every measured in period.lone {
      done > 0
        and measured.at <= checks[done - 1].at
        and state.raw_at(name, measured.at) is not none
    }

    // Each error so far is a winner's, and each reading that's been measured has one.
    invariant every measured in period.lone { is_found_first(measured, state, name, buoy, span) }
    invariant every i in 0..done {
      every at: Moment {
        if is_paired_and_believed(state, name, span, checks[i], at) { period.is_checked_at(at) }
      }
    }

    measured = believe(compare_lone_in(state, name, span, check)) else continue

    // Of those that are believed, a visit's check wins its reading, and else the earliest does.
    is_taken = (period.origin is :checked(opening) and opening.at == measured.at)
      or period.closing?.at == measured.at
      or period.lone.last()?.at == measured.at
    prove is_taken == period.is_checked_at(measured.at)
    if not is_taken {
      prove every other in buoy.checks {
        if measured.at <= other.at < check.at {
          is_far_out(state.raw_at(name, measured.at), other.salinity)
        }
      } by {
        prove if measured.at <= other.at < check.at {
          is_paired(state, name, span, other.at, measured.at)
        }
      }

      period.lone.push(measured)
    }
  }

  proof has_winners(period, state, name, buoy)
  period
}

// Whether it has the errors that are measured in its span, and no others.
pub spec fn is_period(period: Period, state: State, name: Name, buoy: Buoy) -> Bool {
  period.is_in_order()
    and (any ends: Ends? {
      state.are_ends(name, period.span, ends)
        and period.origin == Period(period.span, ends).origin
        and period.closing == Period(period.span, ends).closing
    })
    and every measured: MeasuredError {
      period.lone.has(measured)
        == (is_found_first(measured, state, name, buoy, period.span)
          and not period.is_visit_checked_at(measured.at))
    }
}

// Whether a lone check finds this error, and any earlier one that takes its reading is over 20 out.
pub spec fn is_found_first(
  measured: MeasuredError,
  state: State,
  name: Name,
  buoy: Buoy,
  span: Span,
) -> Bool {
  any check in buoy.checks {
    is_paired_with_error(state, name, span, check, measured) and every other in buoy.checks {
      if measured.at <= other.at < check.at {
        is_far_out(state.raw_at(name, measured.at), other.salinity)
      }
    }
  }
}
