// Compares a span's hand checks with its stored readings, and decides which of the checks count.
part proofs/periods

import ./buoys { Buoy, Span }
import ./drift { Anchor, believe, Ends, is_far_out, Period }
import ./measures { Name }
import ./state { State }

pub fn period_of(state: State, name: Name, buoy: Buoy, span: Span) -> Period {
  claim result.span == span and is_period(result, state, name, buoy)

  ends = state.ends_of(name, span)
  var period = Period(span, ends)
  checks = buoy.checks_during(span)
  for done, check in checks {
    invariant period.is_in_order()
    invariant every anchor in period.lone {
      done > 0 and anchor.at <= checks[done - 1].at and state.raw_at(name, anchor.at) is not none
    }

    // Each error so far is a winner's, and each reading that's been measured has one.
    invariant every anchor in period.lone { is_found_first(anchor, state, name, buoy, span) }
    invariant every i in 0..done {
      every at: Moment {
        if state.measures(name, span, checks[i], at) { period.is_checked_at(at) }
      }
    }

    anchor = believe(state.error_found(name, span, check)) else continue

    // Of those that are believed, a visit's check wins its reading, and else the earliest does.
    is_taken = period.opening?.at == anchor.at
      or period.closing?.at == anchor.at
      or period.lone.last()?.at == anchor.at
    prove is_taken == period.is_checked_at(anchor.at)
    if not is_taken {
      prove every other in buoy.checks {
        if anchor.at <= other.at < check.at {
          is_far_out(state.raw_at(name, anchor.at), other.salinity)
        }
      } by {
        prove if anchor.at <= other.at < check.at { state.takes(name, span, other.at, anchor.at) }
      }

      period.lone.push(anchor)
    }
  }

  proof has_winners(period, state, name, buoy)
  period
}

// Whether it has the errors that are measured in its span, and no others.
pub spec fn is_period(period: Period, state: State, name: Name, buoy: Buoy) -> Bool {
  period.is_in_order()
    and (any ends: Ends? {
      state.are_ends(name, period.span, ends)
        and period.first_read == ends?.first.at
        and period.opening == Period(period.span, ends).opening
        and period.closing == Period(period.span, ends).closing
    })
    and every anchor: Anchor {
      period.lone.has(anchor)
        == (is_found_first(anchor, state, name, buoy, period.span)
          and period.opening?.at != anchor.at
          and period.closing?.at != anchor.at)
    }
}

// Whether a lone check finds this error, and any earlier one that takes its reading is over 20 out.
pub spec fn is_found_first(
  anchor: Anchor,
  state: State,
  name: Name,
  buoy: Buoy,
  span: Span,
) -> Bool {
  any check in buoy.checks {
    state.finds(name, span, check, anchor) and every other in buoy.checks {
      if anchor.at <= other.at < check.at {
        is_far_out(state.raw_at(name, anchor.at), other.salinity)
      }
    }
  }
}
