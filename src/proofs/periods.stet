// Lemmas about the errors that a period has.
part of periods

// Only one check is the first to measure a reading, so a period that has an error at each reading
// that's measured has every winner's.
proof fn has_winners(period: Period, state: State, name: Name, buoy: Buoy) {
  require every measured in period.lone { is_found_first(measured, state, name, buoy, period.span) }
  require every check in buoy.checks {
    every at: Moment {
      if is_paired_and_believed(state, name, period.span, check, at) { period.is_checked_at(at) }
    }
  }

  claim every measured: MeasuredError {
    if is_found_first(measured, state, name, buoy, period.span)
        and not period.is_visit_checked_at(measured.at) {
      period.lone.has(measured)
    }
  }
}

// A span has just one period, which depends on nothing but its buoy's readings and lone checks.
pub proof fn period_is_unique(
  a: Period,
  b: Period,
  state: State,
  other: State,
  name: Name,
  buoy: Buoy,
  other_buoy: Buoy,
) {
  require a.span == b.span
    and is_period(a, state, name, buoy)
    and is_period(b, other, name, other_buoy)
  require every at: Moment { state.raw_at(name, at) == other.raw_at(name, at) }
  require every check in buoy.checks {
    other_buoy.checks.has(check) or finds_nothing(check.at, state, name, a.span)
  }

  require every check in other_buoy.checks {
    buoy.checks.has(check) or finds_nothing(check.at, state, name, a.span)
  }

  claim a == b

  prove every measured: MeasuredError { a.lone.has(measured) == b.lone.has(measured) } by {
    has_same_winner(measured, state, other, name, a.span, buoy, other_buoy)
  }

  same_members_sorted(a.lone, b.lone, (x, y) => x.at < y.at)
}

spec fn finds_nothing(checked: Moment, state: State, name: Name, span: Span) -> Bool {
  every at: Moment { not is_paired(state, name, span, checked, at) }
}

// Only the checks that take a reading have any say in its error.
pub proof fn has_same_winner(
  measured: MeasuredError,
  state: State,
  other: State,
  name: Name,
  span: Span,
  buoy: Buoy,
  other_buoy: Buoy,
) {
  require every at: Moment { state.raw_at(name, at) == other.raw_at(name, at) }
  require every check in buoy.checks {
    other_buoy.checks.has(check) or not is_paired(state, name, span, check.at, measured.at)
  }

  require every check in other_buoy.checks {
    buoy.checks.has(check) or not is_paired(state, name, span, check.at, measured.at)
  }

  claim is_found_first(measured, state, name, buoy, span)
    == is_found_first(measured, other, name, other_buoy, span)
}
