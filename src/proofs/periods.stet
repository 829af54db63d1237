// Lemmas about the errors that a period has.
part of periods

// Only one check is the first to measure a reading, so a period that has an error at each reading
// that's measured has every winner's.
proof fn has_winners(period: Period, state: State, name: Name, buoy: Buoy) {
  require every anchor in period.lone { is_found_first(anchor, state, name, buoy, period.span) }
  require every check in buoy.checks {
    every at: Moment {
      if state.measures(name, period.span, check, at) { period.is_checked_at(at) }
    }
  }

  claim every anchor: Anchor {
    if is_found_first(anchor, state, name, buoy, period.span)
        and period.opening?.at != anchor.at
        and period.closing?.at != anchor.at {
      period.lone.has(anchor)
    }
  }
}

// A span has just one period, which depends on nothing but its buoy's readings and lone checks.
pub proof fn period_is_unique(
  a: Period,
  b: Period,
  state: State,
  other: State,
  name: Name,
  buoy: Buoy,
  other_buoy: Buoy,
) {
  require a.span == b.span
    and is_period(a, state, name, buoy)
    and is_period(b, other, name, other_buoy)
  require every at: Moment { state.raw_at(name, at) == other.raw_at(name, at) }
  require every check in buoy.checks {
    other_buoy.checks.has(check) or finds_nothing(check.at, state, name, a.span)
  }

  require every check in other_buoy.checks {
    buoy.checks.has(check) or finds_nothing(check.at, state, name, a.span)
  }

  claim a == b

  prove every anchor: Anchor { a.lone.has(anchor) == b.lone.has(anchor) } by {
    has_same_winner(anchor, state, other, name, a.span, buoy, other_buoy)
  }

  same_members_sorted(a.lone, b.lone, (x, y) => x.at < y.at)
}

spec fn finds_nothing(checked: Moment, state: State, name: Name, span: Span) -> Bool {
  every at: Moment { not state.takes(name, span, checked, at) }
}

// Only the checks that take a reading have any say in its error.
pub proof fn has_same_winner(
  anchor: Anchor,
  state: State,
  other: State,
  name: Name,
  span: Span,
  buoy: Buoy,
  other_buoy: Buoy,
) {
  require every at: Moment { state.raw_at(name, at) == other.raw_at(name, at) }
  require every check in buoy.checks {
    other_buoy.checks.has(check) or not state.takes(name, span, check.at, anchor.at)
  }

  require every check in other_buoy.checks {
    buoy.checks.has(check) or not state.takes(name, span, check.at, anchor.at)
  }

  claim is_found_first(anchor, state, name, buoy, span)
    == is_found_first(anchor, other, name, other_buoy, span)
}
