// Lemmas about a period's estimates.
part of drift

// A reading that a winning check took has just that check's error taken off.
pub proof fn takes_own_error(period: Period, reading: Reading) {
  require period.is_in_order() and period.is_checked_at(reading.at)

  spec salinity = period.estimate(reading).salinity
  spec of_visit = if period.closing?.at == reading.at { period.closing } else { period.opening }

  claim if of_visit is some(anchor) and anchor.at == reading.at {
    salinity == max(reading.raw - anchor.error, 0)
  }

  claim every anchor in period.lone {
    if anchor.at == reading.at { salinity == max(reading.raw - anchor.error, 0) }
  }
}
