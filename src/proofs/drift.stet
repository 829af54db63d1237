// Lemmas about a period's estimates.
part of drift

// A reading that a winning check took has just that check's error taken off.
pub proof fn takes_own_error(period: Period, reading: Reading) {
  require period.is_in_order() and period.is_checked_at(reading.at)

  spec salinity = period.estimate(reading).salinity

  claim if period.closing is some(measured) and measured.at == reading.at {
    salinity == max(reading.raw - measured.error, 0)
  } else if period.origin is :checked(measured) and measured.at == reading.at {
    salinity == max(reading.raw - measured.error, 0)
  }

  claim every measured in period.lone {
    if measured.at == reading.at { salinity == max(reading.raw - measured.error, 0) }
  }
}

// A measured error shields the readings beyond it from any change to the one at the time `moved`.
pub proof fn shields(fence: MeasuredError, a: Period, b: Period, moved: Moment, reading: Reading) {
  require a.is_in_order() and b.is_in_order()
  require a.span == b.span and a.origin == b.origin and a.closing == b.closing
  require every measured: MeasuredError {
    measured.at == moved or a.lone.has(measured) == b.lone.has(measured)
  }

  require a.lone.has(fence) and a.span.contains(reading.at)
  require reading.at < fence.at < moved or moved < fence.at < reading.at

  claim a.estimate(reading) == b.estimate(reading)

  prove b.lone.has(fence)

  i = a.lone.partition_point(measured => measured.at <= reading.at)
  j = b.lone.partition_point(measured => measured.at <= reading.at)

  // Both periods have the same measured error before the reading, and the same one after it.
  prove if i > 0 { b.lone.has(a.lone[i - 1]) }
  prove if j > 0 { a.lone.has(b.lone[j - 1]) }
  prove a.lone.get(i - 1) == b.lone.get(j - 1)
  prove if i < a.lone.size { b.lone.has(a.lone[i]) }
  prove if j < b.lone.size { a.lone.has(b.lone[j]) }
  prove a.lone.get(i) == b.lone.get(j)
  prove a.estimate(reading).status == b.estimate(reading).status
}
