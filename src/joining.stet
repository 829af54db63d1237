// Lists spells with a short break between them as one.
part of spells

pub fn find_joined(
  points: [Point],
  threshold: Ppt,
  buoy: Buoy,
  max_break: Duration,
) -> List<Spell> {
  proved require is_in_order(points)

  spec apart = find(points, threshold, buoy)

  claim if max_break == 0s { result == apart }

  // Every low reading is in a spell, and no time is in two.
  claim every point in points {
    if point.salinity < threshold {
      any spell in result { spell.start <= point.at <= spell.end }
    }
  }

  claim are_apart(result)

  // Neighbors are joined just when their break is short enough, and has no gap.
  claim every i in 1..apart.size {
    (any spell in result { spell.covers(apart[i - 1]) and spell.covers(apart[i]) })
      == is_short_break(apart[i - 1].end, apart[i].start, points, max_break)
  }

  claim every spell in result { is_made_of(spell, apart) }
  claim every spell in result { is_true_to(spell, points, threshold) }

  parts = find(points, threshold, buoy)
  var joined = List<Spell>(), next = 0
  while next < parts.size {
    invariant every spell in joined {
      every i in next..parts.size { spell.end < parts[i].start }
    }

    invariant every i in 0..next {
      any spell in joined { spell.covers(parts[i]) }
    }

    invariant every i in 1..min(next + 1, parts.size) {
      (any spell in joined { spell.covers(parts[i - 1]) and spell.covers(parts[i]) })
        == is_short_break(parts[i - 1].end, parts[i].start, points, max_break)
    }

    invariant if max_break == 0s { joined == parts[..next] }

    (spell, last) = chain_from(parts, next, points, max_break)
    joined.push(spell)
    next = last + 1
  }

  joined
}

// Returns the joined spell that starts with the part at `first`, and the position of its last part.
fn chain_from(parts: [Spell], first: Size, points: [Point], max_break: Duration) -> (Spell, Size) {
  proved require is_in_order(points) and are_apart(parts) and first < parts.size
  proved require every part in parts {
    part.start <= part.end and has_point_at(points, part.start) and has_point_at(points, part.end)
  }

  spec whole = result.0
  spec through = result.1

  claim first <= through < parts.size
  claim whole.start == parts[first].start and whole.end == parts[through].end
  claim is_made_of(whole, parts)
  claim every i in first + 1..=through {
    is_short_break(parts[i - 1].end, parts[i].start, points, max_break)
  }

  claim if parts.get(through + 1) is some(next) {
    not is_short_break(whole.end, next.start, points, max_break)
  }

  claim every threshold: Ppt {
    if every part in parts { is_true_to(part, points, threshold) } {
      is_true_to(whole, points, threshold)
    }
  }

  var spell = parts[first], last = first
  while parts.get(last + 1) is some(next) {
    status = bridge(spell.end, next.start, points, max_break) else break
    spell.end = next.end
    spell.ending = next.ending
    spell.lowest = min(spell.lowest, next.lowest)
    if status is :provisional or next.status is :provisional { spell.status = :provisional }
    last += 1
  }

  (spell, last)
}

// Returns the status of a break's readings, or none if it keeps its spells apart. A break with a
// gap always does, since the joined spell would count time without readings as known.
fn bridge(from: Moment, to: Moment, points: [Point], max_break: Duration) -> Status? {
  proved require is_in_order(points) and from < to
  proved require has_point_at(points, from) and has_point_at(points, to)

  claim (result is not none) == is_short_break(from, to, points, max_break)
  claim if result is some(status) {
    (status is :provisional)
      == any point in points { from <= point.at <= to and point.status is :provisional }
  }

  if to - from > max_break { return none }
  first = points.partition_point(point => point.at < from)
  during = points[first..points.partition_point(point => point.at <= to)]
  for i in 1..during.size {
    if not adjoin(during[i - 1], during[i]) { return none }
  }

  if during.all(point => point.status is :corrected) { :corrected } else { :provisional }
}
