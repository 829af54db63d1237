// Lists spells with a short break between them as one.
part of spells

pub fn find_joined(
  points: [Point],
  threshold: Ppt,
  buoy: Buoy,
  max_break: Duration,
) -> List<Spell> {
  join(find(points, threshold, buoy), points, max_break)
}

fn join(parts: [Spell], points: [Point], max_break: Duration) -> List<Spell> {
  var joined = List<Spell>(), next = 0
  while next < parts.size {
    (spell, last) = chain_from(parts, next, points, max_break)
    joined.push(spell)
    next = last + 1
  }

  joined
}

// Returns the joined spell that starts with the part at `first`, and the position of its last part.
fn chain_from(parts: [Spell], first: Size, points: [Point], max_break: Duration) -> (Spell, Size) {
  var spell = parts[first], last = first
  while parts.get(last + 1) is some(next) {
    status = bridge(spell.end, next.start, points, max_break) else break
    spell.end = next.end
    spell.ending = next.ending
    spell.lowest = min(spell.lowest, next.lowest)
    if status is :provisional or next.status is :provisional { spell.status = :provisional }
    last += 1
  }

  (spell, last)
}

// Returns the status of a break's readings, or none if it keeps its spells apart. One with a gap
// does however short it is, or a spell would count time without readings as known.
fn bridge(from: Moment, to: Moment, points: [Point], max_break: Duration) -> Status? {
  if to - from > max_break { return none }
  first = points.partition_point(point => point.at < from)
  during = points[first..points.partition_point(point => point.at <= to)]
  for i in 1..during.size {
    if not adjoin(during[i - 1], during[i]) { return none }
  }

  if during.all(point => point.status is :corrected) { :corrected } else { :provisional }
}
