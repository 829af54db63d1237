// The terms that the claims on spells use. They call none of the code that they judge.
part of spells

spec fn Point.stands_for(self, sample: Sample) -> Bool {
  @at == sample.reading.at
    and @salinity == sample.estimate?.salinity
    and @status == sample.estimate?.status
}

spec fn is_in_order(points: [Point]) -> Bool {
  every i in 0..points.size {
    every j in 0..i { points[j].at < points[i].at }
  }
}

// The reading that shows that a spell is over is at its end, but isn't one of its own.
spec fn Spell.includes(self, point: Point, threshold: Ppt) -> Bool {
  @start <= point.at < @end or (point.at == @end and point.salinity < threshold)
}

// All that's said of the spell comes from a reading, so none is made up or made to look worse.
spec fn is_borne_out(spell: Spell, points: [Point], threshold: Ppt) -> Bool {
  spell.start <= spell.end
    and (any point in points { point.at == spell.start and point.salinity < threshold })
    and (any point in points { point.at == spell.end })
    and (any point in points {
      spell.includes(point, threshold) and point.salinity == spell.lowest
    })
    and (spell.status is :corrected or any point in points {
      spell.includes(point, threshold) and point.status is :provisional
    })
}

// The spell never covers more than 70 minutes without readings.
spec fn has_no_gap(spell: Spell, points: [Point]) -> Bool {
  every i in 1..points.size {
    if spell.start < points[i].at and points[i - 1].at < spell.end {
      points[i].at - points[i - 1].at <= 70m
    }
  }
}

// After each of its readings, the spell lasts until the next, if there's one within 70 minutes.
spec fn is_whole(spell: Spell, points: [Point], threshold: Ppt) -> Bool {
  every i in 1..points.size {
    if spell.includes(points[i - 1], threshold) and points[i].at - points[i - 1].at <= 70m {
      points[i].at <= spell.end
    }
  }
}

// Each edge is named for what's next to the spell's first or last reading.
spec fn names_its_edges(spell: Spell, points: [Point], threshold: Ppt, buoy: Buoy) -> Bool {
  every i, point in points {
    is_last = spell.includes(point, threshold)
      and not (points.get(i + 1) is some(next) and spell.includes(next, threshold))

    (point.at != spell.start or describes(spell.onset, point, points.get(i - 1), threshold, buoy))
      and (not is_last or describes(spell.ending, point, points.get(i + 1), threshold, buoy))
  }
}

spec fn describes(edge: Edge, low: Point, outside: Point?, threshold: Ppt, buoy: Buoy) -> Bool {
  other = outside else return edge is :open
  is_near = -70m <= other.at - low.at <= 70m
  is_in_doubt = is_near
    and other.salinity >= threshold
    and (low.status is :provisional or other.status is :provisional)
  has_dash = buoy.has_dash_between(min(low.at, other.at), max(low.at, other.at))
  match edge {
    :sea => shows_crossing(low, other, threshold)
    :unconfirmed => is_in_doubt and not has_dash
    :cleaning => is_in_doubt and has_dash
    :gap => not is_near
    :open => false
  }
}

// Every reading during the spell is low, and the spell is provisional if any of them is.
spec fn is_fair(spell: Spell, points: [Point], threshold: Ppt) -> Bool {
  every point in points {
    if spell.includes(point, threshold) {
      spell.lowest <= point.salinity < threshold
        and (point.status is :corrected or spell.status is :provisional)
    }
  }
}

// The sea is only said to have changed where two corrected readings show it.
spec fn has_honest_edges(spell: Spell, points: [Point], threshold: Ppt) -> Bool {
  fell = any i in 1..points.size {
    points[i].at == spell.start and shows_crossing(points[i], points[i - 1], threshold)
  }

  rose = any i in 1..points.size {
    points[i].at == spell.end and shows_crossing(points[i - 1], points[i], threshold)
  }

  (spell.onset is not :sea or fell) and (spell.ending is not :sea or rose)
}

spec fn shows_crossing(low: Point, high: Point, threshold: Ppt) -> Bool {
  low.salinity < threshold <= high.salinity
    and low.status is :corrected
    and high.status is :corrected
    and -70m <= high.at - low.at <= 70m
}

// ## Joined spells

spec fn has_point_at(points: [Point], at: Moment) -> Bool {
  any point in points { point.at == at }
}

spec fn are_apart(spells: [Spell]) -> Bool {
  every i in 0..spells.size {
    every j in 0..i { spells[j].end < spells[i].start }
  }
}

spec fn Spell.covers(self, part: Spell) -> Bool { @start <= part.start and part.end <= @end }

spec fn is_short_break(from: Moment, to: Moment, points: [Point], max_break: Duration) -> Bool {
  to - from <= max_break and every i in 1..points.size {
    if from < points[i].at and points[i - 1].at < to { points[i].at - points[i - 1].at <= 70m }
  }
}

// It starts as one part does, ends as one does, and is as low as the lowest that it covers.
spec fn is_made_of(spell: Spell, parts: [Spell]) -> Bool {
  (any part in parts { part.start == spell.start and part.onset == spell.onset })
    and (any part in parts { part.end == spell.end and part.ending == spell.ending })
    and (any part in parts { spell.covers(part) and part.lowest == spell.lowest })
    and every part in parts {
      if spell.covers(part) { spell.lowest <= part.lowest }
    }
}

// What a family can rely on in any spell, joined or not.
spec fn is_true_to(spell: Spell, points: [Point], threshold: Ppt) -> Bool {
  is_borne_out(spell, points, threshold)
    and has_no_gap(spell, points)
    and has_honest_edges(spell, points, threshold)
    and every point in points {
      if spell.includes(point, threshold) and point.status is :provisional {
        spell.status is :provisional
      }
    }
}

// ## Totals, in microseconds

// A step goes from one point to the next, and is named by the position of the later one.
spec fn steps(points: [Point]) -> [Int] { range_list(1, points.size) }

// A step is watched if it's 70 minutes or less, and is corrected only if both of its points are.
spec fn watched_before(points: [Point], step: Int, status: Status) -> Int {
  from = points.get(step - 1) else return 0
  to = points.get(step) else return 0
  is_provisional = from.status is :provisional or to.status is :provisional
  if to.at - from.at > 70m or is_provisional != (status is :provisional) { return 0 }
  to.at.micros() - from.at.micros()
}

spec fn low_before(points: [Point], step: Int, threshold: Ppt, status: Status) -> Int {
  from = points.get(step - 1) else return 0
  if from.salinity < threshold { watched_before(points, step, status) } else { 0 }
}

spec fn gap_before(points: [Point], step: Int) -> Int {
  from = points.get(step - 1) else return 0
  to = points.get(step) else return 0
  if to.at - from.at > 70m { to.at.micros() - from.at.micros() } else { 0 }
}

// The two totals and the gaps add up to the time from the first point to the last. So no time is
// counted twice, and none is counted from a gap, or from before or after the readings.
pub proof fn gaps_are_never_watched(points: [Point], threshold: Ppt) {
  require points.size > 0 and is_in_order(points)

  claim exposure(points, threshold, :corrected).watched.micros()
      + exposure(points, threshold, :provisional).watched.micros()
      + steps(points).sum(step => gap_before(points, step))
    == points[points.size - 1].at.micros() - points[0].at.micros()

  steps_add_up(points, points.size)
}

proof fn steps_add_up(points: [Point], count: Int) {
  require 0 < count <= points.size

  claim range_list(1, count).sum(i => watched_before(points, i, :corrected))
      + range_list(1, count).sum(i => watched_before(points, i, :provisional))
      + range_list(1, count).sum(i => gap_before(points, i))
    == points[count - 1].at.micros() - points[0].at.micros()

  if count > 1 { steps_add_up(points, count - 1) }
}
