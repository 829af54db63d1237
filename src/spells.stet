// Finds the spells of low salinity in a buoy's corrected readings.
part joining, spell_rules

import ./buoys { Buoy }
import ./drift { Sample, Status }
import ./measures { max_gap, Ppt }

// What's known of the sea at one time.
pub data Point { at: Moment, salinity: Ppt, status: Status }

// Why a spell starts or ends where it does.
pub type Edge =
  | sea          // Salinity crossed the threshold between two corrected readings.
  | unconfirmed  // It crossed at a provisional one, so growth or a cleaning may be the cause.
  | cleaning     // The same, across a cleaning that wasn't measured on both sides.
  | gap          // Readings are missing next to the spell.
  | open         // The window has no more readings on that side.

// It lasts from its first low reading until the reading that shows it's over, or else until its
// last low reading. A joined one also covers the breaks between its parts.
pub data Spell {
  start: Moment,
  end: Moment,
  lowest: Ppt,
  status: Status,
  onset: Edge,
  ending: Edge,
}

// How long the sea was watched, and how much of that it was low.
pub data Exposure { watched: Duration = 0s, low: Duration = 0s }

// Leaves out what the sensor read while it was out of the water.
pub fn points_of(samples: [Sample]) -> List<Point> {
  proved require every i in 0..samples.size {
    every j in 0..i { samples[j].reading.at < samples[i].reading.at }
  }

  claim is_in_order(result)
  claim every point in result {
    any sample in samples { point.stands_for(sample) }
  }

  claim every sample in samples {
    sample.estimate is none or any point in result { point.stands_for(sample) }
  }

  samples.filter_map(sample => {
    estimate = try sample.estimate
    Point { at: sample.reading.at, salinity: estimate.salinity, status: estimate.status }
  })
}

pub fn find(points: [Point], threshold: Ppt, buoy: Buoy) -> List<Spell> {
  proved require is_in_order(points)

  // No low reading is left out.
  claim every point in points {
    if point.salinity < threshold {
      any spell in result { spell.start <= point.at <= spell.end }
    }
  }

  claim every spell in result { is_fair(spell, points, threshold) }
  claim every spell in result { has_honest_edges(spell, points, threshold) }
  claim every spell in result { is_borne_out(spell, points, threshold) }
  claim every spell in result { has_no_gap(spell, points) }
  claim every spell in result { is_whole(spell, points, threshold) }
  claim every spell in result { names_its_edges(spell, points, threshold, buoy) }

  // Spells come in order, and no time is in two of them.
  claim every i in 0..result.size {
    every j in 0..i { result[j].end < result[i].start }
  }

  var spells = List<Spell>(), next = 0
  while next < points.size {
    // Each spell is taken whole, so `next` is never in the middle of one.
    invariant not continues_spell(points, next, threshold)
    invariant every spell in spells {
      every i in next..points.size {
        if points[i].salinity < threshold { spell.end < points[i].at }
      }
    }

    if points[next].salinity >= threshold {
      next += 1
      continue
    }

    last = last_of_spell(points, next, threshold)
    spells.push(spell_of(points, next, last, threshold, buoy))
    next = last + 1
  }

  spells
}

fn adjoin(a: Point, b: Point) -> Bool { (b.at - a.at).abs() <= max_gap }

fn joint_status(a: Point, b: Point) -> Status {
  if a.status is :corrected and b.status is :corrected { :corrected } else { :provisional }
}

// Whether the point at this position is low, and in the same spell as the one before it.
fn continues_spell(points: [Point], index: Int, threshold: Ppt) -> Bool {
  0 < index < points.size
    and points[index - 1].salinity < threshold
    and points[index].salinity < threshold
    and adjoin(points[index - 1], points[index])
}

// Returns the position of the last point of the spell that starts at `first`.
fn last_of_spell(points: [Point], first: Size, threshold: Ppt) -> Size {
  proved require first < points.size and points[first].salinity < threshold

  claim first <= result < points.size and not continues_spell(points, result + 1, threshold)
  claim every i in first..=result { points[i].salinity < threshold }
  claim every i in first + 1..=result { adjoin(points[i - 1], points[i]) }

  var last = first
  while continues_spell(points, last + 1, threshold) { last += 1 }
  last
}

fn spell_of(points: [Point], from: Size, through: Size, threshold: Ppt, buoy: Buoy) -> Spell {
  proved require is_in_order(points) and from <= through < points.size
  proved require every i in from..=through { points[i].salinity < threshold }
  proved require every i in from + 1..=through { adjoin(points[i - 1], points[i]) }
  proved require not continues_spell(points, from, threshold)
  proved require not continues_spell(points, through + 1, threshold)

  claim result.start == points[from].at
  claim points[through].at <= result.end
  claim is_fair(result, points, threshold)
  claim has_honest_edges(result, points, threshold)
  claim is_borne_out(result, points, threshold)
  claim has_no_gap(result, points)
  claim is_whole(result, points, threshold)
  claim names_its_edges(result, points, threshold, buoy)
  claim every i in through + 1..points.size {
    if points[i].salinity < threshold { result.end < points[i].at }
  }

  lows = points[from..through + 1]
  (first, last, next) = (points[from], points[through], points.get(through + 1))
  Spell {
    start: first.at,
    end: if next is some(point) and adjoin(last, point) { point.at } else { last.at },
    lowest: lows.map(point => point.salinity).min() else panic("a run isn't empty"),
    status: if lows.all(point => point.status is :corrected) { :corrected } else { :provisional },
    onset: edge_between(first, points.get(from - 1), buoy),
    ending: edge_between(last, next, buoy),
  }
}

fn edge_between(low: Point, outside: Point?, buoy: Buoy) -> Edge {
  neighbor = outside else return :open
  if not adjoin(low, neighbor) { return :gap }
  if joint_status(low, neighbor) is :corrected { return :sea }
  (from, to) = (min(low.at, neighbor.at), max(low.at, neighbor.at))
  if buoy.was_cleaned_unmetered(from, to) { :cleaning } else { :unconfirmed }
}

// Adds up the steps from one point to the next that have this status. A gap counts as neither
// watched nor low.
pub fn exposure(points: [Point], threshold: Ppt, status: Status) -> Exposure {
  proved require is_in_order(points)

  claim result.watched.micros() == steps(points).sum(i => watched_before(points, i, status))
  claim result.low.micros() == steps(points).sum(i => low_before(points, i, threshold, status))
  claim 0s <= result.low <= result.watched

  var total = Exposure {}
  for index in 1..points.size {
    invariant total.watched.micros()
      == range_list(1, index).sum(i => watched_before(points, i, status))
    invariant total.low.micros()
      == range_list(1, index).sum(i => low_before(points, i, threshold, status))
    invariant points.size == 0
      or 0s <= total.low <= total.watched <= points[index - 1].at - points[0].at

    (point, next) = (points[index - 1], points[index])
    if not adjoin(point, next) or joint_status(point, next) != status { continue }
    total.watched += next.at - point.at
    if point.salinity < threshold { total.low += next.at - point.at }
  }

  total
}
