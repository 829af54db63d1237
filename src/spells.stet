// Finds the spells of low salinity in a buoy's corrected readings.
import ./drift { max_gap, Sample, Status }
import ./measures { Ppt }

// What's known of the sea at one time.
pub data Point { at: Moment, salinity: Ppt, status: Status }

// Why a spell starts or ends where it does.
pub type Edge =
  | sea          // Salinity crossed the threshold between two corrected readings.
  | unconfirmed  // It crossed at a provisional one, so growth or a cleaning may be the cause.
  | gap          // Readings are missing next to the spell.
  | open         // The window has no more readings on that side.

// It lasts from its first low reading until the reading that shows it's over, or else until its
// last low reading.
pub data Spell {
  start: Moment,
  end: Moment,
  lowest: Ppt,
  status: Status,
  onset: Edge,
  ending: Edge,
}

// The positions of a spell's first and last low points.
data Run { first: Size, last: Size }

// How long the sea was watched, and how much of that it was low.
pub data Exposure { watched: Duration = 0s, low: Duration = 0s }

// Leaves out what the sensor read while it was out of the water.
pub fn points_of(samples: [Sample]) -> List<Point> {
  samples.filter_map(sample => {
    estimate = try sample.estimate
    Point { at: sample.reading.at, salinity: estimate.salinity, status: estimate.status }
  })
}

// The points have to be in order of time.
pub fn find(points: [Point], threshold: Ppt) -> List<Spell> {
  low_runs(points, threshold).map(run => spell_of(points, run))
}

fn adjoin(a: Point, b: Point) -> Bool { (b.at - a.at).abs() <= max_gap }

fn joint_status(a: Point, b: Point) -> Status {
  if a.status is :corrected and b.status is :corrected { :corrected } else { :provisional }
}

fn low_runs(points: [Point], threshold: Ppt) -> List<Run> {
  var runs = List<Run>()
  for index, point in points {
    if point.salinity >= threshold { continue }
    if runs.last() is some(run) and run.last == index - 1 and adjoin(points[run.last], point) {
      runs[runs.size - 1].last = index
    } else {
      runs.push(Run { first: index, last: index })
    }
  }

  runs
}

fn spell_of(points: [Point], run: Run) -> Spell {
  lows = points[run.first..run.last + 1]
  (first, last, next) = (points[run.first], points[run.last], points.get(run.last + 1))
  Spell {
    start: first.at,
    end: if next is some(point) and adjoin(last, point) { point.at } else { last.at },
    lowest: lows.map(point => point.salinity).min() else panic("a run isn't empty"),
    status: if lows.all(point => point.status is :corrected) { :corrected } else { :provisional },
    onset: edge_between(first, points.get(run.first - 1)),
    ending: edge_between(last, next),
  }
}

fn edge_between(low: Point, outside: Point?) -> Edge {
  neighbor = outside else return :open
  if not adjoin(low, neighbor) { return :gap }
  if joint_status(low, neighbor) is :corrected { :sea } else { :unconfirmed }
}

// Adds up the steps from one point to the next that have this status. A gap counts as neither
// watched nor low.
pub fn exposure(points: [Point], threshold: Ppt, status: Status) -> Exposure {
  var total = Exposure {}
  for index in 1..points.size {
    (point, next) = (points[index - 1], points[index])
    if not adjoin(point, next) or joint_status(point, next) != status { continue }
    total.watched += next.at - point.at
    if point.salinity < threshold { total.low += next.at - point.at }
  }

  total
}
