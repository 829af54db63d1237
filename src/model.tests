// A slow model of one buoy, which src/queries.tests and src/cleaning.tests compare the replies
// with. It's written from README.md, and calls none of the program's rules. Its times are in
// minutes, and its salinities in hundredths.
import ./helpers { hour }
import ./measures { format_time, Ppt, Reading }

pub const threshold = 2_800

pub data ModelVisit { begun: Int, before: Int?, ended: Int, after: Int? }

// `raw` has the readings, and `checks` has the lone checks. Both are by the minute.
pub data Model {
  launched: Int = 0,
  raw: Map<Int, Int> = Map(),
  visits: List<ModelVisit> = [],
  checks: Map<Int, Int> = Map(),
}

// ## Times and salinities, as the program takes them

pub fn reading_of(minute: Int, hundredths: Int) -> Reading {
  Reading { at: hour(0) + 1m * minute, raw: Ppt.units(hundredths) }
}

pub fn time_of(minute: Int) -> Text { format_time(hour(0) + 1m * minute) }

pub fn ppt(hundredths: Int) -> Text {
  sign = if hundredths < 0 { "-" } else { "" }
  "{sign}{hundredths.abs() / 100}.{(hundredths.abs() % 100).zero_pad(2)}"
}

fn ppt_or_dash(hundredths: Int?) -> Text { hundredths.map(it => ppt(it)) else "-" }

pub fn ModelVisit.words(self) -> Text {
  "{time_of(@begun)} {ppt_or_dash(@before)} {time_of(@ended)} {ppt_or_dash(@after)}"
}

// ## Periods, and their measured errors

pub data ModelPeriod { start: Int, end: Int, previous: ModelVisit?, next: ModelVisit? }
pub data ModelError { minute: Int, hundredths: Int }

pub fn Model.period(self, minute: Int) -> ModelPeriod? {
  if minute < @launched or @visits.any(v => v.begun < minute < v.ended) { return none }
  previous = @visits.filter(v => v.ended <= minute).max_by(v => v.ended)
  next = @visits.filter(v => v.begun >= minute).min_by(v => v.begun)
  ModelPeriod {
    start: previous?.ended else @launched,
    end: next?.begun else 1_000_000,
    previous,
    next,
  }
}

// In order of time.
fn Model.periods(self) -> List<ModelPeriod> {
  ([@launched] + @visits.map(v => v.ended).sorted()).filter_map(start => @period(start))
}

// The times of the readings from `from` on, and before `to`, in order.
fn Model.minutes(self, from: Int, to: Int) -> List<Int> {
  @raw.keys().filter(minute => from <= minute < to).sorted()
}

// What the check after a cleaning finds at the period's first reading.
fn Model.opening_error(self, period: ModelPeriod) -> ModelError? {
  minute = try @minutes(period.start, period.end + 1).first()
  if minute - period.start > 70 { return none }
  ModelError { minute, hundredths: @raw[minute] - try period.previous?.after }
}

// What the check before a cleaning finds at the period's last reading.
fn Model.closing_error(self, period: ModelPeriod) -> ModelError? {
  minute = try @minutes(period.start, period.end + 1).last()
  if period.end - minute > 70 { return none }
  ModelError { minute, hundredths: @raw[minute] - try period.next?.before }
}

// The time of the reading that a lone check is compared with.
pub fn Model.taken_by(self, checked: Int) -> Int? {
  period = try @period(checked)
  @minutes(max(period.start, checked - 70), checked + 1).last()
}

fn Model.lone_error(self, checked: Int) -> ModelError? {
  minute = try @taken_by(checked)
  ModelError { minute, hundredths: @raw[minute] - @checks[checked] }
}

fn ModelError.is_believed(self) -> Bool { @hundredths.abs() <= 2_000 }

// Where the period's line starts from 0.
fn Model.origin(self, period: ModelPeriod) -> Int {
  first = @minutes(period.start, period.end + 1).first() else return period.start
  if period.previous is none and first - @launched > 14 * 1_440 { first } else { period.start }
}

// In order of time. Of two at one time, the later gives the reading its value.
pub fn Model.measured(self, period: ModelPeriod) -> List<ModelError> {
  var errors = [@opening_error(period), @closing_error(period)]
    .filter_map(found => found)
    .filter(found => found.is_believed())
  for checked in @checks.keys().filter(minute => period.start <= minute <= period.end).sorted() {
    found = @lone_error(checked) else continue
    is_taken = errors.any(error => error.minute == found.minute)
    if found.is_believed() and not is_taken { errors.push(found) }
  }

  if period.previous is none and @origin(period) == @launched {
    errors.insert(0, ModelError { minute: @launched, hundredths: 0 })
  }

  errors.sorted_by(error => error.minute)
}

// ## VISITS and CHECKS

pub fn Model.visit_lines(self) -> List<Text> {
  periods = @periods()
  visits = @visits.sorted_by(v => v.begun)
  List.filled_by(visits.size, i => {
    (before, after) = (@closing_error(periods[i]), @opening_error(periods[i + 1]))
    "{visits[i].words()} {ppt_or_dash(before?.hundredths)} {ppt_or_dash(after?.hundredths)} sari"
  })
}

pub fn Model.check_error(self, checked: Int) -> Text {
  ppt_or_dash(@lone_error(checked)?.hundredths)
}

pub fn Model.check_lines(self) -> List<Text> {
  @checks.keys()
    .sorted()
    .map(minute => "{time_of(minute)} {ppt(@checks[minute])} {@check_error(minute)} sari")
}

// ## READINGS

data ModelPoint { minute: Int, value: Int, is_corrected: Bool }

pub fn Model.reading_lines(self, from: Int, to: Int) -> List<Text> {
  @minutes(from, to).map(minute => {
    raw = "{time_of(minute)} {ppt(@raw[minute])}"
    point = @point(minute) else return "{raw} - out-of-water"
    "{raw} {ppt(point.value)} {status(point.is_corrected)}"
  })
}

fn Model.point(self, minute: Int) -> ModelPoint? {
  period = try @period(minute)
  errors = @measured(period)
  from = errors.last_where(it => it.minute <= minute)
    else ModelError { minute: @origin(period), hundredths: 0 }
  var error = from.hundredths
  if errors.first_where(it => it.minute > minute) is some(to) {
    drift = to.hundredths - from.hundredths
    error += nearest(drift * (minute - from.minute), to.minute - from.minute)
  }

  is_corrected = errors.size >= 2 and errors[0].minute <= minute <= errors[errors.size - 1].minute
  ModelPoint { minute, value: max(@raw[minute] - error, 0), is_corrected }
}

// Divides, and gives a tie to the even number.
fn nearest(top: Int, bottom: Int) -> Int {
  (down, twice_rest) = (top.floor_div(bottom), 2 * top.floor_mod(bottom))
  if twice_rest > bottom or (twice_rest == bottom and down % 2 != 0) { down + 1 } else { down }
}

fn status(is_corrected: Bool) -> Text {
  if is_corrected { "corrected" } else { "provisional" }
}

// ## SPELLS

data ModelSpell { start: Int, end: Int, lows: List<ModelPoint>, onset: Text, ending: Text }

pub fn Model.spell_lines(self, from: Int, to: Int, max_break: Int = 0) -> List<Text> {
  points = @minutes(from, to).filter_map(minute => @point(minute))
  var lines = List<Text>()
  for is_corrected in [true, false] {
    var watched = 0, low = 0
    for i in 1..points.size {
      (a, b) = (points[i - 1], points[i])
      if b.minute - a.minute > 70 or (a.is_corrected and b.is_corrected) != is_corrected {
        continue
      }

      watched += b.minute - a.minute
      if a.value < threshold { low += b.minute - a.minute }
    }

    lines.push("{status(is_corrected)} watched {watched} low {low}")
  }

  for ModelSpell { start, end, lows, onset, ending } in joined(@spells(points), points, max_break) {
    own = points.filter(point => start <= point.minute <= lows[lows.size - 1].minute)
    lowest = ppt(lows.map(low => low.value).sorted()[0])
    words = "{lowest} {status(own.all(point => point.is_corrected))} {onset} {ending}"
    lines.push("spell {time_of(start)} {time_of(end)} {end - start} {words}")
  }

  lines
}

fn Model.spells(self, points: [ModelPoint]) -> List<ModelSpell> {
  var found = List<ModelSpell>(), lows = List<ModelPoint>(), onset = ""
  for i, point in points {
    if point.value >= threshold { continue }
    if lows.is_empty() { onset = @edge(point, points.get(i - 1)) }
    lows.push(point)
    ending = @edge(point, points.get(i + 1))
    is_cut = ending == "open" or ending == "gap"
    if not is_cut and points[i + 1].value < threshold { continue }

    (start, end) = (lows[0].minute, if is_cut { point.minute } else { points[i + 1].minute })
    found.push(ModelSpell { start, end, lows, onset, ending })
    lows.clear()
  }

  found
}

fn joined(parts: [ModelSpell], points: [ModelPoint], max_break: Int) -> List<ModelSpell> {
  var found = copy parts
  for i in reverse 1..parts.size {
    (a, b) = (found[i - 1], found[i])
    has_gap = points.any(point => {
      a.end <= point.minute < b.start
        and not points.any(next => 0 < next.minute - point.minute <= 70)
    })

    if b.start - a.end > max_break or has_gap { continue }
    found[i - 1] = ModelSpell { ..a, end: b.end, lows: a.lows + b.lows, ending: b.ending }
    found.remove(i)
  }

  found
}

fn Model.has_dash(self, from: Int, to: Int) -> Bool {
  @visits.any(v => from <= v.begun and v.ended <= to and (v.before is none or v.after is none))
}

fn Model.edge(self, low: ModelPoint, other: ModelPoint?) -> Text {
  match other {
    none => "open"
    some(it) if (it.minute - low.minute).abs() > 70 => "gap"
    some(it) if it.is_corrected and low.is_corrected => "sea"
    some(it) if @has_dash(it.minute, low.minute) or @has_dash(low.minute, it.minute) => "cleaning"
    else => "unconfirmed"
  }
}

// ## CLEANING

// Returns when the buoy is due, and its line of the reply.
pub fn Model.cleaning_line(self, name: Str, now: Int) -> (Int, Text) {
  var wait = 14 * 1_440, per_day = "-"
  for period in @periods() {
    is_current = period.next is none
    var errors = @measured(period)
    if errors.is_empty() { continue }
    if errors.size == 1 and is_current and period.previous is not none {
      errors.insert(0, ModelError { minute: period.start, hundredths: 0 })
    }

    (first, last) = (errors[0], errors[errors.size - 1])
    (minutes, drift) = (last.minute - first.minute, last.hundredths - first.hundredths)
    if minutes < 1_440 { continue }
    own_wait = if drift == 0 { 30 * 1_440 } else { min(100 * minutes / drift.abs(), 30 * 1_440) }
    if is_current and own_wait >= wait { continue }
    wait = own_wait
    per_day = ppt(nearest(drift * 1_440, minutes))
  }

  cleaned = @visits.map(v => v.ended).max() else @launched
  due = cleaned + wait
  urgency = if due <= now { "due" } else { "later" }
  heard = @raw.keys().max().map(minute => time_of(minute)) else "-"
  (due, "{name} {urgency} {time_of(due)} {time_of(cleaned)} {per_day} {heard}")
}
