// Compares the replies with a slow model that's written from README.md, and calls none of the
// program's rules. Its times are in minutes, and its salinities in hundredths.
import ./helpers { at, hour, send, with_reef }
import ./measures { Ppt, Reading, Salinity }

const launch = 20
const threshold = 2_800

// Slots are twenty minutes apart, so gaps fall on both sides of 70 minutes.
type Slot = Int where 0 <= it <= 23
type Level = Int where 0 <= it <= 5
type Length = Int where 1 <= it <= 4

const levels = [30, 2_101, 2_799, 2_800, 3_200, 3_555]

// How far apart the readings of one run are.
table Pace   | minutes: Int {
  every_slot | 20
  slowest    | 70
  too_slow   | 71
}

// How long a visit takes.
table Stay    | minutes: Int {
  one_slot    | 20
  two_slots   | 40
  three_slots | 60
  four_slots  | 80
  longest     | 360
  too_long    | 361
}

type Step =
  | readings(Slot, Pace, List<Level>)
  | visit(Slot, Stay, Level?, Level?, is_ashore: Bool)
  | withdraw(Slot)

data ModelVisit { begun: Int, before: Int?, ended: Int, after: Int? }
data ModelPoint { minute: Int, value: Int, is_corrected: Bool }
type Model { raw: Map<Int, Int> = Map(), visits: List<ModelVisit> = [] }

fn time_of(minute: Int) -> Text { format_time(hour(0) + 1m * minute) }
fn ppt(hundredths: Int) -> Text { "{hundredths / 100}.{(hundredths % 100).zero_pad(2)}" }

fn hand_word(hundredths: Int?) -> Text { hundredths.map(it => ppt(it)) else "-" }

fn status(is_corrected: Bool) -> Text {
  if is_corrected { "corrected" } else { "provisional" }
}

fn Model.point(self, minute: Int) -> ModelPoint? {
  if minute < launch or @visits.any(v => v.begun < minute < v.ended) { return none }
  previous = @visits.filter(v => v.ended <= minute).max_by(v => v.ended)
  next = @visits.filter(v => v.begun >= minute).min_by(v => v.begun)
  (start, end) = (previous?.ended else launch, next?.begun else 1_000_000)
  times = @raw.keys().filter(other => start <= other <= end).sorted()
  (first, last) = (times[0], times[times.size - 1])

  var from = start, error = 0, is_start_known = previous is none, is_corrected = false
  if previous?.after is some(sea) and first - start <= 70 {
    from = first
    error = @raw[first] - sea
    is_start_known = true
  }

  if next?.before is some(sea) and end - last <= 70 {
    is_corrected = is_start_known
    drift = @raw[last] - sea - error
    error += if minute == last { drift } else { nearest(drift * (minute - from), last - from) }
  }

  ModelPoint { minute, value: max(@raw[minute] - error, 0), is_corrected }
}

// Divides, and gives a tie to the even number.
fn nearest(top: Int, bottom: Int) -> Int {
  (down, twice_rest) = (top.floor_div(bottom), 2 * top.floor_mod(bottom))
  if twice_rest > bottom or (twice_rest == bottom and down % 2 != 0) { down + 1 } else { down }
}

fn Model.minutes(self, from: Int, to: Int) -> List<Int> {
  @raw.keys().filter(minute => from <= minute < to).sorted()
}

fn Model.reading_lines(self, from: Int, to: Int) -> List<Text> {
  @minutes(from, to).map(minute => {
    raw = "{time_of(minute)} {ppt(@raw[minute])}"
    point = @point(minute) else return "{raw} - out-of-water"
    "{raw} {ppt(point.value)} {status(point.is_corrected)}"
  })
}

fn Model.has_dash(self, from: Int, to: Int) -> Bool {
  @visits.any(v => from <= v.begun and v.ended <= to and (v.before is none or v.after is none))
}

fn Model.edge(self, low: ModelPoint, other: ModelPoint?) -> Text {
  match other {
    none => "open"
    some(it) if (it.minute - low.minute).abs() > 70 => "gap"
    some(it) if it.is_corrected and low.is_corrected => "sea"
    some(it) if @has_dash(it.minute, low.minute) or @has_dash(low.minute, it.minute) => "cleaning"
    else => "unconfirmed"
  }
}

fn Model.spell_lines(self, from: Int, to: Int) -> List<Text> {
  points = @minutes(from, to).filter_map(minute => @point(minute))
  var lines = List<Text>()
  for is_corrected in [true, false] {
    var watched = 0, low = 0
    for i in 1..points.size {
      (a, b) = (points[i - 1], points[i])
      if b.minute - a.minute > 70 or (a.is_corrected and b.is_corrected) != is_corrected {
        continue
      }

      watched += b.minute - a.minute
      if a.value < threshold { low += b.minute - a.minute }
    }

    lines.push("{status(is_corrected)} watched {watched} low {low}")
  }

  var lows = List<ModelPoint>(), onset = ""
  for i, point in points {
    if point.value >= threshold { continue }
    if lows.is_empty() { onset = @edge(point, points.get(i - 1)) }
    lows.push(point)
    ending = @edge(point, points.get(i + 1))
    is_cut = ending == "open" or ending == "gap"
    if not is_cut and points[i + 1].value < threshold { continue }

    (start, end) = (lows[0].minute, if is_cut { point.minute } else { points[i + 1].minute })
    lowest = ppt(lows.map(low => low.value).sorted()[0])
    words = "{lowest} {status(lows.all(low => low.is_corrected))} {onset} {ending}"
    lines.push("spell {time_of(start)} {time_of(end)} {end - start} {words}")
    lows.clear()
  }

  lines
}

fn take_step(edit state: State, edit model: Model, step: Step) {
  match step {
    :readings(slot, pace, values) => for index, level in values {
      (minute, raw) = (20 * slot + pace.minutes * index, levels[level])
      reading = reading_of(minute, raw)
      if model.raw.get_or_insert(minute, raw) == raw {
        state.add_reading("reef", reading)
      } else {
        expect state.add_reading("reef", reading) fails :conflict
      }
    }
    :visit(slot, stay, before, after, is_ashore) => {
      (begun, ended) = (20 * slot, 20 * slot + stay.minutes)
      visit = ModelVisit {
        begun,
        before: before.map(it => levels[it]),
        ended,
        after: after.map(it => levels[it]),
      }

      checks =
        "{time_of(begun)} {hand_word(visit.before)} {time_of(ended)} {hand_word(visit.after)}"
      reply = send(edit state, "VISIT reef {checks}{if is_ashore { " ashore" } else { "" }}")
      if ended - begun > 360 and not is_ashore {
        expect reply == "ERR long"
        return
      }

      fits = begun > launch and model.visits.all(v => v.ended < begun or ended < v.begun)
      if fits { model.visits.push(visit) }
      expect reply.starts_with("OK") == model.visits.has(visit)
    }
    :withdraw(slot) => {
      exists = model.visits.any(v => v.begun == 20 * slot)
      expect (send(edit state, "WITHDRAW reef {time_of(20 * slot)}") == "OK") == exists
      model.visits.retain(v => v.begun != 20 * slot)
    }
  }
}

fn ask(edit state: State, request: Str, from: Int, to: Int) -> List<Text> {
  send(edit state, "{request} {time_of(from)} {time_of(to)}").lines()[1..].map(line => Text(line))
}

fn with_plot() -> State {
  var state = with_reef()
  expect send(edit state, "BUOY reef {time_of(launch)}") == "OK"
  expect send(edit state, "PLOT north reef") == "OK"
  state
}

test "readings and spells agree with the model" (steps: List<Step>, slot: Slot, slots: Slot) {
  var state = with_plot(), model = Model {}
  for step in steps { take_step(edit state, edit model, step) }

  for (from, to) in [(0, 1_000_000), (20 * slot, 20 * (slot + slots + 1))] {
    expect ask(edit state, "READINGS reef", from, to) == model.reading_lines(from, to)
    expect ask(edit state, "SPELLS north", from, to) == model.spell_lines(from, to)
  }
}

test "a visit changes nothing beyond its neighbors" (steps: List<Step>, slot: Slot, level: Level?) {
  var state = with_plot(), model = Model {}
  for step in steps { take_step(edit state, edit model, step) }

  from = model.visits.map(v => v.ended).filter(ended => ended < 20 * slot).max() else launch
  to = model.visits.map(v => v.begun).filter(begun => begun > 20 * slot).min() else 999_000
  earlier = ask(edit state, "READINGS reef", -1, from)
  later = ask(edit state, "READINGS reef", to + 1, 1_000_000)
  for step in [Step.visit(slot, :one_slot, level, level, false), Step.withdraw(slot)] {
    take_step(edit state, edit model, step)
    expect ask(edit state, "READINGS reef", -1, from) == earlier
    expect ask(edit state, "READINGS reef", to + 1, 1_000_000) == later
  }
}

// In hundredths. `residue` is the error that's left after the cleaning.
type Fouling = Int where -400 <= it <= 400
data Season { steps: Length, per_step: Fouling, out_of_water: Salinity, residue: Fouling }

test "however the sensor fouls, a steady sea is reported as steady" (seasons: List<Season>) {
  var state = with_plot(), minute = launch, error = 0
  for season in seasons {
    for _ in 0..season.steps {
      state.add_reading("reef", reading_of(minute, 3_000 + error))
      minute += 20
      error += season.per_step
    }

    state.add_reading("reef", reading_of(minute, 3_000 + error))
    state.add_reading("reef", reading_of(minute + 20, season.out_of_water.units))
    _ = send(edit state, "VISIT reef {time_of(minute + 5)} 30 {time_of(minute + 35)} 30")
    minute += 40
    error = season.residue
  }

  state.add_reading("reef", reading_of(minute, 3_000 + error))
  for line in ask(edit state, "READINGS reef", 0, minute + 1) {
    expect line.words().list()[2] is "30.00" | "-"
  }

  expect ask(edit state, "SPELLS north", 0, minute + 1).all(line => line.ends_with(" low 0"))
}

// How many readings in a row never arrive. From four on, a check has none within 70 minutes.
type Lost = Int where 0 <= it <= 5
data PatchySeason { season: Season, lost_at_start: Lost, lost_at_end: Lost }

test "whichever readings are lost, all that's called corrected shows a steady sea as steady" (
  seasons: List<PatchySeason>,
) {
  var state = with_plot(), minute = launch, residue = 0
  for PatchySeason { season, lost_at_start, lost_at_end } in seasons {
    for step in lost_at_start..lost_at_start + season.steps {
      raw = 5_000 + residue + step * season.per_step
      state.add_reading("reef", reading_of(minute + 20 * step, raw))
    }

    minute += 20 * (lost_at_start + season.steps + lost_at_end)
    cleaning = "VISIT reef {time_of(minute - 15)} 50 {time_of(minute - 5)} 50"
    expect send(edit state, cleaning).starts_with("OK")
    residue = season.residue
  }

  for line in ask(edit state, "READINGS reef", 0, minute) {
    expect line.ends_with(" 50.00 corrected") or line.ends_with(" provisional")
  }
}

fn reading_of(minute: Int, hundredths: Int) -> Reading {
  Reading { at: hour(0) + 1m * minute, raw: Ppt.units(hundredths) }
}
