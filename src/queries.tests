// Compares the replies with those of the model in src/model.tests, on generated histories. As
// there, times are in minutes, and salinities in hundredths.
import random
import ./helpers { ask, send, with_reef }
import ./measures { Reading, Salinity }
import ./model { Model, ModelVisit, ppt, reading_of, threshold, time_of }

const launch = 20

// Earlier than any launch that's drawn.
const long_ago = -1_000_000

// Slots are twenty minutes apart, so gaps fall on both sides of 70 minutes.
type Slot = Int where 0 <= it <= 23
type Level = Int where 0 <= it <= 6
type Length = Int where 1 <= it <= 4
type Break = Int where 0 <= it <= 360

// They fall on both sides of the threshold, and their differences on both sides of 20.
const levels = [30, 799, 2_101, 2_799, 2_800, 3_200, 3_555]

// How far apart the readings of one run are.
table Pace   | minutes: Int {
  every_slot | 20
  slowest    | 70
  too_slow   | 71
}

// How long a visit takes.
table Stay    | minutes: Int {
  one_slot    | 20
  two_slots   | 40
  three_slots | 60
  four_slots  | 80
  longest     | 360
  too_long    | 361
}

// How long after the start of its slot a lone check is taken.
table CheckLag | minutes: Int {
  no_lag       | 0
  short        | 5
  limit        | 10
  too_late     | 11
}

// How long before a slot a launch is said to be. A first reading falls on both sides of 14 days.
table LaunchLead | minutes: Int {
  no_lead        | 0
  two_weeks      | 20_160
  minute_more    | 20_161
  a_year         | 525_600
}

type Step =
  | launch(Slot, LaunchLead, may_mend: Bool)
  | readings(Slot, Pace, List<Level>)
  | visit(Slot, Stay, Level?, Level?, is_ashore: Bool)
  | withdraw(Slot)
  | check(Slot, CheckLag, Level)
  | uncheck(Slot, CheckLag)

type Arrival = reading(Reading) | request(Text)

fn take_step(edit state: State, edit model: Model, step: Step) {
  match step {
    :launch(slot, lead, may_mend) => {
      minute = 20 * slot - lead.minutes
      reply = send(edit state, "BUOY reef {time_of(minute)}{if may_mend { " mend" } else { "" }}")
      if model.visits.any(v => v.begun <= minute) {
        expect reply == "ERR order"
        return
      }

      if may_mend { model.launched = minute }
      expect reply == if minute == model.launched { "OK" } else { "ERR conflict" }
    }
    :readings(slot, pace, values) => for index, level in values {
      (minute, raw) = (20 * slot + pace.minutes * index, levels[level])
      reading = reading_of(minute, raw)
      if model.raw.get_or_insert(minute, raw) == raw {
        state.add_reading("reef", reading)
      } else {
        expect state.add_reading("reef", reading) fails :conflict
      }
    }
    :visit(slot, stay, before, after, is_ashore) => {
      (begun, ended) = (20 * slot, 20 * slot + stay.minutes)
      visit = ModelVisit {
        begun,
        before: before.map(it => levels[it]),
        ended,
        after: after.map(it => levels[it]),
      }

      reply = send(edit state, "VISIT reef {visit.words()}{if is_ashore { " ashore" } else { "" }}")
      if ended - begun > 360 and not is_ashore {
        expect reply == "ERR long"
        return
      }

      fits = begun > model.launched and model.visits.all(v => v.ended < begun or ended < v.begun)
      if fits { model.visits.push(visit) }
      expect reply.starts_with("OK") == model.visits.has(visit)
    }
    :withdraw(slot) => {
      exists = model.visits.any(v => v.begun == 20 * slot)
      expect (send(edit state, "WITHDRAW reef {time_of(20 * slot)}") == "OK") == exists
      model.visits.retain(v => v.begun != 20 * slot)
    }
    :check(slot, lag, level) => {
      (minute, sea) = (20 * slot + lag.minutes, levels[level])
      is_kept = model.checks.get_or_insert(minute, sea) == sea
      expect send(edit state, "CHECK reef {time_of(minute)} {ppt(sea)}")
        == if is_kept { "OK {model.check_error(minute)}" } else { "ERR conflict" }
    }
    :uncheck(slot, lag) => {
      minute = 20 * slot + lag.minutes
      expect send(edit state, "UNCHECK reef {time_of(minute)}")
        == if model.checks.has(minute) { "OK" } else { "ERR missing" }
      model.checks.retain((other, _) => other != minute)
    }
  }
}

fn window(from: Int, to: Int) -> Text { "{time_of(from)} {time_of(to)}" }

fn with_plot(launched: Int = launch) -> State {
  var state = with_reef()
  expect send(edit state, "BUOY reef {time_of(launched)} mend") == "OK"
  expect send(edit state, "PLOT north reef") == "OK"
  state
}

test "readings and spells agree with the model" (
  steps: List<Step>,
  slot: Slot,
  slots: Slot,
  max_break: Break,
) {
  var state = with_plot(), model = Model { launched: launch }
  for step in steps { take_step(edit state, edit model, step) }

  for (from, to) in [(0, 1_000_000), (20 * slot, 20 * (slot + slots + 1))] {
    expect ask(edit state, "READINGS reef {window(from, to)}") == model.reading_lines(from, to)
    expect ask(edit state, "SPELLS north {window(from, to)}") == model.spell_lines(from, to)
    expect ask(edit state, "SPELLS north {window(from, to)} {max_break}")
      == model.spell_lines(from, to, max_break)
  }

  expect ask(edit state, "CHECKS reef") == model.check_lines()
}

// A reading, whether a lone check confirms it, and whether a cleaning with no meter follows.
data Hover { level: Level, is_checked: Bool, is_cleaned: Bool, slots_to_next: Length }

test "whatever the number, each low reading is in just one spell, and the totals are the same" (
  hovers: List<Hover>,
  max_break: Break,
) {
  var state = with_plot(), model = Model { launched: launch }, minute = launch
  for hover in hovers {
    model.raw[minute] = levels[hover.level]
    state.add_reading("reef", reading_of(minute, levels[hover.level]))
    if hover.is_checked {
      model.checks[minute] = levels[hover.level]
      expect send(edit state, "CHECK reef {time_of(minute)} {ppt(levels[hover.level])}")
        == "OK 0.00"
    }

    if hover.is_cleaned {
      visit = ModelVisit { begun: minute + 5, before: none, ended: minute + 10, after: none }
      model.visits.push(visit)
      expect send(edit state, "VISIT reef {visit.words()}") == "OK - -"
    }

    minute += 20 * hover.slots_to_next
  }

  apart = ask(edit state, "SPELLS north {window(0, minute)}")
  expect ask(edit state, "SPELLS north {window(0, minute)} 0") == apart

  lines = ask(edit state, "SPELLS north {window(0, minute)} {max_break}")
  expect lines == model.spell_lines(0, minute, max_break)
  expect lines[..2] == apart[..2]
  for taken, raw in model.raw {
    if raw >= threshold { continue }
    expect lines[2..].count(line => {
      words = line.words().list()
      words[1] <= time_of(taken) <= words[2]
    }) == 1
  }
}

test "a visit changes nothing beyond its neighbors" (steps: List<Step>, slot: Slot, level: Level?) {
  var state = with_plot(), model = Model { launched: launch }
  for step in steps { take_step(edit state, edit model, step) }

  from = model.visits.map(v => v.ended).filter(ended => ended < 20 * slot).max() else model.launched
  to = model.visits.map(v => v.begun).filter(begun => begun > 20 * slot).min() else 999_000
  earlier = ask(edit state, "READINGS reef {window(long_ago, from)}")
  later = ask(edit state, "READINGS reef {window(to + 1, 1_000_000)}")
  for step in [Step.visit(slot, :one_slot, level, level, false), Step.withdraw(slot)] {
    take_step(edit state, edit model, step)
    expect ask(edit state, "READINGS reef {window(long_ago, from)}") == earlier
    expect ask(edit state, "READINGS reef {window(to + 1, 1_000_000)}") == later
  }
}

test "a lone check changes nothing beyond the measured errors on either side of its reading" (
  steps: List<Step>,
  slot: Slot,
  lag: CheckLag,
  level: Level,
) {
  var state = with_plot(), model = Model { launched: launch }
  for step in steps { take_step(edit state, edit model, step) }

  // With no reading, it changes nothing at all.
  var from = 999_000, to = 999_000
  if model.taken_by(20 * slot + lag.minutes) is some(taken)
      and model.period(taken) is some(period) {
    times = model.measured(period).map(error => error.minute)
    from = times.last_where(minute => minute < taken) else period.start
    to = times.first_where(minute => minute > taken) else min(period.end, 999_000)
  }

  earlier = ask(edit state, "READINGS reef {window(long_ago, from)}")
  later = ask(edit state, "READINGS reef {window(to + 1, 1_000_000)}")
  for step in [Step.check(slot, lag, level), Step.uncheck(slot, lag)] {
    take_step(edit state, edit model, step)
    expect ask(edit state, "READINGS reef {window(long_ago, from)}") == earlier
    expect ask(edit state, "READINGS reef {window(to + 1, 1_000_000)}") == later
  }
}

test "the order in which readings, visits and checks arrive changes no correction" (
  steps: List<Step>,
  seed: u64,
) {
  var state = with_plot(), model = Model { launched: launch }
  for step in steps { take_step(edit state, edit model, step) }

  var arrivals = model.raw.map((minute, raw) => Arrival.reading(reading_of(minute, raw)))
  for v in model.visits { arrivals.push(:request("VISIT reef {v.words()} ashore")) }
  for minute, sea in model.checks {
    arrivals.push(:request("CHECK reef {time_of(minute)} {ppt(sea)}"))
  }

  var rng = random.new(seed), other = with_plot(model.launched)
  rng.shuffle(edit arrivals)
  for arrival in arrivals {
    match arrival {
      :reading(reading) => other.add_reading("reef", reading)
      :request(line) => expect send(edit other, line).starts_with("OK")
    }
  }

  for request in ["READINGS reef", "SPELLS north"] {
    expect ask(edit other, "{request} {window(0, 1_000_000)}")
      == ask(edit state, "{request} {window(0, 1_000_000)}")
  }
}

// In hundredths. `residue` is the error that's left after the cleaning.
type Fouling = Int where -400 <= it <= 400
data Season { steps: Length, per_step: Fouling, out_of_water: Salinity, residue: Fouling }

test "however the sensor fouls, a steady sea is reported as steady" (seasons: List<Season>) {
  var state = with_plot(), minute = launch, error = 0
  for season in seasons {
    for _ in 0..season.steps {
      state.add_reading("reef", reading_of(minute, 3_000 + error))
      minute += 20
      error += season.per_step
    }

    state.add_reading("reef", reading_of(minute, 3_000 + error))
    state.add_reading("reef", reading_of(minute + 20, season.out_of_water.units))
    _ = send(edit state, "VISIT reef {time_of(minute + 5)} 30 {time_of(minute + 35)} 30")
    minute += 40
    error = season.residue
  }

  state.add_reading("reef", reading_of(minute, 3_000 + error))
  for line in ask(edit state, "READINGS reef {window(0, minute + 1)}") {
    expect line.words().list()[2] is "30.00" | "-"
  }

  expect ask(edit state, "SPELLS north {window(0, minute + 1)}")
    .all(line => line.ends_with(" low 0"))
}

// In minutes, from just over 14 days to 20 years.
type TooEarly = Int where 20_160 < it <= 10_512_000

// The sensor is right at its first reading, and fouls evenly from then on.
test "however far too early a launch is, a fouling sensor's readings come out as the sea was" (
  lead: TooEarly,
  per_step: Fouling,
  is_low: [Bool; 4],
) {
  var state = with_plot(-lead)
  sea = is_low.map(it => if it { 2_600 } else { 3_200 })
  for step, value in sea {
    state.add_reading("reef", reading_of(60 * step, value + step * per_step))
  }

  expect send(edit state, "VISIT reef {time_of(185)} {ppt(sea[3])} {time_of(195)} -")
    .starts_with("OK")
  for step, line in ask(edit state, "READINGS reef {window(0, 240)}") {
    expect line.ends_with(" {ppt(sea[step])} provisional")
  }
}

// How many readings in a row never arrive. From four on, a check has none within 70 minutes.
type Lost = Int where 0 <= it <= 5
data PatchySeason { season: Season, lost_at_start: Lost, lost_at_end: Lost }

test "whichever readings are lost, all that's called corrected shows a steady sea as steady" (
  seasons: List<PatchySeason>,
) {
  var state = with_plot(), minute = launch, residue = 0
  for PatchySeason { season, lost_at_start, lost_at_end } in seasons {
    for step in lost_at_start..lost_at_start + season.steps {
      raw = 5_000 + residue + step * season.per_step
      state.add_reading("reef", reading_of(minute + 20 * step, raw))
    }

    minute += 20 * (lost_at_start + season.steps + lost_at_end)
    cleaning = "VISIT reef {time_of(minute - 15)} 50 {time_of(minute - 5)} 50"
    expect send(edit state, cleaning).starts_with("OK")
    residue = season.residue
  }

  for line in ask(edit state, "READINGS reef {window(0, minute)}") {
    expect line.ends_with(" 50.00 corrected") or line.ends_with(" provisional")
  }
}

// A reading, and whether a family measures the sea five minutes later.
data Passing { is_lost: Bool, is_checked: Bool }
data MixedSeason { passings: List<Passing>, residue: Fouling, before: Meter, after: Meter }

// What a visit reports for a sea of 28.
table Meter | word: Str {
  absent    | "-"
  right     | "28"
  slipped   | "2.8"
}

// The sea stays just above the threshold, and each cleaning shifts the sensor.
test "whatever is measured or lost, no cleaning's jump is called a change in the sea" (
  seasons: List<MixedSeason>,
) {
  var state = with_plot(), minute = launch, error = 0
  for MixedSeason { passings, residue, before, after } in seasons {
    for passing in passings {
      if not passing.is_lost {
        state.add_reading("reef", reading_of(minute, threshold + error))
      }

      if passing.is_checked {
        expect send(edit state, "CHECK reef {time_of(minute + 5)} 28").starts_with("OK")
      }

      minute += 20
    }

    cleaning = "VISIT reef {time_of(minute + 5)} {before.word} {time_of(minute + 15)} {after.word}"
    expect send(edit state, cleaning).starts_with("OK")
    minute += 20
    error = residue
  }

  for line in ask(edit state, "READINGS reef {window(0, minute)}") {
    expect line.ends_with(" 28.00 corrected") or line.ends_with(" provisional")
  }

  expect ask(edit state, "SPELLS north {window(0, minute)}")
    .all(line => not line.words().has("sea"))
}
