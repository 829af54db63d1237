import ./helpers { ask, at, hour, record, send, visit, with_reef }
import ./model { Model, ModelVisit, ppt, reading_of, time_of }
import ./state { State }

// Cleans "reef" at an hour when its sensor reads `raw` and the sea has 32.
fn clean(edit state: State, hours: Int, raw: Str) {
  record(edit state, hours, "{raw} 32")
  expect visit(edit state, hours, "32", hours + 1, "32").starts_with("OK")
}

// Returns when the first buoy in the list is due.
fn due(edit state: State) -> Text {
  Text(send(edit state, "CLEANING").lines()[1].words().list()[2])
}

test "the buoy that fouls fastest is due first, even if it was cleaned last" {
  var state = with_reef()
  expect send(edit state, "BUOY bay {at(0)}") == "OK"
  clean(edit state, 96, "30")
  expect send(edit state, "CLEANING", now: 145) == """
    OK 2
    reef due {at(145)} {at(97)} -0.50 {at(97)}
    bay later {at(336)} {at(0)} - -
    """
  expect send(edit state, "CLEANING", now: 144).contains("reef later")
}

test "a sensor that drifts upward is due as soon as one that drifts downward" {
  var state = with_reef()
  clean(edit state, 96, each("30", "34"))
  expect due(edit state) == at(97 + 48)
}

test "a steady sensor is still due in thirty days" {
  var state = with_reef()
  clean(edit state, 96, each("32", "31.99"))
  expect due(edit state) == at(97 + 720)
}

test "the rate comes from the latest period that's long enough and was corrected" {
  var state = with_reef()
  clean(edit state, 96, "30")
  clean(edit state, 193, "28")
  expect due(edit state) == at(194 + 24)

  clean(edit state, 196, "31")
  expect due(edit state) == at(197 + 24)

  expect visit(edit state, 300, "32", 301, "32") == "OK - -"
  expect due(edit state) == at(301 + 24)
}

test "an error that cleaning doesn't remove isn't counted as growth" {
  var state = with_reef()
  expect visit(edit state, 1, "32", 2, "32").starts_with("OK")
  record(edit state, 2, "29")
  clean(edit state, 98, "28")
  expect due(edit state) == at(99 + 96)
}

test "a cleaning's jump isn't counted as growth when the reading after it is lost" {
  var state = with_reef()
  expect visit(edit state, 1, "32", 2, "32") == "OK - -"
  record(edit state, 4, "28")
  clean(edit state, 98, "28")
  expect due(edit state) == at(99 + 14 * 24)
}

test "buoys that are due together are in order of name, whichever was launched first" {
  var state = with_reef()
  for name in ["shoal", "bay"] { expect send(edit state, "BUOY {name} {at(0)}") == "OK" }
  expect order(state).map(entry => entry.0) == ["bay", "reef", "shoal"]
}

test "the largest drift in the shortest period is due in minutes, and not at once" {
  var state = with_reef()
  expect visit(edit state, 1, "0", 2, "0").starts_with("OK")
  record(edit state, 2, "20")
  record(edit state, 26, "80")
  expect visit(edit state, 26, "100", 27, "100") == "OK -20.00 -"
  expect send(edit state, "CLEANING")
    == "OK 1\nreef due 2026-12-02T03:36:00Z {at(27)} -40.00 {at(26)}"
}

test "the largest errors that checks can find are shown, and give no rate" {
  var state = with_reef()
  expect visit(edit state, 1, "0", 2, "0").starts_with("OK")
  record(edit state, 2, "100")
  record(edit state, 26, "0")
  expect visit(edit state, 26, "100", 27, "100") == "OK -100.00 -"
  expect send(edit state, "CLEANING") == "OK 1\nreef due {at(27 + 14 * 24)} {at(27)} - {at(26)}"
}

// Reports a lone check of 32, at an hour when the sensor reads `raw`.
fn check(edit state: State, hours: Int, raw: Str) {
  record(edit state, hours, raw)
  expect send(edit state, "CHECK reef {at(hours)} 32").starts_with("OK")
}

test "the current period's rate is used only if that's sooner, and not in a tie" {
  var state = with_reef()
  clean(edit state, 96, "30")
  (raw, wait, drift) = each(("31.80", 48, "-0.50"), ("32.50", 48, "-0.50"), ("32.60", 40, "0.60"))
  check(edit state, 97 + 24, raw)
  expect send(edit state, "CLEANING")
    == "OK 1\nreef due {at(97 + wait)} {at(97)} {drift} {at(97 + 24)}"
}

test "a current period with no rate doesn't bring a steady sensor forward to 14 days" {
  var state = with_reef()
  clean(edit state, 96, "32")
  check(edit state, 97 + 23, "20")
  expect due(edit state) == at(97 + 720)
}

test "one measured error gives no rate from a launch that's too early" {
  var state = with_reef()
  check(edit state, 15 * 24, "28")
  expect send(edit state, "CLEANING") == "OK 1\nreef due {at(14 * 24)} {at(0)} - {at(15 * 24)}"
}

test "a check that's over 20 out, a visit's or a lone one, isn't a second measured error" {
  var state = with_reef()
  record(edit state, 2, "0.4")
  expect visit(edit state, 1, "32", 2, "32") == "OK - -31.60"
  check(edit state, 2 + 48, "28")
  check(edit state, 2 + 96, "60")
  expect due(edit state) == at(2 + 12)
}

test "a second measured error takes the place of the 0 at the cleaning" {
  var state = with_reef()
  expect visit(edit state, 1, "-", 2, "-") == "OK - -"
  check(edit state, 2 + 72, "28")
  expect due(edit state) == at(2 + 18)

  (hours, raw, wait) = each((73, "28", 14 * 24), (96, "28", 14 * 24), (96, "27", 24))
  check(edit state, 2 + hours, raw)
  expect due(edit state) == at(2 + wait)
}

// ## Generated histories
//
// As in src/model.tests, times are in minutes, and salinities in hundredths.

type Site = reef | bay | shoal

// Visits are half a day apart and take half an hour, so periods fall on both sides of a day.
type Slot = Int where 1 <= it <= 8

// How far a reading is from a hand check.
table Distance | minutes: Int {
  exact        | 0
  hour         | 60
  limit        | 70
  too_far      | 71
}

table Level | hundredths: Int {
  far_out   | 1_199
  fouled    | 2_537
  slight    | 3_199
  right     | 3_200
  high      | 3_300
}

data Check { hand: Level?, raw: Level, distance: Distance }

// A lone check is taken this long before its slot's visit would begin.
table HeadStart | minutes: Int {
  same_time     | 0
  early         | 300
}

// How long before a slot a launch is said to be. A first reading falls on both sides of 14 days.
table EarlyLaunch | minutes: Int {
  two_weeks       | 20_160
  minute_more     | 20_161
  a_year          | 525_600
}

type Step =
  | launch(Site, Slot, EarlyLaunch)
  | visit(Site, Slot, Check, Check)
  | withdraw(Site, Slot)
  | check(Site, Slot, HeadStart, hand: Level, raw: Level, Distance)

fn take_step(edit state: State, edit model: List<Model>, step: Step) {
  match step {
    :launch(site, slot, early) => {
      launched = 720 * slot - early.minutes
      model[Int(site)].launched = launched
      expect send(edit state, "BUOY {site.name} {time_of(launched)} mend") == "OK"
    }
    :visit(site, slot, before, after) => {
      edit buoy = model[Int(site)]
      (begun, ended) = (720 * slot, 720 * slot + 30)
      for (minute, level) in [
        (begun - before.distance.minutes, before.raw),
        (ended + after.distance.minutes, after.raw),
      ] {
        raw = buoy.raw.get_or_insert(minute, level.hundredths)
        state.add_reading(site.name, reading_of(minute, raw))
      }

      if buoy.visits.any(v => v.begun == begun) { return }
      v = ModelVisit {
        begun,
        before: before.hand?.hundredths,
        ended,
        after: after.hand?.hundredths,
      }

      expect send(edit state, "VISIT {site.name} {v.words()}").starts_with("OK")
      buoy.visits.push(v)
    }
    :withdraw(site, slot) => {
      edit buoy = model[Int(site)]
      exists = buoy.visits.any(v => v.begun == 720 * slot)
      expect (send(edit state, "WITHDRAW {site.name} {time_of(720 * slot)}") == "OK") == exists
      buoy.visits.retain(v => v.begun != 720 * slot)
    }
    :check(site, slot, head_start, hand, level, distance) => {
      edit buoy = model[Int(site)]
      checked = 720 * slot - head_start.minutes
      minute = checked - distance.minutes
      raw = buoy.raw.get_or_insert(minute, level.hundredths)
      state.add_reading(site.name, reading_of(minute, raw))
      sea = ppt(buoy.checks.get_or_insert(checked, hand.hundredths))
      expect send(edit state, "CHECK {site.name} {time_of(checked)} {sea}").starts_with("OK")
    }
  }
}

type Hours = Int where 0 <= it <= 900

test "the cleaning order and the visits agree with the model" (steps: List<Step>, now: Hours) {
  var state = State.new(), model = List.filled(Site.all.size, Model {})
  for site in Site.all { expect send(edit state, "BUOY {site.name} {at(0)}") == "OK" }
  for step in steps { take_step(edit state, edit model, step) }

  // A line starts with its buoy's name, so that breaks a tie.
  lines = Site.all.map(site => model[Int(site)].cleaning_line(site.name, 60 * now)).sorted()
  expect ask(edit state, "CLEANING", now) == lines.map(line => line.1)
  for site in Site.all {
    expect ask(edit state, "VISITS {site.name}", now) == model[Int(site)].visit_lines()
  }
}

test "no check since the last cleaning puts off the next, or counts as one" (
  steps: List<Step>,
  checks: List<(Slot, Level)>,
) {
  var state = State.new(), model = List.filled(Site.all.size, Model {})
  for site in Site.all { expect send(edit state, "BUOY {site.name} {at(0)}") == "OK" }
  for step in steps { take_step(edit state, edit model, step) }
  expect visit(edit state, 100, "-", 101, "-") == "OK - -"

  before = forecast(state, "reef", state.buoy("reef"))
  for (slot, level) in checks {
    hours = 101 + 100 * slot
    if not state.buoy("reef").checks.any(other => other.at == hour(hours)) {
      check(edit state, hours, ppt(level.hundredths))
    }

    after = forecast(state, "reef", state.buoy("reef"))
    expect after.cleaned == hour(101) and after.due <= before.due
  }
}

// Two days in which the sensor reads the same, and how far its readings are from the two visits.
data Stretch { raw: Level, first: Distance, last: Distance }

test "a sensor that only changes when it's cleaned never shows growth" (stretches: List<Stretch>) {
  var state = with_reef(), hours = 2
  expect visit(edit state, 1, "32", hours, "32").starts_with("OK")
  for Stretch { raw, first, last } in stretches {
    for minute in [60 * hours + first.minutes, 60 * (hours + 48) - last.minutes] {
      state.add_reading("reef", reading_of(minute, raw.hundredths))
    }

    hours += 49
    cleaning = "VISIT reef {at(hours - 1)} 32 {at(hours)} 32"
    expect send(edit state, cleaning, now: hours).starts_with("OK")
    expect ask(edit state, "CLEANING", hours)[0].words().list()[4] is "0.00" | "-"
  }
}
