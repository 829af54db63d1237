// The requests that only read.
import ./buoys { HandCheck }
import ./cleaning { Forecast }
import ./drift { Sample, Status }
import ./findings { compare_lone, compare_visit, Finding }
import ./measures { format_time, Name, Window }
import ./protocol { Query }
import ./samples { samples_in }
import ./spells { Exposure, Spell }
import ./state { State }

// Returns the reply.
pub fn run(state: State, query: Query, now: Moment) -> Text {
  match query {
    :plots => listing(plot_lines(state))
    :cleaning => listing(cleaning_lines(state, now))
    :visits(buoy) => listing(visit_lines(state, buoy))
    :checks(buoy) => listing(check_lines(state, buoy))
    :readings(buoy, window) =>
      listing(samples_in(state, buoy, window).map(sample => sample_line(sample)))
    :spells(plot, window, max_break) => listing(totals_and_spells(state, plot, window, max_break))
  }
}

fn listing(lines: [Text]) -> Text {
  var reply = "OK {lines.size}"
  for line in lines { reply.add("\n{line}") }
  reply
}

// ## Readings

fn sample_line(sample: Sample) -> Text {
  raw = "{format_time(sample.reading.at)} {sample.reading.raw}"
  match sample.estimate {
    some(estimate) => "{raw} {estimate.salinity} {estimate.status.name}"
    none => "{raw} - out-of-water"
  }
}

// ## Visits and lone checks

fn visit_lines(state: State, name: Name) -> List<Text> {
  buoy = state.buoy(name)
  var lines = List<Text>()
  for index, visit in buoy.visits {
    checks = "{check_words(visit.before)} {check_words(visit.after)}"
    (before, after) = compare_visit(state, name, buoy, index)
    lines.push("{checks} {error_word(before)} {error_word(after)} {visit.reporter}")
  }

  lines
}

fn check_lines(state: State, name: Name) -> List<Text> {
  buoy = state.buoy(name)
  buoy.checks.map(check => {
    error = error_word(compare_lone(state, name, buoy, check))
    "{format_time(check.at)} {check.salinity} {error} {check.reporter}"
  })
}

fn check_words(check: HandCheck) -> Text {
  salinity = check.salinity.map(sea => sea.text()) else "-"
  "{format_time(check.at)} {salinity}"
}

pub fn error_word(found: Finding?) -> Text {
  if found is some(it) { "{it.error}" } else { "-" }
}

// ## Plots

fn plot_lines(state: State) -> List<Text> {
  state.plots.all()
    .to_list()
    .map(((name, plot)) => "{name} {plot.buoy} {plot.threshold} {plot.owner}")
}

// ## Spells

// Returns the two lines of totals, and then a line for each spell.
fn totals_and_spells(state: State, name: Name, window: Window, max_break: Duration) -> List<Text> {
  plot = state.plot(name)
  points = spells.points_of(samples_in(state, plot.buoy, window))
  totals: List<Text> =
    Status.all.map(status => total_line(status, spells.exposure(points, plot.threshold, status)))
  found = spells.find_joined(points, plot.threshold, state.buoy(plot.buoy), max_break)
  totals + found.map(spell => spell_line(spell))
}

fn total_line(status: Status, exposure: Exposure) -> Text {
  "{status.name} watched {exposure.watched / 1m} low {exposure.low / 1m}"
}

fn spell_line(spell: Spell) -> Text {
  times = "{format_time(spell.start)} {format_time(spell.end)} {(spell.end - spell.start) / 1m}"
  "spell {times} {spell.lowest} {spell.status.name} {spell.onset.name} {spell.ending.name}"
}

// ## Cleaning

fn cleaning_lines(state: State, now: Moment) -> List<Text> {
  cleaning.order(state).map(((name, forecast)) => cleaning_line(state, name, forecast, now))
}

fn cleaning_line(state: State, name: Name, forecast: Forecast, now: Moment) -> Text {
  urgency = if forecast.due <= now { "due" } else { "later" }
  rate = forecast.rate.map(rate => rate.per_day().text()) else "-"
  heard = state.latest_reading(name).map(reading => format_time(reading.at)) else "-"
  "{name} {urgency} {format_time(forecast.due)} {format_time(forecast.cleaned)} {rate} {heard}"
}
