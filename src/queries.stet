// The requests that only read.
import ./buoys { HandCheck, Visit }
import ./measures { format_time }
import ./protocol { Query }
import ./state { State }

// The most readings that one request may cover. That's nearly two years of one every ten minutes.
pub const max_readings = 100_000

// Returns the reply.
pub fn run(state: State, query: Query) -> Text {
  match query {
    :visits(buoy) => listing(state.buoy(buoy).visits.map(visit => visit_line(visit)))
    :readings(buoy, window) => {
      _ = state.buoy(buoy)
      readings = state.readings_in(buoy, window, max_readings)
      listing(readings.map(reading => "{format_time(reading.at)} {reading.raw}"))
    }
  }
}

fn listing(lines: [Text]) -> Text {
  var reply = "OK {lines.size}"
  for line in lines { reply.add("\n{line}") }
  reply
}

fn visit_line(visit: Visit) -> Text {
  "{check_words(visit.before)} {check_words(visit.after)} {visit.reporter}"
}

fn check_words(check: HandCheck) -> Text { "{format_time(check.at)} {check.salinity}" }
