// Runs requests against a State as the server does, but with no network and no disk.
import ./commands
import ./measures { Family, parse_name, parse_salinity, parse_time, Reading }
import ./protocol
import ./queries
import ./state { State }

// Tests count time in hours from the start of December 2026.
pub fn hour(hours: Int) -> Moment { parse_time("2026-12-01T00:00:00Z") + 1h * hours }

// The same, as it's written in a request or a reply.
pub fn at(hours: Int) -> Text { measures.format_time(hour(hours)) }

// A rejected request's draft is discarded.
pub fn send(edit state: State, line: Str, family: Str = "sari", now: Int = 10_000) -> Text {
  var draft = copy state
  reply = {
    match protocol.parse(line) {
      :query(query) => queries.run(draft, query, hour(now))
      :command(command) => commands.run(edit draft, Family(family), command, hour(now))
    }
  } catch reason {
    return "ERR {reason.name}"
  }

  state = draft
  reply
}

// Returns a State with the buoy "reef", which was launched at hour 0.
pub fn with_reef() -> State {
  var state = State.new()
  expect send(edit state, "BUOY reef {at(0)}") == "OK"
  state
}

// Stores a reading for each hour from `first` on. A dash stands for one that was lost.
pub fn record(edit state: State, first: Int, values: Str, buoy: Str = "reef") {
  for index, value in values.words().list() {
    if value == "-" { continue }
    reading = Reading { at: hour(first + index), raw: parse_salinity(value) }
    state.add_reading(parse_name(buoy), reading)
  }
}

// Reports that "reef" was cleaned between two hand checks.
pub fn visit(edit state: State, begun: Int, before: Str, ended: Int, after: Str) -> Text {
  send(edit state, "VISIT reef {at(begun)} {before} {at(ended)} {after}")
}

// Returns the lines of a listing, after the one that counts them.
pub fn lines_of(reply: Str) -> List<Text> {
  lines = reply.lines().map(line => Text(line))
  expect lines[0] == "OK {lines.size - 1}"
  lines[1..]
}

// Sends a request for a listing, and returns its lines.
pub fn ask(edit state: State, request: Str, now: Int = 10_000) -> List<Text> {
  lines_of(send(edit state, request, now: now))
}

// Returns a word for each line of a reply to READINGS: its salinity, with a ? if it's provisional,
// or "out".
pub fn estimates_in(reply: Str) -> Text {
  words: List<Text> = lines_of(reply).map(line => match line.words().list() {
    [_, _, salinity, "corrected"] => "{salinity}"
    [_, _, salinity, "provisional"] => "{salinity}?"
    [_, _, "-", "out-of-water"] => "out"
    else => panic("that isn't a reading's line")
  })

  words.join(" ")
}
