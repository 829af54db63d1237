// Parses a family's line into a request. README.md lists the commands.
import ./measures { Name, parse_name, parse_time, Window }
import ./rejection { Rejection }

pub type Request = query(Query) | command(Command)

pub type Query = readings(buoy: Name, window: Window)

pub type Command = launch(buoy: Name, at: Moment)

// Returns the token.
pub fn parse_login(line: [u8]) -> Str? { (try line.utf8()).trim().strip_prefix("LOGIN ") }

pub fn parse(line: [u8]) -> Request {
  text = line.utf8() else fail Rejection.unknown
  match text.words().list() {
    ["BUOY", buoy, at] => :command(:launch(parse_name(buoy), parse_time(at)))
    ["READINGS", buoy, from, to] => :query(:readings(parse_name(buoy), parse_window(from, to)))
    ["BUOY" | "READINGS", ..] => fail Rejection.args
    else => fail Rejection.unknown
  }
}

fn parse_window(from_word: Str, to_word: Str) -> Window {
  (from, to) = (parse_time(from_word), parse_time(to_word))
  if from >= to { fail Rejection.order }
  Window { from, to }
}
