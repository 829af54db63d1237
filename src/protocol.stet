// Parses a family's line into a request. README.md lists the commands.
import ./measures { Name, parse_name, parse_time }
import ./rejection { Rejection }

pub type Request = command(Command)

pub type Command = launch(buoy: Name, at: Moment)

// Returns the token.
pub fn parse_login(line: [u8]) -> Str? { (try line.utf8()).trim().strip_prefix("LOGIN ") }

pub fn parse(line: [u8]) -> Request {
  text = line.utf8() else fail Rejection.unknown
  match text.words().list() {
    ["BUOY", buoy, at] => :command(:launch(parse_name(buoy), parse_time(at)))
    ["BUOY", ..] => fail Rejection.args
    else => fail Rejection.unknown
  }
}
