// Parses a family's line into a request. README.md lists the commands.
import ./buoys { HandCheck }
import ./measures { Name, parse_name, parse_salinity, parse_time, Salinity, Window }
import ./plots { usual_threshold }
import ./rejection { Rejection }

// The longest break that a family may ask to have spells joined across.
const max_break_minutes = 360

pub type Request = query(Query) | command(Command)

pub type Query =
  | plots
  | cleaning
  | visits(buoy: Name)
  | checks(buoy: Name)
  | readings(buoy: Name, window: Window)
  | spells(plot: Name, window: Window, max_break: Duration)

pub type Command =
  | launch(buoy: Name, at: Moment, may_mend: Bool)
  | visit(buoy: Name, before: HandCheck, after: HandCheck, is_ashore: Bool)
  | withdraw(buoy: Name, begun: Moment)
  | check(buoy: Name, at: Moment, salinity: Salinity)
  | uncheck(buoy: Name, at: Moment)
  | plot(name: Name, buoy: Name, threshold: Salinity)

// Returns the token.
pub fn parse_login(line: [u8]) -> Str? { (try line.utf8()).trim().strip_prefix("LOGIN ") }

pub fn parse(line: [u8]) -> Request {
  // A visit is ashore just when its line has that word after the checks.
  claim if succeeds and result is :command(:visit(_, _, _, is_ashore)) {
    line.utf8() is some(text) and is_ashore == (text.words().list().get(6) == "ashore")
  }

  // A launch time may be mended just when the line has that word after it.
  claim if succeeds and result is :command(:launch(_, _, may_mend)) {
    line.utf8() is some(text) and may_mend == (text.words().list().get(3) == "mend")
  }

  text = line.utf8() else fail Rejection.unknown
  words = text.words().list()
  match words {
    ["BUOY", buoy, at, ..] => {
      may_mend = parse_flag(words[3..], "mend")
      :command(:launch(parse_name(buoy), parse_time(at), may_mend))
    }
    ["VISIT", buoy, begun, before, ended, after, ..] => {
      is_ashore = parse_flag(words[6..], "ashore")
      :command(
        :visit(parse_name(buoy), parse_check(begun, before), parse_check(ended, after), is_ashore)
      )
    }
    ["WITHDRAW", buoy, begun] => :command(:withdraw(parse_name(buoy), parse_time(begun)))
    ["CHECK", buoy, at, salinity] =>
      :command(:check(parse_name(buoy), parse_time(at), parse_salinity(salinity)))
    ["UNCHECK", buoy, at] => :command(:uncheck(parse_name(buoy), parse_time(at)))
    ["PLOT", name, buoy] => :command(:plot(parse_name(name), parse_name(buoy), usual_threshold))
    ["PLOT", name, buoy, threshold] =>
      :command(:plot(parse_name(name), parse_name(buoy), parse_salinity(threshold)))
    ["PLOTS"] => :query(:plots)
    ["CLEANING"] => :query(:cleaning)
    ["VISITS", buoy] => :query(:visits(parse_name(buoy)))
    ["CHECKS", buoy] => :query(:checks(parse_name(buoy)))
    ["READINGS", buoy, from, to] => :query(:readings(parse_name(buoy), parse_window(from, to)))
    ["SPELLS", plot, from, to] => :query(:spells(parse_name(plot), parse_window(from, to), 0s))
    ["SPELLS", plot, from, to, minutes] => {
      max_break = parse_break(minutes)  // This comes first, so that `bad` wins over `order`.
      :query(:spells(parse_name(plot), parse_window(from, to), max_break))
    }
    [word, ..] if is_command(word) => fail Rejection.args
    else => fail Rejection.unknown
  }
}

fn is_command(word: Str) -> Bool {
  word is "BUOY" | "VISIT" | "WITHDRAW" | "PLOT" | "PLOTS" | "VISITS" | "READINGS" | "SPELLS"
    | "CLEANING" | "CHECK" | "UNCHECK" | "CHECKS"
}

// Returns whether the words after a command's arguments are its one optional word. Call it before
// parsing those arguments, so that `args` wins over `bad`.
fn parse_flag(rest: [Str], flag: Str) -> Bool {
  if rest.size > 1 { fail Rejection.args }
  word = rest.first() else return false
  if word != flag { fail Rejection.bad }
  true
}

fn parse_window(from_word: Str, to_word: Str) -> Window {
  (from, to) = (parse_time(from_word), parse_time(to_word))
  if from >= to { fail Rejection.order }
  Window { from, to }
}

fn parse_break(word: Str) -> Duration {
  1m * (word.bytes.parse_digits_max(10, max_break_minutes) else fail Rejection.bad)
}

fn parse_check(at: Str, salinity: Str) -> HandCheck {
  if salinity == "-" { return HandCheck { at: parse_time(at), salinity: none } }
  HandCheck { at: parse_time(at), salinity: parse_salinity(salinity) }
}
