// The values that come from outside. Each one's range is part of its type, so it's checked once,
// where it's read.
import time
import ./rejection { Rejection }

// How far ahead of the server's clock a reported time may be, since no two clocks agree.
const clock_tolerance = 10m

// Measurements that are further apart than this say nothing about each other. It leaves room for
// an hourly reading to be late.
pub const max_gap = 70m

// The name of a buoy or a plot.
pub type Name = Text where is_name(it)

// Who signed in, as named in the TOKENS setting.
pub type Family = distinct Text

// Parts per thousand of salt. The open sea has about 34.
pub type Ppt = Decimal(2)

// What a sensor or a hand meter can show.
pub type Salinity = Ppt where 0 <= it <= 100

pub data Reading { at: Moment, raw: Salinity }

// The time that a request asks about. It includes `from`, and not `to`.
pub data Window { from: Moment, to: Moment } where from < to

fn is_name(text: Str) -> Bool {
  1 <= text.size <= 32 and text.bytes.all(c => c is 'a'..='z' | '0'..='9' | '-')
}

pub fn parse_name(word: Str) -> Name { Name.of(word) else fail Rejection.bad }

pub fn parse_time(word: Str) -> Moment { time.parse(word) else fail Rejection.bad }

pub fn parse_salinity(word: Str) -> Salinity {
  Salinity.of(Ppt.read(word) else fail Rejection.bad) else fail Rejection.bad
}

pub fn format_time(at: Moment) -> Text { time.Timestamp.of(at).text() }

pub fn check_not_future(at: Moment, now: Moment) {
  if at > now + clock_tolerance { fail Rejection.future }
}
