import ./helpers { ask, at, hour, record, send, visit, with_reef }
import ./measures { format_time, Reading }
import ./state { State }

fn with_plot(readings: Str) -> State {
  var state = with_reef()
  expect send(edit state, "PLOT north reef") == "OK"
  record(edit state, 0, readings)
  state
}

// Returns just the spells of the plot "north". With `minutes`, they're joined.
fn spells_of(edit state: State, from: Int = 0, to: Int = 99, minutes: Str = "") -> List<Text> {
  ask(edit state, "SPELLS north {at(from)} {at(to)} {minutes}".trim_end())[2..]
}

test "a visit clears the spell that growth made up, and keeps the one that rain caused" {
  var state = with_plot("32 31 22 23 28 27 26 32")
  expect send(edit state, "SPELLS north {at(0)} {at(99)}") == """
    OK 4
    corrected watched 0 low 0
    provisional watched 420 low 240
    spell {at(2)} {at(4)} 120 22.00 provisional unconfirmed unconfirmed
    spell {at(5)} {at(7)} 120 26.00 provisional unconfirmed unconfirmed
    """

  _ = visit(edit state, 6, "32", 7, "32")
  expect send(edit state, "SPELLS north {at(0)} {at(99)}") == """
    OK 3
    corrected watched 360 low 120
    provisional watched 60 low 0
    spell {at(2)} {at(4)} 120 24.00 corrected sea sea
    """
}

test "a visit uncovers a spell that a sensor reading high had hidden" {
  var state = with_plot("32 33 29 35")
  expect spells_of(edit state).is_empty()
  _ = visit(edit state, 3, "32", 4, "32")
  expect spells_of(edit state) == ["spell {at(2)} {at(3)} 60 27.00 corrected sea sea"]
}

test "a cleaning during a spell doesn't end it" {
  var state = with_plot("32 25 24 26 26 32")
  _ = visit(edit state, 2, "26", 3, "26")
  expect spells_of(edit state) == ["spell {at(1)} {at(5)} 240 26.00 provisional sea unconfirmed"]
  _ = visit(edit state, 5, "32", 6, "32")
  expect spells_of(edit state) == ["spell {at(1)} {at(5)} 240 26.00 corrected sea sea"]
}

test "a sensor that's lifted out to be cleaned starts no spell" {
  var state = with_plot("32 32 0.3 32")
  _ = visit(edit state, 1, "32", 3, "32")
  expect spells_of(edit state).is_empty()
}

test "a cleaning that can't be corrected for isn't called a change in the sea" {
  var state = with_plot("32 27 26 - - 32 32")
  expect visit(edit state, 4, "32", 5, "32") == "OK - 0.00"
  expect spells_of(edit state) == ["spell {at(1)} {at(2)} 60 26.00 provisional unconfirmed gap"]
}

// The sea has 30 throughout, and the sensor reads 4 too low once it's been cleaned.
test "a cleaning's jump makes no corrected spell when the reading after it is lost" {
  var state = with_plot("30 30 - - 26 26 26 26 26")
  expect visit(edit state, 1, "30", 2, "30") == "OK 0.00 -"
  expect visit(edit state, 8, "30", 9, "30") == "OK -4.00 -"
  expect spells_of(edit state) == ["spell {at(4)} {at(5)} 60 27.33 provisional gap unconfirmed"]

  record(edit state, 3, "26")
  expect send(edit state, "SPELLS north {at(0)} {at(99)}")
    == "OK 2\ncorrected watched 360 low 0\nprovisional watched 0 low 0"
}

test "an edge is named for a cleaning with a dash on either side, and only if it's right there" {
  var state = with_plot("32 32 26 26 32")
  (before, after) = each(("-", "-"), ("32", "-"), ("-", "26"))
  expect visit(edit state, 1, before, 2, after).starts_with("OK")
  expect spells_of(edit state)
    == ["spell {at(2)} {at(4)} 120 26.00 provisional cleaning unconfirmed"]
}

test "a cleaning with a dash is named even if a measured one lies between the same readings" {
  var state = with_plot("32 26 32")
  for (minute, hand) in [(10, "26"), (30, "-")] {
    (begun, ended) = (format_time(hour(1) + 1m * minute), format_time(hour(1) + 1m * (minute + 5)))
    expect send(edit state, "VISIT reef {begun} {hand} {ended} {hand}").starts_with("OK")
  }

  expect spells_of(edit state) == ["spell {at(1)} {at(2)} 60 26.00 corrected sea cleaning"]
}

test "a gap stays a gap, whatever cleaning lies in it" {
  var state = with_plot("32 26 - 32")
  expect visit(edit state, 1, "-", 2, "-") == "OK - -"
  expect spells_of(edit state) == ["spell {at(1)} {at(1)} 0 26.00 provisional unconfirmed gap"]
}

test "a gap splits a spell, and isn't counted as watched" {
  var state = with_plot("20 21 - 22 28 27.99")
  expect send(edit state, "SPELLS north {at(0)} {at(99)}") == """
    OK 5
    corrected watched 0 low 0
    provisional watched 180 low 120
    spell {at(0)} {at(1)} 60 20.00 provisional open gap
    spell {at(3)} {at(4)} 60 22.00 provisional gap unconfirmed
    spell {at(5)} {at(5)} 0 27.99 provisional unconfirmed open
    """
}

// How many seconds after the hour a reading is stamped.
type Delay = Int where 0 <= it <= 600

test "an hourly buoy that's up to ten minutes late loses no low time, and no hand check" (
  delays: List<Delay>,
  last: Delay,
) {
  var state = with_plot("24")
  for index, delay in delays + [last] {
    state.add_reading("reef", Reading { at: hour(index + 1) + 1s * delay, raw: 24 })
  }

  hours = delays.size + 1
  (end, minutes) = (format_time(hour(hours) + 1s * last), 60 * hours + last / 60)
  expect send(edit state, "SPELLS north {at(0)} {at(hours + 1)}") == """
    OK 3
    corrected watched 0 low 0
    provisional watched {minutes} low {minutes}
    spell {at(0)} {end} {minutes} 24.00 provisional open open
    """

  // A cleaning just after a reading, or just before one, has a check that's far from its own.
  first = hour(1) + 1s * (delays.first() else last)
  for begun in [hour(0) + 1s, first - 2s] {
    checks = "{format_time(begun)} 24 {format_time(begun + 1s)} 24"
    expect send(edit state, "VISIT reef {checks}") == "OK 0.00 0.00"
    expect send(edit state, "WITHDRAW reef {format_time(begun)}") == "OK"
  }
}

test "a window cuts a spell, and says so" {
  var state = with_plot("32 20 21 22 23 32")
  expect spells_of(edit state, from: 2, to: 4)
    == ["spell {at(2)} {at(3)} 60 21.00 provisional open open"]
}

test "each plot has its own threshold" {
  var state = with_plot("32 29 32")
  expect spells_of(edit state).is_empty()
  expect send(edit state, "PLOT north reef 30") == "OK"
  expect spells_of(edit state).size == 1
}

test "a request for spells needs a plot and a window" {
  var state = with_plot("")
  expect send(edit state, "SPELLS north {at(0)} {at(9)}")
    == "OK 2\ncorrected watched 0 low 0\nprovisional watched 0 low 0"
  expect send(edit state, "SPELLS south {at(0)} {at(9)}") == "ERR missing"
  expect send(edit state, "SPELLS north {at(9)} {at(9)}") == "ERR order"
  expect send(edit state, "SPELLS north") == "ERR args"
}

test "each plot is judged by its own buoy's readings and visits" {
  var state = with_plot("32 32 32")
  expect send(edit state, "BUOY bay {at(0)}") == "OK"
  record(edit state, 0, "32 20 30", buoy: "bay")
  expect send(edit state, "VISIT bay {at(2)} 32 {at(3)} 32") == "OK -2.00 -"
  expect send(edit state, "READINGS bay {at(1)} {at(2)}") == "OK 1\n{at(1)} 20.00 21.00 corrected"
  expect spells_of(edit state).is_empty()

  expect send(edit state, "PLOT north bay") == "OK"
  expect spells_of(edit state) == ["spell {at(1)} {at(2)} 60 21.00 corrected sea sea"]
}

// ## Joined spells

test "spells aren't joined across a gap, wherever it lies in their break" {
  var state = with_plot(each("26 - 27", "26 - 30 27", "26 30 - 27", "26 30 - 30 27"))
  apart = spells_of(edit state)
  expect apart.size == 2
  expect spells_of(edit state, minutes: "360") == apart
}

test "readings 70 minutes apart in a break are no gap, and a second more is one" {
  var state = with_plot("26 30")
  (step, count) = each((70m, 1), (70m + 1s, 2))
  state.add_reading("reef", Reading { at: hour(1) + step, raw: 27 })
  expect spells_of(edit state, minutes: "360").size == count
}

test "readings from out of the water fill no gap, and the spells on each side are still joined" {
  var state = with_plot("26 30 27 0.3 25 30 24")
  expect visit(edit state, 2, "-", 4, "-") == "OK - -"
  expect spells_of(edit state, minutes: "360") == [
    "spell {at(0)} {at(2)} 120 26.00 provisional open gap",
    "spell {at(4)} {at(6)} 120 24.00 provisional gap open",
  ]
}

test "the reading that shows that a joined spell is over doesn't make it provisional" {
  var state = with_plot("30 26 30 27 30")
  expect send(edit state, "CHECK reef {at(3)} 27") == "OK 0.00"
  expect spells_of(edit state, minutes: "360")
    == ["spell {at(1)} {at(4)} 180 26.00 corrected sea unconfirmed"]
}
