import ./helpers { at, estimates_in, record, send, visit, with_reef }
import ./state { State }

fn estimates(edit state: State, from: Int = -99, to: Int = 99) -> Text {
  estimates_in(send(edit state, "READINGS reef {at(from)} {at(to)}"))
}

test "a visit spreads the drift back over its period, and leaves the raw readings alone" {
  var state = with_reef()
  record(edit state, -1, "0 32 31 30 29 28 0.4 32 31")
  expect estimates(edit state) == "out 32.00? 31.00? 30.00? 29.00? 28.00? 0.40? 32.00? 31.00?"

  expect visit(edit state, 4, "32", 6, "32") == "OK -4.00 0.00"
  expect estimates(edit state) == "out 32.00 32.00 32.00 32.00 32.00 out 32.00? 31.00?"
  expect send(edit state, "READINGS reef {at(4)} {at(7)}") == """
    OK 3
    2026-12-01T04:00:00Z 28.00 32.00 corrected
    2026-12-01T05:00:00Z 0.40 - out-of-water
    2026-12-01T06:00:00Z 32.00 32.00 provisional
    """
  expect send(edit state, "VISITS reef")
    == "OK 1\n2026-12-01T04:00:00Z 32.00 2026-12-01T06:00:00Z 32.00 -4.00 0.00 sari"
}

test "a real dip survives the correction, and a window doesn't change it" {
  var state = with_reef()
  record(edit state, 0, "32 31 20 29 28")
  _ = visit(edit state, 4, "32", 5, "32")
  expect estimates(edit state) == "32.00 32.00 22.00 32.00 32.00"
  expect estimates(edit state, from: 2, to: 3) == "22.00"
}

test "a sensor that's still wrong once it's clean shows no jump, and opens the next period so" {
  var state = with_reef()
  record(edit state, 0, "32 30 28 29 28 27")
  expect visit(edit state, 2, "32", 3, "32") == "OK -4.00 -3.00"
  expect estimates(edit state) == "32.00 32.00 32.00 32.00? 31.00? 30.00?"
  _ = visit(edit state, 5, "32", 6, "32")
  expect estimates(edit state) == "32.00 32.00 32.00 32.00 32.00 32.00"
}

test "a visit that's reported late changes only the period that it splits, until it's withdrawn" {
  var state = with_reef()
  record(edit state, 0, "32 30 32 31 30 32 31 30 32 31")
  _ = visit(edit state, 1, "32", 2, "32")
  _ = visit(edit state, 7, "32", 8, "32")
  before = "32.00 32.00 32.00 31.40 30.80 33.20 32.60 32.00 32.00? 31.00?"
  expect estimates(edit state) == before

  _ = visit(edit state, 4, "32", 5, "32")
  expect estimates(edit state) == "32.00 32.00 32.00 32.00 32.00 32.00 32.00 32.00 32.00? 31.00?"
  expect send(edit state, "WITHDRAW reef {at(4)}") == "OK"
  expect estimates(edit state) == before
}

test "a period stays provisional until there's a reading to compare its last check with" {
  var state = with_reef()
  record(edit state, 0, "32 31 30 - - 0.4")
  expect visit(edit state, 4, "32", 6, "32") == "OK - -"
  expect estimates(edit state) == "32.00? 31.00? 30.00? out"

  record(edit state, 3, "29")
  expect estimates(edit state) == "32.00 32.00 32.00 32.00 out"
}

test "a check is never compared with another buoy's reading, or one from another period" {
  var state = with_reef()
  for other in ["bay", "shoal"] {
    expect send(edit state, "BUOY {other} {at(0)}") == "OK"
    record(edit state, 0, "9 9 9 9 9 9", buoy: other)
  }

  record(edit state, 0, "32 31")
  expect visit(edit state, 1, "32", 2, "32") == "OK -1.00 -"
  expect visit(edit state, 3, "32", 4, "32") == "OK - -"
}

test "a period with one reading takes the check that closes it" {
  var state = with_reef()
  record(edit state, 3, "30")
  _ = visit(edit state, 1, "32", 2, "32")
  _ = visit(edit state, 4, "31", 5, "31")
  expect estimates(edit state) == "31.00"
}

test "a sensor that reads high is corrected downward, but not below fresh water" {
  var state = with_reef()
  record(edit state, 0, "32 1 38")
  expect visit(edit state, 2, "32", 3, "32") == "OK 6.00 -"
  expect estimates(edit state) == "32.00 0.00 32.00"
}

test "a check of the launch's own reading gives it its value, and the line starts there" {
  var state = with_reef()
  record(edit state, 0, "30 30 30")
  expect send(edit state, "CHECK reef {at(0)} 32") == "OK -2.00"
  expect estimates(edit state) == "32.00 32.00? 32.00?"
  expect send(edit state, "CHECK reef {at(2)} 34") == "OK -4.00"
  expect estimates(edit state) == "32.00 33.00 34.00"
}

test "after a launch that's too early, a check of the first reading is the first measured error" {
  var state = with_reef()
  record(edit state, 337, "30 30 30")
  expect send(edit state, "CHECK reef {at(337)} 32") == "OK -2.00"
  expect estimates(edit state, to: 999) == "32.00? 32.00? 32.00?"
  expect send(edit state, "CHECK reef {at(339)} 34") == "OK -4.00"
  expect estimates(edit state, to: 999) == "32.00 33.00 34.00"
}

test "a launch is believed once a late reading arrives from within 14 days of it" {
  var state = with_reef()
  record(edit state, -1, "0.4")
  record(edit state, 337, "32")
  expect send(edit state, "CHECK reef {at(337)} 32") == "OK 0.00"
  expect estimates(edit state, to: 999) == "out 32.00?"
  record(edit state, 336, "32")
  expect estimates(edit state, to: 999) == "out 32.00 32.00"
}

test "after a cleaning with no meter, only readings from one lone check to another are corrected" {
  var state = with_reef()
  record(edit state, 2, "32 31 30 29 28 27")
  expect visit(edit state, 1, "-", 2, "-") == "OK - -"
  expect send(edit state, "CHECK reef {at(4)} 32") == "OK -2.00"
  expect estimates(edit state) == "32.00? 32.00? 32.00? 31.00? 30.00? 29.00?"
  expect send(edit state, "CHECK reef {at(6)} 32") == "OK -4.00"
  expect estimates(edit state) == "32.00? 32.00? 32.00 32.00 32.00 31.00?"
  expect estimates(edit state, from: 5, to: 6) == "32.00"
}
