import ./helpers { at, hour, record, send, with_reef }
import ./measures { format_time }

test "visits are kept in order, however they're reported" {
  var state = with_reef()
  for start in [30, 10, 20, 10] {
    expect send(edit state, "VISIT reef {at(start)} 32 {at(start + 1)} 31.5").starts_with("OK")
  }

  expect state.buoy("reef").visits.map(visit => visit.before.at) == [hour(10), hour(20), hour(30)]
}

test "a visit that can't have happened is rejected" {
  var state = with_reef()
  expect send(edit state, "VISIT reef {at(10)} 32 {at(13)} 32").starts_with("OK")
  for (start, end, rejection) in [
    (5, 5, "order"),
    (6, 5, "order"),
    (0, 1, "order"),
    (9, 10, "overlap"),
    (13, 14, "overlap"),
    (11, 12, "overlap"),
    (9, 14, "overlap"),
    (10_000, 10_001, "future"),
  ] {
    expect send(edit state, "VISIT reef {at(start)} 32 {at(end)} 32") == "ERR {rejection}"
  }

  expect send(edit state, "VISIT reef {at(10)} 30 {at(13)} 32") == "ERR overlap"
  expect send(edit state, "VISIT reef {at(20)} 320 {at(21)} 32") == "ERR bad"
  expect send(edit state, "VISIT bay {at(20)} 32 {at(21)} 32") == "ERR missing"
  expect send(edit state, "BUOY reef {at(10)}") == "ERR order"
}

test "conflict comes after a launch's other refusals, and mend lifts nothing else" {
  var state = with_reef()
  expect send(edit state, "VISIT reef {at(10)} 32 {at(11)} 32") == "OK - -"
  word = each("", " mend")
  for (time, family, rejection) in [
    ("noon", "budi", "bad"),
    (at(10_001), "budi", "future"),
    (at(10), "budi", "owner"),
    (at(10), "sari", "order"),
  ] {
    expect send(edit state, "BUOY reef {time}{word}", family) == "ERR {rejection}"
  }

  expect send(edit state, "BUOY reef {at(9)}{word}")
    == if word == "" { "ERR conflict" } else { "OK" }
}

test "a word too many is refused as args, whatever else is wrong with the line" {
  var state = with_reef()
  expect send(edit state, "BUOY Reef noon mend mend") == "ERR args"
  expect send(edit state, "VISIT Reef noon 320 noon 320 ashore ashore") == "ERR args"
}

test "any family may report a visit, and only that family may withdraw it" {
  var state = with_reef()
  expect send(edit state, "VISIT reef {at(10)} 32 {at(11)} 32", "budi").starts_with("OK")
  expect send(edit state, "WITHDRAW reef {at(10)}", "sari") == "ERR owner"
  expect send(edit state, "WITHDRAW reef {at(11)}", "budi") == "ERR missing"
  expect send(edit state, "WITHDRAW reef {at(10)}", "budi") == "OK"
  expect send(edit state, "VISITS reef") == "OK 0"
}

test "the sensor is in the sea at each hand check, and out of it between the two" {
  var state = with_reef()
  expect send(edit state, "VISIT reef {at(10)} 30 {at(12)} 31").starts_with("OK")
  buoy = state.buoy("reef")
  first = Span { start: hour(0), opening: none, closing: HandCheck { at: hour(10), salinity: 30 } }
  second = Span {
    start: hour(12),
    opening: HandCheck { at: hour(12), salinity: 31 },
    closing: none,
  }

  expect [-1, 0, 10, 11, 12, 99].map(hours => buoy.span_at(hour(hours)))
    == [none, first, first, none, second, second]
}

test "long comes after what the line and the clock decide, and ashore lifts nothing else" {
  var state = with_reef()
  expect send(edit state, "VISIT reef {at(10)} 32 {at(11)} 32") == "OK - -"
  for (line, plain, ashore) in [
    ("reef {at(20)} 320 {at(30)} 32", "bad", "bad"),
    ("reef {at(30)} 32 {at(20)} 32", "order", "order"),
    ("reef {at(20)} 32 {at(10_001)} 32", "future", "future"),
    ("bay {at(20)} 32 {at(30)} 32", "long", "missing"),
    ("reef {at(-5)} 32 {at(5)} 32", "long", "order"),
    ("reef {at(5)} 32 {at(15)} 32", "long", "overlap"),
  ] {
    expect send(edit state, "VISIT {line}") == "ERR {plain}"
    expect send(edit state, "VISIT {line} ashore") == "ERR {ashore}"
  }
}

test "a visit with a dash is refused, repeated and withdrawn as any other is" {
  var state = with_reef()
  unmetered = "VISIT reef {at(10)} - {at(11)} 32"
  expect [send(edit state, unmetered), send(edit state, unmetered)] == ["OK - -", "OK - -"]
  expect send(edit state, "VISIT reef {at(10)} 32 {at(11)} 32") == "ERR overlap"
  expect send(edit state, "VISIT reef {at(20)} - {at(27)} -") == "ERR long"
  expect send(edit state, "VISIT reef {at(20)} -- {at(21)} -") == "ERR bad"
  expect send(edit state, "VISIT reef - - {at(21)} -") == "ERR bad"
  expect send(edit state, "BUOY reef {at(10)}") == "ERR order"
  expect send(edit state, "WITHDRAW reef {at(10)}") == "OK"
}

test "a long visit that's already stored stays as others come and go, and can be withdrawn" {
  var state = with_reef()
  long = Visit { ..visit_at(10), after: HandCheck { at: hour(730), salinity: 32 } }
  state.edit_buoy("reef", buoy => buoy.add_visit(long))
  expect send(edit state, "BUOY reef {at(1)} mend") == "OK"
  expect send(edit state, "VISIT reef {at(800)} 32 {at(801)} 32") == "OK - -"
  expect send(edit state, "WITHDRAW reef {at(800)}") == "OK"
  expect state.buoy("reef").visits == [long]

  expect send(edit state, "WITHDRAW reef {at(10)}") == "OK"
  expect send(edit state, "VISITS reef") == "OK 0"
}

// Up to two months.
type Seconds = Int where 1 <= it <= 5_000_000

test "a visit that isn't ashore hides at most six hours of readings" (length: Seconds) {
  var state = with_reef()
  record(edit state, 2, "24 ".repeat(24))
  _ = send(edit state, "VISIT reef {at(1)} 32 {format_time(hour(1) + 1s * length)} 32")
  expect send(edit state, "READINGS reef {at(0)} {at(99)}").count("out-of-water") < 6
}

fn visit_at(hours: Int, family: Str = "sari") -> Visit {
  Visit {
    reporter: Family(family),
    before: HandCheck { at: hour(hours), salinity: 32 },
    after: HandCheck { at: hour(hours) + 10m, salinity: 32 },
  }
}

test "a buoy has room for 10,000 visits, and a withdrawal makes room for another" {
  visits =
    List.filled_by(9_999, index => visit_at(index + 1, if index < 4_999 { "sari" } else { "budi" }))
  var buoy = Buoy { owner: Family("sari"), launched: hour(0), visits }
  expect buoy.add_visit(visit_at(10_000)) succeeds
  expect buoy.add_visit(visit_at(10_001, "wayan")) fails :full
  expect buoy.add_visit(visit_at(10_000)) succeeds

  buoy.withdraw_visit(Family("sari"), hour(1))
  expect buoy.add_visit(visit_at(10_001)) succeeds
}

test "a family that reports all the visits that it can leaves room for another's" {
  var buoy = Buoy(Family("budi"), hour(0))
  for hours in 1..=10_000 {
    buoy.add_visit(visit_at(hours)) catch :full { break }
  }

  expect buoy.visits.size == 5_000
  expect buoy.add_visit(visit_at(10_001, "budi")) succeeds
}

// ## Lone checks

test "lone checks are listed in order, and neither block nor are blocked by a visit or a launch" {
  var state = with_reef()
  record(edit state, -1, "30 30 30 30 30 30")
  for hours in [3, -1, 1] {
    expect send(edit state, "CHECK reef {at(hours)} 32").starts_with("OK")
  }

  expect send(edit state, "VISIT reef {at(2)} 31 {at(4)} 31") == "OK -1.00 -1.00"
  for hours in [4, 2, 0] {
    expect send(edit state, "CHECK reef {at(hours)} 33", "budi") == "OK -3.00"
  }

  expect send(edit state, "BUOY reef {at(1)} mend") == "OK"
  expect send(edit state, "CHECKS reef") == """
    OK 6
    {at(-1)} 32.00 - sari
    {at(0)} 33.00 - budi
    {at(1)} 32.00 -2.00 sari
    {at(2)} 33.00 -3.00 budi
    {at(3)} 32.00 - sari
    {at(4)} 33.00 -3.00 budi
    """
}

test "taking back a check leaves a visit of the same time alone, and the other way round" {
  var state = with_reef()
  expect send(edit state, "VISIT reef {at(1)} 32 {at(2)} 32") == "OK - -"
  expect send(edit state, "UNCHECK reef {at(1)}") == "ERR missing"
  expect send(edit state, "CHECK reef {at(1)} 32") == "OK -"
  expect send(edit state, "WITHDRAW reef {at(1)}") == "OK"
  expect send(edit state, "UNCHECK reef {at(1)}") == "OK"
}

test "a request about checks is refused for its line, then for the clock, then for what's stored" {
  var state = with_reef()
  for (line, rejection) in [
    ("CHECK reef {at(1)} 32 ashore", "args"),
    ("CHECK bay {at(10_001)} 320", "bad"),
    ("CHECK bay {at(10_001)} 32", "future"),
    ("UNCHECK reef", "args"),
    ("UNCHECK reef noon", "bad"),
    ("UNCHECK bay {at(1)}", "missing"),
    ("CHECKS", "args"),
    ("CHECKS bay", "missing"),
  ] {
    expect send(edit state, line) == "ERR {rejection}"
  }
}

fn check_at(hours: Int, family: Str) -> LoneCheck {
  LoneCheck { reporter: Family(family), at: hour(hours), salinity: 32 }
}

test "a buoy has room for 10,000 lone checks beside its visits, and a family for half" {
  checks = List.filled_by(4_999, index => check_at(index, "sari"))
  var buoy = Buoy { owner: Family("sari"), launched: hour(0), checks }
  expect buoy.add_check(check_at(4_999, "sari")) succeeds
  expect buoy.add_check(check_at(5_000, "sari")) fails :full
  expect buoy.add_visit(visit_at(1)) succeeds

  for hours in 5_000..10_000 { buoy.add_check(check_at(hours, "budi")) }
  expect buoy.add_check(check_at(10_000, "wayan")) fails :full
  expect buoy.add_check(check_at(1, "wayan")) fails :conflict
  expect buoy.add_check(check_at(1, "sari")) succeeds

  buoy.withdraw_check(Family("sari"), hour(1))
  expect buoy.add_check(check_at(10_000, "wayan")) succeeds
}
