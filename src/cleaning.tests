import ./helpers { at, record, send, visit, with_reef }
import ./state { State }

// Cleans "reef" at an hour when its sensor reads `raw` and the sea has 32.
fn clean(edit state: State, hours: Int, raw: Str) {
  record(edit state, hours, "{raw} 32")
  expect visit(edit state, hours, "32", hours + 1, "32").starts_with("OK")
}

// Returns when the first buoy in the list is due.
fn due(edit state: State) -> Text {
  Text(send(edit state, "CLEANING").lines()[1].words().list()[2])
}

test "the buoy that fouls fastest is due first, even if it was cleaned last" {
  var state = with_reef()
  expect send(edit state, "BUOY bay {at(0)}") == "OK"
  clean(edit state, 96, "30")
  expect send(edit state, "CLEANING", now: 145) == """
    OK 2
    reef due {at(145)} {at(97)} -0.50 {at(97)}
    bay later {at(336)} {at(0)} - -
    """
  expect send(edit state, "CLEANING", now: 144).contains("reef later")
}

test "a sensor that drifts upward is due as soon as one that drifts downward" {
  var state = with_reef()
  clean(edit state, 96, each("30", "34"))
  expect due(edit state) == at(97 + 48)
}

test "a steady sensor is still due in thirty days" {
  var state = with_reef()
  clean(edit state, 96, each("32", "31.99"))
  expect due(edit state) == at(97 + 720)
}

test "the rate comes from the latest period that's long enough and was corrected" {
  var state = with_reef()
  clean(edit state, 96, "30")
  clean(edit state, 193, "28")
  expect due(edit state) == at(194 + 24)

  clean(edit state, 196, "31")
  expect due(edit state) == at(197 + 24)

  expect visit(edit state, 300, "32", 301, "32") == "OK - -"
  expect due(edit state) == at(301 + 24)
}

test "an error that cleaning doesn't remove isn't counted as growth" {
  var state = with_reef()
  expect visit(edit state, 1, "32", 2, "32").starts_with("OK")
  record(edit state, 2, "29")
  clean(edit state, 98, "28")
  expect due(edit state) == at(99 + 96)
}
