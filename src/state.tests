import ./helpers { at, hour, record, send, with_reef }

// Whether the store would save this edit, when "reef" has a reading of 32 at hour 0.
fn is_allowed(make_edit: fn(edit State)) -> Bool {
  var before = with_reef()
  record(edit before, 0, "32")
  var after = copy before, tx = saved_state.fake_tx("", hour(1))
  make_edit(edit after)
  saved_state.run_rules(before, after, edit tx)
  tx.broken_rule is none
}

// No request breaks the rule, so nothing else would notice if it were weakened.
test "the store refuses to change or remove a raw reading" {
  expect is_allowed(state => state.readings.put(("reef", hour(1)), StoredReading { raw: 31 }))
  expect not is_allowed(state => state.readings.put(("reef", hour(0)), StoredReading { raw: 31 }))
  expect not is_allowed(state => state.readings.remove(("reef", hour(0))))
}

test "a window with too many readings is refused, and not cut short" {
  var state = with_reef()
  record(edit state, 0, "32 31 30 29")
  window = Window { from: hour(0), to: hour(3) }
  expect state.readings_in("reef", window, 3).map(reading => reading.at)
    == [hour(0), hour(1), hour(2)]
  expect state.readings_in("reef", window, 2) fails :long
}

test "a buoy's readings aren't mixed with those of one whose name begins the same" {
  var state = with_reef()
  for name in ["ree", "reef-2"] {
    state.launch_buoy(Family("sari"), name, hour(0), may_mend: false)
    record(edit state, 0, "9 9 9", buoy: name)
  }

  record(edit state, 1, "32")
  only = Reading { at: hour(1), raw: 32 }
  expect state.readings_in("reef", Window { from: hour(0), to: hour(9) }, 9) == [only]
  expect state.ends_of("reef", state.buoy("reef").span(0)) == Ends { first: only, last: only }
  expect state.latest_reading("reef") == only
}

test "there's room for 500 buoys a family and 1,000 in all, and a launch can still be mended then" {
  var state = State.new()
  for number in 0..500 {
    state.launch_buoy(Family("sari"), "buoy-{number}", hour(0), may_mend: false)
  }

  expect send(edit state, "BUOY another {at(0)}") == "ERR full"
  expect send(edit state, "BUOY another {at(0)} mend") == "ERR full"

  for number in 500..1_000 {
    state.launch_buoy(Family("budi"), "buoy-{number}", hour(0), may_mend: false)
  }

  expect send(edit state, "BUOY another {at(0)}", "wayan") == "ERR full"
  expect send(edit state, "BUOY buoy-0 {at(1)} mend") == "OK"
}

fn plot_of(family: Str) -> Plot { Plot { owner: Family(family), buoy: "reef", threshold: 28 } }

test "there's room for 25,000 plots a family and 50,000 in all, and one can still be changed then" {
  var state = with_reef()
  for number in 0..25_000 { state.set_plot("plot-{number}", plot_of("sari")) }
  expect send(edit state, "PLOT another reef") == "ERR full"

  for number in 25_000..50_000 { state.set_plot("plot-{number}", plot_of("budi")) }
  expect send(edit state, "PLOT another reef", "wayan") == "ERR full"
  expect send(edit state, "PLOT plot-0 reef 30") == "OK"
}

test "a family that adds all the buoys that it can leaves room for another's" {
  var state = State.new()
  for number in 0..1_000 { _ = send(edit state, "BUOY buoy-{number} {at(0)}", "budi") }
  expect send(edit state, "BUOY reef {at(0)}", "sari") == "OK"
}

test "a family that adds all the plots that it can leaves room for another's" {
  var state = with_reef()
  for number in 0..50_000 {
    state.set_plot("plot-{number}", plot_of("budi")) catch :full { break }
  }

  expect send(edit state, "PLOT north reef", "sari") == "OK"
}
