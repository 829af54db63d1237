import ./helpers { at, send, with_reef }

test "a plot follows a buoy, and only its own family can change it" {
  var state = with_reef()
  expect send(edit state, "PLOT north bay") == "ERR missing"
  expect send(edit state, "PLOT north reef") == "OK"
  expect send(edit state, "PLOT east reef 25.5", "budi") == "OK"
  expect send(edit state, "PLOT north reef 20", "budi") == "ERR owner"
  expect send(edit state, "PLOTS") == "OK 2\neast reef 25.50 budi\nnorth reef 28.00 sari"

  expect send(edit state, "BUOY bay {at(0)}", "budi") == "OK"
  expect send(edit state, "PLOT north bay 30") == "OK"
  expect send(edit state, "PLOTS").ends_with("\nnorth bay 30.00 sari")
}
