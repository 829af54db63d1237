import ./helpers { hour, record, with_reef }

// Whether the store would save this edit, when "reef" has a reading of 32 at hour 0.
fn is_allowed(make_edit: fn(edit State)) -> Bool {
  var before = with_reef()
  record(edit before, 0, "32")
  var after = copy before, tx = saved_state.fake_tx("", hour(1))
  make_edit(edit after)
  saved_state.run_rules(before, after, edit tx)
  tx.broken_rule is none
}

// No request breaks the rule, so nothing else would notice if it were weakened.
test "the store refuses to change or remove a raw reading" {
  expect is_allowed(state => state.readings.put(("reef", hour(1)), StoredReading { raw: 31 }))
  expect not is_allowed(state => state.readings.put(("reef", hour(0)), StoredReading { raw: 31 }))
  expect not is_allowed(state => state.readings.remove(("reef", hour(0))))
}
