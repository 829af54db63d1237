// What was acknowledged is kept, whatever happens to the disk or the power.
import server/scenarios { power_loss, start }
import ../main { with_server }
import ./steps {
  after_visit, before_visit, december, forward, nov1, raw_readings, reef_visit, send, send_check,
  set_up_plot, set_up_reef, sign_in,
}

with scenarios

test "an acknowledged reading survives a power failure" {
  with_server(() => {
    expect send("sari", "BUOY reef 2026-12-01T00:00:00Z") == "OK"
    expect forward(["reef 2026-12-01T00:10:00Z 32"]) == "ok"
    power_loss()
    start([])
    sign_in("later", "budi")
    expect raw_readings("later") == ["32.00"]
  })
}

test "readings that can't be saved aren't acknowledged" {
  with_server(() => {
    expect send("sari", "BUOY reef 2026-12-01T00:00:00Z") == "OK"
    scenarios.set_disk_fault(:full)
    expect forward(["reef 2026-12-01T00:10:00Z 32"]) == ""
    expect send("sari", "PLOT north reef") == "ERR down"

    sign_in("reader", "budi")
    expect raw_readings("reader").is_empty()
  })
}

// These run many times, each with a different fault inside `simulate`: a crash, a power loss, a
// full disk or a failed sync, at each write and sync in turn.
test "whatever fails, acknowledged readings are kept, and the rest can be sent again" {
  with_server(() => {
    expect send("sari", "BUOY reef 2026-12-01T00:00:00Z") == "OK"
    lines = ["reef 2026-12-01T00:10:00Z 32", "reef 2026-12-01T00:20:00Z 31"]
    reply = simulate(() => forward(lines))

    sign_in("reader", "budi")
    stored = raw_readings("reader")
    expect stored == ["32.00", "31.00"] or (stored.is_empty() and reply == "")
    expect forward(lines, gateway: "again") == "ok ok"
    expect raw_readings("reader") == ["32.00", "31.00"]
  })
}

test "whatever fails, a confirmed visit is kept" {
  with_server(() => {
    set_up_reef()
    reply = simulate(() => send("sari", reef_visit))

    sign_in("reader", "budi")
    spells = send("reader", "SPELLS north {december}")
    expect spells == after_visit or (spells == before_visit and not reply.starts_with("OK"))
  })
}

test "whatever fails, a confirmed withdrawal is kept" {
  with_server(() => {
    set_up_reef()
    expect send("sari", reef_visit) == "OK -6.00 -"
    reply = simulate(() => send("sari", "WITHDRAW reef 2026-12-01T02:00:00Z"))

    sign_in("reader", "budi")
    spells = send("reader", "SPELLS north {december}")
    expect spells == before_visit or (spells == after_visit and reply != "OK")
  })
}

test "whatever fails, a confirmed check is kept, and so is its taking back" {
  with_server(() => {
    set_up_plot()
    expect send_check("01:00", "32") == "OK -"
    kept = "2026-11-01T01:00:00Z 32.00 - sari"
    (request, confirmation, changed) = each(
      ("CHECK reef {nov1("02:00")} 31", "OK -", "OK 2\n{kept}\n2026-11-01T02:00:00Z 31.00 - sari"),
      ("UNCHECK reef {nov1("01:00")}", "OK", "OK 0"),
    )
    reply = simulate(() => send("sari", request))

    sign_in("reader", "budi")
    checks = send("reader", "CHECKS reef")
    expect checks == changed or (checks == "OK 1\n{kept}" and reply != confirmation)
  })
}
