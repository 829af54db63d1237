// Families and the gateway act at the same time. Each test tries many orders of the server's tasks.
import tasks
import server/scenarios
import ../main { with_server }
import ./steps {
  after_visit, before_visit, december, forward, forward_every, nov1, raw_readings, reef_visit, send,
  send_check, set_up_plot, set_up_reef, sign_in,
}

with scenarios

// ## Visits and checks

test "when two families report the same cleaning at once, it counts once" {
  with_server(() => {
    set_up_reef()
    sign_in("budi", "budi")
    replies = simulate(only: [], () => tasks.map(["sari", "budi"], name => send(name, reef_visit)))
    expect replies.sorted() == ["ERR overlap", "OK -6.00 -"]
    expect send("sari", "SPELLS north {december}") == after_visit
  })
}

test "a family that reads during a visit's report sees all of its effect, or none" {
  with_server(() => {
    set_up_reef()
    sign_in("budi", "budi")
    (reported, spells) = simulate(
      only: [],
      () => tasks.all(
        () => send("budi", reef_visit),
        () => send("sari", "SPELLS north {december}"),
      ),
    )

    expect reported == "OK -6.00 -"
    expect spells == before_visit or spells == after_visit
  })
}

test "when two families report a check for one time at once, the one that's told so has it" {
  with_server(() => {
    set_up_plot()
    forward_every(1h, "30")
    sign_in("budi", "budi")
    replies =
      simulate(only: [], () => tasks.map(["sari", "budi"], name => send_check("00:05", "32", name)))
    expect replies.sorted() == ["ERR conflict", "OK -2.00"]
    winner = if replies[0] == "OK -2.00" { "sari" } else { "budi" }
    expect send("sari", "CHECKS reef") == "OK 1\n2026-11-01T00:05:00Z 32.00 -2.00 {winner}"
  })
}

// ## Buoys and plots

test "when two families add the same plot or buoy at once, only the one that's told so has it" {
  with_server(() => {
    set_up_reef()
    sign_in("budi", "budi")
    request = each("PLOT south reef", "BUOY bay 2026-12-01T00:00:00Z")
    replies = simulate(only: [], () => tasks.map(["sari", "budi"], name => send(name, request)))
    expect replies.sorted() == ["ERR owner", "OK"]
    expect [send("sari", request), send("budi", request)] == replies
  })
}

test "when a family adds a buoy twice at once, it keeps the time that was confirmed" {
  with_server(() => {
    sign_in("again", "sari")
    requests = [("sari", "BUOY reef {nov1("00:00")}"), ("again", "BUOY reef {nov1("01:00")}")]
    replies = simulate(only: [], () => tasks.map(requests[..], ((name, line)) => send(name, line)))
    expect replies.sorted() == ["ERR conflict", "OK"]
    expect requests[..].map(((name, line)) => send(name, line)) == replies
  })
}

// ## Readings

test "when two readings for one time arrive at once, the one that's acknowledged is kept" {
  with_server(() => {
    expect send("sari", "BUOY reef 2026-12-01T00:00:00Z") == "OK"
    values = ["31.00", "32.00"]
    replies = simulate(only: [], () => tasks.map(values[..], value => {
      forward(["reef 2026-12-01T00:10:00Z {value}"], gateway: "gateway-{value}")
    }))

    expect replies.sorted() == ["conflict", "ok"]
    expect raw_readings("sari") == [if replies[0] == "ok" { "31.00" } else { "32.00" }]
  })
}
