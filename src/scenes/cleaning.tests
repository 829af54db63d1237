// When a buoy is due to be cleaned.
import server/scenarios
import ../main { with_server }
import ./steps { estimates, forward, send, set_up_plot }

with scenarios

test "lone checks bring a cleaning forward, and their rate outlasts a cleaning with no meter" {
  with_server(() => {
    set_up_plot()
    expect forward(["reef 2026-11-05T00:00:00Z 31.9", "reef 2026-11-09T00:00:00Z 30"]) == "ok ok"
    for (request, reply, forecast) in [
      (
        "CHECK reef 2026-11-05T00:00:00Z 32",
        "OK -0.10",
        "2026-11-15T00:00:00Z 2026-11-01T00:00:00Z -",
      ),
      (
        "CHECK reef 2026-11-09T00:00:00Z 32",
        "OK -2.00",
        "2026-11-05T00:00:00Z 2026-11-01T00:00:00Z -0.25",
      ),
      (
        "VISIT reef 2026-11-10T00:00:00Z - 2026-11-10T00:15:00Z -",
        "OK - -",
        "2026-11-14T00:15:00Z 2026-11-10T00:15:00Z -0.25",
      ),
    ] {
      expect send("sari", request) == reply
      expect send("sari", "CLEANING") == "OK 1\nreef due {forecast} 2026-11-09T00:00:00Z"
    }
  })
}

const unmetered_cleaning = "VISIT reef 2026-11-02T00:10:00Z - 2026-11-02T00:20:00Z -"

test "one check after a cleaning with no meter makes a buoy due, until the next cleaning" {
  with_server(() => {
    set_up_plot()
    expect forward(["reef 2026-11-05T00:00:00Z 28"]) == "ok"
    expect send("sari", unmetered_cleaning) == "OK - -"
    expect send("sari", "CHECK reef 2026-11-05T00:00:00Z 32") == "OK -4.00"
    expect estimates() == "32.00?"
    expect send("sari", "CLEANING")
      == "OK 1\nreef due 2026-11-02T18:15:00Z 2026-11-02T00:20:00Z -1.34 2026-11-05T00:00:00Z"

    expect send("sari", "VISIT reef 2026-11-06T00:10:00Z - 2026-11-06T00:20:00Z -") == "OK - -"
    expect send("sari", "CLEANING")
      == "OK 1\nreef due 2026-11-20T00:20:00Z 2026-11-06T00:20:00Z - 2026-11-05T00:00:00Z"
  })
}

test "that check's reading has to be a day after the cleaning, and its rate has to be sooner" {
  with_server(() => {
    (read, raw, due, drift) = each(
      ("2026-11-03T00:20:00Z", "28", "2026-11-02T06:20:00Z", "-4.00"),
      ("2026-11-03T00:19:59Z", "28", "2026-11-16T00:20:00Z", "-"),
      ("2026-11-03T00:20:00Z", "31.95", "2026-11-16T00:20:00Z", "-"),
    )
    set_up_plot()
    expect send("sari", unmetered_cleaning) == "OK - -"
    expect send("sari", "CHECK reef 2026-11-03T00:30:00Z 32") == "OK -"
    expect forward(["reef {read} {raw}"]) == "ok"
    expect send("sari", "CLEANING") == "OK 1\nreef due {due} 2026-11-02T00:20:00Z {drift} {read}"
  })
}
