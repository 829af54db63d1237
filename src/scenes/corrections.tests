// How visits, lone checks and the launch time correct the readings.
import server/scenarios
import ../main { with_server }
import ./steps {
  after_visit, before_visit, december, estimates, first_day_spells, forward, forward_every, nov1,
  november, reef_visit, restart, send, send_check, send_visit, set_up_plot, set_up_reef, sign_in,
}

with scenarios

// ## Visits

test "one family's visit reassesses another's plot" {
  with_server(() => {
    set_up_reef()
    expect send("sari", "SPELLS north {december}") == before_visit
    sign_in("budi", "budi")
    expect send("budi", reef_visit) == "OK -6.00 -"
    expect send("sari", "SPELLS north {december}") == after_visit
    expect send("sari", "CLEANING")
      == "OK 1\nreef due 2026-12-15T02:30:00Z 2026-12-01T02:30:00Z - 2026-12-01T02:00:00Z"
  })
}

test "a check is compared with a reading 70 minutes away, and no further" {
  with_server(() => {
    set_up_plot()
    expect forward(["reef 2026-11-10T01:00:00Z 26", "reef 2026-11-10T03:30:00Z 31"]) == "ok ok"
    expect send("sari", "VISIT reef 2026-11-10T02:10:00Z 32 2026-11-10T02:20:00Z 32")
      == "OK -6.00 -1.00"
    expect send("sari", "WITHDRAW reef 2026-11-10T02:10:00Z") == "OK"
    expect send("sari", "VISIT reef 2026-11-10T02:10:01Z 32 2026-11-10T02:19:59Z 32") == "OK - -"
  })
}

test "a cleaning between readings 65 minutes apart is watched, and shows no jump" {
  with_server(() => {
    set_up_plot()
    expect forward(["reef 2026-11-10T01:00:00Z 26", "reef 2026-11-10T02:05:00Z 27"]) == "ok ok"
    expect send("sari", "VISIT reef 2026-11-10T01:01:00Z 32 2026-11-10T01:02:00Z 32")
      == "OK -6.00 -5.00"
    expect send("sari", "READINGS reef {november}") == """
      OK 2
      2026-11-10T01:00:00Z 26.00 32.00 corrected
      2026-11-10T02:05:00Z 27.00 32.00 provisional
      """
    expect send("sari", "SPELLS north {november}")
      == "OK 2\ncorrected watched 0 low 0\nprovisional watched 65 low 0"
  })
}

test "a side of a visit that wasn't measured starts the next period from no error" {
  with_server(() => {
    set_up_plot()
    forward_every(1h, "30 27 26 32 31")
    expect send_visit("02:10", "32", "02:20", "-") == "OK -6.00 -"
    expect send_visit("04:05", "33", "04:20", "-") == "OK -2.00 -"
    expect estimates() == "30.00 30.00 32.00 32.80? 33.00?"
  })
}

// ## Lone checks

test "a lone check corrects the readings up to it, through a restart, until it's taken back" {
  with_server(() => {
    set_up_plot()
    forward_every(1h, "32 30 27 26 25")
    expect send_check("02:05", "31") == "OK -4.00"

    restart()
    expect estimates() == "32.00 32.00 31.00 30.00? 29.00?"
    expect send("sari", "CHECKS reef") == "OK 1\n2026-11-01T02:05:00Z 31.00 -4.00 sari"
    expect send("sari", "VISITS reef") == "OK 0"
    expect first_day_spells() == "OK 2\ncorrected watched 120 low 0\nprovisional watched 120 low 0"

    sign_in("budi", "budi")
    replies = ["budi", "sari", "sari"].map(name => send(name, "UNCHECK reef {nov1("02:05")}"))
    expect replies == ["ERR owner", "OK", "ERR missing"]
    expect estimates() == "32.00? 30.00? 27.00? 26.00? 25.00?"
  })
}

// The sensor fouls slowly at first, and the sea is low at 03:00.
fn forward_late_growth() {
  forward_every(1h, "32 31.5 31 23.5 25")
  expect forward(["reef {nov1("04:30")} 32"]) == "ok"
}

const with_late_growth = "32.00 32.00 32.00 27.50 32.00 32.00?"

const uncovered_spell = """
  OK 3
  corrected watched 240 low 60
  provisional watched 30 low 0
  spell 2026-11-01T03:00:00Z 2026-11-01T04:00:00Z 60 27.50 corrected sea sea
  """

test "a lone check uncovers a spell that one straight line hid" {
  with_server(() => {
    set_up_plot()
    forward_late_growth()
    expect send_visit("04:05", "32", "04:20", "32") == "OK -7.00 0.00"
    expect estimates().words().get(3) == "28.75"
    expect first_day_spells().starts_with("OK 2")

    expect send_check("02:00", "32") == "OK -1.00"
    expect estimates() == with_late_growth
    expect first_day_spells() == uncovered_spell
  })
}

test "the check may come first, then the visit, and the readings last" {
  with_server(() => {
    set_up_plot()
    expect send_check("02:00", "32") == "OK -"
    expect send_visit("04:05", "32", "04:20", "32") == "OK - -"
    forward_late_growth()
    expect estimates() == with_late_growth
    expect first_day_spells() == uncovered_spell
  })
}

test "a check that loses its reading counts for nothing, until the winner is taken back" {
  with_server(() => {
    set_up_plot()
    forward_late_growth()
    expect send_visit("04:05", "32", "04:20", "32") == "OK -7.00 0.00"
    expect send_check("02:00", "32") == "OK -1.00"
    for (time, salinity, error) in [
      ("02:30", "33", "-2.00"),
      ("04:02", "30", "-5.00"),
      ("04:10", "30", "-"),
      ("04:25", "30", "-"),
      ("05:40:00", "30", "2.00"),
      ("05:40:01", "30", "-"),
    ] {
      expect send_check(time, salinity) == "OK {error}"
      expect estimates() == with_late_growth
    }

    expect send("sari", "UNCHECK reef {nov1("02:00")}") == "OK"
    expect estimates() == "32.00 32.50 33.00 28.00 32.00 32.00?"
    expect first_day_spells().starts_with("OK 2")
  })
}

test "an error that's halfway between two hundredths is rounded to the even one" {
  with_server(() => {
    set_up_plot()
    forward_every(1h, "32 32 32 32 32")
    expect send_check("04:00", "31.98") == "OK 0.02"
    expect estimates() == "32.00 32.00 31.99 31.98 31.98"
  })
}

test "a check is compared with a reading that arrives late, if that's now the latest before it" {
  with_server(() => {
    set_up_plot()
    forward_every(1h, "32 31 30")
    expect send_check("02:40", "32") == "OK -2.00"
    expect estimates() == "32.00 32.00 32.00"

    expect forward(["reef {nov1("02:30")} 27"]) == "ok"
    expect send_check("02:40", "32") == "OK -5.00"
    expect estimates() == "32.00 33.00 34.00 32.00"
  })
}

test "a family that measured a cleaning that another reported with no meter can send lone checks" {
  with_server(() => {
    set_up_plot()
    forward_every(1h, "32 29 26 32")
    sign_in("budi", "budi")
    expect send("budi", "VISIT reef {nov1("02:10")} - {nov1("02:20")} -") == "OK - -"
    expect send_visit("02:10", "32", "02:20", "32") == "ERR overlap"
    expect send_check("02:10", "32") == "OK -6.00"
    expect send_check("02:20", "32") == "OK -"
    expect estimates() == "32.00 32.00 32.00 32.00?"
  })
}

// ## Checks that are over 20 out

test "a reading from the air at a visit's rounded time hides no spell and bends no reading" {
  with_server(() => {
    set_up_plot()
    forward_every(1h, "32 32 0.4 32 26 32 32")
    expect send_visit("01:40", "32", "02:00", "32") == "OK 0.00 -31.60"
    expect send_visit("06:10", "32", "06:20", "32") == "OK 0.00 -"
    expect estimates() == "32.00 32.00 0.40? 32.00? 26.00? 32.00? 32.00?"
    expect first_day_spells() == """
      OK 4
      corrected watched 60 low 0
      provisional watched 300 low 120
      spell 2026-11-01T02:00:00Z 2026-11-01T03:00:00Z 60 0.40 provisional unconfirmed unconfirmed
      spell 2026-11-01T04:00:00Z 2026-11-01T05:00:00Z 60 26.00 provisional unconfirmed unconfirmed
      """

    expect send("sari", "WITHDRAW reef {nov1("01:40")}") == "OK"
    expect send_visit("01:40", "32", "02:01", "32") == "OK 0.00 0.00"
    expect first_day_spells() == """
      OK 3
      corrected watched 240 low 60
      provisional watched 0 low 0
      spell 2026-11-01T04:00:00Z 2026-11-01T05:00:00Z 60 26.00 corrected sea sea
      """
  })
}

test "a slipped decimal point makes up no spell, and leaves its reading to the next check" {
  with_server(() => {
    set_up_plot()
    forward_every(1h, "32 32 32 32 32")
    sign_in("budi", "budi")
    expect send_check("04:05", "3.2", "budi") == "OK 28.80"
    expect estimates() == "32.00? 32.00? 32.00? 32.00? 32.00?"
    expect first_day_spells() == "OK 2\ncorrected watched 0 low 0\nprovisional watched 240 low 0"
    expect send_check("04:10", "32") == "OK 0.00"
    expect estimates() == "32.00 32.00 32.00 32.00 32.00"

    restart()
    expect send("sari", "CHECKS reef") == """
      OK 2
      2026-11-01T04:05:00Z 3.20 28.80 budi
      2026-11-01T04:10:00Z 32.00 0.00 sari
      """
  })
}

test "an error of 20 counts, and a larger one is only shown, even if a visit found it" {
  with_server(() => {
    set_up_plot()
    forward_every(1h, "32 22 12")
    expect send_check("02:00", "32.01") == "OK -20.01"
    expect send_visit("02:10", "90", "02:20", "-") == "OK -78.00 -"
    expect estimates() == "32.00? 22.00? 12.00?"
    expect send_check("02:05", "32") == "OK -20.00"
    expect estimates() == "32.00 32.00 32.00"
    expect send("sari", "VISITS reef")
      == "OK 1\n2026-11-01T02:10:00Z 90.00 2026-11-01T02:20:00Z - -78.00 - sari"
  })
}

// ## Launches that are too early

// The sensor loses 1 an hour, and the sea is low at 01:00. The launch's year is mistyped.
fn set_up_early_launch() {
  set_up_plot(launched: "2025-11-01T00:00:00Z")
  forward_every(1h, "32 25 30 29 28")
  expect send_visit("04:10", "32", "04:20", "32") == "OK -4.00 -"
}

test "a mistyped launch year hides no spell, and gives no rate" {
  with_server(() => {
    set_up_early_launch()
    expect estimates() == "32.00? 26.00? 32.00? 32.00? 32.00?"
    expect send("sari", "CLEANING")
      == "OK 1\nreef due 2026-11-15T04:20:00Z 2026-11-01T04:20:00Z - 2026-11-01T04:00:00Z"
    expect first_day_spells() == """
      OK 3
      corrected watched 0 low 0
      provisional watched 240 low 60
      spell 2026-11-01T01:00:00Z 2026-11-01T02:00:00Z 60 26.00 provisional unconfirmed unconfirmed
      """

    expect send_check("02:00", "32") == "OK -2.00"
    expect estimates() == "32.00? 26.00? 32.00 32.00 32.00"
  })
}

test "a launch that's mended to 14 days before the first reading counts, and not a second more" {
  with_server(() => {
    set_up_early_launch()
    expect send_check("02:00", "32") == "OK -2.00"
    expect send("sari", "BUOY reef 2026-10-17T23:59:59Z mend") == "OK"
    expect estimates() == "32.00? 26.00? 32.00 32.00 32.00"
    expect send("sari", "BUOY reef 2026-10-18T00:00:00Z mend") == "OK"
    expect estimates() == "33.99 26.99 32.00 32.00 32.00"
    expect send("sari", "CLEANING")
      == "OK 1\nreef due 2026-11-04T17:20:00Z 2026-11-01T04:20:00Z -0.28 2026-11-01T04:00:00Z"
    expect send("sari", "BUOY reef 2026-11-12T00:00:00Z") == "ERR order"
    expect send("sari", "BUOY reef 2026-11-12T00:00:00Z mend") == "ERR order"
  })
}
