// Where a plot's spells start and end, and which of them are joined.
import server/scenarios
import ../main { with_server }
import ./steps {
  estimates, first_day_spells, forward, forward_every, nov1, november, send, send_check, send_visit,
  set_up_plot,
}

with scenarios

// ## Gaps

test "an hourly buoy that's a second late each time has one whole spell" {
  with_server(() => {
    set_up_plot()
    forward_every(1h + 1s, "32 24 24 32", from: "2026-11-10T00:00:00Z")
    expect send("sari", "SPELLS north {november}") == """
      OK 3
      corrected watched 0 low 0
      provisional watched 180 low 120
      spell 2026-11-10T01:00:01Z 2026-11-10T03:00:03Z 120 24.00 provisional unconfirmed unconfirmed
      """
  })
}

test "readings 70 minutes apart are in one spell, and a second more is a gap" {
  with_server(() => {
    set_up_plot()
    expect forward([
      "reef 2026-11-10T00:00:00Z 24",
      "reef 2026-11-10T01:10:00Z 24",
      "reef 2026-11-10T02:20:01Z 24",
    ]) == "ok ok ok"
    expect send("sari", "SPELLS north {november}") == """
      OK 4
      corrected watched 0 low 0
      provisional watched 70 low 70
      spell 2026-11-10T00:00:00Z 2026-11-10T01:10:00Z 70 24.00 provisional open gap
      spell 2026-11-10T02:20:01Z 2026-11-10T02:20:01Z 0 24.00 provisional gap open
      """
  })
}

test "times are kept to the microsecond, so one more than 70 minutes is a gap" {
  with_server(() => {
    set_up_plot()
    expect forward([
      "reef 2026-11-01T00:00:00Z 24",
      "reef 2026-11-01T01:10:00.000001Z 24",
      "reef 2026-11-01T01:10:00.000002Z 25",
    ]) == "ok ok ok"

    expect first_day_spells() == """
      OK 4
      corrected watched 0 low 0
      provisional watched 0 low 0
      spell 2026-11-01T00:00:00Z 2026-11-01T00:00:00Z 0 24.00 provisional open gap
      spell 2026-11-01T01:10:00.000001Z 2026-11-01T01:10:00.000002Z 0 24.00 provisional gap open
      """
  })
}

// ## Edges at a cleaning

test "a cleaning with no meter corrects nothing, and is named as the end of a spell" {
  with_server(() => {
    set_up_plot()
    forward_every(1h, "30 27 26 32 31")
    expect send_visit("02:10", "-", "02:20", "-") == "OK - -"
    expect send("sari", "VISITS reef")
      == "OK 1\n2026-11-01T02:10:00Z - 2026-11-01T02:20:00Z - - - sari"
    expect estimates() == "30.00? 27.00? 26.00? 32.00? 31.00?"
    expect first_day_spells() == """
      OK 3
      corrected watched 0 low 0
      provisional watched 240 low 120
      spell 2026-11-01T01:00:00Z 2026-11-01T03:00:00Z 120 26.00 provisional unconfirmed cleaning
      """
  })
}

test "lone checks on both sides of a cleaning with no meter show whether the sea changed" {
  with_server(() => {
    set_up_plot()
    forward_every(1h, "30 27 26 32 31")
    expect send_visit("02:10", "-", "02:20", "-") == "OK - -"
    expect send_check("02:05", "27") == "OK -1.00"
    expect send_check("03:05", "31") == "OK 1.00"
    expect estimates() == "30.00 27.50 27.00 31.00? 30.00?"
    expect first_day_spells() == """
      OK 3
      corrected watched 120 low 60
      provisional watched 120 low 60
      spell 2026-11-01T01:00:00Z 2026-11-01T03:00:00Z 120 27.00 corrected sea cleaning
      """

    expect send_check("04:00", "31") == "OK 0.00"
    expect estimates() == "30.00 27.50 27.00 31.00 31.00"
    expect first_day_spells().ends_with(" 120 27.00 corrected sea sea")
  })
}

// ## Joined spells

const hovering = "30 27.9 28.1 27.5 28 28.2 27.8 30"

test "spells are listed as one if their break is at most the minutes that were asked for" {
  with_server(() => {
    set_up_plot()
    forward_every(10m, hovering)
    for reply in [first_day_spells(), first_day_spells("0"), first_day_spells("9")] {
      expect reply == """
        OK 5
        corrected watched 0 low 0
        provisional watched 70 low 30
        spell {nov1("00:10")} {nov1("00:20")} 10 27.90 provisional unconfirmed unconfirmed
        spell {nov1("00:30")} {nov1("00:40")} 10 27.50 provisional unconfirmed unconfirmed
        spell {nov1("01:00")} {nov1("01:10")} 10 27.80 provisional unconfirmed unconfirmed
        """
    }

    for minutes in ["10", "19", "0010"] {
      expect first_day_spells(minutes) == """
        OK 4
        corrected watched 0 low 0
        provisional watched 70 low 30
        spell {nov1("00:10")} {nov1("00:40")} 30 27.50 provisional unconfirmed unconfirmed
        spell {nov1("01:00")} {nov1("01:10")} 10 27.80 provisional unconfirmed unconfirmed
        """
    }

    // The number isn't remembered.
    expect first_day_spells().starts_with("OK 5")
  })
}

test "only the window's own spells are joined" {
  with_server(() => {
    set_up_plot()
    forward_every(10m, hovering)
    expect send("sari", "SPELLS north 2026-11-01T00:30:00Z 2026-11-01T01:10:00Z 20") == """
      OK 3
      corrected watched 0 low 0
      provisional watched 30 low 10
      spell 2026-11-01T00:30:00Z 2026-11-01T01:00:00Z 30 27.50 provisional open open
      """
  })
}

test "a chain of spells is one, and is provisional until all of it is corrected" {
  with_server(() => {
    set_up_plot()
    forward_every(10m, hovering)
    expect send_check("00:40", "28") == "OK 0.00"
    expect first_day_spells("20") == """
      OK 3
      corrected watched 40 low 20
      provisional watched 30 low 10
      spell 2026-11-01T00:10:00Z 2026-11-01T01:10:00Z 60 27.50 provisional sea unconfirmed
      """

    expect send_check("01:10", "30") == "OK 0.00"
    expect first_day_spells("20").ends_with(" 60 27.50 corrected sea sea")
  })
}

test "a break isn't rounded, and a joined spell's minutes are rounded down" {
  with_server(() => {
    set_up_plot()
    forward_every(10m, "27 29")
    expect forward(["reef {nov1("00:20:01")} 26"]) == "ok"
    expect first_day_spells("10").starts_with("OK 4")
    expect first_day_spells("11") == """
      OK 3
      corrected watched 0 low 0
      provisional watched 20 low 10
      spell 2026-11-01T00:00:00Z 2026-11-01T00:20:01Z 20 26.00 provisional open open
      """
  })
}

test "a break may last six hours" {
  with_server(() => {
    set_up_plot()
    forward_every(1h, "30 27 29 29 29 29 29 29 26 30")
    expect first_day_spells("359") == """
      OK 4
      corrected watched 0 low 0
      provisional watched 540 low 120
      spell 2026-11-01T01:00:00Z 2026-11-01T02:00:00Z 60 27.00 provisional unconfirmed unconfirmed
      spell 2026-11-01T08:00:00Z 2026-11-01T09:00:00Z 60 26.00 provisional unconfirmed unconfirmed
      """

    expect first_day_spells("360") == """
      OK 3
      corrected watched 0 low 0
      provisional watched 540 low 120
      spell 2026-11-01T01:00:00Z 2026-11-01T09:00:00Z 480 26.00 provisional unconfirmed unconfirmed
      """
  })
}

test "a provisional reading in a break makes the joined spell provisional" {
  with_server(() => {
    set_up_plot()
    forward_every(30m, "30 27 29 27.5 30")
    expect send_visit("00:40", "-", "00:50", "-") == "OK - -"
    for (time, sea) in [("00:30", "27"), ("01:30", "27.5"), ("02:00", "30")] {
      expect send_check(time, sea) == "OK 0.00"
    }

    expect estimates() == "30.00 27.00 29.00? 27.50 30.00"
    expect first_day_spells() == """
      OK 4
      corrected watched 60 low 30
      provisional watched 60 low 30
      spell 2026-11-01T00:30:00Z 2026-11-01T01:00:00Z 30 27.00 corrected sea cleaning
      spell 2026-11-01T01:30:00Z 2026-11-01T02:00:00Z 30 27.50 corrected unconfirmed sea
      """

    expect first_day_spells("30") == """
      OK 3
      corrected watched 60 low 30
      provisional watched 60 low 30
      spell 2026-11-01T00:30:00Z 2026-11-01T02:00:00Z 90 27.00 provisional sea sea
      """
  })
}

test "joining drops an edge that's inside the joined spell, even one that names a cleaning" {
  with_server(() => {
    set_up_plot()
    forward_every(1h, "30 27 27 32 27 30")
    expect send_visit("02:10", "-", "02:20", "-") == "OK - -"
    expect first_day_spells("59") == """
      OK 4
      corrected watched 0 low 0
      provisional watched 300 low 180
      spell 2026-11-01T01:00:00Z 2026-11-01T03:00:00Z 120 27.00 provisional unconfirmed cleaning
      spell 2026-11-01T04:00:00Z 2026-11-01T05:00:00Z 60 27.00 provisional unconfirmed unconfirmed
      """

    expect first_day_spells("60") == """
      OK 3
      corrected watched 0 low 0
      provisional watched 300 low 180
      spell 2026-11-01T01:00:00Z 2026-11-01T05:00:00Z 240 27.00 provisional unconfirmed unconfirmed
      """
  })
}

test "the minutes are digits alone, up to 360, and only SPELLS takes them" {
  with_server(() => {
    set_up_plot()
    expect first_day_spells("120") == "OK 2\ncorrected watched 0 low 0\nprovisional watched 0 low 0"
    for word in ["361", "-1", "+5", "1.5", "2h", "-", "-0", "1_0", "18446744073709551617"] {
      expect first_day_spells(word) == "ERR bad"
    }

    expect first_day_spells("120 120") == "ERR args"
    expect send("sari", "SPELLS south {november} 120") == "ERR missing"
    expect send("sari", "SPELLS south {november} 361") == "ERR bad"
    expect send("sari", "SPELLS north {nov1("01:00")} {nov1("00:00")} 120") == "ERR order"
    expect send("sari", "SPELLS north {nov1("01:00")} {nov1("00:00")} 361") == "ERR bad"
    expect send("sari", "READINGS reef {november} 120") == "ERR args"
  })
}
