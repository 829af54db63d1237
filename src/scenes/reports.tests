// Which names, launches, visits and lone checks are accepted, and which are refused.
import server/scenarios
import ../main { with_server }
import ./steps {
  estimates, first_day_spells, forward, forward_every, nov1, november, restart, send, send_check,
  send_visit, set_up_plot, sign_in,
}

with scenarios

// ## Names

test "a name has up to 32 lower-case letters, digits and hyphens" {
  with_server(() => {
    set_up_plot()
    (longest, too_long) = ("a".repeat(32), "a".repeat(33))
    expect send("sari", "BUOY {longest} {nov1("00:00")}") == "OK"
    expect send("sari", "BUOY {too_long} {nov1("00:00")}") == "ERR bad"
    expect forward(["{longest} {nov1("00:00")} 32", "{too_long} {nov1("00:00")} 32"]) == "ok bad"
    expect send("sari", "PLOT 2nd-row reef") == "OK"
    expect send("sari", "PLOT 2nd_row reef") == "ERR bad"
  })
}

// ## Launches

test "a buoy is launched at a time that has passed" {
  with_server(() => {
    expect send("sari", "BUOY reef 2026-12-01T08:00:00+08:00") == "OK"
    expect send("sari", "BUOY bay 2027-01-02T00:00:00Z") == "ERR future"
    expect send("sari", "BUOY bay yesterday") == "ERR bad"
    expect send("sari", "BUOY Bay 2026-12-01T00:00:00Z") == "ERR bad"
    expect send("sari", "BUOY bay") == "ERR args"
  })
}

test "only the family that launched a buoy can mend its launch time" {
  with_server(() => {
    sign_in("budi", "budi")
    expect send("sari", "BUOY reef 2026-12-01T00:00:00Z") == "OK"
    expect send("budi", "BUOY reef 2026-12-02T00:00:00Z mend") == "ERR owner"
    expect send("sari", "BUOY reef 2026-12-02T00:00:00Z mend") == "OK"
  })
}

test "sending BUOY again with another time hides nothing, unless its owner says mend" {
  with_server(() => {
    set_up_plot()
    forward_every(1h, "32 26 32")
    expect send_check("02:00", "32") == "OK 0.00"
    relaunch = "BUOY reef 2026-11-12T00:00:00Z"
    expect send("sari", relaunch) == "ERR conflict"
    expect send("sari", "BUOY reef 2026-10-31T00:00:00Z") == "ERR conflict"
    sign_in("budi", "budi")
    expect send("budi", relaunch) == "ERR owner"
    expect send("budi", "{relaunch} mend") == "ERR owner"
    expect send("sari", "BUOY reef 2026-11-01T08:00:00+08:00") == "OK"
    expect estimates() == "32.00 26.00 32.00"

    expect send("sari", "{relaunch} again") == "ERR bad"
    expect send("sari", "{relaunch} mend mend") == "ERR args"
    expect send("sari", "{relaunch} mend") == "OK"
    expect send("sari", "READINGS reef {november}").count("out-of-water") == 3
    expect send("sari", relaunch) == "OK"
    expect send("sari", "BUOY bay 2026-11-01T00:00:00Z mend") == "OK"
    expect send("sari", "VISITS bay") == "OK 0"
  })
}

test "what a later launch time hides is kept through a restart, and shows once it's mended back" {
  with_server(() => {
    set_up_plot()
    forward_every(1h, "32 25 30")
    expect send_check("02:00", "32") == "OK -2.00"
    one_spell = """
      OK 3
      corrected watched 120 low 60
      provisional watched 0 low 0
      spell 2026-11-01T01:00:00Z 2026-11-01T02:00:00Z 60 26.00 corrected sea sea
      """
    expect first_day_spells() == one_spell

    expect send("sari", "BUOY reef 2026-11-12T00:00:00Z mend") == "OK"
    restart()
    expect first_day_spells() == "OK 2\ncorrected watched 0 low 0\nprovisional watched 0 low 0"
    expect send("sari", "CHECKS reef") == "OK 1\n2026-11-01T02:00:00Z 32.00 - sari"

    expect send("sari", "BUOY reef 2026-11-01T00:00:00Z mend") == "OK"
    expect first_day_spells() == one_spell
  })
}

// ## Visits

// Both checks were meant to be on 3 November.
const month_long_visit = "VISIT reef 2026-11-03T03:05:00Z 32 2026-12-03T03:20:00Z 32"

fn set_up_one_low_hour() {
  set_up_plot()
  forward_every(1h, "32 24 32", from: "2026-11-10T00:00:00Z")
}

const one_low_hour = """
  OK 3
  corrected watched 0 low 0
  provisional watched 120 low 60
  spell 2026-11-10T01:00:00Z 2026-11-10T02:00:00Z 60 24.00 provisional unconfirmed unconfirmed
  """

test "a visit with a mistyped month is refused, and hides no spell and blocks no other visit" {
  with_server(() => {
    set_up_one_low_hour()
    sign_in("budi", "budi")
    expect send("budi", month_long_visit) == "ERR long"
    expect send("sari", "VISITS reef") == "OK 0"
    expect send("sari", "SPELLS north {november}") == one_low_hour
    expect send("sari", "VISIT reef 2026-11-17T03:05:00Z 32 2026-11-17T03:20:00Z 32") == "OK - -"
  })
}

test "a long visit that's ashore is kept through a restart, until its family withdraws it" {
  with_server(() => {
    set_up_one_low_hour()
    sign_in("budi", "budi")
    expect send("budi", "{month_long_visit} ashore") == "OK - -"
    expect send("budi", "{month_long_visit} ashore") == "OK - -"
    expect send("budi", month_long_visit) == "ERR long"

    restart()
    sign_in("later", "budi")
    expect send("later", "READINGS reef {november}") == """
      OK 3
      2026-11-10T00:00:00Z 32.00 - out-of-water
      2026-11-10T01:00:00Z 24.00 - out-of-water
      2026-11-10T02:00:00Z 32.00 - out-of-water
      """
    expect send("later", "VISITS reef")
      == "OK 1\n2026-11-03T03:05:00Z 32.00 2026-12-03T03:20:00Z 32.00 - - budi"
    expect send("later", "WITHDRAW reef 2026-11-03T03:05:00Z") == "OK"
    expect send("later", "SPELLS north {november}") == one_low_hour
  })
}

test "a visit may take six hours, and only the word ashore lifts that limit" {
  with_server(() => {
    set_up_plot()
    begun = "2026-11-10T00:00:00Z 32"
    expect send("sari", "VISIT reef {begun} 2026-11-10T06:00:01Z 32") == "ERR long"
    expect send("sari", "VISIT bay {begun} 2026-11-10T06:00:01Z 32") == "ERR long"

    six_hours = "VISIT reef {begun} 2026-11-10T06:00:00Z 32"
    expect send("sari", six_hours) == "OK - -"
    expect send("sari", "{six_hours} ashore") == "OK - -"
    expect send("sari", "VISITS reef").lines()[0] == "OK 1"
    expect send("sari", "{six_hours} beached") == "ERR bad"
    expect send("sari", "{six_hours} ashore ashore") == "ERR args"
    expect send("sari", "VISIT reef {begun} 2099-01-01T00:00:00Z 32") == "ERR future"
    expect send("sari", "VISIT reef {begun} 2099-01-01T00:00:00Z 32 ashore") == "ERR future"
  })
}

// ## Lone checks

test "a check with no reading is kept, and only the same one can be sent again" {
  with_server(() => {
    set_up_plot()
    sign_in("budi", "budi")
    expect send_check("02:00", "32") == "OK -"
    expect send_check("02:00", "32") == "OK -"
    expect send_check("02:00", "31") == "ERR conflict"
    expect send_check("02:00", "32", "budi") == "ERR conflict"
    expect send_check("02:00", "-") == "ERR bad"
    expect send_check("02:00", "100.01") == "ERR bad"
    expect send_check("02:00", "") == "ERR args"
    expect send("sari", "CHECK reef 2099-01-01T00:00:00Z 32") == "ERR future"
    expect send("sari", "CHECK bay {nov1("02:00")} 32") == "ERR missing"
    expect send("sari", "WITHDRAW reef {nov1("02:00")}") == "ERR missing"
    expect send_visit("01:00:00", "-", "07:00:01", "-") == "ERR long"
    expect send_visit("01:00:00", "-", "07:00:01", "- ashore") == "OK - -"
    expect send("sari", "CHECKS reef") == "OK 1\n2026-11-01T02:00:00Z 32.00 - sari"
  })
}
