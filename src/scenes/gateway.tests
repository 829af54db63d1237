// The gateway's datagrams: which are taken, and what each line is answered with.
import server/scenarios
import ../main { with_server }
import ./steps { forward, raw_readings, send, send_datagram, set_up_plot, signature_of }

with scenarios

// ## Lines

test "readings may come late or twice, and a bad one doesn't hold back the rest" {
  with_server(() => {
    expect send("sari", "BUOY reef 2026-12-01T00:00:00Z") == "OK"
    expect forward(["reef 2026-12-01T08:20:00+08:00 31.5", "", "reef 2026-12-01T00:10:00Z 32"])
      == "ok ok"
    expect forward([
      "reef 2026-12-01T00:20:00Z 31.50",
      "reef 2026-12-01T00:10:00Z 20",
      "bay 2026-12-01T00:10:00Z 32",
      "reef 2027-01-02T00:00:00Z 32",
      "reef 2026-12-01T00:30:00Z 100.01",
      "reef 2026-12-01T00:30:00Z -1",
      "reef 2026-12-01T00:30:00Z 31.234",
      "reef 2026-12-01T00:30:00Z",
      "reef 2026-12-01T00:30:00Z 0",
    ]) == "ok conflict missing future bad bad bad bad ok"

    expect raw_readings("sari") == ["32.00", "31.50", "0.00"]
  })
}

test "a reading for a buoy that's missing isn't kept, and can be sent again once it's there" {
  with_server(() => {
    set_up_plot()
    line = "bay 2026-11-01T01:00:00Z 24"
    request = "READINGS bay 2026-11-01T00:00:00Z 2026-11-02T00:00:00Z"
    expect forward([line]) == "missing"
    expect send("sari", "BUOY bay 2026-11-01T00:00:00Z") == "OK"
    expect send("sari", request) == "OK 0"
    expect forward([line]) == "ok"
    expect send("sari", request) == "OK 1\n2026-11-01T01:00:00Z 24.00 24.00 provisional"
  })
}

test "of two readings for one time in a datagram, the first is kept" {
  with_server(() => {
    expect send("sari", "BUOY reef 2026-12-01T00:00:00Z") == "OK"
    expect forward([
      "reef 2026-12-01T00:10:00Z 32",
      "reef 2026-12-01T08:10:00+08:00 20",
      "reef 2026-12-01T00:10:00Z 32",
    ]) == "ok conflict ok"

    expect raw_readings("sari") == ["32.00"]
  })
}

test "a reading or a check may be ten minutes ahead of the clock, and no more" {
  with_server(() => {
    expect send("sari", "BUOY reef 2026-12-01T00:00:00Z") == "OK"
    expect forward(["reef 2027-01-01T00:10:00Z 32", "reef 2027-01-01T00:11:00Z 32"]) == "ok future"
    expect send("sari", "VISIT reef 2027-01-01T00:00:00Z 32 2027-01-01T00:11:00Z 32")
      == "ERR future"
    expect send("sari", "VISIT reef 2027-01-01T00:00:00Z 32 2027-01-01T00:10:00Z 32") == "OK - 0.00"
  })
}

// ## Whole datagrams

test "a datagram without the gateway's signature is ignored" {
  with_server(() => {
    expect send("sari", "BUOY reef 2026-12-01T00:00:00Z") == "OK"
    body = "reef 2026-12-01T00:10:00Z 32"
    forgeries: List<Text> = [
      body,
      "\n{body}",
      "not hex\n{body}",
      "{signature_of(body, key: "some-other-key-of-some-length")}\n{body}",
      "{signature_of(body).first_bytes(2)}\n{body}",
      "{signature_of(body)}\n{body}.5",
    ]
    for forgery in forgeries { expect send_datagram("stranger", forgery) == "" }

    expect raw_readings("sari").is_empty()
  })
}

test "a datagram that's too long is ignored, even if it's signed" {
  with_server(() => {
    expect send("sari", "BUOY reef 2026-12-01T00:00:00Z") == "OK"
    room = 8_192 - "{signature_of("")}\n".size
    expect forward(["reef 2026-12-01T00:10:00Z 31".pad_end(room + 1)]) == ""
    expect forward(["reef 2026-12-01T00:10:00Z 32".pad_end(room)]) == "ok"
    expect raw_readings("sari") == ["32.00"]
  })
}
