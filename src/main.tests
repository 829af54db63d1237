// These tests run the real main on a simulated network, disk and clock.
import server/scenarios { checkpoint, move_clock, send_sigterm, write_bytes }
import ./measures

with scenarios

// Starts the server, with its clock at the start of 2027.
fn with_server(scenario: fn()) {
  scenarios.run(main, settings: ["--listen", "127.0.0.1:8090"], () => {
    move_clock(measures.parse_time("2027-01-01T00:00:00Z") - Clock.now())
    scenario()
  })
}

// Sends a request on the named connection, which stays open. Returns the reply, which is empty if
// there wasn't one.
fn send(connection: Str, request: Str) -> Text {
  write_bytes(connection, "{request}\n", 10s).bytes().utf8_lossy().trim_end()
}

test "a buoy is launched at a time that has passed" {
  with_server(() => {
    expect send("sari", "BUOY reef 2026-12-01T08:00:00+08:00") == "OK"
    expect send("sari", "BUOY bay 2027-01-02T00:00:00Z") == "ERR future"
    expect send("sari", "BUOY bay yesterday") == "ERR bad"
    expect send("sari", "BUOY Bay 2026-12-01T00:00:00Z") == "ERR bad"
    expect send("sari", "BUOY bay") == "ERR args"
  })
}

test "a line that isn't a command closes the connection, and the lines after it aren't run" {
  with_server(() => {
    reply = write_bytes("sari", "HELLO\nBUOY reef 2026-12-01T00:00:00Z\n", 1s)
    expect reply.bytes() == "ERR unknown\n"
    expect reply.is_closed()
  })
}

test "a shutdown doesn't wait for an idle client" {
  with_server(() => {
    expect send("sari", "BUOY reef 2026-12-01T00:00:00Z") == "OK"
    since = checkpoint()
    send_sigterm()
    expect since.exit_codes() == [0] and checkpoint().at - since.at < 1000
  })
}
