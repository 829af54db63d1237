// These tests run the real main on a simulated network, disk and clock.
import server/scenarios { checkpoint, move_clock, send_sigterm, write_bytes }
import ./measures

with scenarios

const tokens = "TOKENS=sari:token-of-the-sari-family,budi:token-of-the-budi-family"

// Starts the server with its clock at the start of 2027, and signs in a connection for Sari.
fn with_server(scenario: fn()) {
  scenarios.run(main, settings: ["--listen", "127.0.0.1:8090", tokens], () => {
    move_clock(measures.parse_time("2027-01-01T00:00:00Z") - Clock.now())
    sign_in("sari", "sari")
    scenario()
  })
}

fn sign_in(connection: Str, family: Str) {
  expect send(connection, "LOGIN token-of-the-{family}-family") == "OK"
}

// Sends a request on the named connection, which stays open. Returns the reply, which is empty if
// there wasn't one.
fn send(connection: Str, request: Str) -> Text {
  write_bytes(connection, "{request}\n", 10s).bytes().utf8_lossy().trim_end()
}

test "a buoy is launched at a time that has passed" {
  with_server(() => {
    expect send("sari", "BUOY reef 2026-12-01T08:00:00+08:00") == "OK"
    expect send("sari", "BUOY bay 2027-01-02T00:00:00Z") == "ERR future"
    expect send("sari", "BUOY bay yesterday") == "ERR bad"
    expect send("sari", "BUOY Bay 2026-12-01T00:00:00Z") == "ERR bad"
    expect send("sari", "BUOY bay") == "ERR args"
  })
}

test "nothing is run before a family has signed in" {
  with_server(() => {
    greeting = each("LOGIN token-of-nobody-at-all", "LOGIN", "BUOY reef 2026-12-01T00:00:00Z")
    reply = write_bytes("stranger", "{greeting}\nBUOY reef 2026-12-01T00:00:00Z\n", 1s)
    expect reply.bytes() == "ERR denied\n"
    expect reply.is_closed()
    expect scenarios.stored_rows("buoys").is_empty()
  })
}

test "only the family that launched a buoy can mend its launch time" {
  with_server(() => {
    sign_in("budi", "budi")
    expect send("sari", "BUOY reef 2026-12-01T00:00:00Z") == "OK"
    expect send("budi", "BUOY reef 2026-12-02T00:00:00Z") == "ERR owner"
    expect send("sari", "BUOY reef 2026-12-02T00:00:00Z") == "OK"
  })
}

test "a line that isn't a command closes the connection, and the lines after it aren't run" {
  with_server(() => {
    reply = write_bytes("sari", "HELLO\nBUOY reef 2026-12-01T00:00:00Z\n", 1s)
    expect reply.bytes() == "ERR unknown\n"
    expect reply.is_closed()
  })
}

test "a shutdown doesn't wait for an idle client" {
  with_server(() => {
    expect send("sari", "BUOY reef 2026-12-01T00:00:00Z") == "OK"
    since = checkpoint()
    send_sigterm()
    expect since.exit_codes() == [0] and checkpoint().at - since.at < 1000
  })
}
