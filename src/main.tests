// These tests run the real main on a simulated network, disk and clock.
import codec
import sha256
import server/scenarios { checkpoint, move_clock, power_loss, send_sigterm, start, write_bytes }
import ./measures

with scenarios

const tokens = "TOKENS=sari:token-of-the-sari-family,budi:token-of-the-budi-family"
const gateway_key = "the-key-of-the-shore-gateway"
const december = "2026-12-01T00:00:00Z 2027-01-01T00:00:00Z"

// Starts the server with its clock at the start of 2027, and signs in a connection for Sari.
fn with_server(scenario: fn()) {
  settings = ["--listen", "127.0.0.1:8090", "--gateway", "127.0.0.1:8091"]
  scenarios.run(main, settings: settings + [tokens, "GATEWAY_KEY={gateway_key}"], () => {
    move_clock(measures.parse_time("2027-01-01T00:00:00Z") - Clock.now())
    sign_in("sari", "sari")
    scenario()
  })
}

fn sign_in(connection: Str, family: Str) {
  expect send(connection, "LOGIN token-of-the-{family}-family") == "OK"
}

// Sends a request on the named connection, which stays open. Returns the reply, which is empty if
// there wasn't one.
fn send(connection: Str, request: Str) -> Text {
  write_bytes(connection, "{request}\n", 10s).bytes().utf8_lossy().trim_end()
}

fn signature_of(body: Str, key: Str = gateway_key) -> Text {
  codec.hex(sha256.hmac_bytes(key, body))
}

// Returns the reply, which is empty if there wasn't one.
fn send_datagram(gateway: Str, datagram: Str) -> Text {
  scenarios.udp_connect_to(gateway, 8091)
  write_bytes(gateway, datagram, 10s).bytes().utf8_lossy()
}

// Sends readings as the gateway does, and returns the words that acknowledge them.
fn forward(lines: [Str], gateway: Str = "gateway") -> Text {
  body = lines.join("\n")
  reply = send_datagram(gateway, "{signature_of(body)}\n{body}")
  if reply.is_empty() { return "" }
  expect reply.lines()[0] == signature_of(body)
  reply.lines()[1]
}

test "a buoy is launched at a time that has passed" {
  with_server(() => {
    expect send("sari", "BUOY reef 2026-12-01T08:00:00+08:00") == "OK"
    expect send("sari", "BUOY bay 2027-01-02T00:00:00Z") == "ERR future"
    expect send("sari", "BUOY bay yesterday") == "ERR bad"
    expect send("sari", "BUOY Bay 2026-12-01T00:00:00Z") == "ERR bad"
    expect send("sari", "BUOY bay") == "ERR args"
  })
}

test "nothing is run before a family has signed in" {
  with_server(() => {
    greeting = each("LOGIN token-of-nobody-at-all", "LOGIN", "BUOY reef 2026-12-01T00:00:00Z")
    reply = write_bytes("stranger", "{greeting}\nBUOY reef 2026-12-01T00:00:00Z\n", 1s)
    expect reply.bytes() == "ERR denied\n"
    expect reply.is_closed()
    expect send("sari", "READINGS reef {december}") == "ERR missing"
  })
}

test "only the family that launched a buoy can mend its launch time" {
  with_server(() => {
    sign_in("budi", "budi")
    expect send("sari", "BUOY reef 2026-12-01T00:00:00Z") == "OK"
    expect send("budi", "BUOY reef 2026-12-02T00:00:00Z") == "ERR owner"
    expect send("sari", "BUOY reef 2026-12-02T00:00:00Z") == "OK"
  })
}

test "a line that isn't a command closes the connection, and the lines after it aren't run" {
  with_server(() => {
    reply = write_bytes("sari", "HELLO\nBUOY reef 2026-12-01T00:00:00Z\n", 1s)
    expect reply.bytes() == "ERR unknown\n"
    expect reply.is_closed()
  })
}

test "a shutdown doesn't wait for an idle client" {
  with_server(() => {
    expect send("sari", "BUOY reef 2026-12-01T00:00:00Z") == "OK"
    since = checkpoint()
    send_sigterm()
    expect since.exit_codes() == [0] and checkpoint().at - since.at < 1000
  })
}

// ## The gateway

test "readings may come late or twice, and a bad one doesn't hold back the rest" {
  with_server(() => {
    expect send("sari", "BUOY reef 2026-12-01T00:00:00Z") == "OK"
    expect forward(["reef 2026-12-01T08:20:00+08:00 31.5", "", "reef 2026-12-01T00:10:00Z 32"])
      == "ok ok"
    expect forward([
      "reef 2026-12-01T00:20:00Z 31.50",
      "reef 2026-12-01T00:10:00Z 20",
      "bay 2026-12-01T00:10:00Z 32",
      "reef 2027-01-02T00:00:00Z 32",
      "reef 2026-12-01T00:30:00Z 100.01",
      "reef 2026-12-01T00:30:00Z -1",
      "reef 2026-12-01T00:30:00Z 31.234",
      "reef 2026-12-01T00:30:00Z",
      "reef 2026-12-01T00:30:00Z 0",
    ]) == "ok conflict missing future bad bad bad bad ok"

    expect raw_readings("sari") == ["32.00", "31.50", "0.00"]
  })
}

// Returns what's stored for the buoy "reef".
fn raw_readings(connection: Str) -> List<Text> {
  lines = send(connection, "READINGS reef {december}").lines().map(line => Text(line))
  expect lines[0] == "OK {lines.size - 1}"
  lines[1..].map(line => Text(line.words().list()[1]))
}

test "a datagram without the gateway's signature is ignored" {
  with_server(() => {
    expect send("sari", "BUOY reef 2026-12-01T00:00:00Z") == "OK"
    body = "reef 2026-12-01T00:10:00Z 32"
    forgeries: List<Text> = [
      body,
      "\n{body}",
      "{signature_of(body, key: "some-other-key-of-some-length")}\n{body}",
      "{signature_of(body).first_bytes(2)}\n{body}",
      "{signature_of(body)}\n{body}.5",
    ]
    for forgery in forgeries { expect send_datagram("stranger", forgery) == "" }

    expect raw_readings("sari").is_empty()
  })
}

test "an acknowledged reading survives a power failure" {
  with_server(() => {
    expect send("sari", "BUOY reef 2026-12-01T00:00:00Z") == "OK"
    expect forward(["reef 2026-12-01T00:10:00Z 32"]) == "ok"
    power_loss()
    start([])
    sign_in("later", "budi")
    expect raw_readings("later") == ["32.00"]
  })
}
