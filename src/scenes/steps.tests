// What a family or the gateway does in a scene, which is a test that runs the real main. The other
// files in this folder have the scenes, and `with_server` in src/main.tests starts each one.
import codec
import sha256
import server/scenarios { send_sigterm, start, write_bytes }
import ../helpers { estimates_in, lines_of }
import ../measures

pub const gateway_key = "the-key-of-the-shore-gateway"
pub const november = "2026-11-01T00:00:00Z 2026-12-01T00:00:00Z"
pub const december = "2026-12-01T00:00:00Z 2027-01-01T00:00:00Z"

// A time on 1 November, such as "02:05" or "05:40:01".
pub fn nov1(time: Str) -> Text {
  "2026-11-01T{time}{if time.size == 5 { ":00" } else { "" }}Z"
}

// ## Families

// Sends a request on the named connection, which stays open. Returns the reply, which is empty if
// there wasn't one.
pub fn send(connection: Str, request: Str) -> Text {
  write_bytes(connection, "{request}\n", 10s).bytes().utf8_lossy().trim_end()
}

pub fn sign_in(connection: Str, family: Str) {
  expect send(connection, "LOGIN token-of-the-{family}-family") == "OK"
}

// Stops the server and starts it on the same disk. Sari signs in again.
pub fn restart() {
  send_sigterm()
  start([])
  scenarios.close("sari")
  sign_in("sari", "sari")
}

// Launches the buoy "reef", and gives it the plot "north".
pub fn set_up_plot(launched: Str = "2026-11-01T00:00:00Z") {
  expect send("sari", "BUOY reef {launched}") == "OK"
  expect send("sari", "PLOT north reef") == "OK"
}

pub fn send_visit(begun: Str, before: Str, ended: Str, after: Str) -> Text {
  send("sari", "VISIT reef {nov1(begun)} {before} {nov1(ended)} {after}")
}

pub fn send_check(time: Str, salinity: Str, connection: Str = "sari") -> Text {
  send(connection, "CHECK reef {nov1(time)} {salinity}")
}

// Returns what's stored for the buoy "reef".
pub fn raw_readings(connection: Str) -> List<Text> {
  lines_of(send(connection, "READINGS reef {december}")).map(line => Text(line.words().list()[1]))
}

pub fn estimates() -> Text { estimates_in(send("sari", "READINGS reef {november}")) }

// Returns the reply for "north" on 1 November. With `minutes`, its spells are joined.
pub fn first_day_spells(minutes: Str = "") -> Text {
  send("sari", "SPELLS north 2026-11-01T00:00:00Z 2026-11-02T00:00:00Z {minutes}".trim_end())
}

// ## The gateway

pub fn signature_of(body: Str, key: Str = gateway_key) -> Text {
  codec.hex(sha256.hmac_bytes(key, body))
}

// Returns the reply, which is empty if there wasn't one.
pub fn send_datagram(gateway: Str, datagram: Str) -> Text {
  scenarios.udp_connect_to(gateway, 8091)
  write_bytes(gateway, datagram, 10s).bytes().utf8_lossy()
}

// Sends readings as the gateway does, and returns the words that acknowledge them.
pub fn forward(lines: [Str], gateway: Str = "gateway") -> Text {
  body = lines.join("\n")
  reply = send_datagram(gateway, "{signature_of(body)}\n{body}")
  if reply.is_empty() { return "" }
  expect reply.lines()[0] == signature_of(body)
  reply.lines()[1]
}

// Forwards readings of "reef" that are this far apart.
pub fn forward_every(interval: Duration, values: Str, from: Str = "2026-11-01T00:00:00Z") {
  for index, raw in values.words().list() {
    at = measures.parse_time(from) + interval * index
    expect forward(["reef {measures.format_time(at)} {raw}"]) == "ok"
  }
}

// ## A visit that clears a spell

// The sensor loses 3 an hour, so that its last reading looks low.
pub fn set_up_reef() {
  set_up_plot(launched: "2026-12-01T00:00:00Z")
  expect forward([
    "reef 2026-12-01T00:00:00Z 32",
    "reef 2026-12-01T01:00:00Z 29",
    "reef 2026-12-01T02:00:00Z 26",
  ]) == "ok ok ok"
}

pub const reef_visit = "VISIT reef 2026-12-01T02:00:00Z 32 2026-12-01T02:30:00Z 32"

pub const before_visit = """
  OK 3
  corrected watched 0 low 0
  provisional watched 120 low 0
  spell 2026-12-01T02:00:00Z 2026-12-01T02:00:00Z 0 26.00 provisional unconfirmed open
  """

pub const after_visit = "OK 2\ncorrected watched 120 low 0\nprovisional watched 0 low 0"
