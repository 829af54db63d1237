// Signing in, and what closes a family's connection.
import server/scenarios { checkpoint, write_bytes }
import ../main { with_server }
import ./steps { december, gateway_key, send, set_up_reef, sign_in }

with scenarios

test "nothing is run before a family has signed in" {
  with_server(() => {
    greeting = each("LOGIN token-of-nobody-at-all", "LOGIN", "BUOY reef 2026-12-01T00:00:00Z")
    reply = write_bytes("stranger", "{greeting}\nBUOY reef 2026-12-01T00:00:00Z\n", 1s)
    expect reply.bytes() == "ERR denied\n"
    expect reply.is_closed()
    expect send("sari", "READINGS reef {december}") == "ERR missing"
  })
}

test "no token is sent back or logged, and a stranger can't tell what's stored" {
  with_server(() => {
    since = checkpoint()
    set_up_reef()
    token = "token-of-the-budi-family"
    for greeting in ["LOGIN {token}-", "login {token}", "VISITS reef", "VISITS bay"] {
      expect send("stranger", greeting) == "ERR denied"
      scenarios.close("stranger")
    }

    sign_in("budi", "budi")
    expect send("budi", "VISITS {token}") == "ERR missing"
    expect send("budi", "LOGIN {token}") == "ERR unknown"
    expect since.places_reached(token).is_empty() and since.places_reached(gateway_key).is_empty()
  })
}

test "a line that isn't a command closes the connection, and the lines after it aren't run" {
  with_server(() => {
    reply = write_bytes("sari", "HELLO\nBUOY reef 2026-12-01T00:00:00Z\n", 1s)
    expect reply.bytes() == "ERR unknown\n"
    expect reply.is_closed()
  })
}

test "a line may have 1,024 bytes, and a longer one closes the connection without being run" {
  with_server(() => {
    expect send("sari", "BUOY reef 2026-12-01T00:00:00Z".pad_end(1_024)) == "OK"
    reply = write_bytes("sari", "{"PLOT north reef".pad_end(1_025)}\n", 1s)
    expect reply.bytes().is_empty() and reply.is_closed()

    sign_in("reader", "budi")
    expect send("reader", "PLOTS") == "OK 0"
  })
}

test "a connection is closed after five idle minutes" {
  with_server(() => {
    expect not write_bytes("sari", "", 290s).is_closed()
    expect write_bytes("sari", "", 20s).is_closed()
  })
}
