// Takes readings from the shore gateway, over UDP. README.md has the format.
//
// A stored reading can never be changed, and a sender's address can be forged, so each datagram is
// signed. One that's replayed can add nothing that the gateway didn't send.
import codec
import keys { Key }
import net
import tasks
import server/rules
import server/saved_state
import ./measures { check_not_future, Name, parse_name, parse_salinity, parse_time, Reading }
import ./rejection { Rejection }
import ./state { database, State }

const max_datagram_size = 8_192
const max_datagrams_at_once = 64

data Datagram { sender: net.Peer, bytes: List<u8> }

// Returns once it's canceled, or the socket has failed.
pub fn serve(socket: net.Socket, key: Key) {
  tasks.workers<Datagram>(
    max_tasks: max_datagrams_at_once,
    limits: tasks.request_limits,
    () => next_datagram(socket),
    // Without an acknowledgment, the gateway sends the datagram again.
    datagram => handle_datagram(socket, key, datagram) catch e {
      Log.line("can't take a datagram: {e}")
    },
  )
}

fn next_datagram(socket: net.Socket) -> tasks.Next<Datagram> {
  var bytes = List<u8>()

  // A longer datagram is dropped.
  match Udp.receive(socket, edit bytes, max_datagram_size) {
    :ok(_, sender) => :ok(Datagram { sender, bytes })
    :refused | :timed_out => :not_yet
    :closed | :canceled | :malformed => :done
  }
}

fn handle_datagram(socket: net.Socket, key: Key, datagram: Datagram) {
  // Nothing is stored unless the signature is right, or acknowledged before it's stored.
  claim before save_lines(lines) { last keys.verify(_, lines, _) returned some(_) }
  claim before Udp.reply(_, _, _) { save_lines returned _ }

  // A stranger gets no reply, so the server can't be used to flood someone else.
  (first_line, rest) = datagram.bytes.cut('\n')
  body = rest else return
  signature = codec.from_hex(first_line.trim()) else return
  if keys.verify(key, body, signature) is none { return }

  outcomes = save_lines(body)
  _ = Udp.reply(socket, datagram.sender, "{codec.hex(signature)}\n{outcomes.join(" ")}\n")
}

// Returns a word for each line that isn't blank, once the readings are on disk.
fn save_lines(body: [u8]) -> List<Text> {
  claim if succeeds { saved_state.Database.change returned _ }
  claim saved_state.Database.change.calls.size <= 1
  claim if succeeds {
    any store_lines(_, _, _) returned outcomes { outcomes == result }
  }

  text = body.utf8_lossy()
  lines = text.lines().filter(line => not line.is_blank())
  database.change(rules.no_caller(), (state, tx) => {
    claim identical(state.buoys, old state.buoys) and identical(state.plots, old state.plots)

    store_lines(edit state, lines, tx.now)
  })
}

fn store_lines(edit state: State, lines: [Str], now: Moment) -> List<Text> {
  claim state.keeps_readings_of(old state)
  claim identical(state.buoys, old state.buoys) and identical(state.plots, old state.plots)

  // Each line gets a word, and one that's answered with "ok" is stored.
  claim result.size == lines.size
  claim every i in 0..lines.size {
    if result[i] == "ok" { is_stored(state, lines[i]) }
  }

  var outcomes = List<Text>()
  for line in lines { outcomes.push(store_line(edit state, line, now)) }

  outcomes
}

spec fn is_stored(state: State, line: Str) -> Bool {
  parse_line(line) returns parsed and state.has_reading(parsed.0, parsed.1)
}

// A line that's rejected doesn't hold back the others, which may be from other buoys.
fn store_line(edit state: State, line: Str, now: Moment) -> Text {
  claim state.keeps_readings_of(old state)
  claim identical(state.buoys, old state.buoys) and identical(state.plots, old state.plots)
  claim if result == "ok" { is_stored(state, line) } else { identical(state, old state) }

  // Nothing is stored but the line's own reading.
  claim every key: (Name, Moment) {
    if state.raw_at(key.0, key.1) != (old state).raw_at(key.0, key.1) {
      parse_line(line) returns parsed and key == (parsed.0, parsed.1.at)
    }
  }

  {
    (buoy, reading) = parse_line(line)
    check_not_future(reading.at, now)
    state.add_reading(buoy, reading)
  } catch reason {
    return reason.name
  }

  "ok"
}

fn parse_line(line: Str) -> (Name, Reading) {
  [buoy, at, raw] = line.words().list()[..] else fail Rejection.bad
  (parse_name(buoy), Reading { at: parse_time(at), raw: parse_salinity(raw) })
}
