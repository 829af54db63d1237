// Handles one family's connection. A write gets its reply only once it's on disk.
import error
import net
import server/auth_throttle
import server/config
import server/listener
import server/rules
import server/saved_state
import server/store
import ./commands
import ./measures { Family }
import ./protocol { Command }
import ./queries
import ./rejection { Rejection }
import ./rights { is_within_rights }
import ./samples
import ./state { database }

const max_line_size = 1_024

// What it takes to answer a query of the largest size.
const query_memory = 320 * samples.max_readings

pub const options: listener.Options = listener.Options {
  idle_timeout: 5m,
  request_read_timeout: 30s,
  shutdown_timeout: 4s,
}

pub fn handle_connection(edit connection: listener.Connection, tokens: config.Tokens) {
  // Nothing is read or written for a stranger, or in the name of another family.
  claim before respond(_, asking, _) { last sign_in returned family and family == asking }
  claim before save_command(asking, _) { last sign_in returned family and family == asking }

  connection.mark_idle()
  greeting = connection.read_line(max_line_size)
  family = sign_in(connection.socket, greeting, tokens) catch reason {
    return connection.send("ERR {reason.name}\n")
  }

  connection.send("OK\n")
  loop {
    connection.mark_idle()  // A shutdown doesn't wait for a connection that is between requests.
    line = connection.read_line(max_line_size)
    reply = respond(edit connection, family, line) catch e {
      match e {
        listener.EndReason(reason) => fail reason
        // The client may be speaking another protocol, so its later lines mustn't run as commands.
        Rejection(:unknown) => return connection.send("ERR unknown\n")
        Rejection(reason) => "ERR {reason.name}"
        error.Error(failure) => {
          Log.line("the store failed: {failure}")
          return connection.send("ERR down\n")
        }
      }
    }

    connection.send("{reply}\n")
  }
}

fn sign_in(socket: net.Conn, line: [u8], tokens: config.Tokens) -> Family {
  claim if succeeds {
    last auth_throttle.verify_token_text returned outcome
      and outcome is :valid(name)
      and result == Family(name)
  }

  token = protocol.parse_login(line) else fail Rejection.denied
  match auth_throttle.verify_token_text(socket, token, tokens) {
    :valid(name) => Family(name)
    :invalid => fail Rejection.denied
    :try_later => fail Rejection.busy
  }
}

fn respond(edit connection: listener.Connection, family: Family, line: [u8]) -> Text {
  claim before save_command(_, command) { protocol.parse(line) returned :command(command) }

  match protocol.parse(line) {
    :query(query) => {
      connection.reserve_memory(query_memory)
      now = Clock.now()
      store.read_state(database.state(), state => queries.run(state, query, now))
    }
    :command(command) => save_command(family, command)
  }
}

// Returns the reply, once the change is on disk.
fn save_command(family: Family, command: Command) -> Text {
  claim if succeeds { saved_state.Database.change returned _ }
  claim saved_state.Database.change.calls.size <= 1

  database.change(rules.no_caller(), (state, tx) => {
    // `commands.run` claims the same of itself. These cover the whole change that's saved, so they
    // also hold for any code that's added beside that call.
    claim is_within_rights(family, command, old state, state)
    claim if succeeds { commands.is_carried_out(command, family, state) }

    commands.run(edit state, family, command, tx.now)
  })
}

pub fn send_goodbye(socket: net.Conn, reason: listener.EndReason) {
  match reason {
    :full => _ = Net.write(socket, "ERR busy\n")
    :draining | :idle | :too_long | :stopped(_) | :closed | :aborted => {}
  }
}
