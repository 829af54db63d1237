// corrector --listen HOST:PORT --gateway HOST:PORT [--data DIR]
//
// Collects salinity readings from buoys, and corrects them for sensor drift. README.md has the
// protocols and the settings.
import cli
import keys { Key, Keys }
import net
import system
import tasks
import server/config
import server/listener
import server/saved_state
import server/saved_state_disk
import ./gateway
import ./reach  // so that a release proves it
import ./state { database }
import ./talk

// There are two ways to change the store: a signed datagram, and a command from a family that has
// signed in. The claims in those functions therefore cover every change.
claim never uses saved_state.Store except [
  gateway.save_lines,
  talk.save_command,
  saved_state.Database.state,
  saved_state.Database.attend,  // the store's own upkeep
]

claim never uses gateway.save_lines except [gateway.handle_datagram]
claim never uses talk.save_command except [talk.handle_connection]

// The store is only read for a family that has signed in.
claim never uses saved_state.Database.state except [talk.respond, saved_state.Database.attend]
claim never uses talk.respond except [talk.handle_connection]

data Options is cli.Cli {
  listen: net.Address,   // where families connect, over TCP
  gateway: net.Address,  // where the shore gateway sends readings, over UDP
  data: cli.File?,       // the folder that holds the data (data by default)
}

fn serve_families(address: net.Address, tokens: config.Tokens) -> Bool {
  listener.serve(
    address.host,
    address.port,
    talk.options,
    port => Console.line("listening on {address.line_with_port(port)}"),
    connection => talk.handle_connection(edit connection, tokens),
    talk.send_goodbye,
  )
}

// Serves families and the gateway until SIGTERM. If either socket fails, both stop.
fn serve(options: Options, tokens: config.Tokens, key: Key) {
  socket = net.listen_udp(options.gateway.host, options.gateway.port)
  has_listened = tasks.cancel_when(
    () => serve_families(options.listen, tokens),
    () => gateway.serve(socket, key),
  )
  if not has_listened { tasks.quit(1) }
  if not listener.is_stopping() { fail config.exit_error(1, "a socket failed") }
}

// The exit code is 2 for a bad setting, 3 if the data is in use, 4 if it's damaged, and 1 for any
// other failure.
fn main() {
  system.private_file_modes()  // so that this machine's other users can't read what it saves
  options = cli.read<Options>("corrector")
  tokens = config.tokens_from_env("TOKENS")
  key = Keys.get_signing_key("GATEWAY_KEY")
    else fail config.exit_error(2, "set GATEWAY_KEY to a secret of at least 16 bytes")
  data: Path = options.data?.path() else "data"
  with saved_state.Store = saved_state_disk.open_in(database, data) {
    database.upkeep().run(() => serve(options, tokens, key))
  }
}
