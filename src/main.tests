// Runs the real main on a simulated network, disk and clock, and tests how it starts and stops.
// What it does in between is tested in src/scenes/, which has a file for each subject.
import server/scenarios { checkpoint, move_clock, send_sigterm }
import ./measures
import ./scenes/steps { gateway_key, send, sign_in }

with scenarios

const tokens = "TOKENS=sari:token-of-the-sari-family,budi:token-of-the-budi-family"

// Starts the server with its clock at the start of 2027, and signs in a connection for Sari.
pub fn with_server(scenario: fn()) {
  settings = ["--listen", "127.0.0.1:8090", "--gateway", "127.0.0.1:8091"]
  scenarios.run(main, settings: settings + [tokens, "GATEWAY_KEY={gateway_key}"], () => {
    move_clock(measures.parse_time("2027-01-01T00:00:00Z") - Clock.now())
    sign_in("sari", "sari")
    scenario()
  })
}

test "a shutdown doesn't wait for an idle client" {
  with_server(() => {
    expect send("sari", "BUOY reef 2026-12-01T00:00:00Z") == "OK"
    since = checkpoint()
    send_sigterm()
    expect since.exit_codes() == [0] and checkpoint().at - since.at < 1000
  })
}

test "the server won't start without the gateway's key" {
  scenarios.run(main, autostart: false, settings: [tokens], () => {
    ended = scenarios.run_command("--listen 127.0.0.1:8090 --gateway 127.0.0.1:8091")
    expect ended.exit_code == 2 and ended.stderr.contains("GATEWAY_KEY")
  })
}
