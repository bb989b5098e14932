// These tests run the real main on a simulated network, disk and clock.
import server/scenarios { checkpoint, power_loss, send_sigterm, start, udp_connect_to, write_bytes }

with scenarios

fn with_server(scenario: fn()) {
  settings: List<Text> = [
    "--listen",
    "127.0.0.1:8090",
    "READER_TOKENS=ann:{token_of("ann")},bob:{token_of("bob")},cy:short",
    "OFFICE_TOKENS=office:{token_of("office")}",
  ]
  scenarios.run(main, settings: settings, scenario)
}

fn token_of(name: Str) -> Text { "{name}-0123456789abcdef" }

// Returns the reply, which is empty if there wasn't one.
fn send(client: Str, datagram: Str) -> Text {
  udp_connect_to(client, 8090)
  write_bytes(client, datagram, 5s).bytes().utf8_lossy().trim_end()
}

// Sends a request with the caller's own token, and returns the reply without its id.
fn ask(name: Str, id: Int, body: Str) -> Text {
  reply = send(name, "WM1 {id} {token_of(name)} {body}")
  expect reply == "" or reply.starts_with("{id} ")
  reply.trim_prefix("{id} ")
}

const install = "INSTALL elm-1 M1 2020-01-01 1200 365"

test "a request needs a listed token that's long enough, and the right role" {
  with_server(() => {
    expect ask("stranger", 1, install) == "ERROR denied"
    expect send("cy", "WM1 1 short {install}") == "1 ERROR denied"
    expect ask("ann", 1, install) == "ERROR office-only"
  })
}

test "a property survives a power failure" {
  with_server(() => {
    expect ask("office", 1, install) == "OK entry=1"
    power_loss()
    start([])
    expect ask("office", 2, install) == "ERROR property-exists"
  })
}

test "a datagram that isn't a request gets no reply" {
  with_server(() => {
    expect send("stranger", "1 ERROR bad-request") == ""
    expect send("stranger", "WM1 1 {"x ".repeat(max_request_size)}") == ""
  })
}

test "the server stops promptly when it's told to" {
  with_server(() => {
    since = checkpoint()
    send_sigterm()
    expect since.exit_codes() == [0] and checkpoint().at - since.at < 1000
  })
}
