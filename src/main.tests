// These tests run the real main on a simulated network, disk and clock.
import server/scenarios { checkpoint, power_loss, send_sigterm, start, udp_connect_to, write_bytes }

with scenarios

fn with_server(scenario: fn()) {
  scenarios.run(main, settings: ["--listen", "127.0.0.1:8090"], scenario)
}

// Returns the reply, which is empty if there wasn't one.
fn send(client: Str, datagram: Str) -> Text {
  udp_connect_to(client, 8090)
  write_bytes(client, datagram, 5s).bytes().utf8_lossy().trim_end()
}

test "a property survives a power failure" {
  with_server(() => {
    expect send("office", "WM1 1 INSTALL elm-1 M1 2020-01-01 1000 365") == "1 OK"
    power_loss()
    start([])
    expect send("office", "WM1 2 INSTALL elm-1 M2 2020-01-01 1000 365") == "2 ERROR property-exists"
  })
}

test "a datagram that isn't a request gets no reply" {
  with_server(() => {
    expect send("stranger", "1 ERROR bad-request") == ""
    expect send("stranger", "WM1 1 {"x ".repeat(max_request_size)}") == ""
  })
}

test "the server stops promptly when it's told to" {
  with_server(() => {
    since = checkpoint()
    send_sigterm()
    expect since.exit_codes() == [0] and checkpoint().at - since.at < 1000
  })
}
