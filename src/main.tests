// These tests run the real main on a simulated network and clock.
import server/scenarios { checkpoint, send_sigterm, udp_connect_to, write_bytes }

with scenarios

fn with_server(scenario: fn()) {
  scenarios.run(main, settings: ["--listen", "127.0.0.1:8090"], scenario)
}

// Returns an empty text if no reply comes.
fn ask(request: Str, phone: Str = "phone") -> Text {
  udp_connect_to(phone, 8090)
  write_bytes(phone, request, 100ms).bytes().utf8_lossy()
}

test "a request gets one reply" {
  with_server(() => {
    expect ask("xyz 1-3 m\r\n") == "Sorry: no such language here"
    expect ask("") == ""
  })
}

test "a request that's too long is dropped, and not read in part" {
  with_server(() => {
    expect ask("xyz 1-3 m".pad_end(513)) == ""
    expect ask("xyz 1-3 m".pad_end(512)) == "Sorry: no such language here"
  })
}

test "the server stops cleanly when it's told to" {
  with_server(() => {
    since = checkpoint()
    send_sigterm()
    expect since.exit_codes() == [0]
  })
}
