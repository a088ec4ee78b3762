// These tests run the real main on a simulated network and clock.
import server/scenarios { checkpoint, send_sigterm, write_bytes }

fn with_server(scenario: fn()) {
  scenarios.run(main, settings: ["--listen", "127.0.0.1:8090"], scenario)
}

// Sends text on the named connection, which stays open, and returns what arrives within a second.
fn send(connection: Str, text: Str) -> Text {
  write_bytes(connection, text, 1s).bytes().utf8_lossy()
}

test "ADDUCTS lists the table" with scenarios {
  with_server(() => {
    lines = send("analyst", "ADDUCTS\r\n").lines()
    expect lines.size == 12
    expect lines[..3] == ["OK 11", "ADDUCT [M+H]+ 1 1.007276", "ADDUCT [M+Na]+ 1 22.989221"]
  })
}

test "a line that isn't a command closes the connection" with scenarios {
  with_server(() => {
    unknown = write_bytes("a", "HELLO\nADDUCTS\n", 1s)
    expect unknown.bytes() == "ERR unknown-command\n" and unknown.is_closed()

    long = write_bytes("b", "{"x".repeat(257)}\nADDUCTS\n", 1s)
    expect long.bytes() == "ERR too-long\n" and long.is_closed()
  })
}

test "a shutdown doesn't wait for an idle client" with scenarios {
  with_server(() => {
    expect send("analyst", "ADDUCTS\n").starts_with("OK")
    since = checkpoint()
    send_sigterm()
    expect since.exit_codes() == [0]
    expect checkpoint().at - since.at < 1000
  })
}
