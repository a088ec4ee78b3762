import server/mailbox
import server/scenarios { write_bytes }

fn serve_one_client() -> u8 {
  with owner.Owner = mailbox.new(),
      Latest = owner.Announcement {},
      budget.Seats = budget.SeatCount {} {
    _ = listener.serve(
      "127.0.0.1",
      scenarios.port,
      listener.Options { ..options, max_connections: 1 },
      _ => {},
      connection => handle_connection(edit connection),
      send_goodbye,
    )
  }

  0
}

test "a client that there's no room for is told that the server is busy" with scenarios {
  scenarios.run(serve_one_client, () => {
    expect write_bytes("first", "ADDUCTS\n", 1s).bytes().starts_with("OK")
    refused = write_bytes("second", "ADDUCTS\n", 10s)
    expect refused.bytes() == "ERR busy\n" and refused.is_closed()
  })
}
