// What the scenes share. A scene is a test that runs the real main on a simulated network and
// clock.
import server/scenarios { write_bytes }
import ./main

// `options` are the server's, apart from `--listen`.
pub fn with_server(options: Str = "", scene: fn()) {
  arguments = "--listen 127.0.0.1:8090 {options}"
  scenarios.run(main.main, settings: arguments.words().list(), scene)
}

// Sends text on the named connection, which stays open, and returns what arrives within a second.
pub fn send(connection: Str, text: Str) -> Text {
  write_bytes(connection, text, 1s).bytes().utf8_lossy()
}

pub fn receive(connection: Str) -> Text { send(connection, "") }

pub fn is_closed(connection: Str) -> Bool { write_bytes(connection, "", 1s).is_closed() }

// Sends features, which have to make the revisions from `first` on, and returns the lines that a
// subscriber is sent as they arrive. They have to be the history's too.
pub fn revisions_for(first: Size, sent: [Str]) -> List<Text> {
  subscriber = "subscriber-from-{first}"
  expect send(subscriber, "SUBSCRIBE {first}\n") == "OK 0 revision={first - 1}\n"
  for at, feature in sent {
    expect send("station", "FEATURE {feature}\n") == "OK 0 revision={first + at}\n"
  }

  pushed = receive(subscriber)
  expect send("analyst", "HISTORY {first}\n").cut('\n').1 == pushed
  pushed.lines().map(line => copy line)
}

// The numbers of the revisions in some text.
pub fn revision_numbers(text: Str) -> List<Int> {
  text.lines().filter_map(line => (try line.strip_prefix("REVISION ")).cut(' ').0.to_int())
}

// Features that each stay in a group of their own.
pub fn separate_features(count: Size) -> Text {
  List.filled_by(count, at => "FEATURE f{at} {200 + at} 1 60 5\n").join("")
}

// Glucose, as three adducts.
pub const sodiated = "FEATURE na 203.052609 1 60 900\n"
pub const protonated = "FEATURE h 181.070664 1 61.5 100\n"
pub const ammoniated = "FEATURE nh4 198.097214 1 58 300\n"
