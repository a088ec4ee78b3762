// What ends a connection, apart from a shutdown.
import server/scenarios { wait, write_bytes }
import ./scenes {
  ammoniated, is_closed, protonated, receive, revision_numbers, send, separate_features, sodiated,
  with_server,
}

// ## Bad lines

test "a line that's cut off isn't taken for a feature" with scenarios {
  with_server(() => {
    expect send("station", "FEATURE na 203.052609 1 60 9") == ""
    scenarios.close("station")
    expect send("station", sodiated) == "OK 0 revision=1\n"
  })
}

test "a line that isn't a command closes the connection" with scenarios {
  with_server(() => {
    unknown = write_bytes("a", "HELLO\nADDUCTS\n", 1s)
    expect unknown.bytes() == "ERR unknown-command\n" and unknown.is_closed()

    long = write_bytes("b", "{"x".repeat(257)}\nADDUCTS\n", 1s)
    expect long.bytes() == "ERR too-long\n" and long.is_closed()
  })
}

test "a line may have 256 bytes and no more, from a station or a subscriber" with scenarios {
  with_server(() => {
    if each(false, true) { _ = send("client", "SUBSCRIBE 1\n") }
    longest = sodiated.trim().pad_end(256)
    expect send("client", "{longest}\n").starts_with("OK 0 revision=1\n")
    expect send("client", "{longest}\r\n") == "OK 0 revision=1\n"

    refused = write_bytes("client", "{longest} \n", 1s)
    expect refused.bytes() == "ERR too-long\n" and refused.is_closed()
  })
}

test "the limit on a line is the same wherever the line is split" with scenarios {
  with_server(() => {
    if each(false, true) { _ = send("client", "SUBSCRIBE 1\n") }
    cut = each(1, 255, 256, 257)
    longest = "{"STATUS".pad_end(256)}\r\n"
    expect send("client", longest[..cut]) == ""
    expect send("client", longest[cut..]).starts_with("OK 0 revision=0 ")

    too_long = "STATUS".pad_end(257)
    if cut < 257 { expect send("client", too_long[..cut]) == "" }
    refused = write_bytes("client", too_long[cut % 257..], 1s)
    expect refused.bytes() == "ERR too-long\n" and refused.is_closed()
  })
}

// ## Timeouts

test "a station may be silent for an hour between lines" with scenarios {
  with_server(() => {
    _ = send("station", sodiated)
    wait(59m, jumps: 4)
    expect send("station", protonated) == "OK 0 revision=2\n"
    wait(61m, jumps: 4)
    expect is_closed("station")
  })
}

test "a subscriber may be silent for longer than a station" with scenarios {
  with_server(() => {
    _ = send("subscriber", "SUBSCRIBE 1\n")
    _ = send("station", sodiated)
    wait(2h, jumps: 4)
    expect is_closed("station")
    _ = send("another", protonated)
    expect revision_numbers(receive("subscriber")) == [1, 2]
  })
}

test "a station or a subscriber may be silent for a minute in the middle of a line" with scenarios {
  with_server(() => {
    if each(false, true) { _ = send("client", "SUBSCRIBE 1\n") }
    _ = send("client", sodiated[..10])
    wait(55s)
    expect send("client", sodiated[10..]).starts_with("OK 0 revision=1\n")

    _ = send("client", protonated.trim())
    wait(65s)
    expect is_closed("client")
    expect send("analyst", "GROUP h\n") == "ERR unknown-feature\n"
  })
}

test "the minute in the middle of a line counts from its latest byte" with scenarios {
  with_server(() => {
    if each(false, true) { _ = send("client", "SUBSCRIBE 1\n") }
    for letters in ["ST", "AT", "US"] {
      expect send("client", letters) == ""
      wait(25s)
    }

    expect send("client", "\n").starts_with("OK 0 revision=0 groups=0 ")
  })
}

test "the revisions that a subscriber is sent don't extend its minute for a line" with scenarios {
  with_server(() => {
    _ = send("subscriber", "SUBSCRIBE 1\nSTA")
    for line in [sodiated, protonated, ammoniated] {
      wait(25s)
      _ = send("station", line)
    }

    expect is_closed("subscriber")
  })
}

// It's still being sent revisions when its minute runs out, but the rest of its line is there.
test "a subscriber's line isn't late for having waited behind its revisions" with scenarios {
  with_server(() => {
    _ = send("subscriber", "SUBSCRIBE 1\nSTA")
    wait(50s)
    _ = send("station", separate_features(1500))
    start = write_bytes("subscriber", "TUS\n", 0s).bytes().utf8_lossy()
    wait(20s)
    expect (start + receive("subscriber")).contains(" groups=")
  })
}

test "a client may go a minute without reading what it's sent" with scenarios {
  with_server(() => {
    for client in ["slow", "stalled"] { _ = send(client, "SUBSCRIBE 1\n") }
    _ = send("station", separate_features(1500))
    wait(50s)
    expect revision_numbers(receive("slow")).size == 1500
    wait(20s)
    expect is_closed("stalled")
  })
}
