// The revisions that a subscriber is sent.
import server/scenarios
import ./scenes {
  ammoniated, protonated, receive, revision_numbers, send, separate_features, sodiated, with_server,
}

test "a subscriber gets the revisions that it asked for, and then each new one" with scenarios {
  with_server(() => {
    _ = send("station", "{sodiated}{protonated}")
    expect revision_numbers(send("late", "SUBSCRIBE 2\n")) == [2]
    expect send("live", "SUBSCRIBE 3\n") == "OK 0 revision=2\n"

    _ = send("station", "{ammoniated}{sodiated}")
    for subscriber in ["late", "live"] {
      expect receive(subscriber)
        == "REVISION 3 1\nION nh4 198.097214 1 58.000 300 [M+NH4]+ 180.063388 na\n"
    }
  })
}

test "a subscriber gets each revision without waiting for the next" with scenarios {
  with_server(() => {
    _ = send("subscriber", "SUBSCRIBE 1\n")
    for at, line in separate_features(30).lines() {
      _ = send("station", "{line}\n")
      expect revision_numbers(receive("subscriber")) == [at + 1]
    }
  })
}

test "a subscription can't begin in the future, or be started again" with scenarios {
  with_server(() => {
    expect send("analyst", "SUBSCRIBE 2\nSUBSCRIBE 1\n") == "ERR future-revision\nOK 0 revision=0\n"
    expect revision_numbers(send("analyst", sodiated)) == [1]
    expect send("analyst", "SUBSCRIBE 1\n") == "ERR subscribed\n"
  })
}

// The revisions are more than the 64 KB that the simulated socket holds, and more than a page.
test "a subscriber that stops reading holds up nobody, and misses nothing" with scenarios {
  with_server(() => {
    _ = send("slow", "SUBSCRIBE 1\n")
    expect send("station", separate_features(1500)).ends_with("OK 0 revision=1500\n")
    expect send("analyst", "HISTORY 1\n").starts_with("OK 2000 revision=1500 next=1001\n")
    expect send("analyst", "RANGE 0 2000\n").starts_with("OK 1000 revision=1500 next=1198.992724\n")

    all = List.filled_by(1500, at => at + 1)
    expect revision_numbers(receive("slow")) == all
    expect revision_numbers(send("late", "SUBSCRIBE 1\n")) == all
  })
}
