// These tests run the real main on a simulated network and clock.
import tasks
import server/scenarios { wait, write_bytes }
import ./scenes {
  ammoniated, is_closed, protonated, receive, revision_numbers, send, separate_features, sodiated,
  with_server,
}

test "features from two stations are grouped, and an analyst can query the group" with scenarios {
  with_server(() => {
    expect send("one", sodiated) == "OK 0 revision=1\n"
    expect send("analyst", "GROUP na\n")
      == "OK 1 revision=1\nION na 203.052609 1 60.000 900 [M+H]+ 202.045333 na\n"

    expect send("two", protonated) == "OK 0 revision=2\n"
    expect send("analyst", "GROUP h\n").lines() == [
      "OK 2 revision=2",
      "ION na 203.052609 1 60.000 900 [M+Na]+ 180.063388 na",
      "ION h 181.070664 1 61.500 100 [M+H]+ 180.063388 na",
    ]
  })
}

test "a refusal changes nothing, and the station can carry on" with scenarios {
  with_server(() => {
    lines = "{sodiated}FEATURE na 200 1 60 900\nFEATURE x 200 5 60 900\nGROUP x\n{protonated}"
    expect send("station", lines).lines() == [
      "OK 0 revision=1",
      "ERR name-taken",
      "ERR bad-charge",
      "ERR unknown-feature",
      "OK 0 revision=2",
    ]
  })
}

test "a name in Latin-1 is refused, and the features after it are kept" with scenarios {
  with_server(() => {
    lines = concat(["FEATURE 5", [u8(0xb5)], "M:1 200 1 60 5\n", sodiated])
    expect write_bytes("station", lines, 1s).bytes() == "ERR bad-name\nOK 0 revision=1\n"
  })
}

test "a line that's cut off isn't taken for a feature" with scenarios {
  with_server(() => {
    expect send("station", "FEATURE na 203.052609 1 60 9") == ""
    scenarios.close("station")
    expect send("station", sodiated) == "OK 0 revision=1\n"
  })
}

test "stations that send at once get a revision for each different feature" with scenarios {
  with_server(() => {
    lines = [sodiated, protonated, ammoniated, sodiated]
    replies = simulate(only: [], () => tasks.map_index(4, at => send("station-{at}", lines[at])))
    expect replies[..3].sorted() == List.filled_by(3, at => "OK 0 revision={at + 1}\n")
    expect replies[3] == replies[0]
    expect send("analyst", "GROUP h\n").starts_with("OK 3 revision=3\nION na ")
  })
}

test "RANGE lists the groups by the masses that they have now, with both ends" with scenarios {
  with_server(() => {
    _ = send("station", "{sodiated}FEATURE x 191 1 5 1\n")
    expect send("analyst", "RANGE 0 1000\n")
      == "OK 2 revision=2\nGROUP x 189.992724 5.000 1\nGROUP na 202.045333 60.000 1\n"

    _ = send("station", protonated)
    expect send("analyst", "RANGE 180.063388 189.992724\n")
      == "OK 2 revision=3\nGROUP na 180.063388 60.000 2\nGROUP x 189.992724 5.000 1\n"
    expect send("analyst", "RANGE 180.063389 189.992723\nRANGE 200 1000\n")
      == "OK 0 revision=3\nOK 0 revision=3\n"
  })
}

test "HISTORY shows each revision as it was made" with scenarios {
  with_server(() => {
    expect send("analyst", "HISTORY 1\n") == "OK 0 revision=0\n"
    _ = send("station", "{sodiated}{protonated}{ammoniated}")
    expect send("analyst", "HISTORY 1 2\n").lines() == [
      "OK 5 revision=3",
      "REVISION 1 1",
      "ION na 203.052609 1 60.000 900 [M+H]+ 202.045333 na",
      "REVISION 2 2",
      "ION h 181.070664 1 61.500 100 [M+H]+ 180.063388 na",
      "ION na 203.052609 1 60.000 900 [M+Na]+ 180.063388 na",
    ]
    expect send("analyst", "HISTORY 3\n").starts_with("OK 2 revision=3\nREVISION 3 1\nION nh4 ")
    expect send("analyst", "HISTORY 4\nHISTORY 5\n") == "OK 0 revision=3\nERR future-revision\n"
  })
}

test "a subscriber gets the revisions that it asked for, and then each new one" with scenarios {
  with_server(() => {
    _ = send("station", "{sodiated}{protonated}")
    expect revision_numbers(send("late", "SUBSCRIBE 2\n")) == [2]
    expect send("live", "SUBSCRIBE 3\n") == "OK 0 revision=2\n"

    _ = send("station", "{ammoniated}{sodiated}")
    for subscriber in ["late", "live"] {
      expect receive(subscriber)
        == "REVISION 3 1\nION nh4 198.097214 1 58.000 300 [M+NH4]+ 180.063388 na\n"
    }
  })
}

test "a subscriber gets each revision without waiting for the next" with scenarios {
  with_server(() => {
    _ = send("subscriber", "SUBSCRIBE 1\n")
    for at, line in separate_features(30).lines() {
      _ = send("station", "{line}\n")
      expect revision_numbers(receive("subscriber")) == [at + 1]
    }
  })
}

test "a subscription can't begin in the future, or be started again" with scenarios {
  with_server(() => {
    expect send("analyst", "SUBSCRIBE 2\nSUBSCRIBE 1\n") == "ERR future-revision\nOK 0 revision=0\n"
    expect revision_numbers(send("analyst", sodiated)) == [1]
    expect send("analyst", "SUBSCRIBE 1\n") == "ERR subscribed\n"
  })
}

test "a subscriber may be silent for longer than a station" with scenarios {
  with_server(() => {
    _ = send("subscriber", "SUBSCRIBE 1\n")
    _ = send("station", sodiated)
    wait(2h, jumps: 4)
    expect is_closed("station")
    _ = send("another", protonated)
    expect revision_numbers(receive("subscriber")) == [1, 2]
  })
}

// The revisions are more than the 64 KB that the simulated socket holds, and more than a page.
test "a subscriber that stops reading holds up nobody, and misses nothing" with scenarios {
  with_server(() => {
    _ = send("slow", "SUBSCRIBE 1\n")
    expect send("station", separate_features(1500)).ends_with("OK 0 revision=1500\n")
    expect send("analyst", "HISTORY 1\n").starts_with("OK 2000 revision=1500 next=1001\n")
    expect send("analyst", "RANGE 0 2000\n").starts_with("OK 1000 revision=1500 next=1198.992724\n")

    all = List.filled_by(1500, at => at + 1)
    expect revision_numbers(receive("slow")) == all
    expect revision_numbers(send("late", "SUBSCRIBE 1\n")) == all
  })
}

// The features pair off from the strong end, so one more there gives each of them another partner.
test "a revision that's longer than a page is sent whole, in its place" with scenarios {
  with_server(() => {
    size = each(1000, 1001, 16 * owner.piece_size, 16 * owner.piece_size + 1, 2001)
    chain = List.filled_by(size - 1, at => "FEATURE f{at + 1} 200 1 {4 + 4 * at} {size - 1 - at}\n")
    _ = send("station", "{chain.join("")}FEATURE f0 200 1 0 {size}\nFEATURE x 300 1 0 0\n")

    ions = List.filled_by(size, at => {
      "ION f{at} 200.000000 1 {4 * at}.000 {size - at} [M+H]+ 198.992724 f{at - at % 2}\n"
    })

    long = "REVISION {size} {size}\n{ions.join("")}"
    next = "REVISION {size + 1} 1\nION x 300.000000 1 0.000 0 [M+H]+ 298.992724 x\n"
    expect send("subscriber", "SUBSCRIBE {size}\n") == "OK 0 revision={size + 1}\n{long}{next}"
    expect send("analyst", "HISTORY {size}\nHISTORY {size + 1}\n")
      == "OK {1 + size} revision={size + 1} next={size + 1}\n{long}OK 2 revision={size + 1}\n{next}"
  })
}

// The replies are more than the simulated socket holds, so most of their pieces are fetched after
// the last feature has regrouped everything.
test "a long reply is of the revision that it names, however slowly it's read" with scenarios {
  with_server(() => {
    (query, gap) = each(("GROUP {0.zero_pad(64)}\n", 0), ("RANGE 0 300\n", 6))
    lines = List.filled_by(1500, at => "FEATURE {at.zero_pad(64)} 203.052609 1 {at * gap} 5\n")
    _ = send("station", lines.join(""))
    expected = send("prompt", query)
    expect expected.starts_with("OK 1500 revision=1500\n") and expected.lines().size == 1501

    start = write_bytes("slow", query, 0s).bytes().utf8_lossy()
    _ = send("station", "FEATURE last 181.070664 1 {1499 * gap} 900\n")
    expect start.size < expected.size / 2 and start + receive("slow") == expected
    expect send("prompt", query).lines()[1..] != expected.lines()[1..]
  })
}

test "the tolerance and the window are options" with scenarios {
  with_server("--ppm 10 --window 1.5s", () => {
    _ = send("station", "{sodiated}FEATURE h 181.072464 1 61.5 100\n{ammoniated}")
    members = send("analyst", "GROUP na\n").lines()[1..].map(line => copy line.words().list()[1])
    expect members == ["na", "h"]
  })
}

test "a tolerance or a window beyond its limits is refused" with scenarios {
  with_server(() => {
    option = each("--ppm 1001", "--ppm=-1", "--ppm 2.5", "--window 3600001ms", "--window 1500us")
    expect scenarios.run_command("--listen 127.0.0.1:8091 {option}").exit_code == 2
  })
}

test "the widest tolerance and window are accepted" with scenarios {
  with_server("--ppm 1000 --window 1h", () => {
    expect send("analyst", "STATUS\n").contains(" ppm=1000 window=3600.000 ")
  })
}

test "a server whose port is taken exits with 1" with scenarios {
  with_server(() => {
    expect scenarios.run_command("--listen 127.0.0.1:8090").exit_code == 1
  })
}

test "STATUS describes the batch, and a restart begins another" with scenarios {
  with_server(() => {
    _ = send("station", "{sodiated}{protonated}")
    first = send("analyst", "STATUS\n")
    (counts, batch) = first.cut_text(" batch=")
    expect counts == "OK 0 revision=2 groups=1 ppm=5 window=5.000"

    scenarios.start([])
    second = send("returning", "STATUS\n")
    (new_counts, new_batch) = second.cut_text(" batch=")
    expect new_counts == "OK 0 revision=0 groups=0 ppm=5 window=5.000"
    expect new_batch != batch
  })
}

test "ADDUCTS lists the table, in the order that settles ties" with scenarios {
  with_server(() => {
    expect send("analyst", "ADDUCTS\r\n").lines() == [
      "OK 11",
      "ADDUCT [M+H]+ 1 1.007276",
      "ADDUCT [M+Na]+ 1 22.989221",
      "ADDUCT [M+NH4]+ 1 18.033826",
      "ADDUCT [M+K]+ 1 38.963158",
      "ADDUCT [M+2H]2+ 2 2.014553",
      "ADDUCT [M+H+Na]2+ 2 23.996497",
      "ADDUCT [M+H+NH4]2+ 2 19.041102",
      "ADDUCT [M+3H]3+ 3 3.021829",
      "ADDUCT [M+2H+Na]3+ 3 25.003774",
      "ADDUCT [M+4H]4+ 4 4.029106",
      "ADDUCT [M+3H+Na]4+ 4 26.011050",
    ]
  })
}

test "a line that isn't a command closes the connection" with scenarios {
  with_server(() => {
    unknown = write_bytes("a", "HELLO\nADDUCTS\n", 1s)
    expect unknown.bytes() == "ERR unknown-command\n" and unknown.is_closed()

    long = write_bytes("b", "{"x".repeat(257)}\nADDUCTS\n", 1s)
    expect long.bytes() == "ERR too-long\n" and long.is_closed()
  })
}

test "a line may have 256 bytes and no more, from a station or a subscriber" with scenarios {
  with_server(() => {
    if each(false, true) { _ = send("client", "SUBSCRIBE 1\n") }
    longest = sodiated.trim().pad_end(256)
    expect send("client", "{longest}\n").starts_with("OK 0 revision=1\n")
    expect send("client", "{longest}\r\n") == "OK 0 revision=1\n"

    refused = write_bytes("client", "{longest} \n", 1s)
    expect refused.bytes() == "ERR too-long\n" and refused.is_closed()
  })
}

test "the limit on a line is the same wherever the line is split" with scenarios {
  with_server(() => {
    if each(false, true) { _ = send("client", "SUBSCRIBE 1\n") }
    cut = each(1, 255, 256, 257)
    longest = "{"STATUS".pad_end(256)}\r\n"
    expect send("client", longest[..cut]) == ""
    expect send("client", longest[cut..]).starts_with("OK 0 revision=0 ")

    too_long = "STATUS".pad_end(257)
    if cut < 257 { expect send("client", too_long[..cut]) == "" }
    refused = write_bytes("client", too_long[cut % 257..], 1s)
    expect refused.bytes() == "ERR too-long\n" and refused.is_closed()
  })
}

// It's still being sent revisions when its minute runs out, but the rest of its line is there.
test "a subscriber's line isn't late for having waited behind its revisions" with scenarios {
  with_server(() => {
    _ = send("subscriber", "SUBSCRIBE 1\nSTA")
    wait(50s)
    _ = send("station", separate_features(1500))
    start = write_bytes("subscriber", "TUS\n", 0s).bytes().utf8_lossy()
    wait(20s)
    expect (start + receive("subscriber")).contains(" groups=")
  })
}

test "a station may be silent for an hour between lines" with scenarios {
  with_server(() => {
    _ = send("station", sodiated)
    wait(59m, jumps: 4)
    expect send("station", protonated) == "OK 0 revision=2\n"
    wait(61m, jumps: 4)
    expect is_closed("station")
  })
}

test "a station or a subscriber may be silent for a minute in the middle of a line" with scenarios {
  with_server(() => {
    if each(false, true) { _ = send("client", "SUBSCRIBE 1\n") }
    _ = send("client", sodiated[..10])
    wait(55s)
    expect send("client", sodiated[10..]).starts_with("OK 0 revision=1\n")

    _ = send("client", protonated.trim())
    wait(65s)
    expect is_closed("client")
    expect send("analyst", "GROUP h\n") == "ERR unknown-feature\n"
  })
}

test "the revisions that a subscriber is sent don't extend its minute for a line" with scenarios {
  with_server(() => {
    _ = send("subscriber", "SUBSCRIBE 1\nSTA")
    for line in [sodiated, protonated, ammoniated] {
      wait(25s)
      _ = send("station", line)
    }

    expect is_closed("subscriber")
  })
}

test "a client may go a minute without reading what it's sent" with scenarios {
  with_server(() => {
    for client in ["slow", "stalled"] { _ = send(client, "SUBSCRIBE 1\n") }
    _ = send("station", separate_features(1500))
    wait(50s)
    expect revision_numbers(receive("slow")).size == 1500
    wait(20s)
    expect is_closed("stalled")
  })
}

// ## Carbon-13 peaks

// Sends features, which have to make the revisions from `first` on, and returns the lines that the
// connection "subscriber" is sent. They have to be the history's too.
fn revisions_for(first: Size, sent: [Str]) -> List<Text> {
  for at, feature in sent {
    expect send("station", "FEATURE {feature}\n") == "OK 0 revision={first + at}\n"
  }

  pushed = receive("subscriber")
  expect send("analyst", "HISTORY {first}\n").cut('\n').1 == pushed
  pushed.lines().map(line => copy line)
}

const glucose: List<Str> = ["h0 181.070664 1 60 10000", "h1 182.074019 1 60.2 700"]

test "heavy peaks are grouped as their parents come and go" with scenarios {
  with_server("--isotopes 2", () => {
    expect send("subscriber", "SUBSCRIBE 1\n") == "OK 0 revision=0\n"
    expect revisions_for(1, glucose) == [
      "REVISION 1 1",
      "ION h0 181.070664 1 60.000 10000 [M+H]+ 180.063388 h0",
      "REVISION 2 1",
      "ION h1 182.074019 1 60.200 700 [M+H]+/13C1 180.063388 h0",
    ]

    // A late parent.
    expect revisions_for(3, [
      "n2 205.059319 1 61 40",
      "n0 203.052609 1 61 4000",
      "n1 204.055964 1 61 260",
    ])
      == [
        "REVISION 3 1",
        "ION n2 205.059319 1 61.000 40 [M+H]+ 204.052043 n2",
        "REVISION 4 1",
        "ION n0 203.052609 1 61.000 4000 [M+Na]+ 180.063388 h0",
        "REVISION 5 2",
        "ION n1 204.055964 1 61.000 260 [M+Na]+/13C1 180.063388 h0",
        "ION n2 205.059319 1 61.000 40 [M+Na]+/13C2 180.063388 h0",
      ]

    // Beyond the highest step.
    _ = revisions_for(6, ["n3 206.062674 1 61 5"])
    expect send("analyst", "RANGE 180 210\n").lines()
      == ["OK 2 revision=6", "GROUP h0 180.063388 60.000 5", "GROUP n3 205.055398 61.000 1"]

    // The edge of the intensity rule.
    expect revisions_for(7, ["e1 182.074019 1 59 3601", "e2 182.074019 1 59 3602"]) == [
      "REVISION 7 1",
      "ION e1 182.074019 1 59.000 3601 [M+H]+/13C1 180.063388 h0",
      "REVISION 8 1",
      "ION e2 182.074019 1 59.000 3602 [M+H]+ 181.066743 e2",
    ]

    // A heavy apex, and a tie.
    _ = revisions_for(9, [
      "p1 1201.508954 2 120 900",
      "p2 1202.010631 2 120 600",
      "p3 1202.512309 2 120 300",
    ])
    expect send("analyst", "GROUP p3\n").lines() == [
      "OK 3 revision=11",
      "ION p1 1201.508954 2 120.000 900 [M+2H]2+ 2401.003355 p1",
      "ION p2 1202.010631 2 120.000 600 [M+2H]2+/13C1 2401.003354 p1",
      "ION p3 1202.512309 2 120.000 300 [M+2H]2+/13C2 2401.003355 p1",
    ]
    expect revisions_for(12, ["p0 1201.007276 2 120 700"]) == [
      "REVISION 12 4",
      "ION p0 1201.007276 2 120.000 700 [M+2H]2+ 2399.999999 p1",
      "ION p1 1201.508954 2 120.000 900 [M+2H]2+/13C1 2400.000000 p1",
      "ION p2 1202.010631 2 120.000 600 [M+2H]2+/13C2 2399.999999 p1",
      "ION p3 1202.512309 2 120.000 300 [M+2H]2+ 2403.010065 p3",
    ]
    expect send("analyst", "GROUP p0\n").lines()[1..].map(line => copy line.words().list()[1])
      == ["p1", "p2", "p0"]
    expect send("analyst", "RANGE 2399 2402\n")
      == "OK 1 revision=12\nGROUP p1 2400.000000 120.000 3\n"

    // A parent is taken away.
    _ = revisions_for(13, [
      "x 301.007276 1 200 1000",
      "y0 322.989221 1 204 500",
      "y1 323.992576 1 201 80",
    ])
    expect send("analyst", "GROUP y1\n").lines() == [
      "OK 3 revision=15",
      "ION x 301.007276 1 200.000 1000 [M+H]+ 300.000000 x",
      "ION y0 322.989221 1 204.000 500 [M+Na]+ 300.000000 x",
      "ION y1 323.992576 1 201.000 80 [M+Na]+/13C1 300.000000 x",
    ]
    expect revisions_for(16, ["z 301.007276 1 208 2000"]) == [
      "REVISION 16 3",
      "ION z 301.007276 1 208.000 2000 [M+H]+ 300.000000 z",
      "ION y0 322.989221 1 204.000 500 [M+Na]+ 300.000000 z",
      "ION y1 323.992576 1 201.000 80 [M+H]+ 322.985300 y1",
    ]

    status = send("analyst", "STATUS\n")
    (counts, batch) = status.cut_text(" batch=")
    expect counts == "OK 0 revision=16 groups=8 ppm=5 window=5.000"
    expect batch?.cut(' ').1 == "isotopes=2\n"
  })
}

test "heavy peaks aren't looked for unless --isotopes is above 0" with scenarios {
  with_server(each("", "--isotopes 0"), () => {
    _ = send("subscriber", "SUBSCRIBE 1\n")
    expect revisions_for(1, glucose).last() == "ION h1 182.074019 1 60.200 700 [M+H]+ 181.066743 h1"
    expect not send("analyst", "STATUS\n").contains("isotopes")
  })
}

test "--isotopes may be a whole number up to 5, and nothing else" with scenarios {
  with_server("--isotopes 5", () => {
    expect send("analyst", "STATUS\n").ends_with(" isotopes=5\n")
    value = each("6", "-1", "x", "1.5", "256")
    expect scenarios.run_command("--listen 127.0.0.1:8091 --isotopes {value}").exit_code == 2
  })
}

// ## Stated adducts

fn check_stated_groups() {
  // A lone sodium ion, and a stronger feature that still becomes the apex.
  expect revisions_for(1, ["a 203.052609 1 60 900 [M+Na]+", "b 181.070664 1 61 10000"]) == [
    "REVISION 1 1",
    "ION a 203.052609 1 60.000 900 [M+Na]+ 180.063388 a",
    "REVISION 2 2",
    "ION b 181.070664 1 61.000 10000 [M+H]+ 180.063388 b",
    "ION a 203.052609 1 60.000 900 [M+Na]+ 180.063388 b",
  ]

  // With nothing stated, c would be d's sodium ion.
  rows: List<Str> = [
    "c 322.989221 1 200 500 [M+H]+",
    "d 301.007276 1 200 1000",
    "e 338.963158 1 201 100 [M+K]+",
  ]
  expect revisions_for(3, rows) == [
    "REVISION 3 1",
    "ION c 322.989221 1 200.000 500 [M+H]+ 321.981945 c",
    "REVISION 4 1",
    "ION d 301.007276 1 200.000 1000 [M+H]+ 300.000000 d",
    "REVISION 5 1",
    "ION e 338.963158 1 201.000 100 [M+K]+ 300.000000 d",
  ]

  // The last two differ only in what they state.
  steps: List<Str> = [
    "f 204.055964 1 60 50000 [M+Na]+",
    "g 182.074019 1 60 700 [M+H]+/13C1",
    "h 182.074019 1 60 700",
  ]
  expect revisions_for(6, steps) == [
    "REVISION 6 1",
    "ION f 204.055964 1 60.000 50000 [M+Na]+ 181.066743 f",
    "REVISION 7 1",
    "ION g 182.074019 1 60.000 700 [M+H]+/13C1 180.063388 b",
    "REVISION 8 1",
    "ION h 182.074019 1 60.000 700 [M+H]+ 181.066743 f",
  ]

  // With nothing stated, p1 would be p0's heavy peak.
  expect revisions_for(9, ["p0 1201.007276 2 120 700", "p1 1201.508954 2 120 900 [M+2H]2+"]) == [
    "REVISION 9 1",
    "ION p0 1201.007276 2 120.000 700 [M+2H]2+ 2399.999999 p0",
    "REVISION 10 1",
    "ION p1 1201.508954 2 120.000 900 [M+2H]2+ 2401.003355 p1",
  ]
}

fn check_stated_refusals() {
  replies = [
    ("a 203.052609 1 60 900 [M+Na]+", "OK 0 revision=1"),
    ("a 203.052609 1 60 900", "ERR name-taken"),
    ("a 203.052609 1 60 900 [M+K]+", "ERR name-taken"),
    ("a 203.052609 1 60 900 [M+Na]+/13C1", "ERR name-taken"),
    ("d 301.007276 1 200 1000 [M+H]+", "ERR name-taken"),
    ("x 200 5 60 5 sodium", "ERR bad-charge"),
    ("x 200 1 60 5 [M+H]+ 1", "ERR field-count"),
    ("x 200 1 60 5 [M+Li]+", "ERR bad-adduct"),
    ("x 200 1 60 5 [m+h]+", "ERR bad-adduct"),
    ("x 200 1 60 5 [M+H]+/13C0", "ERR bad-adduct"),
    ("x 200 1 60 5 [M+H]+/13C01", "ERR bad-adduct"),
    ("x 200 1 60 5 [M+H]+/13C3", "ERR bad-adduct"),
    ("x 200 1 60 5 [M+2H]2+", "ERR bad-adduct"),
    ("x 22.989221 1 60 5 [M+Na]+", "ERR bad-adduct"),
    ("a 203.052609 1 60 900 [M+Na]+/13C3", "ERR bad-adduct"),
  ]
  for (feature, reply) in replies { expect send("station", "FEATURE {feature}\n") == "{reply}\n" }
}

test "a feature is read as its station states, or else refused" with scenarios {
  with_server("--isotopes 2", () => {
    expect send("subscriber", "SUBSCRIBE 1\n") == "OK 0 revision=0\n"
    check_stated_groups()
    check_stated_refusals()

    // The lightest sodium ion.
    _ = revisions_for(11, ["x 22.989222 1 60 5 [M+Na]+"])
    expect send("analyst", "RANGE 0 350\n").lines() == [
      "OK 5 revision=11",
      "GROUP x 0.000001 60.000 1",
      "GROUP b 180.063388 61.000 3",
      "GROUP f 181.066743 60.000 2",
      "GROUP d 300.000000 200.000 2",
      "GROUP c 321.981945 200.000 1",
    ]
  })
}

test "a stated heavy peak has its step before its lighter peaks come" with scenarios {
  with_server("--isotopes 2", () => {
    _ = send("subscriber", "SUBSCRIBE 1\n")
    heavy = "n2 205.059319 1 60 4 [M+Na]+/13C2"
    expect revisions_for(1, [heavy, "n0 203.052609 1 60 900", "n1 204.055964 1 60 60"]) == [
      "REVISION 1 1",
      "ION n2 205.059319 1 60.000 4 [M+Na]+/13C2 180.063388 n2",
      "REVISION 2 2",
      "ION n0 203.052609 1 60.000 900 [M+Na]+ 180.063388 n0",
      "ION n2 205.059319 1 60.000 4 [M+Na]+/13C2 180.063388 n0",
      "REVISION 3 1",
      "ION n1 204.055964 1 60.000 60 [M+Na]+/13C1 180.063388 n0",
    ]
    expect send("station", "FEATURE {heavy}\n") == "OK 0 revision=1\n"
  })
}

fn check_peaks_without_a_parent() {
  // The last states nothing, so it still needs a parent.
  alone: List<Str> = [
    "g 182.074019 1 60 700 [M+H]+/13C1",
    "u 204.055964 1 60 100 [M+Na]+",
    "g2 182.074019 1 60 650 [M+H]+/13C1",
    "v 182.074019 1 60 600",
  ]
  expect revisions_for(1, alone) == [
    "REVISION 1 1",
    "ION g 182.074019 1 60.000 700 [M+H]+/13C1 180.063388 g",
    "REVISION 2 1",
    "ION u 204.055964 1 60.000 100 [M+Na]+ 181.066743 u",
    "REVISION 3 1",
    "ION g2 182.074019 1 60.000 650 [M+H]+/13C1 180.063388 g",
    "REVISION 4 2",
    "ION v 182.074019 1 60.000 600 [M+H]+ 181.066743 v",
    "ION u 204.055964 1 60.000 100 [M+Na]+ 181.066743 v",
  ]

  // It can be a parent.
  expect revisions_for(5, ["p1 1201.508954 2 120 900 [M+2H]2+/13C1", "p2 1202.010631 2 120 700"])
    == [
      "REVISION 5 1",
      "ION p1 1201.508954 2 120.000 900 [M+2H]2+/13C1 2400.000000 p1",
      "REVISION 6 1",
      "ION p2 1202.010631 2 120.000 700 [M+2H]2+/13C2 2399.999999 p1",
    ]

  // It joins over a missing step, and above the intensity rule.
  joining: List<Str> = [
    "q0 181.070664 1 300 1000",
    "q2 183.077374 1 300 900 [M+H]+/13C2",
    "q1 182.074019 1 300 400 [M+H]+/13C1",
  ]
  expect revisions_for(7, joining) == [
    "REVISION 7 1",
    "ION q0 181.070664 1 300.000 1000 [M+H]+ 180.063388 q0",
    "REVISION 8 1",
    "ION q2 183.077374 1 300.000 900 [M+H]+/13C2 180.063388 q0",
    "REVISION 9 1",
    "ION q1 182.074019 1 300.000 400 [M+H]+/13C1 180.063388 q0",
  ]
}

fn check_stated_tie() {
  sent: List<Str> = [
    "b 203.052609 1 400 1000",
    "a 203.052609 1 400 900 [M+Na]+",
    "k 241.008491 1 400 100",
  ]
  expect revisions_for(10, sent) == [
    "REVISION 10 1",
    "ION b 203.052609 1 400.000 1000 [M+H]+ 202.045333 b",
    "REVISION 11 2",
    "ION a 203.052609 1 400.000 900 [M+Na]+ 180.063388 b",
    "ION b 203.052609 1 400.000 1000 [M+Na]+ 180.063388 b",
    "REVISION 12 3",
    "ION k 241.008491 1 400.000 100 [M+K]+ 202.045333 b",
    "ION b 203.052609 1 400.000 1000 [M+H]+ 202.045333 b",
    "ION a 203.052609 1 400.000 900 [M+Na]+ 180.063388 a",
  ]
}

test "a station's word stands in for a parent, and breaks a tie, but more pairs still win"
    with scenarios {
  with_server("--isotopes 2", () => {
    _ = send("subscriber", "SUBSCRIBE 1\n")
    check_peaks_without_a_parent()
    check_stated_tie()
  })
}
