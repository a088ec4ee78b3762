// What each request gets from the server. subscribers.tests has SUBSCRIBE.
import tasks
import server/scenarios { write_bytes }
import ./pieces { piece_size }
import ./scenes { ammoniated, protonated, receive, send, sodiated, with_server }

// ## FEATURE

test "features from two stations are grouped, and an analyst can query the group" with scenarios {
  with_server(() => {
    expect send("one", sodiated) == "OK 0 revision=1\n"
    expect send("analyst", "GROUP na\n")
      == "OK 1 revision=1\nION na 203.052609 1 60.000 900 [M+H]+ 202.045333 na\n"

    expect send("two", protonated) == "OK 0 revision=2\n"
    expect send("analyst", "GROUP h\n").lines() == [
      "OK 2 revision=2",
      "ION na 203.052609 1 60.000 900 [M+Na]+ 180.063388 na",
      "ION h 181.070664 1 61.500 100 [M+H]+ 180.063388 na",
    ]
  })
}

test "a number may have a sign, and an m/z, a mass or a time an exponent" with scenarios {
  with_server(() => {
    expect send("station", "FEATURE e +1.81070664e2 +1 6e1 +900\n") == "OK 0 revision=1\n"
    expect send("analyst", "GROUP e\nRANGE 1.8e2 +181\n").lines() == [
      "OK 1 revision=1",
      "ION e 181.070664 1 60.000 900 [M+H]+ 180.063388 e",
      "OK 1 revision=1",
      "GROUP e 180.063388 60.000 1",
    ]
    for intensity in ["9e2", "900.0"] {
      expect send("station", "FEATURE x 200 1 60 {intensity}\n") == "ERR bad-intensity\n"
    }
  })
}

test "a refusal changes nothing, and the station can carry on" with scenarios {
  with_server(() => {
    lines = "{sodiated}FEATURE na 200 1 60 900\nFEATURE x 200 5 60 900\nGROUP x\n{protonated}"
    expect send("station", lines).lines() == [
      "OK 0 revision=1",
      "ERR name-taken",
      "ERR bad-charge",
      "ERR unknown-feature",
      "OK 0 revision=2",
    ]
  })
}

test "a name in Latin-1 is refused, and the features after it are kept" with scenarios {
  with_server(() => {
    lines = concat(["FEATURE 5", [u8(0xb5)], "M:1 200 1 60 5\n", sodiated])
    expect write_bytes("station", lines, 1s).bytes() == "ERR bad-name\nOK 0 revision=1\n"
  })
}

test "stations that send at once get a revision for each different feature" with scenarios {
  with_server(() => {
    lines = [sodiated, protonated, ammoniated, sodiated]
    replies = simulate(only: [], () => tasks.map_index(4, at => send("station-{at}", lines[at])))
    expect replies[..3].sorted() == List.filled_by(3, at => "OK 0 revision={at + 1}\n")
    expect replies[3] == replies[0]
    expect send("analyst", "GROUP h\n").starts_with("OK 3 revision=3\nION na ")
  })
}

// ## Queries

test "RANGE lists the groups by the masses that they have now, with both ends" with scenarios {
  with_server(() => {
    _ = send("station", "{sodiated}FEATURE x 191 1 5 1\n")
    expect send("analyst", "RANGE 0 1000\n")
      == "OK 2 revision=2\nGROUP x 189.992724 5.000 1\nGROUP na 202.045333 60.000 1\n"

    _ = send("station", protonated)
    expect send("analyst", "RANGE 180.063388 189.992724\n")
      == "OK 2 revision=3\nGROUP na 180.063388 60.000 2\nGROUP x 189.992724 5.000 1\n"
    expect send("analyst", "RANGE 180.063389 189.992723\nRANGE 200 1000\n")
      == "OK 0 revision=3\nOK 0 revision=3\n"
  })
}

test "HISTORY shows each revision as it was made" with scenarios {
  with_server(() => {
    expect send("analyst", "HISTORY 1\n") == "OK 0 revision=0\n"
    _ = send("station", "{sodiated}{protonated}{ammoniated}")
    expect send("analyst", "HISTORY 1 2\n").lines() == [
      "OK 5 revision=3",
      "REVISION 1 1",
      "ION na 203.052609 1 60.000 900 [M+H]+ 202.045333 na",
      "REVISION 2 2",
      "ION h 181.070664 1 61.500 100 [M+H]+ 180.063388 na",
      "ION na 203.052609 1 60.000 900 [M+Na]+ 180.063388 na",
    ]
    expect send("analyst", "HISTORY 3\n").starts_with("OK 2 revision=3\nREVISION 3 1\nION nh4 ")
    expect send("analyst", "HISTORY 4\nHISTORY 5\n") == "OK 0 revision=3\nERR future-revision\n"
  })
}

test "STATUS describes the batch, and a restart begins another" with scenarios {
  with_server(() => {
    _ = send("station", "{sodiated}{protonated}")
    first = send("analyst", "STATUS\n")
    (counts, batch) = first.cut_text(" batch=")
    expect counts == "OK 0 revision=2 groups=1 ppm=5 window=5.000"

    scenarios.start([])
    second = send("returning", "STATUS\n")
    (new_counts, new_batch) = second.cut_text(" batch=")
    expect new_counts == "OK 0 revision=0 groups=0 ppm=5 window=5.000"
    expect new_batch != batch
  })
}

test "ADDUCTS lists the table, in the order that settles ties" with scenarios {
  with_server(() => {
    expect send("analyst", "ADDUCTS\r\n").lines() == [
      "OK 11",
      "ADDUCT [M+H]+ 1 1.007276",
      "ADDUCT [M+Na]+ 1 22.989221",
      "ADDUCT [M+NH4]+ 1 18.033826",
      "ADDUCT [M+K]+ 1 38.963158",
      "ADDUCT [M+2H]2+ 2 2.014553",
      "ADDUCT [M+H+Na]2+ 2 23.996497",
      "ADDUCT [M+H+NH4]2+ 2 19.041102",
      "ADDUCT [M+3H]3+ 3 3.021829",
      "ADDUCT [M+2H+Na]3+ 3 25.003774",
      "ADDUCT [M+4H]4+ 4 4.029106",
      "ADDUCT [M+3H+Na]4+ 4 26.011050",
    ]
  })
}

// ## Long replies

// The features pair off from the strong end, so one more there gives each of them another partner.
test "a revision that's longer than a page is sent whole, in its place" with scenarios {
  with_server(() => {
    size = each(1000, 1001, 16 * piece_size, 16 * piece_size + 1, 2001)
    chain = List.filled_by(size - 1, at => "FEATURE f{at + 1} 200 1 {4 + 4 * at} {size - 1 - at}\n")
    _ = send("station", "{chain.join("")}FEATURE f0 200 1 0 {size}\nFEATURE x 300 1 0 0\n")

    ions = List.filled_by(size, at => {
      "ION f{at} 200.000000 1 {4 * at}.000 {size - at} [M+H]+ 198.992724 f{at - at % 2}\n"
    })

    long = "REVISION {size} {size}\n{ions.join("")}"
    next = "REVISION {size + 1} 1\nION x 300.000000 1 0.000 0 [M+H]+ 298.992724 x\n"
    expect send("subscriber", "SUBSCRIBE {size}\n") == "OK 0 revision={size + 1}\n{long}{next}"
    expect send("analyst", "HISTORY {size}\nHISTORY {size + 1}\n")
      == "OK {1 + size} revision={size + 1} next={size + 1}\n{long}OK 2 revision={size + 1}\n{next}"
  })
}

// The replies are more than the simulated socket holds, so most of their pieces are fetched after
// the last feature has regrouped everything.
test "a long reply is of the revision that it names, however slowly it's read" with scenarios {
  with_server(() => {
    (query, gap) = each(("GROUP {0.zero_pad(64)}\n", 0), ("RANGE 0 300\n", 6))
    lines = List.filled_by(1500, at => "FEATURE {at.zero_pad(64)} 203.052609 1 {at * gap} 5\n")
    _ = send("station", lines.join(""))
    expected = send("prompt", query)
    expect expected.starts_with("OK 1500 revision=1500\n") and expected.lines().size == 1501

    start = write_bytes("slow", query, 0s).bytes().utf8_lossy()
    _ = send("station", "FEATURE last 181.070664 1 {1499 * gap} 900\n")
    expect start.size < expected.size / 2 and start + receive("slow") == expected
    expect send("prompt", query).lines()[1..] != expected.lines()[1..]
  })
}

test "a group that changes between two pages may be in neither" with scenarios {
  with_server(() => {
    lines = List.filled_by(1000, at => "FEATURE f{at} 191 1 {6 * at} 5\n")
    expect send("station", "{lines.join("")}{sodiated}")
      == List.filled_by(1001, at => "OK 0 revision={at + 1}\n").join("")

    groups = List.filled_by(1000, at => "GROUP f{at} 189.992724 {6 * at}.000 1\n")
    expect send("analyst", "RANGE 0 300\n")
      == "OK 1000 revision=1001 next=202.045333\n{groups.join("")}"

    expect send("station", "FEATURE h 181.070664 1 60 100\n") == "OK 0 revision=1002\n"
    expect send("analyst", "RANGE 202.045333 300\n") == "OK 0 revision=1002\n"
    expect send("analyst", "RANGE 180 181\n")
      == "OK 1 revision=1002\nGROUP na 180.063388 60.000 2\n"
  })
}
