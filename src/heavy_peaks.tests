// How the server groups carbon-13 peaks, as its clients see it.
import server/scenarios
import ./scenes { revisions_for, send, with_server }

const glucose: List<Str> = ["h0 181.070664 1 60 10000", "h1 182.074019 1 60.2 700"]

test "heavy peaks are grouped as their parents come and go" with scenarios {
  with_server("--isotopes 2", () => {
    expect revisions_for(1, glucose) == [
      "REVISION 1 1",
      "ION h0 181.070664 1 60.000 10000 [M+H]+ 180.063388 h0",
      "REVISION 2 1",
      "ION h1 182.074019 1 60.200 700 [M+H]+/13C1 180.063388 h0",
    ]

    // A late parent.
    expect revisions_for(3, [
      "n2 205.059319 1 61 40",
      "n0 203.052609 1 61 4000",
      "n1 204.055964 1 61 260",
    ])
      == [
        "REVISION 3 1",
        "ION n2 205.059319 1 61.000 40 [M+H]+ 204.052043 n2",
        "REVISION 4 1",
        "ION n0 203.052609 1 61.000 4000 [M+Na]+ 180.063388 h0",
        "REVISION 5 2",
        "ION n1 204.055964 1 61.000 260 [M+Na]+/13C1 180.063388 h0",
        "ION n2 205.059319 1 61.000 40 [M+Na]+/13C2 180.063388 h0",
      ]

    // Beyond the highest step.
    _ = revisions_for(6, ["n3 206.062674 1 61 5"])
    expect send("analyst", "RANGE 180 210\n").lines()
      == ["OK 2 revision=6", "GROUP h0 180.063388 60.000 5", "GROUP n3 205.055398 61.000 1"]

    // The edge of the intensity rule.
    expect revisions_for(7, ["e1 182.074019 1 59 3601", "e2 182.074019 1 59 3602"]) == [
      "REVISION 7 1",
      "ION e1 182.074019 1 59.000 3601 [M+H]+/13C1 180.063388 h0",
      "REVISION 8 1",
      "ION e2 182.074019 1 59.000 3602 [M+H]+ 181.066743 e2",
    ]

    // A heavy apex, and a tie.
    _ = revisions_for(9, [
      "p1 1201.508954 2 120 900",
      "p2 1202.010631 2 120 600",
      "p3 1202.512309 2 120 300",
    ])
    expect send("analyst", "GROUP p3\n").lines() == [
      "OK 3 revision=11",
      "ION p1 1201.508954 2 120.000 900 [M+2H]2+ 2401.003355 p1",
      "ION p2 1202.010631 2 120.000 600 [M+2H]2+/13C1 2401.003354 p1",
      "ION p3 1202.512309 2 120.000 300 [M+2H]2+/13C2 2401.003355 p1",
    ]
    expect revisions_for(12, ["p0 1201.007276 2 120 700"]) == [
      "REVISION 12 4",
      "ION p0 1201.007276 2 120.000 700 [M+2H]2+ 2399.999999 p1",
      "ION p1 1201.508954 2 120.000 900 [M+2H]2+/13C1 2400.000000 p1",
      "ION p2 1202.010631 2 120.000 600 [M+2H]2+/13C2 2399.999999 p1",
      "ION p3 1202.512309 2 120.000 300 [M+2H]2+ 2403.010065 p3",
    ]
    expect send("analyst", "GROUP p0\n").lines()[1..].map(line => copy line.words().list()[1])
      == ["p1", "p2", "p0"]
    expect send("analyst", "RANGE 2399 2402\n")
      == "OK 1 revision=12\nGROUP p1 2400.000000 120.000 3\n"

    // A parent is taken away.
    _ = revisions_for(13, [
      "x 301.007276 1 200 1000",
      "y0 322.989221 1 204 500",
      "y1 323.992576 1 201 80",
    ])
    expect send("analyst", "GROUP y1\n").lines() == [
      "OK 3 revision=15",
      "ION x 301.007276 1 200.000 1000 [M+H]+ 300.000000 x",
      "ION y0 322.989221 1 204.000 500 [M+Na]+ 300.000000 x",
      "ION y1 323.992576 1 201.000 80 [M+Na]+/13C1 300.000000 x",
    ]
    expect revisions_for(16, ["z 301.007276 1 208 2000"]) == [
      "REVISION 16 3",
      "ION z 301.007276 1 208.000 2000 [M+H]+ 300.000000 z",
      "ION y0 322.989221 1 204.000 500 [M+Na]+ 300.000000 z",
      "ION y1 323.992576 1 201.000 80 [M+H]+ 322.985300 y1",
    ]

    status = send("analyst", "STATUS\n")
    (counts, batch) = status.cut_text(" batch=")
    expect counts == "OK 0 revision=16 groups=8 ppm=5 window=5.000"
    expect batch?.cut(' ').1 == "isotopes=2\n"
  })
}

test "heavy peaks aren't looked for unless --isotopes is above 0" with scenarios {
  with_server(each("", "--isotopes 0"), () => {
    expect revisions_for(1, glucose).last() == "ION h1 182.074019 1 60.200 700 [M+H]+ 181.066743 h1"
    expect not send("analyst", "STATUS\n").contains("isotopes")
  })
}

test "a heavy peak and its parent may be at opposite edges of their group" with scenarios {
  with_server("--isotopes 1", () => {
    _ = revisions_for(1, [
      "a 201.007276 1 60 1000",
      "n0 222.988221 1 55 500",
      "n1 223.993576 1 65 50",
    ])
    expect send("analyst", "GROUP n1\n").lines() == [
      "OK 3 revision=3",
      "ION a 201.007276 1 60.000 1000 [M+H]+ 200.000000 a",
      "ION n0 222.988221 1 55.000 500 [M+Na]+ 199.999000 a",
      "ION n1 223.993576 1 65.000 50 [M+Na]+/13C1 200.001000 a",
    ]
  })
}

// ## Limits that README.md gives

// The molecule weighs 2,400 Da.
test "a weak adduct whose lightest peak was missed makes a molecule 1 Da too heavy" with scenarios {
  with_server("--isotopes 5", () => {
    _ = revisions_for(1, [
      "h0 2401.007276 1 60 770",
      "h1 2402.010631 1 60 1000",
      "h2 2403.013986 1 60 650",
      "h3 2404.017341 1 60 280",
      "n1 2423.992576 1 60 100",
      "n2 2424.995931 1 60 65",
    ])
    expect send("analyst", "RANGE 0 5000\n").lines()
      == ["OK 2 revision=6", "GROUP h0 2400.000000 60.000 1", "GROUP h1 2401.003355 60.000 5"]
  })
}

// The molecule weighs 4,000 Da.
test "an apex beyond --isotopes takes peaks from its own molecule" with scenarios {
  with_server("--isotopes 1", () => {
    _ = revisions_for(1, [
      "h0 4001.007276 1 60 430",
      "h1 4002.010631 1 60 930",
      "h2 4003.013986 1 60 1000",
      "h3 4004.017341 1 60 720",
    ])
    expect send("analyst", "RANGE 0 5000\n").lines() == [
      "OK 3 revision=4",
      "GROUP h0 4000.000000 60.000 1",
      "GROUP h2 4001.003355 60.000 2",
      "GROUP h3 4003.010065 60.000 1",
    ]
  })
}
