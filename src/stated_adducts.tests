// How the server treats features that state their adducts, as its clients see it.
import server/scenarios
import ./scenes { revisions_for, send, with_server }

// A lone sodium ion of glucose, and a stronger ion that states nothing.
const glucose: List<Str> = ["a 203.052609 1 60 900 [M+Na]+", "b 181.070664 1 61 10000"]

test "a stated adduct is kept on its own, and a stronger feature still becomes the apex"
    with scenarios {
  with_server("--isotopes 2", () => {
    expect revisions_for(1, glucose) == [
      "REVISION 1 1",
      "ION a 203.052609 1 60.000 900 [M+Na]+ 180.063388 a",
      "REVISION 2 2",
      "ION b 181.070664 1 61.000 10000 [M+H]+ 180.063388 b",
      "ION a 203.052609 1 60.000 900 [M+Na]+ 180.063388 b",
    ]
  })
}

// With nothing stated, c would be d's sodium ion.
const stated_rows: List<Str> = [
  "c 322.989221 1 200 500 [M+H]+",
  "d 301.007276 1 200 1000",
  "e 338.963158 1 201 100 [M+K]+",
]

test "a feature joins a group only as the row that it states" with scenarios {
  with_server("--isotopes 2", () => {
    expect revisions_for(1, stated_rows) == [
      "REVISION 1 1",
      "ION c 322.989221 1 200.000 500 [M+H]+ 321.981945 c",
      "REVISION 2 1",
      "ION d 301.007276 1 200.000 1000 [M+H]+ 300.000000 d",
      "REVISION 3 1",
      "ION e 338.963158 1 201.000 100 [M+K]+ 300.000000 d",
    ]
  })
}

// Each could be a heavy peak of glucose. The last two differ only in what they state.
const stated_steps: List<Str> = [
  "f 204.055964 1 60 50000 [M+Na]+",
  "g 182.074019 1 60 700 [M+H]+/13C1",
  "h 182.074019 1 60 700",
]

test "a feature joins a group only at the step that it states" with scenarios {
  with_server("--isotopes 2", () => {
    _ = revisions_for(1, glucose)
    expect revisions_for(3, stated_steps) == [
      "REVISION 3 1",
      "ION f 204.055964 1 60.000 50000 [M+Na]+ 181.066743 f",
      "REVISION 4 1",
      "ION g 182.074019 1 60.000 700 [M+H]+/13C1 180.063388 b",
      "REVISION 5 1",
      "ION h 182.074019 1 60.000 700 [M+H]+ 181.066743 f",
    ]
  })
}

// With nothing stated, p1 would be p0's heavy peak.
const stated_apex: List<Str> = ["p0 1201.007276 2 120 700", "p1 1201.508954 2 120 900 [M+2H]2+"]

test "an apex that states step 0 isn't taken for a heavy peak" with scenarios {
  with_server("--isotopes 2", () => {
    expect revisions_for(1, stated_apex) == [
      "REVISION 1 1",
      "ION p0 1201.007276 2 120.000 700 [M+2H]2+ 2399.999999 p0",
      "REVISION 2 1",
      "ION p1 1201.508954 2 120.000 900 [M+2H]2+ 2401.003355 p1",
    ]
  })
}

test "a repeated, changed or bad statement leaves the groups as they were" with scenarios {
  with_server("--isotopes 2", () => {
    _ = revisions_for(1, glucose + stated_rows + stated_steps + stated_apex)
    replies = [
      ("a 203.052609 1 60 900 [M+Na]+", "OK 0 revision=1"),
      ("a 203.052609 1 60 900", "ERR name-taken"),
      ("a 203.052609 1 60 900 [M+K]+", "ERR name-taken"),
      ("a 203.052609 1 60 900 [M+Na]+/13C1", "ERR name-taken"),
      ("d 301.007276 1 200 1000 [M+H]+", "ERR name-taken"),
      ("x 200 5 60 5 sodium", "ERR bad-charge"),
      ("x 200 1 60 5 [M+H]+ 1", "ERR field-count"),
      ("x 200 1 60 5 [M+Li]+", "ERR bad-adduct"),
      ("x 200 1 60 5 [m+h]+", "ERR bad-adduct"),
      ("x 200 1 60 5 [M+H]+/13C0", "ERR bad-adduct"),
      ("x 200 1 60 5 [M+H]+/13C01", "ERR bad-adduct"),
      ("x 200 1 60 5 [M+H]+/13C3", "ERR bad-adduct"),
      ("x 200 1 60 5 [M+2H]2+", "ERR bad-adduct"),
      ("x 22.989221 1 60 5 [M+Na]+", "ERR bad-adduct"),
      ("a 203.052609 1 60 900 [M+Na]+/13C3", "ERR bad-adduct"),
    ]
    for (feature, reply) in replies { expect send("station", "FEATURE {feature}\n") == "{reply}\n" }

    // The lightest sodium ion.
    _ = revisions_for(11, ["x 22.989222 1 60 5 [M+Na]+"])
    expect send("analyst", "RANGE 0 350\n").lines() == [
      "OK 5 revision=11",
      "GROUP x 0.000001 60.000 1",
      "GROUP b 180.063388 61.000 3",
      "GROUP f 181.066743 60.000 2",
      "GROUP d 300.000000 200.000 2",
      "GROUP c 321.981945 200.000 1",
    ]
  })
}

test "a stated heavy peak has its step before its lighter peaks come" with scenarios {
  with_server("--isotopes 2", () => {
    heavy = "n2 205.059319 1 60 4 [M+Na]+/13C2"
    expect revisions_for(1, [heavy, "n0 203.052609 1 60 900", "n1 204.055964 1 60 60"]) == [
      "REVISION 1 1",
      "ION n2 205.059319 1 60.000 4 [M+Na]+/13C2 180.063388 n2",
      "REVISION 2 2",
      "ION n0 203.052609 1 60.000 900 [M+Na]+ 180.063388 n0",
      "ION n2 205.059319 1 60.000 4 [M+Na]+/13C2 180.063388 n0",
      "REVISION 3 1",
      "ION n1 204.055964 1 60.000 60 [M+Na]+/13C1 180.063388 n0",
    ]
    expect send("station", "FEATURE {heavy}\n") == "OK 0 revision=1\n"
  })
}

test "a heavy peak needs no parent only if it states its step" with scenarios {
  with_server("--isotopes 2", () => {
    sent: List<Str> = [
      "g 182.074019 1 60 700 [M+H]+/13C1",
      "u 204.055964 1 60 100 [M+Na]+",
      "g2 182.074019 1 60 650 [M+H]+/13C1",
      "v 182.074019 1 60 600",
    ]
    expect revisions_for(1, sent) == [
      "REVISION 1 1",
      "ION g 182.074019 1 60.000 700 [M+H]+/13C1 180.063388 g",
      "REVISION 2 1",
      "ION u 204.055964 1 60.000 100 [M+Na]+ 181.066743 u",
      "REVISION 3 1",
      "ION g2 182.074019 1 60.000 650 [M+H]+/13C1 180.063388 g",
      "REVISION 4 2",
      "ION v 182.074019 1 60.000 600 [M+H]+ 181.066743 v",
      "ION u 204.055964 1 60.000 100 [M+Na]+ 181.066743 v",
    ]
  })
}

test "a stated heavy peak with no parent can be a parent" with scenarios {
  with_server("--isotopes 2", () => {
    sent: List<Str> = ["p1 1201.508954 2 120 900 [M+2H]2+/13C1", "p2 1202.010631 2 120 700"]
    expect revisions_for(1, sent) == [
      "REVISION 1 1",
      "ION p1 1201.508954 2 120.000 900 [M+2H]2+/13C1 2400.000000 p1",
      "REVISION 2 1",
      "ION p2 1202.010631 2 120.000 700 [M+2H]2+/13C2 2399.999999 p1",
    ]
  })
}

test "a stated heavy peak joins over a missing step, and above the intensity rule" with scenarios {
  with_server("--isotopes 2", () => {
    sent: List<Str> = [
      "q0 181.070664 1 300 1000",
      "q2 183.077374 1 300 900 [M+H]+/13C2",
      "q1 182.074019 1 300 400 [M+H]+/13C1",
    ]
    expect revisions_for(1, sent) == [
      "REVISION 1 1",
      "ION q0 181.070664 1 300.000 1000 [M+H]+ 180.063388 q0",
      "REVISION 2 1",
      "ION q2 183.077374 1 300.000 900 [M+H]+/13C2 180.063388 q0",
      "REVISION 3 1",
      "ION q1 182.074019 1 300.000 400 [M+H]+/13C1 180.063388 q0",
    ]
  })
}

test "a statement breaks a tie, but more pairs still win" with scenarios {
  with_server("--isotopes 2", () => {
    sent: List<Str> = [
      "b 203.052609 1 400 1000",
      "a 203.052609 1 400 900 [M+Na]+",
      "k 241.008491 1 400 100",
    ]
    expect revisions_for(1, sent) == [
      "REVISION 1 1",
      "ION b 203.052609 1 400.000 1000 [M+H]+ 202.045333 b",
      "REVISION 2 2",
      "ION a 203.052609 1 400.000 900 [M+Na]+ 180.063388 b",
      "ION b 203.052609 1 400.000 1000 [M+Na]+ 180.063388 b",
      "REVISION 3 3",
      "ION k 241.008491 1 400.000 100 [M+K]+ 202.045333 b",
      "ION b 203.052609 1 400.000 1000 [M+H]+ 202.045333 b",
      "ION a 203.052609 1 400.000 900 [M+Na]+ 180.063388 a",
    ]
  })
}
