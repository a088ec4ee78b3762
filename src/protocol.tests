test "a feature's fields are read exactly" {
  feature = Feature { name: "q1:7", mz: 181_070_664, charge: 2, time: 61_500, intensity: 0 }
  expect parse("FEATURE q1:7 181.070664 2 61.5 0") == :ask(:add(feature))
}

test "a feature's fields may be at either end of their ranges" {
  least = Feature { name: "a", mz: 1_007_277, charge: 1, time: 0, intensity: 0 }
  expect parse("FEATURE a 1.007277 1 0 0") == :ask(:add(least))

  name = "z".repeat(64)
  :ask(:add(most)) =
    parse("FEATURE {name} 1000000 4 1000000 9223372036854775807") else panic("not a feature")
  expect most.name == name and most.mz == 1_000_000_000_000 and most.charge == 4
  expect most.time == 1_000_000_000 and most.intensity == Int.max_value()
}

test "a name has only letters, digits and four marks" {
  allowed = "abcdefghijklmnopqrstuvwxyzABCDEFGHIJKLMNOPQRSTUVWXYZ0123456789.:_-"
  for code in 0..=255 {
    byte = u8(code)
    expect (refusal_of("GROUP a{Char(byte)}b") is none) == allowed.bytes.has(byte)
  }
}

expect parse("RANGE 5 5") == :ask(:range(5_000_000, 5_000_000))
expect parse("HISTORY 3 3") == :ask(:history(3, 3))
expect parse("HISTORY 3") == :ask(:history(3, 1 << 56))

fn refusal_of(line: [u8]) -> Refusal? {
  _ = parse(line) catch reason { return reason }
  none
}

test "a refusal names the field that's wrong" {
  (line, reason) = each(
    ("FEATURE a/b 200 1 60 5", Refusal.bad_name),
    ("FEATURE {"a".repeat(65)} 200 1 60 5", Refusal.bad_name),
    ("FEATURE a 1.007276 1 60 5", Refusal.bad_mz),
    ("FEATURE a 200.0000001 1 60 5", Refusal.bad_mz),
    ("FEATURE a 1000000.000001 1 60 5", Refusal.bad_mz),
    ("FEATURE a 200 0 60 5", Refusal.bad_charge),
    ("FEATURE a 200 -1 60 5", Refusal.bad_charge),
    ("FEATURE a 200 5 60 5", Refusal.bad_charge),
    ("FEATURE a 200 1 -0.001 5", Refusal.bad_time),
    ("FEATURE a 200 1 1000000.001 5", Refusal.bad_time),
    ("FEATURE a 200 1 60 -1", Refusal.bad_intensity),
    ("FEATURE a 200 1 60 9223372036854775808", Refusal.bad_intensity),
    ("FEATURE a 200 1 60", Refusal.field_count),
    ("FEATURE a 200 1 60 -1 sodium", Refusal.bad_intensity),
    ("FEATURE a/b 200 1 60 5 sodium 1", Refusal.field_count),
    ("RANGE 1 x", Refusal.bad_mass),
    ("RANGE -1 5", Refusal.bad_mass),
    ("RANGE 5 4.999999", Refusal.bad_range),
    ("HISTORY 0", Refusal.bad_revision),
    ("HISTORY 1 x", Refusal.bad_revision),
    ("HISTORY 3 2", Refusal.bad_range),
    ("GROUP", Refusal.field_count),
    ("RANGE 1", Refusal.field_count),
    ("HISTORY 1 2 3", Refusal.field_count),
    ("SUBSCRIBE", Refusal.field_count),
    ("SUBSCRIBE 0", Refusal.bad_revision),
    ("STATUS now", Refusal.field_count),
    ("ADDUCTS all", Refusal.field_count),
    ("feature a 200 1 60 5", Refusal.unknown_command),
    ("", Refusal.unknown_command),
  )
  expect refusal_of(line) == reason
}

expect parse([0xff]) fails :unknown_command

test "a byte that isn't UTF-8 is blamed on the field that it's in" {
  (before, after, reason) = each(
    ("FEATURE a", " 200 1 60 5", Refusal.bad_name),
    ("FEATURE a 200", " 1 60 5", Refusal.bad_mz),
    ("FEATURE a 200 1", " 60 5", Refusal.bad_charge),
    ("FEATURE a 200 1 60", " 5", Refusal.bad_time),
    ("FEATURE a 200 1 60 5", "", Refusal.bad_intensity),
    ("FEATURE a 200 1 60 5 [M+H]+", "", Refusal.bad_adduct),
    ("GROUP ", "a", Refusal.bad_name),
    ("RANGE 1 2", "", Refusal.bad_mass),
    ("HISTORY 1", "", Refusal.bad_revision),
    ("STATUS ", "", Refusal.field_count),
    ("STATUS", "", Refusal.unknown_command),
  )
  for code in 0x80..=0xff {
    expect refusal_of(concat([before, [u8(code)], after])) == reason
  }
}

test "a feature is shown as a station could send it" (drawn: Feature) {
  reading = drawn.readings(drawn.lowest_step())[0]
  line = ion_line(Ion { feature: drawn, reading, apex: drawn.name })
  fields = line.words().list()[1..if drawn.stated is none { 6 } else { 7 }].join(" ")
  expect parse("FEATURE {fields}") == :ask(:add(drawn))
}

test "a heavy peak's adduct is written with its step" {
  feature = Feature { name: "n2", mz: 205_059_319, charge: 1, time: 61_000, intensity: 40 }
  (step, shown) = each((0, "[M+Na]+ 182.070098"), (2, "[M+Na]+/13C2 180.063388"))
  reading = feature.read_as(:sodium, u8(step)) else panic("not a reading")
  expect ion_line(Ion { feature, reading, apex: "h0" })
    == "ION n2 205.059319 1 61.000 40 {shown} h0\n"
}

test "each row can be stated at each step, with its own charge and no other" {
  (adduct, charge) = (each(Adduct.all), each(1..=4))
  for step, suffix in ["", "/13C1", "/13C2", "/13C3", "/13C4", "/13C5"] {
    line = "FEATURE a 200 {charge} 60 5 {adduct.label}{suffix}"
    if charge == adduct.charge {
      :ask(:add(feature)) = parse(line) else panic("not a feature")
      expect feature.stated == Statement { adduct, step: u8(step) }
    } else {
      expect refusal_of(line) == :bad_adduct
    }
  }
}

test "a stated adduct has only one spelling" {
  for suffix in ["", "0", "-0", "01", "+1", "-1", "1.0", "1e0", "6", "257", "1/13C1", "1x"] {
    expect refusal_of("FEATURE a 200 1 60 5 [M+H]+/13C{suffix}") == :bad_adduct
  }

  for word in ["proton", "M+H", "[M+H]", "[M+H]1+", "[M+H]+/", "[M+H]+/13c1", "/13C1"] {
    expect refusal_of("FEATURE a 200 1 60 5 {word}") == :bad_adduct
  }
}

test "a stated step has to leave a mass above 0" {
  expect refusal_of("FEATURE a 3.013986 1 60 5 [M+H]+/13C2") == :bad_adduct
  expect refusal_of("FEATURE a 3.013987 1 60 5 [M+H]+/13C2") is none
}
