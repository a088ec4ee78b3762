// The line protocol, which README.md describes: how commands are read and replies are written.
import ./adducts { Adduct, Charge }
import ./batch { Ion, Summary, Update }
import ./features { Feature, Intensity, Millis, Name }
import ./history { RevisionNumber }
import ./masses { Mz }
import ./owner { Answer, Request }
import ./refusal { Refusal }

type Daltons = Decimal(6)
type Seconds = Decimal(3)

pub type Command = adducts | subscribe(first: RevisionNumber) | ask(Request)

// ## Commands

pub fn parse(line: [u8]) -> Command fails Refusal {
  text = line.utf8() else fail Refusal.unknown_command
  match text.words().list() {
    ["FEATURE", name, mz, charge, time, intensity] =>
      :ask(:add(parse_feature(name, mz, charge, time, intensity)))
    ["GROUP", name] => :ask(:group(parse_name(name)))
    ["RANGE", low, high] => :ask(parse_range(low, high))
    ["HISTORY", first] => :ask(:history(parse_revision(first), history.no_end))
    ["HISTORY", first, last] => :ask(parse_history(first, last))
    ["SUBSCRIBE", first] => :subscribe(parse_revision(first))
    ["STATUS"] => :ask(:status)
    ["ADDUCTS"] => :adducts
    ["FEATURE" | "GROUP" | "RANGE" | "HISTORY" | "SUBSCRIBE" | "STATUS" | "ADDUCTS", ..] =>
      fail Refusal.field_count
    else => fail Refusal.unknown_command
  }
}

fn parse_feature(name: Str, mz: Str, charge: Str, time: Str, intensity: Str) -> Feature {
  Feature {
    name: parse_name(name),
    mz: parse_mz(mz) else fail Refusal.bad_mz,
    charge: parse_charge(charge) else fail Refusal.bad_charge,
    time: parse_time(time) else fail Refusal.bad_time,
    intensity: parse_intensity(intensity) else fail Refusal.bad_intensity,
  }
}

fn parse_range(low_text: Str, high_text: Str) -> Request {
  (low, high) = (parse_mass(low_text), parse_mass(high_text))
  if low > high { fail Refusal.bad_range }
  :range(low, high)
}

fn parse_mass(text: Str) -> Size {
  daltons = Daltons.read(text) else fail Refusal.bad_mass
  Size.of(daltons.units) else fail Refusal.bad_mass
}

fn parse_history(first_text: Str, last_text: Str) -> Request {
  (first, last) = (parse_revision(first_text), parse_revision(last_text))
  if first > last { fail Refusal.bad_range }
  :history(first, last)
}

fn parse_revision(text: Str) -> RevisionNumber {
  number = text.to_int() else fail Refusal.bad_revision
  RevisionNumber.of(number) else fail Refusal.bad_revision
}

fn parse_name(text: Str) -> Name { Name.of(text) else fail Refusal.bad_name }
fn parse_mz(text: Str) -> Mz? { Mz.of((try Daltons.read(text)).units) }
fn parse_charge(text: Str) -> Charge? { Charge.of(try text.to_int()) }
fn parse_time(text: Str) -> Millis? { Millis.of((try Seconds.read(text)).units) }
fn parse_intensity(text: Str) -> Intensity? { Intensity.of(try text.to_int()) }

// ## Replies

// The number of lines that follow a reply's first.
pub fn line_count(answer: Answer) -> Size {
  match answer {
    :added(_) | :status(_, _) | :refused(_) => 0
    :group(_, ions) => ions.size
    :range(_, page) => page.items.size
    :history(_, page) => page.items.sum(update => 1 + update.ions.size)
  }
}

pub fn reply(answer: Answer) -> Text {
  ok = "OK {line_count(answer)}"
  match answer {
    :added(revision) => "{ok} revision={revision}\n"
    :group(revision, ions) => "{ok} revision={revision}\n{ion_lines(ions)}"
    :range(revision, page) => {
      next = if page.next is some(mass) { " next={Daltons.units(mass)}" } else { "" }
      "{ok} revision={revision}{next}\n{page.items.map(summary_line).join("")}"
    }
    :history(revision, page) => {
      next = if page.next is some(number) { " next={number}" } else { "" }
      "{ok} revision={revision}{next}\n{update_lines(page.items)}"
    }
    :status(revision, status) => {
      limits = "ppm={status.tolerances.ppm} window={Seconds.units(status.tolerances.window)}"
      "{ok} revision={revision} groups={status.group_count} {limits} batch={status.id}\n"
    }
    :refused(reason) => error_line(reason)
  }
}

pub fn adduct_table() -> Text {
  var lines = "OK {Adduct.all.size}\n"
  for adduct in Adduct.all {
    lines.add("ADDUCT {adduct.label} {adduct.charge} {Daltons.units(adduct.shift)}\n")
  }

  lines
}

pub fn error_line(reason: Refusal) -> Text { "ERR {reason.word}\n" }

pub fn update_lines(updates: [Update]) -> Text {
  updates
    .map(update => "REVISION {update.number} {update.ions.size}\n{ion_lines(update.ions)}")
    .join("")
}

fn summary_line(summary: Summary) -> Text {
  Summary { apex, mass, time, member_count } = summary
  "GROUP {apex} {Daltons.units(mass)} {Seconds.units(time)} {member_count}\n"
}

fn ion_lines(ions: [Ion]) -> Text {
  var lines = ""
  for ion in ions {
    Feature { name, mz, charge, time, intensity } = ion.feature
    lines.add("ION {name} {Daltons.units(mz)} {charge} {Seconds.units(time)} {intensity} ")
    lines.add("{ion.reading.adduct.label} {Daltons.units(ion.reading.mass)} {ion.apex}\n")
  }

  lines
}
