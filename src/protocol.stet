// The line protocol, which README.md describes: how commands are read and replies are written.
import ./adducts { Adduct, Charge }
import ./features { Feature, Intensity, Millis, Name, Reading, Statement, Settings }
import ./history { RevisionNumber }
import ./masses { Mz, Step }
import ./owner { Answer, Request }
import ./pieces { Ion, Piece, RangeLine }
import ./refusal { Refusal }

type Daltons = Decimal(6)
type Seconds = Decimal(3)

pub type Command = adducts | subscribe(first: RevisionNumber) | ask(Request)

// ## Commands

pub fn parse(line: [u8]) -> Command fails Refusal {
  claim never panics

  text = line.utf8_lossy()  // No word may have U+FFFD, so a bad byte spoils just its own.
  match text.words().list() {
    ["FEATURE", name, mz, charge, time, intensity] =>
      :ask(:add(parse_feature(name, mz, charge, time, intensity)))
    ["FEATURE", name, mz, charge, time, intensity, adduct] =>
      :ask(:add(with_adduct(parse_feature(name, mz, charge, time, intensity), adduct)))
    ["GROUP", name] => :ask(:group(parse_name(name)))
    ["RANGE", low, high] => :ask(parse_range(low, high))
    ["HISTORY", first] => :ask(:history(parse_revision(first), history.no_end))
    ["HISTORY", first, last] => :ask(parse_history(first, last))
    ["SUBSCRIBE", first] => :subscribe(parse_revision(first))
    ["STATUS"] => :ask(:status)
    ["ADDUCTS"] => :adducts
    ["FEATURE" | "GROUP" | "RANGE" | "HISTORY" | "SUBSCRIBE" | "STATUS" | "ADDUCTS", ..] =>
      fail Refusal.field_count
    else => fail Refusal.unknown_command
  }
}

fn parse_feature(name: Str, mz: Str, charge: Str, time: Str, intensity: Str) -> Feature {
  Feature {
    name: parse_name(name),
    mz: parse_mz(mz) else fail Refusal.bad_mz,
    charge: parse_charge(charge) else fail Refusal.bad_charge,
    time: parse_time(time) else fail Refusal.bad_time,
    intensity: parse_intensity(intensity) else fail Refusal.bad_intensity,
  }
}

// The batch checks the step against `--isotopes`.
fn with_adduct(take feature: Feature, text: Str) -> Feature {
  statement = parse_statement(text) else fail Refusal.bad_adduct
  if not statement.fits(feature.mz, feature.charge) { fail Refusal.bad_adduct }
  Feature { ..feature, stated: statement }
}

fn parse_statement(text: Str) -> Statement? {
  (label, atoms) = text.cut_text("/13C")
  adduct = try Adduct.all.first_where(row => row.label == label)
  step = try Step.of(try (atoms else "0").to_int())

  // A step has only one spelling, so this refuses the likes of /13C0, /13C01 and /13C+1.
  if text != "{adduct.label}{step_suffix(step)}" { return none }
  Statement { adduct, step }
}

fn parse_range(low_text: Str, high_text: Str) -> Request {
  (low, high) = (parse_mass(low_text), parse_mass(high_text))
  if low > high { fail Refusal.bad_range }
  :range(low, high)
}

fn parse_mass(text: Str) -> Size {
  daltons = Daltons.read(text) else fail Refusal.bad_mass
  Size.of(daltons.units) else fail Refusal.bad_mass
}

fn parse_history(first_text: Str, last_text: Str) -> Request {
  (first, last) = (parse_revision(first_text), parse_revision(last_text))
  if first > last { fail Refusal.bad_range }
  :history(first, last)
}

fn parse_revision(text: Str) -> RevisionNumber {
  number = text.to_int() else fail Refusal.bad_revision
  RevisionNumber.of(number) else fail Refusal.bad_revision
}

fn parse_name(text: Str) -> Name { Name.of(text) else fail Refusal.bad_name }
fn parse_mz(text: Str) -> Mz? { Mz.of((try Daltons.read(text)).units) }
fn parse_charge(text: Str) -> Charge? { Charge.of(try text.to_int()) }
fn parse_time(text: Str) -> Millis? { Millis.of((try Seconds.read(text)).units) }
fn parse_intensity(text: Str) -> Intensity? { Intensity.of(try text.to_int()) }

// ## Replies

// Says how many lines follow, and which revision they're about.
pub fn first_line(answer: Answer) -> Text {
  match answer {
    :added(revision) => "OK 0 revision={revision}\n"
    :group(revision, group) => "OK {group.members.size} revision={revision}\n"
    :range(revision, page) => {
      next = if page.next is some(mass) { " next={Daltons.units(mass)}" } else { "" }
      "OK {page.items.size} revision={revision}{next}\n"
    }
    :history(revision, page) => {
      next = if page.next is some(number) { " next={number}" } else { "" }
      "OK {page.count + page.ion_count} revision={revision}{next}\n"
    }
    :status(revision, status) => {
      Settings { ppm, window, isotopes } = status.settings
      tolerances = "ppm={ppm} window={Seconds.units(window)}"
      heavy = if isotopes == 0 { "" } else { " isotopes={isotopes}" }
      "OK 0 revision={revision} groups={status.group_count} {tolerances} batch={status.id}{heavy}\n"
    }
    :refused(reason) => error_line(reason)
  }
}

// Passes `write` each line of a piece.
pub fn each_line<E>(piece: Piece, write: fn(Str) fails E) {
  match piece {
    :ions(ions) => for ion in ions { write(ion_line(ion)) }
    :range_lines(lines) => for line in lines { write(range_line(line)) }
    :revisions(revisions) => for revision in revisions {
      write("REVISION {revision.number} {revision.ion_count}\n")
      for ion in revision.ions { write(ion_line(ion)) }
    }
  }
}

pub fn adduct_table() -> Text {
  var lines = "OK {Adduct.all.size}\n"
  for adduct in Adduct.all {
    lines.add("ADDUCT {adduct.label} {adduct.charge} {Daltons.units(adduct.shift)}\n")
  }

  lines
}

pub fn error_line(reason: Refusal) -> Text { "ERR {reason.word}\n" }

fn range_line(line: RangeLine) -> Text {
  RangeLine { apex, mass, time, member_count } = line
  "GROUP {apex} {Daltons.units(mass)} {Seconds.units(time)} {member_count}\n"
}

fn ion_line(ion: Ion) -> Text {
  Feature { name, mz, charge, time, intensity, .. } = ion.feature
  sent = "{name} {Daltons.units(mz)} {charge} {Seconds.units(time)} {intensity}"
  Reading { adduct, step, mass } = ion.reading
  "ION {sent} {adduct.label}{step_suffix(step)} {Daltons.units(mass)} {ion.apex}\n"
}

fn step_suffix(step: Step) -> Text {
  if step == 0 { "" } else { "/13C{step}" }
}
