// The line protocol, which README.md describes: how requests are read and replies are written.
import ./adducts { Adduct }
import ./refusal { Refusal }

type Daltons = Decimal(6)

pub type Request = adducts

pub fn parse(line: [u8]) -> Request fails Refusal {
  text = line.utf8() else fail Refusal.unknown_command
  match text.words().list() {
    ["ADDUCTS"] => :adducts
    else => fail Refusal.unknown_command
  }
}

pub fn adduct_table() -> Text {
  var reply = "OK {Adduct.all.size}\n"
  for adduct in Adduct.all {
    reply.add("ADDUCT {adduct.label} {adduct.charge} {Daltons.units(adduct.shift)}\n")
  }

  reply
}

pub fn error_line(refusal: Refusal) -> Text { "ERR {refusal.word}\n" }
