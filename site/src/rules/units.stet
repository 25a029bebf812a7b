// Lengths are kept in whole millimeters, so that the rules about them are exact.

// No length on a plan comes near a kilometer.
pub type Millimeters = Int where -1_000_000 <= it <= 1_000_000

// Part of the platform, measured along its edge.
pub data Stretch { from: Millimeters, to: Millimeters } where from < to

type Meters = Decimal(3)

pub fn to_meters(length: Int) -> F64 { F64(length) / 1000.0 }

pub fn from_meters(meters: F64) -> Millimeters {
  (meters * 1000.0).round().to_int_clamped(-1_000_000, 1_000_000)
}

// A pointer is no more exact than this, and round numbers are easier to read back.
pub fn snap(meters: F64) -> Millimeters { from_meters((meters * 10.0).round() / 10.0) }

// Writes a length in meters, without a unit or trailing zeros, as in "17.5".
pub fn meters_text(length: Int) -> Text {
  var text = "{Meters.units(length)}"
  for _ in 0..3 {
    if text.ends_with("0") { text.truncate(text.size - 1) }
  }

  text.strip_suffix(".") else text
}

pub fn read_meters(text: Str) -> Millimeters? {
  meters = try Meters.read(text.trim())
  Millimeters.of(meters.units)
}

pub type Unit = m | mm

pub fn Unit.write(self, length: Int) -> Text {
  if self == :m { meters_text(length) } else { "{length}" }
}

pub fn Unit.read(self, text: Str) -> Millimeters? {
  if self == :m { read_meters(text) } else { Millimeters.of(try text.trim().to_int()) }
}

expect meters_text(17_500) == "17.5"
expect meters_text(100_000) == "100"
expect meters_text(-50) == "-0.05"
expect meters_text(0) == "0"
expect read_meters(" 2.45 ") == 2450
expect read_meters("2.4567") is none
expect read_meters("long") is none

test "a length reads back as it was written" (length: Millimeters, unit: Unit) {
  expect unit.read(unit.write(length)) == length
}
