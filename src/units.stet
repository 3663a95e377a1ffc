// Lengths and weights, and how people type and read them.
//
// A length is a whole number of *ticks*, the smallest marks on the installer's tape: millimetres,
// or sixteenths of an inch. A plan keeps one system for life, so nothing is ever converted.
import json { Json }

// A kilometre, which is far beyond any wall, and small enough that squares can't overflow.
pub const max_length = 1_000_000

pub type Length = Int where 0 <= it <= max_length
pub type PositiveLength = Int where 1 <= it <= max_length
pub type SignedLength = Int where -max_length <= it <= max_length

// In kilograms or pounds.
pub type Hundredths = Decimal(2)
pub type Weight = Hundredths where 0 <= it <= 1_000_000

pub const ticks_per_inch = 16

pub table Units | length_symbol: Str | weight_symbol: Str | length_advice: Str {
  metric        | "mm"               | "kg"               | "whole millimetres, such as 450"
  imperial      | "in"               | "lb"               | "inches to the nearest 1/16, such as 17 3/4"
}

pub Units is Json

// Returns none for a length that falls between two ticks, since rounding it would move a hook
// without the installer knowing.
pub fn Units.parse_length(self, typed: Str) -> SignedLength? {
  text = typed.trim().trim_suffix(@length_symbol).trim()
  digits = text.trim_prefix("-")
  ticks = try match self {
    :metric => parse_whole(digits)
    :imperial => parse_inches(digits.trim_suffix("\""))
  }

  SignedLength.of(if text.starts_with("-") { -ticks } else { ticks })
}

fn parse_whole(text: Str) -> Length? { Length.of(try text.parse_digits(10)) }

// Reads 17, 17.75, 3/4, 17 3/4 or 17-3/4.
fn parse_inches(text: Str) -> Int? {
  (before, after) = text.cut('/')
  denominator = after else {
    if text.starts_with("-") { return none }
    inches = try DecimalInches.read(if text.starts_with(".") { "0{text}" } else { "{text}" })
    if not (0 <= inches <= 1_000_000) { return none }
    return exact_ticks(inches.units, 10_000)
  }

  spaced = before.replace("-", " ")
  (whole, numerator) = match spaced.words().list() {
    [top] if top == before => (0, try parse_whole(top))
    [inches, top] => (try parse_whole(inches), try parse_whole(top))
    else => return none
  }

  // 11/2 is more likely to be a slip for 1 1/2 than to mean 5 1/2.
  bottom = try parse_whole(denominator)
  if numerator >= bottom { return none }
  whole * ticks_per_inch + try exact_ticks(numerator, bottom)
}

type DecimalInches = Decimal(4)

fn exact_ticks(numerator: Int, denominator: Int) -> Int? {
  scaled = numerator * ticks_per_inch
  if denominator == 0 or scaled % denominator != 0 { none } else { scaled / denominator }
}

// The number alone, as `parse_length` reads it.
pub fn Units.number(self, ticks: Int) -> Text {
  if self is :metric { return "{ticks}" }

  sign = if ticks < 0 { "-" } else { "" }
  (whole, part) = (ticks.abs() / ticks_per_inch, ticks.abs() % ticks_per_inch)
  if part == 0 { return "{sign}{whole}" }

  common = part.gcd(ticks_per_inch)
  fraction = "{part / common}/{ticks_per_inch / common}"
  if whole == 0 { "{sign}{fraction}" } else { "{sign}{whole} {fraction}" }
}

pub fn Units.length(self, ticks: Int) -> Text { "{@number(ticks)} {@length_symbol}" }

pub fn Units.parse_weight(self, typed: Str) -> Weight? {
  Weight.of(try Hundredths.read(typed.trim().trim_suffix(@weight_symbol).trim()))
}

pub fn weight_number(weight: Weight) -> Text { weight.text().without_trailing_zeros() }

pub fn Units.weight(self, weight: Weight) -> Text { "{weight_number(weight)} {@weight_symbol}" }
