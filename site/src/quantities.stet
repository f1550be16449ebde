// The numbers that an analyst enters. Each is an exact decimal, so nothing is rounded on the way
// in. The ranges are far wider than any bench needs, and keep the arithmetic just inside 128 bits.

pub type MgPerLitre = Decimal(4)
pub type FineMgPerLitre = Decimal(6)
pub type BalanceGrams = Decimal(4)
pub type Millilitres = Decimal(1)
pub type Litres = Decimal(4)  // One unit is a tenth of a millilitre, as it is above.
pub type Factor = Decimal(2)
pub type Grams = Decimal(1)

pub data Range<D> { least: D, most: D }

// The bench sheet words its messages from these, in typed.stet.
pub const largest_reading: FineMgPerLitre = 100_000
pub const weights = Range<BalanceGrams> { least: 0.001, most: 100 }
pub const volumes = Range<Millilitres> { least: 1, most: 10_000 }
pub const dilutions = Range<Factor> { least: 1, most: 10_000 }

// An instrument gives a slightly negative number for a solution that has next to nothing in it.
pub type Reading = FineMgPerLitre where -largest_reading <= it <= largest_reading
pub type Weight = BalanceGrams where weights.least <= it <= weights.most
pub type Volume = Millilitres where volumes.least <= it <= volumes.most
pub type Dilution = Factor where dilutions.least <= it <= dilutions.most

// These are entered in forms, which show their messages.
pub type Strength = MgPerLitre where 0 < it <= 100_000, "must be above 0, up to 100,000 mg/L"
pub type Serving = Grams where 1 <= it <= 1_000, "must be from 1 to 1,000 g"

// A reading that some method could measure, since the lowest that one can is a Strength.
pub type Measurable = FineMgPerLitre where 0.0001 <= it <= 100_000

// The same strength with a reading's six places, so that the two can be compared exactly.
pub fn as_reading(strength: Strength) -> Measurable {
  claim result.units * 10.power(MgPerLitre.places)
    == strength.units * 10.power(FineMgPerLitre.places)

  FineMgPerLitre.units(strength.units * 100)
}

// A reading as the bench sheet shows it. It has another type, so no result can be worked from it.
pub fn shortened(reading: Reading) -> MgPerLitre {
  // It's the nearest number that has four places, and a half goes away from zero.
  spec error = result.units * 100 - reading.units
  claim if reading >= 0 { -50 < error <= 50 } else { -50 <= error < 50 }

  MgPerLitre.from_decimal(reading, :half_up) else panic("a number fits when it has fewer places")
}

spec fn whole_of(written: [u8]) -> [u8] { written.cut('.').0 }
spec fn decimals_of(written: [u8]) -> [u8] { written.cut('.').1 else [] }

// The text is exactly the number that `units` counts in its last of `places` decimal places. All
// that's left out is zeros at the end.
pub spec fn spells(written: [u8], units: Int, places: Int) -> Bool {
  decimals = decimals_of(written)
  whole_of(written) + "." + decimals + repeated_byte('0', places - decimals.size)
    == fixed_point_text(units, places)
}

// Writes a decimal without the zeros that only pad it, as in 2.5 for 2.5000.
pub fn plain<D: Decimal>(number: D) -> Text {
  claim if D.places > 0 { spells(result, number.units, D.places) }

  without_padding(number.text(), 0)
}

// Drops the zeros from the end of a written number, but keeps at least `places` decimal places.
pub fn without_padding(written: Str, places: Size) -> Text {
  claim whole_of(result) == whole_of(written)
  claim decimals_of(written)
    == decimals_of(result)
      + repeated_byte('0', decimals_of(written).size - decimals_of(result).size)

  (whole, some(decimals)) = written.cut('.') else return written
  var kept: Text = decimals
  while kept.size > places and kept.ends_with("0") { kept.truncate(kept.size - 1) }
  if kept.is_empty() { whole } else { "{whole}.{kept}" }
}

expect plain(shortened(13.30125)) == "13.3013"
expect plain(shortened(-13.30125)) == "-13.3013"
expect plain(shortened(0.000049)) == "0"
expect plain(shortened(-0.000049)) == "0"

expect without_padding("120.0000", 0) == "120"
expect without_padding("120", 0) == "120"
expect without_padding("-0.0500", 0) == "-0.05"
expect without_padding("4.500000", 2) == "4.50"
expect without_padding("4.500100", 2) == "4.5001"
