// The numbers in the bench sheet's cells, as they're typed or pasted. The grid has its own way to
// read a plain Decimal, which counts zeros at the end as places and can't say what a column takes.
// So a cell holds a `Typed` number, whose `misfit` is what's said of text that it refuses.
import ./quantities {
  BalanceGrams, Dilution, Factor, FineMgPerLitre, MgPerLitre, Millilitres, Reading, Volume, Weight,
  dilutions, largest_reading, plain, volumes, weights,
}

pub data Typed<Q> { value: Q }

pub Typed<Q: Quantity> is Shown {
  fn text(self) -> Text { @value.in_full() }
}

pub Typed<Q: Quantity> is FromText {
  misfit = "must be {Q.range}, with up to {places<Q>()}.{Q.advice}"
  fn read(text: Str) -> Typed<Q>? {
    Typed { value: try Q.in_range(try Q.Number.read(Q.without_sign(text))) }
  }
}

// How many places a quantity takes, as in "4 decimal places".
pub fn places<Q: Quantity>() -> Text {
  Q.Number.places.with_noun("decimal place", "decimal places")
}

pub trait Quantity: Owned + Shown {
  type Number: Decimal
  const range: Str
  const advice: Str = ""
  in_range(number: Self.Number) -> Self? uses nothing
  without_sign(text: Str) -> Str uses nothing { text }

  // This is what an opened or copied cell has. It's never rounded, since it may be entered again.
  in_full(self) -> Text uses nothing { "{self}" }
}

pub Weight is Quantity {
  range = "from {written(weights.least)} to {written(weights.most)} g"
  fn in_range(number: BalanceGrams) -> Weight? { Weight.of(number) }
}

pub Volume is Quantity {
  range = "from {written(volumes.least)} to {written(volumes.most)} mL"
  fn in_range(number: Millilitres) -> Volume? { Volume.of(number) }
}

pub Dilution is Quantity {
  range = "from {written(dilutions.least)} (undiluted) to {written(dilutions.most)}"
  fn in_range(number: Factor) -> Dilution? { Dilution.of(number) }
  fn without_sign(text: Str) -> Str {
    (text.strip_prefix("×") else text.strip_prefix("x") else text).trim()
  }
}

pub Reading is Quantity {
  range = "a number within ±{written(largest_reading)} mg/L"
  advice = " 0 stands for “not detected”."
  fn in_range(number: FineMgPerLitre) -> Reading? { Reading.of(number) }
  fn in_full(self) -> Text { quantities.without_padding("{self}", MgPerLitre.places) }
}

// An end of a range, as in "0.001" or "10,000".
fn written<D: Decimal>(end: D) -> Text {
  plain(end).to_int().map(it => it.with_commas()) else plain(end)
}
