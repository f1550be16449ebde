// The numbers in the bench sheet's cells, as they're typed or pasted. The grid has its own way to
// read a plain Decimal, which counts zeros at the end as places and can't say what a column takes.
// So each column has a type here, whose `misfit` is what's said of text that it refuses.
import ./quantities {
  BalanceGrams, Dilution, Factor, FineMgPerLitre, MgPerLitre, Millilitres, Reading, Volume, Weight,
}

pub data TypedWeight { value: Weight }

pub TypedWeight is Shown {
  fn text(self) -> Text { "{@value}" }
}

pub TypedWeight is FromText {
  misfit = "must be from 0.001 to 100 g, with up to 4 decimal places."
  fn read(text: Str) -> TypedWeight? {
    TypedWeight { value: try Weight.of(try BalanceGrams.read(text)) }
  }
}

pub data TypedVolume { value: Volume }

pub TypedVolume is Shown {
  fn text(self) -> Text { "{@value}" }
}

pub TypedVolume is FromText {
  misfit = "must be from 1 to 10,000 mL, with up to 1 decimal place."
  fn read(text: Str) -> TypedVolume? {
    TypedVolume { value: try Volume.of(try Millilitres.read(text)) }
  }
}

pub data TypedDilution { value: Dilution }

pub TypedDilution is Shown {
  fn text(self) -> Text { "{@value}" }
}

pub TypedDilution is FromText {
  misfit = "must be from 1 (undiluted) to 10,000, with up to 2 decimal places."
  fn read(text: Str) -> TypedDilution? {
    number = text.strip_prefix("×") else text.strip_prefix("x") else text
    TypedDilution { value: try Dilution.of(try Factor.read(number.trim())) }
  }
}

pub data TypedReading { value: Reading }

// This is what an opened or copied cell has. It's never rounded, since it may be entered again.
pub TypedReading is Shown {
  fn text(self) -> Text { quantities.without_padding("{@value}", MgPerLitre.places) }
}

pub TypedReading is FromText {
  misfit = "must be a number within ±100,000 mg/L, with up to 6 decimal places. 0 stands for “not detected”."
  fn read(text: Str) -> TypedReading? {
    TypedReading { value: try Reading.of(try FineMgPerLitre.read(text)) }
  }
}
