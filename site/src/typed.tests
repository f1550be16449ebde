type Millionths = Int where -100_000_000_000 <= it <= 100_000_000_000
type Padding = Int where 0 <= it <= 30

test "any reading with six places is taken exactly, and one with seven never is" (
  millionths: Millionths,
  zeros: Padding,
) {
  sign = if millionths < 0 { "-" } else { "" }
  written = "{sign}{millionths.abs() / 1_000_000}.{(millionths.abs() % 1_000_000).zero_pad(6)}"
  padded = "{written}{"0".repeat(zeros)}"
  expect Typed<Reading>.read(padded)?.value.units == millionths
  expect Typed<Reading>.read("{padded}1") is none
}

test "a cell's text reads back as its number" (
  weight: Typed<Weight>,
  volume: Typed<Volume>,
  dilution: Typed<Dilution>,
  reading: Typed<Reading>,
) {
  expect Typed<Weight>.read("{weight}") == weight and Typed<Volume>.read("{volume}") == volume
  expect Typed<Dilution>.read("{dilution}") == dilution
    and Typed<Reading>.read("{reading}") == reading
}

test "a reading is a number within ±100,000" {
  expect Typed<Reading>.read("-100000.000000")?.value == some(-100_000)
  expect Typed<Reading>.read(each("100000.000001", "-100000.000001", "ND", "0,5", "-", ".")) is none
}

test "the other columns keep their places, however many zeros follow" {
  zeros = "0".repeat(each(0, 1, 30))
  expect Typed<Weight>.read("0.5012{zeros}")?.value == some(0.5012)
  expect Typed<Volume>.read("50.5{zeros}")?.value == some(50.5)
  expect Typed<Dilution>.read("2.25{zeros}")?.value == some(2.25)
  expect Typed<Weight>.read("0.50123{zeros}") is none
  expect Typed<Volume>.read("50.55{zeros}") is none
  expect Typed<Dilution>.read("2.255{zeros}") is none
}

test "a dilution may have one sign before it" {
  expect Typed<Dilution>.read(each("×2.5", "x2.5", "× 2.500"))?.value == some(2.5)
}

test "but not two, nor a sign alone" {
  expect Typed<Dilution>.read(each("×x4", "xx4", "×", "4×")) is none
}

// The ends are taken, and the next number beyond each isn't.
fn runs_between<Q: Quantity>(least: Q.Number, most: Q.Number) -> Bool {
  [least.units - 1, least.units, most.units, most.units + 1].map(
    it => Typed<Q>.read(Q.Number.units(it).text()) is not none
  ) == [false, true, true, false]
}

test "each column takes just the range that its message is worded from" {
  expect runs_between<Weight>(weights.least, weights.most)
  expect runs_between<Volume>(volumes.least, volumes.most)
  expect runs_between<Dilution>(dilutions.least, dilutions.most)
  expect runs_between<Reading>(-largest_reading, largest_reading)
}
