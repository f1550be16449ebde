type Millionths = Int where -100_000_000_000 <= it <= 100_000_000_000
type Padding = Int where 0 <= it <= 30

test "any reading with six places is taken exactly, and one with seven never is" (
  millionths: Millionths,
  zeros: Padding,
) {
  sign = if millionths < 0 { "-" } else { "" }
  written = "{sign}{millionths.abs() / 1_000_000}.{(millionths.abs() % 1_000_000).zero_pad(6)}"
  padded = "{written}{"0".repeat(zeros)}"
  expect TypedReading.read(padded)?.value.units == millionths
  expect TypedReading.read("{padded}1") is none
}

test "a cell's text reads back as its number" (
  weight: TypedWeight,
  volume: TypedVolume,
  dilution: TypedDilution,
  reading: TypedReading,
) {
  expect TypedWeight.read("{weight}") == weight and TypedVolume.read("{volume}") == volume
  expect TypedDilution.read("{dilution}") == dilution and TypedReading.read("{reading}") == reading
}

test "a reading is a number within ±100,000" {
  expect TypedReading.read("-100000.000000")?.value == some(-100_000)
  expect TypedReading.read(each("100000.000001", "-100000.000001", "ND", "0,5", "-", ".")) is none
}

test "the other columns keep their places, however many zeros follow" {
  zeros = "0".repeat(each(0, 1, 30))
  expect TypedWeight.read("0.5012{zeros}")?.value == some(0.5012)
  expect TypedVolume.read("50.5{zeros}")?.value == some(50.5)
  expect TypedDilution.read("2.25{zeros}")?.value == some(2.25)
  expect TypedWeight.read("0.50123{zeros}") is none
  expect TypedVolume.read("50.55{zeros}") is none
  expect TypedDilution.read("2.255{zeros}") is none
}

test "a dilution may have one sign before it" {
  expect TypedDilution.read(each("×2.5", "x2.5", "× 2.500"))?.value == some(2.5)
}

test "but not two, nor a sign alone" {
  expect TypedDilution.read(each("×x4", "xx4", "×", "4×")) is none
}
