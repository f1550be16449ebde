import ./limits

fn printed(top: Int, bottom: Int, limits: Limits = Limits {}) -> Text {
  nearest(Fraction { top, bottom }, limits).text()
}

fn printed_bound(top: Int, bottom: Int, limits: Limits = Limits {}) -> Text {
  upward(Fraction { top, bottom }, limits).text()
}

test "a figure has three significant digits, and a half rounds up" {
  expect printed(2, 3) == "0.667"
  expect printed(9, 2) == "4.50"
  expect printed(4125, 1000) == "4.13"
  expect printed(41249, 10000) == "4.12"
  expect printed(1204, 10) == "120"
  expect printed(123456, 10) == "12346"
  expect printed(1, 1_000_000_000) == "0.00000000100"
}

test "a failure gets the digits that it takes to show it" {
  limits = Limits { least: 4.5, most: 30 }
  expect printed(30004, 1000, limits) == "30.004"
  expect printed(44996, 10000, limits) == "4.4996"
  expect printed(4497, 1000, limits) == "4.497"
  expect printed(30, 1, limits) == "30.0"
  expect printed(29996, 1000, limits) == "30.0"
}

test "a pass isn't rounded into a failure either" {
  expect printed(12352, 1000, Limits { most: 12.355 }) == "12.35"
}

test "a failure by less than a trillionth is rounded away from the limit" {
  bottom = 10_000_000_000_000
  expect printed(30 * bottom + 1, bottom, Limits { most: 30 }) == "30.000000000001"
  expect printed(30 * bottom - 1, bottom, Limits { least: 30 }) == "29.999999999999"
}

test "the bound of a less-than goes up, but not past a limit" {
  expect printed_bound(1, 3) == "0.334"
  expect printed_bound(3, 2) == "1.50"
  expect printed_bound(12341, 1000, Limits { most: 12.345 }) == "12.341"
  expect printed_bound(1, 1_000_000_000) == "0.00000000100"
}

test "a failure is shown however many places it takes" {
  places = each(1..=12)
  one_more = 10.pow(places)
  expect printed(30 * one_more + 4, one_more, Limits { most: 30 }) == "30.{"0".repeat(places - 1)}4"
  expect printed(30 * one_more - 1, one_more, Limits { least: 30 }) == "29.{"9".repeat(places)}"
}

test "the text of a figure is the figure" (units: u32, places: u8) {
  figure = Figure { trillionths: i128(units) * 1_000_000_000, places: places % 13 }
  written = quantities.without_padding(figure.text(), 0)
  expect limits.Thousandths.read(written) == limits.Thousandths.units(units)
}
