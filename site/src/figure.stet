// Rounding for print. A figure has three significant digits, and gets more when three would put it
// on the wrong side of a limit: 30.004 against a maximum of 30 is printed in full, and not as 30.0.
import ./limits { Fraction, Limit, Limits, Side }
import ./quantities

must only panic explicitly

const max_places = 12
const one: i128 = 1_000_000_000_000

// A printed number, counted in trillionths. `places` only says how many zeros to pad it with.
pub data Figure { trillionths: i128, places: Size }

pub fn Figure.is_under(self, limit: Limit) -> Bool { @trillionths < in_trillionths(limit) }
pub fn Figure.is_over(self, limit: Limit) -> Bool { @trillionths > in_trillionths(limit) }

fn in_trillionths(limit: Limit) -> i128 { i128(limit.units) * 1_000_000_000 }

// What a reader would conclude by comparing the printed figure with the limits.
pub fn Figure.side(self, limits: Limits) -> Side {
  // This is how the two numbers compare as they're printed, with 12 places and with 3.
  claim (result == :below)
    == (limits.least is some(least) and @trillionths * 1000 < least.units * one)
  claim (result == :above) == (limits.most is some(most) and @trillionths * 1000 > most.units * one)

  if limits.least is some(least) and @is_under(least) { return :below }
  if limits.most is some(most) and @is_over(most) { return :above }
  :within
}

pub fn Figure.text(self) -> Text {
  // Every digit that a verdict rests on is printed.
  claim if @trillionths >= 0 { quantities.spells(result, @trillionths, 12) }

  decimals = Int(@trillionths % one).zero_pad(max_places)
  quantities.without_padding("{@trillionths / one}.{decimals}", @places)
}

// For placing a mark in a drawing, and never for a verdict.
pub fn Figure.to_float(self) -> F64 { F64(@trillionths) / F64(one) }

fn floor(exact: Fraction) -> i128 { exact.top * one / exact.bottom }
fn ceiling(exact: Fraction) -> i128 { (exact.top * one + exact.bottom - 1) / exact.bottom }

// The size of the last digit of a figure that has this many decimal places.
table step_for(places: Size) -> i128 {
  0    => 1_000_000_000_000
  1    => 100_000_000_000
  2    => 10_000_000_000
  3    => 1_000_000_000
  4    => 100_000_000
  5    => 10_000_000
  6    => 1_000_000
  7    => 100_000
  8    => 10_000
  9    => 1_000
  10   => 100
  else => 10
}

// Whether a figure is within one part in `parts` of the exact value.
pub spec fn is_close(figure: Figure, exact: Fraction, parts: Int) -> Bool {
  error = figure.trillionths * exact.bottom - exact.top * one
  -exact.top * one <= error * parts <= exact.top * one
}

pub spec fn is_at_least(figure: Figure, exact: Fraction) -> Bool {
  figure.trillionths * exact.bottom >= exact.top * one
}

// Rounds a measured value to the nearest figure that has the same verdict.
pub fn nearest(exact: Fraction, limits: Limits) -> Figure {
  claim result.side(limits) == exact.side(limits)
  claim result.trillionths > 0
  claim is_close(result, exact, 200)

  side = exact.side(limits)
  low = floor(exact)
  for places in 0..max_places {
    step = step_for(places)
    figure = Figure { trillionths: (low + step / 2) / step * step, places }
    if low >= 100 * step and figure.side(limits) == side { return figure }
  }

  // The value is within a few trillionths of a limit, so it's rounded away from that limit.
  Figure { trillionths: if side == :above { ceiling(exact) } else { low }, places: max_places }
}

// Rounds the bound of a "less than" upward, so that what's printed is still true, but never past a
// limit that the exact bound meets.
pub fn upward(bound: Fraction, limits: Limits) -> Figure {
  claim is_at_least(result, bound)
  claim result.trillionths > 0
  claim is_close(result, bound, 100)
  claim if limits.least is some(least) { result.is_over(least) == bound.is_over(least) }
  claim if limits.most is some(most) { result.is_over(most) == bound.is_over(most) }

  high = ceiling(bound)
  for places in 0..max_places {
    step = step_for(places)
    figure = Figure { trillionths: (high + step - 1) / step * step, places }
    if floor(bound) >= 100 * step
        and not crosses(figure, bound, limits.least)
        and not crosses(figure, bound, limits.most) {
      return figure
    }
  }

  Figure { trillionths: high, places: max_places }
}

fn crosses(figure: Figure, exact: Fraction, limit: Limit?) -> Bool {
  limit is some(line) and figure.is_over(line) != exact.is_over(line)
}
