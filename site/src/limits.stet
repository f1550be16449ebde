// Exact values, and where they stand against a pair of limits. No verdict looks at a rounded
// number.

must only panic explicitly

pub type Thousandths = Decimal(3)
pub type Limit = Thousandths where 0 < it <= 1_000_000, "must be above 0, up to 1,000,000"

// A value that's exactly on a limit is within it.
pub data Limits { least: Limit? = none, most: Limit? = none }
  where are_in_order(least, most), "The minimum can't be above the maximum."

pub fn are_in_order(least: Limit?, most: Limit?) -> Bool {
  if least is some(low) and most is some(high) { low <= high } else { true }
}

pub fn Limits.are_set(self) -> Bool { @least is not none or @most is not none }

pub type Side = below | within | above

pub type Numerator = i128 where 1 <= it <= 100_000_000_000_000_000_000_000_000
pub type Denominator = i128 where 1 <= it <= 1_000_000_000_000_000

// A positive value, of at least a billionth, that's kept as a division so that it loses nothing.
pub data Fraction { top: Numerator, bottom: Denominator } where bottom <= top * 1_000_000_000

pub fn Fraction.is_under(self, limit: Limit) -> Bool { @top * 1000 < @bottom * limit.units }
pub fn Fraction.is_over(self, limit: Limit) -> Bool { @top * 1000 > @bottom * limit.units }

pub spec fn Fraction.is_over_any(self, limits: Limits) -> Bool {
  (limits.least is some(least) and @is_over(least))
    or (limits.most is some(most) and @is_over(most))
}

// The other claims all rest on those two comparisons, so this holds them to the order of fractions.
pub proof fn comparisons_are_exact(value: Fraction, limit: Limit) {
  spec difference = value.top * 10.power(Thousandths.places) - limit.units * value.bottom
  claim value.is_under(limit) == (difference < 0)
  claim value.is_over(limit) == (difference > 0)
}

pub fn Fraction.side(self, limits: Limits) -> Side {
  claim (result == :below) == (limits.least is some(least) and @is_under(least))
  claim (result == :above) == (limits.most is some(most) and @is_over(most))

  if limits.least is some(least) and @is_under(least) { return :below }
  if limits.most is some(most) and @is_over(most) { return :above }
  :within
}

// Where a value stands when all that's known is that it's less than this one. It's none if the
// value could be on either side of a limit.
pub fn Fraction.side_of_anything_less(self, limits: Limits) -> Side? {
  claim (result is none) == @is_over_any(limits)

  if limits.least is some(least) {
    return if @is_over(least) { none } else { :below }
  }

  if limits.most is some(most) and @is_over(most) { return none }
  :within
}

// A verdict on "less than" holds for whatever the true value is.
pub proof fn less_than_is_judged_safely(bound: Fraction, actual: Fraction, limits: Limits) {
  require actual.top * bound.bottom < bound.top * actual.bottom
  claim if bound.side_of_anything_less(limits) is some(side) { actual.side(limits) == side }
}
