// Exact numbers, which needn't be whole thousandths. A denominator grows with each panel that a
// distance is carried through, so no fixed size would do.
import big { Integer }
import ./amounts { Amount }

// This many thousandths. It isn't kept in lowest terms, so `==` doesn't compare values.
pub type Fraction { pub readonly numerator: Integer, pub readonly denominator: Integer }
  claim @denominator.value() > 0

pub fn Fraction.new(amount: Amount) -> Fraction {
  claim result.excess(amount.units) == 0

  Fraction { numerator: Integer.from_int(amount.units), denominator: Integer.from_int(1) }
}

// How far this is above so many thousandths, times its denominator.
pub spec fn Fraction.excess(self, units: Int) -> Int {
  @numerator.value() - units * @denominator.value()
}

// Returns -1, 0 or 1, as this is less than, equal to or greater than the amount.
pub fn Fraction.compare(self, amount: Amount) -> Int {
  claim result == @excess(amount.units).sign()

  @numerator.compare(@denominator.mul_int(amount.units))
}

pub fn Fraction.doubled(self) -> Fraction {
  Fraction { numerator: @numerator.mul_int(2), denominator: @denominator }
}

// Returns the greatest amount that isn't above this.
pub fn Fraction.floor(self) -> Amount {
  claim 0 <= @excess(result.units) < @denominator.value()

  division = @numerator.div_rem_floor(@denominator) else panic("a denominator isn't zero")
  Amount.units(division.quotient.to_int() else panic("a distance is within the tables"))
}

// Returns the height at x of the straight line from (x0, y0) to (x1, y1).
pub fn interpolate_exactly(
  x: Fraction,
  x0: Amount,
  y0: Fraction,
  x1: Amount,
  y1: Fraction,
) -> Fraction {
  require x0 < x1

  // (result - y0) * (x1 - x0) == (y1 - y0) * (x - x0), with the denominators multiplied out.
  claim difference(result, y0) * (x1.units - x0.units) * y1.denominator.value()
      * x.denominator.value()
    == difference(y1, y0) * x.excess(x0.units) * result.denominator.value()

  done = x.numerator.sub(x.denominator.mul_int(x0.units))
  whole = x.denominator.mul_int((x1 - x0).units)
  (from, to) = (y0.numerator.mul(y1.denominator), y1.numerator.mul(y0.denominator))
  Fraction {
    numerator: from.mul(whole).add(to.sub(from).mul(done)),
    denominator: y0.denominator.mul(y1.denominator).mul(whole),
  }
}

// How far one is above the other, times both of their denominators.
spec fn difference(one: Fraction, other: Fraction) -> Int {
  one.numerator.value() * other.denominator.value()
    - other.numerator.value() * one.denominator.value()
}

test "a third is carried exactly" {
  third = interpolate_exactly(Fraction(1000), 0, Fraction(650), 3000, Fraction(825))
  expect third.floor() == 708.333 and third.doubled().floor() == 1416.666
  expect third.compare(708.333) == 1 and third.compare(708.334) == -1
  expect interpolate_exactly(third, 600, Fraction(1080), 1000, Fraction(1800)).compare(1275) == 0
}

test "a negative fraction's floor is below it" {
  expect interpolate_exactly(Fraction(1), 0, Fraction(0), 3, Fraction(-1)).floor() == -0.334
}
