// The numbers in a chart. They're exact decimals, so that a reading which is off by just the
// tolerance is within it, and so that a distance is carried between panels unchanged.

pub type Amount = Decimal(3)

pub spec fn is_between(value: Amount, one_end: Amount, other_end: Amount) -> Bool {
  one_end <= value <= other_end or other_end <= value <= one_end
}

// Whether (x, y) is on the straight line from (x0, y0) to (x1, y1), to the nearest thousandth.
pub spec fn is_on_line(
  x: Amount,
  y: Amount,
  x0: Amount,
  y0: Amount,
  x1: Amount,
  y1: Amount,
) -> Bool {
  run = x1.units - x0.units
  excess = (y.units - y0.units) * run - (y1.units - y0.units) * (x.units - x0.units)
  -run <= 2 * excess <= run
}

// Whether `quotient` is the whole number that's nearest to a fraction. A tie goes to the even one.
spec fn is_nearest(quotient: Int, numerator: Int, denominator: Int) -> Bool {
  excess = 2 * (quotient * denominator - numerator)
  -denominator < excess < denominator or excess.abs() == denominator and quotient % 2 == 0
}

spec fn nearest(numerator: Int, denominator: Int) -> Int {
  claim if denominator > 0 { is_nearest(result, numerator, denominator) }

  if denominator <= 0 { return 0 }
  below = numerator.floor_div(denominator)
  if is_nearest(below, numerator, denominator) { below } else { below + 1 }
}

// What `interpolate` gives, with heights in thousandths that can't overflow.
pub spec fn height(x: Amount, x0: Amount, y0: Int, x1: Amount, y1: Int) -> Int {
  y0 + nearest((y1 - y0) * (x.units - x0.units), x1.units - x0.units)
}

// Returns the height at x of the straight line from (x0, y0) to (x1, y1).
pub fn interpolate(x: Amount, x0: Amount, y0: Amount, x1: Amount, y1: Amount) -> Amount {
  require x0 <= x <= x1, x0 < x1
  claim is_on_line(x, result, x0, y0, x1, y1)
  claim is_between(result, y0, y1)
  claim if y0 == x0 and y1 == x1 { result == x }
  claim result.units == height(x, x0, y0.units, x1, y1.units)

  rise = (y1 - y0).units.mul_div((x - x0).units, (x1 - x0).units, :half_even)
    else panic("a part of the rise is no larger than the whole")
  y0 + Amount.units(rise)
}

expect interpolate(15, 10, 100, 30, 200) == 125
expect interpolate(15, 10, 200, 30, 100) == 175
expect interpolate(2, 0, 0, 3, 1) == 0.667

// Writes an amount as a chart does, as in 1,250 or 0.5.
pub fn show(amount: Amount) -> Text { amount.text().without_trailing_zeros().with_commas() }

expect show(1250) == "1,250" and show(-0.5) == "-0.5" and show(0) == "0"

// Returns the smallest step of 1, 2 or 5 times a power of ten that crosses `span` in at most
// `step_count` steps.
pub fn round_step(span: Amount, step_count: Int) -> Amount {
  require step_count >= 1

  var power = Amount.units(1)
  loop {
    for factor in [1, 2, 5] {
      if power * factor * step_count >= span { return power * factor }
    }

    power = power * 10
  }
}

// Returns the multiples of `step` from `low` to `high`, inclusive.
pub fn multiples(step: Amount, low: Amount, high: Amount) -> List<Amount> {
  require step > 0
  claim every amount: Amount {
    result.has(amount) == (low <= amount <= high and amount.units % step.units == 0)
  }

  var found = List<Amount>()
  spec first = low.units.ceil_div(step.units)
  for count in low.units.ceil_div(step.units)..=high.units.floor_div(step.units) {
    invariant found.size == count - first

    found.push(step * count)
  }

  prove every i, amount in found { amount.units == step.units * (first + i) }
  prove every amount in found { low <= amount <= high and amount.units % step.units == 0 }
  prove every amount: Amount {
    if low <= amount <= high and amount.units % step.units == 0 {
      found.get(amount.units / step.units - first) == amount
    }
  }

  found
}

expect round_step(8000, 6) == 2000 and round_step(1200, 6) == 200 and round_step(0, 6) == 0.001
expect multiples(5, -11, 10) == [-10, -5, 0, 5, 10] and multiples(5, 1, 4).is_empty()
