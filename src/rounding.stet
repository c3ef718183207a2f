// Rounds a distance to a multiple of a step, for writing. Nothing is ever traced from the result.
import ./amounts { Amount }
import ./fractions { Fraction }

pub type Step = Amount where it > 0

pub spec fn is_multiple(amount: Amount, step: Step) -> Bool { amount.units % step.units == 0 }

pub fn round_down(distance: Amount, step: Step) -> Amount {
  claim is_multiple(result, step) and 0 <= distance.units - result.units < step.units

  step * distance.units.floor_div(step.units)
}

pub fn round_up(distance: Amount, step: Step) -> Amount {
  claim is_multiple(result, step) and 0 <= result.units - distance.units < step.units

  step * distance.units.ceil_div(step.units)
}

// Halfway goes up.
pub fn round_nearest(distance: Fraction, step: Step) -> Amount {
  claim is_multiple(result, step)
  claim -step.units * distance.denominator.value()
    <= 2 * distance.excess(result.units)
    < step.units * distance.denominator.value()

  // Twice a halfway point is whole thousandths, so this floor never takes a distance past one.
  step * (distance.doubled().floor() + step).units.floor_div(2 * step.units)
}

pub proof fn multiples_are_a_step_apart(lower: Amount, upper: Amount, step: Step) {
  claim if is_multiple(lower, step) and is_multiple(upper, step) and lower < upper {
    upper.units - lower.units >= step.units
  }
}

expect round_down(689.999, 10) == 680 and round_down(690, 10) == 690 and round_down(9, 10) == 0
expect round_up(680.001, 10) == 690 and round_up(690, 10) == 690 and round_up(0, 10) == 0
expect round_nearest(Fraction(675), 10) == 680 and round_nearest(Fraction(674.6), 10) == 670
expect round_nearest(Fraction(665), 10) == 670 and round_nearest(Fraction(753.25), 0.5) == 753.5

// Half of this step isn't a whole number of thousandths.
expect round_nearest(Fraction(0.001), 0.003) == 0 and round_nearest(Fraction(0.002), 0.003) == 0.003
