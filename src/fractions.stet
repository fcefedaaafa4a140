// Exact fractions. With floats, a weight of just half a mg could be rounded either way, and a
// recipe that's just at a limit could seem to be over it.
import big { Integer }

pub type Fraction { pub readonly top: Integer, pub readonly bottom: Integer }
  claim @bottom.value() > 0

pub fn Fraction.new(take top: Integer, take bottom: Integer = Integer.from_int(1)) -> Fraction {
  require bottom.sign() > 0

  Fraction { top, bottom }
}

// Reads every digit of a number such as "105.99" or "1.5e-3". Check its range as a float first,
// since a huge exponent would fill the memory.
pub fn Fraction.read(text: Str) -> Fraction? {
  lower = text.lower_ascii()
  (mantissa, power) = lower.cut('e')
  (whole, after_point) = mantissa.cut('.')
  decimals = after_point else ""
  digits = try Integer.parse_decimal(whole + decimals, max_digits: text.size)
  exponent = (try (power else "0").to_int()) - decimals.size
  scale = Integer.from_int(10).pow(exponent.abs())
  if exponent < 0 { Fraction(digits, scale) } else { Fraction(digits.mul(scale)) }
}

pub fn Fraction.plus(self, other: Fraction) -> Fraction {
  claim result.top.value() * @bottom.value() * other.bottom.value()
    == (@top.value() * other.bottom.value() + other.top.value() * @bottom.value())
      * result.bottom.value()

  if @bottom == other.bottom {
    return Fraction { top: @top.add(other.top), bottom: copy @bottom }
  }

  Fraction {
    top: @top.mul(other.bottom).add(other.top.mul(@bottom)),
    bottom: @bottom.mul(other.bottom),
  }
}

pub fn Fraction.times(self, factor: Int) -> Fraction {
  Fraction { top: @top.mul_int(factor), bottom: @bottom }
}

// The nearest whole number of steps.
pub fn Fraction.in_steps_of(self, step: Int) -> Integer {
  require step > 0

  // It's out by no more than half a step, and by that much only if it went up.
  spec whole = step * @bottom.value()
  claim if @top.value() >= 0 {
    -whole < 2 * (result.value() * whole - @top.value()) <= whole
  }

  @top.div_rounded(@bottom.mul_int(step), :half_up) else panic("the bottom is above 0")
}
