// The numbers from tables and recipes that are needed in two forms. The solver works in floats, but
// a swap's weights and the concentration limit go by exact values.
import ./fractions { Fraction }

pub data Number { exact: Fraction, rounded: F64 }

// Returns none unless the text is a number above 0, within a float's range.
pub fn Number.read_positive(text: Str) -> Number? {
  rounded = try text.to_float()
  if rounded <= 0.0 { return none }
  Number { exact: try Fraction.read(text), rounded }
}

pub fn Number.plus(self, other: Number) -> Number {
  Number { exact: @exact.plus(other.exact), rounded: @rounded + other.rounded }
}

test "a number that isn't positive, or is beyond a float's range, isn't read" {
  expect Number.read_positive(each("0", "-1", "nan", "inf", "1e999999999999", "1e-999999999999"))
    is none
}
