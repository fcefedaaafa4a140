fn ratio(top: Int, bottom: Int) -> Fraction {
  Fraction(Integer.from_int(top), Integer.from_int(bottom))
}

expect ratio(1, 3).plus(ratio(1, 6)).in_steps_of(1).to_int() == 1
expect ratio(2499, 100).in_steps_of(10).to_int() == 2
expect ratio(2500, 100).in_steps_of(10).to_int() == 3
