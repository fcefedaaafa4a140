fn ratio(top: Int, bottom: Int) -> Fraction {
  Fraction(Integer.from_int(top), Integer.from_int(bottom))
}

expect ratio(1, 3).plus(ratio(1, 6)).in_steps_of(1).to_int() == 1
expect ratio(1, 10).plus(ratio(2, 10)).times(3) == ratio(9, 10)
expect ratio(2499, 100).in_steps_of(10).to_int() == 2
expect ratio(2500, 100).in_steps_of(10).to_int() == 3

fn read_text(text: Str) -> Text? {
  Fraction.read(text).map(number => "{number.top}/{number.bottom}")
}

test read_text {
  "1"                  => "1/1"
  "1.0000000000000002" => "10000000000000002/10000000000000000"
  "105.99"             => "10599/100"
  "100000"             => "100000/1"
  "+1.E+02"            => "100/1"
  ".5e-2"              => "5/1000"
  "1e"                 => none
  "."                  => none
}
