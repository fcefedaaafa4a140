import ./samples { with_sylvite }

fn span_of(known: Constants, lines: Str, room: Celsius = 20) -> Text {
  span = clear_span(known, samples.recipe(known, lines), room) else return "none"
  "{span.low} to {span.high}"
}

// 0.5 mol/L of sylvite saturates at 7.62 °C, and 2 mol/L at 31.72 °C.
test "the lowest clear temperature is rounded up to a tenth" {
  known = samples.known()
  expect span_of(known, "sylvite: 50 g") == "7.7 to 40.0"
  expect span_of(known, "sylvite: 200 g") == "31.8 to 40.0"
  expect span_of(known, "sylvite: 10 g") == "0.0 to 40.0"
  expect span_of(known, "sylvite: 400 g") == "none"
}

expect span_of(samples.known(), "vinegar: 1001 g") == "none"

test "a salt that comes out in the warm sets an upper end" {
  expect span_of(with_sylvite("-1 0 1"), "sylvite: 50 g") == "0.0 to 31.7"
  expect span_of(with_sylvite("-1 0 1"), "sylvite: 200 g") == "0.0 to 7.6"
}

test "clear temperatures beyond a cloudy stretch don't count" {
  known = with_sylvite("-1 0 -1")
  expect span_of(known, "sylvite: 200 g", 35) == "31.8 to 40.0"
  expect span_of(known, "sylvite: 200 g", 20) == "31.8 to 40.0"
  expect span_of(known, "sylvite: 200 g", 5) == "0.0 to 7.6"
}
