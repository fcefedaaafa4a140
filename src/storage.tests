import ./samples { with_sylvite }

fn span_of(known: Constants, lines: Str, room: Celsius = 20) -> Text {
  span = clear_span(known, samples.recipe(known, lines), room) else return "none"
  "{span.low} to {span.high}"
}

// 0.5 mol/L of sylvite saturates at 7.62 °C, and 2 mol/L at 31.72 °C.
test "the lowest clear temperature is rounded up to a tenth" {
  known = samples.known()
  expect span_of(known, "sylvite: 50 g") == "7.7 to 40.0"
  expect span_of(known, "sylvite: 200 g") == "31.8 to 40.0"
  expect span_of(known, "sylvite: 10 g") == "0.0 to 40.0"
  expect span_of(known, "sylvite: 400 g") == "none"
}

expect span_of(samples.known(), "vinegar: 1001 g") == "none"

test "a salt that comes out in the warm sets an upper end" {
  expect span_of(with_sylvite("-1 0 1"), "sylvite: 50 g") == "0.0 to 31.7"
  expect span_of(with_sylvite("-1 0 1"), "sylvite: 200 g") == "0.0 to 7.6"
}

test "clear temperatures beyond a cloudy stretch don't count" {
  known = with_sylvite("-1 0 -1")
  expect span_of(known, "sylvite: 200 g", 35) == "31.8 to 40.0"
  expect span_of(known, "sylvite: 200 g", 20) == "31.8 to 40.0"
  expect span_of(known, "sylvite: 200 g", 5) == "0.0 to 7.6"
}

fn water_for(known: Constants, lines: Str, low: Celsius, high: Celsius = 20) -> Int? {
  water_needed(known, samples.recipe(known, lines), Span { low, high })
}

// A litre holds 31.62 g of sylvite at 0 °C.
test "the water is enough, and within 1% of the least that would be" {
  grams = each(32, 50, 100, 700)
  least = 1000.0 * F64(grams) / (100.0 * 0.1.sqrt())
  water = water_for(samples.known(), "sylvite: {grams} g", 0, 2) else panic("none was found")
  expect least <= F64(1000 + water) <= 1.01 * least
}

expect water_for(samples.known(), "sylvite: 31 g", 0) == 0

test "the water also covers a cloudy stretch on the way down" {
  water = water_for(with_sylvite("-1 0 -1"), "sylvite: 200 g", 0, 40) else panic("none was found")
  expect 1000 <= water <= 1020
}

test "a solution beyond the table is diluted into its range" {
  water = water_for(samples.known(), "vinegar: 1500 g", 18) else panic("none was found")
  expect 500 <= water <= 515
}

test "no water is advised for temperatures beyond the table, or a salt that won't dissolve" {
  expect water_for(samples.known(), "sylvite: 50 g", -0.1) is none
  expect water_for(samples.known(), "", 39, 40.1) is none
  expect water_for(with_sylvite("9 9 9"), "sylvite: 50 g", 0) is none
}

// A litre holds 0.1 g.
test "the search for water goes as far as a thousand times the volume" {
  known = with_sylvite("6 6 6")
  expect water_for(known, "sylvite: 98 g", 20) is some(water) and 979_000 <= water <= 989_000
  expect water_for(known, "sylvite: 100.01 g", 20) is none
}

// 0.5 g needs 15.8 mL at 0 °C.
test "a small bottle's water is found to the mL" {
  known = samples.known()
  vial = Recipe { ..samples.recipe(known, "sylvite: 0.5 g"), volume: each(1, 2, 15, 16) }
  expect water_needed(known, vial, Span { low: 0, high: 20 }) == 16 - vial.volume
}

type Pk = Int where -1 <= it <= 4

// The water for a litre that's kept from 0 to 40 °C.
fn water_found_quickly(pks: [Pk; 3], grams: u8) -> Int? {
  // That's two tries for each of the 401 temperatures, and one for each of some 700 volumes.
  tested claim is_clear.calls.size <= 1550

  water_for(with_sylvite("{pks[0]} {pks[1]} {pks[2]}"), "sylvite: {grams} g", 0, 40)
}

// A litre holds 10 g at 40 °C.
test "the search for water is quick for a salt that comes out in the warm" {
  expect water_found_quickly([0, 1, 2], 160) is some(water) and 15_000 <= water <= 15_160
}
