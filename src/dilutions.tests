import ./constants { Celsius }
import ./constants_file
import ./samples { with_sylvite }

fn water_for(known: Constants, lines: Str, low: Celsius, high: Celsius = 20) -> Int? {
  water_needed(known, samples.recipe(known, lines), Span { low, high })
}

fn poured(known: Constants, lines: Str, marks: Marks, volume: recipes.Millilitres = 1000) -> Int? {
  recipe = Recipe { ..samples.recipe(known, lines), volume }
  water_to_pour(known, recipe, Span { low: 0, high: 20 }, marks)
}

type Pk = Int where -1 <= it <= 4

// The water for a litre that's kept from 0 to 40 °C.
fn water_found_quickly(pks: [Pk; 3], grams: u8) -> Int? {
  // That's two tries for each of the 401 temperatures, and one for each of some 700 volumes.
  tested claim storage.is_clear.calls.size <= 1550

  water_for(with_sylvite("{pks[0]} {pks[1]} {pks[2]}"), "sylvite: {grams} g", 0, 40)
}

// A litre holds 31.62 g of sylvite at 0 °C.
test "the water is enough, and within 1% of the least that would be" {
  grams = each(32, 50, 100, 700)
  least = 1000.0 * F64(grams) / (100.0 * 0.1.sqrt())
  water = water_for(samples.known(), "sylvite: {grams} g", 0, 2) else panic("none was found")
  expect least <= F64(1000 + water) <= 1.01 * least
}

expect water_for(samples.known(), "sylvite: 31 g", 0) == 0

test "the water also covers a cloudy stretch on the way down" {
  water = water_for(with_sylvite("-1 0 -1"), "sylvite: 200 g", 0, 40) else panic("none was found")
  expect 1000 <= water <= 1020
}

test "a solution beyond the table is diluted into its range" {
  water = water_for(samples.known(), "vinegar: 1500 g", 18) else panic("none was found")
  expect 500 <= water <= 515
}

test "no water is advised for temperatures beyond the table, or a salt that won't dissolve" {
  expect water_for(samples.known(), "sylvite: 50 g", -0.1) is none
  expect water_for(samples.known(), "", 39, 40.1) is none
  expect water_for(with_sylvite("9 9 9"), "sylvite: 50 g", 0) is none
}

// A litre holds 0.1 g.
test "the search for water goes as far as a thousand times the volume" {
  known = with_sylvite("6 6 6")
  expect water_for(known, "sylvite: 98 g", 20) is some(water) and 979_000 <= water <= 989_000
  expect water_for(known, "sylvite: 100.01 g", 20) is none
}

// 0.5 g needs 15.8 mL at 0 °C.
test "a small bottle's water is found to the mL" {
  known = samples.known()
  vial = Recipe { ..samples.recipe(known, "sylvite: 0.5 g"), volume: each(1, 2, 15, 16) }
  expect water_needed(known, vial, Span { low: 0, high: 20 }) == 16 - vial.volume
}

// 583 is 11 times 53.
test "the water is rounded up to a mark, unless it's on one" {
  (marks, water) = each((1, 583), (2, 584), (53, 583), (50, 600), (582, 1164), (1000, 1000))
  expect poured(samples.known(), "sylvite: 50 g", marks) == water
}

test "marks don't add water to a clear bottle, or find any for a hopeless one" {
  expect poured(samples.known(), "sylvite: 31 g", 50) == 0
  expect poured(with_sylvite("9 9 9"), "sylvite: 50 g", 50) is none
}

test "the rounded water can make a thousand times the volume, and no more" {
  expect poured(samples.known(), "sylvite: 0.5 g", 999, volume: 1) == 999
  expect poured(samples.known(), "sylvite: 0.5 g", 1000, volume: 1) is none
}

// It's clear from about 1.55 to 1.7 L, and then not until 80.6 L, or with a pK of 10, some 8,000 L.
test "a mark at which the water brings out another salt is passed over" {
  bath = "sylvite: 50 g, horn silver: 1.3 g"
  known = constants_file.parse(samples.silver_text(6))
  expect poured(known, bath, 1) == 553
  expect poured(known, bath, 100) == 600
  expect poured(known, bath, 1000) == 80_000
  expect poured(known, bath, 250) is some(water) and water % 250 == 0 and 79_600 < water <= 80_500
  expect poured(constants_file.parse(samples.silver_text(10)), bath, 250) is none
}

// A litre holds 10 g at 40 °C.
test "the search for water is quick for a salt that comes out in the warm" {
  expect water_found_quickly([0, 1, 2], 160) is some(water) and 15_000 <= water <= 15_160
}
