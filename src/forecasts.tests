import ./constants_file
import ./samples

fn forecast(lines: Str, temperature: Celsius, millilitres: Int = 1000) -> Forecast {
  known = samples.known()
  Forecast(known, samples.recipe(known, lines), millilitres, temperature)
}

fn Forecast.crop(self) -> Text {
  contents = @contents else return "unsolved"
  contents.crystals.map(crystal => "{crystal.name} {crystal.grams.to_fixed(2)}").join(", ")
}

test "a bottle that's clear in the warm has crystals in the cold" {
  expect forecast("sylvite: 50 g", 20).verdict() == :clear
  cold = forecast("sylvite: 50 g", 0)
  expect cold.verdict() == :crystals and cold.crop() == "sylvite 18.38"
}

test "crystals are weighed for the whole bottle, with their water, and the heaviest come first" {
  expect forecast("sylvite: 100 g", 20, 500).crop() == "sylvite 50.00"
  expect forecast("sylvite: 110 g, soda: 200 g, lye: 10 g", 20).crop()
    == "soda ice 420.81, sylvite 10.00"
}

test "the ends of the table's temperatures are covered, and a tenth further isn't" {
  expect forecast("", each(0, 40)).verdict() == :clear
  expect forecast("", each(-0.1, -500)).doubts == [:too_cold]
  expect forecast("", each(40.1, 900_000)).doubts == [:too_warm]
}

test "beyond the table's temperatures, the estimate is for the nearest one" {
  frozen = forecast("sylvite: 50 g", -10)
  expect frozen.verdict() == :uncertain and frozen.crop() == "sylvite 18.38"
}

test "too much of an uncharged chemical is uncertain, though its ionic strength is low" {
  expect forecast("vinegar: 1000 g", 20).verdict() == :clear
  expect forecast("vinegar: 1001 g", 20).doubts is [:too_concentrated(_)]
}

test "too high an ionic strength is uncertain, though the concentration is covered" {
  expect forecast("potash: 199 g", 20).verdict() == :clear
  expect forecast("potash: 201 g", 20).doubts is [:too_strong(_)]
}

test "a recipe beyond the table is uncertain even if the liquid that's left is within it" {
  expect forecast("sylvite: 600 g", 20).doubts == [:too_concentrated(12.0)]
}

test "a mixture that can't be solved is uncertain" {
  known = constants_file.parse("""
    {samples.table_text}
    complex: KCl = K+ + Cl- | 200 200 200
    complex: X = KCl | 200 200 200
    complex: Y = X | 200 200 200
    complex: Z = Y | 200 200 200
    """)
  unsolved = Forecast(known, samples.recipe(known, "sylvite: 1 g"), 1000, 20)
  expect unsolved.verdict() == :uncertain and unsolved.doubts == [:unsolved]
}

// The solubility product of sylvite is 0.1, 1 and 10 at the table's three temperatures.
test "one salt matches its formula" (grams: u8, degrees: u8) {
  kelvin = 273.15 + F64(degrees % 41)
  edge = if kelvin < 293.15 { 273.15 } else { 313.15 }
  share = (1.0 / kelvin - 1.0 / 293.15) / (1.0 / edge - 1.0 / 293.15)
  soluble = 100.0 * 10.0.pow(if kelvin < 293.15 { -share } else { share }).sqrt()

  found = forecast("sylvite: {grams} g", Celsius(degrees % 41)).contents else panic("unsolved")
  expect found.crystals.sum(crystal => crystal.grams).is_near(max(F64(grams) - soluble, 0.0), 1e-6)
}
