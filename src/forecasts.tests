import random
import ./constants_file
import ./entries
import ./reactions { Term }
import ./samples

fn forecast(lines: Str, temperature: Celsius, millilitres: Int = 1000) -> Forecast {
  known = samples.known()
  Forecast(known, samples.recipe(known, lines), millilitres, temperature)
}

fn Forecast.crop(self) -> Text {
  contents = @contents else return "unsolved"
  contents.crystals.map(crystal => "{crystal.name} {crystal.grams.to_fixed(2)}").join(", ")
}

test "a bottle that's clear in the warm has crystals in the cold" {
  expect forecast("sylvite: 50 g", 20).verdict() == :clear
  cold = forecast("sylvite: 50 g", 0)
  expect cold.verdict() == :crystals and cold.crop() == "sylvite 18.38"
}

test "crystals are weighed for the whole bottle, with their water, and the heaviest come first" {
  expect forecast("sylvite: 100 g", 20, 500).crop() == "sylvite 50.00"
  expect forecast("sylvite: 110 g, soda: 200 g, lye: 10 g", 20).crop()
    == "soda ice 420.81, sylvite 10.00"
}

// Ten litres hold 14.332 mg of it.
test "a few milligrams of crystals in a large bottle aren't clear" {
  known = constants_file.parse("""
    {samples.table_text.replace("components:", "components: Ag+")}
    solid: silver chloride | 143.32 | Ag+ + Cl- | 10 10 10
    """)
  cloudy = Forecast(known, samples.recipe(known, "silver chloride: 25 mg"), 10_000, 20)
  some([crystal]) = cloudy.contents?.crystals else panic("expected one kind of crystal")
  expect cloudy.verdict() == :crystals and crystal.name == "silver chloride"
  expect crystal.grams.is_near(0.025 - 0.014332, 1e-9)
}

// A litre holds 10^(2 - pK / 2) g of sylvite, so the smallest crop here is a picogram a litre.
test "a millionth too much of a salt comes out, however little of it dissolves" {
  pk = 2 * each(0..=8)
  known = samples.with_sylvite("{pk} {pk} {pk}")
  soluble = 10.0.powi(2 - pk / 2)
  recipe = samples.recipe(known, "sylvite: {(soluble * 1e6).to_fixed(0)} g")
  expect Forecast(known, recipe, 1_000_001_000, 20).verdict() == :clear

  cloudy = Forecast(known, recipe, 999_999_000, 20)
  expect cloudy.verdict() == :crystals
  expect cloudy.contents?.crystals is some([crystal])
    and (crystal.grams / soluble).is_near(1.0, 1e-3)
}

test "the ends of the table's temperatures are covered, and a tenth further isn't" {
  expect forecast("", each(0, 40)).verdict() == :clear
  expect forecast("", each(-0.1, -500)).doubts == [:too_cold]
  expect forecast("", each(40.1, 900_000)).doubts == [:too_warm]
}

test "beyond the table's temperatures, the estimate is for the nearest one" {
  frozen = forecast("sylvite: 50 g", -10)
  expect frozen.verdict() == :uncertain and frozen.crop() == "sylvite 18.38"
}

test "too much of an uncharged chemical is uncertain, though its ionic strength is low" {
  expect forecast("vinegar: 1000 g", 20).verdict() == :clear
  expect forecast("vinegar: 1001 g", 20).doubts is [:too_concentrated(_)]
}

test "too high an ionic strength is uncertain, though the concentration is covered" {
  expect forecast("potash: 199 g", 20).verdict() == :clear
  expect forecast("potash: 201 g", 20).doubts is [:too_strong(_)]
}

test "a recipe beyond the table is uncertain even if the liquid that's left is within it" {
  expect forecast("sylvite: 600 g", 20).doubts == [:too_concentrated(12.0)]
}

test "a component that the table has no solid for is pointed out" {
  found = forecast("potash: 1 g, acetate: 1 g", 20).contents else panic("unsolved")
  expect found.unchecked.join(" ") == "K+ Ac-"
}

test "a mixture that can't be solved is uncertain" {
  known = constants_file.parse(samples.unsolvable_text)
  unsolved = Forecast(known, samples.recipe(known, "sylvite: 1 g"), 1000, 20)
  expect unsolved.verdict() == :uncertain and unsolved.doubts == [:unsolved]
}

// The solubility product of sylvite is 0.1, 1 and 10 at the table's three temperatures.
test "one salt matches its formula" (grams: u8, degrees: u8) {
  kelvin = 273.15 + F64(degrees % 41)
  edge = if kelvin < 293.15 { 273.15 } else { 313.15 }
  share = (1.0 / kelvin - 1.0 / 293.15) / (1.0 / edge - 1.0 / 293.15)
  soluble = 100.0 * 10.0.pow(if kelvin < 293.15 { -share } else { share }).sqrt()

  found = forecast("sylvite: {grams} g", Celsius(degrees % 41)).contents else panic("unsolved")
  expect found.crystals.sum(crystal => crystal.grams).is_near(max(F64(grams) - soluble, 0.0), 1e-6)
}

const example_table: Str = embed "../examples/constants.txt"

// The log of the product of these terms' activities at 10 °C, or none if one of them is absent.
fn Contents.log_product(self, terms: [Term]) -> F64? {
  root = @ionic_strength.sqrt()
  var sum = 0.0
  for term in terms {
    if term.name == "H2O" { continue }
    level = try @dissolved.first_where(level => level.name == term.name)
    log_gamma = -0.497975 * F64(term.charge * term.charge) * root / (1.0 + 1.5 * root)
    sum += F64(term.count) * (level.value.log10() + log_gamma)
  }

  sum
}

// This goes back to the lines of the table, so it doesn't share the reader's or the solver's
// algebra.
test "any recipe meets the example table's reactions as they're written" (seed: u64) {
  var rng = random.new(seed), lines = ""
  known = constants_file.parse(example_table)
  for substance in rng.sample(known.chemicals + known.solids, 6) {
    lines += "{substance.name}: {rng.between(1, 150)} g\n"
  }

  recipe = samples.recipe(known, lines)
  found = Forecast(known, recipe, 1000, 10).contents else panic("unsolved")
  for entry in entries.parse(example_table) {
    if entry.key != "acid" and entry.key != "solid" { continue }
    fields = entry.value.split('|').map(field => field.trim())
    pk = fields[fields.size - 1].words().list()[1].to_float() else panic("not a number")
    if entry.key == "acid" {
      reaction = reactions.parse(fields[0])
      left = found.log_product(reaction.left) else continue
      right = found.log_product(reaction.right) else continue
      expect (right - left).is_near(-pk, 1e-7)
    } else {
      product = found.log_product(reactions.parse_products(fields[2]).right) else continue
      has_formed = found.crystals.any(crystal => crystal.name == fields[0])
      expect if has_formed { product.is_near(-pk, 1e-7) } else { product <= -pk + 1e-7 }
    }
  }

  // Weighing the reported crystals back into the liquid gives the recipe again.
  for component in 1..known.component_count {
    in_liquid = known.species.sum(species => {
      level = found.dissolved.first_where(level => level.name == species.name)
      F64(species.formula.counts[component]) * (level?.value else 0.0)
    })

    in_crystals = found.crystals.sum(crystal => {
      solid = known.substance(crystal.name) else panic("not in the table")
      F64(solid.formula.counts[component]) * crystal.grams / solid.molar_mass
    })

    expect (in_liquid + in_crystals).is_near(recipe.moles[component], 1e-7)
  }
}
