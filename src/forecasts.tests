import random
import ./constants_file
import ./entries
import ./reactions { Term }
import ./recipes { Quantity }
import ./samples

fn forecast(lines: Str, temperature: Celsius, millilitres: Int = 1000) -> Forecast {
  known = samples.known()
  Forecast(known, samples.recipe(known, lines), millilitres, temperature)
}

fn Forecast.crop(self) -> Text {
  contents = @contents else return "unsolved"
  contents.crystals.map(crystal => "{crystal.name} {crystal.grams.to_fixed(2)}").join(", ")
}

test "a bottle that's clear in the warm has crystals in the cold" {
  expect forecast("sylvite: 50 g", 20).verdict() == :clear
  cold = forecast("sylvite: 50 g", 0)
  expect cold.verdict() == :crystals and cold.crop() == "sylvite 18.38"
}

test "crystals are weighed for the whole bottle, with their water, and the heaviest come first" {
  expect forecast("sylvite: 100 g", 20, 500).crop() == "sylvite 50.00"
  expect forecast("sylvite: 110 g, soda: 200 g, lye: 10 g", 20).crop()
    == "soda ice 420.81, sylvite 10.00"
}

// Ten litres hold 14.332 mg of it.
test "a few milligrams of crystals in a large bottle aren't clear" {
  known = constants_file.parse("""
    {samples.table_text.replace("components:", "components: Ag+")}
    solid: silver chloride | 143.32 | Ag+ + Cl- | 10 10 10
    """)
  cloudy = Forecast(known, samples.recipe(known, "silver chloride: 25 mg"), 10_000, 20)
  some([crystal]) = cloudy.contents?.crystals else panic("expected one kind of crystal")
  expect cloudy.verdict() == :crystals and crystal.name == "silver chloride"
  expect crystal.grams.is_near(0.025 - 0.014332, 1e-9)
}

// A litre holds 10^(2 - pK / 2) g of sylvite, so the smallest crop here is a picogram a litre.
test "a millionth too much of a salt comes out, however little of it dissolves" {
  pk = 2 * each(0..=8)
  known = samples.with_sylvite("{pk} {pk} {pk}")
  soluble = 10.0.powi(2 - pk / 2)
  recipe = samples.recipe(known, "sylvite: {(soluble * 1e6).to_fixed(0)} g")
  expect Forecast(known, recipe, 1_000_001_000, 20).verdict() == :clear

  cloudy = Forecast(known, recipe, 999_999_000, 20)
  expect cloudy.verdict() == :crystals
  expect cloudy.contents?.crystals is some([crystal])
    and (crystal.grams / soluble).is_near(1.0, 1e-3)
}

test "the ends of the table's temperatures are covered, and a tenth further isn't" {
  expect forecast("", each(0, 40)).verdict() == :clear
  expect forecast("", each(-0.1, -500)).doubts == [:too_cold]
  expect forecast("", each(40.1, 900_000)).doubts == [:too_warm]
}

test "beyond the table's temperatures, the estimate is for the nearest one" {
  frozen = forecast("sylvite: 50 g", -10)
  expect frozen.verdict() == :uncertain and frozen.crop() == "sylvite 18.38"
}

test "too much of an uncharged chemical is uncertain, though its ionic strength is low" {
  expect forecast("vinegar: 1000 g", 20).verdict() == :clear
  expect forecast("vinegar: 1001 g", 20).doubts is [:too_concentrated(_)]
}

test "too high an ionic strength is uncertain, though the concentration is covered" {
  expect forecast("potash: 199 g", 20).verdict() == :clear
  expect forecast("potash: 201 g", 20).doubts is [:too_strong(_)]
}

test "a recipe beyond the table is uncertain even if the liquid that's left is within it" {
  expect forecast("sylvite: 600 g", 20).doubts == [:too_concentrated(12.0)]
}

fn is_called_over(table: Str, lines: Str, millilitres: Int) -> Bool {
  known = constants_file.parse(table)
  doubts = Forecast(known, samples.recipe(known, lines), millilitres, 20).doubts
  doubts.any(doubt => doubt is :too_concentrated(_))
}

fn with_limit(limit: Str, lines: Str) -> Text {
  samples.table_text.replace("concentration: 10", "concentration: {limit}") + lines
}

// Each chemical is weighed to give a whole number of mmol/L, and the limit is what those come to.
test "a recipe is over the limit just when it really is, at any volume" (seed: u64) {
  var rng = random.new(seed), chemicals = "", lines = "", limit = 0
  millilitres = rng.between(1, 10.pow(rng.between(1, 6)))
  kinds: List<(Str, Int)> = [
    ("HAc", 1),
    ("Na+ + OH-", 1),
    ("K+ + Cl- + H2O", 2),
    ("2 K+ + CO3-2", 3),
  ]
  for number in 0..rng.between(1, 5) {
    (products, components) = kinds[rng.below(kinds.size)]
    milligrams_per_mole = rng.between(1000, 500_000)
    millimolar = rng.between(1, 2000)
    nanograms = milligrams_per_mole * millimolar * millilitres
    chemicals += "\nchemical: salt {number} | {milligrams_per_mole}e-3 | {products}"
    lines += "salt {number}: {Quantity.units(nanograms)} mg,"
    limit += components * millimolar
  }

  table = with_limit("{limit / 1000}.{(limit % 1000).zero_pad(3)}", chemicals)
  expect not is_called_over(table, lines, millilitres)
  expect is_called_over(table, "{lines} salt 0: 0.000001 mg", millilitres)
}

test "every digit of a limit and a molar mass counts, however they're written" {
  (limit, molar_mass, is_over) = each(
    ("+1.E1", ".1e+3", false),
    ("9.99999999999999999999", "100", true),
    ("10", "99.99999999999999999999", true),
    ("9.99999999999999999999", "100.0000000000000000002", false),
  )
  table = with_limit(limit, "\nchemical: syrup | {molar_mass} | HAc")
  expect is_called_over(table, each("syrup: 1 kg", "syrup: 999.9 g, syrup: 100 mg"), 1000)
    == is_over
}

test "a component that the table has no solid for is pointed out" {
  found = forecast("potash: 1 g, acetate: 1 g", 20).contents else panic("unsolved")
  expect found.unchecked.join(" ") == "K+ Ac-"
}

test "a mixture that can't be solved is uncertain" {
  known = constants_file.parse(samples.unsolvable_text)
  unsolved = Forecast(known, samples.recipe(known, "sylvite: 1 g"), 1000, 20)
  expect unsolved.verdict() == :uncertain and unsolved.doubts == [:unsolved]
}

// The solubility product of sylvite is 0.1, 1 and 10 at the table's three temperatures.
test "one salt matches its formula" (grams: u8, degrees: u8) {
  kelvin = 273.15 + F64(degrees % 41)
  edge = if kelvin < 293.15 { 273.15 } else { 313.15 }
  share = (1.0 / kelvin - 1.0 / 293.15) / (1.0 / edge - 1.0 / 293.15)
  soluble = 100.0 * 10.0.pow(if kelvin < 293.15 { -share } else { share }).sqrt()

  found = forecast("sylvite: {grams} g", Celsius(degrees % 41)).contents else panic("unsolved")
  expect found.crystals.sum(crystal => crystal.grams).is_near(max(F64(grams) - soluble, 0.0), 1e-6)
}

// The pK is set from README.md's activity formula, to leave the salt a little under or over its
// solubility when it's all dissolved.
test "a salt of any charges has no crystals just when it can all dissolve" (seed: u64) {
  var rng = random.new(seed)
  (plus, minus) = (rng.between(2, 9), rng.between(2, 9))
  milligrams = rng.between(100, 10.pow(rng.between(3, 5)))
  cations = F64(minus * milligrams) / 1e6
  anions = F64(plus * milligrams) / 1e6
  squares = F64(minus * plus * plus + plus * minus * minus)
  strength = squares * F64(milligrams) / 2e6
  log_product = F64(minus) * cations.log10()
    + F64(plus) * anions.log10()
    - 0.50584 * squares * strength.sqrt() / (1.0 + 1.5 * strength.sqrt())
  log_saturation = F64(rng.between(-20, 9)) / 10.0 + 0.05
  pk = log_saturation - log_product
  if pk > 200.0 { return }  // A table can't hold it.

  salt = "solid: salt | 1000 | {minus} M+{plus} + {plus} X-{minus} | {pk} {pk}"
  known = constants_file.parse(samples.steady_water.table("M+{plus} X-{minus}", salt))
  bottle = Forecast(known, samples.recipe(known, "salt: {milligrams} mg"), 1000, 20)
  found = bottle.contents else panic("unsolved")
  expect found.crystals.is_empty() == (log_saturation < 0.0)
  if log_saturation < 0.0 {
    expect found.ionic_strength.is_near(strength, 1e-6)
    expect bottle.verdict() == if strength < 8.0 { :clear } else { :uncertain }
  }
}

// All that the example lacks: frost, uneven steps, high charges and counts, negative pKs, and new
// species on either side, beside others that aren't components.
const awkward_table = """
  temperatures: -30 -7.5 0 4 45 100
  max concentration: 10
  max ionic strength: 8
  activity: Debye-Hückel
  components: Na+ K+ Ca+2 Fe+3 Ag+ Cl- Br- CN- S2O3-2 PO4-3 Q

  acid: H2O = H+ + OH-                        | 16.5 15.3 14.9 14.8 13.4 12.3
  acid: HPO4-2 = H+ + PO4-3                   | 12.9 12.7 12.6 12.5 12.2 12
  acid: H3PO4 = 2 H+ + HPO4-2                 | 9.2 9.3 9.4 9.3 9.5 9.9
  acid: H+ + CN- = HCN                        | -10.2 -9.9 -9.8 -9.6 -8.8 -8
  acid: Fe+3 + H2O = FeOH+2 + H+              | 3.5 3 2.8 2.7 1.8 1
  acid: QH+ + OH- = Q + H2O                   | -6 -5 -4.5 -4 -5 -3
  complex: Fe+3 + 6 HCN = Fe(CN)6-3 + 6 H+    | 14 13 12.5 12 11 10
  complex: Ag(S2O3)3-5 = Ag+ + 3 S2O3-2       | 16 15 14.5 14 13 11
  complex: CaPO4- + H3PO4 = Ca+2 + 2 HPO4-2 + H+ | 3 3.5 4 3.5 3 2

  solid: halite         | 58.44  | Na+ + Cl-                   | -0.8 -0.9 -1 -1 -1.1 -1.2
  solid: silver bromide | 187.77 | Ag+ + Br-                   | 15 14 13.6 13.4 11.4 9.3
  solid: apatite        | 502.31 | 5 Ca+2 + 3 PO4-3 + OH-      | 55 56 57 57 58 60
  solid: rust           | 106.87 | FeOH+2 + 2 OH-              | 28 27.5 27 27 26 25
  solid: red prussiate  | 329.24 | 3 K+ + Fe(CN)6-3            | 6 4 3.5 3 2 1
  solid: hypo           | 248.18 | 2 Na+ + S2O3-2 + 5 H2O      | 3 1.5 1 0.8 -0.5 -1
  solid: base           | 150    | Q                           | 2 1.5 1 1.2 0.5 0

  chemical: acid        | 36.46  | H+ + Cl-
  chemical: phosphoric  | 98     | H3PO4
  """

// What a line's pK values come to at this temperature.
fn pk_at(known: Constants, pks: Str, temperature: Celsius) -> F64 {
  values = pks.words().map(word => word.to_float() else panic("not a number"))
  inverses = known.temperatures.map(listed => 1.0 / (273.15 + F64(listed)))
  at = known.temperatures.count(listed => listed <= temperature) - 1
  if known.temperatures[at] == temperature { return values[at] }
  slope = (values[at + 1] - values[at]) / (inverses[at + 1] - inverses[at])
  values[at] + slope * (1.0 / (273.15 + F64(temperature)) - inverses[at])
}

// The log of the product of these terms' activities, or none if one of them is absent.
fn Contents.log_product(self, terms: [Term]) -> F64? {
  root = @ionic_strength.sqrt()
  slope = 0.4913 + F64(@temperature) * (6.08e-4 + 5.95e-6 * F64(@temperature))
  var sum = 0.0
  for term in terms {
    if term.name == "H2O" { continue }
    level = try @dissolved.first_where(level => level.name == term.name)
    log_gamma = -slope * F64(term.charge * term.charge) * root / (1.0 + 1.5 * root)
    sum += F64(term.count) * (level.value.log10() + log_gamma)
  }

  sum
}

// This goes back to the lines of the table, so it doesn't share the reader's or the solver's
// algebra.
fn expect_as_written(table: Str, seed: u64) {
  var rng = random.new(seed), lines = ""
  known = constants_file.parse(table)
  for substance in rng.sample(known.chemicals + known.solids, 6) {
    lines += "{substance.name}: {rng.between(1, 150)} g\n"
  }

  recipe = samples.recipe(known, lines)
  expect recipe.concentration(1000).is_near(recipe.component_moles[1..].sum(), 1e-9)
  between = Celsius.units(rng.between(known.coldest().units, known.warmest().units))
  for temperature in known.temperatures + [between] {
    found = Forecast(known, recipe, 1000, temperature).contents else panic("unsolved")
    found.expect_equilibrium(known, table)
    found.expect_balances(known, recipe)
  }
}

fn Contents.expect_equilibrium(self, known: Constants, table: Str) {
  for entry in entries.parse(table) {
    if entry.key is not "acid" | "complex" | "solid" { continue }
    fields = entry.value.split('|').map(field => field.trim())
    pk = pk_at(known, fields[fields.size - 1], @temperature)
    if entry.key == "solid" {
      product = @log_product(reactions.parse_products(fields[2]).right) else continue
      has_formed = @crystals.any(crystal => crystal.name == fields[0])
      expect if has_formed { product.is_near(-pk, 1e-7) } else { product <= -pk + 1e-7 }
      expect @saturations.any(
        level => level.name == fields[0] and level.value.is_near(product + pk, 1e-7)
      )
    } else {
      reaction = reactions.parse(fields[0])
      left = @log_product(reaction.left) else continue
      right = @log_product(reaction.right) else continue
      expect (right - left).is_near(-pk, 1e-7)
    }
  }
}

fn Contents.expect_balances(self, known: Constants, recipe: Recipe) {
  var net_charge = 0.0, strength = 0.0
  for level in @dissolved {
    charge = F64(reactions.parse_species(level.name).charge)
    net_charge += charge * level.value
    strength += charge * charge * level.value / 2.0
  }

  expect net_charge.is_near(0.0, 1e-7) and @ionic_strength.is_near(strength, 1e-7)

  // Weighing the reported crystals back into the liquid gives the recipe again.
  for component in 1..known.component_count {
    in_liquid = known.species.sum(species => {
      level = @dissolved.first_where(level => level.name == species.name)
      F64(species.formula.counts[component]) * (level?.value else 0.0)
    })

    in_crystals = @crystals.sum(crystal => {
      solid = known.substance(crystal.name) else panic("not in the table")
      F64(solid.formula.counts[component]) * crystal.grams / solid.molar_mass.rounded
    })

    expect (in_liquid + in_crystals).is_near(recipe.component_moles[component], 1e-7)
  }
}

test "any recipe meets the example table's reactions as they're written" (seed: u64) {
  expect_as_written(samples.example_table, seed)
}

test "any recipe meets an awkward table's reactions as they're written" (seed: u64) {
  expect_as_written(awkward_table, seed)
}
