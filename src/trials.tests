import random
import ./constants_file
import ./samples

// In the samples' table, a mole of soda or potash weighs 100 g, and one of soda ice 300 g.
fn trial_text(lines: Str, number: Int) -> Text {
  known = constants_file.parse("{samples.table_text}\nchemical: chloride | 33.3 | Na+ + Cl-")
  trial = Trial(samples.recipe(known, lines), number) else return "none"
  trial.shares.map(share => "{share.percent}% {share.name}").join(", ")
    + ": "
    + trial.weighings
      .map(each => "{each.grams.text().without_trailing_zeros()} {each.substance.name}")
      .join(", ")
}

test "each swap goes up to 100% before the next begins" {
  lines = "sylvite: 10 g, soda ice: 60 g, swap: soda ice | potash, swap: sylvite | chloride"
  expect trial_text(lines, 1) == "1% soda ice: 10 sylvite, 59.4 soda ice, 0.2 potash"
  expect trial_text(lines, 100) == "100% soda ice: 10 sylvite, 20 potash"
  expect trial_text(lines, 101)
    == "100% soda ice, 1% sylvite: 9.9 sylvite, 20 potash, 0.033 chloride"
  expect trial_text(lines, 200) == "100% soda ice, 100% sylvite: 20 potash, 3.33 chloride"
}

test "a name comes once, where it was first listed, even if it weighed nothing there" {
  lines = "Potash: 0 g, soda: 1 g, lye: 2 g, acid: 0 g, SODA: 0.003 kg, swap: soda | potash"
  expect trial_text(lines, 25) == "25% soda: 1 potash, 3 soda, 2 lye"
}

test "half a mg goes up, and any less goes down" {
  (weight, rounded) = each(("1.0005 g", "1.001"), ("1000.499999 mg", "1"), ("0.5 mg", "0.001"))
  expect trial_text("lye: {weight}, soda: 0.4 mg, swap: soda | potash", 1)
    == "1% soda: {rounded} lye"

  // These come to 1.0025 g of each, and to 0.1665 g of chloride.
  expect trial_text("soda: 2.005 g, swap: soda | potash", 50)
    == "50% soda: 1.003 soda, 1.003 potash"
  expect trial_text("sylvite: 5 g, swap: sylvite | chloride", 10)
    == "10% sylvite: 4.5 sylvite, 0.167 chloride"
}

// The potash's parts are 0.1 mg, 0.2 mg and a third of 0.6 mg.
test "a shared stand-in is added up before it's rounded" {
  lines =
    "potash: 0.1 mg, soda: 0.2 mg, soda ice: 0.6 mg, swap: soda | potash, swap: soda ice | potash"
  expect trial_text(lines, 199) == "100% soda, 99% soda ice: "
  expect trial_text(lines, 200) == "100% soda, 100% soda ice: 0.001 potash"
}

test "there's no try with a weight that couldn't be read back" {
  swap = "soda: 1 g, swap: soda | potash"
  expect trial_text("lye: 9223372036854.775 g, {swap}", 100)
    == "100% soda: 9223372036854.775 lye, 1 potash"
  expect trial_text("lye: {each("9223372036854.7755 g", "9223372036854 kg")}, {swap}", 100)
    == "none"
}

test "a try is mixed just as its lines would be" (soda: u32, ice: u32, step: u8) {
  known = samples.known()
  lines = "soda: {soda} mg, soda ice: {ice} mg, swap: soda | potash, swap: soda ice | potash"
  trial = Trial(samples.recipe(known, lines), 1 + step % 200) else panic("it's light enough")
  written = trial.weighings.map(each => "{each.substance.name}: {each.grams} g").join(",")
  expect trial.recipe(known).component_moles == samples.recipe(known, written).component_moles
}

// All of the example's kinds of pair, with hydrates, acid salts, bases and shared stand-ins.
const pairs: List<(Str, Str)> = [
  ("sodium sulfite", "potassium sulfite"),
  ("sodium sulfite heptahydrate", "potassium sulfite"),
  ("sodium carbonate", "potassium carbonate hydrate"),
  ("sodium carbonate monohydrate", "potassium carbonate hydrate"),
  ("sodium bicarbonate", "potassium bicarbonate"),
  ("potassium hydroxide", "sodium hydroxide"),
  ("potassium bromide", "sodium bromide dihydrate"),
]

test "any try has the recipe's volume, and as much of all but the positive ions" (seed: u64) {
  var rng = random.new(seed), lines = ""
  known = constants_file.parse(samples.example_table)
  for (ingredient, stand_in) in rng.sample(pairs, rng.between(1, pairs.size)) {
    lines += "swap: {ingredient} | {stand_in}, {ingredient}: {rng.below(100_000)}.5 mg,"
  }

  for substance in rng.sample(known.chemicals + known.solids, 6) {
    lines += "{substance.name}: {rng.below(100_000)}.25 mg,"
  }

  recipe = samples.recipe(known, lines)
  trial = Trial(recipe, rng.between(1, count(recipe.swaps))) else panic("it's light enough")
  mixed = trial.recipe(known)
  expect mixed.volume == recipe.volume
  for i, moles in recipe.component_moles {
    if known.species[i].name is "Na+" | "K+" { continue }
    rounding = substances(recipe)
      .sum(each => 0.0005 * F64(each.formula.counts[i].abs()) / each.molar_mass.rounded)
    expect mixed.component_moles[i].is_near(moles, rounding + 1e-12)
  }
}
