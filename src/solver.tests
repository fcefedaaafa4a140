import random
import ./constants { Celsius }
import ./constants_file
import ./samples { Opening }

const opening = Opening {
  temperatures: "0 40",
  water_pks: "15 13.5",
  activity: "debye-huckel",
  max_strength: 10.0,
}

fn mixture_of(lines: Str, temperature: Celsius = 20) -> Mixture {
  known = samples.known()
  Mixture(known, samples.recipe(known, lines).totals(1000), temperature)
}

fn solved(mixture: Mixture) -> State { solve(mixture) else panic("the solver gave up") }

test "the pH is the textbook's" {
  (lines, ph) = each(
    ("", 7.0),
    ("acid: 1 g", 2.0),
    ("lye: 1 g", 12.0),
    ("acid: 50 g, lye: 50 g", 7.0),
    ("acid: 0.001 mg", 6.9783),
    ("vinegar: 10 g", 3.0022),
    ("acetate: 10 g", 9.0),
    ("vinegar: 10 g, lye: 5 g", 5.0002),
    ("potash: 10 g", 11.4931),
    ("potash: 10 g, acid: 10 g", 7.9998),
  )
  expect solved(mixture_of(lines)).ph().is_near(ph, 1e-4)
}

expect solved(mixture_of("", 0)).ph().is_near(7.5, 1e-9)

test "a complex is solved even if it leaves almost nothing free" {
  known = constants_file.parse("{samples.table_text}\ncomplex: KCl = K+ + Cl- | 80 80 80")
  mixture = Mixture(known, samples.recipe(known, "sylvite: 100 g").totals(1000), 20)
  expect (mixture.concentrations(solved(mixture))[1] / 1e-40).is_near(1.0, 1e-8)
}

test "the check rejects a state that's slightly wrong, or not a number" {
  mixture = mixture_of("potash: 10 g, vinegar: 5 g")
  var state = solved(mixture)
  state.ln_activities[each(0..4)] += each(1e-5, -1e-5, F64.nan(), F64.infinity())
  expect not mixture.is_consistent(state)
}

test "the check rejects a liquid with a net charge" {
  expect solve(Mixture { ..mixture_of("lye: 1 g"), totals: [0.0, 0.01] }) is none
}

// The mol/L of each solid that has formed, to four places.
fn solids_of(lines: Str, temperature: Celsius) -> Text {
  mixture = mixture_of(lines, temperature)
  var found = List<Text>()
  for i, amount in solved(mixture).solid_amounts {
    name = samples.known().solids[mixture.solids[i].position].name
    if amount > 0.0 { found.push("{name} {amount.to_fixed(4)}") }
  }

  found.join(", ")
}

test "a salt comes out just as far as it's over its solubility" {
  expect solids_of("sylvite: 99.999 g", 20) == ""
  expect solids_of("sylvite: 100.01 g", 20) == "sylvite 0.0001"
  expect solids_of("sylvite: 100 g", 0) == "sylvite 0.6838"  // 1 - √0.1
}

// (1 - x)(2.5 - x) = 1
expect solids_of("sylvite: 100 g, acid: 150 g", 20) == "sylvite 0.5000"

// These come from solving [Na+]² [CO3-2] = K by bisection. The lye keeps bicarbonate scarce.
test "only the less soluble of two hydrates forms" {
  expect solids_of("soda: 200 g, lye: 10 g", 20) == "soda ice 1.4027"
  expect solids_of("soda: 200 g, lye: 10 g", 40) == "soda 1.1074"
}

test "acid changes which solid forms" {
  expect solids_of("soda: 100 g, vinegar: 5 g", 20).starts_with("soda ice")
  expect solids_of("soda: 100 g, vinegar: 100 g", 20).starts_with("baking soda")
  expect solids_of("soda: 100 g, vinegar: 300 g", 20) == ""
}

test "the check rejects a negative solid, a supersaturated liquid and a solid that would dissolve" {
  (grams, dissolved, solid) = each((50, 1.0, -0.5), (200, 2.0, 0.0), (100, 0.5, 0.5))
  mixture = mixture_of("sylvite: {grams} g")
  state = State {
    ln_activities: [-7.0 * ln_10, dissolved.ln(), dissolved.ln()],
    solid_amounts: [solid],
    ionic_strength: dissolved + 1e-7,
  }

  expect not mixture.is_consistent(state)
}

fn real_mixture(lines: Str) -> Mixture {
  known = constants_file.parse(samples.table_text.replace("ideal", "debye-huckel"))
  Mixture(known, samples.recipe(known, lines).totals(1000), 20)
}

// At 20 °C and a strength of 1, log γ is -0.50584 / 2.5 for a single charge.
test "a strong solution's ions are less active" {
  state = solved(real_mixture("acid: 100 g"))
  expect state.ionic_strength.is_near(1.0, 1e-9) and state.ph().is_near(0.202336, 1e-6)

  // The second pK of 10 is lowered by 4 - 1 times as much.
  buffer = solved(real_mixture("soda: 25 g, baking soda: 25 g"))
  expect buffer.ph().is_near(10.0 - 3.0 * 0.202336, 1e-3)
}

// (c γ)² = 1 at c = 1.6689
test "a salt is more soluble for it" {
  expect solved(real_mixture("sylvite: 200 g")).solid_amounts[0].is_near(2.0 - 1.6689, 1e-4)
}

test "the check rejects the wrong ionic strength" {
  mixture = mixture_of("acid: 100 g")
  expect not mixture.is_consistent(State { ..solved(mixture), ionic_strength: 0.999 })
}

// Each case spoils one thing alone, so that no part of the check can hide behind another.
test "the check allows an error of one part in a billion, and not one in ten million" {
  var mixture = mixture_of("sylvite: 200 g, acid: 50 g"), state = solved(mixture)
  (error, is_allowed) = each((1e-9, true), (-1e-9, true), (1e-7, false), (-1e-7, false))
  match each("component", "crop", "saturation", "strength") {
    "component" => mixture.totals[each(0..3)] *= 1.0 + error
    "crop" => state.solid_amounts[0] *= 1.0 + error
    "saturation" => mixture.solids[0].ln_k += error
    else => state.ionic_strength *= 1.0 + error
  }

  expect mixture.is_consistent(state) == is_allowed
}

test "the check weighs each component on its own scale, however scarce it is" {
  var mixture = mixture_of("sylvite: 50 g, acetate: 0.001 mg, potash: 0.002 mg")
  state = solved(mixture)
  mixture.totals[each(1..6)] *= 1.0 + each(1e-7, -1e-7, F64.infinity())
  expect not mixture.is_consistent(state)
}

test "the check allows as little for a net charge" {
  (error, is_allowed) = each((1e-9, true), (-1e-9, true), (1e-7, false), (-1e-7, false))
  var mixture = mixture_of("sylvite: 50 g")
  mixture.totals[1] *= 1.0 + error
  expect (solve(mixture) is not none) == is_allowed
}

// Six ions with random complexes and salts, many of them competing or made of the same things.
fn random_table(edit rng: random.Rng) -> Text {
  activity = if rng.chance(0.5) { "ideal" } else { "debye-huckel" }
  var text = ""
  for number in 0..rng.below(12) {
    (ions, charge) = random_ions(edit rng)
    partner = if rng.chance(0.5) { ("H+", charge + 1) } else { ("OH-", charge - 1) }
    name = "[X{number}]{charge_text(partner.1)}"
    text += "\ncomplex: {name} = {ions} + {partner.0} | {random_pks(edit rng)}"
  }

  for number in 0..12 {
    (ions, charge) = random_ions(edit rng)
    rest = if charge > 0 { " + {charge} OH-" } else if charge < 0 { " + {-charge} H+" } else { "" }
    text += "\nsolid: salt {number} | 100 | {ions}{rest} | {random_pks(edit rng)}"
  }

  Opening { ..opening, activity }.table("[M1]+ [M2]+2 [M3]+3 [A1]- [A2]-2 [A3]-3", text)
}

fn random_ions(edit rng: random.Rng) -> (Text, Int) {
  (metal, metals) = (rng.between(1, 3), rng.between(1, 2))
  (anion, anions) = (rng.between(1, 3), rng.between(1, 2))
  ions = "{metals} [M{metal}]{charge_text(metal)} + {anions} [A{anion}]{charge_text(-anion)}"
  (ions, metals * metal - anions * anion)
}

fn charge_text(charge: Int) -> Text {
  sign = if charge > 0 { "+" } else if charge < 0 { "-" } else { "" }
  if charge.abs() > 1 { "{sign}{charge.abs()}" } else { sign }
}

// Whole numbers, so that there are ties.
fn random_pks(edit rng: random.Rng) -> Text {
  pk = rng.between(-3, if rng.chance(0.3) { 40 } else { 6 })
  "{pk} {pk + rng.between(-1, 1)}"
}

fn expect_settles(seed: u64) {
  var rng = random.new(seed)
  known = constants_file.parse(random_table(edit rng))
  var lines = ""
  for _ in 0..rng.between(1, 6) {
    lines += "salt {rng.below(12)}: {rng.between(1, 3) * 10.pow(rng.below(6))} mg\n"
  }

  totals = samples.recipe(known, lines).totals(1000)
  for degrees in [0, 15, 40] {
    expect solve(Mixture(known, totals, Celsius(degrees))) is not none
  }
}

test "the solver settles any mixture of competing salts" (seed: u64) { expect_settles(seed) }

// The first has two species that tie, and the others have a salt that's exactly at its solubility.
test "the solver settles mixtures that rounding could send round in circles" {
  expect_settles(each(1577393878, 412231, 2746060))
}

fn solved_at_zero(table: Str, recipe_lines: Str) -> State {
  known = constants_file.parse(table)
  solved(Mixture(known, samples.recipe(known, recipe_lines).totals(1000), 0))
}

test "two salts that barely dissolve are settled, though each one's ions tie" {
  table = opening.table(
    "M+ N+2 A-2 B-3",
    """
      complex: X- = N+2 + A-2 + OH- | 3 4
      solid: one | 100 | M+ + A-2 + H+ | 29 30
      solid: two | 100 | N+2 + B-3 + H+ | 26 25
      """,
  )
  amounts = solved_at_zero(table, "two: 10 mg, one: 100 g").solid_amounts
  expect amounts[0].is_near(1.0, 1e-9) and amounts[1].is_near(1e-4, 1e-9)
}

// The search begins with no ionic strength, and there 0.01³ is exactly the solubility product.
test "a salt that's weighed out to exactly its solubility is settled" {
  table = opening.table(
    "M+3 A-2",
    """
      complex: X+5 = 2 M+3 + A-2 + H+ | 5 5
      solid: acid salt | 100 | M+3 + 2 A-2 + H+ | 14 15
      solid: basic salt | 100 | 2 M+3 + A-2 + 4 OH- | 1 1
      solid: salt | 100 | M+3 + A-2 + OH- | 6 5
      """,
  )
  expect solved_at_zero(table, "salt: 1 g").solid_amounts == [0.0, 0.0, 0.0]
}

test "a salt that can all dissolve does, even if its ions also form a complex" {
  table = opening.table(
    "M+3 X-4",
    """
      complex: M4X3 = 4 M+3 + 3 X-4 | 22 22
      solid: salt | 1000 | 4 M+3 + 3 X-4 | 23.7 23.7
      """,
  )
  expect solved_at_zero(table, "salt: 50 g").solid_amounts == [0.0]
}

test "of two mixtures with everything dissolved, the one with the higher ionic strength counts" {
  known = constants_file.parse(samples.two_liquids_table)
  mixture = Mixture(known, samples.recipe(known, "salt: 100 g").totals(1000), 20)

  // With no solid, a weak liquid that's nearly all complex is consistent, but it's past saturation.
  weak = solved(Mixture { ..mixture, solids: [] })
  expect weak.ionic_strength < 0.5 and mixture.solids[0].ln_activity(weak) > 0.0

  strong = solved(mixture)
  expect strong.ionic_strength.is_near(3.2, 0.005) and strong.solid_amounts == [0.0]
}
