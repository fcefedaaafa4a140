const settings = """
  temperatures: 0 20 30
  max concentration: 10
  max ionic strength: 5
  components: Na+ CO3-2
  acid: H2O = H+ + OH- | 15 14 13.5
  activity: ideal
  """

fn with_lines(lines: Str) -> Constants { parse("{settings}\n{lines}") }

fn refusal(text: Str) -> Text {
  _ = parse(text) catch mistake { return "{mistake.line else 0}: {mistake.message}" }
  "accepted"
}

test "species and solids are written out in terms of the components" {
  known = with_lines("""
    acid: HCO3- = H+ + CO3-2 | 10.5 10.25 10
    acid: CO2 + H2O = H+ + HCO3- | 6.5 6.25 6
    solid: Baking soda | 84.01 | Na+ + HCO3- | 1 0.5 0.25
    chemical: lye | 40 | Na+ + OH-
    """)
  expect known.species.map(species => species.name).join(" ") == "H+ Na+ CO3-2 OH- HCO3- CO2"
  expect known.species[3].formula == Formula { counts: [-1, 0, 0], log_k: [-15.0, -14.0, -13.5] }
  expect known.species[5].formula == Formula { counts: [2, 0, 1], log_k: [17.0, 16.5, 16.0] }
  expect known.solids[0].formula == Formula { counts: [1, 1, 1], log_k: [11.5, 10.75, 10.25] }
  expect known.chemicals[0].formula.counts == [-1, 1, 0]
  expect known.substance("baking  SODA")?.molar_mass.rounded == 84.01
}

test "a constant is exact at a listed temperature, and follows 1/T between them" {
  known = with_lines("")
  hydroxide = known.species[3].formula
  expect known.log_k(hydroxide, 0) == -15.0
  expect known.log_k(hydroxide, 20) == -14.0
  expect known.log_k(hydroxide, 30) == -13.5
  expect known.log_k(hydroxide, 10).is_near(-15.0 + 0.5 * 293.15 / 283.15, 1e-12)
  expect known.log_k(hydroxide, 25).is_near(-14.0 + 0.25 * 303.15 / 298.15, 1e-12)
}

test "every kind of line is refused if its charges don't balance" {
  line = each(
    "acid: HCO3 = H+ + CO3-2 | 1 1 1",
    "complex: NaCO3 = Na+ + CO3-2 | 1 1 1",
    "solid: soda | 106 | Na+ + CO3-2 | 1 1 1",
    "chemical: soda | 106 | Na+ + CO3-2",
  )
  expect refusal("{settings}\n{line}")
    == "7: the charges don't balance: 0 on the left and -1 on the right"
}

// Each line would balance if the name had one charge.
test "a textbook charge is refused by name, wherever it stands" {
  name = each("SO42-", "S2O32-", "[Fe(CN)6]3-", "S2-", "I3-", "Se2-")
  (line, text) = each(
    (4, settings.replace("CO3-2", "CO3-2 {name}")),
    (7, "{settings}\nacid: {name} = H+ + CO3-2 | 1 1 1"),
    (7, "{settings}\ncomplex: Na+ + CO3-2 = {name} | 1 1 1"),
    (7, "{settings}\nsolid: salt | 100 | 2 Na+ + 2 {name} | 1 1 1"),
    (7, "{settings}\nchemical: salt | 100 | {name} + Na+"),
  )
  expect refusal(text).starts_with("{line}: the charge of \"{name}\" is unclear")
}

test "a bad line is refused with its number and the reason" {
  (line, reason) = each(
    ("salt: x", "no \"salt\" lines"),
    ("temperatures: 1 2", "given twice"),
    ("acid: HCO3- = H+ + CO3-2", "expected REACTION"),
    ("acid: HCO3- = H+ + CO3-2 | 1 1", "expected 3 pK values"),
    ("acid: HCO3- = H+ + CO3-2 | 1 nan 1", "isn't a pK"),
    ("acid: HCO3- = H+ + CO3-2 | 1 201 1", "isn't a pK"),
    ("acid: HSO3- = H+ + SO3-2 | 1 1 1", "has HSO3- and SO3-2"),
    ("acid: H2O = H+ + OH- | 1 1 1", "has none"),
    ("acid: 2 HCO3- = 2 H+ + 2 CO3-2 | 1 1 1", "for a single HCO3-"),
    ("complex: X + Na+ = H+ | 1 1 1", "negative amount of Na+"),
    ("complex: X = 99 Na+ + 99 OH- + Na+ + OH- | 1 1 1", "more than 99"),
    ("solid: soda | 106 | 2 Na+ + CO3-2", "expected NAME"),
    ("solid: ice | 18 | H2O | 1 1 1", "none of the components"),
    ("chemical: salt | 58 | Na+ + Cl-", "Cl- isn't a component"),
    ("chemical: lye | 0 | Na+ + OH-", "isn't a molar mass"),
    ("chemical: lye | 40", "expected NAME"),
    ("chemical: a: b | 40 | Na+ + OH-", "can't hold a colon"),
    ("chemical: swap | 40 | Na+ + OH-", "a recipe couldn't use it"),
    ("solid: SWAP | 40 | Na+ + OH- | 1 1 1", "a recipe couldn't use it"),
    ("chemical: lye | 40 | Na+ OH-", "isn't a species with an optional count"),
    ("acid: HCO3- | 1 1 1", "needs one ="),
    ("chemical: | 40 | Na+ + OH-", "can't be blank"),
  )
  message = refusal("{settings}\n{line}")
  expect message.starts_with("7: ") and message.contains(reason)
}

test "bad or missing settings are refused" {
  (good, bad, reason) = each(
    ("0 20 30", "0 20 20", "1: the temperatures have to rise"),
    ("0 20 30", "20", "1: a table needs at least two"),
    ("0 20 30", "0 20 101", "1: \"101\" isn't from -50 to 100"),
    ("concentration: 10", "concentration: 0", "2: the limit has to be"),
    ("strength: 5", "strength: 0", "3: the limit has to be"),
    ("Na+", "Na+ Na+", "4: Na+ is listed twice"),
    ("Na+", "Na++", "4: \"Na++\" isn't a species"),
    ("Na+", "H+", "4: H+ is listed twice"),
    ("ideal", "pitzer", "6: the activity model has to be"),
    ("max concentration: 10", "", "0: the table needs a line for \"max concentration\""),
    ("acid:", "#", "0: the table needs an acid line"),
  )
  expect refusal(settings.replace(good, bad)).starts_with(reason)
}

test "two substances can't share a name" {
  expect refusal("{settings}\nchemical: Lye | 40 | Na+ + OH-\nsolid: lye | 40 | Na+ + OH- | 1 1 1")
    == "8: \"lye\" is listed twice"
}
