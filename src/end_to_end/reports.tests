// What a report says of a bottle's crystals and its storage range.
import random
import server/scenarios { CommandResult }
import /src/main { run_shelf, run_shelves }
import /src/model { Bottle, degrees }
import /src/samples { Opening, brine, stop_bath, table_text }

const example_shelf: Str = embed "../../examples/shelf.txt"
const example_report: Str = embed "../../examples/report.txt"

// Starch is as soluble as the sugar, and twice as heavy. Candy never forms.
const sweets_table = samples.round_numbers.table(
  "S T",
  """
    solid: sugar | 100 | S | 1 0.5 0
    solid: candy | 300 | S + T | 0 0 0
    solid: starch | 200 | T | 1 0.5 0
    """,
)

const high_charge_table = samples.steady_water.table(
  "M+3 N+3 X-4",
  """
    solid: salt | 1000 | 4 M+3 + 3 X-4 | 23.7 23.7
    solid: pigment | 1000 | 4 N+3 + 3 X-4 | 28 28
    """,
)

// The whole report and the exit code have to be the plain model's.
pub fn expect_model(bottle: Bottle, cold: Int, room: Int, marks: Int? = none) {
  table = samples.sugar_text(bottle.pks.map(pk => "{pk}").join(" "))
  shelf = "recipe: Syrup\nsugar: {bottle.grams} g\nwater to make: {bottle.millilitres} mL"
  option = marks.map(each => " --marks {each}") else ""
  stdout = bottle.report(cold, room, marks else 1)
  expect run_shelf(table, shelf, "--cold {degrees(cold)} --room {degrees(room)}{option}")
    == CommandResult { exit_code: bottle.exit_code(cold, room), stdout }
}

test "the example gives the report that's kept beside it" with scenarios {
  expect run_shelf(samples.example_table, example_shelf, each("--cold 2", "--cold 2 --marks 1"))
    == CommandResult { exit_code: 1, stdout: example_report }
}

test "a report covers each recipe" with scenarios {
  stdout = """
    Brine (1000 mL)
      At 0.0 °C: crystals
        18.38 g of sylvite
        pH 7.50, ionic strength 0.32 mol/L
      Lowest clear storage temperature: 7.7 °C (below that, crystals of sylvite)
      Dilution for 0.0 to 20.0 °C: add 583 mL of water, to make 1583 mL

    Stop bath (500 mL)
      At 0.0 °C: clear
        pH 3.00, ionic strength 0.00 mol/L
      Lowest clear storage temperature: 0.0 °C (the table can't vouch for lower)
      Dilution for 0.0 to 20.0 °C: none needed
      Note: the table has no solid that Ac- could form here.

    """
  expect run_shelves(table_text, [brine, stop_bath], "--cold 0")
    == CommandResult { exit_code: 1, stdout }
}

test "every kind of crystal is named" with scenarios {
  start = """
    Sweets (1000 mL)
      At 0.0 °C: crystals
        80.00 g of starch
        40.00 g of sugar
        pH 7.50, ionic strength 0.00 mol/L
      Lowest clear storage temperature: 13.9 °C (below that, crystals of starch and sugar)

    """
  shelf = "recipe: Sweets\nsugar: 50 g\nstarch: 100 g\nwater to make: 1 L"
  expect run_shelf(sweets_table, shelf, "--cold 0").stdout.starts_with(start)
}

test "a bottle that's clear at night isn't passed if it has crystals on the way there"
    with scenarios {
  stdout = """
    Brine (1000 mL)
      At 5.0 °C: clear
        pH 7.37, ionic strength 0.50 mol/L
      At 31.8 °C: crystals
        0.22 g of sylvite
        pH 6.85, ionic strength 0.50 mol/L
      Lowest clear storage temperature: 0.0 °C (the table can't vouch for lower), and keep it at 31.7 °C or below
      Dilution for 5.0 to 32.0 °C: add 20 mL of water, to make 1020 mL

    """
  table = table_text.replace("1 0 -1", "-1 0 1")
  expect run_shelf(table, brine, "--room 32") == CommandResult { exit_code: 1, stdout }
}

test "one salt can set the bottom of the storage range, and another its top" with scenarios {
  opening = Opening {
    ..samples.ideal,
    temperatures: "0 40",
    water_pks: "14.94 13.53",
    max_strength: 8.0,
  }

  salts = """
    solid: warm salt | 100 | K+ + X- | -0.7 0.5
    solid: sugar | 200 | S | 0.9 -0.3
    """
  shelf = """
    recipe: Two-sided bath
    warm salt: 85 g
    sugar: 50 g
    water to make: 1 L
    """
  stdout = """
    Two-sided bath (1000 mL)
      At 12.0 °C: clear
        pH 7.24, ionic strength 0.85 mol/L
      At 26.9 °C: crystals
        0.10 g of warm salt
        pH 6.98, ionic strength 0.85 mol/L
      Lowest clear storage temperature: 9.0 °C (below that, crystals of sugar), and keep it at 26.8 °C or below
      Dilution for 12.0 to 32.0 °C: add 188 mL of water, to make 1188 mL

    """
  expect run_shelf(opening.table("K+ X- S", salts), shelf, "--cold 12 --room 32")
    == CommandResult { exit_code: 1, stdout }
}

test "a night above 20 °C is the room's temperature too, so crystals at 20 °C don't count"
    with scenarios {
  shelf = """
    recipe: Strong soda
    sodium carbonate: 240 g
    water to make: 1 L
    """
  stdout = """
    Strong soda (1000 mL)
      At 25.0 °C: clear
        pH 11.80, ionic strength 6.78 mol/L
      Lowest clear storage temperature: 22.1 °C (below that, crystals of washing soda)
      Dilution for 25.0 °C: none needed

    """
  expect run_shelf(samples.hard_water_table, shelf, "--cold 25")
    == CommandResult { exit_code: 0, stdout }
}

test "a trace of sediment decides the storage range and the water, as any crystals do"
    with scenarios {
  hard = """
    recipe: Soda in hard water
    sodium carbonate: 150 g
    calcite: 5 mg
    water to make: 1 L
    """
  stdout = """
    Soda in hard water (1000 mL)
      At 6.5 °C: crystals
        130.89 g of washing soda
        less than 0.01 g of calcite
        pH 12.12, ionic strength 2.87 mol/L
      Lowest clear storage temperature: none that the table can vouch for
      Dilution for 6.5 to 18.0 °C: add 54188 mL of water, to make 55188 mL

    Soda (1000 mL)
      At 6.5 °C: crystals
        130.89 g of washing soda
        pH 12.12, ionic strength 2.87 mol/L
      Lowest clear storage temperature: 13.6 °C (below that, crystals of washing soda)
      Dilution for 6.5 to 18.0 °C: add 480 mL of water, to make 1480 mL

    """
  expect run_shelves(samples.hard_water_table, [hard, samples.soda], "-c 6.5 -r 18")
    == CommandResult { exit_code: 1, stdout }
}

test "a salt of highly charged ions is clear if it can all dissolve" with scenarios {
  shelf = """
    recipe: Salt
    salt: 50 g
    water to make: 1 L
    recipe: Pigment
    pigment: 50 g
    water to make: 1 L
    """
  stdout = """
    Salt (1000 mL)
      At 20.0 °C: clear
        pH 7.00, ionic strength 2.10 mol/L
      Lowest clear storage temperature: 0.0 °C (the table can't vouch for lower)
      Dilution for 20.0 °C: none needed

    Pigment (1000 mL)
      At 20.0 °C: crystals
        49.95 g of pigment
        pH 7.00, ionic strength 0.00 mol/L
      Lowest clear storage temperature: none that the table can vouch for
      Dilution for 20.0 °C: add 967368 mL of water, to make 968368 mL

    """
  expect run_shelf(high_charge_table, shelf, "--cold 20") == CommandResult { exit_code: 1, stdout }
}

test "such a salt is clear if the strongest liquid that it could make would hold it"
    with scenarios {
  shelf = "recipe: Salt\nsalt: 100 g\nwater to make: 1 L\n"
  stdout = """
    Salt (1000 mL)
      At 20.0 °C: clear
        pH 7.00, ionic strength 3.20 mol/L
      Lowest clear storage temperature: 20.0 °C (the table can't vouch for lower)
      Dilution for 20.0 °C: none needed

    """
  expect run_shelf(samples.two_liquids_table, shelf, "--cold 20")
    == CommandResult { exit_code: 0, stdout }
}

test "--details lists the ions and the salts that could form" with scenarios {
  details = """
      Dissolved at 20.0 °C, in mol/L:
        K+   0.500000
        Cl-  0.500000
        H+      trace
        OH-     trace
      Saturation at 20.0 °C, where 100% makes crystals:
        sylvite  25.0%

    """
  expect run_shelf(table_text, brine, "-c 20 --details").stdout.ends_with(details)
  expect run_shelf(table_text, brine, "-c 41 --details").stdout
    .contains("Dissolved at 40.0 °C (a rough estimate)")
}

test "--details lists the salt that's nearest to coming out first" with scenarios {
  details = """
      Dissolved at 20.0 °C, in mol/L:
        T    0.500000
        S    0.000900
        H+      trace
        OH-     trace
      Saturation at 20.0 °C, where 100% makes crystals:
        starch  50.0%
        sugar    0.1%
        candy    0.0%

    """
  shelf = "recipe: Sweets\nsugar: 90 mg\nstarch: 100 g\nwater to make: 1 L"
  expect run_shelf(sweets_table, shelf, "--cold 20 --details").stdout.ends_with(details)
}

test "--details follows the note, and is for the liquid that the crystals leave" with scenarios {
  opening = Opening { ..samples.ideal, temperatures: "0 20", water_pks: "15 14", max_strength: 8.0 }
  substances = """
    solid: salt | 100 | K+ + X- | 1 0
    solid: sugar | 200 | S | 0 0
    chemical: acid | 100 | H+ + X-
    chemical: dye | 250 | Q
    """
  shelf = """
    recipe: Sour brine
    salt: 45 g
    acid: 30 g
    sugar: 80 g
    dye: 1 g
    water to make: 1 L
    """
  stdout = """
    Sour brine (1000 mL)
      At 0.0 °C: crystals
        25.00 g of salt
        pH 0.52, ionic strength 0.50 mol/L
      Lowest clear storage temperature: 10.3 °C (below that, crystals of salt)
      Dilution for 0.0 to 20.0 °C: add 847 mL of water, to make 1847 mL
      Note: the table has no solid that Q could form here.
      Dissolved at 0.0 °C, in mol/L:
        X-   0.500000
        S    0.400000
        H+   0.300000
        K+   0.200000
        Q    0.004000
        OH-     trace
      Saturation at 0.0 °C, where 100% makes crystals:
        salt   100.0%
        sugar   40.0%

    """
  expect run_shelf(opening.table("K+ X- S Q", substances), shelf, "--cold 0 --details")
    == CommandResult { exit_code: 1, stdout }
}

// The sugar is least soluble in the cold, in the warm, in the middle and at both ends.
test "the report matches a plain model, wherever the night and the room fall" with scenarios {
  pks = each([1.0, 0.5, 0.0], [0.0, 0.5, 1.0], [0.0, 1.0, 0.0], [1.0, 0.0, 1.0])
  temperatures = [-1, 0, 100, 200, 201]
  for at, cold in temperatures {
    for room in temperatures[at..] {
      expect_model(Bottle { pks, grams: 50.0, millilitres: 999 }, cold, room)
    }
  }
}

// The fractions keep a bottle from being exactly saturated or exactly at the table's limit, where
// rounding would decide.
test "the report matches that model for any bottle" (seed: u64) with scenarios {
  var rng = random.new(seed)
  millilitres = rng.between(1, 9) * 10.pow(rng.below(4))
  grams = F64(rng.between(0, millilitres * 12 / 10.pow(rng.between(1, 3)))) + 0.0625
  var pks = [0.0; 3]
  for edit pk in pks { pk = F64(rng.between(-4, 10)) / 4.0 + 0.015625 }
  cold = rng.between(-10, 205)
  room = rng.between(cold, 210)
  marks = rng.between(1, 10.pow(rng.between(1, 3)))
  expect_model(Bottle { pks, grams, millilitres }, cold, room)
  expect_model(Bottle { pks, grams, millilitres }, cold, room, marks)
}
