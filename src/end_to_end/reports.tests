// What a report says of a bottle's crystals and its storage range.
import random
import server/scenarios { CommandResult }
import /src/main { run_shelf, run_shelves }
import /src/model { Bottle, degrees }
import /src/samples { brine, stop_bath, table_text }

const example_shelf: Str = embed "../../examples/shelf.txt"
const example_report: Str = embed "../../examples/report.txt"

// Starch is as soluble as the sugar, and twice as heavy. Candy never forms.
const sweets_table = samples.round_numbers.table(
  "S T",
  """
    solid: sugar | 100 | S | 1 0.5 0
    solid: candy | 300 | S + T | 0 0 0
    solid: starch | 200 | T | 1 0.5 0
    """,
)

const high_charge_table = samples.steady_water.table(
  "M+3 N+3 X-4",
  """
    solid: salt | 1000 | 4 M+3 + 3 X-4 | 23.7 23.7
    solid: pigment | 1000 | 4 N+3 + 3 X-4 | 28 28
    """,
)

// The whole report and the exit code have to be the plain model's.
pub fn expect_model(bottle: Bottle, cold: Int, room: Int, marks: Int? = none) {
  table = samples.sugar_text(bottle.pks.map(pk => "{pk}").join(" "))
  shelf = "recipe: Syrup\nsugar: {bottle.grams} g\nwater to make: {bottle.millilitres} mL"
  option = marks.map(each => " --marks {each}") else ""
  stdout = bottle.report(cold, room, marks else 1)
  expect run_shelf(table, shelf, "--cold {degrees(cold)} --room {degrees(room)}{option}")
    == CommandResult { exit_code: bottle.exit_code(cold, room), stdout }
}

test "the example gives the report that's kept beside it" with scenarios {
  expect run_shelf(samples.example_table, example_shelf, each("--cold 2", "--cold 2 --marks 1"))
    == CommandResult { exit_code: 1, stdout: example_report }
}

test "a report covers each recipe" with scenarios {
  stdout = """
    Brine (1000 mL)
      At 0.0 °C: crystals
        18.38 g of sylvite
        pH 7.50, ionic strength 0.32 mol/L
      Lowest clear storage temperature: 7.7 °C (below that, crystals of sylvite)
      Dilution for 0.0 to 20.0 °C: add 583 mL of water, to make 1583 mL

    Stop bath (500 mL)
      At 0.0 °C: clear
        pH 3.00, ionic strength 0.00 mol/L
      Lowest clear storage temperature: 0.0 °C (the table can't vouch for lower)
      Dilution for 0.0 to 20.0 °C: none needed
      Note: the table has no solid that Ac- could form here.

    """
  expect run_shelves(table_text, [brine, stop_bath], "--cold 0")
    == CommandResult { exit_code: 1, stdout }
}

test "every kind of crystal is named" with scenarios {
  start = """
    Sweets (1000 mL)
      At 0.0 °C: crystals
        80.00 g of starch
        40.00 g of sugar
        pH 7.50, ionic strength 0.00 mol/L
      Lowest clear storage temperature: 13.9 °C (below that, crystals of starch and sugar)

    """
  shelf = "recipe: Sweets\nsugar: 50 g\nstarch: 100 g\nwater to make: 1 L"
  expect run_shelf(sweets_table, shelf, "--cold 0").stdout.starts_with(start)
}

test "a bottle that's clear at night isn't passed if it has crystals on the way there"
    with scenarios {
  stdout = """
    Brine (1000 mL)
      At 5.0 °C: clear
        pH 7.37, ionic strength 0.50 mol/L
      At 31.8 °C: crystals
        0.22 g of sylvite
        pH 6.85, ionic strength 0.50 mol/L
      Lowest clear storage temperature: 0.0 °C (the table can't vouch for lower), and keep it at 31.7 °C or below
      Dilution for 5.0 to 32.0 °C: add 20 mL of water, to make 1020 mL

    """
  table = table_text.replace("1 0 -1", "-1 0 1")
  expect run_shelf(table, brine, "--room 32") == CommandResult { exit_code: 1, stdout }
}

test "a salt of highly charged ions is clear if it can all dissolve" with scenarios {
  shelf = """
    recipe: Salt
    salt: 50 g
    water to make: 1 L
    recipe: Pigment
    pigment: 50 g
    water to make: 1 L
    """
  stdout = """
    Salt (1000 mL)
      At 20.0 °C: clear
        pH 7.00, ionic strength 2.10 mol/L
      Lowest clear storage temperature: 0.0 °C (the table can't vouch for lower)
      Dilution for 20.0 °C: none needed

    Pigment (1000 mL)
      At 20.0 °C: crystals
        49.95 g of pigment
        pH 7.00, ionic strength 0.00 mol/L
      Lowest clear storage temperature: none that the table can vouch for
      Dilution for 20.0 °C: add 967368 mL of water, to make 968368 mL

    """
  expect run_shelf(high_charge_table, shelf, "--cold 20") == CommandResult { exit_code: 1, stdout }
}

test "--details lists the ions and the salts that could form" with scenarios {
  details = """
      Dissolved at 20.0 °C, in mol/L:
        K+   0.500000
        Cl-  0.500000
        H+      trace
        OH-     trace
      Saturation at 20.0 °C, where 100% makes crystals:
        sylvite  25.0%

    """
  expect run_shelf(table_text, brine, "-c 20 --details").stdout.ends_with(details)
  expect run_shelf(table_text, brine, "-c 41 --details").stdout
    .contains("Dissolved at 40.0 °C (a rough estimate)")
}

test "--details lists the salt that's nearest to coming out first" with scenarios {
  details = """
      Dissolved at 20.0 °C, in mol/L:
        T    0.500000
        S    0.000900
        H+      trace
        OH-     trace
      Saturation at 20.0 °C, where 100% makes crystals:
        starch  50.0%
        sugar    0.1%
        candy    0.0%

    """
  shelf = "recipe: Sweets\nsugar: 90 mg\nstarch: 100 g\nwater to make: 1 L"
  expect run_shelf(sweets_table, shelf, "--cold 20 --details").stdout.ends_with(details)
}

// The sugar is least soluble in the cold, in the warm, in the middle and at both ends.
test "the report matches a plain model, wherever the night and the room fall" with scenarios {
  pks = each([1.0, 0.5, 0.0], [0.0, 0.5, 1.0], [0.0, 1.0, 0.0], [1.0, 0.0, 1.0])
  temperatures = [-1, 0, 100, 200, 201]
  for at, cold in temperatures {
    for room in temperatures[at..] {
      expect_model(Bottle { pks, grams: 50.0, millilitres: 999 }, cold, room)
    }
  }
}

// The fractions keep a bottle from being exactly saturated or exactly at the table's limit, where
// rounding would decide.
test "the report matches that model for any bottle" (seed: u64) with scenarios {
  var rng = random.new(seed)
  millilitres = rng.between(1, 9) * 10.pow(rng.below(4))
  grams = F64(rng.between(0, millilitres * 12 / 10.pow(rng.between(1, 3)))) + 0.0625
  var pks = [0.0; 3]
  for edit pk in pks { pk = F64(rng.between(-4, 10)) / 4.0 + 0.015625 }
  cold = rng.between(-10, 205)
  room = rng.between(cold, 210)
  marks = rng.between(1, 10.pow(rng.between(1, 3)))
  expect_model(Bottle { pks, grams, millilitres }, cold, room)
  expect_model(Bottle { pks, grams, millilitres }, cold, room, marks)
}
