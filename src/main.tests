// These tests run the real main on a simulated machine.
import random
import server/scenarios { CommandResult, run_command, start_command, write_file }
import ./model { Bottle, degrees }
import ./samples { Opening, alkali_table, brine, stop_bath, syrup, table_text }

// Sets up a new machine with the files "table", "shelf1", "shelf2" and so on, and passes `scene`
// the operands that name them.
fn with_files(table: Str, shelves: [Str], scene: fn(Str)) {
  names = List.filled_by(shelves.size, at => "shelf{at + 1}")
  scenarios.run(main, autostart: false, () => {
    write_file("table", table)
    for at, shelf in shelves { write_file(names[at], shelf) }
    scene("table {names.join(" ")}")
  })
}

pub fn run_shelves(table: Str, shelves: [Str], options: Str = "") -> CommandResult {
  var result: CommandResult? = none
  with_files(table, shelves, operands => { result = run_command("{operands} {options}") })
  result else panic("the command wasn't run")
}

pub fn run_shelf(table: Str, shelf: Str, options: Str = "") -> CommandResult {
  run_shelves(table, [shelf], options)
}

pub fn refused(message: Str) -> CommandResult {
  CommandResult { exit_code: 2, stderr: "darkroom: {message}\n" }
}

test "a report covers each recipe" with scenarios {
  stdout = """
    Brine (1000 mL)
      At 0.0 °C: crystals
        18.38 g of sylvite
        pH 7.50, ionic strength 0.32 mol/L
      Lowest clear storage temperature: 7.7 °C (below that, crystals of sylvite)
      Dilution for 0.0 to 20.0 °C: add 583 mL of water, to make 1583 mL

    Stop bath (500 mL)
      At 0.0 °C: clear
        pH 3.00, ionic strength 0.00 mol/L
      Lowest clear storage temperature: 0.0 °C (the table can't vouch for lower)
      Dilution for 0.0 to 20.0 °C: none needed
      Note: the table has no solid that Ac- could form here.

    """
  expect run_shelves(table_text, [brine, stop_bath], "--cold 0")
    == CommandResult { exit_code: 1, stdout }
}

test "a night that's colder than the table is uncertain, but its crystals at 0 °C aren't"
    with scenarios {
  stdout = """
    Brine (1000 mL)
      At -2.5 °C: uncertain
        The table goes no colder than 0.0 °C.
        A rough estimate, at 0.0 °C:
          18.38 g of sylvite
          pH 7.50, ionic strength 0.32 mol/L
      At 0.0 °C: crystals
        18.38 g of sylvite
        pH 7.50, ionic strength 0.32 mol/L
      Lowest clear storage temperature: 7.7 °C (below that, crystals of sylvite)
      Dilution for -2.5 to 20.0 °C: uncertain, since the table doesn't cover all of that

    """
  expect run_shelf(table_text, brine, "--cold -2.5") == CommandResult { exit_code: 1, stdout }
}

test "a recipe that's stronger than the table is uncertain" with scenarios {
  stdout = """
    Syrup (1000 mL)
      At 5.0 °C: uncertain
        The concentration is 12.00 mol/L, over the table's limit of 10.
        A rough estimate, at 5.0 °C:
          pH 1.96, ionic strength 0.01 mol/L
      Lowest clear storage temperature: none that the table can vouch for
      Dilution for 5.0 to 20.0 °C: add 210 mL of water, to make 1210 mL
      Note: the table has no solid that Ac- could form here.

    """
  expect run_shelf(table_text, syrup) == CommandResult { exit_code: 3, stdout }
}

test "a bottle that's clear at night isn't passed if it has crystals on the way there"
    with scenarios {
  stdout = """
    Brine (1000 mL)
      At 5.0 °C: clear
        pH 7.37, ionic strength 0.50 mol/L
      At 31.8 °C: crystals
        0.22 g of sylvite
        pH 6.85, ionic strength 0.50 mol/L
      Lowest clear storage temperature: 0.0 °C (the table can't vouch for lower), and keep it at 31.7 °C or below
      Dilution for 5.0 to 32.0 °C: add 20 mL of water, to make 1020 mL

    """
  table = table_text.replace("1 0 -1", "-1 0 1")
  expect run_shelf(table, brine, "--room 32") == CommandResult { exit_code: 1, stdout }
}

test "a night that's colder than the table doesn't hide the crystals within it" with scenarios {
  shelf = """
    recipe: Soda
    sodium carbonate: 150 g
    water to make: 1 L
    recipe: Weak soda
    sodium carbonate: 20 g
    water to make: 1 L
    """
  stdout = """
    Soda (1000 mL)
      At -2.0 °C: uncertain
        The table goes no colder than 0.0 °C.
        A rough estimate, at 0.0 °C:
          217.03 g of washing soda
          pH 12.25, ionic strength 1.97 mol/L
      At 0.0 °C: crystals
        217.03 g of washing soda
        pH 12.25, ionic strength 1.97 mol/L
      Lowest clear storage temperature: 13.6 °C (below that, crystals of washing soda)
      Dilution for -2.0 to 20.0 °C: uncertain, since the table doesn't cover all of that

    Weak soda (1000 mL)
      At -2.0 °C: uncertain
        The table goes no colder than 0.0 °C.
        A rough estimate, at 0.0 °C:
          pH 12.07, ionic strength 0.56 mol/L
      Lowest clear storage temperature: 0.0 °C (the table can't vouch for lower)
      Dilution for -2.0 to 20.0 °C: uncertain, since the table doesn't cover all of that

    """
  expect run_shelf(samples.soda_table(), shelf, "--cold -2")
    == CommandResult { exit_code: 1, stdout }
}

// Its salt comes out in the warm.
const warm_salt_table = samples.ideal.table("K+ X-", "solid: warm salt | 100 | K+ + X- | -0.7 0.2")
const weak_bath = "recipe: Weak bath\nwarm salt: 20 g\nwater to make: 1 L\n"

test "a liquid that's too strong at night doesn't hide the crystals of a warmer hour"
    with scenarios {
  stdout = """
    Strong bath (1000 mL)
      At 5.0 °C: uncertain
        The ionic strength is 1.85 mol/L, over the table's limit of 1.5.
        A rough estimate, at 5.0 °C:
          14.54 g of warm salt
          pH 7.37, ionic strength 1.85 mol/L
      At 10.9 °C: crystals
        50.20 g of warm salt
        pH 7.25, ionic strength 1.50 mol/L
      Lowest clear storage temperature: none that the table can vouch for
      Dilution for 5.0 to 20.0 °C: add 829 mL of water, to make 1829 mL

    """
  table = warm_salt_table.replace("strength: 3", "strength: 1.5")
  shelf = "recipe: Strong bath\nwarm salt: 200 g\nwater to make: 1 L\n"
  expect run_shelf(table, shelf) == CommandResult { exit_code: 1, stdout }

  // Up to here, its crystals are only a rough estimate.
  expect run_shelf(table, shelf, "--room 10.8").exit_code == 3
  expect run_shelf(table, shelf, "--room 10.9").exit_code == 1
}

test "a night that's colder than the table is only uncertain if there are no crystals within it"
    with scenarios {
  stdout = """
    Weak bath (1000 mL)
      At -2.0 °C: uncertain
        The table goes no colder than 0.0 °C.
        A rough estimate, at 0.0 °C:
          pH 7.47, ionic strength 0.20 mol/L
      Lowest clear storage temperature: 0.0 °C (the table can't vouch for lower)
      Dilution for -2.0 to 20.0 °C: uncertain, since the table doesn't cover all of that

    """
  expect run_shelf(warm_salt_table, weak_bath, "--cold -2")
    == CommandResult { exit_code: 3, stdout }
}

// The acid is only strong enough to pass the limit from 5 to 15 °C, and the sugar comes out at 17.
test "a clear night and then a doubt don't hide the crystals beyond them" with scenarios {
  table = Opening { ..samples.round_numbers, max_strength: 0.1 }.table(
    "S A-",
    """
      solid: sugar | 100 | S | 0 0 1
      acid: HA = H+ + A- | 4 0 4
      chemical: sour | 100 | HA
      """,
  )
  shelf = "recipe: Drops\nsugar: 20 g\nsour: 100 g\nwater to make: 1 L"
  result = run_shelf(table, shelf, "--cold 0")
  expect result.exit_code == 1
  expect result.stdout.lines().filter(line => line.starts_with("  At ")).join(",")
    == "  At 0.0 °C: clear,  At 5.1 °C: uncertain,  At 17.0 °C: crystals"
}

test "--details lists the ions and the salts that could form" with scenarios {
  details = """
      Dissolved at 20.0 °C, in mol/L:
        K+   0.500000
        Cl-  0.500000
        H+      trace
        OH-     trace
      Saturation at 20.0 °C, where 100% makes crystals:
        sylvite  25.0%

    """
  expect run_shelf(table_text, brine, "-c 20 --details").stdout.ends_with(details)
  expect run_shelf(table_text, brine, "-c 41 --details").stdout
    .contains("Dissolved at 40.0 °C (a rough estimate)")
}

// Starch is as soluble as the sugar, and twice as heavy. Candy never forms.
const sweets_table = samples.round_numbers.table(
  "S T",
  """
    solid: sugar | 100 | S | 1 0.5 0
    solid: candy | 300 | S + T | 0 0 0
    solid: starch | 200 | T | 1 0.5 0
    """,
)

test "every kind of crystal is named" with scenarios {
  start = """
    Sweets (1000 mL)
      At 0.0 °C: crystals
        80.00 g of starch
        40.00 g of sugar
        pH 7.50, ionic strength 0.00 mol/L
      Lowest clear storage temperature: 13.9 °C (below that, crystals of starch and sugar)

    """
  shelf = "recipe: Sweets\nsugar: 50 g\nstarch: 100 g\nwater to make: 1 L"
  expect run_shelf(sweets_table, shelf, "--cold 0").stdout.starts_with(start)
}

test "--details lists the salt that's nearest to coming out first" with scenarios {
  details = """
      Dissolved at 20.0 °C, in mol/L:
        T    0.500000
        S    0.000900
        H+      trace
        OH-     trace
      Saturation at 20.0 °C, where 100% makes crystals:
        starch  50.0%
        sugar    0.1%
        candy    0.0%

    """
  shelf = "recipe: Sweets\nsugar: 90 mg\nstarch: 100 g\nwater to make: 1 L"
  expect run_shelf(sweets_table, shelf, "--cold 20 --details").stdout.ends_with(details)
}

test "every reason for doubt is given" with scenarios {
  start = """
    Sludge (1000 mL)
      At 41.0 °C: uncertain
        The table goes no warmer than 40.0 °C.
        The concentration is 14.00 mol/L, over the table's limit of 10.
        The ionic strength is 7.00 mol/L, over the table's limit of 6.

    """
  shelf = "recipe: Sludge\nacetate: 700 g\nwater to make: 1 L"
  expect run_shelf(table_text, shelf, "--cold 41").stdout.starts_with(start)
}

test "a mixture that can't be solved gets no figures and no advice" with scenarios {
  stdout = """
    Brine (1000 mL)
      At 5.0 °C: uncertain
        No consistent mixture was found. Check the table's constants.
      Lowest clear storage temperature: none that the table can vouch for
      Dilution for 5.0 to 20.0 °C: none found, up to 1000 times the volume

    """
  expect run_shelf(samples.unsolvable_text, brine, "--details")
    == CommandResult { exit_code: 3, stdout }
}

test "a short table is enough if the room is said to be within it" with scenarios {
  table = table_text.replace("0 20 40", "0 5 10")
  expect run_shelf(table, stop_bath, "--room 10").stdout.contains("5.0 to 10.0 °C: none needed")
  expect run_shelf(table, stop_bath, "--room 20").exit_code == 3
}

test "a table that stops short of the room doesn't pass a bottle as clear" with scenarios {
  stdout = """
    Weak bath (1000 mL)
      At 5.0 °C: clear
        pH 7.37, ionic strength 0.20 mol/L
      At 10.1 °C: uncertain
        The table goes no warmer than 10.0 °C.
        A rough estimate, at 10.0 °C:
          pH 7.26, ionic strength 0.20 mol/L
      Lowest clear storage temperature: 0.0 °C (the table can't vouch for lower)
      Dilution for 5.0 to 20.0 °C: uncertain, since the table doesn't cover all of that

    """
  table = warm_salt_table.replace("0 30", "0 10").replace("13.83", "14.53")
  expect run_shelf(table, weak_bath) == CommandResult { exit_code: 3, stdout }
}

test "leaving out --room is like giving 20 °C or a warmer night's, whatever the table covers"
    with scenarios {
  temperatures = each("0 20 40", "0 5 10", "0 5 19.9", "20.1 25 30", "30 35 40")
  table = table_text.replace("0 20 40", temperatures)
  for (cold, room) in [("-2", "20"), ("5", "20"), ("19.9", "20"), ("20.1", "20.1"), ("35", "35")] {
    expect run_shelves(table, [brine, stop_bath], "--cold {cold}")
      == run_shelves(table, [brine, stop_bath], "--cold {cold} --room {room}")
  }
}

fn expect_model(bottle: Bottle, cold: Int, room: Int, marks: Int? = none) {
  table = samples.sugar_text(bottle.pks.map(pk => "{pk}").join(" "))
  shelf = "recipe: Syrup\nsugar: {bottle.grams} g\nwater to make: {bottle.millilitres} mL"
  option = marks.map(each => " --marks {each}") else ""
  stdout = bottle.report(cold, room, marks else 1)
  expect run_shelf(table, shelf, "--cold {degrees(cold)} --room {degrees(room)}{option}")
    == CommandResult { exit_code: bottle.exit_code(cold, room), stdout }
}

// The sugar is least soluble in the cold, in the warm, in the middle and at both ends.
test "the report matches a plain model, wherever the night and the room fall" with scenarios {
  pks = each([1.0, 0.5, 0.0], [0.0, 0.5, 1.0], [0.0, 1.0, 0.0], [1.0, 0.0, 1.0])
  temperatures = [-1, 0, 100, 200, 201]
  for at, cold in temperatures {
    for room in temperatures[at..] {
      expect_model(Bottle { pks, grams: 50.0, millilitres: 999 }, cold, room)
    }
  }
}

// The fractions keep a bottle from being exactly saturated or exactly at the table's limit, where
// rounding would decide.
test "the report matches that model for any bottle" (seed: u64) with scenarios {
  var rng = random.new(seed)
  millilitres = rng.between(1, 9) * 10.pow(rng.below(4))
  grams = F64(rng.between(0, millilitres * 12 / 10.pow(rng.between(1, 3)))) + 0.0625
  var pks = [0.0; 3]
  for edit pk in pks { pk = F64(rng.between(-4, 10)) / 4.0 + 0.015625 }
  cold = rng.between(-10, 205)
  room = rng.between(cold, 210)
  marks = rng.between(1, 10.pow(rng.between(1, 3)))
  expect_model(Bottle { pks, grams, millilitres }, cold, room)
  expect_model(Bottle { pks, grams, millilitres }, cold, room, marks)
}

// A litre holds 0.1 g, so these need from 985 to 1,005 times their volume.
test "the report matches that model near the limit of dilution" (seed: u64) with scenarios {
  var rng = random.new(seed)
  millilitres = rng.between(100, 9000)
  grams = F64(millilitres * rng.between(985, 1005) / 1250) / 8.0 + 0.015625
  bottle = Bottle { pks: [3.0; 3], grams, millilitres }
  marks = rng.between(1, 1000)
  expect_model(bottle, 200, 200)
  expect_model(bottle, 200, 200, marks)
}

const example_shelf: Str = embed "../examples/shelf.txt"
const example_report: Str = embed "../examples/report.txt"

test "the example gives the report that's kept beside it" with scenarios {
  expect run_shelf(samples.example_table, example_shelf, each("--cold 2", "--cold 2 --marks 1"))
    == CommandResult { exit_code: 1, stdout: example_report }
}

test "the exit code is 0 only if every recipe is clear" with scenarios {
  expect run_shelf(table_text, stop_bath).exit_code == 0
  expect run_shelves(table_text, [syrup, stop_bath]).exit_code == 3
  expect run_shelves(table_text, [syrup, brine, stop_bath]).exit_code == 1
}

// Word processors end a line with U+2028, and old Macs with CR alone.
test "a comment doesn't hide the ingredient on the next line" with scenarios {
  ending = each("\u{2028}", "\r")
  shelf = "recipe: Brine\nwater to make: 1 L\n# The salt{ending}sylvite: 50 g\n"
  expect run_shelf(table_text, shelf) == run_shelf(table_text, brine)
}

test "files that are pasted with no-break spaces give the same report" with scenarios {
  recipe = " \n #Fizzy\nrecipe: Fizz\n baking soda: 50 g \nwater to make: 1 L\n"
  space = each("\u{a0}", "\u{202f}")
  typed = run_shelf(table_text, recipe)
  expect typed.exit_code == 1
  expect run_shelf(table_text, recipe.replace(" ", space)) == typed
  expect run_shelf(table_text.replace(" ", space), recipe) == typed
}

test "an unbalanced reaction is refused, even if no recipe uses it" with scenarios {
  table = table_text.replace("HCO3- = H+ + CO3-2", "HCO3- = 2 H+ + CO3-2")
  expect run_shelf(table, stop_bath)
    == refused("table:9: the charges don't balance: -1 on the left and 0 on the right")
}

test "a charge that's written as in a textbook is refused" with scenarios {
  (name, ions, solid, grams) = each(
    ("Mg2+", "Mg2+ SO42-", "246.47 | Mg2+ + SO42- + 7 H2O | -0.5 -0.9", 300),
    ("SO42-", "Na+ SO42-", "142.04 | Na+ + SO42- | 0.5 -0.9", 50),
    ("[Fe(CN)6]3-", "K+ [Fe(CN)6]3-", "329.24 | K+ + [Fe(CN)6]3- | -0.5 -0.9", 100),
  )
  advice = "write a larger charge after its sign, as in Mg+2 or SO4-2, "
    + "or mark a true single one with square brackets, as in [I3]-"
  table = samples.ideal.table(ions, "solid: salt | {solid}")
  shelf = "recipe: Bath\nsalt: {grams} g\nwater to make: 1 L\n"
  expect run_shelf(table, shelf)
    == refused("table:5: the charge of \"{name}\" is unclear: {advice}")
}

test "a true single charge can follow a digit" with scenarios {
  salts = """
    solid: potassium nitrate | 101.10 | K+ + NO3- | -0.2 -1.1
    solid: ammonium triiodide | 398.75 | NH4+ + [I3]- | -0.5 -0.9
    chemical: ammonium nitrate | 80.04 | NH4+ + NO3-
    chemical: potassium triiodide | 419.81 | K+ + [I3]-
    """
  shelf = """
    recipe: Single charges
    ammonium nitrate: 20 g
    potassium triiodide: 10 g
    water to make: 1 L
    """
  stdout = """
    Single charges (1000 mL)
      At 5.0 °C: clear
        pH 7.37, ionic strength 0.27 mol/L
      Lowest clear storage temperature: 0.0 °C (the table can't vouch for lower)
      Dilution for 5.0 to 20.0 °C: none needed

    """
  table = samples.ideal.table("NH4+ NO3- K+ [I3]-", salts)
  expect run_shelf(table, shelf) == CommandResult { exit_code: 0, stdout }
}

test "a chemical whose name a recipe would take for a comment is refused" with scenarios {
  table = table_text.replace("sylvite", "#1 salt")
  shelf = "recipe: Brine\n#1 salt: 50 g\nwater to make: 1 L\n"
  result = run_shelf(table, shelf)
  expect result is CommandResult { exit_code: 2, stdout: "", .. }
  expect result.stderr.starts_with("darkroom: table:18: ")
}

test "a bad file or option stops the run before anything is printed" with scenarios {
  expect run_shelves(table_text, [stop_bath, ""])
    == refused("shelf2: there's no recipe in this file")
  expect run_shelf(table_text, stop_bath, "gone") == refused("gone: no such file or folder")
  expect run_shelves(table_text, []) is CommandResult { exit_code: 2, stdout: "", .. }
  expect run_shelf(table_text, stop_bath, each("--cold 1.25", "--cold x", "--room 4"))
    is CommandResult { exit_code: 2, stdout: "", .. }
}

test "a report that can't be printed isn't a success" with scenarios {
  with_files(table_text, [stop_bath], operands => {
    process = start_command(operands)
    process.close_output()
    expect process.wait_for_exit(1m) == 2
  })
}

test "the water is rounded up to a mark, and a clear bottle still needs none" with scenarios {
  shelf = """
    recipe: Soda
    sodium carbonate: 200 g
    water to make: 1 L
    recipe: Weak soda
    sodium carbonate: 20 g
    water to make: 1 L
    """
  stdout = """
    Soda (1000 mL)
      At 4.0 °C: crystals
        302.33 g of washing soda
        pH 12.17, ionic strength 2.49 mol/L
      Lowest clear storage temperature: 19.0 °C (below that, crystals of washing soda)
      Dilution for 4.0 to 20.0 °C: add 1300 mL of water, to make 2300 mL

    Weak soda (1000 mL)
      At 4.0 °C: clear
        pH 11.96, ionic strength 0.56 mol/L
      Lowest clear storage temperature: 0.0 °C (the table can't vouch for lower)
      Dilution for 4.0 to 20.0 °C: none needed

    """
  expect run_shelf(alkali_table, shelf, "--cold 4 --marks 50")
    == CommandResult { exit_code: 1, stdout }
}

test "it's the water that's rounded, and not the volume to make or a swap's recipe" with scenarios {
  shelf = """
    recipe: Quart of soda
    sodium carbonate: 120 g
    swap: sodium carbonate | potassium carbonate
    water to make: 946 mL
    """
  stdout = """
    Quart of soda (946 mL)
      At 4.0 °C: crystals
        99.19 g of washing soda
        pH 12.17, ionic strength 2.49 mol/L
      Lowest clear storage temperature: 10.5 °C (below that, crystals of washing soda)
      Dilution for 4.0 to 20.0 °C: add 500 mL of water, to make 1446 mL
      Swap for 4.0 to 20.0 °C: 38% of sodium carbonate
        sodium carbonate: 74.4 g
        potassium carbonate: 59.462 g
        water to make: 946 mL

    """
  expect run_shelf(alkali_table, shelf, "--cold 4 --marks 100")
    == CommandResult { exit_code: 1, stdout }
}

test "water that's already on a mark stays as it is" with scenarios {
  shelf = """
    recipe: On a mark
    sodium carbonate: 91.5 g
    water to make: 1 L
    recipe: Between marks
    sodium carbonate: 92 g
    water to make: 1 L
    """
  stdout = """
    On a mark (1000 mL)
      At 4.0 °C: crystals
        9.42 g of washing soda
        pH 12.17, ionic strength 2.49 mol/L
      Lowest clear storage temperature: 4.7 °C (below that, crystals of washing soda)
      Dilution for 4.0 to 20.0 °C: add 40 mL of water, to make 1040 mL

    Between marks (1000 mL)
      At 4.0 °C: crystals
        10.77 g of washing soda
        pH 12.17, ionic strength 2.49 mol/L
      Lowest clear storage temperature: 4.8 °C (below that, crystals of washing soda)
      Dilution for 4.0 to 20.0 °C: add 60 mL of water, to make 1060 mL

    """
  expect run_shelf(alkali_table, shelf, "--cold 4 --marks 20")
    == CommandResult { exit_code: 1, stdout }
}

test "the water is rounded up even if a lower mark is nearer" with scenarios {
  shelf = """
    recipe: Strong soda
    sodium carbonate: 198 g
    water to make: 1 L
    """
  stdout = """
    Strong soda (1000 mL)
      At 4.0 °C: crystals
        296.94 g of washing soda
        pH 12.17, ionic strength 2.49 mol/L
      Lowest clear storage temperature: 18.8 °C (below that, crystals of washing soda)
      Dilution for 4.0 to 20.0 °C: add 1270 mL of water, to make 2270 mL

    """
  expect run_shelf(alkali_table, shelf, "--cold 4 --marks 10")
    == CommandResult { exit_code: 1, stdout }
}

test "the water for an uncertain recipe is rounded too" with scenarios {
  shelf = """
    recipe: Potash
    potassium carbonate: 375 g
    water to make: 500 mL
    """
  stdout = """
    Potash (500 mL)
      At 4.0 °C: uncertain
        The concentration is 16.28 mol/L, over the table's limit of 10.
        The ionic strength is 16.27 mol/L, over the table's limit of 8.
        A rough estimate, at 4.0 °C:
          pH 12.47, ionic strength 16.27 mol/L
      Lowest clear storage temperature: none that the table can vouch for
      Dilution for 4.0 to 20.0 °C: add 750 mL of water, to make 1250 mL

    """
  expect run_shelf(alkali_table, shelf, "--cold 4 --marks 250")
    == CommandResult { exit_code: 3, stdout }
}

test "the limit of a thousand times the volume applies to the rounded water" with scenarios {
  shelf = """
    recipe: One drop
    sodium carbonate: 200 mg
    water to make: 1 mL
    recipe: Two drops
    sodium carbonate: 400 mg
    water to make: 2 mL
    """
  stdout = """
    One drop (1 mL)
      At 4.0 °C: crystals
        0.30 g of washing soda
        pH 12.17, ionic strength 2.49 mol/L
      Lowest clear storage temperature: 19.0 °C (below that, crystals of washing soda)
      Dilution for 4.0 to 20.0 °C: none found, up to 1000 times the volume

    Two drops (2 mL)
      At 4.0 °C: crystals
        0.60 g of washing soda
        pH 12.17, ionic strength 2.49 mol/L
      Lowest clear storage temperature: 19.0 °C (below that, crystals of washing soda)
      Dilution for 4.0 to 20.0 °C: add 1000 mL of water, to make 1002 mL

    """
  expect run_shelf(alkali_table, shelf, "--cold 4 --marks 1000")
    == CommandResult { exit_code: 1, stdout }
}

test "marks that aren't a whole number from 1 to 1000 are refused" with scenarios {
  marks = each("0", "2.5", "1001", "-50", "50mL", "1e2", "99999999999999999999", "")
  result = run_shelf(table_text, brine, "--marks {marks}")
  expect result is CommandResult { exit_code: 2, stdout: "", .. }
  expect result.stderr.contains("--marks")
}

fn run_silver_bath(millilitres: Int, marks: Int) -> CommandResult {
  shelf = "recipe: Bath\nsylvite: 50 g\nhorn silver: 1.3 g\nwater to make: {millilitres} mL"
  run_shelf(samples.silver_text(6), shelf, "--marks {marks}")
}

fn advised_water(report: Str) -> Int? {
  rest = try report.cut_text(": add ").1
  rest.cut(' ').0.to_int()
}

// This bath needs 553 mL, but 750 or 1000 mL bring out its silver.
test "the bottle is clear with the water that's advised, whatever the marks" (marks: Marks)
    with scenarios {
  water = advised_water(run_silver_bath(1000, marks).stdout) else panic("none was advised")
  expect water % marks == 0 and water >= 553
  expect run_silver_bath(1000 + water, 1).exit_code == 0

  rounded = 553.round_up(marks)
  expect water == rounded or run_silver_bath(1000 + rounded, 1).exit_code == 1
}

test "a mark that would bring out crystals isn't advised" with scenarios {
  expect run_silver_bath(2000, 1).stdout.contains(" g of horn silver")
  plain = run_silver_bath(1000, 1)
  stdout = plain.stdout.replace("553 mL of water, to make 1553", "80000 mL of water, to make 81000")
  expect stdout != plain.stdout and run_silver_bath(1000, 1000) == CommandResult { ..plain, stdout }
}

const bromide_table = samples.soda_table(
  "Na+ CO3-2 Br-",
  "solid: sodium bromide dihydrate | 138.92 | Na+ + Br- + 2 H2O | -1.09 -1.13 -1.16 -1.20",
)

test "a recipe that's exactly at the concentration limit is covered" with scenarios {
  shelf = """
    recipe: At the limit
    sodium bromide dihydrate: 694.6 g
    water to make: 1 L
    recipe: Just over
    sodium bromide dihydrate: 694.601 g
    water to make: 1 L
    recipe: At the limit once diluted
    sodium bromide dihydrate: 694.6 g
    water to make: 991 mL
    recipe: Soda at the limit
    sodium carbonate: 1059.9 g
    water to make: 3 L
    """
  stdout = """
    At the limit (1000 mL)
      At 5.0 °C: clear
        pH 7.37, ionic strength 5.00 mol/L
      Lowest clear storage temperature: 0.0 °C (the table can't vouch for lower)
      Dilution for 5.0 to 20.0 °C: none needed

    Just over (1000 mL)
      At 5.0 °C: uncertain
        The concentration is 10.00 mol/L, over the table's limit of 10.
        A rough estimate, at 5.0 °C:
          pH 7.37, ionic strength 5.00 mol/L
      Lowest clear storage temperature: none that the table can vouch for
      Dilution for 5.0 to 20.0 °C: add 10 mL of water, to make 1010 mL

    At the limit once diluted (991 mL)
      At 5.0 °C: uncertain
        The concentration is 10.09 mol/L, over the table's limit of 10.
        A rough estimate, at 5.0 °C:
          pH 7.37, ionic strength 5.05 mol/L
      Lowest clear storage temperature: none that the table can vouch for
      Dilution for 5.0 to 20.0 °C: add 9 mL of water, to make 1000 mL

    Soda at the limit (3000 mL)
      At 5.0 °C: crystals
        2106.44 g of washing soda
        pH 12.15, ionic strength 2.63 mol/L
      Lowest clear storage temperature: none that the table can vouch for
      Dilution for 5.0 to 20.0 °C: add 8474 mL of water, to make 11474 mL

    """
  expect run_shelf(bromide_table, shelf) == CommandResult { exit_code: 1, stdout }
}

const high_charge_table = samples.steady_water.table(
  "M+3 N+3 X-4",
  """
    solid: salt | 1000 | 4 M+3 + 3 X-4 | 23.7 23.7
    solid: pigment | 1000 | 4 N+3 + 3 X-4 | 28 28
    """,
)

test "a salt of highly charged ions is clear if it can all dissolve" with scenarios {
  shelf = """
    recipe: Salt
    salt: 50 g
    water to make: 1 L
    recipe: Pigment
    pigment: 50 g
    water to make: 1 L
    """
  stdout = """
    Salt (1000 mL)
      At 20.0 °C: clear
        pH 7.00, ionic strength 2.10 mol/L
      Lowest clear storage temperature: 0.0 °C (the table can't vouch for lower)
      Dilution for 20.0 °C: none needed

    Pigment (1000 mL)
      At 20.0 °C: crystals
        49.95 g of pigment
        pH 7.00, ionic strength 0.00 mol/L
      Lowest clear storage temperature: none that the table can vouch for
      Dilution for 20.0 °C: add 967368 mL of water, to make 968368 mL

    """
  expect run_shelf(high_charge_table, shelf, "--cold 20") == CommandResult { exit_code: 1, stdout }
}

const sparing_table =
  Opening { ..samples.steady_water, activity: "ideal" }.table("X", "solid: x | 100 | X | 3 3")

test "a thousand times the volume is tried last" with scenarios {
  shelf = """
    recipe: Just within
    x: 199 g
    water to make: 2 L
    recipe: Just beyond
    x: 201 g
    water to make: 2 L
    recipe: On a step
    x: 99.5 g
    water to make: 1 L
    """
  stdout = """
    Just within (2000 mL)
      At 5.0 °C: crystals
        198.80 g of x
        pH 7.00, ionic strength 0.00 mol/L
      Lowest clear storage temperature: none that the table can vouch for
      Dilution for 5.0 to 20.0 °C: add 1998000 mL of water, to make 2000000 mL

    Just beyond (2000 mL)
      At 5.0 °C: crystals
        200.80 g of x
        pH 7.00, ionic strength 0.00 mol/L
      Lowest clear storage temperature: none that the table can vouch for
      Dilution for 5.0 to 20.0 °C: none found, up to 1000 times the volume

    On a step (1000 mL)
      At 5.0 °C: crystals
        99.40 g of x
        pH 7.00, ionic strength 0.00 mol/L
      Lowest clear storage temperature: none that the table can vouch for
      Dilution for 5.0 to 20.0 °C: add 996709 mL of water, to make 997709 mL

    """
  expect run_shelf(sparing_table, shelf) == CommandResult { exit_code: 1, stdout }
}

test "the last mark within the limit isn't advised if it's less than is needed" with scenarios {
  shelf = """
    recipe: Limit on a mark
    x: 199 g
    water to make: 2 L
    recipe: Limit between marks
    x: 209.99 g
    water to make: 2100 mL
    """
  stdout = """
    Limit on a mark (2000 mL)
      At 5.0 °C: crystals
        198.80 g of x
        pH 7.00, ionic strength 0.00 mol/L
      Lowest clear storage temperature: none that the table can vouch for
      Dilution for 5.0 to 20.0 °C: add 1998000 mL of water, to make 2000000 mL

    Limit between marks (2100 mL)
      At 5.0 °C: crystals
        209.78 g of x
        pH 7.00, ionic strength 0.00 mol/L
      Lowest clear storage temperature: none that the table can vouch for
      Dilution for 5.0 to 20.0 °C: none found, up to 1000 times the volume

    """
  expect run_shelf(sparing_table, shelf, "--marks 1000") == CommandResult { exit_code: 1, stdout }
}
