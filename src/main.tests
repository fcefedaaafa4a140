// These tests run the real main on a simulated machine.
import server/scenarios { CommandResult, run_command, start_command, write_file }
import ./samples { Opening, brine, stop_bath, syrup, table_text }

// Sets up a new machine with the files "table", "shelf1", "shelf2" and so on, and passes `scene`
// the operands that name them.
fn with_files(table: Str, shelves: [Str], scene: fn(Str)) {
  names = List.filled_by(shelves.size, at => "shelf{at + 1}")
  scenarios.run(main, autostart: false, () => {
    write_file("table", table)
    for at, shelf in shelves { write_file(names[at], shelf) }
    scene("table {names.join(" ")}")
  })
}

pub fn run_shelves(table: Str, shelves: [Str], options: Str = "") -> CommandResult {
  var result: CommandResult? = none
  with_files(table, shelves, operands => { result = run_command("{operands} {options}") })
  result else panic("the command wasn't run")
}

pub fn run_shelf(table: Str, shelf: Str, options: Str = "") -> CommandResult {
  run_shelves(table, [shelf], options)
}

pub fn refused(message: Str) -> CommandResult {
  CommandResult { exit_code: 2, stderr: "darkroom: {message}\n" }
}

test "a night that's colder than the table is uncertain, but its crystals at 0 °C aren't"
    with scenarios {
  stdout = """
    Brine (1000 mL)
      At -2.5 °C: uncertain
        The table goes no colder than 0.0 °C.
        A rough estimate, at 0.0 °C:
          18.38 g of sylvite
          pH 7.50, ionic strength 0.32 mol/L
      At 0.0 °C: crystals
        18.38 g of sylvite
        pH 7.50, ionic strength 0.32 mol/L
      Lowest clear storage temperature: 7.7 °C (below that, crystals of sylvite)
      Dilution for -2.5 to 20.0 °C: uncertain, since the table doesn't cover all of that

    """
  expect run_shelf(table_text, brine, "--cold -2.5") == CommandResult { exit_code: 1, stdout }
}

test "a recipe that's stronger than the table is uncertain" with scenarios {
  stdout = """
    Syrup (1000 mL)
      At 5.0 °C: uncertain
        The concentration is 12.00 mol/L, over the table's limit of 10.
        A rough estimate, at 5.0 °C:
          pH 1.96, ionic strength 0.01 mol/L
      Lowest clear storage temperature: none that the table can vouch for
      Dilution for 5.0 to 20.0 °C: add 210 mL of water, to make 1210 mL
      Note: the table has no solid that Ac- could form here.

    """
  expect run_shelf(table_text, syrup) == CommandResult { exit_code: 3, stdout }
}

test "a night that's colder than the table doesn't hide the crystals within it" with scenarios {
  shelf = """
    recipe: Soda
    sodium carbonate: 150 g
    water to make: 1 L
    recipe: Weak soda
    sodium carbonate: 20 g
    water to make: 1 L
    """
  stdout = """
    Soda (1000 mL)
      At -2.0 °C: uncertain
        The table goes no colder than 0.0 °C.
        A rough estimate, at 0.0 °C:
          217.03 g of washing soda
          pH 12.25, ionic strength 1.97 mol/L
      At 0.0 °C: crystals
        217.03 g of washing soda
        pH 12.25, ionic strength 1.97 mol/L
      Lowest clear storage temperature: 13.6 °C (below that, crystals of washing soda)
      Dilution for -2.0 to 20.0 °C: uncertain, since the table doesn't cover all of that

    Weak soda (1000 mL)
      At -2.0 °C: uncertain
        The table goes no colder than 0.0 °C.
        A rough estimate, at 0.0 °C:
          pH 12.07, ionic strength 0.56 mol/L
      Lowest clear storage temperature: 0.0 °C (the table can't vouch for lower)
      Dilution for -2.0 to 20.0 °C: uncertain, since the table doesn't cover all of that

    """
  expect run_shelf(samples.soda_table(), shelf, "--cold -2")
    == CommandResult { exit_code: 1, stdout }
}

// Its salt comes out in the warm.
const warm_salt_table = samples.ideal.table("K+ X-", "solid: warm salt | 100 | K+ + X- | -0.7 0.2")
const weak_bath = "recipe: Weak bath\nwarm salt: 20 g\nwater to make: 1 L\n"

test "a liquid that's too strong at night doesn't hide the crystals of a warmer hour"
    with scenarios {
  stdout = """
    Strong bath (1000 mL)
      At 5.0 °C: uncertain
        The ionic strength is 1.85 mol/L, over the table's limit of 1.5.
        A rough estimate, at 5.0 °C:
          14.54 g of warm salt
          pH 7.37, ionic strength 1.85 mol/L
      At 10.9 °C: crystals
        50.20 g of warm salt
        pH 7.25, ionic strength 1.50 mol/L
      Lowest clear storage temperature: none that the table can vouch for
      Dilution for 5.0 to 20.0 °C: add 829 mL of water, to make 1829 mL

    """
  table = warm_salt_table.replace("strength: 3", "strength: 1.5")
  shelf = "recipe: Strong bath\nwarm salt: 200 g\nwater to make: 1 L\n"
  expect run_shelf(table, shelf) == CommandResult { exit_code: 1, stdout }

  // Up to here, its crystals are only a rough estimate.
  expect run_shelf(table, shelf, "--room 10.8").exit_code == 3
  expect run_shelf(table, shelf, "--room 10.9").exit_code == 1
}

test "a night that's colder than the table is only uncertain if there are no crystals within it"
    with scenarios {
  stdout = """
    Weak bath (1000 mL)
      At -2.0 °C: uncertain
        The table goes no colder than 0.0 °C.
        A rough estimate, at 0.0 °C:
          pH 7.47, ionic strength 0.20 mol/L
      Lowest clear storage temperature: 0.0 °C (the table can't vouch for lower)
      Dilution for -2.0 to 20.0 °C: uncertain, since the table doesn't cover all of that

    """
  expect run_shelf(warm_salt_table, weak_bath, "--cold -2")
    == CommandResult { exit_code: 3, stdout }
}

// The acid is only strong enough to pass the limit from 5 to 15 °C, and the sugar comes out at 17.
test "a clear night and then a doubt don't hide the crystals beyond them" with scenarios {
  table = Opening { ..samples.round_numbers, max_strength: 0.1 }.table(
    "S A-",
    """
      solid: sugar | 100 | S | 0 0 1
      acid: HA = H+ + A- | 4 0 4
      chemical: sour | 100 | HA
      """,
  )
  shelf = "recipe: Drops\nsugar: 20 g\nsour: 100 g\nwater to make: 1 L"
  result = run_shelf(table, shelf, "--cold 0")
  expect result.exit_code == 1
  expect result.stdout.lines().filter(line => line.starts_with("  At ")).join(",")
    == "  At 0.0 °C: clear,  At 5.1 °C: uncertain,  At 17.0 °C: crystals"
}

test "every reason for doubt is given" with scenarios {
  start = """
    Sludge (1000 mL)
      At 41.0 °C: uncertain
        The table goes no warmer than 40.0 °C.
        The concentration is 14.00 mol/L, over the table's limit of 10.
        The ionic strength is 7.00 mol/L, over the table's limit of 6.

    """
  shelf = "recipe: Sludge\nacetate: 700 g\nwater to make: 1 L"
  expect run_shelf(table_text, shelf, "--cold 41").stdout.starts_with(start)
}

test "a mixture that can't be solved gets no figures and no advice" with scenarios {
  stdout = """
    Brine (1000 mL)
      At 5.0 °C: uncertain
        No consistent mixture was found. Check the table's constants.
      Lowest clear storage temperature: none that the table can vouch for
      Dilution for 5.0 to 20.0 °C: none found, up to 1000 times the volume

    """
  expect run_shelf(samples.unsolvable_text, brine, "--details")
    == CommandResult { exit_code: 3, stdout }
}

test "a short table is enough if the room is said to be within it" with scenarios {
  table = table_text.replace("0 20 40", "0 5 10")
  expect run_shelf(table, stop_bath, "--room 10").stdout.contains("5.0 to 10.0 °C: none needed")
  expect run_shelf(table, stop_bath, "--room 20").exit_code == 3
}

test "a table that stops short of the room doesn't pass a bottle as clear" with scenarios {
  stdout = """
    Weak bath (1000 mL)
      At 5.0 °C: clear
        pH 7.37, ionic strength 0.20 mol/L
      At 10.1 °C: uncertain
        The table goes no warmer than 10.0 °C.
        A rough estimate, at 10.0 °C:
          pH 7.26, ionic strength 0.20 mol/L
      Lowest clear storage temperature: 0.0 °C (the table can't vouch for lower)
      Dilution for 5.0 to 20.0 °C: uncertain, since the table doesn't cover all of that

    """
  table = warm_salt_table.replace("0 30", "0 10").replace("13.83", "14.53")
  expect run_shelf(table, weak_bath) == CommandResult { exit_code: 3, stdout }
}

test "leaving out --room is like giving 20 °C or a warmer night's, whatever the table covers"
    with scenarios {
  temperatures = each("0 20 40", "0 5 10", "0 5 19.9", "20.1 25 30", "30 35 40")
  table = table_text.replace("0 20 40", temperatures)
  for (cold, room) in [("-2", "20"), ("5", "20"), ("19.9", "20"), ("20.1", "20.1"), ("35", "35")] {
    expect run_shelves(table, [brine, stop_bath], "--cold {cold}")
      == run_shelves(table, [brine, stop_bath], "--cold {cold} --room {room}")
  }
}

test "the exit code is 0 only if every recipe is clear" with scenarios {
  expect run_shelf(table_text, stop_bath).exit_code == 0
  expect run_shelves(table_text, [syrup, stop_bath]).exit_code == 3
  expect run_shelves(table_text, [syrup, brine, stop_bath]).exit_code == 1
}

// Word processors end a line with U+2028, and old Macs with CR alone.
test "a comment doesn't hide the ingredient on the next line" with scenarios {
  ending = each("\u{2028}", "\r")
  shelf = "recipe: Brine\nwater to make: 1 L\n# The salt{ending}sylvite: 50 g\n"
  expect run_shelf(table_text, shelf) == run_shelf(table_text, brine)
}

test "files that are pasted with no-break spaces give the same report" with scenarios {
  recipe = " \n #Fizzy\nrecipe: Fizz\n baking soda: 50 g \nwater to make: 1 L\n"
  space = each("\u{a0}", "\u{202f}")
  typed = run_shelf(table_text, recipe)
  expect typed.exit_code == 1
  expect run_shelf(table_text, recipe.replace(" ", space)) == typed
  expect run_shelf(table_text.replace(" ", space), recipe) == typed
}

test "an unbalanced reaction is refused, even if no recipe uses it" with scenarios {
  table = table_text.replace("HCO3- = H+ + CO3-2", "HCO3- = 2 H+ + CO3-2")
  expect run_shelf(table, stop_bath)
    == refused("table:9: the charges don't balance: -1 on the left and 0 on the right")
}

test "a charge that's written as in a textbook is refused" with scenarios {
  (name, ions, solid, grams) = each(
    ("Mg2+", "Mg2+ SO42-", "246.47 | Mg2+ + SO42- + 7 H2O | -0.5 -0.9", 300),
    ("SO42-", "Na+ SO42-", "142.04 | Na+ + SO42- | 0.5 -0.9", 50),
    ("[Fe(CN)6]3-", "K+ [Fe(CN)6]3-", "329.24 | K+ + [Fe(CN)6]3- | -0.5 -0.9", 100),
  )
  advice = "write a larger charge after its sign, as in Mg+2 or SO4-2, "
    + "or mark a true single one with square brackets, as in [I3]-"
  table = samples.ideal.table(ions, "solid: salt | {solid}")
  shelf = "recipe: Bath\nsalt: {grams} g\nwater to make: 1 L\n"
  expect run_shelf(table, shelf)
    == refused("table:5: the charge of \"{name}\" is unclear: {advice}")
}

test "a true single charge can follow a digit" with scenarios {
  salts = """
    solid: potassium nitrate | 101.10 | K+ + NO3- | -0.2 -1.1
    solid: ammonium triiodide | 398.75 | NH4+ + [I3]- | -0.5 -0.9
    chemical: ammonium nitrate | 80.04 | NH4+ + NO3-
    chemical: potassium triiodide | 419.81 | K+ + [I3]-
    """
  shelf = """
    recipe: Single charges
    ammonium nitrate: 20 g
    potassium triiodide: 10 g
    water to make: 1 L
    """
  stdout = """
    Single charges (1000 mL)
      At 5.0 °C: clear
        pH 7.37, ionic strength 0.27 mol/L
      Lowest clear storage temperature: 0.0 °C (the table can't vouch for lower)
      Dilution for 5.0 to 20.0 °C: none needed

    """
  table = samples.ideal.table("NH4+ NO3- K+ [I3]-", salts)
  expect run_shelf(table, shelf) == CommandResult { exit_code: 0, stdout }
}

test "a chemical whose name a recipe would take for a comment is refused" with scenarios {
  table = table_text.replace("sylvite", "#1 salt")
  shelf = "recipe: Brine\n#1 salt: 50 g\nwater to make: 1 L\n"
  result = run_shelf(table, shelf)
  expect result is CommandResult { exit_code: 2, stdout: "", .. }
  expect result.stderr.starts_with("darkroom: table:18: ")
}

test "a bad file or option stops the run before anything is printed" with scenarios {
  expect run_shelves(table_text, [stop_bath, ""])
    == refused("shelf2: there's no recipe in this file")
  expect run_shelf(table_text, stop_bath, "gone") == refused("gone: no such file or folder")
  expect run_shelves(table_text, []) is CommandResult { exit_code: 2, stdout: "", .. }
  expect run_shelf(table_text, stop_bath, each("--cold 1.25", "--cold x", "--room 4"))
    is CommandResult { exit_code: 2, stdout: "", .. }
}

test "a report that can't be printed isn't a success" with scenarios {
  with_files(table_text, [stop_bath], operands => {
    process = start_command(operands)
    process.close_output()
    expect process.wait_for_exit(1m) == 2
  })
}

const bromide_table = samples.soda_table(
  "Na+ CO3-2 Br-",
  "solid: sodium bromide dihydrate | 138.92 | Na+ + Br- + 2 H2O | -1.09 -1.13 -1.16 -1.20",
)

test "a recipe that's exactly at the concentration limit is covered" with scenarios {
  shelf = """
    recipe: At the limit
    sodium bromide dihydrate: 694.6 g
    water to make: 1 L
    recipe: Just over
    sodium bromide dihydrate: 694.601 g
    water to make: 1 L
    recipe: At the limit once diluted
    sodium bromide dihydrate: 694.6 g
    water to make: 991 mL
    recipe: Soda at the limit
    sodium carbonate: 1059.9 g
    water to make: 3 L
    """
  stdout = """
    At the limit (1000 mL)
      At 5.0 °C: clear
        pH 7.37, ionic strength 5.00 mol/L
      Lowest clear storage temperature: 0.0 °C (the table can't vouch for lower)
      Dilution for 5.0 to 20.0 °C: none needed

    Just over (1000 mL)
      At 5.0 °C: uncertain
        The concentration is 10.00 mol/L, over the table's limit of 10.
        A rough estimate, at 5.0 °C:
          pH 7.37, ionic strength 5.00 mol/L
      Lowest clear storage temperature: none that the table can vouch for
      Dilution for 5.0 to 20.0 °C: add 10 mL of water, to make 1010 mL

    At the limit once diluted (991 mL)
      At 5.0 °C: uncertain
        The concentration is 10.09 mol/L, over the table's limit of 10.
        A rough estimate, at 5.0 °C:
          pH 7.37, ionic strength 5.05 mol/L
      Lowest clear storage temperature: none that the table can vouch for
      Dilution for 5.0 to 20.0 °C: add 9 mL of water, to make 1000 mL

    Soda at the limit (3000 mL)
      At 5.0 °C: crystals
        2106.44 g of washing soda
        pH 12.15, ionic strength 2.63 mol/L
      Lowest clear storage temperature: none that the table can vouch for
      Dilution for 5.0 to 20.0 °C: add 8474 mL of water, to make 11474 mL

    """
  expect run_shelf(bromide_table, shelf) == CommandResult { exit_code: 1, stdout }
}
