// What the command says at the edges of the table's range, and beyond them.
import server/scenarios { CommandResult }
import /src/main { run_shelf }
import /src/samples { Opening, brine, stop_bath, syrup, table_text }

// Its salt comes out in the warm.
const warm_salt_table = samples.ideal.table("K+ X-", "solid: warm salt | 100 | K+ + X- | -0.7 0.2")
const weak_bath = "recipe: Weak bath\nwarm salt: 20 g\nwater to make: 1 L\n"

const bromide_table = samples.soda_table(
  "Na+ CO3-2 Br-",
  "solid: sodium bromide dihydrate | 138.92 | Na+ + Br- + 2 H2O | -1.09 -1.13 -1.16 -1.20",
)

test "a night that's colder than the table is uncertain, but its crystals at 0 °C aren't"
    with scenarios {
  stdout = """
    Brine (1000 mL)
      At -2.5 °C: uncertain
        The table goes no colder than 0.0 °C.
        A rough estimate, at 0.0 °C:
          18.38 g of sylvite
          pH 7.50, ionic strength 0.32 mol/L
      At 0.0 °C: crystals
        18.38 g of sylvite
        pH 7.50, ionic strength 0.32 mol/L
      Lowest clear storage temperature: 7.7 °C (below that, crystals of sylvite)
      Dilution for -2.5 to 20.0 °C: uncertain, since the table doesn't cover all of that

    """
  expect run_shelf(table_text, brine, "--cold -2.5") == CommandResult { exit_code: 1, stdout }
}

test "a night that's colder than the table doesn't hide the crystals within it" with scenarios {
  shelf = """
    recipe: Soda
    sodium carbonate: 150 g
    water to make: 1 L
    recipe: Weak soda
    sodium carbonate: 20 g
    water to make: 1 L
    """
  stdout = """
    Soda (1000 mL)
      At -2.0 °C: uncertain
        The table goes no colder than 0.0 °C.
        A rough estimate, at 0.0 °C:
          217.03 g of washing soda
          pH 12.25, ionic strength 1.97 mol/L
      At 0.0 °C: crystals
        217.03 g of washing soda
        pH 12.25, ionic strength 1.97 mol/L
      Lowest clear storage temperature: 13.6 °C (below that, crystals of washing soda)
      Dilution for -2.0 to 20.0 °C: uncertain, since the table doesn't cover all of that

    Weak soda (1000 mL)
      At -2.0 °C: uncertain
        The table goes no colder than 0.0 °C.
        A rough estimate, at 0.0 °C:
          pH 12.07, ionic strength 0.56 mol/L
      Lowest clear storage temperature: 0.0 °C (the table can't vouch for lower)
      Dilution for -2.0 to 20.0 °C: uncertain, since the table doesn't cover all of that

    """
  expect run_shelf(samples.soda_table(), shelf, "--cold -2")
    == CommandResult { exit_code: 1, stdout }
}

test "a night that's colder than the table is only uncertain if there are no crystals within it"
    with scenarios {
  stdout = """
    Weak bath (1000 mL)
      At -2.0 °C: uncertain
        The table goes no colder than 0.0 °C.
        A rough estimate, at 0.0 °C:
          pH 7.47, ionic strength 0.20 mol/L
      Lowest clear storage temperature: 0.0 °C (the table can't vouch for lower)
      Dilution for -2.0 to 20.0 °C: uncertain, since the table doesn't cover all of that

    """
  expect run_shelf(warm_salt_table, weak_bath, "--cold -2")
    == CommandResult { exit_code: 3, stdout }
}

test "a table that stops short of the room doesn't pass a bottle as clear" with scenarios {
  stdout = """
    Weak bath (1000 mL)
      At 5.0 °C: clear
        pH 7.37, ionic strength 0.20 mol/L
      At 10.1 °C: uncertain
        The table goes no warmer than 10.0 °C.
        A rough estimate, at 10.0 °C:
          pH 7.26, ionic strength 0.20 mol/L
      Lowest clear storage temperature: 0.0 °C (the table can't vouch for lower)
      Dilution for 5.0 to 20.0 °C: uncertain, since the table doesn't cover all of that

    """
  table = warm_salt_table.replace("0 30", "0 10").replace("13.83", "14.53")
  expect run_shelf(table, weak_bath) == CommandResult { exit_code: 3, stdout }
}

test "a short table is enough if the room is said to be within it" with scenarios {
  table = table_text.replace("0 20 40", "0 5 10")
  expect run_shelf(table, stop_bath, "--room 10").stdout.contains("5.0 to 10.0 °C: none needed")
  expect run_shelf(table, stop_bath, "--room 20").exit_code == 3
}

test "a recipe that's stronger than the table is uncertain" with scenarios {
  stdout = """
    Syrup (1000 mL)
      At 5.0 °C: uncertain
        The concentration is 12.00 mol/L, over the table's limit of 10.
        A rough estimate, at 5.0 °C:
          pH 1.96, ionic strength 0.01 mol/L
      Lowest clear storage temperature: none that the table can vouch for
      Dilution for 5.0 to 20.0 °C: add 210 mL of water, to make 1210 mL
      Note: the table has no solid that Ac- could form here.

    """
  expect run_shelf(table_text, syrup) == CommandResult { exit_code: 3, stdout }
}

test "a recipe that's exactly at the concentration limit is covered" with scenarios {
  shelf = """
    recipe: At the limit
    sodium bromide dihydrate: 694.6 g
    water to make: 1 L
    recipe: Just over
    sodium bromide dihydrate: 694.601 g
    water to make: 1 L
    recipe: At the limit once diluted
    sodium bromide dihydrate: 694.6 g
    water to make: 991 mL
    recipe: Soda at the limit
    sodium carbonate: 1059.9 g
    water to make: 3 L
    """
  stdout = """
    At the limit (1000 mL)
      At 5.0 °C: clear
        pH 7.37, ionic strength 5.00 mol/L
      Lowest clear storage temperature: 0.0 °C (the table can't vouch for lower)
      Dilution for 5.0 to 20.0 °C: none needed

    Just over (1000 mL)
      At 5.0 °C: uncertain
        The concentration is 10.00 mol/L, over the table's limit of 10.
        A rough estimate, at 5.0 °C:
          pH 7.37, ionic strength 5.00 mol/L
      Lowest clear storage temperature: none that the table can vouch for
      Dilution for 5.0 to 20.0 °C: add 10 mL of water, to make 1010 mL

    At the limit once diluted (991 mL)
      At 5.0 °C: uncertain
        The concentration is 10.09 mol/L, over the table's limit of 10.
        A rough estimate, at 5.0 °C:
          pH 7.37, ionic strength 5.05 mol/L
      Lowest clear storage temperature: none that the table can vouch for
      Dilution for 5.0 to 20.0 °C: add 9 mL of water, to make 1000 mL

    Soda at the limit (3000 mL)
      At 5.0 °C: crystals
        2106.44 g of washing soda
        pH 12.15, ionic strength 2.63 mol/L
      Lowest clear storage temperature: none that the table can vouch for
      Dilution for 5.0 to 20.0 °C: add 8474 mL of water, to make 11474 mL

    """
  expect run_shelf(bromide_table, shelf) == CommandResult { exit_code: 1, stdout }
}

test "a liquid that's too strong at night doesn't hide the crystals of a warmer hour"
    with scenarios {
  stdout = """
    Strong bath (1000 mL)
      At 5.0 °C: uncertain
        The ionic strength is 1.85 mol/L, over the table's limit of 1.5.
        A rough estimate, at 5.0 °C:
          14.54 g of warm salt
          pH 7.37, ionic strength 1.85 mol/L
      At 10.9 °C: crystals
        50.20 g of warm salt
        pH 7.25, ionic strength 1.50 mol/L
      Lowest clear storage temperature: none that the table can vouch for
      Dilution for 5.0 to 20.0 °C: add 829 mL of water, to make 1829 mL

    """
  table = warm_salt_table.replace("strength: 3", "strength: 1.5")
  shelf = "recipe: Strong bath\nwarm salt: 200 g\nwater to make: 1 L\n"
  expect run_shelf(table, shelf) == CommandResult { exit_code: 1, stdout }

  // Up to here, its crystals are only a rough estimate.
  expect run_shelf(table, shelf, "--room 10.8").exit_code == 3
  expect run_shelf(table, shelf, "--room 10.9").exit_code == 1
}

// The acid is only strong enough to pass the limit from 5 to 15 °C, and the sugar comes out at 17.
test "a clear night and then a doubt don't hide the crystals beyond them" with scenarios {
  table = Opening { ..samples.round_numbers, max_strength: 0.1 }.table(
    "S A-",
    """
      solid: sugar | 100 | S | 0 0 1
      acid: HA = H+ + A- | 4 0 4
      chemical: sour | 100 | HA
      """,
  )
  shelf = "recipe: Drops\nsugar: 20 g\nsour: 100 g\nwater to make: 1 L"
  result = run_shelf(table, shelf, "--cold 0")
  expect result.exit_code == 1
  expect result.stdout.lines().filter(line => line.starts_with("  At ")).join(",")
    == "  At 0.0 °C: clear,  At 5.1 °C: uncertain,  At 17.0 °C: crystals"
}

test "every reason for doubt is given" with scenarios {
  start = """
    Sludge (1000 mL)
      At 41.0 °C: uncertain
        The table goes no warmer than 40.0 °C.
        The concentration is 14.00 mol/L, over the table's limit of 10.
        The ionic strength is 7.00 mol/L, over the table's limit of 6.

    """
  shelf = "recipe: Sludge\nacetate: 700 g\nwater to make: 1 L"
  expect run_shelf(table_text, shelf, "--cold 41").stdout.starts_with(start)
}

test "a mixture that can't be solved gets no figures and no advice" with scenarios {
  stdout = """
    Brine (1000 mL)
      At 5.0 °C: uncertain
        No consistent mixture was found. Check the table's constants.
      Lowest clear storage temperature: none that the table can vouch for
      Dilution for 5.0 to 20.0 °C: none found, up to 1000 times the volume

    """
  expect run_shelf(samples.unsolvable_text, brine, "--details")
    == CommandResult { exit_code: 3, stdout }
}
