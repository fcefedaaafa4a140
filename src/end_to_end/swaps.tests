// The command's advice on swaps.
import server/scenarios { CommandResult }
import /src/main { refused, run_shelf }
import /src/samples { alkali_table }
import /src/swap_model

const toner_table = samples.soda_table(
  "Na+ K+ Fe+2 Fe+3 CN- CO3-2",
  """
    complex: NaCO3- = Na+ + CO3-2 | 0.1 0.1 0.1 0.1
    complex: Fe(CN)6-4 = Fe+2 + 6 CN- | 35 35 35 35
    complex: Fe(CN)6-3 = Fe+3 + 6 CN- | 42 42 42 42
    solid: sodium ferrocyanide | 484.06 | 4 Na+ + Fe(CN)6-4 + 10 H2O | 5.9 5.3 4.7 4.1
    solid: potassium ferrocyanide | 422.39 | 4 K+ + Fe(CN)6-4 + 3 H2O | 5.4 4.8 4.2 3.7
    solid: potassium ferricyanide | 329.24 | 3 K+ + Fe(CN)6-3 | 2 1.8 1.6 1.4
    solid: potassium cyanide | 65.12 | K+ + CN- | -1.2 -1.2 -1.3 -1.3
    solid: potassium carbonate hydrate | 330.46 | 4 K+ + 2 CO3-2 + 3 H2O | -2.44 -2.44 -2.44 -2.44
    chemical: potassium carbonate | 138.21 | 2 K+ + CO3-2
    """,
)

const sulfate_table = samples.soda_table(
  "Na+ K+ Li+ CO3-2 SO4-2 Br-",
  """
    solid: potassium carbonate hydrate | 330.46 | 4 K+ + 2 CO3-2 + 3 H2O | -2.44 -2.44 -2.44 -2.44
    chemical: potassium carbonate | 138.21 | 2 K+ + CO3-2
    solid: sodium sulfate decahydrate | 322.20 | 2 Na+ + SO4-2 + 10 H2O | 1.98 1.34 0.55 -0.20
    solid: potassium bromide | 119.00 | K+ + Br- | -0.68 -0.75 -0.80 -0.84
    chemical: sodium sulfate | 142.04 | 2 Na+ + SO4-2
    chemical: potassium sulfate | 174.26 | 2 K+ + SO4-2
    chemical: lithium carbonate | 73.89 | 2 Li+ + CO3-2
    """,
)

// The report has to be that of the recipe without its swaps, but for the model's lines.
fn expect_swap_model(seed: u64) {
  bath = swap_model.random_bath(seed)
  (ending, printed) = bath.advice()
  options = "--cold 0 --room 2"
  plain = run_shelf(bath.table(), bath.recipe(), options)
  (start, note) = plain.stdout.cut_text("  Note:")
  stdout = "{start}  Swap for 0.0 to 2.0 °C: {ending}\n{printed}"
    + (note.map(rest => "  Note:{rest}") else "")
  expect plain.exit_code is 0 | 1
  expect run_shelf(bath.table(), bath.recipe() + bath.swap_lines(), options)
    == CommandResult { ..plain, stdout }
  expect printed.is_empty()
    or run_shelf(bath.table(), "recipe: Swapped\n{printed}", options).exit_code == 0
}

test "a recipe with a swap is told how much to replace, and one without isn't" with scenarios {
  shelf = """
    recipe: Soda
    sodium carbonate: 200 g
    swap: sodium carbonate | potassium carbonate
    water to make: 1 L
    recipe: Weak soda
    sodium carbonate: 20 g
    swap: sodium carbonate | potassium carbonate
    water to make: 1 L
    recipe: Plain soda
    sodium carbonate: 200 g
    water to make: 1 L
    """
  stdout = """
    Soda (1000 mL)
      At 4.0 °C: crystals
        302.33 g of washing soda
        pH 12.17, ionic strength 2.49 mol/L
      Lowest clear storage temperature: 19.0 °C (below that, crystals of washing soda)
      Dilution for 4.0 to 20.0 °C: add 1286 mL of water, to make 2286 mL
      Swap for 4.0 to 20.0 °C: 66% of sodium carbonate
        sodium carbonate: 68 g
        potassium carbonate: 172.127 g
        water to make: 1000 mL

    Weak soda (1000 mL)
      At 4.0 °C: clear
        pH 11.96, ionic strength 0.56 mol/L
      Lowest clear storage temperature: 0.0 °C (the table can't vouch for lower)
      Dilution for 4.0 to 20.0 °C: none needed
      Swap for 4.0 to 20.0 °C: none needed

    Plain soda (1000 mL)
      At 4.0 °C: crystals
        302.33 g of washing soda
        pH 12.17, ionic strength 2.49 mol/L
      Lowest clear storage temperature: 19.0 °C (below that, crystals of washing soda)
      Dilution for 4.0 to 20.0 °C: add 1286 mL of water, to make 2286 mL

    """
  expect run_shelf(alkali_table, shelf, "--cold 4") == CommandResult { exit_code: 1, stdout }
}

test "a second swap begins once the first is used in full" with scenarios {
  shelf = """
    recipe: Double paper developer
    metol: 6 g
    sodium sulfite: 90 g
    hydroquinone: 24 g
    sodium carbonate monohydrate: 160 g
    potassium bromide: 4 g
    swap: sodium sulfite | potassium sulfite
    swap: sodium carbonate monohydrate | potassium carbonate
    water to make: 1 L
    """
  stdout = """
    Double paper developer (1000 mL)
      At 4.0 °C: crystals
        197.31 g of sodium carbonate decahydrate
        pH 10.14, ionic strength 3.81 mol/L
      Lowest clear storage temperature: 15.5 °C (below that, crystals of sodium carbonate decahydrate)
      Dilution for 4.0 to 20.0 °C: add 883 mL of water, to make 1883 mL
      Swap for 4.0 to 20.0 °C: 100% of sodium sulfite, 31% of sodium carbonate monohydrate
        metol: 6 g
        hydroquinone: 24 g
        sodium carbonate monohydrate: 110.4 g
        potassium bromide: 4 g
        potassium sulfite: 113.007 g
        potassium carbonate: 55.284 g
        water to make: 1000 mL

    """
  expect run_shelf(samples.example_table, shelf, "--cold 4")
    == CommandResult { exit_code: 1, stdout }
}

test "a stand-in that brings out its own crystals only cures the weaker bath" with scenarios {
  shelf = """
    recipe: Sulfate bath
    sodium sulfate: 80 g
    swap: sodium sulfate | potassium sulfate
    water to make: 1 L
    recipe: Strong sulfate bath
    sodium sulfate: 150 g
    swap: sodium sulfate | potassium sulfate
    water to make: 1 L
    """
  stdout = """
    Sulfate bath (1000 mL)
      At 4.0 °C: crystals
        39.82 g of sodium sulfate decahydrate
        pH 7.71, ionic strength 1.32 mol/L
      Lowest clear storage temperature: 8.1 °C (below that, crystals of sodium sulfate decahydrate)
      Dilution for 4.0 to 20.0 °C: add 282 mL of water, to make 1282 mL
      Swap for 4.0 to 20.0 °C: 27% of sodium sulfate
        sodium sulfate: 58.4 g
        potassium sulfate: 26.5 g
        water to make: 1000 mL

    Strong sulfate bath (1000 mL)
      At 4.0 °C: crystals
        198.61 g of sodium sulfate decahydrate
        pH 7.71, ionic strength 1.32 mol/L
      Lowest clear storage temperature: 16.9 °C (below that, crystals of sodium sulfate decahydrate)
      Dilution for 4.0 to 20.0 °C: add 1424 mL of water, to make 2424 mL
      Swap for 4.0 to 20.0 °C: none found

    """
  expect run_shelf(samples.example_table, shelf, "--cold 4")
    == CommandResult { exit_code: 1, stdout }
}

test "a swapped recipe lists each name once, as the table spells it, before the note"
    with scenarios {
  shelf = """
    recipe: Mixed alkali
    Swap: Sodium  Carbonate | potassium carbonate hydrate
    potassium carbonate hydrate: 10 g
    sodium carbonate: 50 g
    potassium bromide: 250.5 mg
    sodium carbonate: 0.0255 kg
    water to make: 500 mL
    """
  stdout = """
    Mixed alkali (500 mL)
      At 4.0 °C: crystals
        88.44 g of washing soda
        pH 12.18, ionic strength 2.78 mol/L
      Lowest clear storage temperature: 14.0 °C (below that, crystals of washing soda)
      Dilution for 4.0 to 20.0 °C: add 380 mL of water, to make 880 mL
      Swap for 4.0 to 20.0 °C: 51% of sodium carbonate
        potassium carbonate hydrate: 70.026 g
        sodium carbonate: 36.995 g
        potassium bromide: 0.251 g
        water to make: 500 mL
      Note: the table has no solid that Br- could form here.

    """
  expect run_shelf(alkali_table, shelf, "--cold 4") == CommandResult { exit_code: 1, stdout }
}

test "sodium gives way to potassium beside a complex, and though it can form one" with scenarios {
  shelf = """
    recipe: Toner
    sodium ferrocyanide: 90 g
    swap: sodium ferrocyanide | potassium ferrocyanide
    water to make: 1 L
    recipe: Soda
    sodium carbonate: 120 g
    swap: sodium carbonate | potassium carbonate
    water to make: 1 L
    """
  stdout = """
    Toner (1000 mL)
      At 0.0 °C: crystals
        14.64 g of sodium ferrocyanide
        pH 7.47, ionic strength 1.56 mol/L
      Lowest clear storage temperature: 3.9 °C (below that, crystals of sodium ferrocyanide)
      Dilution for 0.0 to 20.0 °C: add 199 mL of water, to make 1199 mL
      Swap for 0.0 to 20.0 °C: 14% of sodium ferrocyanide
        sodium ferrocyanide: 77.4 g
        potassium ferrocyanide: 10.995 g
        water to make: 1000 mL

    Soda (1000 mL)
      At 0.0 °C: crystals
        110.00 g of washing soda
        pH 12.23, ionic strength 1.97 mol/L
      Lowest clear storage temperature: 6.6 °C (below that, crystals of washing soda)
      Dilution for 0.0 to 20.0 °C: add 523 mL of water, to make 1523 mL
      Swap for 0.0 to 20.0 °C: 40% of sodium carbonate
        sodium carbonate: 72 g
        potassium carbonate: 62.592 g
        water to make: 1000 mL

    """
  expect run_shelf(toner_table, shelf, "--cold 0") == CommandResult { exit_code: 1, stdout }
}

test "a swap's line follows the dilution's, even for a mixture that can't be solved"
    with scenarios {
  ending = """
      Dilution for 20.0 °C: none found, up to 1000 times the volume
      Swap for 20.0 °C: 100% of sylvite
        salt: 50 g
        water to make: 1000 mL

    """
  table = "{samples.unsolvable_text}\nsolid: salt | 100 | Na+ + Cl- | 0 0 0"
  shelf = "recipe: Brine\nsylvite: 50 g\nswap: sylvite | salt\nwater to make: 1 L"
  result = run_shelf(table, shelf, "--cold 20 --details")
  expect result.exit_code == 3 and result.stdout.ends_with(ending)
}

test "no swap is advised that the table can't judge" with scenarios {
  shelf = """
    recipe: No lithium solid
    sodium carbonate: 200 g
    swap: sodium carbonate | lithium carbonate
    water to make: 1 L
    recipe: Beyond the table
    sodium carbonate: 300 g
    swap: sodium carbonate | potassium carbonate
    water to make: 1 L
    """
  stdout = """
    No lithium solid (1000 mL)
      At 4.0 °C: crystals
        302.33 g of washing soda
        pH 12.17, ionic strength 2.49 mol/L
      Lowest clear storage temperature: 19.0 °C (below that, crystals of washing soda)
      Dilution for 4.0 to 20.0 °C: add 1286 mL of water, to make 2286 mL
      Swap for 4.0 to 20.0 °C: none found, and the table has no solubility for lithium carbonate

    Beyond the table (1000 mL)
      At 4.0 °C: crystals
        572.30 g of washing soda
        pH 12.17, ionic strength 2.49 mol/L
      Lowest clear storage temperature: none that the table can vouch for
      Dilution for 4.0 to 20.0 °C: add 2412 mL of water, to make 3412 mL
      Swap for 4.0 to 20.0 °C: none found

    """
  expect run_shelf(alkali_table, shelf, "--cold 4") == CommandResult { exit_code: 1, stdout }
}

test "the tries stop before a stand-in that the table has no solubility for" with scenarios {
  shelf = """
    recipe: Sulfate bath
    sodium sulfate: 180 g
    potassium bromide: 1 g
    swap: sodium sulfate | potassium sulfate
    water to make: 1 L
    recipe: Trace of lithium
    sodium carbonate: 200 g
    lithium carbonate: 1 mg
    swap: sodium carbonate | lithium carbonate
    water to make: 1 L
    recipe: Weak bath
    sodium sulfate: 20 g
    swap: sodium sulfate | potassium sulfate
    water to make: 1 L
    recipe: Carbonate first
    sodium carbonate: 120 g
    sodium sulfate: 5 g
    swap: sodium carbonate | potassium carbonate
    swap: sodium sulfate | potassium sulfate
    water to make: 1 L
    recipe: Sulfate first
    sodium carbonate: 120 g
    sodium sulfate: 5 g
    swap: sodium sulfate | potassium sulfate
    swap: sodium carbonate | potassium carbonate
    water to make: 1 L
    """
  stdout = """
    Sulfate bath (1000 mL)
      At 5.0 °C: crystals
        257.50 g of sodium sulfate decahydrate
        pH 7.37, ionic strength 1.41 mol/L
      Lowest clear storage temperature: 19.4 °C (below that, crystals of sodium sulfate decahydrate)
      Dilution for 5.0 to 20.0 °C: add 1724 mL of water, to make 2724 mL
      Swap for 5.0 to 20.0 °C: none found, and the table has no solubility for potassium sulfate

    Trace of lithium (1000 mL)
      At 5.0 °C: crystals
        288.29 g of washing soda
        pH 12.15, ionic strength 2.63 mol/L
      Lowest clear storage temperature: 19.0 °C (below that, crystals of washing soda)
      Dilution for 5.0 to 20.0 °C: add 1157 mL of water, to make 2157 mL
      Swap for 5.0 to 20.0 °C: none found, and the table has no solubility for lithium carbonate
      Note: the table has no solid that Li+ could form here.

    Weak bath (1000 mL)
      At 5.0 °C: clear
        pH 7.37, ionic strength 0.42 mol/L
      Lowest clear storage temperature: 0.0 °C (the table can't vouch for lower)
      Dilution for 5.0 to 20.0 °C: none needed
      Swap for 5.0 to 20.0 °C: none needed

    Carbonate first (1000 mL)
      At 5.0 °C: crystals
        78.35 g of washing soda
        pH 12.14, ionic strength 2.68 mol/L
      Lowest clear storage temperature: 9.9 °C (below that, crystals of washing soda)
      Dilution for 5.0 to 20.0 °C: add 319 mL of water, to make 1319 mL
      Swap for 5.0 to 20.0 °C: 31% of sodium carbonate
        sodium carbonate: 82.8 g
        sodium sulfate: 5 g
        potassium carbonate: 48.508 g
        water to make: 1000 mL

    Sulfate first (1000 mL)
      At 5.0 °C: crystals
        78.35 g of washing soda
        pH 12.14, ionic strength 2.68 mol/L
      Lowest clear storage temperature: 9.9 °C (below that, crystals of washing soda)
      Dilution for 5.0 to 20.0 °C: add 319 mL of water, to make 1319 mL
      Swap for 5.0 to 20.0 °C: none found, and the table has no solubility for potassium sulfate

    """
  expect run_shelf(sulfate_table, shelf) == CommandResult { exit_code: 1, stdout }
}

test "a swap is uncertain if the night is beyond the table" with scenarios {
  shelf = """
    recipe: Weak soda
    sodium carbonate: 20 g
    swap: sodium carbonate | potassium carbonate
    water to make: 1 L
    """
  stdout = """
    Weak soda (1000 mL)
      At -2.0 °C: uncertain
        The table goes no colder than 0.0 °C.
        A rough estimate, at 0.0 °C:
          pH 12.07, ionic strength 0.56 mol/L
      Lowest clear storage temperature: 0.0 °C (the table can't vouch for lower)
      Dilution for -2.0 to 20.0 °C: uncertain, since the table doesn't cover all of that
      Swap for -2.0 to 20.0 °C: uncertain, since the table doesn't cover all of that

    """
  expect run_shelf(alkali_table, shelf, "--cold -2") == CommandResult { exit_code: 3, stdout }
}

test "a bad swap is refused with its file and line" with scenarios {
  (swaps, message) = each(
    (
      "swap: sodium carbonate | potassium bicarbonate",
      `shelf1:3: "potassium bicarbonate" can't replace "sodium carbonate": `
        + "a swap may only change positive ions other than H+",
    ),
    (
      "swap: sodium carbonate | potassium carbonate\nswap: washing soda | potassium carbonate",
      `shelf1:4: "washing soda" isn't one of this recipe's ingredients`,
    ),
  )
  shelf = "recipe: Soda\nsodium carbonate: 200 g\n{swaps}\nwater to make: 1 L\n"
  expect run_shelf(alkali_table, shelf, "--cold 4") == refused(message)
}

test "ferrocyanide can't be swapped for cyanide or ferricyanide" with scenarios {
  stand_in = each("potassium cyanide", "potassium ferricyanide")
  shelf = """
    recipe: Toner
    potassium ferrocyanide: 100 g
    swap: potassium ferrocyanide | {stand_in}
    water to make: 1 L
    """
  message = "shelf1:3: \"{stand_in}\" can't replace \"potassium ferrocyanide\": "
    + "a swap may only change positive ions other than H+"
  expect run_shelf(toner_table, shelf, "--cold 0") == refused(message)
}

test "a swap matches a plain model, and the recipe that it prints exits with 0" (seed: u64)
    with scenarios {
  expect_swap_model(seed)
}
