// The command's advice on water: rounding it to marks, and the limit of 1,000 times the volume.
import random
import server/scenarios { CommandResult }
import /src/dilutions { Marks }
import /src/main { run_shelf }
import /src/model { Bottle }
import /src/samples { Opening, alkali_table, brine, table_text }
import ./reports { expect_model }

const sparing_table =
  Opening { ..samples.steady_water, activity: "ideal" }.table("X", "solid: x | 100 | X | 3 3")

fn run_silver_bath(millilitres: Int, marks: Int) -> CommandResult {
  shelf = "recipe: Bath\nsylvite: 50 g\nhorn silver: 1.3 g\nwater to make: {millilitres} mL"
  run_shelf(samples.silver_text(6), shelf, "--marks {marks}")
}

fn advised_water(report: Str) -> Int? {
  rest = try report.cut_text(": add ").1
  rest.cut(' ').0.to_int()
}

test "the water is rounded up to a mark, and a clear bottle still needs none" with scenarios {
  shelf = """
    recipe: Soda
    sodium carbonate: 200 g
    water to make: 1 L
    recipe: Weak soda
    sodium carbonate: 20 g
    water to make: 1 L
    """
  stdout = """
    Soda (1000 mL)
      At 4.0 °C: crystals
        302.33 g of washing soda
        pH 12.17, ionic strength 2.49 mol/L
      Lowest clear storage temperature: 19.0 °C (below that, crystals of washing soda)
      Dilution for 4.0 to 20.0 °C: add 1300 mL of water, to make 2300 mL

    Weak soda (1000 mL)
      At 4.0 °C: clear
        pH 11.96, ionic strength 0.56 mol/L
      Lowest clear storage temperature: 0.0 °C (the table can't vouch for lower)
      Dilution for 4.0 to 20.0 °C: none needed

    """
  expect run_shelf(alkali_table, shelf, "--cold 4 --marks 50")
    == CommandResult { exit_code: 1, stdout }
}

test "it's the water that's rounded, and not the volume to make or a swap's recipe" with scenarios {
  shelf = """
    recipe: Quart of soda
    sodium carbonate: 120 g
    swap: sodium carbonate | potassium carbonate
    water to make: 946 mL
    """
  stdout = """
    Quart of soda (946 mL)
      At 4.0 °C: crystals
        99.19 g of washing soda
        pH 12.17, ionic strength 2.49 mol/L
      Lowest clear storage temperature: 10.5 °C (below that, crystals of washing soda)
      Dilution for 4.0 to 20.0 °C: add 500 mL of water, to make 1446 mL
      Swap for 4.0 to 20.0 °C: 38% of sodium carbonate
        sodium carbonate: 74.4 g
        potassium carbonate: 59.462 g
        water to make: 946 mL

    """
  expect run_shelf(alkali_table, shelf, "--cold 4 --marks 100")
    == CommandResult { exit_code: 1, stdout }
}

test "water that's already on a mark stays as it is" with scenarios {
  shelf = """
    recipe: On a mark
    sodium carbonate: 91.5 g
    water to make: 1 L
    recipe: Between marks
    sodium carbonate: 92 g
    water to make: 1 L
    """
  stdout = """
    On a mark (1000 mL)
      At 4.0 °C: crystals
        9.42 g of washing soda
        pH 12.17, ionic strength 2.49 mol/L
      Lowest clear storage temperature: 4.7 °C (below that, crystals of washing soda)
      Dilution for 4.0 to 20.0 °C: add 40 mL of water, to make 1040 mL

    Between marks (1000 mL)
      At 4.0 °C: crystals
        10.77 g of washing soda
        pH 12.17, ionic strength 2.49 mol/L
      Lowest clear storage temperature: 4.8 °C (below that, crystals of washing soda)
      Dilution for 4.0 to 20.0 °C: add 60 mL of water, to make 1060 mL

    """
  expect run_shelf(alkali_table, shelf, "--cold 4 --marks 20")
    == CommandResult { exit_code: 1, stdout }
}

test "the water is rounded up even if a lower mark is nearer" with scenarios {
  shelf = """
    recipe: Strong soda
    sodium carbonate: 198 g
    water to make: 1 L
    """
  stdout = """
    Strong soda (1000 mL)
      At 4.0 °C: crystals
        296.94 g of washing soda
        pH 12.17, ionic strength 2.49 mol/L
      Lowest clear storage temperature: 18.8 °C (below that, crystals of washing soda)
      Dilution for 4.0 to 20.0 °C: add 1270 mL of water, to make 2270 mL

    """
  expect run_shelf(alkali_table, shelf, "--cold 4 --marks 10")
    == CommandResult { exit_code: 1, stdout }
}

test "the water for an uncertain recipe is rounded too" with scenarios {
  shelf = """
    recipe: Potash
    potassium carbonate: 375 g
    water to make: 500 mL
    """
  stdout = """
    Potash (500 mL)
      At 4.0 °C: uncertain
        The concentration is 16.28 mol/L, over the table's limit of 10.
        The ionic strength is 16.27 mol/L, over the table's limit of 8.
        A rough estimate, at 4.0 °C:
          pH 12.47, ionic strength 16.27 mol/L
      Lowest clear storage temperature: none that the table can vouch for
      Dilution for 4.0 to 20.0 °C: add 750 mL of water, to make 1250 mL

    """
  expect run_shelf(alkali_table, shelf, "--cold 4 --marks 250")
    == CommandResult { exit_code: 3, stdout }
}

test "a mark that would bring out crystals isn't advised" with scenarios {
  expect run_silver_bath(2000, 1).stdout.contains(" g of horn silver")
  plain = run_silver_bath(1000, 1)
  stdout = plain.stdout.replace("553 mL of water, to make 1553", "80000 mL of water, to make 81000")
  expect stdout != plain.stdout and run_silver_bath(1000, 1000) == CommandResult { ..plain, stdout }
}

// This bath needs 553 mL, but 750 or 1000 mL bring out its silver.
test "the bottle is clear with the water that's advised, whatever the marks" (marks: Marks)
    with scenarios {
  water = advised_water(run_silver_bath(1000, marks).stdout) else panic("none was advised")
  expect water % marks == 0 and water >= 553
  expect run_silver_bath(1000 + water, 1).exit_code == 0

  rounded = 553.round_up(marks)
  expect water == rounded or run_silver_bath(1000 + rounded, 1).exit_code == 1
}

test "marks that aren't a whole number from 1 to 1000 are refused" with scenarios {
  marks = each("0", "2.5", "1001", "-50", "50mL", "1e2", "99999999999999999999", "")
  result = run_shelf(table_text, brine, "--marks {marks}")
  expect result is CommandResult { exit_code: 2, stdout: "", .. }
  expect result.stderr.contains("--marks")
}

test "a thousand times the volume is tried last" with scenarios {
  shelf = """
    recipe: Just within
    x: 199 g
    water to make: 2 L
    recipe: Just beyond
    x: 201 g
    water to make: 2 L
    recipe: On a step
    x: 99.5 g
    water to make: 1 L
    """
  stdout = """
    Just within (2000 mL)
      At 5.0 °C: crystals
        198.80 g of x
        pH 7.00, ionic strength 0.00 mol/L
      Lowest clear storage temperature: none that the table can vouch for
      Dilution for 5.0 to 20.0 °C: add 1998000 mL of water, to make 2000000 mL

    Just beyond (2000 mL)
      At 5.0 °C: crystals
        200.80 g of x
        pH 7.00, ionic strength 0.00 mol/L
      Lowest clear storage temperature: none that the table can vouch for
      Dilution for 5.0 to 20.0 °C: none found, up to 1000 times the volume

    On a step (1000 mL)
      At 5.0 °C: crystals
        99.40 g of x
        pH 7.00, ionic strength 0.00 mol/L
      Lowest clear storage temperature: none that the table can vouch for
      Dilution for 5.0 to 20.0 °C: add 996709 mL of water, to make 997709 mL

    """
  expect run_shelf(sparing_table, shelf) == CommandResult { exit_code: 1, stdout }
}

test "the limit of a thousand times the volume applies to the rounded water" with scenarios {
  shelf = """
    recipe: One drop
    sodium carbonate: 200 mg
    water to make: 1 mL
    recipe: Two drops
    sodium carbonate: 400 mg
    water to make: 2 mL
    """
  stdout = """
    One drop (1 mL)
      At 4.0 °C: crystals
        0.30 g of washing soda
        pH 12.17, ionic strength 2.49 mol/L
      Lowest clear storage temperature: 19.0 °C (below that, crystals of washing soda)
      Dilution for 4.0 to 20.0 °C: none found, up to 1000 times the volume

    Two drops (2 mL)
      At 4.0 °C: crystals
        0.60 g of washing soda
        pH 12.17, ionic strength 2.49 mol/L
      Lowest clear storage temperature: 19.0 °C (below that, crystals of washing soda)
      Dilution for 4.0 to 20.0 °C: add 1000 mL of water, to make 1002 mL

    """
  expect run_shelf(alkali_table, shelf, "--cold 4 --marks 1000")
    == CommandResult { exit_code: 1, stdout }
}

test "the last mark within the limit isn't advised if it's less than is needed" with scenarios {
  shelf = """
    recipe: Limit on a mark
    x: 199 g
    water to make: 2 L
    recipe: Limit between marks
    x: 209.99 g
    water to make: 2100 mL
    """
  stdout = """
    Limit on a mark (2000 mL)
      At 5.0 °C: crystals
        198.80 g of x
        pH 7.00, ionic strength 0.00 mol/L
      Lowest clear storage temperature: none that the table can vouch for
      Dilution for 5.0 to 20.0 °C: add 1998000 mL of water, to make 2000000 mL

    Limit between marks (2100 mL)
      At 5.0 °C: crystals
        209.78 g of x
        pH 7.00, ionic strength 0.00 mol/L
      Lowest clear storage temperature: none that the table can vouch for
      Dilution for 5.0 to 20.0 °C: none found, up to 1000 times the volume

    """
  expect run_shelf(sparing_table, shelf, "--marks 1000") == CommandResult { exit_code: 1, stdout }
}

// A litre holds 0.1 g, so these need from 985 to 1,005 times their volume.
test "the report matches the plain model near the limit of dilution" (seed: u64) with scenarios {
  var rng = random.new(seed)
  millilitres = rng.between(100, 9000)
  grams = F64(millilitres * rng.between(985, 1005) / 1250) / 8.0 + 0.015625
  bottle = Bottle { pks: [3.0; 3], grams, millilitres }
  marks = rng.between(1, 1000)
  expect_model(bottle, 200, 200)
  expect_model(bottle, 200, 200, marks)
}
