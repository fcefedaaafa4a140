// How the command reads tables and recipes, and which ones it refuses.
import server/scenarios { CommandResult }
import /src/main { refused, run_shelf, run_shelves }
import /src/samples { brine, hard_water_table, soda, stop_bath, table_text }

// Word processors end a line with U+2028, and old Macs with CR alone.
test "a comment doesn't hide the ingredient on the next line" with scenarios {
  ending = each("\u{2028}", "\r")
  shelf = "recipe: Brine\nwater to make: 1 L\n# The salt{ending}sylvite: 50 g\n"
  expect run_shelf(table_text, shelf) == run_shelf(table_text, brine)
}

test "files that are pasted with no-break spaces give the same report" with scenarios {
  recipe = " \n #Fizzy\nrecipe: Fizz\n baking soda: 50 g \nwater to make: 1 L\n"
  space = each("\u{a0}", "\u{202f}")
  typed = run_shelf(table_text, recipe)
  expect typed.exit_code == 1
  expect run_shelf(table_text, recipe.replace(" ", space)) == typed
  expect run_shelf(table_text.replace(" ", space), recipe) == typed
}

test "an unbalanced reaction is refused, even if no recipe uses it" with scenarios {
  table = table_text.replace("HCO3- = H+ + CO3-2", "HCO3- = 2 H+ + CO3-2")
  expect run_shelf(table, stop_bath)
    == refused("table:9: the charges don't balance: -1 on the left and 0 on the right")
}

test "an unbalanced chemical is refused, even if no recipe uses it" with scenarios {
  table = "{hard_water_table}\nchemical: bad lime | 57 | Ca+2 + OH-"
  expect run_shelf(table, soda)
    == refused("table:11: the charges don't balance: 0 on the left and 1 on the right")
}

test "a charge that's written as in a textbook is refused" with scenarios {
  (name, ions, solid, grams) = each(
    ("Mg2+", "Mg2+ SO42-", "246.47 | Mg2+ + SO42- + 7 H2O | -0.5 -0.9", 300),
    ("SO42-", "Na+ SO42-", "142.04 | Na+ + SO42- | 0.5 -0.9", 50),
    ("[Fe(CN)6]3-", "K+ [Fe(CN)6]3-", "329.24 | K+ + [Fe(CN)6]3- | -0.5 -0.9", 100),
  )
  advice = "write a larger charge after its sign, as in Mg+2 or SO4-2, "
    + "or mark a true single one with square brackets, as in [I3]-"
  table = samples.ideal.table(ions, "solid: salt | {solid}")
  shelf = "recipe: Bath\nsalt: {grams} g\nwater to make: 1 L\n"
  expect run_shelf(table, shelf)
    == refused("table:5: the charge of \"{name}\" is unclear: {advice}")
}

test "a true single charge can follow a digit" with scenarios {
  salts = """
    solid: potassium nitrate | 101.10 | K+ + NO3- | -0.2 -1.1
    solid: ammonium triiodide | 398.75 | NH4+ + [I3]- | -0.5 -0.9
    chemical: ammonium nitrate | 80.04 | NH4+ + NO3-
    chemical: potassium triiodide | 419.81 | K+ + [I3]-
    """
  shelf = """
    recipe: Single charges
    ammonium nitrate: 20 g
    potassium triiodide: 10 g
    water to make: 1 L
    """
  stdout = """
    Single charges (1000 mL)
      At 5.0 °C: clear
        pH 7.37, ionic strength 0.27 mol/L
      Lowest clear storage temperature: 0.0 °C (the table can't vouch for lower)
      Dilution for 5.0 to 20.0 °C: none needed

    """
  table = samples.ideal.table("NH4+ NO3- K+ [I3]-", salts)
  expect run_shelf(table, shelf) == CommandResult { exit_code: 0, stdout }
}

test "a chemical whose name a recipe would take for a comment is refused" with scenarios {
  table = table_text.replace("sylvite", "#1 salt")
  shelf = "recipe: Brine\n#1 salt: 50 g\nwater to make: 1 L\n"
  result = run_shelf(table, shelf)
  expect result is CommandResult { exit_code: 2, stdout: "", .. }
  expect result.stderr.starts_with("darkroom: table:18: ")
}

test "an ingredient that the table lacks is refused with its own file and line" with scenarios {
  developer = "recipe: Developer\nmetol: 3 g\nwater to make: 1 L\n"
  expect run_shelves(hard_water_table, [soda, developer])
    == refused(`shelf2:2: the table has no chemical or solid called "metol"`)
}
