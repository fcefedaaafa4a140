import ./constants_file
import ./samples

test "a file holds several recipes, and each adds up its components" {
  text = """
    recipe: First
    potash: 50 g
    Potash: 0.05kg
    lye: 25000 mg
    water to make: 0.5 L

    recipe: Just water
    water to make: 300 ml
    """
  [first, second] = parse(text, samples.known()) else panic("there are two recipes")
  expect first.name == "First" and first.volume == 500 and first.swaps.is_empty()
  expect first.component_moles == [-0.25, 0.25, 2.0, 0.0, 0.0, 1.0]
  expect first.grams("potash") == exact_grams(100_000_000_000)
  expect first.grams("lye") == exact_grams(25_000_000_000)
  expect first.totals(250) == [-1.0, 1.0, 8.0, 0.0, 0.0, 4.0]
  expect first.concentration(500) == 6.5
  expect second.volume == 300 and second.concentration(300) == 0.0
}

test "a weight that's negative, unclear or in an unknown unit is refused" {
  expect read_weight(each("-1 g", "5", "g", "1,5 g", "5 oz", "5 mL", "nan g", "1e400 g", ""))
    is none
}

test read_volume {
  "1 L"       => 1000
  "3.785L"    => 3785
  "1 mL"      => 1
  "0 mL"      => none
  "0.5 mL"    => none
  "1.0005 L"  => none
  "1000001 L" => none
  "1 gallon"  => none
}

test "a bad recipe is refused at the right line" {
  (text, line, reason) = each(
    ("# Nothing", 0, "no recipe"),
    ("lye: 1 g", 1, "has to begin"),
    ("recipe:\nwater to make: 1 L", 1, "can't be blank"),
    ("recipe: a\u{1b}[2J\nwater to make: 1 L", 1, "control character"),
    ("recipe: a\nlye: 1 g\nrecipe: b\nwater to make: 1 L", 1, "needs a line"),
    ("recipe: a\nwater to make: 1 L\nwater to make: 2 L", 3, "given twice"),
    ("recipe: a\nwater to make: 0 L", 2, "whole mL"),
    ("recipe: a\nmetol: 1 g", 2, "called \"metol\""),
    ("recipe: a\nlye: -1 g", 2, "isn't negative"),
  )
  known = samples.known()
  _ = parse(text, known) catch mistake {
    expect (mistake.line else 0) == line and mistake.message.contains(reason)
    return
  }

  panic("the recipe was accepted")
}

test "swaps are kept in order, wherever they stand, and may share a stand-in" {
  known = samples.known()
  recipe =
    samples.recipe(known, "Swap: SODA  Ice|Potash, soda: 1 g, soda ice: 0 g, swap: soda | potash")
  expect recipe.swaps.map(swap => "{swap.ingredient.name} to {swap.stand_in.name}").join(", ")
    == "soda ice to potash, soda to potash"
  expect recipe.component_moles == samples.recipe(known, "soda: 1 g").component_moles
}

// The lines begin at the third, and the ingredients follow them.
test "a bad swap is refused at its line, or the later of two that clash" {
  (lines, line, reason) = each(
    ("swap:", 3, "expected INGREDIENT | STAND-IN"),
    ("swap: soda", 3, "expected INGREDIENT | STAND-IN"),
    ("swap: 5 g", 3, "expected INGREDIENT | STAND-IN"),
    ("swap: soda | potash |", 3, "expected INGREDIENT | STAND-IN"),
    ("swap: | potash", 3, "isn't one of this recipe's ingredients"),
    ("swap: potash | soda", 3, "isn't one of this recipe's ingredients"),
    ("swap: soda |", 3, "no chemical or solid"),
    ("swap: soda | metol", 3, "called \"metol\""),
    ("swap: water to make | soda", 3, "no chemical or solid"),
    ("swap: swap | soda", 3, "no chemical or solid"),
    ("swap: soda | baking soda", 3, "can't replace"),
    ("swap: soda | baking soda, lye: -1 g", 3, "can't replace"),
    ("swap: soda | Soda", 3, "both swapped and a stand-in"),
    ("swap: soda | potash, swap: Soda | potash", 4, "swapped twice"),
    ("swap: soda | potash, swap: soda | soda ice", 4, "swapped twice"),
    ("swap: soda | potash, swap: soda ice | soda", 4, "\"soda\" can't be both"),
    ("swap: soda ice | soda, swap: soda | potash", 4, "\"soda\" can't be both"),
  )
  known = samples.known()
  _ = samples.recipe(known, "{lines}, soda: 1 g, soda ice: 1 g") catch mistake {
    expect mistake.line == line and mistake.message.contains(reason)
    return
  }

  panic("the recipe was accepted")
}

test "a swap belongs to just the recipe whose title it follows" {
  known = samples.known()
  soda = "recipe: a\nsoda: 1 g\nwater to make: 1 L\nswap: soda | potash\n"
  potash = "recipe: b\npotash: 1 g\nwater to make: 1 L\n"
  expect parse("{soda}{potash}swap: potash | soda\n{soda}{potash}", known)
      .map(recipe => recipe.swaps.size)
    == [1, 1, 1, 0]
  expect parse("{soda}{potash}swap: soda | potash", known) fails Mistake { line: some(8), .. }
  expect parse("swap: soda | potash\n{soda}", known) fails Mistake { line: some(1), .. }
}

// What a mole of each puts in, as H+, Na+, K+, Cl-, Ac- and CO3-2.
table Ingredient | molar_mass: F64 | counts: [Int; 6] {
  acid           | 100.0           | [1, 0, 0, 1, 0, 0]
  lye            | 100.0           | [-1, 1, 0, 0, 0, 0]
  vinegar        | 100.0           | [1, 0, 0, 0, 1, 0]
  potash         | 100.0           | [0, 0, 2, 0, 0, 1]
  soda_ice       | 300.0           | [0, 2, 0, 0, 0, 1]
}

table Unit | grams: F64 {
  mg       | 0.001
  g        | 1.0
  kg       | 1000.0
}

data Weighing { ingredient: Ingredient, thousandths: u32, unit: Unit }

test "all that's weighed out counts toward the concentration" (
  weighings: List<Weighing>,
  volume: Millilitres,
) {
  var text = "recipe: Any\nwater to make: {volume} mL\n", totals = [0.0; 6], all = 0.0
  for Weighing { ingredient, thousandths, unit } in weighings {
    number = F64(thousandths) / 1000.0
    text += "{ingredient.name.replace("_", " ")}: {number.to_fixed(3)} {unit.name}\n"
    molarity = number * unit.grams / ingredient.molar_mass / (F64(volume) / 1000.0)
    for i, count in ingredient.counts { totals[i] += F64(count) * molarity }
    all += molarity
  }

  [recipe] = parse(text, samples.known()) else panic("there's one recipe")
  for i, total in recipe.totals(volume) {
    expect total.is_near(totals[i], 1e-12 * if i == 0 { all } else { total })
  }

  expect recipe.concentration(volume).is_near(totals[1..].sum(), 1e-12 * all)
}

// All that means something in either file, and some that doesn't.
const name_parts: List<Str> = [
  "",
  "salt",
  "1",
  " ",
  "\u{a0}",
  "#",
  ":",
  "|",
  "Recipe",
  "Swap",
  "water to make",
]

test "any name that a table accepts is weighed out when a recipe uses it" {
  name = "{each(name_parts)}{each(name_parts)}{each(name_parts)}"
  line = each("chemical: {name} | 100 | S", "solid: {name} | 100 | S | 0 0 0")
  known = constants_file.parse("{samples.sugar_text("0 0 0")}\n{line}") catch _ { return }
  expect parse("recipe: Any\nwater to make: 1 L\n{name.trim()}: 100 g", known)
      .map(recipe => (recipe.name, recipe.volume, recipe.component_moles))
    == [("Any", 1000, [0.0, 1.0])]
}
