// Reads recipes, and works out how much of each component they put in the bottle.
import big { Integer }
import ./constants { Constants, Substance, proton }
import ./entries { Entry, Mistake }
import ./fractions { Fraction }
import ./swaps { Swap }

pub type Millilitres = Int where 1 <= it <= 1_000_000_000

pub data Recipe {
  name: Text,
  volume: Millilitres,  // What it's made up to with water.
  moles: List<F64>,  // One for each of the table's components. That of H+ is negative in a base.
  millimoles: Fraction,  // Of all the components but H+ together, exactly.
  portions: List<Portion>,  // As they're listed, so a name may come more than once.
  swaps: List<Swap>,
}

pub data Portion { substance: Substance, weight: Weight }

// The solver works in floats, but a swap's weights and the concentration limit go by exact ones.
pub data Weight { grams: F64, nanograms: i128 }

pub fn Recipe.new(
  known: Constants,
  take name: Text,
  volume: Millilitres,
  take portions: List<Portion>,
  take listed: List<Swap> = [],
) -> Recipe {
  var moles = List.filled(known.component_count, 0.0)
  for Portion { substance, weight } in portions {
    for i, count in substance.formula.counts {
      moles[i] += F64(count) * weight.grams / substance.molar_mass.rounded
    }
  }

  Recipe { name, volume, moles, millimoles: millimoles_in(portions), portions, swaps: listed }
}

// Each term makes the fraction longer, so a name's weights are added up first.
fn millimoles_in(portions: [Portion]) -> Fraction {
  var total = Fraction(Integer.from_int(0))
  for _, alike in portions.group_by(portion => portion.substance.name) {
    Substance { molar_mass, formula, .. } = alike[0].substance
    nanograms = Integer.from_i128(alike.sum(portion => portion.weight.nanograms))
    total = total.plus(
      Fraction(
        nanograms.mul_int(formula.counts[proton + 1..].sum()).mul(molar_mass.exact.bottom),
        molar_mass.exact.top.mul_int(1_000_000),
      )
    )
  }

  total
}

// All that's weighed out under this name.
pub fn Recipe.nanograms(self, name: Str) -> i128 {
  var total: i128 = 0
  for Portion { substance, weight } in @portions {
    if substance.name == name { total += weight.nanograms }
  }

  total
}

// The mol/L of each component, if the recipe is made up to `millilitres` in all.
pub fn Recipe.totals(self, millilitres: Int) -> List<F64> {
  @moles.map(moles => moles * 1000.0 / F64(millilitres))
}

// Whether all the components but H+ come to more than this many mol/L. That doesn't depend on the
// solver, or on which chemicals they came in.
pub fn Recipe.is_over(self, limit: Fraction, millilitres: Int) -> Bool {
  allowed = limit.top.mul_int(millilitres).mul(@millimoles.bottom)
  @millimoles.top.mul(limit.bottom).compare(allowed) > 0
}

// Those mol/L as a float, which is only good for showing.
pub fn Recipe.concentration(self, millilitres: Int) -> F64 {
  @totals(millilitres)[proton + 1..].sum()
}

pub fn parse(text: Str, known: Constants) -> List<Recipe> {
  // No recipe is passed over, or run together with another.
  claim if succeeds {
    result.size == entries.parse(text).count(entry => entry.key == "recipe")
  }

  // None has swaps that clash.
  claim if succeeds {
    every recipe in result { are_apart(recipe.swaps) }
  }

  lines = entries.parse(text)
  var recipes = List<Recipe>(), start = 0
  for end in 1..=lines.size {
    invariant start < end and recipes.size == lines[..start].count(entry => entry.key == "recipe")
    invariant lines.is_empty() or not lines[start + 1..end].any(entry => entry.key == "recipe")

    if end == lines.size or lines[end].key == "recipe" {
      recipes.push(read_recipe(lines[start], lines[start + 1..end], known))
      start = end
    }
  }

  if recipes.is_empty() {
    fail Mistake { line: none, message: "there's no recipe in this file" }
  }

  recipes
}

// Whether a line that begins with this name is read as an ingredient.
pub fn can_be_ingredient(name: Str) -> Bool {
  key = entries.key_of(name)
  not (key.has(':') or key.starts_with("#") or key is "recipe" | "swap" | "water to make")
}

// No ingredient is swapped twice, and no name is both swapped and a stand-in.
spec fn are_apart(listed: [Swap]) -> Bool {
  every i, a in listed {
    every j, b in listed {
      a.ingredient.name != b.stand_in.name and (i == j or a.ingredient.name != b.ingredient.name)
    }
  }
}

fn read_recipe(title: Entry, lines: [Entry], known: Constants) -> Recipe {
  claim if succeeds {
    result.swaps.size == lines.count(entry => entry.key == "swap") and are_apart(result.swaps)
  }

  if title.key != "recipe" {
    fail title.mistake("a recipe has to begin with \"recipe: NAME\"")
  }

  entries.check_name(title, title.value)

  var volume: Millilitres? = none, portions = List<Portion>(), listed = List<Swap>()
  for entry in lines {
    if entry.key == "swap" {
      listed.push(read_swap(entry, lines, listed, known))
      continue
    }

    if entry.key == "water to make" {
      if volume is not none { fail entry.mistake("\"water to make\" is given twice") }
      volume = read_volume(entry.value) else fail entry.mistake(
        "expected whole mL, from 1 mL to a million L, as in 500 mL or 1.5 L"
      )
      continue
    }

    substance = look_up(known, entry, entry.key)
    weight = read_weight(entry.value)
      else fail entry.mistake("expected a weight that isn't negative, as in 250 mg, 4.5 g or 1 kg")
    portions.push(Portion { substance, weight })
  }

  millilitres =
    volume else fail title.mistake("this recipe needs a line like \"water to make: 1 L\"")
  Recipe(known, title.value, millilitres, portions, listed)
}

fn look_up(known: Constants, entry: Entry, name: Str) -> read Substance {
  known.substance(name)
    else fail entry.mistake("the table has no chemical or solid called \"{name}\"")
}

// `lines` is the whole recipe, since a swap may come before its ingredient.
fn read_swap(entry: Entry, lines: [Entry], earlier: [Swap], known: Constants) -> Swap {
  [first, second] = entry.value.split('|').map(field => field.trim())
    else fail entry.mistake("expected INGREDIENT | STAND-IN")
  key = entries.key_of(first)
  if not lines.any(line => line.key == key) {
    fail entry.mistake("\"{first}\" isn't one of this recipe's ingredients")
  }

  ingredient = look_up(known, entry, first)
  stand_in = look_up(known, entry, second)
  if earlier.any(swap => swap.ingredient.name == ingredient.name) {
    fail entry.mistake("\"{first}\" is swapped twice")
  }

  if earlier.any(swap => swap.stand_in.name == ingredient.name) {
    fail entry.mistake("\"{first}\" can't be both swapped and a stand-in")
  }

  if stand_in.name == ingredient.name
      or earlier.any(swap => swap.ingredient.name == stand_in.name) {
    fail entry.mistake("\"{second}\" can't be both swapped and a stand-in")
  }

  Swap(known, ingredient, stand_in) else fail entry.mistake(
    "\"{second}\" can't replace \"{first}\": a swap may only change positive ions other than H+"
  )
}

pub type Quantity = Decimal(6)

const letters = ascii_set_where(c => c.is_letter())

// Splits "4.5 g" or "4.5g" into its number, and its unit in lower case.
fn read_quantity(text: Str) -> (Quantity, Text)? {
  unit_start = try text.find_in(letters)
  number = try Quantity.read(text[..unit_start].trim())
  if number < 0 { return none }
  (number, text[unit_start..].lower_ascii())
}

pub fn Weight.in_grams(grams: Quantity) -> Weight {
  Weight { grams: F64(grams), nanograms: i128(grams.units) * 1000 }
}

fn read_weight(text: Str) -> Weight? {
  (number, unit) = try read_quantity(text)
  match unit {
    "mg" => Weight { grams: F64(number) / 1000.0, nanograms: number.units }
    "g" => Weight.in_grams(number)
    "kg" => Weight { grams: F64(number) * 1000.0, nanograms: i128(number.units) * 1_000_000 }
    else => none
  }
}

fn read_volume(text: Str) -> Millilitres? {
  (number, unit) = try read_quantity(text)
  millionths_per_millilitre = match unit {
    "ml" => 1_000_000
    "l" => 1000
    else => return none
  }

  if number.units % millionths_per_millilitre != 0 { return none }
  Millilitres.of(number.units / millionths_per_millilitre)
}
