// Reads recipes, and works out how much of each component they put in the bottle.
import big { Integer }
import ./constants { Constants, Substance, proton }
import ./entries { Entry, Mistake }
import ./fractions { Fraction }
import ./numbers { Number }
import ./swaps { Swap }

pub type Millilitres = Int where 1 <= it <= 1_000_000_000

pub data Recipe {
  name: Text,
  volume: Millilitres,         // What it's made up to with water.
  component_moles: List<F64>,  // One for each in the table. That of H+ is negative in a base.
  total_millimoles: Fraction,  // Of all the components but H+ together, exactly.
  portions: List<Portion>,     // One for each name, in the order first listed.
  swaps: List<Swap>,
}

pub data Portion { substance: Substance, grams: Number }

// A name may come more than once in `weighed`.
pub fn Recipe.new(
  known: Constants,
  take name: Text,
  volume: Millilitres,
  take weighed: List<Portion>,
  take listed: List<Swap> = [],
) -> Recipe {
  var component_moles = List.filled(known.component_count, 0.0)
  for Portion { substance, grams } in weighed {
    for i, count in substance.formula.counts {
      component_moles[i] += F64(count) * grams.rounded / substance.molar_mass.rounded
    }
  }

  portions = added_by_name(weighed)
  Recipe {
    name,
    volume,
    component_moles,
    total_millimoles: total_millimoles_in(portions),
    portions,
    swaps: listed,
  }
}

fn added_by_name(take weighed: List<Portion>) -> List<Portion> {
  var portions = List<Portion>()
  for portion in take weighed {
    if portions.find_where(each => each.substance.name == portion.substance.name) is some(at) {
      portions[at].grams = portions[at].grams.plus(portion.grams)
    } else {
      portions.push(portion)
    }
  }

  portions
}

fn total_millimoles_in(portions: [Portion]) -> Fraction {
  var total = Fraction(Integer.from_int(0))
  for Portion { substance, grams } in portions {
    count = substance.formula.counts[proton + 1..].sum()
    mass = substance.molar_mass.exact
    total = total.plus(
      Fraction(
        grams.exact.top.mul_int(1000 * count).mul(mass.bottom),
        grams.exact.bottom.mul(mass.top),
      )
    )
  }

  total
}

// The exact grams that are weighed out under this name, or none if it isn't an ingredient.
pub fn Recipe.grams(self, name: Str) -> read Fraction? {
  (try @portions.first_where(portion => portion.substance.name == name)).grams.exact
}

// The mol/L of each component, if the recipe is made up to `millilitres` in all.
pub fn Recipe.totals(self, millilitres: Int) -> List<F64> {
  @component_moles.map(moles => moles * 1000.0 / F64(millilitres))
}

// Whether all the components but H+ come to more than this many mol/L. That doesn't depend on the
// solver, or on which chemicals they came in.
pub fn Recipe.is_over(self, limit: Fraction, millilitres: Int) -> Bool {
  allowed = limit.top.mul_int(millilitres).mul(@total_millimoles.bottom)
  @total_millimoles.top.mul(limit.bottom).compare(allowed) > 0
}

// Those mol/L as a float, which is only good for showing.
pub fn Recipe.concentration(self, millilitres: Int) -> F64 {
  @totals(millilitres)[proton + 1..].sum()
}

pub fn parse(text: Str, known: Constants) -> List<Recipe> {
  // No recipe is passed over, or run together with another.
  claim if succeeds {
    result.size == entries.parse(text).count(entry => entry.key == "recipe")
  }

  // None has swaps that clash.
  claim if succeeds {
    every recipe in result { are_apart(recipe.swaps) }
  }

  lines = entries.parse(text)
  var recipes = List<Recipe>(), start = 0
  for end in 1..=lines.size {
    invariant start < end and recipes.size == lines[..start].count(entry => entry.key == "recipe")
    invariant lines.is_empty() or not lines[start + 1..end].any(entry => entry.key == "recipe")

    if end == lines.size or lines[end].key == "recipe" {
      recipes.push(read_recipe(lines[start], lines[start + 1..end], known))
      start = end
    }
  }

  if recipes.is_empty() {
    fail Mistake { line: none, message: "there's no recipe in this file" }
  }

  recipes
}

// Whether a line that begins with this name is read as an ingredient.
pub fn can_be_ingredient(name: Str) -> Bool {
  key = entries.key_of(name)
  not (key.has(':') or key.starts_with("#") or key is "recipe" | "swap" | "water to make")
}

// No ingredient is swapped twice, and no name is both swapped and a stand-in.
spec fn are_apart(listed: [Swap]) -> Bool {
  every i, a in listed {
    every j, b in listed {
      a.ingredient.name != b.stand_in.name and (i == j or a.ingredient.name != b.ingredient.name)
    }
  }
}

fn read_recipe(title: Entry, lines: [Entry], known: Constants) -> Recipe {
  claim if succeeds {
    result.swaps.size == lines.count(entry => entry.key == "swap") and are_apart(result.swaps)
  }

  if title.key != "recipe" {
    fail title.mistake("a recipe has to begin with \"recipe: NAME\"")
  }

  entries.check_name(title, title.value)

  var volume: Millilitres? = none, portions = List<Portion>(), listed = List<Swap>()
  for entry in lines {
    if entry.key == "swap" {
      listed.push(read_swap(entry, lines, listed, known))
      continue
    }

    if entry.key == "water to make" {
      if volume is not none { fail entry.mistake("\"water to make\" is given twice") }
      volume = read_volume(entry.value) else fail entry.mistake(
        "expected whole mL, from 1 mL to a million L, as in 500 mL or 1.5 L"
      )
      continue
    }

    substance = look_up(known, entry, entry.key)
    grams = read_weight(entry.value)
      else fail entry.mistake("expected a weight that isn't negative, as in 250 mg, 4.5 g or 1 kg")
    portions.push(Portion { substance, grams })
  }

  millilitres =
    volume else fail title.mistake("this recipe needs a line like \"water to make: 1 L\"")
  Recipe(known, title.value, millilitres, portions, listed)
}

fn look_up(known: Constants, entry: Entry, name: Str) -> read Substance {
  known.substance(name)
    else fail entry.mistake("the table has no chemical or solid called \"{name}\"")
}

// `lines` is the whole recipe, since a swap may come before its ingredient.
fn read_swap(entry: Entry, lines: [Entry], earlier: [Swap], known: Constants) -> Swap {
  [first, second] = entry.value.split('|').map(field => field.trim())
    else fail entry.mistake("expected INGREDIENT | STAND-IN")
  key = entries.key_of(first)
  if not lines.any(line => line.key == key) {
    fail entry.mistake("\"{first}\" isn't one of this recipe's ingredients")
  }

  ingredient = look_up(known, entry, first)
  stand_in = look_up(known, entry, second)
  if earlier.any(swap => swap.ingredient.name == ingredient.name) {
    fail entry.mistake("\"{first}\" is swapped twice")
  }

  if earlier.any(swap => swap.stand_in.name == ingredient.name) {
    fail entry.mistake("\"{first}\" can't be both swapped and a stand-in")
  }

  if stand_in.name == ingredient.name
      or earlier.any(swap => swap.ingredient.name == stand_in.name) {
    fail entry.mistake("\"{second}\" can't be both swapped and a stand-in")
  }

  Swap(known, ingredient, stand_in) else fail entry.mistake(
    "\"{second}\" can't replace \"{first}\": a swap may only change positive ions other than H+"
  )
}

pub type Quantity = Decimal(6)

const letters = ascii_set_where(c => c.is_letter())

// Splits "4.5 g" or "4.5g" into its number, and its unit in lower case.
fn read_quantity(text: Str) -> (Quantity, Text)? {
  unit_start = try text.find_in(letters)
  number = try Quantity.read(text[..unit_start].trim())
  if number < 0 { return none }
  (number, text[unit_start..].lower_ascii())
}

// Every weight has the same bottom, so adding them up doesn't lengthen the fraction.
fn exact_grams(nanograms: i128) -> Fraction {
  Fraction(Integer.from_i128(nanograms), Integer.from_int(1_000_000_000))
}

// A weight that's written in g.
pub fn weight_of(grams: Quantity) -> Number {
  Number { exact: exact_grams(i128(grams.units) * 1000), rounded: F64(grams) }
}

// Returns grams, whatever the unit.
fn read_weight(text: Str) -> Number? {
  (number, unit) = try read_quantity(text)
  match unit {
    "mg" => Number { exact: exact_grams(number.units), rounded: F64(number) / 1000.0 }
    "g" => weight_of(number)
    "kg" => Number {
      exact: exact_grams(i128(number.units) * 1_000_000),
      rounded: F64(number) * 1000.0,
    }
    else => none
  }
}

fn read_volume(text: Str) -> Millilitres? {
  (number, unit) = try read_quantity(text)
  millionths_per_millilitre = match unit {
    "ml" => 1_000_000
    "l" => 1000
    else => return none
  }

  if number.units % millionths_per_millilitre != 0 { return none }
  Millilitres.of(number.units / millionths_per_millilitre)
}
