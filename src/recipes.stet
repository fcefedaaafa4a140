// Reads recipes, and works out how much of each component they put in the bottle.
import ./constants { Constants, proton }
import ./entries { Entry, Mistake }

pub type Millilitres = Int where 1 <= it <= 1_000_000_000

pub data Recipe {
  name: Text,
  volume: Millilitres,  // What it's made up to with water.
  moles: List<F64>,     // One for each of the table's components. That of H+ is negative in a base.
}

// The mol/L of each component, if the recipe is made up to `millilitres` in all.
pub fn Recipe.totals(self, millilitres: Int) -> List<F64> {
  @moles.map(moles => moles * 1000.0 / F64(millilitres))
}

// What a table's concentration limit is measured against. It doesn't depend on the solver, or on
// which chemicals the components came in.
pub fn Recipe.concentration(self, millilitres: Int) -> F64 {
  @totals(millilitres)[proton + 1..].sum()
}

pub fn parse(text: Str, known: Constants) -> List<Recipe> {
  // No recipe is passed over, or run together with another.
  claim if succeeds {
    result.size == entries.parse(text).count(entry => entry.key == "recipe")
  }

  lines = entries.parse(text)
  var recipes = List<Recipe>(), start = 0
  for end in 1..=lines.size {
    invariant start < end and recipes.size == lines[..start].count(entry => entry.key == "recipe")
    invariant lines.is_empty() or not lines[start + 1..end].any(entry => entry.key == "recipe")

    if end == lines.size or lines[end].key == "recipe" {
      recipes.push(read_recipe(lines[start], lines[start + 1..end], known))
      start = end
    }
  }

  if recipes.is_empty() {
    fail Mistake { line: none, message: "there's no recipe in this file" }
  }

  recipes
}

// Whether a line that begins with this name is read as an ingredient.
pub fn can_be_ingredient(name: Str) -> Bool {
  key = entries.key_of(name)
  not (key.has(':') or key.starts_with("#") or key is "recipe" | "water to make")
}

fn read_recipe(title: Entry, lines: [Entry], known: Constants) -> Recipe {
  if title.key != "recipe" {
    fail title.mistake("a recipe has to begin with \"recipe: NAME\"")
  }

  entries.check_name(title, title.value)

  var volume: Millilitres? = none, moles = List.filled(known.component_count, 0.0)
  for entry in lines {
    if entry.key == "water to make" {
      if volume is not none { fail entry.mistake("\"water to make\" is given twice") }
      volume = read_volume(entry.value) else fail entry.mistake(
        "expected whole mL, from 1 mL to a million L, as in 500 mL or 1.5 L"
      )
      continue
    }

    substance = known.substance(entry.key)
      else fail entry.mistake("the table has no chemical or solid called \"{entry.key}\"")
    grams = read_grams(entry.value)
      else fail entry.mistake("expected a weight that isn't negative, as in 250 mg, 4.5 g or 1 kg")
    for i, count in substance.formula.counts {
      moles[i] += F64(count) * grams / substance.molar_mass
    }
  }

  Recipe {
    name: title.value,
    volume: volume else fail title.mistake("this recipe needs a line like \"water to make: 1 L\""),
    moles,
  }
}

type Quantity = Decimal(6)

const letters = ascii_set_where(c => c.is_letter())

// Splits "4.5 g" or "4.5g" into its number, and its unit in lower case.
fn read_quantity(text: Str) -> (Quantity, Text)? {
  unit_start = try text.find_in(letters)
  number = try Quantity.read(text[..unit_start].trim())
  if number < 0 { return none }
  (number, text[unit_start..].lower_ascii())
}

fn read_grams(text: Str) -> F64? {
  (number, unit) = try read_quantity(text)
  match unit {
    "mg" => F64(number) / 1000.0
    "g" => F64(number)
    "kg" => F64(number) * 1000.0
    else => none
  }
}

fn read_volume(text: Str) -> Millilitres? {
  (number, unit) = try read_quantity(text)
  millionths_per_millilitre = match unit {
    "ml" => 1_000_000
    "l" => 1000
    else => return none
  }

  if number.units % millionths_per_millilitre != 0 { return none }
  Millilitres.of(number.units / millionths_per_millilitre)
}
