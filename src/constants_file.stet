// Reads a table of constants. README.md describes the format.
import ./constants {
  ActivityModel, Celsius, Constants, Formula, Listed, MolarMass, Species, Substance, Temperatures,
  proton,
}
import ./entries { Entry, Mistake }
import ./numbers { Number }
import ./reactions { Reaction, Term }
import ./recipes

// Water is the solvent. It may stand in any reaction, and its activity is taken as 1.
const water = "H2O"

// These keep every constant, and every formula that's built from others, within a float's range.
const max_pk = 200.0
const max_count = 99

// Whether the reaction on this line, if it's the kind of line that has one, has balanced charges.
spec fn is_balanced(entry: Entry) -> Bool {
  match entry.key {
    "acid" | "complex" => fields_of(entry) is [equation, ..] and reactions.parse(equation) succeeds
    "solid" | "chemical" =>
      fields_of(entry) is [_, _, products, ..] and reactions.parse_products(products) succeeds
    else => true
  }
}

spec fn has_plain_charges(species: [Species]) -> Bool {
  every each in species { not reactions.has_textbook_charge(each.name) }
}

pub fn parse(text: Str) -> Constants {
  // One unbalanced reaction, on any kind of line, is enough to refuse the table.
  claim if succeeds {
    every entry in entries.parse(text) { is_balanced(entry) }
  }

  // None of its species has a name whose charge could have been misread.
  claim if succeeds { has_plain_charges(result.species) }

  // No solid is passed over, which could make a cloudy bottle seem clear.
  claim if succeeds {
    result.solids.size == entries.parse(text).count(entry => entry.key == "solid")
  }

  lines = entries.parse(text)
  var known = read_settings(lines)
  for at, entry in lines {
    invariant every earlier in lines[..at] { is_balanced(earlier) }
    invariant has_plain_charges(known.species)
    invariant known.solids.size == lines[..at].count(earlier => earlier.key == "solid")

    match entry.key {
      "temperatures" | "max concentration" | "max ionic strength" | "activity" | "components" => {}
      "acid" | "complex" => known.species.push(read_species(known, entry))
      "solid" => known.solids.push(read_solid(known, entry))
      "chemical" => known.chemicals.push(read_chemical(known, entry))
      else => fail entry.mistake("a table has no \"{entry.key}\" lines")
    }
  }

  if not known.species.any(species => is_hydroxide(species.formula)) {
    fail Mistake { line: none, message: "the table needs an acid line for H2O = H+ + OH-" }
  }

  known
}

fn is_hydroxide(formula: Formula) -> Bool { formula.counts[proton] < 0 and is_all_water(formula) }

fn is_all_water(formula: Formula) -> Bool { formula.counts[proton + 1..].all(count => count == 0) }

fn read_settings(lines: [Entry]) -> Constants {
  temperatures = read_temperatures(setting(lines, "temperatures"))
  species = read_components(setting(lines, "components"), temperatures.size)
  Constants {
    temperatures,
    max_concentration: read_exact_limit(setting(lines, "max concentration")),
    max_ionic_strength: read_limit(setting(lines, "max ionic strength")),
    activity: read_activity(setting(lines, "activity")),
    component_count: species.size,
    species,
    solids: [],
    chemicals: [],
  }
}

fn setting(lines: [Entry], key: Str) -> Entry {
  match lines.filter(entry => entry.key == key) {
    [] => fail Mistake { line: none, message: "the table needs a line for \"{key}\"" }
    [entry] => entry
    [_, again, ..] => fail again.mistake("\"{key}\" is given twice")
  }
}

fn read_temperatures(entry: Entry) -> Temperatures {
  var temperatures = List<Listed>()
  for word in entry.value.words() {
    if Celsius.read(word) is not some(number) or Listed.of(number) is not some(temperature) {
      fail entry.mistake("\"{word}\" isn't from -50 to 100 °C, with at most one decimal")
    }

    if temperatures.last() is some(previous) and temperature <= previous {
      fail entry.mistake("the temperatures have to rise from left to right")
    }

    temperatures.push(temperature)
  }

  Temperatures.of(temperatures) else fail entry.mistake("a table needs at least two temperatures")
}

const bad_limit = "the limit has to be a number above 0, in mol/L"

fn read_limit(entry: Entry) -> F64 {
  if entry.value.to_float() is some(limit) and limit > 0.0 { return limit }
  fail entry.mistake(bad_limit)
}

fn read_exact_limit(entry: Entry) -> Number {
  Number.read_positive(entry.value) else fail entry.mistake(bad_limit)
}

fn read_activity(entry: Entry) -> ActivityModel {
  match entries.key_of(entry.value) {
    "ideal" => :ideal
    "debye-huckel" | "debye-hückel" => :debye_huckel
    else => fail entry.mistake("the activity model has to be ideal or debye-huckel")
  }
}

fn read_components(entry: Entry, temperature_count: Size) -> List<Species> {
  claim if succeeds { has_plain_charges(result) }

  names = "H+ {entry.value}"
  words = names.words().list()
  var components = List<Species>()
  for position, word in words {
    term = reactions.parse_species(word) catch problem { fail entry.mistake(problem.message()) }
    if word == water or words[..position].has(word) {
      fail entry.mistake("{word} is listed twice (H+ and H2O are there without being listed)")
    }

    counts = List.filled_by(words.size, other => if other == position { 1 } else { 0 })
    formula = Formula { counts, log_k: List.filled(temperature_count, 0.0) }
    components.push(Species { name: term.name, charge: term.charge, formula })
  }

  components
}

fn fields_of(entry: Entry) -> List<Str> { entry.value.split('|').map(field => field.trim()) }

// Each such line brings in one species, on either side, and gives its formula from the others'.
fn read_species(known: Constants, entry: Entry) -> Species {
  claim if succeeds { not reactions.has_textbook_charge(result.name) }

  [equation, pk_text] = fields_of(entry) else fail entry.mistake("expected REACTION | pK values")
  reaction = reactions.parse(equation) catch problem { fail entry.mistake(problem.message()) }
  added = new_species(known, entry, reaction)
  pks = read_pks(known, entry, pk_text)
  formula = if reaction.left.has(added) {
    formula_of(known, entry, reaction.right, reaction.left.filter(term => term != added), pks)
  } else {
    others = reaction.right.filter(term => term != added)
    formula_of(known, entry, reaction.left, others, pks.map(pk => -pk))
  }

  Species { name: added.name, charge: added.charge, formula }
}

fn new_species(known: Constants, entry: Entry, reaction: Reaction) -> Term {
  unknown = (reaction.left + reaction.right).filter(
    term => term.name != water and not known.species.any(each => each.name == term.name)
  )
  [added] = unknown else {
    found = if unknown.is_empty() { "none" } else { unknown.map(term => term.name).join(" and ") }
    fail entry.mistake("a reaction has to bring in just one new species, and this has {found}")
  }

  if added.count != 1 {
    fail entry.mistake("write the reaction for a single {added.name}")
  }

  added
}

fn read_solid(known: Constants, entry: Entry) -> Substance {
  [name, mass, products, pk_text] = fields_of(entry)
    else fail entry.mistake("expected NAME | g/mol | WHAT IT DISSOLVES INTO | pK values")
  read_substance(known, entry, name, mass, products, read_pks(known, entry, pk_text))
}

fn read_chemical(known: Constants, entry: Entry) -> Substance {
  [name, mass, products] =
    fields_of(entry) else fail entry.mistake("expected NAME | g/mol | WHAT IT DISSOLVES INTO")
  read_substance(known, entry, name, mass, products, List.filled(known.temperatures.size, 0.0))
}

fn read_substance(
  known: Constants,
  entry: Entry,
  name: Str,
  mass: Str,
  products: Str,
  take pks: List<F64>,
) -> Substance {
  entries.check_name(entry, name)
  if not recipes.can_be_ingredient(name) {
    rule = `a name can't hold a colon, begin with #, or be "recipe", "swap" or "water to make"`
    fail entry.mistake("{rule}, since a recipe couldn't use it")
  }

  if known.substance(name) is not none { fail entry.mistake("\"{name}\" is listed twice") }
  if Number.read_positive(mass) is not some(number)
      or MolarMass.of(number) is not some(molar_mass) {
    fail entry.mistake("\"{mass}\" isn't a molar mass from 1 to 100000 g/mol")
  }

  reaction = reactions.parse_products(products) catch problem {
    fail entry.mistake(problem.message())
  }

  formula = formula_of(known, entry, reaction.right, [], pks)
  if is_all_water(formula) {
    fail entry.mistake("\"{name}\" holds none of the components")
  }

  Substance { name, molar_mass, products: reaction.right, formula }
}

fn read_pks(known: Constants, entry: Entry, text: Str) -> List<F64> {
  var pks = List<F64>()
  for word in text.words() {
    if word.to_float() is not some(pk) or pk.abs() > max_pk {
      fail entry.mistake("\"{word}\" isn't a pK from -{max_pk} to {max_pk}")
    }

    pks.push(pk)
  }

  if pks.size != known.temperatures.size {
    fail entry.mistake(
      "expected {known.temperatures.size} pK values, one for each temperature, but found {pks.size}"
    )
  }

  pks
}

// The formula of what's left when the terms in `minus` are taken from those in `plus`.
fn formula_of(
  known: Constants,
  entry: Entry,
  plus: [Term],
  minus: [Term],
  take log_k: List<F64>,
) -> Formula {
  var formula = Formula { counts: List.filled(known.component_count, 0), log_k }
  for term in plus { add_term(edit formula, known, entry, term.name, term.count) }
  for term in minus { add_term(edit formula, known, entry, term.name, -term.count) }
  for position, count in formula.counts {
    name = known.species[position].name
    if count.abs() > max_count {
      fail entry.mistake("this holds more than {max_count} of {name}")
    }

    if count < 0 and position != proton {
      fail entry.mistake("this holds a negative amount of {name}, so choose other components")
    }
  }

  formula
}

fn add_term(edit formula: Formula, known: Constants, entry: Entry, name: Str, times: Int) {
  if name == water { return }
  species = known.species.first_where(each => each.name == name)
    else fail entry.mistake("{name} isn't a component, or brought in by an earlier line")
  for i, count in species.formula.counts { formula.counts[i] += times * count }
  for i, log_k in species.formula.log_k { formula.log_k[i] += F64(times) * log_k }
}
