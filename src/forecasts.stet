// What's in a bottle at one temperature, and whether the table can vouch for that.
import ./constants { Celsius, Constants, Substance, proton }
import ./mixtures { Mixture, State, ln_10 }
import ./recipes { Recipe }
import ./solver

pub type Crystal { pub readonly name: Text, pub readonly grams: F64 }
  // No solid is ever reported in a negative amount, or in one that isn't a number.
  claim @grams >= 0.0

pub data Contents {
  // The nearest that the table covers, since its constants aren't extrapolated.
  temperature: Celsius,
  ph: F64,
  ionic_strength: F64,
  crystals: List<Crystal>,   // The heaviest come first.
  dissolved: List<Level>,    // The mol/L of each species, highest first.
  saturations: List<Level>,  // For each solid that could form, the log of ion product over Ksp.
  unchecked: List<Text>,     // The components that are in none of those solids.
}

pub data Level { name: Text, value: F64 }

// A reason not to trust a forecast. The numbers are in mol/L.
pub type Doubt = too_cold | too_warm | too_concentrated(F64) | too_strong(F64) | unsolved

pub type Verdict = clear | crystals | uncertain

pub type Forecast {
  pub readonly temperature: Celsius,
  pub readonly doubts: List<Doubt>,
  pub readonly contents: Contents?,  // Only an estimate if there are doubts.
}

pub fn Forecast.verdict(self) -> Verdict {
  contents = @contents else return :uncertain
  if not @doubts.is_empty() { return :uncertain }
  if contents.crystals.is_empty() { :clear } else { :crystals }
}

// Whether the mmol in each mL are more than the table's limit, with the divisors moved across.
spec fn is_too_concentrated(known: Constants, recipe: Recipe, millilitres: Int) -> Bool {
  limit = known.max_concentration.exact
  recipe.total_millimoles.top.value() * limit.bottom.value()
    > limit.top.value() * millilitres * recipe.total_millimoles.bottom.value()
}

pub spec fn is_beyond_table(
  known: Constants,
  recipe: Recipe,
  millilitres: Int,
  temperature: Celsius,
) -> Bool {
  known.temperatures.all(listed => temperature < listed)
    or known.temperatures.all(listed => temperature > listed)
    or is_too_concentrated(known, recipe, millilitres)
}

// Whether this crystal is the mixture's i-th solid, weighed for the whole bottle.
spec fn Crystal.is_solid(
  self,
  known: Constants,
  mixture: Mixture,
  state: State,
  i: Int,
  millilitres: Int,
) -> Bool {
  mixture.solids.get(i) is some(member)
    and known.solids.get(member.position) is some(solid)
    and state.solid_amounts.get(i) is some(amount)
    and amount > 0.0
    and @name == solid.name
    and identical(@grams, amount * solid.molar_mass.rounded * F64(millilitres) / 1000.0)
}

// Every solid that has formed is listed, however little there is of it, and nothing else is.
spec fn lists_solids(
  crystals: [Crystal],
  known: Constants,
  mixture: Mixture,
  state: State,
  millilitres: Int,
) -> Bool {
  crystals.size == state.solid_amounts.count(amount => amount > 0.0)
    and (every i, amount in state.solid_amounts {
      if amount > 0.0 {
        any crystal in crystals { crystal.is_solid(known, mixture, state, i, millilitres) }
      }
    })
    and every crystal in crystals {
      any i in 0..state.solid_amounts.size {
        crystal.is_solid(known, mixture, state, i, millilitres)
      }
    }
}

// Forecasts a recipe that's been made up to `millilitres` in all.
pub fn Forecast.new(
  known: Constants,
  recipe: Recipe,
  millilitres: Int,
  temperature: Celsius,
) -> Forecast {
  require millilitres > 0

  claim result.temperature == temperature

  // A solution beyond the table's range is uncertain, and so it's never declared clear.
  claim if is_beyond_table(known, recipe, millilitres, temperature) {
    result.verdict() == :uncertain
  }

  // It's called over the concentration limit just when it is.
  claim result.doubts.any(doubt => doubt is :too_concentrated(_))
    == is_too_concentrated(known, recipe, millilitres)

  claim if result.verdict() != :uncertain {
    result.contents is some(found)
      and found.temperature == temperature
      and not (found.ionic_strength > known.max_ionic_strength)
      and (result.verdict() == :clear) == found.crystals.is_empty()
  }

  // Any other solution that can be solved gets a definite answer.
  claim if known.coldest() <= temperature <= known.warmest()
      and not is_too_concentrated(known, recipe, millilitres)
      and result.contents is some(found)
      and found.ionic_strength <= known.max_ionic_strength {
    result.verdict() != :uncertain
  }

  // What's reported is the solver's state for this very bottle, and that state passed its check.
  spec bottle = Mixture(known, recipe.totals(millilitres), known.nearest_covered(temperature))
  claim (result.contents is none) == (solver.solve(bottle) is none)
  claim if result.contents is some(found) {
    solver.solve(bottle) is some(state)
      and bottle.is_consistent(state)
      and lists_solids(found.crystals, known, bottle, state, millilitres)
      and identical(found.ionic_strength, state.ionic_strength)
      and identical(found.ph, state.ph())
  }

  // A bottle with any solid in it is never declared clear.
  claim if result.verdict() == :clear {
    solver.solve(bottle) is some(state) and not state.solid_amounts.any(amount => amount > 0.0)
  }

  // Nor is one that holds more of any of the table's salts than will dissolve.
  claim if result.verdict() == :clear {
    solver.solve(bottle) is some(state) and every position, solid in known.solids {
      if mixtures.has_parts_for(solid.formula, recipe.totals(millilitres)) {
        any member in bottle.solids {
          member.position == position and member.ln_activity(state) <= 1e-8
        }
      }
    }
  }

  var doubts = List<Doubt>()
  if temperature < known.coldest() { doubts.push(:too_cold) }
  if temperature > known.warmest() { doubts.push(:too_warm) }
  if recipe.is_over(known.max_concentration.exact, millilitres) {
    doubts.push(:too_concentrated(recipe.concentration(millilitres)))
  }

  contents = contents_of(known, recipe, millilitres, known.nearest_covered(temperature))
  if contents is some(found) {
    strength = found.ionic_strength
    if strength > known.max_ionic_strength { doubts.push(:too_strong(strength)) }
  } else {
    doubts.push(:unsolved)
  }

  Forecast { temperature, doubts, contents }
}

fn contents_of(
  known: Constants,
  recipe: Recipe,
  millilitres: Int,
  temperature: Celsius,
) -> Contents? {
  require millilitres > 0

  claim if result is some(found) { found.temperature == temperature }

  mixture = Mixture(known, recipe.totals(millilitres), temperature)
  state = try solver.solve(mixture)
  Contents {
    temperature,
    ph: state.ph(),
    ionic_strength: state.ionic_strength,
    crystals: crystals(known, mixture, state, millilitres),
    dissolved: dissolved(known, mixture, state),
    saturations: saturations(known, mixture, state),
    unchecked: unchecked(known, mixture),
  }
}

fn crystals(known: Constants, mixture: Mixture, state: State, millilitres: Int) -> List<Crystal> {
  require millilitres > 0

  claim lists_solids(result, known, mixture, state, millilitres)

  var crop = List<Crystal>()
  for i, amount in state.solid_amounts {
    invariant crop.size == state.solid_amounts[..i].count(each => each > 0.0)

    solid = known.solids[mixture.solids[i].position]
    if amount > 0.0 {
      crop.push(Crystal { name: solid.name, grams: weigh(solid, amount, millilitres) })
    }
  }

  crop.sorted_by(crystal => -crystal.grams)
}

fn dissolved(known: Constants, mixture: Mixture, state: State) -> List<Level> {
  var levels = List<Level>()
  for i, value in mixture.concentrations(state) {
    levels.push(Level { name: known.species[mixture.species[i].position].name, value })
  }

  levels.sorted_by(level => -level.value)
}

fn saturations(known: Constants, mixture: Mixture, state: State) -> List<Level> {
  levels = mixture.solids.map(solid => Level {
    name: known.solids[solid.position].name,
    value: solid.ln_activity(state) / ln_10,
  })

  levels.sorted_by(level => -level.value)
}

fn unchecked(known: Constants, mixture: Mixture) -> List<Text> {
  var names = List<Text>()
  for component in proton + 1..mixture.totals.size {
    if mixture.solids.all(solid => solid.counts[component] == 0.0) {
      names.push(known.species[mixture.species[component].position].name)
    }
  }

  names
}

fn weigh(solid: Substance, moles_per_litre: F64, millilitres: Int) -> F64 {
  proved require moles_per_litre > 0.0 and millilitres > 0

  claim result >= 0.0

  moles_per_litre * solid.molar_mass.rounded * F64(millilitres) / 1000.0
}
