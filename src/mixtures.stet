// One solution at one temperature, and what it means for it to be in equilibrium. Nothing here
// depends on how the solver finds that state.
import ./constants { Celsius, Constants, Formula, proton }
import ./linear

// A substance that can form, in terms of just the components that the solution has.
pub data Member {
  position: Size,  // Where it's listed in the table.
  charge: F64,
  counts: List<F64>,
  ln_k: F64,
}

pub data Mixture {
  totals: List<F64>,      // The mol/L of each component, beginning with H+.
  species: List<Member>,  // The components come first.
  solids: List<Member>,
  activity_slope: F64,
}

// A proposed state. Concentrations are worked out from it, so they always meet the table's
// constants.
pub data State {
  ln_activities: List<F64>,  // One for each component.
  solid_amounts: List<F64>,  // One for each solid, in moles for each litre of the solution.
  ionic_strength: F64,       // The one that the activity coefficients are taken at.
}

pub const ln_10 = 10.0.ln()

// Whether the solution has some of each component that this is made of. Water always has H+.
pub spec fn has_parts_for(formula: Formula, totals: [F64]) -> Bool {
  every i in 1..formula.counts.size {
    formula.counts[i] == 0 or (totals.get(i) is some(total) and total != 0.0)
  }
}

// `totals` has the mol/L of each of the table's components.
pub fn Mixture.new(known: Constants, totals: [F64], temperature: Celsius) -> Mixture {
  require known.coldest() <= temperature <= known.warmest()

  // None of the table's solids or species is overlooked, unless the solution lacks a part of it.
  claim every position, solid in known.solids {
    has_parts_for(solid.formula, totals) == result.solids.any(member => member.position == position)
  }

  claim every position, each in known.species {
    has_parts_for(each.formula, totals) == result.species.any(member => member.position == position)
  }

  // Each has its own constant, at this temperature.
  claim every member in result.solids {
    known.solids.get(member.position) is some(solid)
      and identical(member.ln_k, ln_10 * known.log_k(solid.formula, temperature))
  }

  claim every member in result.species {
    known.species.get(member.position) is some(each)
      and identical(member.ln_k, ln_10 * known.log_k(each.formula, temperature))
      and identical(member.charge, F64(each.charge))
  }

  // No component is left out, however little there is of it.
  claim every total in totals {
    if total > 0.0 { result.totals.has(total) }
  }

  var present = List<Size>(), species = List<Member>(), solids = List<Member>()
  for position, total in totals {
    invariant every i in 0..position {
      if totals[i] > 0.0 { present.has(i) }
    }

    if position == proton or total > 0.0 { present.push(position) }
  }

  for position, each in known.species {
    if not can_form(each.formula, totals) { continue }
    counts = present.map(i => F64(each.formula.counts[i]))
    ln_k = ln_10 * known.log_k(each.formula, temperature)
    species.push(Member { position, charge: F64(each.charge), counts, ln_k })
  }

  for position, solid in known.solids {
    if not can_form(solid.formula, totals) { continue }
    counts = present.map(i => F64(solid.formula.counts[i]))
    ln_k = ln_10 * known.log_k(solid.formula, temperature)
    solids.push(Member { position, charge: 0.0, counts, ln_k })
  }

  Mixture {
    totals: present.map(i => totals[i]),
    species,
    solids,
    activity_slope: known.activity.slope(temperature),
  }
}

fn can_form(formula: Formula, totals: [F64]) -> Bool {
  claim result == has_parts_for(formula, totals)

  for i, count in formula.counts {
    if count != 0 and i != proton and totals[i] == 0.0 { return false }
  }

  true
}

// For a solid, this is 0 when the liquid is just saturated with it, and less if more could
// dissolve.
pub fn Member.ln_activity(self, state: State) -> F64 {
  @ln_k + linear.dot(@counts, state.ln_activities)
}

pub fn State.ph(self) -> F64 { -@ln_activities[proton] / ln_10 }

// The mol/L of each species.
pub fn Mixture.concentrations(self, state: State) -> List<F64> {
  root = state.ionic_strength.sqrt()
  screening = ln_10 * @activity_slope * root / (1.0 + 1.5 * root)
  @species.map(species => (species.ln_activity(state) + screening * species.charge.powi(2)).exp())
}

pub fn Mixture.ionic_strength(self, concentrations: [F64]) -> F64 {
  0.5 * linear.dot(@species.map(species => species.charge.powi(2)), concentrations)
}

// How far a state may be from exact, as a share of the amounts involved.
const tolerance = 1e-8

// Each test is written so that a NaN fails it.
pub fn Mixture.is_consistent(self, state: State) -> Bool {
  // No salt is left dissolved beyond its solubility, and none is out that should have dissolved.
  // The limit is README.md's, and is written out so that `tolerance` can't loosen it.
  claim if result {
    every i, solid in @solids {
      state.solid_amounts.get(i) is some(amount)
        and amount >= 0.0
        and solid.ln_activity(state) <= 1e-8
        and (amount == 0.0 or solid.ln_activity(state) >= -1e-8)
    }
  }

  concentrations = @concentrations(state)
  @conserves_components(concentrations, state.solid_amounts)
    and @is_neutral(concentrations)
    and @has_right_solids(state)
    and cancels([@ionic_strength(concentrations), -state.ionic_strength], 0.0)
}

fn Mixture.conserves_components(self, concentrations: [F64], solid_amounts: [F64]) -> Bool {
  for component, total in @totals {
    var terms: List<F64> = [-total]
    for i, species in @species { terms.push(species.counts[component] * concentrations[i]) }
    for i, solid in @solids { terms.push(solid.counts[component] * solid_amounts[i]) }
    if not cancels(terms, 0.0) { return false }
  }

  true
}

// The solver balances protons and never looks at the net charge, so this is a second opinion.
fn Mixture.is_neutral(self, concentrations: [F64]) -> Bool {
  charges = List.filled_by(@species.size, i => @species[i].charge * concentrations[i])
  cancels(charges, @totals.sum(total => total.abs()))
}

// A solid is either there and just saturates the liquid, or is absent and has no need to form.
fn Mixture.has_right_solids(self, state: State) -> Bool {
  for i, solid in @solids {
    amount = state.solid_amounts[i]
    saturation = solid.ln_activity(state)
    is_saturated = amount > 0.0 and saturation.abs() <= tolerance
    is_dissolved = amount == 0.0 and saturation <= tolerance
    if not (is_saturated or is_dissolved) { return false }
  }

  true
}

// `scale` is the size of any other amounts whose rounding errors end up in these terms.
fn cancels(terms: [F64], scale: F64) -> Bool {
  size = scale + terms.sum(term => term.abs())
  size.is_finite() and terms.sum().abs() <= tolerance * size
}
