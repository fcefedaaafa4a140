// Searches for the first try of a recipe's swaps that keeps it clear at full strength.
//
// The stand-in can bring out crystals of its own, so the tries that do may be a narrow band. The
// search goes through them all for that reason, and doesn't bisect.
import ./constants { Celsius, Constants, Substance }
import ./forecasts { Forecast }
import ./proportions { are_in_proportion, proportion }
import ./recipes { Recipe }
import ./storage { Span }
import ./trials { Trial }

pub type Cure =
  | none_needed
  | beyond_table
  | found(Trial)
  | no_solubility(Text)  // The stand-in that the tries stopped before.
  | none_found

// Whether a try would do, or else why not.
type Outcome = acceptable | not_clear_at(Celsius) | more_unchecked

// The components that are in none of the solids that could form, as the report's note names them.
fn unchecked(known: Constants, recipe: Recipe, night: Celsius) -> List<Text> {
  Forecast(known, recipe, recipe.volume, night).contents?.unchecked else []
}

// Whether a try stays clear, and leaves no component unchecked that the recipe didn't.
spec fn is_acceptable(
  known: Constants,
  mixed: Recipe,
  span: Span,
  already_unchecked: [Text],
) -> Bool {
  opaque

  storage.stays_clear(known, mixed, mixed.volume, span)
    and every name in unchecked(known, mixed, span.low) { already_unchecked.has(name) }
}

// Whether some moles of a solid dissolve into just what some moles of this substance do.
spec fn has_solubility(known: Constants, substance: Substance) -> Bool {
  any solid in known.solids {
    are_in_proportion(solid.formula.counts, substance.formula.counts)
  }
}

fn is_solubility_listed(known: Constants, substance: Substance) -> Bool {
  claim result == has_solubility(known, substance)

  known.solids.any(solid => proportion(solid.formula.counts, substance.formula.counts) is not none)
}

spec fn would_do(known: Constants, recipe: Recipe, span: Span, number: Int) -> Bool {
  require 1 <= number <= trials.count(recipe.swaps)

  Trial(recipe, number) is some(trial)
    and is_acceptable(known, trial.recipe(known), span, unchecked(known, recipe, span.low))
}

pub fn find(known: Constants, recipe: Recipe, span: Span) -> Cure {
  require span.low <= span.high

  claim (result is :none_needed) == storage.stays_clear(known, recipe, recipe.volume, span)
  claim (result is :beyond_table) == (span.low < known.coldest() or span.high > known.warmest())

  // The try that's advised would do, and no earlier one would have.
  claim if result is :found(trial) {
    any number in 1..trials.count(recipe.swaps) + 1 {
      identical(Trial(recipe, number), some(trial))
        and would_do(known, recipe, span, number)
        and every earlier in 1..number { not would_do(known, recipe, span, earlier) }
    }
  }

  // It never brings in a stand-in that the table has no solubility for.
  claim if result is :found(trial) {
    every at, swap in recipe.swaps {
      if at < trial.shares.size { has_solubility(known, swap.stand_in) }
    }
  }

  // The first such stand-in is named just when no try before its swap would do.
  claim if result is :no_solubility(name) {
    any at, swap in recipe.swaps {
      swap.stand_in.name == name
        and not has_solubility(known, swap.stand_in)
        and (every earlier in recipe.swaps[..at] { has_solubility(known, earlier.stand_in) })
        and every number in 1..trials.count(recipe.swaps[..at]) + 1 {
          not would_do(known, recipe, span, number)
        }
    }
  }

  claim if result is :none_found {
    (every swap in recipe.swaps { has_solubility(known, swap.stand_in) })
      and every number in 1..trials.count(recipe.swaps) + 1 {
        not would_do(known, recipe, span, number)
      }
  }

  var suspect = storage.first_trouble(known, recipe, recipe.volume, span) else return :none_needed
  if span.is_beyond_table(known) { return :beyond_table }
  already_unchecked = unchecked(known, recipe, span.low)
  usable = recipe.swaps.find_where(swap => not is_solubility_listed(known, swap.stand_in))
    else recipe.swaps.size
  for number in 1..trials.count(recipe.swaps[..usable]) + 1 {
    invariant every earlier in 1..number { not would_do(known, recipe, span, earlier) }

    trial = Trial(recipe, number) else continue
    match judge(known, trial.recipe(known), span, suspect, already_unchecked) {
      :acceptable => return :found(trial)
      :not_clear_at(temperature) => suspect = temperature
      :more_unchecked => {}
    }
  }

  if recipe.swaps.get(usable) is some(swap) {
    :no_solubility(swap.stand_in.name)
  } else {
    :none_found
  }
}

// `suspect` is the temperature to try first, since an earlier bottle wasn't clear there.
fn judge(
  known: Constants,
  mixed: Recipe,
  span: Span,
  suspect: Celsius,
  already_unchecked: [Text],
) -> Outcome {
  require span.low <= suspect <= span.high

  claim (result is :acceptable) == is_acceptable(known, mixed, span, already_unchecked)
  claim if result is :not_clear_at(temperature) { span.low <= temperature <= span.high }

  // Each of these takes a single forecast, so they come before the whole span.
  if not storage.is_clear(known, mixed, mixed.volume, suspect.units) {
    return :not_clear_at(suspect)
  }

  if not unchecked(known, mixed, span.low).all(name => already_unchecked.has(name)) {
    return :more_unchecked
  }

  trouble = storage.trouble_from(known, mixed, mixed.volume, span, suspect) else return :acceptable
  :not_clear_at(trouble)
}
