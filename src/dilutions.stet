// Searches for the water that keeps a bottle clear.
//
// Water shifts the pH and breaks up complexes, so more of it can bring a solid out. The search goes
// up in small steps for that reason, and doesn't bisect.
import ./constants { Constants }
import ./recipes { Recipe }
import ./storage { Span, stays_clear }

// The search for a dilution ends at this many times the recipe's volume.
pub const max_dilution = 1000

// The most water that may be advised. The limit is README.md's 1,000 times the volume, and is
// written out so that `max_dilution` can't loosen a claim.
pub spec fn water_limit(recipe: Recipe) -> Int { 999 * recipe.volume }

// Whether the bottle isn't clear over the span at some volume that's within 1% below this one.
pub spec fn is_nearly_ruled_out(
  known: Constants,
  recipe: Recipe,
  millilitres: Int,
  span: Span,
) -> Bool {
  require millilitres <= recipe.volume + water_limit(recipe)

  any tried in recipe.volume..millilitres + 1 {
    100 * (millilitres - tried) < tried and not stays_clear(known, recipe, tried, span)
  }
}

// The mL between a graduate's marks.
pub type Marks = Int where 1 <= it <= 1000

// The first mark, from `least` mL up, at which the water keeps the bottle clear over the span. It
// goes in steps of 1% of the volume, and ends with the last mark within the limit.
fn first_clear_mark(
  known: Constants,
  recipe: Recipe,
  span: Span,
  marks: Marks,
  least: Int,
) -> Int? {
  require span.low <= span.high
  proved require 0 <= least <= water_limit(recipe)

  claim if result is some(water) {
    least <= water <= water_limit(recipe)
      and water % marks == 0
      and stays_clear(known, recipe, recipe.volume + water, span)
  }

  // It's the first of those marks just when that one will do.
  spec first = least.round_up(marks)
  claim (result == first)
    == (first <= water_limit(recipe) and stays_clear(known, recipe, recipe.volume + first, span))

  // The search passes over no 1% stretch of volumes that would all have done.
  claim every water in least..(result else water_limit(recipe)) {
    if water % marks == 0 {
      is_nearly_ruled_out(known, recipe, recipe.volume + water, span)
    }
  }

  // It only gives up if the last of those marks within the limit won't do.
  spec last_mark = water_limit(recipe) / marks * marks
  claim if result is none and least <= last_mark {
    not stays_clear(known, recipe, recipe.volume + last_mark, span)
  }

  most = (max_dilution - 1) * recipe.volume / marks * marks
  var water = least.round_up(marks), suspect = span.low
  while water <= most {
    // Each volume that fails stands for those that the step after it passes over.
    invariant every passed in least..min(water, water_limit(recipe) + 1) {
      if passed % marks == 0 {
        is_nearly_ruled_out(known, recipe, recipe.volume + passed, span)
      }
    }

    millilitres = recipe.volume + water
    suspect = storage.trouble_from(known, recipe, millilitres, span, suspect) else return water
    if water == most { break }
    water = min((water + max(millilitres / 100, 1)).round_up(marks), most)
  }

  none
}

// The fewest mL of added water that keep the bottle clear over the whole span, to within 1% of the
// final volume.
pub fn water_needed(known: Constants, recipe: Recipe, span: Span) -> Int? {
  require span.low <= span.high

  first_clear_mark(known, recipe, span, marks: 1, least: 0)
}

// The water that's needed, rounded up to a mark. The extra can bring a solid out, and then it's a
// later mark at which the bottle is clear again.
pub fn water_to_pour(known: Constants, recipe: Recipe, span: Span, marks: Marks) -> Int? {
  require span.low <= span.high

  least = try water_needed(known, recipe, span)
  if least % marks == 0 { least } else { first_clear_mark(known, recipe, span, marks, least) }
}
