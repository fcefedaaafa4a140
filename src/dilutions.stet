// Searches for the water that keeps a bottle clear.
//
// Water shifts the pH and breaks up complexes, so more of it can bring a solid out. The search goes
// up in small steps for that reason, and doesn't bisect.
import ./constants { Constants }
import ./recipes { Recipe }
import ./storage { Span, stays_clear }

// The search for a dilution ends at this many times the recipe's volume.
pub const max_dilution = 1000

// The mL between a graduate's marks.
pub type Marks = Int where 1 <= it <= 1000

pub type Dilution =
  | water(Int)  // The mL to add, which are 0 if none are needed.
  | beyond_table
  | none_found

// The most water that may be advised. The limit is README.md's 1,000 times the volume, and is
// written out so that `max_dilution` can't loosen a claim.
spec fn water_limit(recipe: Recipe) -> Int { 999 * recipe.volume }

// Whether the bottle isn't clear over the span at some volume that's within 1% below this one.
spec fn is_nearly_ruled_out(
  known: Constants,
  recipe: Recipe,
  millilitres: Int,
  span: Span,
) -> Bool {
  require millilitres <= recipe.volume + water_limit(recipe)

  any tried in recipe.volume..millilitres + 1 {
    100 * (millilitres - tried) < tried and not stays_clear(known, recipe, tried, span)
  }
}

pub fn find(known: Constants, recipe: Recipe, span: Span, marks: Marks) -> Dilution {
  require span.low <= span.high

  claim (result is :water(0)) == stays_clear(known, recipe, recipe.volume, span)
  claim (result is :beyond_table) == (span.low < known.coldest() or span.high > known.warmest())

  // With the advised water, the bottle stays clear over the whole span.
  claim if result is :water(water) {
    0 <= water <= water_limit(recipe) and stays_clear(known, recipe, recipe.volume + water, span)
  }

  // It's a whole number of marks, and never less than is advised without them.
  spec unrounded = water_needed(known, recipe, span)
  claim if result is :water(water) {
    water % marks == 0 and unrounded is some(least) and least <= water
  }

  claim if marks == 1 and unrounded is some(least) { result == :water(least) }

  // It's that amount rounded up, just when that's within the limit and keeps the bottle clear.
  claim if unrounded is some(least) {
    rounded = least.round_up(marks)
    (result is :water(water) and water == rounded)
      == (rounded <= water_limit(recipe)
        and stays_clear(known, recipe, recipe.volume + rounded, span))
  }

  // No lower mark would do, to within 1%. If none is advised, that goes for all below the limit.
  claim every water in 0..(if result is :water(advised) { advised } else { water_limit(recipe) }) {
    if water % marks == 0 {
      is_nearly_ruled_out(known, recipe, recipe.volume + water, span)
    }
  }

  // Water is always advised if the most that's allowed would do. With marks, that goes for the last
  // one within the limit, unless it's less than is advised without them.
  claim if marks == 1 and result is not :water(_) {
    not stays_clear(known, recipe, recipe.volume + water_limit(recipe), span)
  }

  spec last_mark = water_limit(recipe) / marks * marks
  claim if result is not :water(_) and unrounded is some(least) and least <= last_mark {
    not stays_clear(known, recipe, recipe.volume + last_mark, span)
  }

  if span.is_beyond_table(known) {
    // No volume is clear at the end of the span that the table doesn't cover.
    prove every millilitres in recipe.volume..recipe.volume + water_limit(recipe) + 1 {
      not stays_clear(known, recipe, millilitres, span)
    } by {
      storage.never_clear_beyond_table(known, recipe, millilitres, span)
    }

    return :beyond_table
  }

  if water_to_pour(known, recipe, span, marks) is some(water) { :water(water) } else { :none_found }
}

// The water that's needed, rounded up to a mark. The extra can bring a solid out, and then it's a
// later mark at which the bottle is clear again.
fn water_to_pour(known: Constants, recipe: Recipe, span: Span, marks: Marks) -> Int? {
  require span.low <= span.high

  least = try water_needed(known, recipe, span)
  if least % marks == 0 { least } else { first_clear_mark(known, recipe, span, marks, least) }
}

// The fewest mL of added water that keep the bottle clear over the whole span, to within 1% of the
// final volume.
fn water_needed(known: Constants, recipe: Recipe, span: Span) -> Int? {
  require span.low <= span.high

  first_clear_mark(known, recipe, span, marks: 1, least: 0)
}

// The first mark, from `least` mL up, at which the water keeps the bottle clear over the span. It
// goes in steps of 1% of the volume, and ends with the last mark within the limit.
fn first_clear_mark(
  known: Constants,
  recipe: Recipe,
  span: Span,
  marks: Marks,
  least: Int,
) -> Int? {
  require span.low <= span.high
  proved require 0 <= least <= water_limit(recipe)

  claim if result is some(water) {
    least <= water <= water_limit(recipe)
      and water % marks == 0
      and stays_clear(known, recipe, recipe.volume + water, span)
  }

  // It's the first of those marks just when that one will do.
  spec first = least.round_up(marks)
  claim (result == first)
    == (first <= water_limit(recipe) and stays_clear(known, recipe, recipe.volume + first, span))

  // The search passes over no 1% stretch of volumes that would all have done.
  claim every water in least..(result else water_limit(recipe)) {
    if water % marks == 0 {
      is_nearly_ruled_out(known, recipe, recipe.volume + water, span)
    }
  }

  // It only gives up if the last of those marks within the limit won't do.
  spec last_mark = water_limit(recipe) / marks * marks
  claim if result is none and least <= last_mark {
    not stays_clear(known, recipe, recipe.volume + last_mark, span)
  }

  most = (max_dilution - 1) * recipe.volume / marks * marks
  prove most == last_mark
  var water = least.round_up(marks), suspect = span.low
  while water <= most {
    // Each volume that fails stands for those that the step after it passes over.
    invariant every passed in least..min(water, water_limit(recipe) + 1) {
      if passed % marks == 0 {
        is_nearly_ruled_out(known, recipe, recipe.volume + passed, span)
      }
    }

    millilitres = recipe.volume + water
    suspect = storage.trouble_from(known, recipe, millilitres, span, suspect) else return water
    if water == most { break }
    water = min((water + max(millilitres / 100, 1)).round_up(marks), most)
  }

  none
}
