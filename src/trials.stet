// The recipes that a recipe's swaps lead to. They're numbered from 1, with 100 for each swap.
import big { Integer }
import ./constants { Constants, Substance }
import ./fractions { Fraction }
import ./recipes { Millilitres, Portion, Quantity, Recipe }
import ./swaps { Swap }

pub data Trial {
  shares: List<Share>,  // One for each swap that's used.
  weighings: List<Weighing>,
  volume: Millilitres,
}

// How much of an ingredient is replaced.
pub data Share { name: Text, percent: Int }

// The grams are a whole number of mg.
pub data Weighing { substance: Substance, grams: Quantity }

// How many tries these swaps lead to.
pub fn count(listed: [Swap]) -> Int {
  // The claims on the search are in these terms, so this pins what they mean.
  claim result == 100 * listed.size

  100 * listed.size
}

// Returns none if a weight is more than a recipe can give in g, since it couldn't be read back.
pub fn Trial.new(recipe: Recipe, number: Int) -> Trial? {
  require 1 <= number <= count(recipe.swaps)

  claim if result is some(trial) {
    trial.volume == recipe.volume and every each in trial.weighings { each.grams != 0 }
  }

  // The swaps are used in order, each in full before the next, and each try replaces 1% more.
  claim if result is some(Trial { shares, .. }) {
    100 * (shares.size - 1) < number <= 100 * shares.size and every at, share in shares {
      recipe.swaps.get(at)?.ingredient.name == share.name
        and share.percent == if at + 1 < shares.size { 100 } else { number - 100 * at }
    }
  }

  shares = List.filled_by(number.ceil_div(100), at => Share {
    name: recipe.swaps[at].ingredient.name,
    percent: min(number - 100 * at, 100),
  })

  var weighings = List<Weighing>()
  for substance in substances(recipe) {
    milligrams = milligram_percents(recipe, shares, substance.name).in_steps_of(100)
    grams = Quantity.units(try milligrams.mul_int(1000).to_int())
    if grams != 0 { weighings.push(Weighing { substance, grams }) }
  }

  Trial { shares, weighings, volume: recipe.volume }
}

// The ingredients in the order first listed, and then any other stand-ins.
fn substances(recipe: Recipe) -> List<Substance> {
  var listed = Map<Text, Substance>()
  for Portion { substance, .. } in recipe.portions { listed[substance.name] = substance }
  for swap in recipe.swaps { listed[swap.stand_in.name] = swap.stand_in }
  listed.values()
}

// A name's whole weight before it's rounded, in hundredths of a mg.
fn milligram_percents(recipe: Recipe, shares: [Share], name: Str) -> Fraction {
  replaced = shares.first_where(share => share.name == name)?.percent else 0
  var weight = part_of(recipe, name, 100 - replaced)
  for at, share in shares {
    swap = recipe.swaps[at]
    if swap.stand_in.name == name {
      weight = weight.plus(swap.replacement(part_of(recipe, share.name, share.percent)))
    }
  }

  weight
}

fn part_of(recipe: Recipe, name: Str, percent: Int) -> Fraction {
  recipe.grams(name)?.times(1000 * percent) else Fraction(Integer.from_int(0))
}

// This goes the way that a recipe's lines do, so it's what they'd be read as, to the last bit.
pub fn Trial.recipe(self, known: Constants) -> Recipe {
  claim result.volume == @volume

  portions = @weighings.map(each => Portion {
    substance: each.substance,
    grams: recipes.weight_of(each.grams),
  })

  Recipe(known, "", @volume, portions)
}
