// Finds a mixture's equilibrium.
//
// The unknowns are the logs of the components' activities. The equilibrium is the lowest point of a
// convex function of those, whose slope is the error in each component's balance. So Newton's
// method with short enough steps gets there from any start.
//
// Each solid is a wall in that search, since the liquid can't be more than saturated with it. A
// step that reaches a wall adds that solid, and later steps run along it. When they settle, a solid
// whose amount has come out negative is removed, and the search goes on.
//
// All of that is at one ionic strength. Each time that the search settles, it takes the strength
// that it found and settles again. A higher strength never lowers the one that's found, so this
// moves steadily to an answer: up to the weakest if it starts at 0, and down to the strongest if it
// starts high.
//
// Those can differ. Highly charged ions weaken each other so much that a salt which barely
// dissolves in a weak liquid can all dissolve in a strong one. So `solve` starts at 0, and if that
// finds crystals or no answer, it starts again from a high strength with everything dissolved. That
// answer is preferred if it leaves no solid past saturation.
import ./constants { proton }
import ./linear { Matrix }
import ./mixtures { Member, Mixture, State, ln_10 }

// Real recipes take a few dozen steps. This only ends a search that has gone wrong.
const max_steps = 5000

// A step is too small to take if it would change no concentration by more than this share.
const precision = 1e-11

// At this ionic strength, the activity coefficients are about as low as they ever get.
const high_strength = 1e6

// Returns none if the numbers are beyond what floats can settle.
pub fn solve(mixture: Mixture) -> State? {
  claim if result is some(state) { mixture.is_consistent(state) }

  found = checked(mixture, search(mixture, 0.0))
  if found is some(state) and state.solid_amounts.all(amount => amount == 0.0) { return found }
  checked(mixture, all_dissolved(mixture)) else found
}

fn checked(mixture: Mixture, take proposed: State?) -> State? {
  state = try proposed
  if mixture.is_consistent(state) { state } else { none }
}

// The state with everything dissolved, or none if that leaves a solid past saturation. A complex
// can hold the strength down as a solid does, so this comes down to it from above.
fn all_dissolved(mixture: Mixture) -> State? {
  state = try search(Mixture { ..mixture, solids: [] }, high_strength)
  if mixture.solids.any(solid => solid.ln_activity(state) > 0.0) { return none }
  State { ..state, solid_amounts: List.filled(mixture.solids.size, 0.0) }
}

fn search(mixture: Mixture, ionic_strength: F64) -> State? {
  var state = State { ..first_guess(mixture), ionic_strength }, present = List<Int>()
  var by_amount = List.filled_by(mixture.species.size, i => i)
  for _ in 0..max_steps {
    step = newton_step(mixture, state, present, edit by_amount)
    if not step.species_changes.all(change => change.is_finite()) { return none }
    largest = step.species_changes.map(change => change.abs()).max() else panic("there's always H+")
    if largest > precision {
      // However large the full step is, this much of it is sure to go downhill.
      advance(mixture, edit state, edit present, step, largest.log1p() / largest)
    } else if most_negative(step.present_amounts) is some(at)
        and not would_return(mixture, state, present, edit by_amount, at) {
      present.remove(at)
    } else {
      strength = mixture.ionic_strength(mixture.concentrations(state))
      if not strength.is_near(state.ionic_strength, 10.0 * precision * strength) {
        state.ionic_strength = strength
        continue
      }

      for at, solid in present {
        state.solid_amounts[solid] = max(step.present_amounts[at], 0.0)
      }

      return state
    }
  }

  none
}

fn most_negative(amounts: [F64]) -> Int? {
  at = try amounts.find_min_by(amount => amount)
  if amounts[at] < 0.0 { at } else { none }
}

// Whether the next step would add this solid again if it were removed. The liquid is then just
// saturated with it, and its negative amount is a rounding error for 0.
fn would_return(
  mixture: Mixture,
  state: State,
  present: [Int],
  edit by_amount: List<Int>,
  at: Int,
) -> Bool {
  others = present.filter(solid => solid != present[at])
  newton_step(mixture, state, others, edit by_amount).solid_changes[present[at]] > 0.0
}

// Goes `length` of the way along a step. If a solid saturates sooner, it stops there and adds it.
fn advance(mixture: Mixture, edit state: State, edit present: List<Int>, step: Step, length: F64) {
  var allowed = length, first_saturated: Int? = none
  for i, change in step.solid_changes {
    room = max(-mixture.solids[i].ln_activity(state), 0.0)
    if change * allowed > room {
      allowed = room / change
      first_saturated = i
    }
  }

  for i in 0..mixture.totals.size { state.ln_activities[i] += allowed * step.species_changes[i] }
  if first_saturated is some(solid) { present.push(solid) }
}

// Starts at pH 7, with no solid past saturation and no species above what the recipe could supply.
// An amount that's too low is mended in one step, but one that's too high only halves with each.
fn first_guess(mixture: Mixture) -> State {
  ln_totals = List.filled_by(mixture.totals.size, i => if i == proton {
    -7.0 * ln_10
  } else {
    mixture.totals[i].ln()
  })

  var state = State {
    ln_activities: ln_totals,
    solid_amounts: List.filled(mixture.solids.size, 0.0),
    ionic_strength: 0.0,
  }

  for solid in mixture.solids { lower_to(edit state, solid, 0.0) }
  for species in mixture.species {
    for i in proton + 1..ln_totals.size {
      if species.counts[i] > 0.0 { lower_to(edit state, species, ln_totals[i]) }
    }
  }

  state
}

// Only H+ can have a negative count, so lowering the other components never raises anything.
fn lower_to(edit state: State, member: Member, ln_limit: F64) {
  excess = member.ln_activity(state) - ln_limit
  if excess <= 0.0 { return }
  drop = excess / member.counts[proton + 1..].sum()
  for i, count in member.counts {
    if i != proton and count > 0.0 { state.ln_activities[i] -= drop }
  }
}

data Step {
  species_changes: List<F64>,  // In the log of each concentration.
  solid_changes: List<F64>,    // In the log of each saturation.
  present_amounts: List<F64>,  // Of the solids that are present, as the balances stand now.
}

// Concentrations span dozens of powers of ten, and in terms of the table's components the small
// ones would be lost in rounding. So the balances are rewritten in terms of the solids that are
// present, and then the most plentiful species. Each balance is then about as large as the species
// that it's named for, and a solid simply holds whatever is missing from its own.
//
// A solid that's a combination of those present, such as another hydrate of one, gets a change of
// exactly 0. So it's never added beside them, and all that are present fit in the basis.
fn newton_step(mixture: Mixture, state: State, present: [Int], edit by_amount: List<Int>) -> Step {
  concentrations = mixture.concentrations(state)
  first_solid = mixture.species.size
  if not is_roughly_falling(by_amount, concentrations) {
    by_amount.sort_by(i => -concentrations[i])
  }

  var rows = mixture.species.map(each => each.counts) + mixture.solids.map(each => each.counts)
  linear.change_basis(edit rows, present.map(solid => first_solid + solid) + by_amount)

  fixed = present.size
  missing = undissolved(rows, mixture.totals, concentrations)
  direction = linear.solve(slopes(rows, concentrations, fixed), missing[fixed..])
  Step {
    species_changes: rows[..first_solid].map(row => linear.dot(row[fixed..], direction)),
    solid_changes: rows[first_solid..].map(row => linear.dot(row[fixed..], direction)),
    present_amounts: missing[..fixed],
  }
}

// Each basis rounds the totals in its own way. If two species that nearly tie kept changing places,
// each step would undo the last one. So an order is kept until it's wrong by a factor of two.
fn is_roughly_falling(order: [Int], concentrations: [F64]) -> Bool {
  var least = F64.infinity()
  for species in order {
    if concentrations[species] > 2.0 * least { return false }
    least = min(least, concentrations[species])
  }

  true
}

// How much of each part of the basis the dissolved species don't account for.
fn undissolved(rows: Matrix, totals: [F64], concentrations: [F64]) -> List<F64> {
  List.filled_by(totals.size, column => {
    var amount = 0.0
    for i, total in totals { amount += rows[i][column] * total }
    for i, concentration in concentrations { amount -= rows[i][column] * concentration }
    amount
  })
}

// How each dissolved amount changes with the log of each activity, past the first `fixed` columns.
fn slopes(rows: Matrix, concentrations: [F64], fixed: Int) -> Matrix {
  size = rows[0].size - fixed
  var matrix = List.filled(size, List.filled(size, 0.0))
  for species, concentration in concentrations {
    row = rows[species][fixed..]
    for i, count in row {
      if count == 0.0 { continue }
      for j, other in row { matrix[i][j] += count * other * concentration }
    }
  }

  matrix
}
