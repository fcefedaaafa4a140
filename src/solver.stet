// Finds a mixture's equilibrium.
//
// The unknowns are the logs of the components' activities. The equilibrium is the lowest point of a
// convex function of those, whose slope is the error in each component's balance. So Newton's
// method with short enough steps gets there from any start.
import ./constants { proton }
import ./linear { Matrix }
import ./mixtures { Member, Mixture, State, ln_10 }

// Real recipes take a few dozen steps. This only ends a search that has gone wrong.
const max_steps = 5000

// A step is too small to take if it would change no concentration by more than this share.
const precision = 1e-11

// Returns none if the numbers are beyond what floats can settle.
pub fn solve(mixture: Mixture) -> State? {
  claim if result is some(state) { mixture.is_consistent(state) }

  state = try search(mixture)
  if mixture.is_consistent(state) { state } else { none }
}

fn search(mixture: Mixture) -> State? {
  var state = first_guess(mixture)
  for _ in 0..max_steps {
    changes = newton_step(mixture, state)
    if not changes.all(change => change.is_finite()) { return none }
    largest = changes.map(change => change.abs()).max() else panic("there's always H+")
    if largest <= precision { return state }

    // However large the full step is, this much of it is sure to go downhill.
    length = largest.log1p() / largest
    for i in 0..mixture.totals.size { state.ln_activities[i] += length * changes[i] }
  }

  none
}

// Starts at pH 7, with no species above what the recipe could supply. An amount that's too low is
// mended in one step, but one that's too high only halves with each.
fn first_guess(mixture: Mixture) -> State {
  ln_totals = List.filled_by(mixture.totals.size, i => if i == proton {
    -7.0 * ln_10
  } else {
    mixture.totals[i].ln()
  })

  var state = State { ln_activities: ln_totals }
  for species in mixture.species {
    for i in proton + 1..ln_totals.size {
      if species.counts[i] > 0.0 { lower_to(edit state, species, ln_totals[i]) }
    }
  }

  state
}

// Only H+ can have a negative count, so lowering the other components never raises anything.
fn lower_to(edit state: State, member: Member, ln_limit: F64) {
  excess = member.ln_activity(state) - ln_limit
  if excess <= 0.0 { return }
  drop = excess / member.counts[proton + 1..].sum()
  for i, count in member.counts {
    if i != proton and count > 0.0 { state.ln_activities[i] -= drop }
  }
}

// Returns how much the log of each species' concentration should change.
//
// Concentrations span dozens of powers of ten, and in terms of the table's components the small
// ones would be lost in rounding. So the balances are rewritten in terms of the most plentiful
// species, where each is about as large as the species that it's named for.
fn newton_step(mixture: Mixture, state: State) -> List<F64> {
  concentrations = mixture.concentrations(state)
  by_amount = List.filled_by(concentrations.size, i => i).sorted_by(i => -concentrations[i])
  var rows = mixture.species.map(species => species.counts)
  linear.change_basis(edit rows, by_amount)

  missing = undissolved(rows, mixture.totals, concentrations)
  direction = linear.solve(slopes(rows, concentrations), missing)
  rows.map(row => linear.dot(row, direction))
}

// How much of each part of the basis the dissolved species don't account for.
fn undissolved(rows: Matrix, totals: [F64], concentrations: [F64]) -> List<F64> {
  List.filled_by(totals.size, column => {
    var amount = 0.0
    for i, total in totals { amount += rows[i][column] * total }
    for i, concentration in concentrations { amount -= rows[i][column] * concentration }
    amount
  })
}

// How each dissolved amount changes with the log of each activity.
fn slopes(rows: Matrix, concentrations: [F64]) -> Matrix {
  size = rows[0].size
  var matrix = List.filled(size, List.filled(size, 0.0))
  for species, concentration in concentrations {
    row = rows[species]
    for i, count in row {
      if count == 0.0 { continue }
      for j, other in row { matrix[i][j] += count * other * concentration }
    }
  }

  matrix
}
