// Which chemicals can stand in for each other, and how much of one replaces the other.
import big { Integer }
import ./constants { Constants, Substance, proton }
import ./fractions { Fraction }
import ./proportions { proportion }

pub type Swap {
  pub readonly ingredient: Substance,
  pub readonly stand_in: Substance,
  moles_out: Int,  // So many moles of the ingredient...
  moles_in: Int,   // ...are replaced by so many of the stand-in.
}
  claim @moles_out > 0 and @moles_in > 0

// How much a substance holds of a component that no swap may change. That's all of it, but for a
// positive ion other than H+ that's written as a term of its own.
spec fn kept(known: Constants, substance: Substance, component: Int) -> Int {
  count = substance.formula.counts.get(component) else 0
  if component != 0 and known.species.get(component) is some(ion) and ion.charge > 0 {
    count - substance.products.sum(term => if term.name == ion.name { term.count } else { 0 })
  } else {
    count
  }
}

// Whether `m` moles of `a` and `n` moles of `b` hold the same of those, and that isn't nothing.
spec fn supply_the_same(known: Constants, m: Int, a: Substance, n: Int, b: Substance) -> Bool {
  (any i in 0..known.component_count { kept(known, a, i) != 0 })
    and every i in 0..known.component_count { m * kept(known, a, i) == n * kept(known, b, i) }
}

// Returns none if the two differ in more than water and the positive ions that stand alone.
pub fn Swap.new(known: Constants, ingredient: Substance, stand_in: Substance) -> Swap? {
  claim if result is some(swap) {
    identical(swap.ingredient, ingredient)
      and identical(swap.stand_in, stand_in)
      and supply_the_same(known, swap.moles_out, ingredient, swap.moles_in, stand_in)
  }

  // A pair is only refused if no amounts of the two would match.
  claim if result is none {
    every m: Int, n: Int {
      if m > 0 and n > 0 { not supply_the_same(known, m, ingredient, n, stand_in) }
    }
  }

  (moles_out, moles_in) =
    try proportion(kept_counts(known, ingredient), kept_counts(known, stand_in))
  Swap { ingredient, stand_in, moles_out, moles_in }
}

// A substance's count of each component. Those of the positive ions other than H+ are only what's
// inside its complexes.
fn kept_counts(known: Constants, substance: Substance) -> List<Int> {
  List.filled_by(known.component_count, i => {
    count = substance.formula.counts[i]
    ion = known.species[i]
    if i == proton or ion.charge <= 0 { return count }
    count - substance.products.sum(term => if term.name == ion.name { term.count } else { 0 })
  })
}

// The weight of the stand-in that replaces this weight of the ingredient, in the same unit.
pub fn Swap.replacement(self, weight: Fraction) -> Fraction {
  claim result.top.value()
    == weight.top.value() * scaled_mass(@stand_in, @ingredient).value() * @moles_in
  claim result.bottom.value()
    == weight.bottom.value() * scaled_mass(@ingredient, @stand_in).value() * @moles_out

  Fraction(
    weight.top.mul(scaled_mass(@stand_in, @ingredient)).mul_int(@moles_in),
    weight.bottom.mul(scaled_mass(@ingredient, @stand_in)).mul_int(@moles_out),
  )
}

// What goes in has just as much as what came out, of all but the positive ions that stand alone.
// Each side is count * weight / molar mass, with the divisors moved across.
pub proof fn nothing_else_changes(known: Constants, a: Substance, b: Substance, weight: Fraction) {
  claim if Swap(known, a, b) is some(swap) and swap.replacement(weight) returns added {
    every i in 0..known.component_count {
      kept(known, b, i) * added.top.value() * weight.bottom.value() * scaled_mass(a, b).value()
        == kept(known, a, i) * weight.top.value() * added.bottom.value() * scaled_mass(b, a).value()
    }
  }
}

// A substance's molar mass, in a unit that makes the other's a whole number too.
fn scaled_mass(substance: Substance, other: Substance) -> Integer {
  substance.molar_mass.exact.top.mul(other.molar_mass.exact.bottom)
}
