// A plain model of the swap's advice, for simple salts in an ideal solution from 0 to 2 °C. It's
// written from README.md, and shares no code with the program.
import random

const ions: List<Str> = ["Na+", "K+", "Mg+2", "Cl-", "SO4-2"]

// `counts` has one for each of those ions. A salt with no `pks` is only a chemical.
data Salt { name: Text, counts: [Int; 5], centigrams: Int, pks: (F64, F64)? }

// Salts are given by their positions.
pub type Bath {
  salts: List<Salt>,
  micrograms: List<(Int, Int)>,
  swaps: List<(Int, Int)>,
  millilitres: Int,
}

// The first four are chlorides, and the rest sulfates.
const formulas: List<[Int; 5]> = [
  [1, 0, 0, 1, 0],
  [3, 0, 0, 3, 0],
  [0, 1, 0, 1, 0],
  [0, 0, 1, 2, 0],
  [2, 0, 0, 0, 1],
  [0, 2, 0, 0, 1],
  [0, 0, 1, 0, 1],
]

// The sodium salts are swapped, and tend to be the least soluble. The odd fraction in each pK keeps
// a try from being exactly saturated.
pub fn random_bath(seed: u64) -> Bath {
  var rng = random.new(seed), salts = List<Salt>(), micrograms = List<(Int, Int)>()
  var swaps = List<(Int, Int)>()
  millilitres = rng.between(1, 9) * 10.pow(rng.between(1, 3))
  for at, counts in formulas {
    pk = F64(rng.between(-3, 3) - if counts[0] > 0 { 0 } else { 5 }) / 4.0 + 0.015625
    pks: (F64, F64)? = if rng.below(5) > 0 {
      (pk, pk + F64(rng.between(-1, 1)) / 8.0)
    } else {
      none
    }

    centigrams = if rng.below(2) == 0 { 10_000 } else { rng.between(5000, 20_000) }
    salts.push(Salt { name: "Salt {at}", counts, centigrams, pks })
  }

  for at in [0, 1, 4] {
    if at > 0 and rng.below(3) == 0 { continue }
    micrograms.push((at, rng.below(80 * millilitres) * 500))
    swaps.push((at, rng.below(2) + if at < 4 { 2 } else { 5 }))
  }

  for _ in 0..rng.below(4) {
    micrograms.push((rng.below(7), rng.below(20_000 * millilitres)))
  }

  rng.shuffle(edit micrograms)
  rng.shuffle(edit swaps)
  Bath { salts, micrograms, swaps, millilitres }
}

pub fn Bath.table(self) -> Text {
  var text = "temperatures: 0 2\nmax concentration: 99\nmax ionic strength: 99\nactivity: ideal\n"
    + "components: {ions.join(" ")}\nacid: H2O = H+ + OH- | 15 15\n"
  for salt in @salts {
    var terms = List<Text>()
    for i, count in salt.counts {
      if count > 0 { terms.push("{count} {ions[i]}") }
    }

    fields = "{salt.name} | {salt.centigrams}e-2 | {terms.join(" + ")}"
    text += if salt.pks is some((cold, warm)) {
      "solid: {fields} | {cold} {warm}\n"
    } else {
      "chemical: {fields}\n"
    }
  }

  text
}

pub fn Bath.recipe(self) -> Text {
  "recipe: Bath\nwater to make: {@millilitres} mL\n"
    + @micrograms.map(((at, weight)) => "salt {at}: {decimal(weight)} mg\n").join("")
}

pub fn Bath.swap_lines(self) -> Text {
  @swaps.map(((from, to)) => "swap: salt {from} | SALT {to}\n").join("")
}

fn decimal(thousandths: Int) -> Text {
  fraction = "1{(thousandths % 1000).zero_pad(3)}".trim_chars("0")[1..]
  "{thousandths / 1000}{if fraction.is_empty() { "" } else { "." }}{fraction}"
}

fn Bath.molarity(self, ion: Int) -> F64 {
  @micrograms.sum(((at, weight)) => {
    F64(@salts[at].counts[ion] * weight) / F64(10 * @salts[at].centigrams * @millilitres)
  })
}

fn Bath.is_clear(self) -> Bool {
  for salt in @salts {
    (cold, warm) = salt.pks else continue
    var product = 1.0
    for ion, count in salt.counts { product *= @molarity(ion).powi(count) }
    if product > 10.0.pow(-max(cold, warm)) { return false }
  }

  true
}

fn Bath.is_noted(self, ion: Int) -> Bool {
  @molarity(ion) > 0.0 and not @salts.any(salt => {
    salt.pks is not none
      and salt.counts[ion] > 0
      and [0, 1, 2, 3, 4].all(part => salt.counts[part] == 0 or @molarity(part) > 0.0)
  })
}

fn Bath.weight_of(self, salt: Int) -> i128 {
  @micrograms.sum(((at, weight)) => if at == salt { weight } else { 0 })
}

fn Salt.anions(self) -> Int { @counts[3] + @counts[4] }

// Each weight is counted in parts of a µg that are so small that every division is exact.
fn Bath.swapped(self, percents: [Int]) -> Bath {
  var parts: i128 = 100, order = List<Int>()
  for (from, to) in @swaps { parts *= @salts[from].centigrams * @salts[to].anions() }
  var weights = List.filled_by(@salts.size, at => @weight_of(at) * parts)
  for i, percent in percents {
    (from, to) = @swaps[i]
    taken = @weight_of(from) * parts / 100 * percent
    weights[from] -= taken
    weights[to] += taken / @salts[from].centigrams / @salts[to].anions() * @salts[from].anions()
      * @salts[to].centigrams
  }

  for (at, _) in @micrograms { order.push_unique(at) }
  for (_, to) in @swaps { order.push_unique(to) }
  micrograms = order.map(at => (at, 1000 * Int((weights[at] + 500 * parts) / (1000 * parts))))
  Bath { ..self, micrograms: micrograms.filter(((_, weight)) => weight > 0) }
}

// Whether some solid has each ion as the same share of all its ions.
fn Bath.has_solubility(self, stand_in: Salt) -> Bool {
  @salts.any(salt => {
    salt.pks is not none and [0, 1, 2, 3, 4].all(ion => {
      salt.counts[ion] * stand_in.counts.sum() == stand_in.counts[ion] * salt.counts.sum()
    })
  })
}

// The line's ending, and the recipe that follows it.
pub fn Bath.advice(self) -> (Text, Text) {
  if @is_clear() { return ("none needed", "") }
  var percents = List<Int>(), used = ""
  for at, (from, to) in @swaps {
    if not @has_solubility(@salts[to]) {
      return ("none found, and the table has no solubility for Salt {to}", "")
    }

    percents.push(0)
    for percent in 1..=100 {
      percents[at] = percent
      tried = @swapped(percents)
      if tried.is_clear()
          and [0, 1, 2, 3, 4].all(ion => @is_noted(ion) or not tried.is_noted(ion)) {
        lines =
          tried.micrograms.map(((salt, weight)) => "    Salt {salt}: {decimal(weight / 1000)} g\n")
        return (
          "{used}{percent}% of Salt {from}",
          "{lines.join("")}    water to make: {@millilitres} mL\n",
        )
      }
    }

    used += "100% of Salt {from}, "
  }

  ("none found", "")
}
