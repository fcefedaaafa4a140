import random
import ./constants_file
import ./samples

const table_text = samples.ideal.table(
  "Na+ K+ Ca+2 CO3-2 Cl- B(OH)3",
  """
    acid: HCO3- = H+ + CO3-2 | 10 10
    acid: B(OH)3 + H2O = H+ + B(OH)4- | 9 9
    chemical: soda         | 105.99 | 2 Na+ + CO3-2
    chemical: potash       | 138.21 | 2 K+ + CO3-2
    solid: hydrate         | 330.46 | 4 K+ + 2 CO3-2 + 3 H2O | 0 0
    chemical: triple       | 300    | 2 Na+ + 2 K+ + Ca+2 + 3 CO3-2
    chemical: bicarbonate  | 100.12 | K+ + HCO3-
    chemical: baking soda  | 84.01  | Na+ + HCO3-
    chemical: lye          | 40     | Na+ + OH-
    chemical: lime         | 74.09  | Ca+2 + 2 OH-
    chemical: salt         | 58.44  | Na+ + Cl-
    chemical: acid         | 36.46  | H+ + Cl-
    chemical: salted soda  | 164.43 | 3 Na+ + CO3-2 + Cl-
    chemical: boric acid   | 61.83  | B(OH)3
    chemical: borax        | 381.37 | 2 Na+ + 2 B(OH)3 + 2 B(OH)4- + 3 H2O
    chemical: metaborate   | 101.83 | Na+ + B(OH)4-
    chemical: tetraborate  | 305.5  | 2 K+ + 2 B(OH)3 + 2 B(OH)4-
    """,
)

fn swap_of(ingredient: Str, stand_in: Str) -> Swap? {
  known = constants_file.parse(table_text)
  Swap(
    known,
    known.substance(ingredient) else panic("it's in the table"),
    known.substance(stand_in) else panic("it's in the table"),
  )
}

test "the stand-in supplies as much of all but the positive ions" {
  (ingredient, stand_in, moles) = each(
    ("soda", "potash", 1.0),
    ("soda", "hydrate", 0.5),
    ("triple", "hydrate", 1.5),
    ("baking soda", "bicarbonate", 1.0),
    ("lye", "lime", 0.5),
    ("borax", "tetraborate", 1.0),
  )
  expect swap_of(ingredient, stand_in).map(swap => F64(swap.moles_in) / F64(swap.moles_out))
    == moles
}

test "a pair that differs in H+, a negative ion or a molecule is refused, either way round" {
  (a, b) = each(
    ("soda", "bicarbonate"),
    ("soda", "salted soda"),
    ("soda", "salt"),
    ("salt", "acid"),
    ("lye", "acid"),
    ("lye", "metaborate"),
    ("borax", "metaborate"),
    ("borax", "boric acid"),
  )
  expect swap_of(a, b) is none and swap_of(b, a) is none
}

test "a mole's weight is replaced by that of the stand-in's share of a mole" {
  swap = swap_of("soda", "hydrate") else panic("both are carbonates")
  added = swap.replacement(Fraction(Integer.from_int(10_599)))
  expect added.top == added.bottom.mul_int(16_523)
}

const complexes_text = samples.ideal.table(
  "Na+ K+ Fe+2 Fe+3 CN-",
  """
    acid: HCN = H+ + CN- | 9 9
    complex: NaCN = Na+ + CN- | 0 0
    complex: FeCN+ = Fe+2 + CN- | 5 5
    complex: Fe(CN)6-4 = FeCN+ + 5 CN- | 30 30
    complex: Fe(CN)6-3 = Fe+3 + 6 CN- | 42 42
    """,
)

// What a swap has to keep of each term, as H+, Na+, Fe+2, Fe+3 and CN-.
table Product   | text: Str   | charge: Int | kept: [Int; 5] {
  sodium        | "Na+"       | 1           | [0, 0, 0, 0, 0]
  potassium     | "K+"        | 1           | [0, 0, 0, 0, 0]
  ferrous       | "Fe+2"      | 2           | [0, 0, 0, 0, 0]
  ferric        | "Fe+3"      | 3           | [0, 0, 0, 0, 0]
  water         | "H2O"       | 0           | [0, 0, 0, 0, 0]
  acid          | "H+"        | 1           | [1, 0, 0, 0, 0]
  base          | "OH-"       | -1          | [-1, 0, 0, 0, 0]
  cyanide       | "CN-"       | -1          | [0, 0, 0, 0, 1]
  prussic       | "HCN"       | 0           | [1, 0, 0, 0, 1]
  paired_sodium | "NaCN"      | 0           | [0, 1, 0, 0, 1]
  paired_iron   | "FeCN+"     | 1           | [0, 0, 1, 0, 1]
  ferrocyanide  | "Fe(CN)6-4" | -4          | [0, 0, 1, 0, 6]
  ferricyanide  | "Fe(CN)6-3" | -3          | [0, 0, 0, 1, 6]
}

// A salt of `core`, with up to two other terms, and then enough ions to balance its charge.
fn random_salt(edit rng: random.Rng, core: Product) -> List<(Int, Product)> {
  var terms: List<(Int, Product)> = [(rng.between(1, 3), core)]
  for _ in 0..rng.below(3) {
    terms.push((rng.between(1, 3), Product.all[rng.below(Product.all.size)]))
  }

  charge = terms.sum(((count, product)) => count * product.charge)
  if charge > 0 { terms.push((charge, :cyanide)) }
  if charge < 0 {
    terms.push((-charge, if rng.chance(0.5) { :sodium } else { :potassium }))
  }

  terms
}

fn chemical_line(name: Str, terms: [(Int, Product)]) -> Text {
  products = terms.map(((count, product)) => "{count} {product.text}")
  "\nchemical: {name} | 100 | {products.join(" + ")}"
}

fn kept_of(terms: [(Int, Product)], part: Int) -> Int {
  terms.sum(((count, product)) => count * product.kept[part])
}

test "two salts can be swapped just when they differ only in positive ions that stand alone" (
  seed: u64,
) {
  var rng = random.new(seed)
  cores = Product.all.filter(product => product.kept[4] > 0)
  for core in cores {
    a = random_salt(edit rng, core)
    b = random_salt(edit rng, if rng.chance(0.5) { core } else { cores[rng.below(cores.size)] })
    known = constants_file.parse(complexes_text + chemical_line("a", a) + chemical_line("b", b))
    is_alike =
      [0, 1, 2, 3].all(part => kept_of(a, part) * kept_of(b, 4) == kept_of(b, part) * kept_of(a, 4))
    expect (Swap(known, known.chemicals[0], known.chemicals[1]) is not none) == is_alike
  }
}
