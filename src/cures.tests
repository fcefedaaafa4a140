import ./constants_file
import ./samples

// A mole of each chloride weighs 100 g.
const chemicals_text = samples.round_numbers.table(
  "Na+ K+ Li+ Mg+2 Cl- Br-",
  """
    chemical: sodium | 100 | Na+ + Cl-
    chemical: potassium | 100 | K+ + Cl-
    chemical: lithium | 100 | Li+ + Cl-
    chemical: magnesium | 200 | Mg+2 + 2 Cl-
    chemical: bromide | 100 | K+ + Br-
    """,
)

// With a mole of Cl- in all, a litre holds 10^-pK mol of a salt's positive ion, and `lines` gives
// those salts.
fn cure_text(lines: Str, recipe: Str, low: Celsius = 0, high: Celsius = 20) -> Text {
  known = constants_file.parse("{chemicals_text}\n{lines}")
  match find(known, samples.recipe(known, recipe), Span { low, high }) {
    :none_needed => "none needed"
    :beyond_table => "beyond the table"
    :found(trial) => trial.shares.map(share => "{share.percent}% {share.name}").join(", ")
    :no_solubility(name) => "no solubility for {name}"
    :none_found => "none found"
  }
}

fn salts(sodium: Str, potassium: Str = "-2 -2 -2") -> Text {
  "solid: halite | 100 | Na+ + Cl- | {sodium}\nsolid: sylvite | 100 | K+ + Cl- | {potassium}"
}

const brine = "sodium: 100 g, swap: sodium | potassium"

// 10^-0.5 is 0.316.
test "the swap is for the worst temperature, wherever that falls" {
  expect cure_text(salts(each("0.5 0 -1", "-1 0.5 -1", "-1 0 0.5")), brine) == "69% sodium"
}

test "the first and the last try can each be the one" {
  expect cure_text(salts("0.001 0 0"), brine) == "1% sodium"
  expect cure_text(salts("3 3 3"), brine) == "100% sodium"
}

// 10^-0.16 is 0.692, and 10^-0.17 is 0.676.
test "a single try that would do is found, between crystals in the cold and in the warm" {
  expect cure_text(salts("0.5 0 -1", "-1 0 0.16"), brine) == "69% sodium"
  expect cure_text(salts("-1 0 0.5", "0.16 0 -1"), brine) == "69% sodium"
  expect cure_text(salts("0.5 0 -1", "-1 0 0.17"), brine) == "none found"
  expect cure_text(salts("-1 0 0.5", "0.17 0 -1"), brine) == "none found"
}

test "no swap is needed for a clear recipe, and none is advised beyond the table" {
  table = salts("0.5 0 -1")
  expect cure_text(table, brine, 11, 20) == "none needed"
  expect cure_text(table, brine, 11, 20.1) == "beyond the table"
  expect cure_text(table, brine, -0.1, 20) == "beyond the table"
}

test "a stand-in that has no solid isn't tried, even if the recipe's note names it already" {
  recipe = "sodium: 100 g, swap: sodium | lithium"
  expect cure_text(salts("0.5 0 -1"), recipe) == "no solubility for lithium"
  expect cure_text(salts("0.5 0 -1"), "{recipe}, lithium: 1 mg") == "no solubility for lithium"
}

test "a stand-in's solubility is that of any solid with just its components, in proportion" {
  (products, is_alike) = each(
    ("Li+ + Cl-", true),
    ("3 Li+ + 3 Cl- + 2 H2O", true),
    ("LiCl", true),
    ("Li+ + Br-", false),
    ("Li+ + Na+ + 2 Cl-", false),
    ("Li+ + H+ + 2 Cl-", false),
    ("2 Li+ + OH- + Cl-", false),
  )
  table = """
    {salts("0.5 0 -1")}
    complex: LiCl = Li+ + Cl- | -9 -9 -9
    solid: other | 100 | {products} | -2 -2 -2
    """
  expect cure_text(table, "sodium: 100 g, swap: sodium | lithium")
    == if is_alike { "69% sodium" } else { "no solubility for lithium" }
}

test "the tries go right up to the first stand-in with no solubility, and that one is named" {
  later = "lithium: 0 g, swap: lithium | magnesium"
  expect cure_text(salts("3 3 3"), "{brine}, {later}") == "100% sodium"
  expect cure_text(salts("3 3 3", "3 3 3"), "{brine}, {later}") == "no solubility for magnesium"
  expect cure_text(salts("3 3 3"), "{later}, {brine}") == "no solubility for magnesium"

  both = "sodium: 100 g, potassium: 1 g, swap: sodium | lithium, swap: potassium | magnesium"
  expect cure_text(salts("3 3 3"), both) == "no solubility for lithium"
}

test "a try is passed over if it takes away the ion that another's only solid needs" {
  table = "{salts("3 3 3")}\nsolid: sodium bromide | 100 | Na+ + Br- | -2 -2 -2"
  expect cure_text(table, "{brine}, bromide: 1 g") == "none found"
  expect cure_text(salts("3 3 3"), "{brine}, bromide: 1 g") == "100% sodium"
}

// Its 10.2 mol/L fall by 0.0255 with each try, and its ionic strength rises by as much from 5.1.
test "a recipe that's beyond the table's concentration can be swapped into its range" {
  table = "{salts("-2 -2 -2")}\nsolid: bitter | 200 | Mg+2 + 2 Cl- | -3 -3 -3"
  expect cure_text(table, "sodium: 510 g, swap: sodium | magnesium") == "8% sodium"
}

// With 80% swapped, 6.25 mol of the sodium salt become 1.25 mol of it and 2.5 mol of the other.
test "a try that's exactly at the concentration limit will do" (extra: u8) {
  table = """
    {salts("-2 -2 -2")}
    chemical: damp sodium | {10_000 + 4 * Int(extra)}e-2 | Na+ + Cl-
    complex: MgCl2 = Mg+2 + 2 Cl- | 3 3 3
    solid: bitter | {20_000 + 2 * Int(extra)}e-2 | Mg+2 + 2 Cl- | -3 -3 -3
    """
  recipe = "damp sodium: {625_000 + 250 * Int(extra)} mg, swap: damp sodium | bitter"
  expect cure_text(table, recipe, 20, 20) == "80% damp sodium"
}

test "a swap of nothing still takes its turn" {
  recipe = "lithium: 0 g, swap: lithium | potassium, {brine}"
  expect cure_text(salts("0.5 0 -1"), recipe) == "100% lithium, 69% sodium"
}
