// The tables and recipes that the tests share.
import ./constants { Constants }
import ./constants_file
import ./recipes { Recipe }

pub const example_table: Str = embed "../examples/constants.txt"

// The lines that every table begins with.
pub data Opening { temperatures: Text, water_pks: Text, activity: Text, max_strength: F64 }

// The components are on line 5, and `lines` begin at line 7.
pub fn Opening.table(self, components: Str, lines: Str) -> Text {
  """
    temperatures: {@temperatures}
    max concentration: 10
    max ionic strength: {@max_strength}
    activity: {@activity}
    components: {components}
    acid: H2O = H+ + OH- | {@water_pks}
    {lines}
    """
}

// The example table begins this way.
pub const realistic = Opening {
  temperatures: "0 10 20 30",
  water_pks: "14.94 14.53 14.17 13.83",
  activity: "debye-huckel",
  max_strength: 8.0,
}

// Plain water has a pH of 7 at any temperature.
pub const steady_water = Opening { ..realistic, temperatures: "0 30", water_pks: "14 14" }

pub const ideal = Opening {
  temperatures: "0 30",
  water_pks: "14.94 13.83",
  activity: "ideal",
  max_strength: 3.0,
}

pub const round_numbers = Opening {
  temperatures: "0 10 20",
  water_pks: "15 14.5 14",
  activity: "ideal",
  max_strength: 6.0,
}

// Sodium carbonate as the example has it, and then `lines`, which begin at line 10.
pub fn soda_table(components: Str = "Na+ CO3-2", lines: Str = "") -> Text {
  realistic.table(components, """
    acid: HCO3- = H+ + CO3-2 | 10.63 10.49 10.38 10.29
    solid: washing soda | 286.14 | 2 Na+ + CO3-2 + 10 H2O | 1.28 0.67 0.09 -0.56
    chemical: sodium carbonate | 105.99 | 2 Na+ + CO3-2
    {lines}
    """)
}

// A recipe for any such table.
pub const soda = "recipe: Soda\nsodium carbonate: 150 g\nwater to make: 1 L\n"

// Potassium carbonate has a solubility here, and lithium carbonate has none.
pub const alkali_table = soda_table(
  "Na+ K+ Li+ CO3-2 Br-",
  """
    solid: potassium carbonate hydrate | 330.46 | 4 K+ + 2 CO3-2 + 3 H2O | -2.44 -2.44 -2.44 -2.44
    chemical: potassium carbonate | 138.21 | 2 K+ + CO3-2
    chemical: potassium bicarbonate | 100.12 | K+ + HCO3-
    chemical: potassium bromide | 119.00 | K+ + Br-
    chemical: lithium carbonate | 73.89 | 2 Li+ + CO3-2
    """,
)

pub const hard_water_table =
  soda_table("Na+ Ca+2 CO3-2", "solid: calcite | 100.09 | Ca+2 + CO3-2 | 8.38 8.41 8.45 8.51")

// At 20 °C, 100 g of its salt in a litre has two consistent mixtures with everything dissolved.
pub const two_liquids_table = Opening { ..steady_water, temperatures: "20 30" }.table(
  "M+3 X-4",
  """
    complex: M4X3 = 4 M+3 + 3 X-4 | 23 23
    solid: salt | 1000 | 4 M+3 + 3 X-4 | 24.3 24.3
    """,
)

// A made-up table, whose round numbers give answers that can be worked out by hand.
pub const table_text = """
  temperatures: 0 20 40
  max concentration: 10
  max ionic strength: 6
  activity: ideal
  components: Na+ K+ Cl- Ac- CO3-2

  acid: H2O = H+ + OH-         | 15 14 13.5
  acid: HAc = H+ + Ac-         | 5 5 5
  acid: HCO3- = H+ + CO3-2     | 10 10 10
  acid: CO2 + H2O = H+ + HCO3- | 6 6 6

  chemical: acid    | 100 | H+ + Cl-
  chemical: lye     | 100 | Na+ + OH-
  chemical: vinegar | 100 | HAc
  chemical: acetate | 100 | Na+ + Ac-
  chemical: potash  | 100 | 2 K+ + CO3-2

  solid: sylvite     | 100 | K+ + Cl-               | 1 0 -1
  solid: baking soda | 100 | Na+ + HCO3-            | 1 0.5 0
  solid: soda        | 100 | 2 Na+ + CO3-2          | -0.5 -0.5 -0.5
  solid: soda ice    | 300 | 2 Na+ + CO3-2 + 10 H2O | 1 0 -1
  """

// Recipes for that table.
pub const brine = "recipe: Brine\nsylvite: 50 g\nwater to make: 1 L\n"
pub const stop_bath = "recipe: Stop bath\nvinegar: 5 g\nwater to make: 500 mL\n"
pub const syrup = "recipe: Syrup\nvinegar: 1200 g\nwater to make: 1 L\n"

// This leaves less free K+ and Cl- than a float can hold.
pub const unsolvable_text = """
  {table_text}
  complex: KCl = K+ + Cl- | 200 200 200
  complex: X = KCl | 200 200 200
  complex: Y = X | 200 200 200
  complex: Z = Y | 200 200 200
  """

pub fn known() -> Constants { constants_file.parse(table_text) }

// The same table, with other pK values for sylvite at 0, 20 and 40 °C.
pub fn with_sylvite(pks: Str) -> Constants {
  constants_file.parse(table_text.replace("Cl-               | 1 0 -1", "Cl- | {pks}"))
}

// A litre with these lines in it, such as "lye: 1 g, acid: 2 g". 100 g of most is a mole.
pub fn recipe(known: Constants, lines: Str) -> Recipe {
  recipes.parse("recipe: Test\nwater to make: 1 L\n{lines.replace(",", "\n")}", known)[0]
}

// A litre holds 31.62 g of sylvite. Horn silver has this pK, and its complex lets a litre with c
// mol of free Cl- hold another 10 c² g. So water dissolves the one salt, and brings out the other.
pub fn silver_text(pk: Int) -> Text {
  ideal.table(
    "K+ Ag+ Cl-",
    """
      complex: AgCl3-2 = Ag+ + 3 Cl- | {pk - 1} {pk - 1}
      solid: sylvite | 100 | K+ + Cl- | 1 1
      solid: horn silver | 100 | Ag+ + Cl- | {pk} {pk}
      """,
  )
}

// A table whose one solid, "sugar", has no charge and weighs 100 g/mol. A litre holds 10^(2 - pK) g
// of it, and `pks` has those pK values at 0, 10 and 20 °C.
pub fn sugar_text(pks: Str) -> Text { round_numbers.table("S", "solid: sugar | 100 | S | {pks}") }
