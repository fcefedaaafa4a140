// A table of acid and solubility constants, with each substance written in terms of its components.
import ./entries
import ./numbers { Number }
import ./reactions { Charge, Term }

pub type Celsius = Decimal(1)

// The temperatures that a table may list. Further out, there's no liquid to speak of.
pub type Listed = Celsius where -50 <= it <= 100

pub type Temperatures = List<Listed>
  where it.size >= 2 and every i in 1..it.size { it[i - 1] < it[i] }

pub type MolarMass = Number where 1.0 <= it.rounded <= 100_000.0

// How a substance is put together from the components. The log of its activity, or of a solid's
// saturation, is `log_k` plus the logs of the components' activities, each times its count.
pub data Formula {
  counts: List<Int>,  // One for each component. Only that of H+ can be negative.
  log_k: List<F64>,   // One for each of the table's temperatures, to base 10.
}

pub data Species { name: Text, charge: Charge, formula: Formula }

// A solid or another chemical, which can be weighed out for a recipe.
pub data Substance {
  name: Text,
  molar_mass: MolarMass,
  products: List<Term>,  // What it dissolves into, as the table writes it.
  formula: Formula,
}

// How the ions' charges weaken each other. It has to be the one that the constants were fitted
// with.
pub type ActivityModel = ideal | debye_huckel

// The position of H+ among the components.
pub const proton = 0

pub data Constants {
  temperatures: Temperatures,
  max_concentration: Number,  // The mol/L of all the components but H+ together.
  max_ionic_strength: F64,
  activity: ActivityModel,
  component_count: Size,
  species: List<Species>,  // The components come first.
  solids: List<Substance>,
  chemicals: List<Substance>,  // These are never expected to crystallize.
}

pub fn Constants.coldest(self) -> Listed { @temperatures[0] }
pub fn Constants.warmest(self) -> Listed { @temperatures[@temperatures.size - 1] }

pub fn Constants.nearest_covered(self, temperature: Celsius) -> Celsius {
  claim if @coldest() <= temperature <= @warmest() { result == temperature }
  claim if @temperatures.all(listed => temperature < listed) { result == @temperatures.min() }
  claim if @temperatures.all(listed => temperature > listed) { result == @temperatures.max() }

  max(min(temperature, @warmest()), @coldest())
}

pub fn Constants.substance(self, name: Str) -> read Substance? {
  key = entries.key_of(name)
  @chemicals.first_where(chemical => entries.key_of(chemical.name) == key)
    else @solids.first_where(solid => entries.key_of(solid.name) == key)
}

// Between two listed temperatures, log K is a straight line in 1/T, as van 't Hoff's equation has
// it.
pub fn Constants.log_k(self, formula: Formula, temperature: Celsius) -> F64 {
  require @coldest() <= temperature <= @warmest()

  above = 1 + @temperatures[1..].partition_point(listed => listed < temperature)
  low = per_kelvin(@temperatures[above - 1])
  high = per_kelvin(@temperatures[above])
  share = (per_kelvin(temperature) - low) / (high - low)
  (1.0 - share) * formula.log_k[above - 1] + share * formula.log_k[above]
}

// The A in log γ = -A z² √I / (1 + 1.5 √I). The curve is fitted to water from 0 to 100 °C.
pub fn ActivityModel.slope(self, temperature: Celsius) -> F64 {
  degrees = F64(temperature)
  match self {
    :ideal => 0.0
    :debye_huckel => 0.4913 + 6.08e-4 * degrees + 5.95e-6 * degrees * degrees
  }
}

fn per_kelvin(temperature: Celsius) -> F64 { 1.0 / (F64(temperature) + 273.15) }
