import ./constants { Celsius }
import ./constants_file
import ./samples

fn mixture_of(lines: Str, temperature: Celsius = 20) -> Mixture {
  known = samples.known()
  Mixture(known, samples.recipe(known, lines).totals(1000), temperature)
}

fn solved(mixture: Mixture) -> State { solve(mixture) else panic("the solver gave up") }

test "the pH is the textbook's" {
  (lines, ph) = each(
    ("", 7.0),
    ("acid: 1 g", 2.0),
    ("lye: 1 g", 12.0),
    ("acid: 50 g, lye: 50 g", 7.0),
    ("acid: 0.001 mg", 6.9783),
    ("vinegar: 10 g", 3.0022),
    ("acetate: 10 g", 9.0),
    ("vinegar: 10 g, lye: 5 g", 5.0002),
    ("potash: 10 g", 11.4931),
    ("potash: 10 g, acid: 10 g", 7.9998),
  )
  expect solved(mixture_of(lines)).ph().is_near(ph, 1e-4)
}

expect solved(mixture_of("", 0)).ph().is_near(7.5, 1e-9)

test "a complex is solved even if it leaves almost nothing free" {
  known = constants_file.parse("{samples.table_text}\ncomplex: KCl = K+ + Cl- | 80 80 80")
  mixture = Mixture(known, samples.recipe(known, "sylvite: 100 g").totals(1000), 20)
  expect (mixture.concentrations(solved(mixture))[1] / 1e-40).is_near(1.0, 1e-8)
}

test "the check rejects a state that's slightly wrong, or not a number" {
  mixture = mixture_of("potash: 10 g, vinegar: 5 g")
  var state = solved(mixture)
  state.ln_activities[each(0..4)] += each(1e-5, -1e-5, F64.nan(), F64.infinity())
  expect not mixture.is_consistent(state)
}

test "the check rejects a liquid with a net charge" {
  expect solve(Mixture { ..mixture_of("lye: 1 g"), totals: [0.0, 0.01] }) is none
}
