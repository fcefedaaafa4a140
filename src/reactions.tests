fn charge_of(word: Str) -> Int { parse_species(word).charge }

test charge_of {
  "Na+"      => 1
  "NH4+"     => 1
  "Ca+2"     => 2
  "HSO3-"    => -1
  "SO3-2"    => -2
  "B(OH)3"   => 0
  "[AgBr2]-" => -1
  "[I3]-"    => -1
  "B(OH)4-"  => -1
  "EDTA4-"   => -1
}

test "other ways to write a charge are refused, and not misread" {
  word = each("Ca++", "SO3--", "SO3^2-", "Na+1", "Na+0", "X-10", "2Na+", "+", "", "SO₃")
  expect parse_species(word) fails :not_a_species(_)
}

test "a reaction keeps its counts and sides" {
  reaction = parse("H2CO3  =\t2 H+ + CO3-2")
  expect reaction.left == [Term { count: 1, name: "H2CO3", charge: 0 }]
  expect reaction.right
    == [Term { count: 2, name: "H+", charge: 1 }, Term { count: 1, name: "CO3-2", charge: -2 }]
}

test "charges that don't balance are refused" {
  expect parse("HSO3- = H+ + SO3-") fails :unbalanced(-1, 0)
  expect parse("H2CO3 = H+ + CO3-2") fails :unbalanced(0, -1)
  expect parse_products("Na+ + SO3-2 + 7 H2O") fails :unbalanced(0, -1)
  expect parse_products("2 Na+ + SO3-2 + 7 H2O") succeeds
}

test "a reaction that's badly written is refused" {
  expect parse(each("H2O", "A = B = C")) fails :no_equals
  expect parse(
    each("A =", "= A", "A = B +", "A = 0 B", "A = 100 B", "A = 1.5 B", "A = B C")
  ) fails :bad_term(_)
}

fn written(count: Count, charge: Charge) -> Text {
  sign = if charge > 0 { "+" } else if charge < 0 { "-" } else { "" }
  size = if charge.abs() > 1 { "{charge.abs()}" } else { "" }
  "{count} X{sign}{size}"
}

test "a written reaction is accepted just when its charges balance" {
  (a, b, c) = (each(-3..=3), each(-3..=3), each(-3..=3))
  text = "{written(2, a)} = {written(1, b)} + {written(3, c)}"
  if 2 * a == b + 3 * c {
    expect parse(text) succeeds
  } else {
    expect parse(text) fails :unbalanced(_, _)
  }
}

// The three forms in README.md, for what comes before a name's last sign.
fn is_refused_stem(stem: Str) -> Bool {
  before = stem[..(stem.bytes.find_last_where(c => not c.is_digit()) else -1) + 1]
  digit_count = stem.size - before.size
  is_symbol = 1 <= before.size <= 2
    and before.bytes.all(c => c.is_letter())
    and before == before[..1].upper_ascii() + before[1..].lower_ascii()
  digit_count >= 2 or (digit_count == 1 and (is_symbol or before.ends_with("]")))
}

test "a short name is refused just if it's in a textbook's form, and any other keeps its charge" {
  parts = ["", "A", "Z", "a", "z", "0", "9", "]", ")", "_"]
  start = each("A", "Z", "z", "[", "(") + each(parts)
  for middle in parts {
    for more in parts {
      for end in parts {
        stem = start + middle + more + end
        for (ending, charge) in [("", 0), ("+", 1), ("-", -1), ("+2", 2), ("-9", -9)] {
          if charge.abs() == 1 and is_refused_stem(stem) {
            expect parse_species(stem + ending) fails _
          } else {
            expect charge_of(stem + ending) == charge
          }
        }
      }
    }
  }
}
