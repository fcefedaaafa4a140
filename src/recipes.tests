import ./samples

test "a file holds several recipes, and each adds up its components" {
  text = """
    recipe: First
    potash: 50 g
    Potash: 0.05kg
    lye: 25000 mg
    water to make: 0.5 L

    recipe: Just water
    water to make: 300 ml
    """
  [first, second] = parse(text, samples.known()) else panic("there are two recipes")
  expect first == Recipe { name: "First", volume: 500, moles: [-0.25, 0.25, 2.0, 0.0, 0.0, 1.0] }
  expect first.totals(250) == [-1.0, 1.0, 8.0, 0.0, 0.0, 4.0]
  expect first.concentration(500) == 6.5
  expect second.volume == 300 and second.concentration(300) == 0.0
}

test "a weight that's negative, unclear or in an unknown unit is refused" {
  expect read_grams(each("-1 g", "5", "g", "1,5 g", "5 oz", "5 mL", "nan g", "1e400 g", "")) is none
}

test read_volume {
  "1 L"       => 1000
  "3.785L"    => 3785
  "1 mL"      => 1
  "0 mL"      => none
  "0.5 mL"    => none
  "1.0005 L"  => none
  "1000001 L" => none
  "1 gallon"  => none
}

test "a bad recipe is refused at the right line" {
  (text, line, reason) = each(
    ("# Nothing", 0, "no recipe"),
    ("lye: 1 g", 1, "has to begin"),
    ("recipe:\nwater to make: 1 L", 1, "can't be blank"),
    ("recipe: a\u{1b}[2J\nwater to make: 1 L", 1, "control character"),
    ("recipe: a\nlye: 1 g\nrecipe: b\nwater to make: 1 L", 1, "needs a line"),
    ("recipe: a\nwater to make: 1 L\nwater to make: 2 L", 3, "given twice"),
    ("recipe: a\nwater to make: 0 L", 2, "whole mL"),
    ("recipe: a\nmetol: 1 g", 2, "called \"metol\""),
    ("recipe: a\nlye: -1 g", 2, "isn't negative"),
  )
  known = samples.known()
  _ = parse(text, known) catch mistake {
    expect (mistake.line else 0) == line and mistake.message.contains(reason)
    return
  }

  panic("the recipe was accepted")
}
