// Whether two lists of counts are multiples of the same thing.

// Whether `m` times `a` is `n` times `b`, and that isn't nothing.
spec fn come_to_the_same(m: Int, a: [Int], n: Int, b: [Int]) -> Bool {
  m > 0
    and n > 0
    and a.size == b.size
    and a.any(count => count != 0)
    and every i, count in a { m * count == n * b[i] }
}

pub spec fn are_in_proportion(a: [Int], b: [Int]) -> Bool {
  any m: Int, n: Int { come_to_the_same(m, a, n, b) }
}

// How many times each list of counts has to be taken for the two to come to the same.
pub fn proportion(a: [Int], b: [Int]) -> (Int, Int)? {
  require a.size == b.size

  claim if result is some((m, n)) { come_to_the_same(m, a, n, b) }
  claim (result is not none) == are_in_proportion(a, b)

  first = try a.find_where(count => count != 0)
  if b[first].sign() != a[first].sign() { return none }
  (m, n) = (b[first].abs(), a[first].abs())
  for i, count in a {
    if m * count != n * b[i] { return none }
  }

  (m, n)
}
