// Reactions as they're written, such as "HSO3- = H+ + SO3-2", and the rule that charges balance.

pub type Charge = Int where -9 <= it <= 9
pub type Count = Int where 1 <= it <= 99

// Some number of one species. The name includes the charge, as in "SO3-2".
pub data Term { count: Count, name: Text, charge: Charge }

pub type Reaction { pub readonly left: List<Term>, pub readonly right: List<Term> }
  // No other module can build one, so an unbalanced reaction can't get any further than this.
  claim net_charge(@left) == net_charge(@right)

pub type Problem =
  | not_a_species(Text)
  | textbook_charge(Text)
  | bad_term(Text)
  | no_equals
  | unbalanced(Int, Int)

pub fn Problem.message(self) -> Text {
  match self {
    :not_a_species(word) => "\"{word}\" isn't a species: write one like Na+, SO3-2 or B(OH)3"
    :textbook_charge(word) => "the charge of \"{word}\" is unclear: "
      + "write a larger charge after its sign, as in Mg+2 or SO4-2, "
      + "or mark a true single one with square brackets, as in [I3]-"
    :bad_term(term) => "\"{term}\" isn't a species with an optional count from 1 to 99, as in 2 Na+"
    :no_equals => "a reaction needs one = between its two sides"
    :unbalanced(left, right) =>
      "the charges don't balance: {left} on the left and {right} on the right"
  }
}

pub spec fn net_charge(terms: [Term]) -> Int { terms.sum(term => term.count * term.charge) }

pub fn Reaction.new(take left: List<Term>, take right: List<Term>) -> Reaction {
  claim fails == (net_charge(old left) != net_charge(old right))
  claim if succeeds { result.left == old left and result.right == old right }

  left_charge = left.sum(term => term.count * term.charge)
  right_charge = right.sum(term => term.count * term.charge)
  if left_charge != right_charge { fail Problem.unbalanced(left_charge, right_charge) }
  Reaction { left, right }
}

pub fn parse(text: Str) -> Reaction {
  // The sides that are weighed against each other are the ones that were written.
  claim if text.split('=').list() is [before, after]
      and parse_side(before) returns left
      and parse_side(after) returns right {
    fails == (net_charge(left) != net_charge(right))
  }

  [left, right] = text.split('=').list() else fail Problem.no_equals
  Reaction(parse_side(left), parse_side(right))
}

// Reads what an uncharged substance dissolves into, such as "2 Na+ + SO3-2 + 7 H2O".
pub fn parse_products(text: Str) -> Reaction {
  claim if parse_side(text) returns products { fails == (net_charge(products) != 0) }

  Reaction([], parse_side(text))
}

// Only a plus that stands alone separates two terms, since one that ends a word is a charge.
fn parse_side(text: Str) -> List<Term> {
  claim if succeeds {
    every term in result { not has_textbook_charge(term.name) }
  }

  var terms = List<Term>()
  for words in text.words().list().split_where(word => word == "+") {
    terms.push(parse_term(words))
  }

  terms
}

fn parse_term(words: [Str]) -> Term {
  if words is [species] { return parse_species(species) }
  [digits, species] = words else fail Problem.bad_term(words.join(" "))
  number = digits.parse_digits(10) else fail Problem.bad_term(words.join(" "))
  count = Count.of(number) else fail Problem.bad_term(words.join(" "))
  Term { ..parse_species(species), count }
}

const name_start = ascii_set_where(c => c.is_letter() or c is '(' | '[')
const name_rest = ascii_set_where(c => c.is_letter() or c.is_digit() or "()[]_".has(c))

// The charge that a name ends with, read from the right.
spec fn written_charge(name: [u8]) -> Int {
  match name {
    [.., '+'] => 1
    [.., '-'] => -1
    [.., '+', digit] => Int(digit) - Int('0')
    [.., '-', digit] => Int('0') - Int(digit)
    else => 0
  }
}

// Whether the digit before a name's last sign may be the size of its charge, as in a textbook.
pub fn has_textbook_charge(name: Str) -> Bool {
  match name.bytes {
    [.., '0'..='9' | ']', '0'..='9', '+' | '-'] => true   // SO42- or [Fe(CN)6]3-
    ['A'..='Z', '0'..='9', '+' | '-'] => true             // S2-
    ['A'..='Z', 'a'..='z', '0'..='9', '+' | '-'] => true  // Mg2+
    else => false
  }
}

// The size of a charge follows its sign, so NH4+ has one charge and Ca+2 has two.
pub fn parse_species(word: Str) -> Term {
  claim if succeeds {
    result.name == word and result.charge == written_charge(word.bytes)
  }

  // A name whose charge could be misread never becomes a term.
  claim if has_textbook_charge(word) { fails }

  if has_textbook_charge(word) { fail Problem.textbook_charge(word) }
  first = word.get(0) else fail Problem.not_a_species(word)
  if not name_start.has(first) { fail Problem.not_a_species(word) }
  end = word.bytes.skip(0, name_rest)
  charge: Charge = match word.bytes[end..] {
    [] => 0
    ['+'] => 1
    ['-'] => -1
    ['+', digit] if digit is '2'..='9' => Int(digit - '0')
    ['-', digit] if digit is '2'..='9' => -Int(digit - '0')
    else => fail Problem.not_a_species(word)
  }

  Term { count: 1, name: word, charge }
}
