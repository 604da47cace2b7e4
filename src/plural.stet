// Which counts take a plural form, written as in Unicode's CLDR, for whole numbers.
import scan { Scanner }
import ./post { Count }
import ./syntax { Mistake, expected, name_chars, read_number, read_range }

pub type Category = zero | one | two | few | many | other

type Modulus = Count where it > 0

// Such as `n % 100 != 11, 12..14`.
data Relation { modulus: Modulus?, is_negated: Bool, ranges: List<(Count, Count)> }

// Holds if all the relations of any one alternative do.
pub type Condition { alternatives: List<List<Relation>> }

pub fn Condition.holds(self, count: Count) -> Bool {
  claim result == @fits(count)

  count >= 0 and @alternatives.any(relations => relations.all(relation => relation.holds(count)))
}

fn Relation.holds(self, count: Count) -> Bool {
  value = if @modulus is some(modulus) { count % modulus } else { count }
  @ranges.any(((first, last)) => first <= value <= last) != @is_negated
}

// What CLDR's syntax means. A negative count fits no condition.
pub spec fn Condition.fits(self, count: Count) -> Bool {
  count >= 0 and any relations in @alternatives {
    every relation in relations {
      value = if relation.modulus is some(modulus) { count.floor_mod(modulus) } else { count }
      if relation.is_negated {
        every range in relation.ranges { value < range.0 or value > range.1 }
      } else {
        any range in relation.ranges { range.0 <= value <= range.1 }
      }
    }
  }
}

// Returns 2 for a condition of the form `n = 2`, whose count a reader can tell from the words
// alone.
pub fn Condition.single_number(self) -> Count? {
  // Such words are never shown for another count.
  claim every count: Count {
    if result is some(number) and @fits(count) { count == number }
  }

  [[relation]] = @alternatives else return none
  [(first, last)] = relation.ranges else return none
  if relation.modulus is none and not relation.is_negated and first == last { first } else { none }
}

pub fn Condition.parse(text: Str) -> Condition {
  var scanner = scan.new(text)
  var alternatives: List<List<Relation>> = [read_relations(edit scanner)]
  while scanner.eat_keyword("or", name_chars) { alternatives.push(read_relations(edit scanner)) }
  if scanner.skip_to_token() is not none { fail expected("\"and\" or \"or\"", edit scanner) }
  Condition { alternatives }
}

fn read_relations(edit scanner: Scanner) -> List<Relation> {
  var relations: List<Relation> = [read_relation(edit scanner)]
  while scanner.eat_keyword("and", name_chars) { relations.push(read_relation(edit scanner)) }
  relations
}

fn read_relation(edit scanner: Scanner) -> Relation {
  if not scanner.eat_keyword("n", name_chars) { fail expected("n", edit scanner) }
  modulus: Modulus? = if scanner.eat_token("%") { read_modulus(edit scanner) } else { none }
  is_negated = scanner.eat_token("!=")
  if not is_negated and not scanner.eat_token("=") { fail expected("= or !=", edit scanner) }

  var ranges: List<(Count, Count)> = [read_range(edit scanner)]
  while scanner.eat_token(",") { ranges.push(read_range(edit scanner)) }
  Relation { modulus, is_negated, ranges }
}

fn read_modulus(edit scanner: Scanner) -> Modulus {
  Modulus.of(read_number(edit scanner))
    else fail Mistake { message: "the number after % must be at least 1" }
}
