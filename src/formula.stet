// The spreadsheet's functions, and calls of them such as BINOM.DIST(3, 10, 0.5, TRUE).
import ./budget { Budget }
import ./fraction { Fraction }
import ./notation { reading }
import ./numeral

// An extension is a tail or an inverse that the usual spreadsheets don't have.
pub type Origin = standard | legacy | extension

// `most` is none if any number of arguments may follow.
pub table Function | title: Str         | fewest: Int | most: Int? | origin: Origin {
  fact             | "FACT"             | 1           | 1          | :standard
  factdouble       | "FACTDOUBLE"       | 1           | 1          | :standard
  combin           | "COMBIN"           | 2           | 2          | :standard
  combina          | "COMBINA"          | 2           | 2          | :standard
  permut           | "PERMUT"           | 2           | 2          | :standard
  permutationa     | "PERMUTATIONA"     | 2           | 2          | :standard
  multinomial      | "MULTINOMIAL"      | 1           | none       | :standard
  binom_dist       | "BINOM.DIST"       | 4           | 4          | :standard
  binom_dist_range | "BINOM.DIST.RANGE" | 3           | 4          | :standard
  binom_dist_rt    | "BINOM.DIST.RT"    | 3           | 3          | :extension
  binom_inv        | "BINOM.INV"        | 3           | 3          | :standard
  negbinom_dist    | "NEGBINOM.DIST"    | 4           | 4          | :standard
  negbinom_dist_rt | "NEGBINOM.DIST.RT" | 3           | 3          | :extension
  negbinom_inv     | "NEGBINOM.INV"     | 3           | 3          | :extension
  hypgeom_dist     | "HYPGEOM.DIST"     | 5           | 5          | :standard
  hypgeom_dist_rt  | "HYPGEOM.DIST.RT"  | 4           | 4          | :extension
  hypgeom_inv      | "HYPGEOM.INV"      | 4           | 4          | :extension
  binomdist        | "BINOMDIST"        | 4           | 4          | :legacy
  critbinom        | "CRITBINOM"        | 3           | 3          | :legacy
  negbinomdist     | "NEGBINOMDIST"     | 3           | 3          | :legacy
  hypgeomdist      | "HYPGEOMDIST"      | 4           | 4          | :legacy
}

pub fn Function.from_title(title: Str) -> Function? {
  Function.all.first_where(function => function.title.equals_no_case_ascii(title))
}

fn Function.takes(self, count: Int) -> Bool { @fewest <= count <= (@most else count) }

// TRUE and FALSE are the arguments 1 and 0.
pub data Formula { function: Function, arguments: List<Fraction> }
  where function.takes(arguments.size)

pub type Malformed =
  | not_a_call
  | unknown_function(Text)
  | argument_count(Function)
  | bad_argument(Text)

pub Malformed is Shown {
  fn text(self) -> Text {
    match self {
      :not_a_call => "expected a formula such as COMBIN(10,3)"
      :unknown_function(name) => "there's no function named '{name}'"
      :argument_count(function) => "{function.title} takes {function.arity()}"
      :bad_argument(text) => "the argument '{text}' isn't a number, TRUE or FALSE"
    }
  }
}

fn Function.arity(self) -> Text {
  most = @most else return "{@fewest} or more arguments"
  if most == @fewest { most.with_noun("argument") } else { "{@fewest} or {most} arguments" }
}

// Whether `text` calls this function, with just these arguments in this order.
pub spec fn Formula.is_written_as(self, text: [u8]) -> Bool {
  (head, after_name) = (text.trim().strip_prefix("=") else text.trim()).cut('(')
  rest = after_name else return false
  inside = rest.strip_suffix(")") else return false
  words = inside.parts(if inside.has(';') { ';' } else { ',' })
  @function.title.equals_no_case_ascii(head.trim())
    and words.size == @arguments.size
    and every at in 0..words.size { is_value_of(@arguments[at], words[at].trim()) }
}

// Whether `argument` is exactly the number that `word` spells.
spec fn is_value_of(argument: Fraction, word: [u8]) -> Bool {
  opaque

  if word.equals_no_case_ascii("TRUE") { return argument.is_ratio(1, 1) }
  if word.equals_no_case_ascii("FALSE") { return argument.is_ratio(0, 1) }
  (above, below) = word.cut('/')
  dividend = reading(above.trim()) else return false
  after_slash = below else return argument.is_ratio(dividend.top(), dividend.bottom())
  divisor = reading(after_slash.trim()) else return false
  argument.is_ratio(dividend.top() * divisor.bottom(), dividend.bottom() * divisor.top())
}

pub fn parse(text: Str, budget: Budget) -> Formula {
  claim if succeeds { result.is_written_as(text) }

  (head, some(rest)) = text.trim().trim_prefix("=").cut('(') else fail Malformed.not_a_call
  inside = rest.strip_suffix(")") else fail Malformed.not_a_call
  function = Function.from_title(head.trim()) else fail Malformed.unknown_function(head.trim())

  // Between semicolons a comma would be a decimal comma, so it mustn't split an argument.
  words = if inside.has(';') { inside.split(';').list() } else { inside.split(',').list() }
  if inside.is_blank() or not function.takes(words.size) { fail Malformed.argument_count(function) }
  var arguments = List<Fraction>()
  for done, word in words {
    invariant arguments.size == done
    invariant every at in 0..done { is_value_of(arguments[at], words[at].trim()) }

    arguments.push(
      parse_argument(word.trim(), budget) else fail Malformed.bad_argument(word.trim())
    )
  }

  Formula { function, arguments }
}

fn parse_argument(word: Str, budget: Budget) -> Fraction? {
  claim if succeeds and result is some(argument) { is_value_of(argument, word) }

  if word.equals_no_case_ascii("TRUE") { return Fraction.from_int(1) }
  if word.equals_no_case_ascii("FALSE") { return Fraction.from_int(0) }
  (above, below) = word.cut('/')
  dividend = (try numeral.parse(above.trim(), budget)).value()
  divisor = below else return dividend
  dividend.div((try numeral.parse(divisor.trim(), budget)).value())
}
