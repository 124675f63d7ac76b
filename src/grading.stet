// How close a product's output is to the exact answer, and whether that's close enough.
import big { Integer }
import unicode
import ./budget { Budget }
import ./fraction { Fraction, ten_to }
import ./notation
import ./numeral { Numeral }
import ./question { Answer }

// The correct digits that an output needs.
pub type Tolerance = Int where it >= 1

pub const default_tolerance: Tolerance = 12

// Above this, a double can't hold every whole number.
pub const exact_double_limit = 1 << 53

// `unknown_name` is #NAME?, which means that the product never ran the function.
pub type Output = number(Numeral) | unknown_name | error

// Whether `cell` spells just this number, or names an error.
pub spec fn Output.is_written_as(self, cell: Str) -> Bool {
  if says_unknown_name(cell) { return self is :unknown_name }
  match self {
    :number(shown) => notation.reading(cell.trim()) == shown.reading()
    :unknown_name => false
    :error => names_error(cell.trim().lower_ascii())
  }
}

pub spec fn says_unknown_name(cell: Str) -> Bool {
  unicode.trim(cell).equals_no_case_ascii("#NAME?")
}

spec fn names_error(text: [u8]) -> Bool {
  (text.size >= 2 and text[0] == '#' and 'a' <= text[1] <= 'z')
    or text.starts_with("err:")
    or is_not_finite(text)
}

spec fn is_not_finite(text: [u8]) -> Bool {
  after_minus = text.strip_prefix("-") else text
  word = after_minus.strip_prefix("+") else after_minus
  word == "nan" or word == "inf" or word == "infinity"
}

// Returns none for text that's neither a number nor an error. That includes the ##### of a column
// that's too narrow, which mustn't pass for an expected error.
pub fn parse_output(cell: Str, budget: Budget) -> Output? {
  claim if succeeds and result is some(output) { output.is_written_as(cell) }

  if unicode.trim(cell).equals_no_case_ascii("#NAME?") { return :unknown_name }
  text = cell.trim().lower_ascii()
  is_error = (text.starts_with("#") and text.get(1) is some(next) and next.is_letter())
    or text.starts_with("err:")
    or ["nan", "inf", "infinity"].has(text.trim_prefix("-").trim_prefix("+"))
  if is_error { :error } else { :number(try numeral.parse(cell.trim(), budget)) }
}

// An output has d correct digits if its error is at most 10^-d of the answer.
pub type Accuracy = exact | digits(Int)

pub fn Accuracy.is_at_least(self, wanted: Int) -> Bool {
  match self {
    :exact => true
    :digits(digits) => digits >= wanted
  }
}

pub Accuracy is Shown {
  fn text(self) -> Text {
    if self is :digits(digits) { "{digits}" } else { "exact" }
  }
}

// The error of `shown`, times the denominators of both numbers.
pub spec fn miss(top: Int, bottom: Int, shown: Numeral) -> Int {
  (shown.top() * bottom - top * shown.bottom()).abs()
}

// Whether `shown` is off from top / bottom by at most 10^-digits of it.
pub spec fn is_within(top: Int, bottom: Int, shown: Numeral, digits: Int) -> Bool {
  miss(top, bottom, shown) * ten_to(digits) <= top.abs() * shown.bottom()
}

// Whether `shown` has just that many correct digits, no more and no fewer.
pub spec fn is_accuracy(accuracy: Accuracy, top: Int, bottom: Int, shown: Numeral) -> Bool {
  match accuracy {
    :exact => miss(top, bottom, shown) == 0
    :digits(digits) => digits >= 0
      and miss(top, bottom, shown) != 0
      and (digits == 0 or is_within(top, bottom, shown, digits))
      and not is_within(top, bottom, shown, digits + 1)
  }
}

pub fn measure(exact: Fraction, shown: Numeral) -> Accuracy {
  claim is_accuracy(result, exact.top(), exact.bottom(), shown)

  value = shown.value()
  error = value.numerator.mul(exact.denominator).sub(exact.numerator.mul(value.denominator)).abs()
  size = exact.numerator.abs().mul(value.denominator)
  if error.is_zero() { return :exact }
  if error.compare(size) > 0 { return :digits(0) }
  digits = Fraction(size, error).leading_place()
  prove digits >= 0 by {
    prove if digits < 0 { ten_to(-digits) >= 10 }
  }

  :digits(digits)
}

pub data Grade { passes: Bool, accuracy: Accuracy }

// Whether this is the grade that the rules give the output.
pub spec fn Grade.is_for(self, answer: Answer, output: Output, tolerance: Int) -> Bool {
  match (answer, output) {
    (:chance(chance), :number(shown)) => @passes
        == is_within(chance.top(), chance.bottom(), shown, tolerance)
      and is_accuracy(@accuracy, chance.top(), chance.bottom(), shown)
    (:ways(ways), :number(shown)) => @passes == passes_for_ways(ways.value(), shown, tolerance)
      and is_accuracy(@accuracy, ways.value(), 1, shown)
    (:inverse(count), :number(shown)) => @passes == (miss(count.value(), 1, shown) == 0)
      and is_accuracy(@accuracy, count.value(), 1, shown)
    (:invalid, :error) => @passes and @accuracy is :exact
    else => not @passes and @accuracy is :digits(0)
  }
}

// Whether the answer is a whole number, and the output is one above or below it.
pub spec fn is_one_away(answer: Answer, output: Output) -> Bool {
  answer is :ways(whole) | :inverse(whole)
    and output is :number(shown)
    and (shown.top() == (whole.value() + 1) * shown.bottom()
      or shown.top() == (whole.value() - 1) * shown.bottom())
}

// The limit is 2^53. It's written out, so that a slip in the code's constant can't move it.
spec fn passes_for_ways(ways: Int, shown: Numeral, tolerance: Int) -> Bool {
  if ways > 9_007_199_254_740_992 and shown.exponent > 0 {
    is_within(ways, 1, shown, tolerance) and miss(ways, 1, shown) != shown.bottom()
  } else {
    miss(ways, 1, shown) == 0
  }
}

pub fn grade(answer: Answer, output: Output, tolerance: Tolerance) -> Grade {
  claim result.is_for(answer, output, tolerance)

  // However it's written, an output that's one above or below a whole answer fails.
  claim if answer is :ways(whole) | :inverse(whole) and output is :number(shown) and result.passes {
    shown.top() != (whole.value() + 1) * shown.bottom()
      and shown.top() != (whole.value() - 1) * shown.bottom()
  }

  // However small a chance is, 0 doesn't pass for it.
  claim if answer is :chance(chance) and output is :number(shown) and result.passes {
    chance.top() == 0 or shown.top() != 0
  }

  prove ten_to(tolerance) >= 10
  match (answer, output) {
    (:chance(chance), :number(shown)) => grade_loosely(chance, shown, tolerance)
    (:ways(ways), :number(shown)) => grade_ways(ways, shown, tolerance)
    (:inverse(count), :number(shown)) => grade_exactly(count, shown)
    (:invalid, :error) => Grade { passes: true, accuracy: :exact }
    else => Grade { passes: false, accuracy: :digits(0) }
  }
}

// Whether the answer for the stored arguments passes the output. It can't excuse a whole number
// that's one away from the answer as typed, since that always fails.
pub fn passes_as_stored(
  typed: Answer,
  stored: Answer,
  output: Output,
  tolerance: Tolerance,
) -> Bool {
  claim result == (grade(stored, output, tolerance).passes and not is_one_away(typed, output))

  if typed is :ways(whole) | :inverse(whole)
      and output is :number(shown)
      and is_off_by_one(whole, shown) {
    return false
  }

  grade(stored, output, tolerance).passes
}

fn grade_loosely(exact: Fraction, shown: Numeral, tolerance: Tolerance) -> Grade {
  claim result.passes == is_within(exact.top(), exact.bottom(), shown, tolerance)
  claim is_accuracy(result.accuracy, exact.top(), exact.bottom(), shown)

  accuracy = measure(exact, shown)
  if accuracy is :digits(digits) {
    // Enough digits are within the tolerance.
    proof within_fewer_digits(exact.top(), exact.bottom(), shown, tolerance, digits)

    // Too few are outside it.
    proof within_fewer_digits(exact.top(), exact.bottom(), shown, digits + 1, tolerance)
  }

  Grade { passes: accuracy.is_at_least(tolerance), accuracy }
}

pub fn is_beyond_exact_doubles(whole: Integer) -> Bool {
  whole.compare(Integer.from_int(exact_double_limit)) > 0
}

fn grade_exactly(whole: Integer, shown: Numeral) -> Grade {
  accuracy = measure(Fraction.whole(whole), shown)
  Grade { passes: accuracy is :exact, accuracy }
}

// The tolerance only applies to a count that no double holds, in an output such as 1.5E+30, which
// doesn't say what the last digits are.
fn grade_ways(ways: Integer, shown: Numeral, tolerance: Tolerance) -> Grade {
  if not is_beyond_exact_doubles(ways) or shown.exponent <= 0 { return grade_exactly(ways, shown) }
  loose = grade_loosely(Fraction.whole(ways), shown, tolerance)
  Grade { ..loose, passes: loose.passes and not is_off_by_one(ways, shown) }
}

pub fn is_off_by_one(whole: Integer, shown: Numeral) -> Bool {
  shown.value().sub(Fraction.whole(whole)).abs().compare(Fraction.from_int(1)) == 0
}

proof fn within_fewer_digits(top: Int, bottom: Int, shown: Numeral, fewer: Int, more: Int) {
  claim if 0 <= fewer <= more and is_within(top, bottom, shown, more) {
    is_within(top, bottom, shown, fewer)
  }

  if 0 <= fewer <= more { big.exponents_add(10, fewer, more - fewer) }
}
