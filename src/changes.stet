// How a case has changed from one release to the next.
import ./checking { ExactVerdict, Finding }
import ./fraction { Fraction }
import ./grading
import ./question { Answer }

// The report counts them in this order, and gives a group to each that has a heading.
pub table Change | words: Str      | heading: Str?   | is_regression: Bool {
  broken         | "broken"        | "Broken"        | true
  worse          | "worse"         | "Worse"         | true
  missing        | "missing"       | "Missing"       | true
  added_failing  | "added failing" | "Added failing" | true
  fixed          | "fixed"         | "Fixed"         | false
  better         | "better"        | "Better"        | false
  added_passing  | "added passing" | none            | false
  still_failing  | "still failing" | none            | false
  still_passing  | "still passing" | none            | false
  not_checked    | "not checked"   | none            | false
}

// What one file has for a case. It's none if the file has no row for it.
pub type Side = Finding<ExactVerdict>?

// Whether NOTES.md's rules give this change to a case with these rows.
pub spec fn Change.is_between(self, earlier: Side, later: Side) -> Bool {
  opaque

  match self {
    :broken => is_pass(earlier) and is_failure(later)
    :worse => is_failure(earlier) and is_failure(later) and is_worse(later, earlier)
    :missing => (is_pass(earlier) or is_failure(earlier)) and later is none
    :added_failing => earlier is none and is_failure(later)
    :fixed => is_failure(earlier) and is_pass(later)
    :better => is_failure(earlier) and is_failure(later) and is_worse(earlier, later)
    :added_passing => earlier is none and is_pass(later)
    :still_failing => is_failure(earlier)
      and is_failure(later)
      and not is_worse(earlier, later)
      and not is_worse(later, earlier)
    :still_passing => is_pass(earlier) and is_pass(later)
    :not_checked => earlier is some(:not_checked(_)) or later is some(:not_checked(_))
  }
}

spec fn is_pass(row: Side) -> Bool { row is some(:checked(found)) and found.verdict.grade.passes }

spec fn is_failure(row: Side) -> Bool {
  row is some(:checked(found)) and not found.verdict.grade.passes
}

spec fn is_worse(one: Side, other: Side) -> Bool {
  one is some(:checked(first))
    and other is some(:checked(second))
    and is_worse_failure(first, second)
}

spec fn is_worse_failure(one: ExactVerdict, other: ExactVerdict) -> Bool {
  if one.output is :unknown_name and other.output is not :unknown_name { return true }
  if other.output is :unknown_name and one.output is not :unknown_name { return false }
  if one.output is :number(shown)
      and other.output is :number(other_shown)
      and one.answer is not :invalid
      and other.answer is not :invalid {
    // These are the two distances, over one denominator.
    far = grading.miss(top(one.answer), bottom(one.answer), shown)
      * (other_shown.bottom() * bottom(other.answer))
    near = grading.miss(top(other.answer), bottom(other.answer), other_shown)
      * (shown.bottom() * bottom(one.answer))
    is_inverse = one.answer is :inverse(_) and other.answer is :inverse(_)
    return far > near and (is_inverse or far >= 10 * near)
  }

  one.verdict.grade.accuracy is :digits(fewer)
    and other.verdict.grade.accuracy is :digits(more)
    and fewer < more
}

spec fn top(answer: Answer) -> Int {
  match answer {
    :ways(whole) | :inverse(whole) => whole.value()
    :chance(chance) => chance.top()
    :invalid => 0
  }
}

spec fn bottom(answer: Answer) -> Int {
  if answer is :chance(chance) { chance.bottom() } else { 1 }
}

// Whether a case could have one of these changes, and the other once the files are swapped.
pub spec fn Change.mirrors(self, other: Change) -> Bool {
  (self is :broken) == (other is :fixed)
    and (self is :fixed) == (other is :broken)
    and (self is :worse) == (other is :better)
    and (self is :better) == (other is :worse)
}

pub proof fn swapping_mirrors(forward: Change, backward: Change, one: Side, other: Side) {
  claim if forward.is_between(one, other) and backward.is_between(other, one) {
    forward.mirrors(backward)
  }
}

pub fn between(earlier: Side, later: Side) -> Change {
  require earlier is not none or later is not none
  claim result.is_between(earlier, later)

  match (earlier, later) {
    (some(:not_checked(_)), _) | (_, some(:not_checked(_))) => :not_checked
    (_, none) => :missing
    (none, some(:checked(now))) => if now.verdict.grade.passes {
      :added_passing
    } else {
      :added_failing
    }
    (some(:checked(was)), some(:checked(now))) => between_verdicts(was, now)
  }
}

fn between_verdicts(was: ExactVerdict, now: ExactVerdict) -> Change {
  match (was.verdict.grade.passes, now.verdict.grade.passes) {
    (true, true) => :still_passing
    (true, false) => :broken
    (false, true) => :fixed
    (false, false) => match compare_failures(now, was) {
      1 => :worse
      -1 => :better
      else => :still_failing
    }
  }
}

// Harmless changes to a product move an error by less than this factor.
const telling_factor = 10

// Returns 1 if `one` is the worse failure, -1 if `other` is, and 0 if neither is.
fn compare_failures(one: ExactVerdict, other: ExactVerdict) -> Int {
  claim (result == 1) == is_worse_failure(one, other)
  claim (result == -1) == is_worse_failure(other, one)

  if (one.output is :unknown_name) != (other.output is :unknown_name) {
    return if one.output is :unknown_name { 1 } else { -1 }
  }

  (some(gap), some(other_gap)) = (distance(one), distance(other))
    else return (correct_digits(other) - correct_digits(one)).sign()

  // Most known failures haven't moved, and this spares them two long multiplications.
  if gap == other_gap { return 0 }

  // Over one denominator, the distances compare as their numerators do.
  (miss, other_miss) =
    (gap.numerator.mul(other_gap.denominator), other_gap.numerator.mul(gap.denominator))
  order = miss.compare(other_miss)
  if one.answer is :inverse(_) and other.answer is :inverse(_) { return order }
  (far, near) = if order > 0 { (miss, other_miss) } else { (other_miss, miss) }
  if far.compare(near.mul_int(telling_factor)) >= 0 { order } else { 0 }
}

// Returns none if the output is an error, or the arguments are invalid.
fn distance(found: ExactVerdict) -> Fraction? {
  claim (result is none) == (found.output is not :number(_) or found.answer is :invalid)
  claim if result is some(gap) and found.output is :number(shown) {
    gap.top() == grading.miss(top(found.answer), bottom(found.answer), shown)
      and gap.bottom() == shown.bottom() * bottom(found.answer)
  }

  :number(shown) = found.output else return none
  match found.answer {
    :ways(whole) | :inverse(whole) => shown.value().sub(Fraction.whole(whole)).abs()
    :chance(chance) => shown.value().sub(chance).abs()
    :invalid => none
  }
}

fn correct_digits(failure: ExactVerdict) -> Int {
  :digits(digits) = failure.verdict.grade.accuracy else panic("an exact output passes")
  digits
}
