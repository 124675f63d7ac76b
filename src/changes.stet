// How a case has changed from one release to the next.
import ./checking { Examined, Graded }
import ./fraction { Fraction }

// The report counts them in this order, and gives a group to each that has a heading.
pub table Change | words: Str      | heading: Str?   | is_regression: Bool {
  broken         | "broken"        | "Broken"        | true
  worse          | "worse"         | "Worse"         | true
  missing        | "missing"       | "Missing"       | true
  added_failing  | "added failing" | "Added failing" | true
  fixed          | "fixed"         | "Fixed"         | false
  better         | "better"        | "Better"        | false
  added_passing  | "added passing" | none            | false
  still_failing  | "still failing" | none            | false
  still_passing  | "still passing" | none            | false
  not_checked    | "not checked"   | none            | false
}

// A side is none if its file has no row for the case.
pub fn between(earlier: Examined?, later: Examined?) -> Change {
  require earlier is not none or later is not none

  match (earlier, later) {
    (some(:not_checked(_)), _) | (_, some(:not_checked(_))) => :not_checked
    (_, none) => :missing
    (none, some(:graded(now))) => if now.checked.grade.passes {
      :added_passing
    } else {
      :added_failing
    }
    (some(:graded(was)), some(:graded(now))) => between_grades(was, now)
  }
}

fn between_grades(was: Graded, now: Graded) -> Change {
  match (was.checked.grade.passes, now.checked.grade.passes) {
    (true, true) => :still_passing
    (true, false) => :broken
    (false, true) => :fixed
    (false, false) => match compare_failures(now, was) {
      1 => :worse
      -1 => :better
      else => :still_failing
    }
  }
}

// Harmless changes to a product move an error by less than this factor.
const telling_factor = 10

// Returns 1 if `one` is the worse failure, -1 if `other` is, and 0 if neither is.
fn compare_failures(one: Graded, other: Graded) -> Int {
  if (one.output is :unknown_name) != (other.output is :unknown_name) {
    return if one.output is :unknown_name { 1 } else { -1 }
  }

  (some(gap), some(other_gap)) = (distance(one), distance(other))
    else return (correct_digits(other) - correct_digits(one)).sign()

  // Most known failures haven't moved, and this spares them two long multiplications.
  if gap == other_gap { return 0 }

  // Over one denominator, the distances compare as their numerators do.
  (miss, other_miss) =
    (gap.numerator.mul(other_gap.denominator), other_gap.numerator.mul(gap.denominator))
  order = miss.compare(other_miss)
  if one.answer is :inverse(_) and other.answer is :inverse(_) { return order }
  (far, near) = if order > 0 { (miss, other_miss) } else { (other_miss, miss) }
  if far.compare(near.mul_int(telling_factor)) >= 0 { order } else { 0 }
}

// Returns none if the output is an error, or the arguments are invalid.
fn distance(graded: Graded) -> Fraction? {
  :number(shown) = graded.output else return none
  match graded.answer {
    :ways(whole) | :inverse(whole) => shown.value().sub(Fraction.whole(whole)).abs()
    :chance(chance) => shown.value().sub(chance).abs()
    :invalid => none
  }
}

fn correct_digits(failure: Graded) -> Int {
  :digits(digits) = failure.checked.grade.accuracy else panic("an exact output passes")
  digits
}
