// A shortcut for an inverse whose output is far too high. A double's long fraction makes the
// inverse for the stored arguments about ten times as slow as that for a short decimal. But storing
// a trial's chance only lets a cumulative chance drift a little, so one that's worked out as typed
// can put a ceiling on that inverse.
part proofs/drift

import big { Integer }
import ./budget { Budget, TooLarge }
import ./distribution { Distribution }
import ./doubles
import ./formula { Formula }
import ./fraction { Fraction }
import ./grading { Output, Tolerance }
import ./meaning
import ./probing
import ./storing
import ./textbook { Law }

// Returns true if a quick look shows that the inverse for the stored arguments is below `output`.
// `counts` is the distribution as typed, and `count` is its inverse. False means that it can't
// tell.
pub fn is_too_high(
  given: Formula,
  counts: Distribution,
  count: Integer,
  output: Integer,
  budget: Budget,
) -> Bool {
  claim if result and meaning.of(given) is :inverse(law, _) and law == counts.law {
    is_stored_inverse_below(given, output.value(), budget)
  }

  // The ceiling has to fit between the answer and the output.
  if count.negative or output.compare(count) <= 0 { return false }

  // Draws have no trial's chance for storing to lengthen.
  typed = Inverse.of(given) else return false

  // An argument that's too large for a double makes the stored ones invalid, which takes no work.
  stored = typed.as_stored() else return false

  ceiling = probing.step_toward(counts, count, output.sub_int(1))

  // The stored formula asks for this same inverse, unless its arguments are invalid.
  prove meaning.of(storing.with_stored_arguments(given)) is :invalid
    or meaning.of(storing.with_stored_arguments(given)) == :inverse(stored.law(), stored.target)
  prove 0 <= ceiling.value() < output.value()
  is_slow(typed, stored) and is_ceiling(ceiling, counts, typed, stored, budget)
}

// The arguments of an inverse for repeated trials. `size` is the number of trials, or of successes
// if it `waits` for them.
data Inverse { waits: Bool, size: Fraction, chance: Fraction, target: Fraction }

fn Inverse.of(given: Formula) -> Inverse? {
  if given.function is not :binom_inv | :critbinom | :negbinom_inv { return none }
  [size, chance, target] = given.arguments else panic("these functions take three arguments")
  Inverse { waits: given.function is :negbinom_inv, size, chance, target }
}

fn Inverse.as_stored(self) -> Inverse? {
  Inverse {
    waits: @waits,
    size: try doubles.nearest(@size),
    chance: try doubles.nearest(@chance),
    target: try doubles.nearest(@target),
  }
}

// There's only time to save if storing lengthens the chance, and the stored inverse isn't evident.
fn is_slow(typed: Inverse, stored: Inverse) -> Bool {
  stored.chance.compare(typed.chance) != 0 and not stored.target.is_0_or_1()
}

// Returns true if it can show that the cumulative chance of `ceiling` reaches the target once the
// arguments are stored.
fn is_ceiling(
  ceiling: Integer,
  counts: Distribution,
  typed: Inverse,
  stored: Inverse,
  budget: Budget,
) -> Bool {
  require stored.waits == typed.waits
  claim if result and ceiling.value() >= 0 and counts.law == typed.law() {
    stored.law().reaches(ceiling.value(), stored.target)
  }

  // The drift is only bounded if there are trials, and storing leaves as many.
  size = typed.size.to_whole(:down)
  if size.sign() <= 0 or stored.size.to_whole(:down) != size { return false }

  spec model = Trials { waits: typed.waits, size: size.value() }
  trials = if typed.waits { size.add(ceiling) } else { size }
  if not is_slight(typed.chance, stored.chance, trials) { return false }

  cumulative = counts.cumulative(ceiling, budget) catch TooLarge(_) { return false }
  is_past = is_well_past(cumulative, stored.target)
  proof if is_past and ceiling.value() >= 0 and counts.law == typed.law() {
    prove meaning.count(typed.size) == model.size and meaning.count(stored.size) == model.size
    still_reaches(model, ceiling.value(), typed.chance, stored.chance, cumulative, stored.target)
  }

  is_past
}

spec fn Inverse.law(self) -> Law {
  if @waits { meaning.waiting(@size, @chance) } else { meaning.trials(@size, @chance) }
}

// A slight change moves an event's chance, and that of its opposite, by at most one part in this.
const margin = 100

// Whether changing a trial's chance from `typed` to `stored` is slight, for an event that's settled
// by this many trials.
fn is_slight(typed: Fraction, stored: Fraction, trials: Integer) -> Bool {
  require trials.sign() > 0
  claim if result { are_close(typed, stored, margin * trials.value()) }

  change = typed.sub(stored).abs().mul(Fraction.whole(trials.mul_int(margin)))
  proof {
    small_change_keeps(change, typed, stored, margin * trials.value())
    small_change_keeps(change, stored, typed, margin * trials.value())
  }

  is_below_both_sides(change, typed) and is_below_both_sides(change, stored)
}

fn is_below_both_sides(change: Fraction, chance: Fraction) -> Bool {
  change.compare(chance) < 0 and change.compare(chance.complement()) < 0
}

// Whether a cumulative chance would reach `target` even after a slight change.
fn is_well_past(cumulative: Fraction, target: Fraction) -> Bool {
  claim result == is_past_by_margin(cumulative.top(), cumulative.bottom(), target)

  kept = Fraction(Integer.from_int(margin - 1), Integer.from_int(margin))
  cumulative.mul(kept).compare(target) >= 0
    or cumulative.complement().compare(target.complement().mul(kept)) <= 0
}

spec fn is_stored_inverse_below(given: Formula, bound: Int, budget: Budget) -> Bool {
  if storing.answer_from_doubles(given, budget) returns some(stored) {
    stored is :invalid or (stored is :inverse(count) and count.value() < bound)
  }
}

pub proof fn too_high_is_wrong(
  given: Formula,
  output: Output,
  whole: Integer,
  tolerance: Tolerance,
  budget: Budget,
) {
  require output is :number(shown) and whole.value() * shown.bottom() <= shown.top()
  require is_stored_inverse_below(given, whole.value(), budget)
  claim storing.is_wrong(given, output, tolerance, budget)
}
