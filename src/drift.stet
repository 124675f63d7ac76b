// How far a cumulative chance can drift when the chance of each trial is changed slightly. This
// puts a ceiling on the inverse for the stored arguments without working it out, since a double's
// long fraction makes that about ten times as slow as the inverse for a short decimal.
part proofs/drift

import big { Integer }
import ./budget { Budget, TooLarge }
import ./distribution { Distribution }
import ./doubles
import ./formula { Formula }
import ./fraction { Fraction }
import ./grading { Output, Tolerance }
import ./meaning
import ./probing
import ./storing
import ./textbook { Law }

// A slight change moves an event's chance, and that of its opposite, by at most one part in this.
const margin = 100

// Whether changing a trial's chance from `typed` to `stored` is slight, for an event that's settled
// by this many trials.
fn is_slight(typed: Fraction, stored: Fraction, trials: Integer) -> Bool {
  require trials.sign() > 0
  claim if result { are_close(typed, stored, margin * trials.value()) }

  change = typed.sub(stored).abs().mul(Fraction.whole(trials.mul_int(margin)))
  proof {
    small_change_keeps(change, typed, stored, margin * trials.value())
    small_change_keeps(change, stored, typed, margin * trials.value())
  }

  is_below_both_sides(change, typed) and is_below_both_sides(change, stored)
}

fn is_below_both_sides(change: Fraction, chance: Fraction) -> Bool {
  change.compare(chance) < 0 and change.compare(chance.complement()) < 0
}

// Whether a cumulative chance would reach `target` even after a slight change.
fn is_well_past(cumulative: Fraction, target: Fraction) -> Bool {
  claim result == is_past_by_margin(cumulative.top(), cumulative.bottom(), target)

  kept = Fraction(Integer.from_int(margin - 1), Integer.from_int(margin))
  cumulative.mul(kept).compare(target) >= 0
    or cumulative.complement().compare(target.complement().mul(kept)) <= 0
}

// Returns true if a quick look at the chances as typed shows that the inverse for the stored
// arguments is below `output`. That only saves time where storing lengthens a trial's chance, and
// the stored inverse isn't evident.
pub fn is_too_high(
  given: Formula,
  counts: Distribution,
  count: Integer,
  output: Integer,
  budget: Budget,
) -> Bool {
  claim if result and meaning.of(given) is :inverse(law, _) and law == counts.law {
    is_stored_inverse_below(given, output.value(), budget)
  }

  if given.function is not :binom_inv | :critbinom | :negbinom_inv { return false }
  if count.negative or output.compare(count) <= 0 { return false }
  (size, chance) = (given.arguments[0].to_whole(:down), given.arguments[1])
  [some(stored_size), some(stored_chance), some(stored_target)] =
    given.arguments.map(argument => doubles.nearest(argument)) else return false
  if stored_size.to_whole(:down) != size or size.sign() <= 0 { return false }
  if stored_chance.compare(chance) == 0 or stored_target.is_0_or_1() { return false }

  ceiling = probing.step_toward(counts, count, output.sub_int(1))
  spec model = Trials { waits: given.function is :negbinom_inv, size: size.value() }
  trials = if given.function is :negbinom_inv { size.add(ceiling) } else { size }
  if not is_slight(chance, stored_chance, trials) { return false }
  cumulative = counts.cumulative(ceiling, budget) catch TooLarge(_) { return false }
  if not is_well_past(cumulative, stored_target) { return false }
  proof if meaning.of(given) is :inverse(law, _) and law == counts.law {
    prove law == model.law(chance)
    still_reaches(model, ceiling.value(), chance, stored_chance, cumulative, stored_target)
    rounded = storing.with_stored_arguments(given)
    prove meaning.count(stored_size) == model.size
    prove meaning.of(rounded) is :invalid
      or meaning.of(rounded) == :inverse(model.law(stored_chance), stored_target)
  }

  true
}

spec fn is_stored_inverse_below(given: Formula, bound: Int, budget: Budget) -> Bool {
  if storing.answer_from_doubles(given, budget) returns some(stored) {
    stored is :invalid or (stored is :inverse(count) and count.value() < bound)
  }
}

pub proof fn too_high_is_wrong(
  given: Formula,
  output: Output,
  whole: Integer,
  tolerance: Tolerance,
  budget: Budget,
) {
  require output is :number(shown) and whole.value() * shown.bottom() <= shown.top()
  require is_stored_inverse_below(given, whole.value(), budget)
  claim storing.is_wrong(given, output, tolerance, budget)
}
