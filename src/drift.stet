// How far a cumulative chance can drift when the chance of each trial is changed slightly. This
// puts a ceiling on the inverse for the stored arguments without working it out, since a double's
// long fraction makes that about ten times as slow as the inverse for a short decimal.
part proofs/drift

import big { Integer }
import ./fraction { Fraction }
import ./textbook { Law }

// A slight change moves an event's chance, and that of its opposite, by at most one part in this.
const margin = 100

// Whether changing a trial's chance from `typed` to `stored` is slight, for an event that's settled
// by this many trials.
pub fn is_slight(typed: Fraction, stored: Fraction, trials: Integer) -> Bool {
  require trials.sign() > 0
  claim if result { are_close(typed, stored, margin * trials.value()) }

  change = typed.sub(stored).abs().mul(Fraction.whole(trials.mul_int(margin)))
  proof {
    small_change_keeps(change, typed, stored, margin * trials.value())
    small_change_keeps(change, stored, typed, margin * trials.value())
  }

  is_below_both_sides(change, typed) and is_below_both_sides(change, stored)
}

fn is_below_both_sides(change: Fraction, chance: Fraction) -> Bool {
  change.compare(chance) < 0 and change.compare(chance.complement()) < 0
}

// Whether a cumulative chance would reach `target` even after a slight change.
pub fn is_well_past(cumulative: Fraction, target: Fraction) -> Bool {
  claim result == is_past_by_margin(cumulative.top(), cumulative.bottom(), target)

  kept = Fraction(Integer.from_int(margin - 1), Integer.from_int(margin))
  cumulative.mul(kept).compare(target) >= 0
    or cumulative.complement().compare(target.complement().mul(kept)) <= 0
}
