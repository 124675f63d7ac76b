// The three distributions as a textbook defines them, for claims to compare the code with. Nothing
// here runs, and none of it may use the series that the code sums.
part proofs/textbook

import big { power }
import ./counting { pascal }
import ./fraction { Fraction }

// `every k: Int` would stop at 64 bits, and `every k: Count` doesn't.
pub spec data Count { value: Int }

// A trial succeeds with a chance of top / bottom.
pub spec type Law =
  | binomial(trials: Int, top: Int, bottom: Int)
  | negative_binomial(successes: Int, top: Int, bottom: Int)
  | hypergeometric(draws: Int, marked: Int, population: Int)

pub spec fn Law.is_valid(self) -> Bool {
  match self {
    :binomial(trials, top, bottom) => trials >= 0 and 0 <= top <= bottom and bottom > 0
    :negative_binomial(successes, top, bottom) => successes > 0 and 0 < top <= bottom
    :hypergeometric(draws, marked, population) =>
      0 <= draws <= population and 0 <= marked <= population
  }
}

// The chance of the count k is ways(k) / outcomes(k).
pub spec fn Law.ways(self, k: Int) -> Int {
  match self {
    :binomial(trials, top, bottom) =>
      pascal(trials, k) * power(top, k) * power(bottom - top, trials - k)
    :negative_binomial(successes, top, bottom) =>
      pascal(k + successes - 1, k) * power(top, successes) * power(bottom - top, k)
    :hypergeometric(draws, marked, population) =>
      pascal(marked, k) * pascal(population - marked, draws - k)
  }
}

pub spec fn Law.outcomes(self, k: Int) -> Int {
  match self {
    :binomial(trials, _, bottom) => power(bottom, trials)
    :negative_binomial(successes, _, bottom) => power(bottom, successes + k)
    :hypergeometric(draws, _, population) => pascal(population, draws)
  }
}

// Whether the count k has any chance.
pub spec fn Law.can_give(self, k: Int) -> Bool {
  match self {
    :binomial(trials, top, bottom) =>
      0 <= k <= trials and (top > 0 or k == 0) and (top < bottom or k == trials)
    :negative_binomial(_, top, bottom) => k >= 0 and (top < bottom or k == 0)
    :hypergeometric(draws, marked, population) =>
      0 <= k <= marked and 0 <= draws - k <= population - marked
  }
}

// outcomes(k) is this many times outcomes(k - 1), since one more failure takes one more trial.
pub spec fn Law.growth(self) -> Int {
  if self is :negative_binomial(_, _, bottom) { bottom } else { 1 }
}

// The chances of the counts low..=high, added one at a time, come to this over outcomes(high).
pub spec fn Law.ways_between(self, low: Int, high: Int) -> Int {
  decreases high - low + 1

  if high < low { 0 } else { @ways_between(low, high - 1) * @growth() + @ways(high) }
}

// The cumulative chance of k is this over outcomes(k).
pub spec fn Law.ways_up_to(self, k: Int) -> Int { @ways_between(0, k) }

pub spec fn Law.is_mass(self, chance: Fraction, k: Int) -> Bool {
  chance.is_ratio(@ways(k), @outcomes(k))
}

pub spec fn Law.is_cumulative(self, chance: Fraction, k: Int) -> Bool {
  chance.is_ratio(@ways_up_to(k), @outcomes(k))
}

pub spec fn Law.is_right_tail(self, chance: Fraction, k: Int) -> Bool {
  chance.is_ratio(@outcomes(k) - @ways_up_to(k), @outcomes(k))
}

pub spec fn Law.is_range(self, chance: Fraction, low: Int, high: Int) -> Bool {
  chance.is_ratio(@ways_between(low, high), @outcomes(high))
}

// Whether the cumulative chance of k is `target` or more.
pub spec fn Law.reaches(self, k: Int, target: Fraction) -> Bool {
  @ways_up_to(k) * target.bottom() >= target.top() * @outcomes(k)
}

// Whether k is the smallest count whose cumulative chance reaches `target`.
pub spec fn Law.is_inverse(self, k: Int, target: Fraction) -> Bool {
  k >= 0 and @reaches(k, target) and every smaller in 0..k { not @reaches(smaller, target) }
}

pub spec fn Law.is_out_of_reach(self, target: Fraction) -> Bool {
  every k: Count { not @reaches(k.value, target) }
}

// The lemmas below say that these definitions behave as chances have to.

pub proof fn chances_are_not_negative(law: Law, k: Int) {
  require law.is_valid()
  claim law.ways(k) >= 0 and law.outcomes(k) > 0
  claim k < 0 or law.outcomes(k) == law.outcomes(k - 1) * law.growth()

  if law is :binomial(trials, _, _) { pascal_sign(trials, k) }
}

// A range has some chance if one of its counts, k, has.
pub proof fn range_has_chance(law: Law, low: Int, k: Int, high: Int) {
  require law.is_valid()
  decreases high - low + 1
  claim law.ways_between(low, high) >= 0
  claim if low <= k <= high and law.can_give(k) { law.ways_between(low, high) > 0 }

  if low <= high {
    range_has_chance(law, low, k, high - 1)
    chances_are_not_negative(law, high)
  }
}

pub proof fn cumulative_never_falls(law: Law, k: Int, later: Int, target: Fraction) {
  require law.is_valid(), -1 <= k <= later
  decreases later - k
  claim if law.reaches(k, target) { law.reaches(later, target) }

  if k < later {
    cumulative_never_falls(law, k, later - 1, target)
    chances_are_not_negative(law, later)
    prove law.growth() > 0
  }
}

// The binomial theorem: the chances of 0 to all of the trials add up to 1.
pub proof fn trials_add_up_to_1(trials: Int, top: Int, bottom: Int, k: Int) {
  require 0 <= trials <= k
  decreases trials
  claim Law.binomial(trials, top, bottom).ways_up_to(k) == power(bottom, trials)

  if trials == 0 {
    only_0_is_possible(Law.binomial(0, top, bottom), k)
  } else {
    by_first_trial(trials, top, bottom, k)
    trials_add_up_to_1(trials - 1, top, bottom, k)
    trials_add_up_to_1(trials - 1, top, bottom, k - 1)
  }
}

// Vandermonde's identity: so do the chances of all the numbers of marked items that can be drawn.
pub proof fn draws_add_up_to_1(draws: Int, marked: Int, population: Int, k: Int) {
  require 0 <= marked <= population, k >= min(draws, marked)
  decreases marked
  claim Law.hypergeometric(draws, marked, population).ways_up_to(k) == pascal(population, draws)

  if marked == 0 {
    if k >= 0 {
      only_0_is_possible(Law.hypergeometric(draws, 0, population), k)
    }
  } else {
    by_first_marked(draws, marked, population, k)
    draws_add_up_to_1(draws, marked - 1, population - 1, k)
    draws_add_up_to_1(draws - 1, marked - 1, population - 1, k - 1)
  }
}

// If a trial can fail, no number of failures has a cumulative chance of 1.
pub proof fn waiting_may_go_on(successes: Int, top: Int, bottom: Int, k: Int) {
  require successes > 0, 0 < top < bottom, k >= -1
  decreases successes + k
  claim Law.negative_binomial(successes, top, bottom).ways_up_to(k) < power(bottom, successes + k)

  if k >= 0 {
    by_first_wait(successes, top, bottom, k)
    waiting_may_go_on(successes, top, bottom, k - 1)
    if successes > 1 {
      waiting_may_go_on(successes - 1, top, bottom, k)
    } else {
      only_0_is_possible(Law.negative_binomial(0, top, bottom), k)
      prove Law.negative_binomial(0, top, bottom).ways(0) == 1
    }

    all = power(bottom, successes + k - 1)
    prove Law.negative_binomial(successes - 1, top, bottom).ways_up_to(k) <= all
    prove top * Law.negative_binomial(successes - 1, top, bottom).ways_up_to(k) <= top * all
    prove (bottom - top) * Law.negative_binomial(successes, top, bottom).ways_up_to(k - 1)
      < (bottom - top) * all
  }
}
