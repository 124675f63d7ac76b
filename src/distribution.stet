// The binomial, negative binomial and hypergeometric distributions.
part proofs/terms, proofs/totals

import big { Integer, power }
import ./budget { Budget }
import ./counting { descending, pascal }
import ./deferred
import ./fraction { Fraction }
import ./series { Factor, Series }
import ./textbook { Count, Law }

// The counts from `least` to `most` are possible, and `chances` has a term for each, in order.
// Making one takes no long calculation, however large the counts are.
pub type Distribution {
  pub readonly least: Integer,
  pub readonly most: Integer?,
  chances: Series,
  pub readonly law: ProofOnly<Law>,
} where least.sign() >= 0
  // Every count, however large, has the chance that the textbook gives it.
  claim @law.is_valid()
  claim every k: Count { agrees_at(k.value, @law, @least.value(), @most, @chances) }

  // Some count can happen, and those that can are just the ones from `least` to `most`.
  claim @law.can_give(@least.value())
  claim every k: Count {
    @law.can_give(k.value) == is_from_to(k.value, @least.value(), @most)
  }

spec fn is_from_to(k: Int, least: Int, most: Integer?) -> Bool {
  k >= least and not (most is some(last) and k > last.value())
}

spec fn agrees_at(k: Int, law: Law, least: Int, most: Integer?, chances: Series) -> Bool {
  is_right = if k < least { law.ways(k) == 0 } else { is_term(k - least, law, least, chances) }
  ends_at_most = if most is some(last) {
    k < last.value() or law.ways_up_to(k) == law.outcomes(k)
  } else {
    law.ways_up_to(k) < law.outcomes(k)
  }

  is_right and ends_at_most
}

// Whether term `index` is the textbook's chance of the count least + index.
spec fn is_term(index: Int, law: Law, least: Int, chances: Series) -> Bool {
  chances.term_top(index) * law.outcomes(least + index)
    == law.ways(least + index) * chances.term_bottom(index)
}

pub type Event =
  | exactly(Integer)
  | at_most(Integer)
  | more_than(Integer)
  | between(low: Integer, high: Integer)  // This includes both.

// Only a guess at a failure's cause asks for a range that's backward or starts below 0.
pub spec fn Event.is_odd_range(self) -> Bool {
  self is :between(low, high) and not (0 <= low.value() <= high.value())
}

pub fn is_chance(value: Fraction) -> Bool { value.sign() >= 0 and value.complement().sign() >= 0 }

// The number of successes in `trials`.
pub fn binomial(trials: Integer, chance: Fraction) -> Distribution {
  require trials.sign() >= 0, is_chance(chance)
  spec law = Law.binomial(trials.value(), chance.top(), chance.bottom())
  claim result.law == law

  success = chance.in_lowest_terms()
  failure = success.complement()
  if success.sign() == 0 { return certain(Integer.from_int(0), proof_only(law)) }
  if failure.sign() == 0 { return certain(trials, proof_only(law)) }
  spec lowest = success
  chances = Series {
    first: deferred.power(failure, trials),
    gains: (Factor { start: trials, step: -1 }, Factor { start: success.numerator }),
    loss: Factor { start: failure.numerator },
  }

  prove every k: Count { agrees_at(k.value, law, 0, trials, chances) } by {
    trials_agree(k.value, trials, chance, lowest, chances)
  }

  Distribution { least: Integer.from_int(0), most: trials, chances, law: proof_only(law) }
}

// The number of failures before there have been this many successes.
pub fn negative_binomial(successes: Integer, chance: Fraction) -> Distribution {
  require successes.sign() > 0, is_chance(chance), chance.sign() > 0
  spec law = Law.negative_binomial(successes.value(), chance.top(), chance.bottom())
  claim result.law == law

  success = chance.in_lowest_terms()
  failure = success.complement()
  if failure.sign() == 0 { return certain(Integer.from_int(0), proof_only(law)) }
  chances = Series {
    first: deferred.power(success, successes),
    gains: (Factor { start: successes, step: 1 }, Factor { start: failure.numerator }),
    loss: Factor { start: failure.denominator },
  }

  prove every k: Count { agrees_at(k.value, law, 0, none, chances) } by {
    waiting_agrees(k.value, successes.value(), chance, success, chances)
  }

  Distribution { least: Integer.from_int(0), most: none, chances, law: proof_only(law) }
}

// The number of marked items among `draws` that are drawn without replacement.
pub fn hypergeometric(draws: Integer, marked: Integer, population: Integer) -> Distribution {
  require draws.sign() >= 0, draws.compare(population) <= 0
  require marked.sign() >= 0, marked.compare(population) <= 0
  spec law = Law.hypergeometric(draws.value(), marked.value(), population.value())
  claim result.law == law

  // If some marked items have to be drawn, then each further one that's drawn leaves one more
  // unmarked item behind. So count those, which start from 0.
  forced = draws.add(marked).sub(population)
  (least, a, b) = if forced.sign() > 0 {
    (forced, population.sub(draws), population.sub(marked))
  } else {
    (Integer.from_int(0), draws, marked)
  }

  // The two numbers play the same part, and the products are shorter with the smaller as the draws.
  (fewer, more) = if a.compare(b) <= 0 { (a, b) } else { (b, a) }
  others = population.sub(more)
  chances = Series {
    first: deferred.permutations(others, population, fewer),
    gains: (Factor { start: fewer, step: -1 }, Factor { start: more, step: -1 }),
    loss: Factor { start: others.sub(fewer).add_int(1), step: 1 },
  }

  most = least.add(fewer)
  prove every k: Count { agrees_at(k.value, law, least.value(), most, chances) } by {
    draws_agree(k.value, draws.value(), marked.value(), population.value(), most, chances)
  }

  Distribution { least, most, chances, law: proof_only(law) }
}

fn certain(count: Integer, law: ProofOnly<Law>) -> Distribution {
  proved require is_certain(count.value(), law)
  claim result.law == law

  nothing = Factor { start: Integer.from_int(0) }
  chances = Series {
    first: deferred.known(Fraction.from_int(1)),
    gains: (nothing, nothing),
    loss: Factor { start: Integer.from_int(1) },
  }

  prove every k: Count { agrees_at(k.value, law, count.value(), count, chances) } by {
    certainty_agrees(k.value, count, law, chances)
  }

  Distribution { least: count, most: count, chances, law }
}

// Works out the first term now, which each question would otherwise do again.
pub fn Distribution.prepared(self, budget: Budget) -> Distribution {
  claim if succeeds { result.law == @law }

  chances = Series { ..@chances, first: deferred.known(@chances.first.value(budget)) }
  prove every k: Count { agrees_at(k.value, @law, @least.value(), @most, chances) } by {
    series.steps_ignore_first(@chances, chances, k.value - @least.value())
  }

  Distribution { ..self, chances }
}

// Whether `chance` is the textbook's chance of the event.
pub spec fn is_chance_of(chance: Fraction, event: Event, law: Law) -> Bool {
  match event {
    :exactly(count) => law.is_mass(chance, count.value())
    :at_most(count) => law.is_cumulative(chance, count.value())
    :more_than(count) => law.is_right_tail(chance, count.value())
    :between(low, high) => law.is_range(chance, low.value(), high.value())
  }
}

spec fn has_chance_0_or_1(event: Event, law: Law) -> Bool {
  (ways, k) = match event {
    :exactly(count) => (law.ways(count.value()), count.value())
    :at_most(count) | :more_than(count) => (law.ways_up_to(count.value()), count.value())
    :between(low, high) => (law.ways_between(low.value(), high.value()), high.value())
  }

  ways == 0 or ways == law.outcomes(k)
}

pub fn Distribution.chance(self, event: Event, budget: Budget) -> Fraction {
  claim if succeeds and not event.is_odd_range() { is_chance_of(result, event, @law) }
  claim if @is_evident(event) and not event.is_odd_range() { succeeds }

  match event {
    :exactly(count) => @mass(count, budget)
    :at_most(count) => @cumulative(count, budget)
    :more_than(count) => @cumulative(count, budget).complement()
    :between(low, high) => {
      (through, before) = (@cumulative(high, budget), @cumulative(low.sub_int(1), budget))
      range = through.sub(before)
      proof if not event.is_odd_range() {
        range_is_difference(@law, low.value(), high.value(), range, through, before)
      }

      range
    }
  }
}

pub fn Distribution.is_possible(self, count: Integer) -> Bool {
  count.compare(@least) >= 0 and not (@most is some(most) and count.compare(most) > 0)
}

// Whether the event takes in every count that can happen, or none of them.
pub fn Distribution.is_evident(self, event: Event) -> Bool {
  claim if has_chance_0_or_1(event, @law) and not event.is_odd_range() { result }

  match event {
    :exactly(count) => @spans_all_or_none(count, count)
    :at_most(count) | :more_than(count) => @spans_all_or_none(Integer.from_int(0), count)
    :between(low, high) => @spans_all_or_none(low, high)
  }
}

fn Distribution.spans_all_or_none(self, low: Integer, high: Integer) -> Bool {
  claim result
    or not (0 <= low.value() <= high.value())
    or 0 < @law.ways_between(low.value(), high.value()) < @law.outcomes(high.value())

  proof some_but_not_all(self, low.value(), high.value())
  if high.compare(@least) < 0 { return true }
  most = @most else return false
  low.compare(most) > 0 or (low.compare(@least) <= 0 and high.compare(most) >= 0)
}

fn Distribution.mass(self, count: Integer, budget: Budget) -> Fraction {
  claim if succeeds { @law.is_mass(result, count.value()) }

  proof facts_at(self, count.value())
  if not @is_possible(count) { return Fraction.from_int(0) }
  proof facts_at(self, count.value() - 1)
  if @most is some(most) and most.compare(@least) == 0 { return Fraction.from_int(1) }
  @chances.term(count.sub(@least), budget)
}

pub fn Distribution.cumulative(self, count: Integer, budget: Budget) -> Fraction {
  claim if succeeds { @law.is_cumulative(result, count.value()) }

  proof facts_at(self, count.value())
  if count.compare(@least) < 0 { return Fraction.from_int(0) }
  if @most is some(most) and count.compare(most) >= 0 { return Fraction.from_int(1) }
  @chances.total(count.sub(@least).add_int(1), budget)
}

// Returns the smallest count whose cumulative chance reaches `target`. There's none if the target
// is 1 and the counts have no end.
pub fn Distribution.inverse(self, target: Fraction, budget: Budget) -> Integer? {
  require is_chance(target)
  claim if succeeds {
    (result is none) == (@most is none and target.top() == target.bottom())
  }

  claim if succeeds and result is some(count) { @law.is_inverse(count.value(), target) }
  claim if succeeds and result is none { @law.is_out_of_reach(target) }
  claim if target.top() == 0 or target.top() == target.bottom() { succeeds }

  if target.sign() == 0 {
    proof textbook.cumulative_never_falls(@law, -1, 0, target)
    return Integer.from_int(0)
  }

  if target.complement().sign() == 0 {
    proof if @most is some(most) { most_is_inverse_of_1(self, most.value(), target) }
    return @most
  }

  terms = @chances.terms_to_reach(target, budget)
  proof fewest_terms_give_inverse(self, terms, target)
  @least.add_int(terms - 1)
}

// The two functions agree: a count's cumulative chance reaches a target just if that count is the
// target's inverse, or above it.
pub proof fn inverse_matches_cumulative(
  counts: Distribution,
  count: Integer,
  target: Fraction,
  budget: Budget,
) {
  require count.value() >= 0, is_chance(target)
  claim if counts.inverse(target, budget) returns inverse
      and counts.chance(:at_most(count), budget) returns cumulative {
    (cumulative.compare(target) >= 0) == (inverse is some(least) and count.value() >= least.value())
  }

  if counts.inverse(target, budget) returns inverse
      and counts.chance(:at_most(count), budget) returns cumulative {
    k = Count { value: count.value() }
    textbook.chances_are_not_negative(counts.law, k.value)
    same_side(cumulative.top(), cumulative.bottom(), counts.law, k.value, target)
    if inverse is some(least) and k.value >= least.value() {
      textbook.cumulative_never_falls(counts.law, least.value(), k.value, target)
    }
  }
}
