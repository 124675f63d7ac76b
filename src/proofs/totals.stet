// Why sums of a series' terms are the textbook's cumulative chances, ranges and inverses.
part of distribution

// What a Distribution's claim says about the count k, and what follows from it.
proof fn facts_at(counts: Distribution, k: Int) {
  spec (law, least, chances) = (counts.law, counts.least.value(), counts.chances)
  claim agrees_at(k, law, least, counts.most, chances) and law.outcomes(k) > 0
  claim if k < least { law.ways_up_to(k) == 0 } else { is_total(k - least, law, least, chances) }
  claim if counts.most is some(most) and k > most.value() { law.ways(k) == 0 }

  textbook.chances_are_not_negative(law, k)
  if k < least { nothing_below_least(counts, k) } else { totals_follow(counts, k - least) }
}

proof fn nothing_below_least(counts: Distribution, k: Int) {
  require k < counts.least.value()
  decreases k + 1
  claim counts.law.ways_up_to(k) == 0

  if k >= 0 { nothing_below_least(counts, k - 1) }
}

// Whether the terms up to and including `index` add up to the cumulative chance of least + index.
spec fn is_total(index: Int, law: Law, least: Int, chances: Series) -> Bool {
  chances.total_top(index + 1) * law.outcomes(least + index)
    == law.ways_up_to(least + index) * chances.total_bottom(index + 1)
}

proof fn totals_follow(counts: Distribution, index: Int) {
  require index >= 0
  decreases index
  claim is_total(index, counts.law, counts.least.value(), counts.chances)

  (law, k, chances) = (counts.law, counts.least.value() + index, counts.chances)
  (top, bottom) = (chances.total_top(index), chances.total_bottom(index))
  if index == 0 { nothing_below_least(counts, k - 1) } else { totals_follow(counts, index - 1) }
  prove top * law.outcomes(k) == law.ways_up_to(k - 1) * law.growth() * bottom

  prove chances.term_top(index) * law.outcomes(k) == law.ways(k) * bottom
  prove (top + chances.term_top(index)) * law.outcomes(k) == law.ways_up_to(k) * bottom
  prove chances.total_top(index + 1) == (top + chances.term_top(index)) * chances.loss_at(index)
}

proof fn range_is_difference(
  law: Law,
  low: Int,
  high: Int,
  range: Fraction,
  through: Fraction,
  before: Fraction,
) {
  require law.is_valid(), 0 <= low <= high
  require law.is_cumulative(through, high), law.is_cumulative(before, low - 1)
  require range.top() == through.top() * before.bottom() - before.top() * through.bottom()
  require range.bottom() == through.bottom() * before.bottom()
  claim law.is_range(range, low, high)

  textbook.chances_are_not_negative(law, low - 1)
  totals_split(law, low, high)
  cancel(
    law.outcomes(low - 1),
    range.top() * law.outcomes(high),
    law.ways_between(low, high) * range.bottom(),
  )
}

proof fn totals_split(law: Law, low: Int, high: Int) {
  require law.is_valid(), 0 <= low <= high + 1
  decreases high - low + 1
  claim (law.ways_up_to(high) - law.ways_between(low, high)) * law.outcomes(low - 1)
    == law.ways_up_to(low - 1) * law.outcomes(high)

  if high >= low {
    totals_split(law, low, high - 1)
    textbook.chances_are_not_negative(law, high)
  }
}

// While a higher count can happen, the cumulative chance is below 1.
proof fn short_of_1(counts: Distribution, k: Int) {
  require k >= 0, not (counts.most is some(most) and k >= most.value())
  claim counts.law.ways_up_to(k) < counts.law.outcomes(k)

  if counts.most is some(most) {
    last = Count { value: most.value() }
    facts_at(counts, last.value)
    textbook.range_has_chance(counts.law, k + 1, last.value, last.value)
    totals_split(counts.law, k + 1, last.value)
  }
}

proof fn most_is_inverse_of_1(counts: Distribution, most: Int, target: Fraction) {
  require counts.most is some(last) and last.value() == most, target.top() == target.bottom()
  claim counts.law.is_inverse(most, target)

  prove every k in 0..most { not counts.law.reaches(k, target) } by { short_of_1(counts, k) }
}

// A range that has some of the counts that can happen, but not all, has a chance between 0 and 1.
proof fn some_but_not_all(counts: Distribution, low: Int, high: Int) {
  spec (law, least) = (counts.law, counts.least.value())
  spec has_some =
    0 <= low <= high and least <= high and is_from_to(max(low, least), least, counts.most)
  spec has_all = low <= least and counts.most is some(most) and most.value() <= high
  claim if has_some and not has_all { 0 < law.ways_between(low, high) < law.outcomes(high) }

  if has_some and not has_all {
    inside = Count { value: max(low, least) }
    textbook.range_has_chance(law, low, inside.value, high)
    textbook.range_has_chance(law, 0, least, low - 1)
    totals_split(law, low, high)
    if not (counts.most is some(most) and high >= most.value()) { short_of_1(counts, high) }
  }
}

proof fn fewest_terms_give_inverse(counts: Distribution, terms: Int, target: Fraction) {
  require target.top() > 0, terms >= 1, counts.chances.shortfall(terms, target) <= 0
  require every fewer in 0..terms { counts.chances.shortfall(fewer, target) > 0 }
  claim counts.law.is_inverse(counts.least.value() + terms - 1, target)

  last = counts.least.value() + terms - 1
  reaching_is_no_shortfall(counts, last, target)

  // A smaller count is either below the least, or has too few terms.
  prove every k in 0..last { not counts.law.reaches(k, target) }
}

proof fn reaching_is_no_shortfall(counts: Distribution, k: Int, target: Fraction) {
  spec terms = k - counts.least.value() + 1

  require target.top() > 0

  claim counts.law.reaches(k, target)
    == (terms > 0 and counts.chances.shortfall(terms, target) <= 0)

  facts_at(counts, k)
}

// Any fraction that equals the cumulative chance of k is on the same side of a target as that is.
proof fn same_side(top: Int, bottom: Int, law: Law, k: Int, target: Fraction) {
  require bottom > 0, law.outcomes(k) > 0, top * law.outcomes(k) == law.ways_up_to(k) * bottom
  claim law.reaches(k, target) == (top * target.bottom() >= target.top() * bottom)
}
