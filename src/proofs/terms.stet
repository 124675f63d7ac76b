// Why each distribution's series has the textbook's chances as its terms: the first term is right,
// and each one is the same multiple of the one before as in the textbook.
part of distribution

spec fn is_step(index: Int, law: Law, least: Int, chances: Series) -> Bool {
  law.ways(least + index + 1) * chances.loss_at(index)
    == law.ways(least + index) * law.growth() * chances.gain_at(index)
}

proof fn terms_follow(index: Int, law: Law, least: Int, chances: Series) {
  require law.is_valid(), least >= 0, index >= 0, is_term(0, law, least, chances)
  require every i in 0..index { is_step(i, law, least, chances) }
  decreases index
  claim is_term(index, law, least, chances)

  if index > 0 {
    terms_follow(index - 1, law, least, chances)
    textbook.chances_are_not_negative(law, least + index)
    prove is_step(index - 1, law, least, chances)
    prove chances.term_top(index) == chances.term_top(index - 1) * chances.gain_at(index - 1)
    prove chances.term_bottom(index) == chances.term_bottom(index - 1) * chances.loss_at(index - 1)
  }
}

// `success` is `chance` in lowest terms.
proof fn trials_agree(
  k: Int,
  trials: Integer,
  chance: Fraction,
  success: Fraction,
  chances: Series,
) {
  spec (n, failure) = (trials.value(), success.bottom() - success.top())
  spec law = Law.binomial(n, chance.top(), chance.bottom())

  require n >= 0, 0 < success.top() < success.bottom()
  require success.is_ratio(chance.top(), chance.bottom())
  require chances.first.top() == power(failure, n)
  require chances.first.bottom() == power(success.bottom(), n)
  require chances.gains.0.is_line(n, -1), chances.gains.1.is_line(success.top(), 0)
  require chances.loss.is_line(failure, 0)

  claim agrees_at(k, law, 0, trials, chances)

  (top, rest) = (chance.top(), chance.bottom() - chance.top())
  prove 0 < top and 0 < rest
  if k >= n { textbook.trials_add_up_to_1(n, top, chance.bottom(), k) }
  if k >= 0 {
    equal_ratios_have_equal_powers(failure, success.bottom(), rest, chance.bottom(), n)
    prove every i in 0..k { is_step(i, law, 0, chances) } by {
      next_trial(n, top, chance.bottom(), i)
      prove chances.loss_at(i) == (i + 1) * failure
      cancel(rest, law.ways(i + 1) * (i + 1) * failure, law.ways(i) * max(n - i, 0) * success.top())
    }

    terms_follow(k, law, 0, chances)
  }
}

proof fn next_trial(n: Int, top: Int, bottom: Int, k: Int) {
  require n >= 0, k >= 0

  spec law = Law.binomial(n, top, bottom)
  claim law.ways(k + 1) * (k + 1) * (bottom - top) == law.ways(k) * max(n - k, 0) * top

  choose_one_more(n, k)
  textbook.pascal_sign(n, k + 1)
  prove power(top, k + 1) == top * power(top, k)
  if k < n {
    prove power(bottom - top, n - k) == (bottom - top) * power(bottom - top, n - (k + 1))
  }
}

proof fn waiting_agrees(
  k: Int,
  successes: Int,
  chance: Fraction,
  success: Fraction,
  chances: Series,
) {
  spec law = Law.negative_binomial(successes, chance.top(), chance.bottom())
  spec failure = success.bottom() - success.top()

  require successes > 0, 0 < success.top() < success.bottom()
  require success.is_ratio(chance.top(), chance.bottom())
  require chances.first.top() == power(success.top(), successes)
  require chances.first.bottom() == power(success.bottom(), successes)
  require chances.gains.0.is_line(successes, 1), chances.gains.1.is_line(failure, 0)
  require chances.loss.is_line(success.bottom(), 0)

  claim agrees_at(k, law, 0, none, chances)

  (top, bottom) = (chance.top(), chance.bottom())
  if k >= 0 {
    textbook.waiting_may_go_on(successes, top, bottom, k)
    equal_ratios_have_equal_powers(success.top(), success.bottom(), top, bottom, successes)
    prove every i in 0..k { is_step(i, law, 0, chances) } by {
      next_failure(successes, top, bottom, i)
      prove chances.gains.0.value(i) == successes + i and chances.gains.1.value(i) == failure
      prove chances.loss_at(i) == (i + 1) * success.bottom()
    }

    terms_follow(k, law, 0, chances)
  }
}

proof fn next_failure(successes: Int, top: Int, bottom: Int, k: Int) {
  require successes > 0, k >= 0

  spec law = Law.negative_binomial(successes, top, bottom)
  claim law.ways(k + 1) * (k + 1) == law.ways(k) * (successes + k) * (bottom - top)

  n = k + successes - 1
  choose_one_more(n, k)
  prove pascal(n + 1, k + 1) * (k + 1) == pascal(n, k) * (n + 1)
}

proof fn draws_agree(
  k: Int,
  draws: Int,
  marked: Int,
  population: Int,
  most: Integer,
  chances: Series,
) {
  spec law = Law.hypergeometric(draws, marked, population)
  spec least = max(draws + marked - population, 0)
  spec (fewer, more) = (min(draws, marked) - least, max(draws, marked) - least)

  require law.is_valid(), most.value() == min(draws, marked)
  require chances.first.top() == descending(population - more, 1, fewer)
  require chances.first.bottom() == descending(population, 1, fewer)
  require chances.gains.0.is_line(fewer, -1), chances.gains.1.is_line(more, -1)
  require chances.loss.is_line(population - more - fewer + 1, 1)

  claim agrees_at(k, law, least, most, chances)

  if k >= most.value() { textbook.draws_add_up_to_1(draws, marked, population, k) }
  if k >= least {
    fewest_marked(draws, marked, population)
    prove every i in 0..k - least { is_step(i, law, least, chances) } by {
      next_marked(draws, marked, population, least + i)

      prove chances.loss_at(i)
          == (least + i + 1) * (population - marked - draws + least + i + 1) by {
        prove chances.loss.value(i) == population - more - fewer + 1 + i
      }
    }

    terms_follow(k - least, law, least, chances)
  }
}

proof fn fewest_marked(draws: Int, marked: Int, population: Int) {
  spec law = Law.hypergeometric(draws, marked, population)
  spec least = max(draws + marked - population, 0)
  spec (fewer, more) = (min(draws, marked) - least, max(draws, marked) - least)

  require law.is_valid()

  claim law.ways(least) * descending(population, 1, fewer)
    == pascal(population, draws) * descending(population - more, 1, fewer)

  if least == 0 {
    none_marked(draws, marked, population)
  } else {
    none_marked(population - draws, population - marked, population)
    counting.pascal_is_symmetric(population, draws)
    counting.pascal_ends(population - marked, population - marked)
  }
}

// The chance that no marked item is drawn is a product over the draws, or over the marked items.
proof fn none_marked(draws: Int, marked: Int, population: Int) {
  require draws >= 0, 0 <= marked <= population

  spec (ways, hands) = (pascal(population - marked, draws), pascal(population, draws))
  claim ways * descending(population, 1, draws) == hands * descending(population - marked, 1, draws)
  claim ways * descending(population, 1, marked)
    == hands * descending(population - draws, 1, marked)

  counting.pascal_by_products(population, draws)
  counting.descending_splits(population, 1, draws, marked)
  counting.descending_splits(population, 1, marked, draws)
  counting.products_are_positive(draws, draws)
}

proof fn next_marked(draws: Int, marked: Int, population: Int, k: Int) {
  spec law = Law.hypergeometric(draws, marked, population)

  require law.is_valid(), k >= 0

  claim law.ways(k + 1) * ((k + 1) * (population - marked - draws + k + 1))
    == law.ways(k) * (max(marked - k, 0) * max(draws - k, 0))

  textbook.pascal_sign(marked, k + 1)

  // One more marked item is chosen, and one fewer of the others.
  if k < marked and k < draws {
    choose_one_more(marked, k)
    choose_one_more(population - marked, draws - k - 1)
  }
}

// Whether every trial fails or every trial succeeds, which makes the count `count`.
spec fn is_certain(count: Int, law: Law) -> Bool {
  law.is_valid() and match law {
    :binomial(trials, top, bottom) =>
      (top == 0 and count == 0) or (top == bottom and count == trials)
    :negative_binomial(_, top, bottom) => top == bottom and count == 0
    :hypergeometric(_, _, _) => false
  }
}

proof fn certainty_agrees(k: Int, count: Integer, law: Law, chances: Series) {
  require is_certain(count.value(), law), chances.first.top() == chances.first.bottom()
  require chances.gains.0.is_line(0, 0)
  claim agrees_at(k, law, count.value(), count, chances)

  least = count.value()
  certain_ways(k, least, law)
  certain_totals(k, least, law)
  if k >= least { terms_follow(k - least, law, least, chances) }
}

proof fn certain_ways(k: Int, count: Int, law: Law) {
  require is_certain(count, law)
  claim law.ways(k) == if k == count { law.outcomes(k) } else { 0 }

  if law is :binomial(trials, _, _) { counting.pascal_ends(trials, trials) }
}

proof fn certain_totals(k: Int, count: Int, law: Law) {
  require is_certain(count, law)
  decreases k + 1
  claim law.ways_up_to(k) == if k >= count { law.outcomes(k) } else { 0 }

  if k >= 0 {
    certain_totals(k - 1, count, law)
    certain_ways(k, count, law)
  }
}

proof fn choose_one_more(n: Int, k: Int) {
  require n >= 0, k >= 0
  claim pascal(n, k + 1) * (k + 1) == pascal(n, k) * (n - k)
}

// If a / b is c / d, so are their powers.
proof fn equal_ratios_have_equal_powers(a: Int, b: Int, c: Int, d: Int, n: Int) {
  require a * d == c * b
  claim power(a, n) * power(d, n) == power(c, n) * power(b, n)

  if n > 0 { equal_ratios_have_equal_powers(a, b, c, d, n - 1) }
}

proof fn cancel(factor: Int, a: Int, b: Int) {
  require factor > 0, a * factor == b * factor
  claim a == b
}
