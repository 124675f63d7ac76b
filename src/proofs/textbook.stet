// The inductions behind textbook.stet's lemmas.
part of textbook

pub proof fn pascal_sign(n: Int, k: Int) {
  decreases max(n, 0)
  claim if k == 0 or 0 <= k <= n { pascal(n, k) > 0 } else { pascal(n, k) == 0 }

  if n > 0 {
    pascal_sign(n - 1, k - 1)
    pascal_sign(n - 1, k)
  }
}

pub proof fn only_0_is_possible(law: Law, k: Int) {
  require k >= 0
  require law is :binomial(0, _, _) | :negative_binomial(0, _, _) | :hypergeometric(_, 0, _)
  decreases k
  claim law.ways_up_to(k) == law.ways(0) * power(law.growth(), k)
  claim law.growth() != 1 or law.ways_up_to(k) == law.ways(0)

  if k > 0 {
    pascal_sign(k - 1, k)
    only_0_is_possible(law, k - 1)
  }
}

// The first trial either fails or succeeds.
pub proof fn by_first_trial(trials: Int, top: Int, bottom: Int, k: Int) {
  require trials > 0
  decreases k + 1

  spec (law, rest) = (Law.binomial(trials, top, bottom), Law.binomial(trials - 1, top, bottom))
  claim law.ways_up_to(k) == (bottom - top) * rest.ways_up_to(k) + top * rest.ways_up_to(k - 1)

  if k >= 0 {
    by_first_trial(trials, top, bottom, k - 1)
    pascal_sign(trials - 1, k - 1)
    prove law.ways(k) == (bottom - top) * rest.ways(k) + top * rest.ways(k - 1)
  }
}

// The first marked item is either left or drawn.
proof fn by_first_marked(draws: Int, marked: Int, population: Int, k: Int) {
  require marked > 0
  decreases k + 1

  spec law = Law.hypergeometric(draws, marked, population)
  spec left = Law.hypergeometric(draws, marked - 1, population - 1)
  spec drawn = Law.hypergeometric(draws - 1, marked - 1, population - 1)
  claim law.ways_up_to(k) == left.ways_up_to(k) + drawn.ways_up_to(k - 1)

  if k >= 0 { by_first_marked(draws, marked, population, k - 1) }
}

// The first trial is either one of the failures or one of the successes.
pub proof fn by_first_wait(successes: Int, top: Int, bottom: Int, k: Int) {
  require successes > 0
  decreases k + 1

  spec law = Law.negative_binomial(successes, top, bottom)
  spec rest = Law.negative_binomial(successes - 1, top, bottom)
  claim law.ways_up_to(k) == (bottom - top) * law.ways_up_to(k - 1) + top * rest.ways_up_to(k)

  if k >= 0 {
    by_first_wait(successes, top, bottom, k - 1)
    prove pascal(k + successes - 1, k)
      == pascal(k + successes - 2, k) + pascal(k + successes - 2, k - 1)
    prove law.ways(k) == (bottom - top) * law.ways(k - 1) + top * rest.ways(k) by { cases k == 0 }
  }
}
