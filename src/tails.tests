import ./helpers { chance_of }

test "every case asks for a tiny chance that a double can hold" (seed: Int) {
  set_time_limit(120s)
  (function, family, form) = each(
    (Function.binom_dist, Family.binomial, Form.flagged),
    (Function.binom_dist_range, Family.binomial, Form.range),
    (Function.binom_dist_rt, Family.binomial, Form.right_tail),
    (Function.negbinomdist, Family.negative_binomial, Form.one_count),
    (Function.hypgeom_dist_rt, Family.hypergeometric, Form.right_tail),
  )
  var rng = random.new(seed)
  cases = hard_cases(function, family, form, 100, edit rng, Budget {})
  expect cases.any(case => case.kind == :upper_tail)
  for case in cases {
    chance = chance_of(case.call)
    expect chance.compare(decimal(1, -300).value()) >= 0
      and chance.compare(decimal(1, -5).value()) < 0
  }
}
