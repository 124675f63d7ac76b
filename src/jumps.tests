import ./helpers { inverse_of, ratio }

fn around(top: Int, bottom: Int) -> Text {
  targets = targets_around(ratio(top, bottom))
  "{targets.below} {targets.on?.text() else "-"} {targets.above}"
}

test around {
  1, 3 => "0.333333333333333 - 0.333333333333334"
  1, 4 => "0.249999999999999 0.25 0.250000000000001"
}

test "as they're printed, the cases around a jump have answers that are one apart" (seed: Int) {
  set_time_limit(120s)
  (function, family) = each(
    (Function.binom_inv, Family.binomial),
    (Function.negbinom_inv, Family.negative_binomial),
    (Function.hypgeom_inv, Family.hypergeometric),
  )
  var rng = random.new(seed)
  cases = hard_cases(function, family, 100, edit rng, Budget {})
  expect cases.count(case => case.kind == :on_jump) >= 2
  for at, case in cases {
    if case.kind is :below_jump { continue }
    expect inverse_of(case.call)
      == inverse_of(cases[at - 1].call).add_int(if case.kind is :above_jump { 1 } else { 0 })
  }
}
