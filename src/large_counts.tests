import ./helpers { ways_of }

test "the factorials at a double's limits" {
  var rng = random.new(1)
  expect hard_cases(:fact, :n_only, edit rng, Budget {}).map(case => case.call).join(" ")
    == "FACT(18) FACT(19) FACT(170)"
}

fn bits(case: HardCase) -> Int { ways_of(case.call).sub_int(1).magnitude.bit_length() }

test "the cases are on either side of 2^53, and just short of overflow" (seed: Int) {
  set_time_limit(120s)
  (function, pattern) = each(
    (Function.permut, Pattern.k_of_n_more),
    (Function.permutationa, Pattern.k_of_n_kinds),
    (Function.multinomial, Pattern.three_groups),
  )
  var rng = random.new(seed)
  cases = hard_cases(function, pattern, edit rng, Budget {})
  expect bits(cases[0]) <= 53 < bits(cases[1])
  expect 1000 < bits(cases[2]) <= 1024
}
