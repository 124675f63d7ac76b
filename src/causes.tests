import ./checking { Criteria }
import ./helpers { answer_to, cause_of, chance_of, integer, ratio }

test cause_of {
  "BINOM.DIST(3,10,0.5,TRUE)", "0.828125"               => "wrong_tail"
  "BINOM.DIST(0,2000,0.5,TRUE)", "1"                    => "wrong_tail"
  "BINOM.DIST(3,10,0.5,TRUE)", "0.1171875"              => "cumulative_flag"
  "BINOM.DIST(3,10,0.5,TRUE)", "0.0546875"              => "boundary"
  "BINOM.DIST(0,10,0.5,TRUE)", "0"                      => "boundary"
  "BINOM.DIST.RANGE(10,0.5,2,4)", "0.322265625"         => "boundary"
  "BINOM.DIST(3,10,0.5,TRUE)", "0.3"                    => "unexplained"
  "BINOM.DIST(3,10,0.5,TRUE)", "0.17187500003"          => "lost_precision"
  "BINOM.DIST(3,10,0.5,TRUE)", "0.172"                  => "short_output"
  "BINOM.DIST(1,10,0,FALSE)", "1E-20"                   => "unexplained"
  "BINOM.DIST(11,10,0.5,TRUE)", "1"                     => "accepted_invalid"
  "BINOM.DIST(600,1200,0.5,FALSE)", "#NUM!"             => "needless_error"
  "BINOM.DIST(100,1200,0.5,FALSE)", "0"                 => "early_underflow"
  "BINOM.DIST(0,2000,0.5,TRUE)", "0"                    => "beyond_doubles"
  "BINOM.DIST.RT(90,100,0.3)", "0"                      => "cancellation"
  "BINOM.DIST.RT(9,10,0.1)", "1.000000082740371E-10"    => "cancellation"
  "BINOM.DIST(0,1,0.999999999999999,FALSE)", "9.99200722162641E-16" => "input_rounding"
  "NEGBINOM.INV(1,0.5,0.99999999999999999999)", "#NUM!" => "input_rounding"

  // These fit both 1 minus the answer and the cumulative chance.
  "BINOM.DIST(52,100,0.3,FALSE)", "0.999998648851139"   => "cumulative_flag"
  "BINOM.DIST(64,100,0.3,FALSE)", "0.999999999999449"   => "cumulative_flag"
  "BINOM.DIST(65,100,0.3,FALSE)", "0.999999999999876"   => "wrong_tail"
  "BINOM.DIST(52,100,0.3,FALSE)", "0.999997789667342"   => "wrong_tail"
  "BINOM.DIST(52,100,0.3,FALSE)", "0.9999986488"        => "wrong_tail"

  // These fit just one cause, and only roughly.
  "BINOM.DIST(3,10,0.5,TRUE)", "0.82812501"             => "wrong_tail"
  "BINOM.DIST(3,10,0.5,TRUE)", "0.11718751"             => "cumulative_flag"
  "BINOM.DIST(3,10,0.5,TRUE)", "0.05468751"             => "boundary"

  "BINOM.INV(10,0.5,0.171875)", "4"                     => "missed_tie"
  "BINOM.INV(10,0.5,0.171875000000001)", "3"            => "near_jump"
  "BINOM.INV(10,0.5,0.171874999999999)", "4"            => "near_jump"
  "BINOM.INV(100,0.5,1)", "88"                          => "near_jump"
  "BINOM.INV(10,0.5,0.17187500000000000001)", "3"       => "input_rounding"
  "BINOM.INV(10,0.5,0.1)", "2"                          => "off_by_one"
  "BINOM.INV(10,0.5,0.0001)", "-1"                      => "off_by_one"
  "BINOM.INV(3E9,0.5,1)", "3000000001"                  => "missed_tie"
  "HYPGEOM.INV(1.5E9,1.5E9,2E9,0)", "1"                 => "missed_tie"
  "HYPGEOM.INV(1.5E9,1.5E9,2E9,0)", "1E9"               => "near_jump"
  "BINOM.INV(10,0.5,0.1)", "7"                          => "unexplained"
  "BINOM.INV(10,0.5,0.1)", "3.5"                        => "unexplained"
  "HYPGEOM.INV(9999999999999990,9999999999999990,1E16,0.5)", "1E+16" => "short_output"
  "NEGBINOM.INV(1,0.5,0.1)", "1E15"                     => "unexplained"

  "FACT(171)", "#NAME?"                                 => "unknown_function"
  "BINOM.INV(1E400,1,0.5)", "#NAME?"                    => "unknown_function"

  "FACT(171)", "Infinity"                               => "beyond_doubles"
  "COMBIN(200,3)", "#NUM!"                              => "needless_error"
  "COMBIN(5,2)", "9"                                    => "off_by_one"
  "COMBIN(5,2)", "9.999999999999998"                    => "lost_precision"
  "COMBIN(50,25)", "1.26411E+14"                        => "short_output"
  "FACT(18)", "6402373705728001"                        => "off_by_one"
  "COMBIN(55,27)", "3824345300380220"                   => "pass"
  "PERMUTATIONA(3,33)", "5559060566555520"              => "rounded_count"
  "COMBIN(60,30)", "118264581564861420"                 => "rounded_count"
}

test "a cause that's too large to try doesn't cost a failure its verdict" {
  // As a double, 0.1 has a denominator of 56 bits in place of 4.
  small = Budget { digits: 1_000_000 }
  expect cause_of("BINOM.DIST(0,70000,0.1,TRUE)", "0.5", budget: small) == "unexplained"
}

// In the tails, several of these values are close to each other. Doubles hold the chances exactly.
test "an output gets the first mix-up whose value it's within the tolerance of" {
  (start, law) = each(("BINOM.DIST(", "40,0.25"), ("NEGBINOM.DIST(", "30,0.875"))
  (flag, tolerance) = (each(0, 1), each(4, 9, 12))
  for k in 1..40 {
    call = "{start}{k},{law},{flag})"
    mix_ups = [
      ("wrong_tail", chance_of(call).complement()),
      ("cumulative_flag", chance_of("{start}{k},{law},{1 - flag})")),
      ("boundary", chance_of("{start}{k - 1},{law},{flag})")),
      ("boundary", chance_of("{start}{k + 1},{law},{flag})")),
    ]

    for (_, given) in mix_ups {
      shown = numeral.round(given, 15)
      cause = cause_of(call, "{shown}", Criteria { tolerance })
      if cause == "pass" { continue }
      first =
        mix_ups.first_where(((_, value)) => grading.measure(value, shown).is_at_least(tolerance))
      expect (call, cause) == (call, first?.0 else "a mix-up")
    }
  }
}

// The targets are near 1, or around a jump, or a billionth of themselves below one.
test "an inverse is near a jump just if the last one before its output is near the target" {
  (family, law) = each(("BINOM", "45,0.25"), ("NEGBINOM", "2,0.5"), ("HYPGEOM", "60,70,100"))
  jumps = List.filled_by(45, count => chance_of("{family}.DIST({count},{law},TRUE)"))
  around = each(Fraction.from_int(1), jumps[31], jumps[36], jumps[40])
  target =
    around.mul(ratio(1_000_000_000_000, 1_000_000_000_000 + each(0, 1, 999, 1000, 1001, 5000)))
  call = "{family}.INV({law},{target})"
  :inverse(count) = answer_to(call) else return
  for output in 1..=45 {
    if integer(output).compare(count.add_int(1)) <= 0 { continue }
    cause = cause_of(call, "{output}")
    is_near = jumps[output - 1].sub(target).shifted(9).compare(target) <= 0
    expect cause == "input_rounding" or cause == if is_near { "near_jump" } else { "unexplained" }
  }
}

test "the cause of an inverse that's far too high needs no more work than a few answers do" {
  (call, cause) = each(
    ("NEGBINOM.INV(3,0.3,0.999999999999)", Cause.near_jump),
    ("NEGBINOM.INV(3,0.3,0.9999999990000001)", Cause.near_jump),
    ("NEGBINOM.INV(3,0.3,0.999999999)", Cause.unexplained),
    ("BINOM.INV(2000,0.001,0.9999999999)", Cause.near_jump),
  )
  expect cause_of(call, "2000", budget: Budget { digits: 7000 }) == cause.name
}

data Guess { significand: Int, exponent: i8 }

test "any wrong number gets a cause" (guess: Guess) {
  call = each(
    "BINOM.DIST(1,4,0,FALSE)",
    "BINOM.DIST.RANGE(4,0.1,0,0)",
    "HYPGEOM.DIST.RT(2,3,4,5)",
    "BINOM.INV(4,0.1,0)",
    "COMBIN(0,0)",
    "FACT(-1)",
  )
  expect cause_of(call, "{guess.significand}E{guess.exponent}") != "not checked"
}

type Few = Int where 1 <= it <= 12
type Tenths = Int where 0 <= it <= 10

test "an output that's one off is never called far off" (n: Few, k: Few, target: Tenths) {
  call = each(
    "COMBIN({n + k},{k})",
    "PERMUTATIONA({n - 1},{k})",
    "BINOM.INV({n},{k}/12,{target}/10)",
    "NEGBINOM.INV({n},{k}/12,{target}/11)",
    "HYPGEOM.INV({n},{k},12,{target}/10)",
  )
  :ways(whole) | :inverse(whole) = answer_to(call) else panic("the call is valid")
  cause = cause_of(call, "{whole.add_int(each(-1, 1))}")
  expect cause is "off_by_one" | "missed_tie" | "near_jump" | "input_rounding"
}
