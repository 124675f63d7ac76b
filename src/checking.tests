import ./helpers { allowing_doubles, cause_of, inverse_of, parsed }
import ./storing

fn with_doubles(call: Str, cell: Str) -> Text { cause_of(call, cell, allowing_doubles) }

test with_doubles {
  // Either answer will do, but not a number between them.
  "BINOM.DIST(0,1,0.999999999,FALSE)", "1E-9"                 => "pass"
  "BINOM.DIST(0,1,0.999999999,FALSE)", "9.99999971718069E-10" => "pass"
  "BINOM.DIST(0,1,0.999999999,FALSE)", "9.99999985E-10"       => "lost_precision"

  // Counts and flags are stored too. 2^53 + 1 and 2^53 + 3 are ties, which go down and up.
  "FACT(4.99999999999999999)", "120"                          => "pass"
  "FACT(4.99999999999999999)", "121"                          => "unexplained"
  "PERMUTATIONA(9007199254740993,2)", "81129638414606681695789005144064" => "pass"
  "PERMUTATIONA(9007199254740995,2)", "81129638414606753753383043072016" => "pass"
  "PERMUTATIONA(9007199254740995,2)", "81129638414606717724586024108036" => "rounded_count"
  "BINOM.DIST(1,2,0.5,1E-400)", "0.5"                         => "pass"
  "FACT(-1E-400)", "1"                                        => "pass"

  // Storing can make the arguments invalid, and then the product still has to know the function.
  "COMBIN(1E400,0)", "#VALUE!"                                => "pass"
  "COMBIN(1E400,0)", "#NAME?"                                 => "unknown_function"
  "COMBIN(1.7976931348623158E308,0)", "#NUM!"                 => "needless_error"
  "COMBIN(1.7976931348623159E308,0)", "#NUM!"                 => "pass"
  "BINOM.DIST(1,2,1E400/2E400,FALSE)", "#NUM!"                => "needless_error"

  // The answer itself is never stored.
  "FACT(171)", "#NUM!"                                        => "beyond_doubles"
  "BINOM.DIST(0,2000,0.3,TRUE)", "0"                          => "beyond_doubles"
  "BINOM.DIST(1,1,1E-400,FALSE)", "0"                         => "pass"
}

test "a whole number that's off by one fails, even if it's right for the stored arguments" {
  expect with_doubles("BINOM.INV(10,0.5,0.17187500000000000001)", "3") == "input_rounding"
  expect with_doubles("COMBIN(4.99999999999999999,1)", "5") == "input_rounding"
  expect with_doubles("COMBIN(9007199254740993,1)", "9007199254740992") == "input_rounding"
  expect with_doubles("COMBIN(100000000000000000001,1)", "1E+20") == "input_rounding"
  expect with_doubles("COMBIN(100000000000000000002,1)", "100000000000000000000") == "pass"
}

test "only an answer that's within the budget can pass an output" {
  small = Budget { digits: 10_000 }

  // As a double, 0.9 has a denominator of 53 bits in place of 4.
  (call, cell) = ("BINOM.DIST(0,1000,0.9,FALSE)", "9.99999999999778E-1001")
  expect cause_of(call, cell, Criteria { ..allowing_doubles, tolerance: 14 }) == "pass"
  expect cause_of(call, cell, Criteria { ..allowing_doubles, tolerance: 14 }, small)
    == "beyond_doubles"

  // The stored arguments are invalid, but there's no answer as typed.
  expect with_doubles("FACT(1E400)", "#NUM!") == "not checked"
}

// Storing moves these targets so far that the answer is several counts higher.
test "an inverse that's well above the answer as typed may still be right as stored" {
  call = each("NEGBINOM.INV(1,0.1,0.99999999999999984)", "NEGBINOM.INV(3,0.1,0.99999999999999984)")
  some(:inverse(stored)) =
    storing.answer_from_doubles(parsed(call), Budget {}) else panic("the stored call is valid")
  expect stored.compare(inverse_of(call).add_int(1)) > 0
  expect with_doubles(call, "{stored}") == "pass"
  expect cause_of(call, "{stored}") == "input_rounding"
  expect with_doubles(call, "{stored.add_int(each(1, 1000))}") == "near_jump"
}
