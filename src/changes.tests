import ./budget { Budget }
import ./checking { Criteria }
import ./helpers { allowing_doubles, usual_criteria }
import ./rows { Row }

// "-" stands for no row.
fn side(call: Str, cell: Str, criteria: Criteria = usual_criteria) -> Side {
  if cell == "-" { return none }
  checking.check_keeping_exact(Row { line: 2, call, output: cell }, criteria, Budget {})
}

fn change(call: Str, old_output: Str, new_output: Str) -> Change {
  between(side(call, old_output), side(call, new_output))
}

test change {
  "FACT(5)", "120", "121"                                 => :broken
  "FACT(5)", "121", "120"                                 => :fixed
  "FACT(5)", "120", "1.2E2"                               => :still_passing
  "FACT(5)", "120", "-"                                   => :missing
  "FACT(5)", "121", "-"                                   => :missing
  "FACT(5)", "-", "120"                                   => :added_passing
  "FACT(5)", "-", "121"                                   => :added_failing
  "FACT(5)", "120", ""                                    => :not_checked
  "FACT(5)", "#####", "121"                               => :not_checked
  "FACT(5)", "#####", "-"                                 => :not_checked
  "FACT(5)", "-", "#####"                                 => :not_checked
  "FACT(1E15)", "1", "1"                                  => :not_checked

  // Just one is #NAME?.
  "FACT(5)", "#NUM!", "#NAME?"                            => :worse
  "FACT(5)", "1E300", "#NAME?"                            => :worse
  "FACT(-1)", "#NAME?", "1"                               => :better
  "FACT(5)", "#NAME?", "#name?"                           => :still_failing

  // An error, or invalid arguments, go by the correct digits.
  "FACT(5)", "132", "#NUM!"                               => :worse
  "FACT(5)", "133", "#NUM!"                               => :still_failing
  "FACT(5)", "NaN", "121"                                 => :better
  "FACT(5)", "#NUM!", "1E300"                             => :still_failing
  "FACT(-1)", "1", "1000"                                 => :still_failing
  "BINOM.INV(10,0.5,0.3)", "5", "#NUM!"                   => :still_failing
  "NEGBINOM.INV(3,0.5,1)", "5", "500"                     => :still_failing

  // An inverse goes by any difference in distance. This one's answer is 4.
  "BINOM.INV(10,0.5,0.3)", "5", "5.000000000000000000001" => :worse
  "BINOM.INV(10,0.5,0.3)", "2", "5"                       => :better
  "BINOM.INV(10,0.5,0.3)", "5", "3"                       => :still_failing

  // Anything else takes ten times the distance, on either side of the answer.
  "FACT(5)", "121", "110"                                 => :worse
  "FACT(5)", "121", "129.999"                             => :still_failing
  "FACT(5)", "130", "119"                                 => :better
  "BINOM.DIST(1,1,0,FALSE)", "1E-17", "-1E-16"            => :worse
  "BINOM.DIST(0,2000,0.5,TRUE)", "0", "9.6E-602"          => :worse
  "BINOM.DIST(0,2000,0.5,TRUE)", "0", "9.5E-602"          => :still_failing

  // The distance is from 1/3 itself, and not from the 17 digits that are printed.
  "BINOM.DIST(1,1,1/3,FALSE)", "0.33", "0.3"              => :worse
  "BINOM.DIST(1,1,1/3,FALSE)", "0.33", "0.300000000000000000000000000001" => :still_failing
}

test "where doubles are allowed, two failures are still ranked against the answer as typed" {
  // The answer is 90 as typed, and 100 for the stored arguments.
  call = "BINOM.INV(100,0.5,0.99999999999999999)"
  expect between(side(call, "93", allowing_doubles), side(call, "98", allowing_doubles)) == :worse
}
