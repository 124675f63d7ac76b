fn understood(text: Str) -> Text {
  formula = parse(text, Budget {}) catch e { return "{e}" }
  "{formula.function.title} {formula.arguments.map(argument => "{argument}").join(" ")}"
}

test understood {
  "COMBIN(10,3)"                      => "COMBIN 10 3"
  " =binom.dist (3, 1e1, 0.1, true) " => "BINOM.DIST 3 10 1/10 1"
  "BINOM.DIST(3;10;1 / 6;FALSE)"      => "BINOM.DIST 3 10 1/6 0"
  "MULTINOMIAL(1,2,3,4,5,6)"          => "MULTINOMIAL 1 2 3 4 5 6"
  ""                                  => "expected a formula such as COMBIN(10,3)"
  "FACT(3)+1"                         => "expected a formula such as COMBIN(10,3)"
  "POISSON(1,2,TRUE)"                 => "there's no function named 'POISSON'"
  "FACT(1,2)"                         => "FACT takes 1 argument"
  "MULTINOMIAL()"                     => "MULTINOMIAL takes 1 or more arguments"
  "BINOM.DIST.RANGE(1,2)"             => "BINOM.DIST.RANGE takes 3 or 4 arguments"
  "COMBIN(A1,2)"                      => "the argument 'A1' isn't a number, TRUE or FALSE"
  "COMBIN(1/0,2)"                     => "the argument '1/0' isn't a number, TRUE or FALSE"
  "BINOM.DIST.RANGE(9;0,5;3)"         => "the argument '0,5' isn't a number, TRUE or FALSE"
}
