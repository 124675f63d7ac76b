fn is_one_case(first: Str, second: Str) -> Bool {
  pair([call_in(first, Budget {})], [call_in(second, Budget {})]).size == 1
}

test is_one_case {
  "=binom.inv(10; 1/2; 0.30)", "BINOM.INV(10,0.5,0.3)"       => true
  "CRITBINOM(10,0.5,0.3)", "BINOM.INV(10,0.5,0.3)"           => false
  "BINOM.INV(10.5,0.5,0.3)", "BINOM.INV(10,0.5,0.3)"         => false
  "BINOM.INV(10,0.3,0.5)", "BINOM.INV(10,0.5,0.3)"           => false
  "BINOM.DIST(1,2,5E-1,1)", "BINOM.DIST(1,2,0.5,TRUE)"       => true
  "BINOM.DIST(1,2,0.5,2)", "BINOM.DIST(1,2,0.5,TRUE)"        => false
  "BINOM.DIST.RANGE(4,0.5,2)", "BINOM.DIST.RANGE(4,0.5,2,2)" => false
  "FACT(0.10000000000000000001)", "FACT(0.1)"                => false
  "FACT(-0.0)", "FACT(0/7)"                                  => true
  "FACT(1/-2)", "FACT(-0.5)"                                 => true
  "FACT(-1)", "FACT(1)"                                      => false
  "FACT(1E400)", "FACT(30E400/30)"                           => true
  "FACT(x)", "FACT(x)"                                       => false
  "FACT(1E999999999)", "FACT(1E999999999)"                   => false
}

test "an argument pairs with any multiple of its ratio" (top: i32, bottom: u32, factor: u64) {
  (below, by) = (Int(bottom) + 1, i128(factor) + 1)
  expect is_one_case("FACT({top}/{below})", "FACT({by * top}E30/{by * below}E30)")
}

// The last can't be read.
type Choice = Int where 0 <= it <= 3

fn calls_for(choices: [Choice]) -> List<Call?> {
  choices.map(choice => call_in(["FACT(1)", "FACT(2)", "FACTDOUBLE(1)", "?"][choice], Budget {}))
}

test "each new row takes the first old row that's left" (olds: List<Choice>, news: List<Choice>) {
  var left = List.filled_by(olds.size, at => at), expected = List<Pair>()
  for new_at, choice in news {
    found = left.find_where(at => olds[at] == choice and choice != 3)
    expected.push(Pair { old_at: if found is some(at) { left.remove(at) } else { none }, new_at })
  }

  for old_at in left { expected.push(Pair { old_at, new_at: none }) }
  expect pair(calls_for(olds), calls_for(news)) == expected
}
