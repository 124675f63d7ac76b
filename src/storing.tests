import ./helpers { parsed }

fn from_doubles(call: Str) -> Text {
  answer_from_doubles(parsed(call), Budget {})?.rounded(6) else "unchanged"
}

test from_doubles {
  "BINOM.INV(2,0.5,0.25)"                   => "unchanged"
  "BINOM.INV(2,0.5,0.25000000000000000001)" => "0"
  "BINOM.DIST(0,1,0.999999999999999,FALSE)" => "9.99201E-16"
  "COMBIN(1E400,1)"                         => "#NUM!"
}
