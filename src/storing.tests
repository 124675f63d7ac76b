import ./helpers { parsed }

fn from_doubles(call: Str) -> Text {
  answer_from_doubles(parsed(call), Budget {})?.rounded(6) else "unchanged"
}

test from_doubles {
  "BINOM.INV(2,0.5,0.25)"                   => "unchanged"
  "BINOM.INV(2,0.5,0.25000000000000000001)" => "0"
  "BINOM.DIST(0,1,0.999999999999999,FALSE)" => "9.99201E-16"
  "COMBIN(1E400,1)"                         => "#NUM!"
}

fn tried(call: Str, cell: Str) -> Text {
  budget = Budget { digits: 10_000 }
  asked = question.ask(parsed(call), budget)
  output = grading.parse_output(cell, budget) else panic("the output can be read")
  stored = answer_to_try(parsed(call), asked, asked.answer(budget), output, budget)
  if stored is :found(answer) { answer.rounded(6) } else { "{stored}" }
}

test tried {
  "BINOM.INV(3,0.8,0.488)", "3"        => "3"
  "BINOM.INV(100,0.5,0.25)", "90"      => "unchanged"
  "BINOM.INV(100,0.3,0.25)", "90"      => "below_output"
  "NEGBINOM.INV(3,0.3,0.5)", "3000000" => "below_output"
  "BINOM.DIST(0,1000,0.9,FALSE)", "0"  => "too_large"
}
