import ./helpers { parsed, ratio }

test "the nearest double is given exactly" {
  expect nearest(ratio(1, 10))?.text() == "3602879701896397/36028797018963968"
  expect nearest(ratio(-9007199254740993, 1))?.text() == "-9007199254740992"
  expect nearest(ratio(1, 1).shifted(-400))?.text() == "0"
}

test "the ends of the range" {
  expect not overflows(ratio(179, 100).shifted(308)) and overflows(ratio(180, 100).shifted(308))
  expect not underflows(ratio(223, 100).shifted(-308)) and underflows(ratio(222, 100).shifted(-308))
  expect not underflows(ratio(0, 1))
}

fn from_doubles(call: Str) -> Text {
  answer_from_doubles(parsed(call), Budget {})?.rounded(6) else "unchanged"
}

test from_doubles {
  "BINOM.INV(2,0.5,0.25)"                   => "unchanged"
  "BINOM.INV(2,0.5,0.25000000000000000001)" => "0"
  "BINOM.DIST(0,1,0.999999999999999,FALSE)" => "9.99201E-16"
  "COMBIN(1E400,1)"                         => "#NUM!"
}
