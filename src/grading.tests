import ./helpers { answer_to }

fn graded(call: Str, cell: Str, tolerance: Tolerance) -> Text {
  output = parse_output(cell, Budget {}) else return "unreadable"
  found = grade(answer_to(call), output, tolerance)
  "{if found.passes { "pass" } else { "fail" }} {found.accuracy}"
}

test graded {
  "BINOM.DIST(1,1,0.5,FALSE)", " 5E-1 ", 99            => "pass exact"
  "BINOM.DIST(1,1,0.5,FALSE)", "0.5005", 3             => "pass 3"
  "BINOM.DIST(1,1,0.5,FALSE)", "0.50050000000000000000001", 3 => "fail 2"
  "BINOM.DIST(1,1,0.5,FALSE)", "0.4995", 4             => "fail 3"
  "BINOM.DIST(1,1,0.5,FALSE)", "-0.5", 1               => "fail 0"
  "BINOM.DIST(1,1,0.5,FALSE)", "#NUM!", 1              => "fail 0"
  "BINOM.DIST(1,1,0.5,TRUE)", "0.9999999999999999", 12 => "pass 16"
  "BINOM.DIST(1,1,0.5,TRUE)", "2", 1                   => "fail 0"
  "BINOM.DIST(1,1,0,FALSE)", "1E-300", 1               => "fail 0"
  "BINOM.DIST(0,2000,0.5,TRUE)", "0", 1                => "fail 0"
  "BINOM.DIST(0,2000,0.5,TRUE)", "8.7098E-603", 5      => "pass 5"

  "BINOM.INV(1001,0.5,0.5)", "500.0", 1                => "pass exact"
  "BINOM.INV(1001,0.5,0.5)", "501", 1                  => "fail 2"
  "BINOM.INV(1E17,1,0.5)", "1E+17", 12                 => "pass exact"
  "BINOM.INV(1E17,1,0.5)", "1.0000000000001E+17", 12   => "fail 13"
  "HYPGEOM.INV(99999999999999990,99999999999999990,1E17,0.5)", "1E+17", 12 => "fail 15"
  "COMBIN(50,25)", "126410606437751.99", 1             => "fail 16"
  "COMBIN(50,25)", "1.264106064378E+14", 1             => "fail 12"
  "COMBIN(60,30)", "118264581564861425", 1             => "fail 17"
  "COMBIN(60,30)", "118264581564861426", 1             => "fail 16"
  "COMBIN(60,30)", "1.18264581564861E+17", 12          => "pass 14"
  "COMBIN(60,30)", "1.182645816E+17", 12               => "fail 9"
  "COMBIN(100000000000000000001,1)", "1E+20", 1        => "fail 20"

  "FACT(-1)", "#VALUE!", 12                            => "pass exact"
  "FACT(-1)", "Err:502", 12                            => "pass exact"
  "FACT(-1)", "-inf", 12                               => "pass exact"
  "FACT(-1)", " #nAmE? ", 12                           => "fail 0"
  "FACT(-1)", "#NAME?\u{a0}", 12                       => "fail 0"
  "FACT(-1)", "#NOM?", 12                              => "pass exact"
  "FACT(-1)", "1", 12                                  => "fail 0"
  "FACT(-1)", "#####", 12                              => "unreadable"
  "FACT(-1)", "", 12                                   => "unreadable"
}
