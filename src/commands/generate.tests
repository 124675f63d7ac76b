import ./check

test "every function's generated answers pass as outputs" {
  set_time_limit(120s)
  plan = Plan { functions: [each(Function.all)], rounds: 1, scale: 100, seed: 1 }
  filled = to_csv(plan, Budget {}).replace("answer,answer_from_doubles,output", "output,a,b")
  expect check.run(filled, checking.Criteria { tolerance: 16 }, :report, Budget {}).exit_code() == 0
}

fn from_doubles(call: Str) -> Text { cells(HardCase { call, kind: :on_jump }, Budget {})[3] }

test from_doubles {
  "BINOM.INV(1,0.1,0.9)"                    => "1"
  "BINOM.INV(1,0.1,0.8)"                    => ""
  "BINOM.DIST(0,1,0.1,FALSE)"               => ""
  "BINOM.DIST(0,1,0.999999999999999,FALSE)" => "9.9920072216264089E-16"
}
