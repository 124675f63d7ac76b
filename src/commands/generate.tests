import server/scenarios { run_command }
import ../main { refused, with_tool }
import ./check

test "generate gives each case once, with its answer and room for an output" with scenarios {
  with_tool(() => {
    expect run_command("generate fact").stdout.starts_with("""
      formula,kind,answer,answer_from_doubles,output
      FACT(18),within_2_53,6402373705728000,,
      FACT(19),past_2_53,121645100408832000,,
      FACT(170),near_overflow,7257415615307998967
      """)
    expect run_command("generate fact").stdout.lines().size == 4
    expect run_command("generate SUM") == refused("there's no function named 'SUM'")
    expect run_command("generate --size 99").exit_code == 2
  })
}

test "a seed repeats its cases, and more rounds only add to them" with scenarios {
  with_tool(() => {
    first = run_command("generate COMBIN --rounds 1").stdout
    expect run_command("generate COMBIN --rounds 2").stdout.starts_with(first)
    expect run_command("generate COMBIN --rounds 1 --seed 2").stdout != first
  })
}

test "every function's generated answers pass as outputs" {
  set_time_limit(120s)
  plan = Plan { functions: [each(Function.all)], rounds: 1, scale: 100, seed: 1 }
  filled = to_csv(plan, Budget {}).replace("answer,answer_from_doubles,output", "output,a,b")
  expect check.run(filled, checking.Criteria { tolerance: 16 }, :report, Budget {}).exit_code() == 0
}

fn from_doubles(call: Str) -> Text { cells(HardCase { call, kind: :on_jump }, Budget {})[3] }

test from_doubles {
  "BINOM.INV(1,0.1,0.9)"                    => "1"
  "BINOM.INV(1,0.1,0.8)"                    => ""
  "BINOM.DIST(0,1,0.1,FALSE)"               => ""
  "BINOM.DIST(0,1,0.999999999999999,FALSE)" => "9.9920072216264089E-16"
}
