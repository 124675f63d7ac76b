import server/scenarios { CommandResult, run_command }
import ../checking { Criteria }
import ../main { refused, with_tool }
import ./check

test "generate gives each case once, with its answer and room for an output" with scenarios {
  with_tool(() => {
    expect run_command("generate fact").stdout.starts_with("""
      formula,kind,answer,answer_from_doubles,output
      FACT(18),within_2_53,6402373705728000,,
      FACT(19),past_2_53,121645100408832000,,
      FACT(170),near_overflow,7257415615307998967
      """)
    expect run_command("generate fact").stdout.lines().size == 4
    expect run_command("generate SUM") == refused("there's no function named 'SUM'")
    expect run_command("generate --size 99").exit_code == 2
  })
}

test "the factorials' cases are at a double's limits, with their answers in full" with scenarios {
  fact_170 = "72574156153079989673967282111292631147169916812964513765435777989005618434017061"
    + "57852350749242617459511490991237838520776666022565442753025328900773207510902400"
    + "43028005829560396661259965825710439855829425756896631343961226257109494680671120"
    + "5568880457193340212661452800000000000000000000000000000000000000000"
  factdouble_300 =
    "81544140693805943455614969189432362136551223844617222210901524242971226177070576"
      + "44283318120118997290588054763925204215174621905774628792434674458283281763811619"
      + "37042619390700490827996074830438026055630012247735095338998183813581343096849126"
      + "74310209954493291264242855444480000000000000000000000000000000000000"
  expected = """
    formula,kind,answer,answer_from_doubles,output
    FACT(18),within_2_53,6402373705728000,,
    FACT(19),past_2_53,121645100408832000,,
    FACT(170),near_overflow,{fact_170},,
    FACTDOUBLE(29),within_2_53,6190283353629375,,
    FACTDOUBLE(30),past_2_53,42849873690624000,,
    FACTDOUBLE(300),near_overflow,{factdouble_300},,

    """
  with_tool(() => {
    expect run_command("generate FACT FACTDOUBLE") == CommandResult { stdout: expected }
  })
}

test "a seed repeats its cases, and more rounds only add to them" with scenarios {
  with_tool(() => {
    first = run_command("generate COMBIN --rounds 1").stdout
    expect run_command("generate COMBIN --rounds 2").stdout.starts_with(first)
    expect run_command("generate COMBIN --rounds 1 --seed 2").stdout != first
  })
}

test "every function's generated answers pass as outputs" {
  set_time_limit(120s)
  plan = Plan { functions: [each(Function.all)], rounds: 1, scale: 100, seed: 1 }
  filled = to_csv(plan, Budget {}).replace("answer,answer_from_doubles,output", "output,a,b")
  expect check.run(filled, Criteria { tolerance: 16 }, :report, Budget {}).exit_code() == 0
}

fn from_doubles(call: Str) -> Text { cells(HardCase { call, kind: :on_jump }, Budget {})[3] }

test from_doubles {
  "BINOM.INV(1,0.1,0.9)"                    => "1"
  "BINOM.INV(1,0.1,0.8)"                    => ""
  "BINOM.DIST(0,1,0.1,FALSE)"               => ""
  "BINOM.DIST(0,1,0.999999999999999,FALSE)" => "9.9920072216264089E-16"
}
