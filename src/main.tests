// These tests run the real main on a simulated machine.
import server/scenarios { CommandResult, run_command, start_command }

// Runs `scene` on a machine that has the tool and these files.
fn with_tool(files: [(Str, [u8])] = [], scene: fn()) {
  scenarios.run(main, autostart: false, files: files, scene)
}

fn refused(message: Str) -> CommandResult {
  CommandResult { exit_code: 2, stderr: "answerkey: {message}\n" }
}

test "answer prints a line for each formula" with scenarios {
  with_tool(() => {
    expect run_command("answer 'HYPGEOM.DIST(1,4,8,20,FALSE)' 'FACT(-1)'")
      == CommandResult { stdout: "0.36326109391124871\n#NUM!\n" }
    expect run_command("answer --digits 3 'BINOM.DIST(0,2000,0.5,TRUE)' 'FACT(20)'")
      == CommandResult { stdout: "8.71E-603\n2432902008176640000\n" }
    expect run_command("answer --fraction 'BINOM.DIST(1,3,0.1,TRUE)'")
      == CommandResult { stdout: "243/250\n" }
  })
}

test "a formula with no answer doesn't stop the others" with scenarios {
  with_tool(() => {
    expect run_command("answer 'FACT(1E15)' 'FACT(3)'") == CommandResult {
      ..refused("FACT(1E15): too large to compute exactly without raising --max-work"),
      stdout: "\n6\n",
    }
  })
}

test "--max-work decides which cases are too large" with scenarios {
  with_tool(() => {
    call = "PERMUTATIONA(2,4000000)"
    expect run_command("--max-work 1 answer '{call}'") == CommandResult {
      ..refused("{call}: too large to compute exactly without raising --max-work"),
      stdout: "\n",
    }

    expect run_command("--max-work 1 generate BINOM.INV --size 10000000")
      == refused("too large to compute exactly without raising --max-work")
  })
}

// Runs `command` on these formulas, and expects each one's answer.
fn expect_answers(command: Str, cases: [(Str, Str)]) {
  formulas = cases.map(((call, _)) => "'{call}'").join(" ")
  answers = cases.map(((_, answer)) => "{answer}\n").join("")
  expect run_command("{command} {formulas}") == CommandResult { stdout: answers }
}

test "a huge inverse is answered if it's invalid, or its target is 0 or 1" with scenarios {
  with_tool(() => {
    expect_answers("answer", [
      ("NEGBINOM.INV(1E9,0.5,1)", "#NUM!"),
      ("BINOM.INV(1E9,0.5,0)", "0"),
      ("NEGBINOM.INV(1E9,0.5,0)", "0"),
      ("HYPGEOM.INV(1.5E9,1.5E9,2E9,0)", "0"),
      ("CRITBINOM(3E9,0.3,1)", "3000000000"),
      ("BINOM.INV(1E9,0,1)", "0"),
      ("HYPGEOM.INV(1E9,5E8,2E9,1)", "500000000"),
      ("HYPGEOM.INV(4E8,5E8,2E9,1)", "400000000"),
    ])
  })
}

test "a huge chance is answered if it takes in every count or none" with scenarios {
  with_tool(() => {
    expect_answers("--max-work 1 answer", [
      ("BINOM.DIST(2147483648,2147483648,0.5,TRUE)", "1"),
      ("BINOM.DIST.RT(1E9,1E9,0.5)", "0"),
      ("BINOM.DIST.RANGE(1E30,1/3,0,1E30)", "1"),
      ("HYPGEOM.DIST(5E8,1E9,5E8,2E9,TRUE)", "1"),
      ("HYPGEOMDIST(500000001,1E9,5E8,2E9)", "0"),
      ("HYPGEOM.DIST(999999999,1.5E9,1.5E9,2E9,TRUE)", "0"),
      ("HYPGEOM.DIST.RT(999999999,1.5E9,1.5E9,2E9)", "1"),
    ])
  })
}

test "--digits only counts against --max-work if there's something to round" with scenarios {
  with_tool(() => {
    command = "--max-work 1 answer --digits 2000000"
    expect_answers(command, [
      ("FACT(-1)", "#NUM!"),
      ("BINOM.INV(3,0.5,1)", "3"),
      ("BINOM.DIST(3,3,0.5,TRUE)", "1"),
      ("BINOM.DIST.RT(3,3,0.5)", "0"),
    ])
    expect run_command("{command} 'BINOM.DIST(1,1,1/3,FALSE)'").stderr.contains("--max-work")
  })
}

test "a huge case that's only near an edge, or has too long an argument, is refused"
    with scenarios {
  with_tool(() => {
    near = ["BINOM.DIST(999999999,1E9,0.5,TRUE)", "HYPGEOM.DIST(1E9,1.5E9,1.5E9,2E9,TRUE)"]
    reason = "too large to compute exactly without raising --max-work"
    expect run_command("answer '{near[0]}' '{near[1]}' 'BINOM.DIST(1E9,1E9,0.5,TRUE)'")
      == CommandResult {
        exit_code: 2,
        stdout: "\n\n1\n",
        stderr: near.map(call => "answerkey: {call}: {reason}\n").join(""),
      }

    expect run_command("answer 'BINOM.INV(1E999999999,0.5,0)'")
      == CommandResult { ..refused("BINOM.INV(1E999999999,0.5,0): {reason}"), stdout: "\n" }
  })
}

test "a huge case with an evident answer is graded like any other" with scenarios {
  with_tool(() => {
    input = """
      formula,output
      "NEGBINOM.INV(1E9,0.5,1)",#NUM!
      "NEGBINOM.INV(2E9,0.5,1)",5
      "BINOM.INV(1E9,0.5,0)",1
      "BINOM.INV(3E9,0.5,1)",3E+9
      "BINOM.DIST(3E9,3E9,0.5,TRUE)",#NUM!
      """
    expect run_command("check - --csv", input: input) == CommandResult {
      exit_code: 1,
      stdout: """
        formula,output,answer,correct_digits,verdict,cause
        "NEGBINOM.INV(1E9,0.5,1)",#NUM!,#NUM!,exact,pass,
        "NEGBINOM.INV(2E9,0.5,1)",5,#NUM!,0,fail,accepted_invalid
        "BINOM.INV(1E9,0.5,0)",1,0,0,fail,off_by_one
        "BINOM.INV(3E9,0.5,1)",3E+9,3000000000,exact,pass,
        "BINOM.DIST(3E9,3E9,0.5,TRUE)",#NUM!,1,0,fail,needless_error

        """,
    }
  })
}

test "key adds a column of answers, and keeps the other columns" with scenarios {
  with_tool([("cases.csv", "formula\nFACT(4)\n")], () => {
    expect run_command("key cases.csv") == CommandResult { stdout: "formula,answer\nFACT(4),24\n" }
    input = "\u{feff}id,Answer, Formula\r\na,old,\"COMBIN(5,2)\"\r\n,,\r\nb,old,SUM(1)\r\n"
    expect run_command("key -", input: input) == CommandResult {
      ..refused("line 4: there's no function named 'SUM'"),
      stdout: "id,Answer, Formula\na,10,\"COMBIN(5,2)\"\nb,,SUM(1)\n",
    }
  })
}

const outputs = """
  formula,output
  "BINOM.DIST(1,3,1/3,FALSE)",0.444444444444444
  "BINOM.DIST(2,3,1/3,FALSE)",0.2222222
  "COMBIN(50,25)",126410606437753
  FACT(171),#NUM!
  """

test "check sums up each function and groups the failures" with scenarios {
  expected = """
    4 cases: 1 passed, 3 failed. The tolerance is 12 correct digits.

    function    checked  failed  fewest digits
    FACT              1       1              0
    COMBIN            1       1             14
    BINOM.DIST        2       1              7

    Off by one: 1 failure
    A whole number is one too high or too low.
    line  formula        output           answer           digits
       4  COMBIN(50,25)  126410606437753  126410606437752      14

    Too few digits shown: 1 failure
    The output is right as far as it goes. Export it with more digits.
    line  formula                    output     answer               digits
       3  BINOM.DIST(2,3,1/3,FALSE)  0.2222222  0.22222222222222222       7

    Beyond a double's range: 1 failure
    The answer is above 1.8E+308 or below 2.2E-308.
    line  formula    output  answer                   digits
       5  FACT(171)  #NUM!   1.2410180702176678E+309       0

    """
  with_tool(() => {
    expect run_command("check -", input: outputs)
      == CommandResult { exit_code: 1, stdout: expected }
    expect run_command("check - --tolerance 1", input: outputs).stdout
      .starts_with("4 cases: 2 passed, 2 failed.")
    expect run_command("check -", input: "formula,output\nFACT(3),6\n").exit_code == 0
  })
}

test "a count above 2^53 fails at one off, though further off may pass" with scenarios {
  with_tool(() => {
    input = """
      formula,output
      "COMBIN(378079,3)",9.00726562589208E+15
      "COMBIN(378079,3)",9.00726562589300E+15
      """
    expect run_command("check - --csv", input: input) == CommandResult {
      exit_code: 1,
      stdout: """
        formula,output,answer,correct_digits,verdict,cause
        "COMBIN(378079,3)",9.00726562589208E+15,9007265625892079,15,fail,short_output
        "COMBIN(378079,3)",9.00726562589300E+15,9007265625892079,12,pass,

        """,
    }
  })
}

test "#NAME? fails even where another error would pass" with scenarios {
  with_tool(() => {
    input = """
      formula,output
      FACT(-1),#NAME?
      "COMBIN(2,3)",#name?
      FACT(5),#NAME?
      "BINOM.DIST(0,2000,0.5,TRUE)",#NAME?
      FACT(-2),#VALUE!
      FACT(-3),#NOM?
      FACT(6),#NUM!
      """
    expect run_command("check - --csv", input: input) == CommandResult {
      exit_code: 1,
      stdout: """
        formula,output,answer,correct_digits,verdict,cause
        FACT(-1),#NAME?,#NUM!,0,fail,unknown_function
        "COMBIN(2,3)",#name?,#NUM!,0,fail,unknown_function
        FACT(5),#NAME?,120,0,fail,unknown_function
        "BINOM.DIST(0,2000,0.5,TRUE)",#NAME?,8.7098098162172167E-603,0,fail,unknown_function
        FACT(-2),#VALUE!,#NUM!,exact,pass,
        FACT(-3),#NOM?,#NUM!,exact,pass,
        FACT(6),#NUM!,720,0,fail,needless_error

        """,
    }
  })
}

test "unknown functions come first in the report" with scenarios {
  input = "formula,output\nFACT(-2),1\nFACT(5),#NAME?\nFACT(-1),#NAME?\n\"COMBIN(5,2)\",10\n"
  expected = """
    4 cases: 1 passed, 3 failed. The tolerance is 12 correct digits.

    function  checked  failed  fewest digits
    FACT            3       3              0
    COMBIN          1       0          exact

    Unknown function: 2 failures
    The product doesn't know this function's name.
    line  formula   output  answer  digits
       3  FACT(5)   #NAME?  120          0
       4  FACT(-1)  #NAME?  #NUM!        0

    Invalid arguments accepted: 1 failure
    The answer is an error, but the output is a number.
    line  formula   output  answer  digits
       2  FACT(-2)  1       #NUM!        0

    """
  with_tool(() => {
    expect run_command("check -", input: input) == CommandResult { exit_code: 1, stdout: expected }
  })
}

test "a case that can't be checked isn't a pass" with scenarios {
  with_tool([("cases.csv", "formula\nFACT(4)\n")], () => {
    input = "formula,output\nFACT(3),6\nFACT(3),7\nFACT(3),\nFACT(3),six\n"
    expect run_command("check - --csv", input: input) == CommandResult {
      exit_code: 2,
      stdout: """
        formula,output,answer,correct_digits,verdict,cause
        FACT(3),6,6,exact,pass,
        FACT(3),7,6,0,fail,off_by_one
        FACT(3),,,,not checked,
        FACT(3),six,,,not checked,

        """,
      stderr: """
        answerkey: line 4: there's no output
        answerkey: line 5: the output 'six' isn't a number or an error

        """,
    }

    expect run_command("check -", input: input).stdout
      .starts_with("4 cases: 1 passed, 1 failed, 2 not checked.")
    expect run_command("check -", input: "formula,output\n").exit_code == 2
    expect run_command("check cases.csv") == refused("the first row names no 'output' column")
  })
}

test "no verdict from an earlier run is left beside a new one" with scenarios {
  with_tool(() => {
    input = "formula,output,verdict,Verdict \nFACT(3),7,pass,pass\n"
    expect run_command("check - --csv", input: input).stdout == """
      formula,output,verdict,Verdict ,answer,correct_digits,cause
      FACT(3),7,fail,fail,6,0,off_by_one

      """
  })
}

test "generate gives each case once, with its answer and room for an output" with scenarios {
  with_tool(() => {
    expect run_command("generate fact").stdout.starts_with("""
      formula,kind,answer,answer_from_doubles,output
      FACT(18),within_2_53,6402373705728000,,
      FACT(19),past_2_53,121645100408832000,,
      FACT(170),near_overflow,7257415615307998967
      """)
    expect run_command("generate fact").stdout.lines().size == 4
    expect run_command("generate SUM") == refused("there's no function named 'SUM'")
    expect run_command("generate --size 99").exit_code == 2
  })
}

test "a seed repeats its cases, and more rounds only add to them" with scenarios {
  with_tool(() => {
    first = run_command("generate COMBIN --rounds 1").stdout
    expect run_command("generate COMBIN --rounds 2").stdout.starts_with(first)
    expect run_command("generate COMBIN --rounds 1 --seed 2").stdout != first
  })
}

test "a file that can't be used is refused" with scenarios {
  with_tool(() => {
    expect run_command("key missing") == refused("\"missing\": no such file or folder")
    expect run_command("key -", input: "") == refused("the first row names no 'formula' column")
    expect run_command("key -", input: "formula,FORMULA\n")
      == refused("the first row names two 'formula' columns")
    expect run_command("key -", input: [0xff]) == refused("the file isn't UTF-8")
    expect run_command("key -", input: "formula\nCOMBIN(5,2)\n").stderr.contains("needs quotes")
  })
}

test "a reader that goes away ends the tool with 141" with scenarios {
  with_tool([("cases.csv", "formula\nFACT(4)\n")], () => {
    process = start_command("key cases.csv")
    process.close_output()
    expect process.wait_for_exit(1m) == 141
  })
}

test "compare counts each change, and lists the first six" with scenarios {
  olds = """
    formula,output
    "BINOM.INV(10,0.5,0.171875)",3
    FACT(5),120
    "BINOM.DIST(1,3,0.5,FALSE)",0.37500001
    "COMBIN(10,3)",120
    FACT(-1),1
    "BINOM.DIST.RANGE(100,0.3,90,100)",0
    FACT(171),#NUM!
    FACT(50),3.04140932017134E+64
    """
  news = """
    formula,output
    FACT(5),120
    FACT(50),#NUM!
    "BINOM.INV(10,0.5,0.171875)",4
    "BINOM.DIST(1,3,0.5,FALSE)",0.625
    FACT(-1),#NUM!
    "BINOM.DIST.RANGE(100,0.3,90,100)",4.47748211E-36
    FACT(171),#NUM!
    "PERMUT(5,2)",21
    "PERMUT(5,3)",60
    """
  expected = """
    10 cases: 2 broken, 1 worse, 1 missing, 1 added failing, 1 fixed, 1 better, 1 added passing, 1 still failing, 1 still passing. The tolerance is 12 correct digits.

    Broken: 2 cases
    line  formula                     old                   new    answer                  cause
       3  FACT(50)                    3.04140932017134E+64  #NUM!  3.0414093201713378E+64  needless_error
       4  BINOM.INV(10,0.5,0.171875)  3                     4      3                       missed_tie

    Worse: 1 case
    line  formula                    old         new    answer  cause
       5  BINOM.DIST(1,3,0.5,FALSE)  0.37500001  0.625  0.375   wrong_tail

    Missing: 1 case
    line  formula       old  new  answer  cause
       5  COMBIN(10,3)  120  -    120     -

    Added failing: 1 case
    line  formula      old  new  answer  cause
       9  PERMUT(5,2)  -    21   20      off_by_one

    Fixed: 1 case
    line  formula   old  new    answer  cause
       6  FACT(-1)  1    #NUM!  #NUM!   -

    Better: 1 case
    line  formula                           old  new             answer                  cause
       7  BINOM.DIST.RANGE(100,0.3,90,100)  0    4.47748211E-36  4.4774821149017187E-36  short_output

    """
  with_tool([("old.csv", olds), ("new.csv", news)], () => {
    expect run_command("compare old.csv new.csv")
      == CommandResult { exit_code: 1, stdout: expected }
  })
}

test "known failures don't fail a comparison" with scenarios {
  olds = """
    id,formula,output,verdict
    a,"BINOM.INV(10,0.5,0.171875)",4,pass
    b,"BINOM.DIST(1,3,1/3,FALSE)",0.444444444444444,fail
    c,FACT(171),#NUM!,pass
    """
  news = """
    Output,Formula
    #NUM!,FACT(171)
    0.4444444444444,"BINOM.DIST(1,3,1/3,FALSE)"
    4,"BINOM.INV(10,0.5,0.171875)"
    6,FACT(3)
    """
  expected = """
    4 cases: 1 added passing, 2 still failing, 1 still passing. The tolerance is 12 correct digits.

    """
  with_tool([("old.csv", olds), ("new.csv", news)], () => {
    expect run_command("compare old.csv -", input: news) == CommandResult { stdout: expected }
  })
}

test "compare grades both files at the tolerance" with scenarios {
  olds = """
    formula,output
    "BINOM.DIST(1,3,1/3,FALSE)",0.444444444444444
    "COMBIN(40,20)",137846528820
    """
  news = """
    formula,output
    "BINOM.DIST(1,3,1/3,FALSE)",0.44444
    "COMBIN(40,20)",137846528821
    """
  expected = """
    2 cases: 1 broken, 1 still passing. The tolerance is 3 correct digits.

    Broken: 1 case
    line  formula        old           new           answer        cause
       3  COMBIN(40,20)  137846528820  137846528821  137846528820  off_by_one

    """
  with_tool([("old.csv", olds), ("new.csv", news)], () => {
    expect run_command("compare old.csv new.csv --tolerance 3")
      == CommandResult { exit_code: 1, stdout: expected }
  })
}

test "compare names the file, line and reason of each row that it can't check" with scenarios {
  olds = "formula,output\nFACT(3),6\nFACT(1E15),1\nFACT(4),24\n"
  news = "formula,output\nFACT(1E15),1\n,\nFACT(3),\nFACT(4),24\n"
  with_tool([("old.csv", olds), ("new.csv", news)], () => {
    expect run_command("compare old.csv -", input: news) == CommandResult {
      exit_code: 2,
      stdout: "3 cases: 1 still passing, 2 not checked. The tolerance is 12 correct digits.\n",
      stderr: """
        answerkey: old.csv: line 3: too large to compute exactly without raising --max-work
        answerkey: -: line 2: too large to compute exactly without raising --max-work
        answerkey: -: line 4: there's no output

        """,
    }
  })
}

test "compare prints nothing if a file can't be used, and names it" with scenarios {
  with_tool([("old.csv", "formula,output\n"), ("new.csv", "formula,output\nFACT(3),6\n")], () => {
    expect run_command("compare old.csv new.csv") == refused("old.csv: the file has no cases")
    expect run_command("compare new.csv old.csv") == refused("old.csv: the file has no cases")
    expect run_command("compare new.csv gone") == refused("gone: no such file or folder")
    expect run_command("compare new.csv -", input: [0xff]) == refused("-: the file isn't UTF-8")
    expect run_command("compare - new.csv", input: "formula\nFACT(3)\n")
      == refused("-: the first row names no 'output' column")
    expect run_command("compare old.csv gone")
      == refused("old.csv: the file has no cases\nanswerkey: gone: no such file or folder")
    expect run_command("compare - -", input: "formula,output\nFACT(3),6\n")
      == refused("only one of the files can be -")
  })
}

test "compare pairs rows by value, and repeats in order" with scenarios {
  olds = """
    formula,output
    "BINOM.INV(10,0.5,0.3)",4
    FACT(4),24
    FACT(4),25
    "BINOM.DIST(1,2,0.5,TRUE)",0.75
    FACT(4),24
    "COMBIN(5,2)",10
    "BINOM.DIST(1,2,0.1,FALSE)",0.18
    """
  news = """
    formula,output
    "CRITBINOM(10,0.5,0.3)",4
    "BINOM.INV(10.5,0.5,0.3)",4
    =binom.inv(10; 1/2; 0.30),4
    FACT(4.0),25
    FACT(8/2),24
    "BINOM.DIST(1,2,5E-1,1)",0.75
    "COMBIN(5,3)",10
    "BINOM.DIST(1,2,0.10000000000000000001,FALSE)",0.18
    """
  expected = """
    formula,old_line,new_line,old_output,new_output,answer,old_digits,new_digits,change,cause
    "CRITBINOM(10,0.5,0.3)",,2,,4,4,,exact,added_passing,
    "BINOM.INV(10.5,0.5,0.3)",,3,,4,4,,exact,added_passing,
    =binom.inv(10; 1/2; 0.30),2,4,4,4,4,exact,exact,still_passing,
    FACT(4.0),3,5,24,25,24,exact,1,broken,off_by_one
    FACT(8/2),4,6,25,24,24,1,exact,fixed,
    "BINOM.DIST(1,2,5E-1,1)",5,7,0.75,0.75,0.75,exact,exact,still_passing,
    "COMBIN(5,3)",,8,,10,10,,exact,added_passing,
    "BINOM.DIST(1,2,0.10000000000000000001,FALSE)",,9,,0.18,0.180000000000000000016,,19,added_passing,
    FACT(4),6,,24,,24,exact,,missing,
    "COMBIN(5,2)",7,,10,,10,exact,,missing,
    "BINOM.DIST(1,2,0.1,FALSE)",8,,0.18,,0.18,exact,,missing,

    """
  with_tool([("old.csv", olds), ("new.csv", news)], () => {
    expect run_command("compare old.csv new.csv --csv")
      == CommandResult { exit_code: 1, stdout: expected }
  })
}

test "a wrong number is worse if it's enough further from the answer" with scenarios {
  olds = """
    formula,output
    "BINOM.DIST(1,3,0.5,FALSE)",0.3750001
    "BINOM.DIST(2,3,0.5,FALSE)",0.3750001
    "BINOM.DIST(0,3,0.5,FALSE)",0.12501
    "BINOM.INV(10,0.5,0.3)",5
    "CRITBINOM(10,0.5,0.3)",5
    FACT(5),121
    FACT(6),721
    "HYPGEOM.DIST(3,4,2,20,FALSE)",1E-17
    "COMBIN(378079,3)",9.00726562589300E+15
    """
  news = """
    formula,output
    "BINOM.DIST(1,3,0.5,FALSE)",0.374999
    "BINOM.DIST(2,3,0.5,FALSE)",0.37500099999999999999
    "BINOM.DIST(0,3,0.5,FALSE)",0.125001
    "BINOM.INV(10,0.5,0.3)",6
    "CRITBINOM(10,0.5,0.3)",3
    FACT(5),129
    FACT(6),730
    "HYPGEOM.DIST(3,4,2,20,FALSE)",1E-16
    "COMBIN(378079,3)",9.00726562589208E+15
    """
  expected = """
    formula,old_line,new_line,old_output,new_output,answer,old_digits,new_digits,change,cause
    "BINOM.DIST(1,3,0.5,FALSE)",2,2,0.3750001,0.374999,0.375,6,5,worse,unexplained
    "BINOM.DIST(2,3,0.5,FALSE)",3,3,0.3750001,0.37500099999999999999,0.375,6,5,still_failing,unexplained
    "BINOM.DIST(0,3,0.5,FALSE)",4,4,0.12501,0.125001,0.125,4,5,better,unexplained
    "BINOM.INV(10,0.5,0.3)",5,5,5,6,4,0,0,worse,unexplained
    "CRITBINOM(10,0.5,0.3)",6,6,5,3,4,0,0,still_failing,off_by_one
    FACT(5),7,7,121,129,120,2,1,still_failing,unexplained
    FACT(6),8,8,721,730,720,2,1,worse,unexplained
    "HYPGEOM.DIST(3,4,2,20,FALSE)",9,9,1E-17,1E-16,0,0,0,worse,unexplained
    "COMBIN(378079,3)",10,10,9.00726562589300E+15,9.00726562589208E+15,9007265625892079,12,15,broken,short_output

    """
  with_tool([("old.csv", olds), ("new.csv", news)], () => {
    expect run_command("compare old.csv new.csv --csv")
      == CommandResult { exit_code: 1, stdout: expected }
  })
}

test "an error is worse by its correct digits, and #NAME? is worst" with scenarios {
  olds = """
    formula,output
    FACT(5),#NUM!
    FACT(-1),#NAME?
    FACT(-2),#NUM!
    FACT(-3),1
    FACT(6),721
    FACT(7),#NUM!
    FACT(8),#VALUE!
    FACT(9),#NAME?
    """
  news = """
    formula,output
    FACT(5),#NAME?
    FACT(-1),1
    FACT(-2),#NAME?
    FACT(-3),1000
    FACT(6),#NUM!
    FACT(7),1
    FACT(8),NaN
    FACT(9),#name?
    """
  expected = """
    formula,old_line,new_line,old_output,new_output,answer,old_digits,new_digits,change,cause
    FACT(5),2,2,#NUM!,#NAME?,120,0,0,worse,unknown_function
    FACT(-1),3,3,#NAME?,1,#NUM!,0,0,better,accepted_invalid
    FACT(-2),4,4,#NUM!,#NAME?,#NUM!,exact,0,broken,unknown_function
    FACT(-3),5,5,1,1000,#NUM!,0,0,still_failing,accepted_invalid
    FACT(6),6,6,721,#NUM!,720,2,0,worse,needless_error
    FACT(7),7,7,#NUM!,1,5040,0,0,still_failing,unexplained
    FACT(8),8,8,#VALUE!,NaN,40320,0,0,still_failing,needless_error
    FACT(9),9,9,#NAME?,#name?,362880,0,0,still_failing,unknown_function

    """
  with_tool([("old.csv", olds), ("new.csv", news)], () => {
    expect run_command("compare - new.csv --csv", input: olds)
      == CommandResult { exit_code: 1, stdout: expected }
  })
}

test "a case with a row that isn't checked still shows its other row" with scenarios {
  olds = """
    formula,output
    FACT(3),6
    FACT(4),#####
    FACT(x),1
    FACT(5),120
    """
  news = """
    formula,output
    FACT(3),
    FACT(4),24
    FACT(x),1
    FACT(5),121
    """
  expected = """
    formula,old_line,new_line,old_output,new_output,answer,old_digits,new_digits,change,cause
    FACT(3),2,2,6,,,exact,,not_checked,
    FACT(4),3,3,#####,24,24,,exact,not_checked,
    FACT(x),,4,,1,,,,not_checked,
    FACT(5),5,5,120,121,120,exact,2,broken,off_by_one
    FACT(x),4,,1,,,,,not_checked,

    """
  with_tool([("old.csv", olds), ("new.csv", news)], () => {
    expect run_command("compare old.csv new.csv --csv") == CommandResult {
      exit_code: 2,
      stdout: expected,
      stderr: """
        answerkey: new.csv: line 2: there's no output
        answerkey: old.csv: line 3: the output '#####' isn't a number or an error
        answerkey: new.csv: line 4: the argument 'x' isn't a number, TRUE or FALSE
        answerkey: old.csv: line 4: the argument 'x' isn't a number, TRUE or FALSE

        """,
    }
  })
}

test "--doubles passes the outputs that only failed because of their stored arguments"
    with scenarios {
  input = """
    formula,output
    "BINOM.DIST(0,1,0.999999999,FALSE)",9.99999971718069E-10
    "COMBIN(10,3)",120
    "NEGBINOM.DIST(1,37,0.99999994,FALSE)",2.21999507043682E-06
    """
  allowed = """
    3 cases: 3 passed, 0 failed. The tolerance is 12 correct digits, for the arguments as typed or as doubles.

    function       checked  failed  fewest digits
    COMBIN               1       0          exact
    BINOM.DIST           1       0              7
    NEGBINOM.DIST        1       0              9

    """
  strict = """
    3 cases: 1 passed, 2 failed. The tolerance is 12 correct digits.

    function       checked  failed  fewest digits
    COMBIN               1       0          exact
    BINOM.DIST           1       1              7
    NEGBINOM.DIST        1       1              9

    Inputs rounded to doubles: 2 failures
    The output is right for the doubles that are nearest to the arguments.
    line  formula                               output                answer                 digits
       2  BINOM.DIST(0,1,0.999999999,FALSE)     9.99999971718069E-10  1E-9                        7
       4  NEGBINOM.DIST(1,37,0.99999994,FALSE)  2.21999507043682E-06  2.2199950716053227E-6       9

    """
  with_tool([("cases.csv", input)], () => {
    expect run_command("check cases.csv --doubles") == CommandResult { stdout: allowed }
    expect run_command("check cases.csv") == CommandResult { exit_code: 1, stdout: strict }
  })
}

test "--doubles keeps the answer, the digits and a failure's cause" with scenarios {
  input = """
    formula,output
    "BINOM.DIST(0,1,0.999999999,FALSE)",1E-9
    "BINOM.DIST(0,1,0.999999999,FALSE)",9.99999971718069E-10
    "BINOM.DIST(0,1,0.999999999,FALSE)",9.99999985E-10
    "BINOM.DIST(0,1,0.999999999,FALSE)",9.9999997E-10
    "BINOM.DIST(0,1,2999999999/3000000000,FALSE)",3.33333360913457E-10
    "BINOM.DIST(0,2000,0.5,TRUE)",0
    """
  expected = """
    formula,output,answer,correct_digits,verdict,cause
    "BINOM.DIST(0,1,0.999999999,FALSE)",1E-9,1E-9,exact,pass,
    "BINOM.DIST(0,1,0.999999999,FALSE)",9.99999971718069E-10,1E-9,7,pass,
    "BINOM.DIST(0,1,0.999999999,FALSE)",9.99999985E-10,1E-9,7,fail,lost_precision
    "BINOM.DIST(0,1,0.999999999,FALSE)",9.9999997E-10,1E-9,7,fail,lost_precision
    "BINOM.DIST(0,1,2999999999/3000000000,FALSE)",3.33333360913457E-10,3.3333333333333333E-10,7,pass,
    "BINOM.DIST(0,2000,0.5,TRUE)",0,8.7098098162172167E-603,0,fail,beyond_doubles

    """
  with_tool(() => {
    expect run_command("check - --doubles --csv", input: input)
      == CommandResult { exit_code: 1, stdout: expected }
  })
}

test "--doubles holds the stored arguments' answer to the same tolerance" with scenarios {
  input = """
    formula,output
    "BINOM.DIST(30,31,0.9999999995,TRUE)",1.55000011662257E-08
    "BINOM.DIST(30,31,0.9999999995,TRUE)",1.55000011662255E-08
    """
  expected = """
    formula,output,answer,correct_digits,verdict,cause
    "BINOM.DIST(30,31,0.9999999995,TRUE)",1.55000011662257E-08,1.5499999883750001E-8,7,pass,
    "BINOM.DIST(30,31,0.9999999995,TRUE)",1.55000011662255E-08,1.5499999883750001E-8,7,fail,lost_precision

    """
  with_tool(() => {
    expect run_command("check - --doubles --tolerance 14 --csv", input: input)
      == CommandResult { exit_code: 1, stdout: expected }
  })
}

test "--doubles applies to inverses, counts and invalid arguments" with scenarios {
  input = """
    formula,output
    "BINOM.INV(100,0.5,0.99999999999999999)",100
    "BINOM.INV(100,0.5,0.99999999999999999)",95
    "NEGBINOM.INV(3,0.5,0.99999999999999999)",#NUM!
    "BINOM.DIST(3,3,1.00000000000000001,FALSE)",1
    "BINOM.DIST(0,3,0.99999999999999999,FALSE)",0
    FACT(4.99999999999999999),120
    "COMBIN(1E400,0)",#NUM!
    """
  expected = """
    formula,output,answer,correct_digits,verdict,cause
    "BINOM.INV(100,0.5,0.99999999999999999)",100,90,0,pass,
    "BINOM.INV(100,0.5,0.99999999999999999)",95,90,1,fail,near_jump
    "NEGBINOM.INV(3,0.5,0.99999999999999999)",#NUM!,65,0,pass,
    "BINOM.DIST(3,3,1.00000000000000001,FALSE)",1,#NUM!,0,pass,
    "BINOM.DIST(0,3,0.99999999999999999,FALSE)",0,1E-51,0,pass,
    FACT(4.99999999999999999),120,24,0,pass,
    "COMBIN(1E400,0)",#NUM!,1,0,pass,

    """
  with_tool(() => {
    expect run_command("check - --doubles --csv", input: input)
      == CommandResult { exit_code: 1, stdout: expected }
  })
}

test "compare --doubles applies to both files" with scenarios {
  olds = """
    formula,output
    "BINOM.DIST(0,1,0.999999999,FALSE)",1E-9
    "BINOM.DIST(30,31,0.9999999995,TRUE)",1.55000011662257E-08
    "NEGBINOM.DIST(1,37,0.99999994,FALSE)",2.22E-06
    """
  news = """
    formula,output
    "BINOM.DIST(0,1,0.999999999,FALSE)",9.99999971718069E-10
    "BINOM.DIST(30,31,0.9999999995,TRUE)",1.55E-08
    "NEGBINOM.DIST(1,37,0.99999994,FALSE)",2.21999507043682E-06
    """
  expected = """
    3 cases: 1 broken, 1 fixed, 1 still passing. The tolerance is 12 correct digits, for the arguments as typed or as doubles.

    Broken: 1 case
    line  formula                              old                   new       answer                 cause
       3  BINOM.DIST(30,31,0.9999999995,TRUE)  1.55000011662257E-08  1.55E-08  1.5499999883750001E-8  short_output

    Fixed: 1 case
    line  formula                               old       new                   answer                 cause
       4  NEGBINOM.DIST(1,37,0.99999994,FALSE)  2.22E-06  2.21999507043682E-06  2.2199950716053227E-6  -

    """
  with_tool([("old.csv", olds), ("new.csv", news)], () => {
    expect run_command("compare old.csv new.csv --doubles")
      == CommandResult { exit_code: 1, stdout: expected }
  })
}

test "a pass by the stored arguments doesn't fail a comparison" with scenarios {
  olds = """
    formula,output
    "BINOM.DIST(0,1,0.999999999,FALSE)",1E-9
    "COMBIN(10,3)",100
    """
  news = """
    formula,output
    "BINOM.DIST(0,1,0.999999999,FALSE)",9.99999971718069E-10
    "COMBIN(10,3)",100
    "NEGBINOM.DIST(1,37,0.99999994,FALSE)",2.21999507043682E-06
    """
  expected = """
    formula,old_line,new_line,old_output,new_output,answer,old_digits,new_digits,change,cause
    "BINOM.DIST(0,1,0.999999999,FALSE)",2,2,1E-9,9.99999971718069E-10,1E-9,exact,7,still_passing,
    "COMBIN(10,3)",3,3,100,100,120,0,0,still_failing,unexplained
    "NEGBINOM.DIST(1,37,0.99999994,FALSE)",,4,,2.21999507043682E-06,2.2199950716053227E-6,,9,added_passing,

    """
  with_tool([("old.csv", olds), ("new.csv", news)], () => {
    expect run_command("compare old.csv - --doubles --csv", input: news)
      == CommandResult { stdout: expected }
  })
}

test "an output that's only near the stored arguments' answer has lost precision" with scenarios {
  input = """
    formula,output
    "BINOM.DIST(0,1,0.999999999999994,FALSE)",5.99520012345678E-15
    "BINOM.DIST(0,1,0.999999999,FALSE)",9.999999719E-10
    "BINOM.INV(3,0.8,0.488)",3
    """
  expected = """
    3 cases: 0 passed, 3 failed. The tolerance is 12 correct digits, for the arguments as typed or as doubles.

    function    checked  failed  fewest digits
    BINOM.DIST        2       2              3
    BINOM.INV         1       1              0

    Lost precision: 2 failures
    The first digits are right, so rounding errors probably built up.
    line  formula                                  output                answer  digits
       2  BINOM.DIST(0,1,0.999999999999994,FALSE)  5.99520012345678E-15  6E-15        3
       3  BINOM.DIST(0,1,0.999999999,FALSE)        9.999999719E-10       1E-9         7

    Inputs rounded to doubles: 1 failure
    The output is right for the doubles that are nearest to the arguments.
    line  formula                 output  answer  digits
       4  BINOM.INV(3,0.8,0.488)  3       2            0

    """
  with_tool(() => {
    expect run_command("check - --doubles", input: input)
      == CommandResult { exit_code: 1, stdout: expected }
  })
}

test "the doubles get the blame just within the tolerance of their answer" with scenarios {
  input = """
    formula,output
    "BINOM.DIST(0,1,0.999999999999994,FALSE)",5.99520012345678E-15
    "BINOM.DIST(0,1,0.999999999999994,FALSE)",5.99520433297585E-15
    "BINOM.DIST(0,1,0.999999999,FALSE)",9.99999971719E-10
    "BINOM.DIST(0,1,0.999999999,FALSE)",9.9999997172E-10
    """
  expected = """
    formula,output,answer,correct_digits,verdict,cause
    "BINOM.DIST(0,1,0.999999999999994,FALSE)",5.99520012345678E-15,6E-15,3,fail,lost_precision
    "BINOM.DIST(0,1,0.999999999999994,FALSE)",5.99520433297585E-15,6E-15,3,fail,input_rounding
    "BINOM.DIST(0,1,0.999999999,FALSE)",9.99999971719E-10,1E-9,7,fail,input_rounding
    "BINOM.DIST(0,1,0.999999999,FALSE)",9.9999997172E-10,1E-9,7,fail,lost_precision

    """
  with_tool(() => {
    expect run_command("check - --csv", input: input)
      == CommandResult { exit_code: 1, stdout: expected }
  })
}

test "a line of spaces is an empty line, and still counts in line numbers" with scenarios {
  input = " \nformula,output\nFACT(3),6\n \nFACT(4),24\n\t \r\nFACT(5),121\n  "
  expected = """
    3 cases: 2 passed, 1 failed. The tolerance is 12 correct digits.

    function  checked  failed  fewest digits
    FACT            3       1              2

    Off by one: 1 failure
    A whole number is one too high or too low.
    line  formula  output  answer  digits
       7  FACT(5)  121     120          2

    """
  with_tool([("old.csv", input), ("new.csv", input)], () => {
    expect run_command("check -", input: input) == CommandResult { exit_code: 1, stdout: expected }
    expect run_command("compare old.csv new.csv") == CommandResult {
      stdout: "3 cases: 1 still failing, 2 still passing. The tolerance is 12 correct digits.\n",
    }
  })
}

test "a line of spaces is kept inside a quoted cell" with scenarios {
  with_tool(() => {
    expect run_command("key -", input: "formula,note\nFACT(3),\"first\n \nthird\"\n \nFACT(4),\n")
      == CommandResult {
        stdout: "formula,note,answer\nFACT(3),\"first\n \nthird\",6\nFACT(4),,24\n",
      }
  })
}

test "compare shortens the long chance of a row that passes" with scenarios {
  olds = """
    formula,output
    "COMBIN(10,3)",#NUM!
    "BINOM.DIST(199,200,0.3,TRUE)",#NUM!
    FACT(70),#NUM!
    "BINOM.DIST(1,3,0.5,FALSE)",#NUM!
    """
  news = """
    formula,output
    "COMBIN(10,3)",120
    "BINOM.DIST(199,200,0.3,TRUE)",1
    FACT(70),11978571669969891796072783721689098736458938142546425857555362864628009582789845319680000000000000000
    "BINOM.DIST(1,3,0.5,FALSE)",0.375
    """
  expected = """
    4 cases: 4 fixed. The tolerance is 12 correct digits.

    Fixed: 4 cases
    line  formula                       old    new    answer                   cause
       2  COMBIN(10,3)                  #NUM!  120    120                      -
       3  BINOM.DIST(199,200,0.3,TRUE)  #NUM!  1      1                        -
       4  FACT(70)                      #NUM!  11978571669969891796072783721689098736458938142546425857555362864628009582789845319680000000000000000  1.1978571669969892E+100  -
       5  BINOM.DIST(1,3,0.5,FALSE)     #NUM!  0.375  0.375                    -

    """
  with_tool([("old.csv", olds), ("new.csv", news)], () => {
    expect run_command("compare old.csv new.csv") == CommandResult { stdout: expected }
    expect run_command("compare old.csv new.csv --csv").stdout
      .contains(",#NUM!,1,0.{"9".repeat(104)}734,0,104,fixed,")
  })
}

test "a very long cell only pushes its own line along" with scenarios {
  input = """
    formula,output
    "COMBIN(10,3)",7
    "BINOM.DIST(1,3,0.500000000000000000000000000000000000000000000000000000000,FALSE)",0.9
    FACT(5),60
    """
  expected = """
    3 cases: 0 passed, 3 failed. The tolerance is 12 correct digits.

    function    checked  failed  fewest digits
    FACT              1       1              0
    COMBIN            1       1              0
    BINOM.DIST        1       1              0

    Unexplained: 3 failures
    The output is far off, in no way that's recognized.
    line  formula       output  answer  digits
       2  COMBIN(10,3)  7       120          0
       3  BINOM.DIST(1,3,0.500000000000000000000000000000000000000000000000000000000,FALSE)  0.9     0.375        0
       4  FACT(5)       60      120          0

    """
  with_tool(() => {
    expect run_command("check -", input: input) == CommandResult { exit_code: 1, stdout: expected }
  })
}

test "a small inverse with a huge output gets its cause at once" with scenarios {
  answers = [6, 8, 11, 13, 15, 18, 20, 22, 25, 27, 29, 32]
  var rows = List.filled_by(answers.size, at => {
    ("\"NEGBINOM.INV({at + 3},0.3,0.5)\",3000000", "{answers[at]},0,fail,unexplained")
  })

  rows.push((`"NEGBINOM.INV(3,0.3,0.999999999999)",3000000`, "94,0,fail,near_jump"))
  rows.push((`"NEGBINOM.INV(3,0.3,0.999999998)",3000000`, "71,0,fail,unexplained"))
  rows.push((`"NEGBINOM.INV(3,0.3,0.5)",7`, "6,0,fail,off_by_one"))
  input = "formula,output\n" + rows.map(((given, _)) => "{given}\n").join("")
  expected = "formula,output,answer,correct_digits,verdict,cause\n"
    + rows.map(((given, found)) => "{given},{found}\n").join("")
  with_tool(() => {
    expect run_command("check - --csv", input: input)
      == CommandResult { exit_code: 1, stdout: expected }
  })
}
