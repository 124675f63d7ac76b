import server/scenarios { CommandResult, run_command }
import ../main { refused, with_tool }

// The report.

const outputs = """
  formula,output
  "BINOM.DIST(1,3,1/3,FALSE)",0.444444444444444
  "BINOM.DIST(2,3,1/3,FALSE)",0.2222222
  "COMBIN(50,25)",126410606437753
  FACT(171),#NUM!
  """

test "check sums up each function and groups the failures" with scenarios {
  expected = """
    4 cases: 1 passed, 3 failed. The tolerance is 12 correct digits.

    function    checked  failed  fewest digits
    FACT              1       1              0
    COMBIN            1       1             14
    BINOM.DIST        2       1              7

    Off by one: 1 failure
    A whole number is one too high or too low.
    line  formula        output           answer           digits
       4  COMBIN(50,25)  126410606437753  126410606437752      14

    Too few digits shown: 1 failure
    The output is right as far as it goes. Export it with more digits.
    line  formula                    output     answer               digits
       3  BINOM.DIST(2,3,1/3,FALSE)  0.2222222  0.22222222222222222       7

    Beyond a double's range: 1 failure
    The answer is above 1.8E+308 or below 2.2E-308.
    line  formula    output  answer                   digits
       5  FACT(171)  #NUM!   1.2410180702176678E+309       0

    """
  with_tool(() => {
    expect run_command("check -", input: outputs)
      == CommandResult { exit_code: 1, stdout: expected }
    expect run_command("check - --tolerance 1", input: outputs).stdout
      .starts_with("4 cases: 2 passed, 2 failed.")
    expect run_command("check -", input: "formula,output\nFACT(3),6\n").exit_code == 0
  })
}

test "unknown functions come first in the report" with scenarios {
  input = "formula,output\nFACT(-2),1\nFACT(5),#NAME?\nFACT(-1),#NAME?\n\"COMBIN(5,2)\",10\n"
  expected = """
    4 cases: 1 passed, 3 failed. The tolerance is 12 correct digits.

    function  checked  failed  fewest digits
    FACT            3       3              0
    COMBIN          1       0          exact

    Unknown function: 2 failures
    The product doesn't know this function's name.
    line  formula   output  answer  digits
       3  FACT(5)   #NAME?  120          0
       4  FACT(-1)  #NAME?  #NUM!        0

    Invalid arguments accepted: 1 failure
    The answer is an error, but the output is a number.
    line  formula   output  answer  digits
       2  FACT(-2)  1       #NUM!        0

    """
  with_tool(() => {
    expect run_command("check -", input: input) == CommandResult { exit_code: 1, stdout: expected }
  })
}

test "a very long cell only pushes its own line along" with scenarios {
  input = """
    formula,output
    "COMBIN(10,3)",7
    "BINOM.DIST(1,3,0.500000000000000000000000000000000000000000000000000000000,FALSE)",0.9
    FACT(5),60
    """
  expected = """
    3 cases: 0 passed, 3 failed. The tolerance is 12 correct digits.

    function    checked  failed  fewest digits
    FACT              1       1              0
    COMBIN            1       1              0
    BINOM.DIST        1       1              0

    Unexplained: 3 failures
    The output is far off, in no way that's recognized.
    line  formula       output  answer  digits
       2  COMBIN(10,3)  7       120          0
       3  BINOM.DIST(1,3,0.500000000000000000000000000000000000000000000000000000000,FALSE)  0.9     0.375        0
       4  FACT(5)       60      120          0

    """
  with_tool(() => {
    expect run_command("check -", input: input) == CommandResult { exit_code: 1, stdout: expected }
  })
}

// Reading the file, and writing it back.

test "a case that can't be checked isn't a pass" with scenarios {
  with_tool([("cases.csv", "formula\nFACT(4)\n")], () => {
    input = "formula,output\nFACT(3),6\nFACT(3),7\nFACT(3),\nFACT(3),six\n"
    expect run_command("check - --csv", input: input) == CommandResult {
      exit_code: 2,
      stdout: """
        formula,output,answer,correct_digits,verdict,cause
        FACT(3),6,6,exact,pass,
        FACT(3),7,6,0,fail,off_by_one
        FACT(3),,,,not checked,
        FACT(3),six,,,not checked,

        """,
      stderr: """
        answerkey: line 4: there's no output
        answerkey: line 5: the output 'six' isn't a number or an error

        """,
    }

    expect run_command("check -", input: input).stdout
      .starts_with("4 cases: 1 passed, 1 failed, 2 not checked.")
    expect run_command("check -", input: "formula,output\n").exit_code == 2
    expect run_command("check cases.csv") == refused("the first row names no 'output' column")
  })
}

test "no verdict from an earlier run is left beside a new one" with scenarios {
  with_tool(() => {
    input = "formula,output,verdict,Verdict \nFACT(3),7,pass,pass\n"
    expect run_command("check - --csv", input: input).stdout == """
      formula,output,verdict,Verdict ,answer,correct_digits,cause
      FACT(3),7,fail,fail,6,0,off_by_one

      """
  })
}

test "a line of spaces is an empty line, and still counts in line numbers" with scenarios {
  input = " \nformula,output\nFACT(3),6\n \nFACT(4),24\n\t \r\nFACT(5),121\n  "
  expected = """
    3 cases: 2 passed, 1 failed. The tolerance is 12 correct digits.

    function  checked  failed  fewest digits
    FACT            3       1              2

    Off by one: 1 failure
    A whole number is one too high or too low.
    line  formula  output  answer  digits
       7  FACT(5)  121     120          2

    """
  with_tool([("old.csv", input), ("new.csv", input)], () => {
    expect run_command("check -", input: input) == CommandResult { exit_code: 1, stdout: expected }
    expect run_command("compare old.csv new.csv") == CommandResult {
      stdout: "3 cases: 1 still failing, 2 still passing. The tolerance is 12 correct digits.\n",
    }
  })
}

// Verdicts and causes. Those that depend on stored arguments are in doubles_option.tests.

test "#NAME? fails even where another error would pass" with scenarios {
  with_tool(() => {
    input = """
      formula,output
      FACT(-1),#NAME?
      "COMBIN(2,3)",#name?
      FACT(5),#NAME?
      "BINOM.DIST(0,2000,0.5,TRUE)",#NAME?
      FACT(-2),#VALUE!
      FACT(-3),#NOM?
      FACT(6),#NUM!
      """
    expect run_command("check - --csv", input: input) == CommandResult {
      exit_code: 1,
      stdout: """
        formula,output,answer,correct_digits,verdict,cause
        FACT(-1),#NAME?,#NUM!,0,fail,unknown_function
        "COMBIN(2,3)",#name?,#NUM!,0,fail,unknown_function
        FACT(5),#NAME?,120,0,fail,unknown_function
        "BINOM.DIST(0,2000,0.5,TRUE)",#NAME?,8.7098098162172167E-603,0,fail,unknown_function
        FACT(-2),#VALUE!,#NUM!,exact,pass,
        FACT(-3),#NOM?,#NUM!,exact,pass,
        FACT(6),#NUM!,720,0,fail,needless_error

        """,
    }
  })
}

test "an error needs a letter from A to Z, and a count above 2^53 an exponent" with scenarios {
  input = """
    formula,output
    FACT(-1),#ZAHL!
    FACT(-1),#ЧИСЛО!
    FACT(23),2.5852016738884978E+22
    FACT(23),25852016738884978212864
    """
  expected = """
    formula,output,answer,correct_digits,verdict,cause
    FACT(-1),#ZAHL!,#NUM!,exact,pass,
    FACT(-1),#ЧИСЛО!,,,not checked,
    FACT(23),2.5852016738884978E+22,25852016738884976640000,16,pass,
    FACT(23),25852016738884978212864,25852016738884976640000,16,fail,rounded_count

    """
  with_tool(() => {
    expect run_command("check - --csv", input: input) == CommandResult {
      ..refused("line 3: the output '#ЧИСЛО!' isn't a number or an error"),
      stdout: expected,
    }
  })
}

test "a count above 2^53 fails at one off, though further off may pass" with scenarios {
  with_tool(() => {
    input = """
      formula,output
      "COMBIN(378079,3)",9.00726562589208E+15
      "COMBIN(378079,3)",9.00726562589300E+15
      """
    expect run_command("check - --csv", input: input) == CommandResult {
      exit_code: 1,
      stdout: """
        formula,output,answer,correct_digits,verdict,cause
        "COMBIN(378079,3)",9.00726562589208E+15,9007265625892079,15,fail,short_output
        "COMBIN(378079,3)",9.00726562589300E+15,9007265625892079,12,pass,

        """,
    }
  })
}

test "a huge case with an evident answer is graded like any other" with scenarios {
  with_tool(() => {
    input = """
      formula,output
      "NEGBINOM.INV(1E9,0.5,1)",#NUM!
      "NEGBINOM.INV(2E9,0.5,1)",5
      "BINOM.INV(1E9,0.5,0)",1
      "BINOM.INV(3E9,0.5,1)",3E+9
      "BINOM.DIST(3E9,3E9,0.5,TRUE)",#NUM!
      """
    expect run_command("check - --csv", input: input) == CommandResult {
      exit_code: 1,
      stdout: """
        formula,output,answer,correct_digits,verdict,cause
        "NEGBINOM.INV(1E9,0.5,1)",#NUM!,#NUM!,exact,pass,
        "NEGBINOM.INV(2E9,0.5,1)",5,#NUM!,0,fail,accepted_invalid
        "BINOM.INV(1E9,0.5,0)",1,0,0,fail,off_by_one
        "BINOM.INV(3E9,0.5,1)",3E+9,3000000000,exact,pass,
        "BINOM.DIST(3E9,3E9,0.5,TRUE)",#NUM!,1,0,fail,needless_error

        """,
    }
  })
}

test "a wrong chance gets the cause that fits it" with scenarios {
  input = """
    formula,output
    "BINOM.DIST(2,4,0.5,TRUE)",0.9375
    "BINOM.DIST(2,4,0.5,TRUE)",0.3125
    "BINOM.DIST(2,4,0.5,TRUE)",0.37500001
    "BINOM.DIST(2,4,0.5,TRUE)",0.69
    "BINOM.DIST.RT(9,10,0.1)",1.000000082740371E-10
    "BINOM.DIST(0,100,0.5,FALSE)",0
    """
  expected = """
    formula,output,answer,correct_digits,verdict,cause
    "BINOM.DIST(2,4,0.5,TRUE)",0.9375,0.6875,0,fail,boundary
    "BINOM.DIST(2,4,0.5,TRUE)",0.3125,0.6875,0,fail,wrong_tail
    "BINOM.DIST(2,4,0.5,TRUE)",0.37500001,0.6875,0,fail,cumulative_flag
    "BINOM.DIST(2,4,0.5,TRUE)",0.69,0.6875,2,fail,short_output
    "BINOM.DIST.RT(9,10,0.1)",1.000000082740371E-10,1E-10,7,fail,cancellation
    "BINOM.DIST(0,100,0.5,FALSE)",0,7.8886090522101181E-31,0,fail,early_underflow

    """
  with_tool(() => {
    expect run_command("check - --csv", input: input)
      == CommandResult { exit_code: 1, stdout: expected }
  })
}

test "a wrong inverse is blamed on a jump that's within a billionth of its target" with scenarios {
  input = """
    formula,output
    "BINOM.INV(4,0.5,0.3125)",2
    "BINOM.INV(4,0.5,0.3125000001)",1
    "BINOM.INV(4,0.5,0.3124999999)",2
    "BINOM.INV(4,0.5,0.312499999)",2
    "BINOM.INV(60,0.5,0.9999999999)",60
    "BINOM.INV(60,0.5,0.9999999999)",61
    "BINOM.INV(60,0.5,1)",55
    "BINOM.INV(60,0.5,1)",40
    "BINOM.INV(4,0.5,0.5)",2.5
    """
  expected = """
    formula,output,answer,correct_digits,verdict,cause
    "BINOM.INV(4,0.5,0.3125)",2,1,0,fail,missed_tie
    "BINOM.INV(4,0.5,0.3125000001)",1,2,0,fail,near_jump
    "BINOM.INV(4,0.5,0.3124999999)",2,1,0,fail,near_jump
    "BINOM.INV(4,0.5,0.312499999)",2,1,0,fail,off_by_one
    "BINOM.INV(60,0.5,0.9999999999)",60,53,0,fail,near_jump
    "BINOM.INV(60,0.5,0.9999999999)",61,53,0,fail,unexplained
    "BINOM.INV(60,0.5,1)",55,60,1,fail,near_jump
    "BINOM.INV(60,0.5,1)",40,60,0,fail,unexplained
    "BINOM.INV(4,0.5,0.5)",2.5,2,0,fail,unexplained

    """
  with_tool(() => {
    expect run_command("check - --csv", input: input)
      == CommandResult { exit_code: 1, stdout: expected }
  })
}

test "a small inverse with a huge output gets its cause at once" with scenarios {
  answers = [6, 8, 11, 13, 15, 18, 20, 22, 25, 27, 29, 32]
  var rows = List.filled_by(answers.size, at => {
    ("\"NEGBINOM.INV({at + 3},0.3,0.5)\",3000000", "{answers[at]},0,fail,unexplained")
  })

  rows.push((`"NEGBINOM.INV(3,0.3,0.999999999999)",3000000`, "94,0,fail,near_jump"))
  rows.push((`"NEGBINOM.INV(3,0.3,0.999999998)",3000000`, "71,0,fail,unexplained"))
  rows.push((`"NEGBINOM.INV(3,0.3,0.5)",7`, "6,0,fail,off_by_one"))
  input = "formula,output\n" + rows.map(((given, _)) => "{given}\n").join("")
  expected = "formula,output,answer,correct_digits,verdict,cause\n"
    + rows.map(((given, found)) => "{given},{found}\n").join("")
  with_tool(() => {
    expect run_command("check - --csv", input: input)
      == CommandResult { exit_code: 1, stdout: expected }
  })
}
