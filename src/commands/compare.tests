import server/scenarios { CommandResult, run_command }
import ../main { refused, with_tool }

// The report.

test "compare counts each change, and lists the first six" with scenarios {
  olds = """
    formula,output
    "BINOM.INV(10,0.5,0.171875)",3
    FACT(5),120
    "BINOM.DIST(1,3,0.5,FALSE)",0.37500001
    "COMBIN(10,3)",120
    FACT(-1),1
    "BINOM.DIST.RANGE(100,0.3,90,100)",0
    FACT(171),#NUM!
    FACT(50),3.04140932017134E+64
    """
  news = """
    formula,output
    FACT(5),120
    FACT(50),#NUM!
    "BINOM.INV(10,0.5,0.171875)",4
    "BINOM.DIST(1,3,0.5,FALSE)",0.625
    FACT(-1),#NUM!
    "BINOM.DIST.RANGE(100,0.3,90,100)",4.47748211E-36
    FACT(171),#NUM!
    "PERMUT(5,2)",21
    "PERMUT(5,3)",60
    """
  expected = """
    10 cases: 2 broken, 1 worse, 1 missing, 1 added failing, 1 fixed, 1 better, 1 added passing, 1 still failing, 1 still passing. The tolerance is 12 correct digits.

    Broken: 2 cases
    line  formula                     old                   new    answer                  cause
       3  FACT(50)                    3.04140932017134E+64  #NUM!  3.0414093201713378E+64  needless_error
       4  BINOM.INV(10,0.5,0.171875)  3                     4      3                       missed_tie

    Worse: 1 case
    line  formula                    old         new    answer  cause
       5  BINOM.DIST(1,3,0.5,FALSE)  0.37500001  0.625  0.375   wrong_tail

    Missing: 1 case
    line  formula       old  new  answer  cause
       5  COMBIN(10,3)  120  -    120     -

    Added failing: 1 case
    line  formula      old  new  answer  cause
       9  PERMUT(5,2)  -    21   20      off_by_one

    Fixed: 1 case
    line  formula   old  new    answer  cause
       6  FACT(-1)  1    #NUM!  #NUM!   -

    Better: 1 case
    line  formula                           old  new             answer                  cause
       7  BINOM.DIST.RANGE(100,0.3,90,100)  0    4.47748211E-36  4.4774821149017187E-36  short_output

    """
  with_tool([("old.csv", olds), ("new.csv", news)], () => {
    expect run_command("compare old.csv new.csv")
      == CommandResult { exit_code: 1, stdout: expected }
  })
}

test "known failures don't fail a comparison" with scenarios {
  olds = """
    id,formula,output,verdict
    a,"BINOM.INV(10,0.5,0.171875)",4,pass
    b,"BINOM.DIST(1,3,1/3,FALSE)",0.444444444444444,fail
    c,FACT(171),#NUM!,pass
    """
  news = """
    Output,Formula
    #NUM!,FACT(171)
    0.4444444444444,"BINOM.DIST(1,3,1/3,FALSE)"
    4,"BINOM.INV(10,0.5,0.171875)"
    6,FACT(3)
    """
  expected = """
    4 cases: 1 added passing, 2 still failing, 1 still passing. The tolerance is 12 correct digits.

    """
  with_tool([("old.csv", olds), ("new.csv", news)], () => {
    expect run_command("compare old.csv -", input: news) == CommandResult { stdout: expected }
  })
}

test "compare grades both files at the tolerance" with scenarios {
  olds = """
    formula,output
    "BINOM.DIST(1,3,1/3,FALSE)",0.444444444444444
    "COMBIN(40,20)",137846528820
    """
  news = """
    formula,output
    "BINOM.DIST(1,3,1/3,FALSE)",0.44444
    "COMBIN(40,20)",137846528821
    """
  expected = """
    2 cases: 1 broken, 1 still passing. The tolerance is 3 correct digits.

    Broken: 1 case
    line  formula        old           new           answer        cause
       3  COMBIN(40,20)  137846528820  137846528821  137846528820  off_by_one

    """
  with_tool([("old.csv", olds), ("new.csv", news)], () => {
    expect run_command("compare old.csv new.csv --tolerance 3")
      == CommandResult { exit_code: 1, stdout: expected }
  })
}

test "compare shortens the long chance of a row that passes" with scenarios {
  olds = """
    formula,output
    "COMBIN(10,3)",#NUM!
    "BINOM.DIST(199,200,0.3,TRUE)",#NUM!
    FACT(70),#NUM!
    "BINOM.DIST(1,3,0.5,FALSE)",#NUM!
    """
  news = """
    formula,output
    "COMBIN(10,3)",120
    "BINOM.DIST(199,200,0.3,TRUE)",1
    FACT(70),11978571669969891796072783721689098736458938142546425857555362864628009582789845319680000000000000000
    "BINOM.DIST(1,3,0.5,FALSE)",0.375
    """
  expected = """
    4 cases: 4 fixed. The tolerance is 12 correct digits.

    Fixed: 4 cases
    line  formula                       old    new    answer                   cause
       2  COMBIN(10,3)                  #NUM!  120    120                      -
       3  BINOM.DIST(199,200,0.3,TRUE)  #NUM!  1      1                        -
       4  FACT(70)                      #NUM!  11978571669969891796072783721689098736458938142546425857555362864628009582789845319680000000000000000  1.1978571669969892E+100  -
       5  BINOM.DIST(1,3,0.5,FALSE)     #NUM!  0.375  0.375                    -

    """
  with_tool([("old.csv", olds), ("new.csv", news)], () => {
    expect run_command("compare old.csv new.csv") == CommandResult { stdout: expected }
    expect run_command("compare old.csv new.csv --csv").stdout
      .contains(",#NUM!,1,0.{"9".repeat(104)}734,0,104,fixed,")
  })
}

// Pairing rows, and ranking two failures.

test "compare pairs rows by value, and repeats in order" with scenarios {
  olds = """
    formula,output
    "BINOM.INV(10,0.5,0.3)",4
    FACT(4),24
    FACT(4),25
    "BINOM.DIST(1,2,0.5,TRUE)",0.75
    FACT(4),24
    "COMBIN(5,2)",10
    "BINOM.DIST(1,2,0.1,FALSE)",0.18
    """
  news = """
    formula,output
    "CRITBINOM(10,0.5,0.3)",4
    "BINOM.INV(10.5,0.5,0.3)",4
    =binom.inv(10; 1/2; 0.30),4
    FACT(4.0),25
    FACT(8/2),24
    "BINOM.DIST(1,2,5E-1,1)",0.75
    "COMBIN(5,3)",10
    "BINOM.DIST(1,2,0.10000000000000000001,FALSE)",0.18
    """
  expected = """
    formula,old_line,new_line,old_output,new_output,answer,old_digits,new_digits,change,cause
    "CRITBINOM(10,0.5,0.3)",,2,,4,4,,exact,added_passing,
    "BINOM.INV(10.5,0.5,0.3)",,3,,4,4,,exact,added_passing,
    =binom.inv(10; 1/2; 0.30),2,4,4,4,4,exact,exact,still_passing,
    FACT(4.0),3,5,24,25,24,exact,1,broken,off_by_one
    FACT(8/2),4,6,25,24,24,1,exact,fixed,
    "BINOM.DIST(1,2,5E-1,1)",5,7,0.75,0.75,0.75,exact,exact,still_passing,
    "COMBIN(5,3)",,8,,10,10,,exact,added_passing,
    "BINOM.DIST(1,2,0.10000000000000000001,FALSE)",,9,,0.18,0.180000000000000000016,,19,added_passing,
    FACT(4),6,,24,,24,exact,,missing,
    "COMBIN(5,2)",7,,10,,10,exact,,missing,
    "BINOM.DIST(1,2,0.1,FALSE)",8,,0.18,,0.18,exact,,missing,

    """
  with_tool([("old.csv", olds), ("new.csv", news)], () => {
    expect run_command("compare old.csv new.csv --csv")
      == CommandResult { exit_code: 1, stdout: expected }
  })
}

test "a wrong number is worse if it's enough further from the answer" with scenarios {
  olds = """
    formula,output
    "BINOM.DIST(1,3,0.5,FALSE)",0.3750001
    "BINOM.DIST(2,3,0.5,FALSE)",0.3750001
    "BINOM.DIST(0,3,0.5,FALSE)",0.12501
    "BINOM.INV(10,0.5,0.3)",5
    "CRITBINOM(10,0.5,0.3)",5
    FACT(5),121
    FACT(6),721
    "HYPGEOM.DIST(3,4,2,20,FALSE)",1E-17
    "COMBIN(378079,3)",9.00726562589300E+15
    """
  news = """
    formula,output
    "BINOM.DIST(1,3,0.5,FALSE)",0.374999
    "BINOM.DIST(2,3,0.5,FALSE)",0.37500099999999999999
    "BINOM.DIST(0,3,0.5,FALSE)",0.125001
    "BINOM.INV(10,0.5,0.3)",6
    "CRITBINOM(10,0.5,0.3)",3
    FACT(5),129
    FACT(6),730
    "HYPGEOM.DIST(3,4,2,20,FALSE)",1E-16
    "COMBIN(378079,3)",9.00726562589208E+15
    """
  expected = """
    formula,old_line,new_line,old_output,new_output,answer,old_digits,new_digits,change,cause
    "BINOM.DIST(1,3,0.5,FALSE)",2,2,0.3750001,0.374999,0.375,6,5,worse,unexplained
    "BINOM.DIST(2,3,0.5,FALSE)",3,3,0.3750001,0.37500099999999999999,0.375,6,5,still_failing,unexplained
    "BINOM.DIST(0,3,0.5,FALSE)",4,4,0.12501,0.125001,0.125,4,5,better,unexplained
    "BINOM.INV(10,0.5,0.3)",5,5,5,6,4,0,0,worse,unexplained
    "CRITBINOM(10,0.5,0.3)",6,6,5,3,4,0,0,still_failing,off_by_one
    FACT(5),7,7,121,129,120,2,1,still_failing,unexplained
    FACT(6),8,8,721,730,720,2,1,worse,unexplained
    "HYPGEOM.DIST(3,4,2,20,FALSE)",9,9,1E-17,1E-16,0,0,0,worse,unexplained
    "COMBIN(378079,3)",10,10,9.00726562589300E+15,9.00726562589208E+15,9007265625892079,12,15,broken,short_output

    """
  with_tool([("old.csv", olds), ("new.csv", news)], () => {
    expect run_command("compare old.csv new.csv --csv")
      == CommandResult { exit_code: 1, stdout: expected }
  })
}

test "an error is worse by its correct digits, and #NAME? is worst" with scenarios {
  olds = """
    formula,output
    FACT(5),#NUM!
    FACT(-1),#NAME?
    FACT(-2),#NUM!
    FACT(-3),1
    FACT(6),721
    FACT(7),#NUM!
    FACT(8),#VALUE!
    FACT(9),#NAME?
    """
  news = """
    formula,output
    FACT(5),#NAME?
    FACT(-1),1
    FACT(-2),#NAME?
    FACT(-3),1000
    FACT(6),#NUM!
    FACT(7),1
    FACT(8),NaN
    FACT(9),#name?
    """
  expected = """
    formula,old_line,new_line,old_output,new_output,answer,old_digits,new_digits,change,cause
    FACT(5),2,2,#NUM!,#NAME?,120,0,0,worse,unknown_function
    FACT(-1),3,3,#NAME?,1,#NUM!,0,0,better,accepted_invalid
    FACT(-2),4,4,#NUM!,#NAME?,#NUM!,exact,0,broken,unknown_function
    FACT(-3),5,5,1,1000,#NUM!,0,0,still_failing,accepted_invalid
    FACT(6),6,6,721,#NUM!,720,2,0,worse,needless_error
    FACT(7),7,7,#NUM!,1,5040,0,0,still_failing,unexplained
    FACT(8),8,8,#VALUE!,NaN,40320,0,0,still_failing,needless_error
    FACT(9),9,9,#NAME?,#name?,362880,0,0,still_failing,unknown_function

    """
  with_tool([("old.csv", olds), ("new.csv", news)], () => {
    expect run_command("compare - new.csv --csv", input: olds)
      == CommandResult { exit_code: 1, stdout: expected }
  })
}

// Files and rows that can't be used.

test "compare prints nothing if a file can't be used, and names it" with scenarios {
  with_tool([("old.csv", "formula,output\n"), ("new.csv", "formula,output\nFACT(3),6\n")], () => {
    expect run_command("compare old.csv new.csv") == refused("old.csv: the file has no cases")
    expect run_command("compare new.csv old.csv") == refused("old.csv: the file has no cases")
    expect run_command("compare new.csv gone") == refused("gone: no such file or folder")
    expect run_command("compare new.csv -", input: [0xff]) == refused("-: the file isn't UTF-8")
    expect run_command("compare - new.csv", input: "formula\nFACT(3)\n")
      == refused("-: the first row names no 'output' column")
    expect run_command("compare old.csv gone")
      == refused("old.csv: the file has no cases\nanswerkey: gone: no such file or folder")
    expect run_command("compare - -", input: "formula,output\nFACT(3),6\n")
      == refused("only one of the files can be -")
  })
}

test "compare names the file, line and reason of each row that it can't check" with scenarios {
  olds = "formula,output\nFACT(3),6\nFACT(1E15),1\nFACT(4),24\n"
  news = "formula,output\nFACT(1E15),1\n,\nFACT(3),\nFACT(4),24\n"
  with_tool([("old.csv", olds), ("new.csv", news)], () => {
    expect run_command("compare old.csv -", input: news) == CommandResult {
      exit_code: 2,
      stdout: "3 cases: 1 still passing, 2 not checked. The tolerance is 12 correct digits.\n",
      stderr: """
        answerkey: old.csv: line 3: too large to compute exactly without raising --max-work
        answerkey: -: line 2: too large to compute exactly without raising --max-work
        answerkey: -: line 4: there's no output

        """,
    }
  })
}

test "a case with a row that isn't checked still shows its other row" with scenarios {
  olds = """
    formula,output
    FACT(3),6
    FACT(4),#####
    FACT(x),1
    FACT(5),120
    """
  news = """
    formula,output
    FACT(3),
    FACT(4),24
    FACT(x),1
    FACT(5),121
    """
  expected = """
    formula,old_line,new_line,old_output,new_output,answer,old_digits,new_digits,change,cause
    FACT(3),2,2,6,,,exact,,not_checked,
    FACT(4),3,3,#####,24,24,,exact,not_checked,
    FACT(x),,4,,1,,,,not_checked,
    FACT(5),5,5,120,121,120,exact,2,broken,off_by_one
    FACT(x),4,,1,,,,,not_checked,

    """
  with_tool([("old.csv", olds), ("new.csv", news)], () => {
    expect run_command("compare old.csv new.csv --csv") == CommandResult {
      exit_code: 2,
      stdout: expected,
      stderr: """
        answerkey: new.csv: line 2: there's no output
        answerkey: old.csv: line 3: the output '#####' isn't a number or an error
        answerkey: new.csv: line 4: the argument 'x' isn't a number, TRUE or FALSE
        answerkey: old.csv: line 4: the argument 'x' isn't a number, TRUE or FALSE

        """,
    }
  })
}
