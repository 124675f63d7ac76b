// What `check` and `compare` make of arguments that are stored as doubles, with and
// without --doubles.
import server/scenarios { CommandResult, run_command }
import ../main { with_tool }

test "--doubles passes the outputs that only failed because of their stored arguments"
    with scenarios {
  input = """
    formula,output
    "BINOM.DIST(0,1,0.999999999,FALSE)",9.99999971718069E-10
    "COMBIN(10,3)",120
    "NEGBINOM.DIST(1,37,0.99999994,FALSE)",2.21999507043682E-06
    """
  allowed = """
    3 cases: 3 passed, 0 failed. The tolerance is 12 correct digits, for the arguments as typed or as doubles.

    function       checked  failed  fewest digits
    COMBIN               1       0          exact
    BINOM.DIST           1       0              7
    NEGBINOM.DIST        1       0              9

    """
  strict = """
    3 cases: 1 passed, 2 failed. The tolerance is 12 correct digits.

    function       checked  failed  fewest digits
    COMBIN               1       0          exact
    BINOM.DIST           1       1              7
    NEGBINOM.DIST        1       1              9

    Inputs rounded to doubles: 2 failures
    The output is right for the doubles that are nearest to the arguments.
    line  formula                               output                answer                 digits
       2  BINOM.DIST(0,1,0.999999999,FALSE)     9.99999971718069E-10  1E-9                        7
       4  NEGBINOM.DIST(1,37,0.99999994,FALSE)  2.21999507043682E-06  2.2199950716053227E-6       9

    """
  with_tool([("cases.csv", input)], () => {
    expect run_command("check cases.csv --doubles") == CommandResult { stdout: allowed }
    expect run_command("check cases.csv") == CommandResult { exit_code: 1, stdout: strict }
  })
}

test "--doubles keeps the answer, the digits and a failure's cause" with scenarios {
  input = """
    formula,output
    "BINOM.DIST(0,1,0.999999999,FALSE)",1E-9
    "BINOM.DIST(0,1,0.999999999,FALSE)",9.99999971718069E-10
    "BINOM.DIST(0,1,0.999999999,FALSE)",9.99999985E-10
    "BINOM.DIST(0,1,0.999999999,FALSE)",9.9999997E-10
    "BINOM.DIST(0,1,2999999999/3000000000,FALSE)",3.33333360913457E-10
    "BINOM.DIST(0,2000,0.5,TRUE)",0
    """
  expected = """
    formula,output,answer,correct_digits,verdict,cause
    "BINOM.DIST(0,1,0.999999999,FALSE)",1E-9,1E-9,exact,pass,
    "BINOM.DIST(0,1,0.999999999,FALSE)",9.99999971718069E-10,1E-9,7,pass,
    "BINOM.DIST(0,1,0.999999999,FALSE)",9.99999985E-10,1E-9,7,fail,lost_precision
    "BINOM.DIST(0,1,0.999999999,FALSE)",9.9999997E-10,1E-9,7,fail,lost_precision
    "BINOM.DIST(0,1,2999999999/3000000000,FALSE)",3.33333360913457E-10,3.3333333333333333E-10,7,pass,
    "BINOM.DIST(0,2000,0.5,TRUE)",0,8.7098098162172167E-603,0,fail,beyond_doubles

    """
  with_tool(() => {
    expect run_command("check - --doubles --csv", input: input)
      == CommandResult { exit_code: 1, stdout: expected }
  })
}

test "--doubles holds the stored arguments' answer to the same tolerance" with scenarios {
  input = """
    formula,output
    "BINOM.DIST(30,31,0.9999999995,TRUE)",1.55000011662257E-08
    "BINOM.DIST(30,31,0.9999999995,TRUE)",1.55000011662255E-08
    """
  expected = """
    formula,output,answer,correct_digits,verdict,cause
    "BINOM.DIST(30,31,0.9999999995,TRUE)",1.55000011662257E-08,1.5499999883750001E-8,7,pass,
    "BINOM.DIST(30,31,0.9999999995,TRUE)",1.55000011662255E-08,1.5499999883750001E-8,7,fail,lost_precision

    """
  with_tool(() => {
    expect run_command("check - --doubles --tolerance 14 --csv", input: input)
      == CommandResult { exit_code: 1, stdout: expected }
  })
}

test "--doubles applies to inverses, counts and invalid arguments" with scenarios {
  input = """
    formula,output
    "BINOM.INV(100,0.5,0.99999999999999999)",100
    "BINOM.INV(100,0.5,0.99999999999999999)",95
    "NEGBINOM.INV(3,0.5,0.99999999999999999)",#NUM!
    "BINOM.DIST(3,3,1.00000000000000001,FALSE)",1
    "BINOM.DIST(0,3,0.99999999999999999,FALSE)",0
    FACT(4.99999999999999999),120
    "COMBIN(1E400,0)",#NUM!
    """
  expected = """
    formula,output,answer,correct_digits,verdict,cause
    "BINOM.INV(100,0.5,0.99999999999999999)",100,90,0,pass,
    "BINOM.INV(100,0.5,0.99999999999999999)",95,90,1,fail,near_jump
    "NEGBINOM.INV(3,0.5,0.99999999999999999)",#NUM!,65,0,pass,
    "BINOM.DIST(3,3,1.00000000000000001,FALSE)",1,#NUM!,0,pass,
    "BINOM.DIST(0,3,0.99999999999999999,FALSE)",0,1E-51,0,pass,
    FACT(4.99999999999999999),120,24,0,pass,
    "COMBIN(1E400,0)",#NUM!,1,0,pass,

    """
  with_tool(() => {
    expect run_command("check - --doubles --csv", input: input)
      == CommandResult { exit_code: 1, stdout: expected }
  })
}

test "--doubles passes just the stored inverse, even if it's several counts higher" with scenarios {
  input = """
    formula,output
    "NEGBINOM.INV(1,0.1,0.99999999999999984)",345
    "NEGBINOM.INV(1,0.1,0.99999999999999984)",348
    "NEGBINOM.INV(1,0.1,0.99999999999999984)",349
    "NEGBINOM.INV(1,0.1,0.99999999999999984)",1000000
    """
  expected = """
    formula,output,answer,correct_digits,verdict,cause
    "NEGBINOM.INV(1,0.1,0.99999999999999984)",345,345,exact,pass,
    "NEGBINOM.INV(1,0.1,0.99999999999999984)",348,345,2,pass,
    "NEGBINOM.INV(1,0.1,0.99999999999999984)",349,345,1,fail,near_jump
    "NEGBINOM.INV(1,0.1,0.99999999999999984)",1000000,345,0,fail,near_jump

    """
  with_tool(() => {
    expect run_command("check - --csv --doubles", input: input)
      == CommandResult { exit_code: 1, stdout: expected }
  })
}

test "an output that's only near the stored arguments' answer has lost precision" with scenarios {
  input = """
    formula,output
    "BINOM.DIST(0,1,0.999999999999994,FALSE)",5.99520012345678E-15
    "BINOM.DIST(0,1,0.999999999,FALSE)",9.999999719E-10
    "BINOM.INV(3,0.8,0.488)",3
    """
  expected = """
    3 cases: 0 passed, 3 failed. The tolerance is 12 correct digits, for the arguments as typed or as doubles.

    function    checked  failed  fewest digits
    BINOM.DIST        2       2              3
    BINOM.INV         1       1              0

    Lost precision: 2 failures
    The first digits are right, so rounding errors probably built up.
    line  formula                                  output                answer  digits
       2  BINOM.DIST(0,1,0.999999999999994,FALSE)  5.99520012345678E-15  6E-15        3
       3  BINOM.DIST(0,1,0.999999999,FALSE)        9.999999719E-10       1E-9         7

    Inputs rounded to doubles: 1 failure
    The output is right for the doubles that are nearest to the arguments.
    line  formula                 output  answer  digits
       4  BINOM.INV(3,0.8,0.488)  3       2            0

    """
  with_tool(() => {
    expect run_command("check - --doubles", input: input)
      == CommandResult { exit_code: 1, stdout: expected }
  })
}

test "the doubles get the blame just within the tolerance of their answer" with scenarios {
  input = """
    formula,output
    "BINOM.DIST(0,1,0.999999999999994,FALSE)",5.99520012345678E-15
    "BINOM.DIST(0,1,0.999999999999994,FALSE)",5.99520433297585E-15
    "BINOM.DIST(0,1,0.999999999,FALSE)",9.99999971719E-10
    "BINOM.DIST(0,1,0.999999999,FALSE)",9.9999997172E-10
    """
  expected = """
    formula,output,answer,correct_digits,verdict,cause
    "BINOM.DIST(0,1,0.999999999999994,FALSE)",5.99520012345678E-15,6E-15,3,fail,lost_precision
    "BINOM.DIST(0,1,0.999999999999994,FALSE)",5.99520433297585E-15,6E-15,3,fail,input_rounding
    "BINOM.DIST(0,1,0.999999999,FALSE)",9.99999971719E-10,1E-9,7,fail,input_rounding
    "BINOM.DIST(0,1,0.999999999,FALSE)",9.9999997172E-10,1E-9,7,fail,lost_precision

    """
  with_tool(() => {
    expect run_command("check - --csv", input: input)
      == CommandResult { exit_code: 1, stdout: expected }
  })
}

test "compare --doubles applies to both files" with scenarios {
  olds = """
    formula,output
    "BINOM.DIST(0,1,0.999999999,FALSE)",1E-9
    "BINOM.DIST(30,31,0.9999999995,TRUE)",1.55000011662257E-08
    "NEGBINOM.DIST(1,37,0.99999994,FALSE)",2.22E-06
    """
  news = """
    formula,output
    "BINOM.DIST(0,1,0.999999999,FALSE)",9.99999971718069E-10
    "BINOM.DIST(30,31,0.9999999995,TRUE)",1.55E-08
    "NEGBINOM.DIST(1,37,0.99999994,FALSE)",2.21999507043682E-06
    """
  expected = """
    3 cases: 1 broken, 1 fixed, 1 still passing. The tolerance is 12 correct digits, for the arguments as typed or as doubles.

    Broken: 1 case
    line  formula                              old                   new       answer                 cause
       3  BINOM.DIST(30,31,0.9999999995,TRUE)  1.55000011662257E-08  1.55E-08  1.5499999883750001E-8  short_output

    Fixed: 1 case
    line  formula                               old       new                   answer                 cause
       4  NEGBINOM.DIST(1,37,0.99999994,FALSE)  2.22E-06  2.21999507043682E-06  2.2199950716053227E-6  -

    """
  with_tool([("old.csv", olds), ("new.csv", news)], () => {
    expect run_command("compare old.csv new.csv --doubles")
      == CommandResult { exit_code: 1, stdout: expected }
  })
}

test "a pass by the stored arguments doesn't fail a comparison" with scenarios {
  olds = """
    formula,output
    "BINOM.DIST(0,1,0.999999999,FALSE)",1E-9
    "COMBIN(10,3)",100
    """
  news = """
    formula,output
    "BINOM.DIST(0,1,0.999999999,FALSE)",9.99999971718069E-10
    "COMBIN(10,3)",100
    "NEGBINOM.DIST(1,37,0.99999994,FALSE)",2.21999507043682E-06
    """
  expected = """
    formula,old_line,new_line,old_output,new_output,answer,old_digits,new_digits,change,cause
    "BINOM.DIST(0,1,0.999999999,FALSE)",2,2,1E-9,9.99999971718069E-10,1E-9,exact,7,still_passing,
    "COMBIN(10,3)",3,3,100,100,120,0,0,still_failing,unexplained
    "NEGBINOM.DIST(1,37,0.99999994,FALSE)",,4,,2.21999507043682E-06,2.2199950716053227E-6,,9,added_passing,

    """
  with_tool([("old.csv", olds), ("new.csv", news)], () => {
    expect run_command("compare old.csv - --doubles --csv", input: news)
      == CommandResult { stdout: expected }
  })
}

test "compare shortens the long chance of a row that only passes by --doubles" with scenarios {
  call = "BINOM.DIST(1,1,0.500000000000000000000000000000000000000000001,FALSE)"
  (olds, news) = ("formula,output\n\"{call}\",#NUM!\n", "formula,output\n\"{call}\",0.5\n")
  expected = """
    1 case: 1 fixed. The tolerance is 50 correct digits, for the arguments as typed or as doubles.
    
    Fixed: 1 case
    line  formula                                                                old    new  answer  cause
       2  BINOM.DIST(1,1,0.500000000000000000000000000000000000000000001,FALSE)  #NUM!  0.5  0.5     -

    """
  with_tool([("old.csv", olds), ("new.csv", news)], () => {
    expect run_command("compare old.csv new.csv --doubles --tolerance 50")
      == CommandResult { stdout: expected }
  })
}
