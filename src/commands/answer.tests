import server/scenarios { CommandResult, run_command }
import ../main { refused, with_tool }

// Runs `command` on these formulas, and expects each one's answer.
fn expect_answers(command: Str, cases: [(Str, Str)]) {
  formulas = cases.map(((call, _)) => "'{call}'").join(" ")
  answers = cases.map(((_, answer)) => "{answer}\n").join("")
  expect run_command("{command} {formulas}") == CommandResult { stdout: answers }
}

test "answer prints a line for each formula" with scenarios {
  with_tool(() => {
    expect run_command("answer 'HYPGEOM.DIST(1,4,8,20,FALSE)' 'FACT(-1)'")
      == CommandResult { stdout: "0.36326109391124871\n#NUM!\n" }
    expect run_command("answer --digits 3 'BINOM.DIST(0,2000,0.5,TRUE)' 'FACT(20)'")
      == CommandResult { stdout: "8.71E-603\n2432902008176640000\n" }
    expect run_command("answer --fraction 'BINOM.DIST(1,3,0.1,TRUE)'")
      == CommandResult { stdout: "243/250\n" }
  })
}

test "--digits rounds a chance's tie to even, and leaves a whole number alone" with scenarios {
  with_tool(() => {
    expect_answers("answer --digits 2", [
      ("BINOM.DIST(0,3,0.5,FALSE)", "0.12"),
      ("BINOM.DIST(1,3,0.5,FALSE)", "0.38"),
      ("BINOM.DIST(0,20,0.5,FALSE)", "9.5E-7"),
      ("FACT(10)", "3628800"),
    ])
  })
}

test "a formula with no answer doesn't stop the others" with scenarios {
  with_tool(() => {
    expect run_command("answer 'FACT(1E15)' 'FACT(3)'") == CommandResult {
      ..refused("FACT(1E15): too large to compute exactly without raising --max-work"),
      stdout: "\n6\n",
    }
  })
}

test "a huge case that's only near an edge, or has too long an argument, is refused"
    with scenarios {
  with_tool(() => {
    near = ["BINOM.DIST(999999999,1E9,0.5,TRUE)", "HYPGEOM.DIST(1E9,1.5E9,1.5E9,2E9,TRUE)"]
    reason = "too large to compute exactly without raising --max-work"
    expect run_command("answer '{near[0]}' '{near[1]}' 'BINOM.DIST(1E9,1E9,0.5,TRUE)'")
      == CommandResult {
        exit_code: 2,
        stdout: "\n\n1\n",
        stderr: near.map(call => "answerkey: {call}: {reason}\n").join(""),
      }

    expect run_command("answer 'BINOM.INV(1E999999999,0.5,0)'")
      == CommandResult { ..refused("BINOM.INV(1E999999999,0.5,0): {reason}"), stdout: "\n" }
  })
}

test "a huge inverse is answered if it's invalid, or its target is 0 or 1" with scenarios {
  with_tool(() => {
    expect_answers("answer", [
      ("NEGBINOM.INV(1E9,0.5,1)", "#NUM!"),
      ("BINOM.INV(1E9,0.5,0)", "0"),
      ("NEGBINOM.INV(1E9,0.5,0)", "0"),
      ("HYPGEOM.INV(1.5E9,1.5E9,2E9,0)", "0"),
      ("CRITBINOM(3E9,0.3,1)", "3000000000"),
      ("BINOM.INV(1E9,0,1)", "0"),
      ("HYPGEOM.INV(1E9,5E8,2E9,1)", "500000000"),
      ("HYPGEOM.INV(4E8,5E8,2E9,1)", "400000000"),
    ])
  })
}

test "a huge chance is answered if it takes in every count or none" with scenarios {
  with_tool(() => {
    expect_answers("--max-work 1 answer", [
      ("BINOM.DIST(2147483648,2147483648,0.5,TRUE)", "1"),
      ("BINOM.DIST.RT(1E9,1E9,0.5)", "0"),
      ("BINOM.DIST.RANGE(1E30,1/3,0,1E30)", "1"),
      ("HYPGEOM.DIST(5E8,1E9,5E8,2E9,TRUE)", "1"),
      ("HYPGEOMDIST(500000001,1E9,5E8,2E9)", "0"),
      ("HYPGEOM.DIST(999999999,1.5E9,1.5E9,2E9,TRUE)", "0"),
      ("HYPGEOM.DIST.RT(999999999,1.5E9,1.5E9,2E9)", "1"),
    ])
  })
}

test "--digits only counts against --max-work if there's something to round" with scenarios {
  with_tool(() => {
    command = "--max-work 1 answer --digits 2000000"
    expect_answers(command, [
      ("FACT(-1)", "#NUM!"),
      ("BINOM.INV(3,0.5,1)", "3"),
      ("BINOM.DIST(3,3,0.5,TRUE)", "1"),
      ("BINOM.DIST.RT(3,3,0.5)", "0"),
    ])
    expect run_command("{command} 'BINOM.DIST(1,1,1/3,FALSE)'").stderr.contains("--max-work")
  })
}
