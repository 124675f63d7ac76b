// These tests run the real main on a simulated machine.
import server/scenarios { CommandResult, run_command, start_command }

fn with_tool(scene: fn()) {
  scenarios.run(main, autostart: false, files: [("cases.csv", "formula\nFACT(4)\n")], scene)
}

fn refused(message: Str) -> CommandResult {
  CommandResult { exit_code: 2, stderr: "answerkey: {message}\n" }
}

test "answer prints a line for each formula" with scenarios {
  with_tool(() => {
    expect run_command("answer 'HYPGEOM.DIST(1,4,8,20,FALSE)' 'FACT(-1)'")
      == CommandResult { stdout: "0.36326109391124871\n#NUM!\n" }
    expect run_command("answer --digits 3 'BINOM.DIST(0,2000,0.5,TRUE)' 'FACT(20)'")
      == CommandResult { stdout: "8.71E-603\n2432902008176640000\n" }
    expect run_command("answer --fraction 'BINOM.DIST(1,3,0.1,TRUE)'")
      == CommandResult { stdout: "243/250\n" }
  })
}

test "a formula with no answer doesn't stop the others" with scenarios {
  with_tool(() => {
    expect run_command("answer 'FACT(1E15)' 'FACT(3)'") == CommandResult {
      ..refused("FACT(1E15): too large to compute exactly without raising --max-work"),
      stdout: "\n6\n",
    }
  })
}

test "key adds a column of answers, and keeps the other columns" with scenarios {
  with_tool(() => {
    expect run_command("key cases.csv") == CommandResult { stdout: "formula,answer\nFACT(4),24\n" }
    input = "\u{feff}id,Answer, Formula\r\na,old,\"COMBIN(5,2)\"\r\n,,\r\nb,old,SUM(1)\r\n"
    expect run_command("key -", input: input) == CommandResult {
      ..refused("line 4: there's no function named 'SUM'"),
      stdout: "id,Answer, Formula\na,10,\"COMBIN(5,2)\"\nb,,SUM(1)\n",
    }
  })
}

test "a file that can't be used is refused" with scenarios {
  with_tool(() => {
    expect run_command("key missing") == refused("\"missing\": no such file or folder")
    expect run_command("key -", input: "") == refused("the first row names no 'formula' column")
    expect run_command("key -", input: "formula,FORMULA\n")
      == refused("the first row names two 'formula' columns")
    expect run_command("key -", input: [0xff]) == refused("the file isn't UTF-8")
    expect run_command("key -", input: "formula\nCOMBIN(5,2)\n").stderr.contains("needs quotes")
  })
}

test "a reader that goes away ends the tool with 141" with scenarios {
  with_tool(() => {
    process = start_command("key cases.csv")
    process.close_output()
    expect process.wait_for_exit(1m) == 141
  })
}
