// Runs the real main on a simulated machine. The tests here are of what all the commands share, and
// each command's own are beside it in commands/.
import server/scenarios { CommandResult, run_command, start_command }

// Runs `scene` on a machine that has the tool and these files.
pub fn with_tool(files: [(Str, [u8])] = [], scene: fn()) {
  scenarios.run(main, autostart: false, files: files, scene)
}

pub fn refused(message: Str) -> CommandResult {
  CommandResult { exit_code: 2, stderr: "answerkey: {message}\n" }
}

test "--max-work decides which cases are too large" with scenarios {
  with_tool(() => {
    call = "PERMUTATIONA(2,4000000)"
    expect run_command("--max-work 1 answer '{call}'") == CommandResult {
      ..refused("{call}: too large to compute exactly without raising --max-work"),
      stdout: "\n",
    }

    expect run_command("--max-work 1 generate BINOM.INV --size 10000000")
      == refused("too large to compute exactly without raising --max-work")
  })
}

test "a reader that goes away ends the tool with 141" with scenarios {
  with_tool([("cases.csv", "formula\nFACT(4)\n")], () => {
    process = start_command("key cases.csv")
    process.close_output()
    expect process.wait_for_exit(1m) == 141
  })
}
