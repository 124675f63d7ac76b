import server/scenarios { CommandResult, run_command }
import ../main { refused, with_tool }

test "key adds a column of answers, and keeps the other columns" with scenarios {
  with_tool([("cases.csv", "formula\nFACT(4)\n")], () => {
    expect run_command("key cases.csv") == CommandResult { stdout: "formula,answer\nFACT(4),24\n" }
    input = "\u{feff}id,Answer, Formula\r\na,old,\"COMBIN(5,2)\"\r\n,,\r\nb,old,SUM(1)\r\n"
    expect run_command("key -", input: input) == CommandResult {
      ..refused("line 4: there's no function named 'SUM'"),
      stdout: "id,Answer, Formula\na,10,\"COMBIN(5,2)\"\nb,,SUM(1)\n",
    }
  })
}

test "key --fraction gives each answer exactly" with scenarios {
  input = """
    id,Answer,formula
    a,old,"BINOM.DIST(2,3,1/6,FALSE)"
    b,old,SUM(1)
    c,old,"COMBIN(2,3)"
    """
  expected = """
    id,Answer,formula
    a,5/72,"BINOM.DIST(2,3,1/6,FALSE)"
    b,,SUM(1)
    c,#NUM!,"COMBIN(2,3)"

    """
  with_tool(() => {
    expect run_command("key - --fraction", input: input)
      == CommandResult { ..refused("line 3: there's no function named 'SUM'"), stdout: expected }
  })
}

test "a file that can't be used is refused" with scenarios {
  with_tool(() => {
    expect run_command("key missing") == refused("\"missing\": no such file or folder")
    expect run_command("key -", input: "") == refused("the first row names no 'formula' column")
    expect run_command("key -", input: "formula,FORMULA\n")
      == refused("the first row names two 'formula' columns")
    expect run_command("key -", input: [0xff]) == refused("the file isn't UTF-8")
    expect run_command("key -", input: "formula\nCOMBIN(5,2)\n").stderr.contains("needs quotes")
  })
}

test "a line of spaces is kept inside a quoted cell" with scenarios {
  with_tool(() => {
    expect run_command("key -", input: "formula,note\nFACT(3),\"first\n \nthird\"\n \nFACT(4),\n")
      == CommandResult {
        stdout: "formula,note,answer\nFACT(3),\"first\n \nthird\",6\nFACT(4),,24\n",
      }
  })
}
