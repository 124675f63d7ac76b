// The command that adds a column of answers to a file.
import parallel
import ../answering { Answered, Style }
import ../budget { Budget }
import ../sheet { Sheet }
import ./outcome { Outcome }

// The file with its answers, and what went wrong with each.
data Key { filled: Sheet, answers: List<Answered> }

// Whether each row keeps its cells, and gains the answer to its own formula.
spec fn Key.is_for(self, given: Sheet, style: Style) -> Bool {
  @filled.keeps(given, ["answer"])
    and @answers.size == given.rows.size
    and every at, answered in @answers {
      @filled.holds(at, "answer", answered.cell) and any call in given.rows[at].cells {
        given.holds(at, "formula", call) and answered.is_for(call, style)
      }
    }
}

pub fn run(file: [u8], style: Style, budget: Budget) -> Outcome {
  claim if succeeds {
    sheet.parse(file) returns given
      and answer_rows(given, style, budget) returns made
      and made.is_for(given, style)
      and result.output == made.filled.to_csv()
      and result.exit_code() == answering.exit_code_for_answers(made.answers)
  }

  given = sheet.parse(file)
  made = answer_rows(given, style, budget)
  var problems = List<Text>()
  for at, answered in made.answers {
    if answered.problem is some(problem) {
      problems.push("line {made.filled.rows[at].line}: {problem}")
    }
  }

  Outcome { output: made.filled.to_csv(), problems }
}

fn answer_rows(take given: Sheet, style: Style, budget: Budget) -> Key {
  claim if succeeds { result.is_for(given, style) }

  formulas = given.column("formula")
  answers =
    parallel.map(given.rows, row => answering.answer_one(row.cells[formulas], style, budget))
  var filled = given
  filled.set_column("answer", answers.map(answered => answered.cell))
  Key { filled, answers }
}
