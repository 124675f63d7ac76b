// What each command prints, given its input. Nothing here reads or writes a file.
import big { Integer }
import parallel
import ./budget { Budget }
import ./formula
import ./question
import ./sheet

// `problems` has a message for each case that couldn't be read or computed.
pub data Outcome { output: Text, problems: List<Text> = [] }

pub fn Outcome.exit_code(self) -> u8 {
  if @problems.is_empty() { 0 } else { 2 }
}

pub type Style = rounded(digits: Int) | fraction

// The cell is empty if there's a problem.
data Answered { cell: Text = "", problem: Text? = none }

fn answer_one(text: Str, style: Style, budget: Budget) -> Answered {
  Answered {
    cell: printed_answer(text, style, budget) catch e { return Answered { problem: "{e}" } },
  }
}

fn printed_answer(text: Str, style: Style, budget: Budget) -> Text {
  exact = question.evaluate(formula.parse(text, budget), budget)
  match style {
    :rounded(digits) =>
      exact.rounded(budget.allow(Integer.from_int(digits), largest: Integer.from_int(10)))
    :fraction => exact.exact()
  }
}

// Gives a line for each formula, which is empty if it has no answer, so that the lines stay in
// step.
pub fn answer(formulas: [Text], style: Style, budget: Budget) -> Outcome {
  var outcome = Outcome { output: "" }
  for text in formulas {
    answered = answer_one(text, style, budget)
    outcome.output.add("{answered.cell}\n")
    if answered.problem is some(problem) { outcome.problems.push("{text}: {problem}") }
  }

  outcome
}

pub fn key(file: [u8], style: Style, budget: Budget) -> Outcome {
  var cases = sheet.parse(file), problems = List<Text>()
  formulas = cases.column("formula")
  answers = parallel.map(cases.rows, row => answer_one(row.cells[formulas], style, budget))
  for at, answered in answers {
    if answered.problem is some(problem) { problems.push("line {cases.rows[at].line}: {problem}") }
  }

  cases.set_column("answer", answers.map(answered => answered.cell))
  Outcome { output: cases.to_csv(), problems }
}
