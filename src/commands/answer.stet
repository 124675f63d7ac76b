// The command that answers the formulas on the command line.
import ../answering { Answered, Style }
import ../budget { Budget }
import ./outcome { Outcome }

// Gives a line for each formula, which is empty if it has no answer, so that the lines stay in
// step.
pub fn run(formulas: [Text], style: Style, budget: Budget) -> Outcome {
  claim any answers: List<Answered> { lists(result, answers, formulas, style) }

  answers = formulas.map(call => answering.answer_one(call, style, budget))
  var output = "", problems = List<Text>()
  for at, answered in answers {
    invariant output == answers[..at].flat_map(done => done.cell.bytes + "\n")
    invariant problems.is_empty() == answers[..at].all(done => done.problem is none)

    output.add("{answered.cell}\n")
    if answered.problem is some(problem) { problems.push("{formulas[at]}: {problem}") }
  }

  made = Outcome { output, problems }
  prove lists(made, answers, formulas, style)
  made
}

spec fn lists(made: Outcome, answers: [Answered], formulas: [Text], style: Style) -> Bool {
  answers.size == formulas.size
    and (every at, call in formulas { answers[at].is_for(call, style) })
    and made.output == answers.flat_map(answered => answered.cell.bytes + "\n")
    and made.exit_code() == answering.exit_code_for_answers(answers)
}
