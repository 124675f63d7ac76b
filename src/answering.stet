// Answers one formula, as text.
import ./budget { Budget }
import ./formula { Formula }
import ./meaning
import ./question { Answer }

pub type Style = rounded(digits: Int) | fraction

spec data Solved { formula: Formula, answer: Answer }

// Whether `text` is the exact answer to `call`, printed in this style.
pub spec fn is_answer_text(text: [u8], call: [u8], style: Style) -> Bool {
  opaque

  any solved: Solved { solved.explains(text, call, style) }
}

spec fn Solved.explains(self, text: [u8], call: [u8], style: Style) -> Bool {
  @formula.is_written_as(call) and meaning.is_answer(@answer, @formula) and match style {
    :rounded(digits) => @answer.is_rounded_text(text, digits)
    :fraction => @answer.is_exact_text(text)
  }
}

// The cell is empty if there's a problem.
pub data Answered { cell: Text = "", problem: Text? = none }

pub spec fn Answered.is_for(self, call: [u8], style: Style) -> Bool {
  if @problem is none { is_answer_text(@cell, call, style) } else { @cell == "" }
}

// A run succeeds only if every formula was answered.
pub spec fn exit_code_for_answers(answers: [Answered]) -> Int {
  if answers.all(answered => answered.problem is none) { 0 } else { 2 }
}

pub fn answer_one(text: Str, style: Style, budget: Budget) -> Answered {
  claim result.is_for(text, style)

  Answered {
    cell: printed_answer(text, style, budget) catch e { return Answered { problem: "{e}" } },
  }
}

fn printed_answer(text: Str, style: Style, budget: Budget) -> Text {
  claim if succeeds { is_answer_text(result, text, style) }
  claim if formula.parse(text, budget) returns given and meaning.of(given).is_evident() { succeeds }

  parsed = formula.parse(text, budget)
  exact = question.evaluate(parsed, budget)
  proof meaning.evident_chance_is_0_or_1(meaning.of(parsed), exact)
  match style {
    :rounded(digits) => exact.rounded_within(digits, budget)
    :fraction => exact.exact()
  }
}
