import big { Integer }
import ./budget { Budget }
import ./checking { Criteria, Verdict }
import ./formula { Formula }
import ./fraction { Fraction }
import ./question { Answer }
import ./rows { Row }

pub fn ratio(top: Int, bottom: Int) -> Fraction {
  Fraction(Integer.from_int(top), Integer.from_int(bottom))
}

pub fn integer(number: Int) -> Integer { Integer.from_int(number) }

pub fn parsed(call: Str) -> Formula { formula.parse(call, Budget {}) }

pub fn answer_to(call: Str, budget: Budget = Budget {}) -> Answer {
  question.evaluate(parsed(call), budget)
}

pub fn chance_of(call: Str) -> Fraction {
  :chance(chance) = answer_to(call) else panic("the answer is a chance")
  chance
}

pub fn ways_of(call: Str) -> Integer {
  :ways(ways) = answer_to(call) else panic("the answer is a count of ways")
  ways
}

pub fn inverse_of(call: Str) -> Integer {
  :inverse(count) = answer_to(call) else panic("the answer is an inverse")
  count
}

pub const usual_criteria = Criteria { tolerance: 12 }
pub const allowing_doubles = Criteria { tolerance: 12, allows_doubles: true }

// Returns none if the row can't be checked.
pub fn verdict_on(
  call: Str,
  cell: Str,
  criteria: Criteria,
  budget: Budget = Budget {},
) -> Verdict? {
  row = Row { line: 2, call, output: cell }
  :checked(verdict) = checking.check(row, criteria, budget).finding else return none
  verdict
}

// Returns the name of a failure's cause, or else "pass" or "not checked".
pub fn cause_of(
  call: Str,
  cell: Str,
  criteria: Criteria = usual_criteria,
  budget: Budget = Budget {},
) -> Text {
  found = verdict_on(call, cell, criteria, budget) else return "not checked"
  found.cause?.name else "pass"
}
