// Hard cases for a counting function: where its answers outgrow a double's digits, and its range.
import big { Integer }
import random { Rng }
import ./budget { Budget }
import ./doubles
import ./formula { Function }
import ./fraction { Fraction }
import ./grading
import ./question
import ./sampling { HardCase }

// How a function's arguments are written, so that its answer grows with n.
pub type Pattern = n_only | k_of_n_more | k_of_n_kinds | three_groups

data Calls { function: Function, pattern: Pattern, k: Int }

fn Calls.at(self, n: Int) -> Text {
  arguments = match @pattern {
    :n_only => "{n}"
    :k_of_n_more => "{n + @k},{@k}"
    :k_of_n_kinds => "{n},{@k}"
    :three_groups => "{n},{@k},{@k / 2}"
  }

  "{@function.title}({arguments})"
}

fn Calls.ways(self, n: Int, budget: Budget) -> Integer {
  answer = question.evaluate(sampling.parse_own(@at(n), budget), budget)
  if answer is :ways(ways) { ways } else { panic("these arguments are valid") }
}

// Returns the last n whose answer isn't too large. The answer for 1 mustn't be.
fn Calls.last_before(self, budget: Budget, is_too_large: fn(Integer) -> Bool) -> Int {
  var fits = 1, too_large = 2
  while not is_too_large(@ways(too_large, budget)) {
    (fits, too_large) = (too_large, 2 * too_large)
  }

  while too_large - fits > 1 {
    middle = (fits + too_large) / 2
    if is_too_large(@ways(middle, budget)) { too_large = middle } else { fits = middle }
  }

  fits
}

pub fn hard_cases(
  function: Function,
  pattern: Pattern,
  edit rng: Rng,
  budget: Budget,
) -> List<HardCase> {
  // These ranges keep the answer for 1 under each limit, and n within 15 digits.
  few = Calls { function, pattern, k: rng.between(2, 16) }
  many = Calls { function, pattern, k: rng.between(30, 150) }
  last_exact = few.last_before(budget, ways => grading.is_beyond_exact_doubles(ways))
  last_finite = many.last_before(budget, ways => doubles.overflows(Fraction.whole(ways)))
  [
    HardCase { call: few.at(last_exact), kind: :within_2_53 },
    HardCase { call: few.at(last_exact + 1), kind: :past_2_53 },
    HardCase { call: many.at(last_finite), kind: :near_overflow },
  ]
}
