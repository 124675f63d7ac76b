// What each function asks for, which of its arguments are valid, and the exact answer.
import big { Integer }
import ./budget { Budget, TooLarge }
import ./counting
import ./distribution { Distribution, Event }
import ./formula { Formula }
import ./fraction { Fraction }
import ./meaning { Meaning }
import ./numeral

// A chance or an inverse keeps its distribution, so that related questions can be asked of it.
pub type Question =
  | ways(Integer)
  | chance(Distribution, Event)
  | inverse(Distribution, target: Fraction)
  | invalid

// A count of ways and an inverse are both whole numbers, but they're graded differently. A
// spreadsheet has to give an error where the answer is `invalid`.
pub type Answer = ways(Integer) | chance(Fraction) | inverse(Integer) | invalid

pub fn evaluate(formula: Formula, budget: Budget) -> Answer {
  // The answer is the function's exact value, and is an error just if the arguments are invalid.
  claim if succeeds { meaning.is_answer(result, formula) }

  // An evident answer is never refused, whatever the counts and the budget are.
  claim if meaning.of(formula).is_evident() { succeeds }

  ask(formula, budget).answer(budget)
}

pub spec fn Question.meaning(self) -> Meaning {
  match self {
    :ways(ways) => :ways(ways.value())
    :chance(counts, :exactly(at)) => :exactly(counts.law, at.value())
    :chance(counts, :at_most(at)) => :at_most(counts.law, at.value())
    :chance(counts, :more_than(at)) => :more_than(counts.law, at.value())
    :chance(counts, :between(low, high)) => :between(counts.law, low.value(), high.value())
    :inverse(counts, target) => :inverse(counts.law, target)
    :invalid => :invalid
  }
}

pub spec fn Question.is_odd_range(self) -> Bool {
  self is :chance(_, event) and event.is_odd_range()
}

pub fn Question.answer(self, budget: Budget) -> Answer {
  claim if succeeds and not @is_odd_range() { @meaning().has_answer(result) }
  claim if @meaning().is_evident() and not @is_odd_range() { succeeds }

  match self {
    :ways(ways) => :ways(ways)
    :chance(counts, event) => :chance(counts.chance(event, budget))
    :inverse(counts, target) => :inverse(counts.inverse(target, budget) else return :invalid)
    :invalid => :invalid
  }
}

pub spec fn Answer.is_exact_text(self, text: [u8]) -> Bool {
  match self {
    :ways(number) | :inverse(number) => text == signed_decimal(number.value())
    :chance(chance) => chance.is_exact_text(text)
    :invalid => text == "#NUM!"
  }
}

// A whole number is printed in full, whatever `digits` is.
pub spec fn Answer.is_rounded_text(self, text: [u8], digits: Int) -> Bool {
  if self is :chance(chance) {
    numeral.is_rounded_text(text, chance, digits)
  } else {
    @is_exact_text(text)
  }
}

pub fn Answer.rounded(self, digits: Size) -> Text {
  claim @is_rounded_text(result, digits)

  if self is :chance(chance) { numeral.rounded_text(chance, digits) } else { @exact() }
}

// However many digits are asked for, they only take work if there's something to round.
pub fn Answer.rounded_within(self, digits: Int, budget: Budget) -> Text {
  require digits >= 1
  claim if succeeds { @is_rounded_text(result, digits) }
  claim if fails {
    self is :chance(chance) and not meaning.is_0_or_1(chance.top(), chance.bottom())
  }

  :chance(chance) = self else return @exact()
  if chance.is_0_or_1() {
    proof numeral.rounding_keeps_0_and_1(chance, digits)
    return if chance.sign() == 0 { "0" } else { "1" }
  }

  @rounded(budget.allow(Integer.from_int(digits), largest: Integer.from_int(10)))
}

pub fn Answer.exact(self) -> Text {
  claim @is_exact_text(result)

  match self {
    :ways(number) | :inverse(number) => "{number}"
    :chance(chance) => "{chance}"
    :invalid => "#NUM!"
  }
}

type OutOfDomain {}

pub fn ask(formula: Formula, budget: Budget) -> Question {
  claim if succeeds {
    result.meaning() == meaning.of(formula) and not result.is_odd_range()
  }

  claim if meaning.of(formula).is_evident() { succeeds }

  asked = ask_if_valid(formula, budget) catch OutOfDomain(_) { return :invalid }

  // The answer and the guesses at a cause share one first term, unless the answer needs none.
  match asked {
    :chance(counts, event) if not counts.is_evident(event) =>
      :chance(counts.prepared(budget), event)
    :inverse(counts, target) if not target.is_0_or_1() => :inverse(counts.prepared(budget), target)
    else => asked
  }
}

fn ask_if_valid(formula: Formula, budget: Budget) -> Question {
  claim if succeeds {
    result.meaning() == meaning.of(formula) and not result.is_odd_range()
  }

  claim if fails OutOfDomain(_) { meaning.of(formula) is :invalid }
  claim if fails TooLarge(_) { meaning.of(formula) is :ways(_) }

  given = formula.arguments
  match formula.function {
    :fact => :ways(counting.factorial(count(given[0]), budget))
    :factdouble => :ways(counting.double_factorial(count(given[0]), budget))
    :combin => :ways(counting.combinations(count(given[0]), part(given[1], given[0]), budget))
    :combina => :ways(with_repeats(count(given[0]), count(given[1]), budget))
    :permut => :ways(counting.permutations(count(given[0]), part(given[1], given[0]), budget))
    :permutationa => :ways(counting.power(count(given[0]), count(given[1]), budget))
    :multinomial => :ways(in_groups(given, budget))

    :binom_dist | :binomdist | :binom_dist_rt => {
      event = event_at(part(given[0], given[1]), formula, flag_at: 3)
      :chance(trials(given[1..]), event)
    }
    :binom_dist_range => {
      low = part(given[2], given[0])
      high = if given.size == 4 { part(given[3], given[0]) } else { low }
      if low.compare(high) > 0 { fail OutOfDomain {} }
      :chance(trials(given), :between(low, high))
    }
    :binom_inv | :critbinom => {
      target = chance(given[2])
      :inverse(trials(given), target)
    }

    :negbinom_dist | :negbinomdist | :negbinom_dist_rt => {
      event = event_at(count(given[0]), formula, flag_at: 3)
      :chance(waiting(given[1..]), event)
    }
    :negbinom_inv => {
      target = chance(given[2])
      :inverse(waiting(given), target)
    }

    :hypgeom_dist | :hypgeomdist | :hypgeom_dist_rt => {
      event = event_at(part(given[0], given[1]), formula, flag_at: 4)
      :chance(draws(given[1..]), event)
    }
    :hypgeom_inv => {
      target = chance(given[3])
      :inverse(draws(given), target)
    }
  }
}

// As in a spreadsheet, a count's fraction is dropped.
fn count(argument: Fraction) -> Integer {
  claim if succeeds {
    result.value() == meaning.count(argument) and result.value() >= 0
  }

  claim if fails { meaning.count(argument) < 0 }

  if argument.sign() < 0 { fail OutOfDomain {} }
  argument.to_whole(:down)
}

// A count that can't be above another.
fn part(argument: Fraction, whole: Fraction) -> Integer {
  claim succeeds == (0 <= meaning.count(argument) <= meaning.count(whole))
  claim if succeeds { result.value() == meaning.count(argument) }

  counted = count(argument)
  if counted.compare(count(whole)) > 0 { fail OutOfDomain {} }
  counted
}

fn chance(argument: Fraction) -> Fraction {
  if not distribution.is_chance(argument) { fail OutOfDomain {} }
  argument
}

// `flag_at` is the position of the argument that asks for a cumulative chance, if there is one.
fn event_at(at: Integer, formula: Formula, flag_at: Size) -> Event {
  if formula.function is :binom_dist_rt | :negbinom_dist_rt | :hypgeom_dist_rt {
    return :more_than(at)
  }

  if formula.arguments.get(flag_at) is some(flag) and flag.sign() != 0 {
    :at_most(at)
  } else {
    :exactly(at)
  }
}

fn with_repeats(kinds: Integer, chosen: Integer, budget: Budget) -> Integer {
  proved require kinds.value() >= 0, chosen.value() >= 0
  claim if succeeds {
    meaning.combina(kinds.value(), chosen.value()) == :ways(result.value())
  }

  claim if fails OutOfDomain(_) { meaning.combina(kinds.value(), chosen.value()) is :invalid }

  if chosen.is_zero() { return Integer.from_int(1) }
  if kinds.is_zero() { fail OutOfDomain {} }
  counting.combinations(kinds.add(chosen).sub_int(1), chosen, budget)
}

fn in_groups(given: [Fraction], budget: Budget) -> Integer {
  spec values = given.map(size => meaning.count(size))
  claim if succeeds { meaning.multinomial(values) == :ways(result.value()) }
  claim if fails OutOfDomain(_) { meaning.multinomial(values) is :invalid }

  sizes = given.map(size => count(size))
  prove sizes.map(size => size.value()) == values
  counting.multinomial(sizes, budget)
}

fn trials(given: [Fraction]) -> Distribution {
  require given.size >= 2
  claim if succeeds { result.law == meaning.trials(given[0], given[1]) }
  claim if fails OutOfDomain(_) { not meaning.trials(given[0], given[1]).is_valid() }

  distribution.binomial(count(given[0]), chance(given[1]))
}

fn waiting(given: [Fraction]) -> Distribution {
  require given.size >= 2
  claim if succeeds { result.law == meaning.waiting(given[0], given[1]) }
  claim if fails OutOfDomain(_) { not meaning.waiting(given[0], given[1]).is_valid() }

  (successes, success) = (count(given[0]), chance(given[1]))
  if successes.is_zero() or success.sign() == 0 { fail OutOfDomain {} }
  distribution.negative_binomial(successes, success)
}

fn draws(given: [Fraction]) -> Distribution {
  require given.size >= 3
  claim if succeeds { result.law == meaning.draws(given[0], given[1], given[2]) }
  claim if fails OutOfDomain(_) { not meaning.draws(given[0], given[1], given[2]).is_valid() }

  distribution.hypergeometric(part(given[0], given[2]), part(given[1], given[2]), count(given[2]))
}
