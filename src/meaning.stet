// What each function means, as README.md and NOTES.md define it, for claims to compare the code
// with. Nothing here runs, and none of it may use question.stet's helpers.
import big { power }
import ./counting { descending, orders_within, pascal }
import ./formula { Formula }
import ./fraction { Fraction }
import ./question { Answer }
import ./textbook { Law }

pub spec type Meaning =
  | ways(Int)
  | exactly(Law, count: Int)
  | at_most(Law, count: Int)
  | more_than(Law, count: Int)
  | between(Law, low: Int, high: Int)
  | inverse(Law, target: Fraction)
  | invalid

pub spec fn is_answer(answer: Answer, formula: Formula) -> Bool { of(formula).has_answer(answer) }

pub spec fn Meaning.has_answer(self, answer: Answer) -> Bool {
  match (self, answer) {
    (:ways(ways), :ways(counted)) => counted.value() == ways
    (:exactly(law, k), :chance(chance)) => law.is_mass(chance, k)
    (:at_most(law, k), :chance(chance)) => law.is_cumulative(chance, k)
    (:more_than(law, k), :chance(chance)) => law.is_right_tail(chance, k)
    (:between(law, low, high), :chance(chance)) => law.is_range(chance, low, high)
    (:inverse(law, target), :inverse(count)) => law.is_inverse(count.value(), target)
    (:inverse(law, target), :invalid) => law.is_out_of_reach(target)
    (:invalid, :invalid) => true
    else => false
  }
}

// Whether the answer needs no calculation. A chance is 1 just if it takes in every count that can
// happen, and 0 just if it takes in none.
pub spec fn Meaning.is_evident(self) -> Bool {
  match self {
    :ways(_) => false
    :exactly(law, k) => is_0_or_1(law.ways(k), law.outcomes(k))
    :at_most(law, k) | :more_than(law, k) => is_0_or_1(law.ways_up_to(k), law.outcomes(k))
    :between(law, low, high) => is_0_or_1(law.ways_between(low, high), law.outcomes(high))
    :inverse(_, target) => is_0_or_1(target.top(), target.bottom())
    :invalid => true
  }
}

pub spec fn is_0_or_1(top: Int, bottom: Int) -> Bool { top == 0 or top == bottom }

pub proof fn evident_chance_is_0_or_1(asked: Meaning, answer: Answer) {
  claim if asked.is_evident() and asked.has_answer(answer) and answer is :chance(chance) {
    is_0_or_1(chance.top(), chance.bottom())
  }
}

pub spec fn of(formula: Formula) -> Meaning {
  given = formula.arguments
  match formula.function {
    :fact => factorial(count(given[0]), step: 1)
    :factdouble => factorial(count(given[0]), step: 2)
    :combin => combin(count(given[0]), count(given[1]))
    :combina => combina(count(given[0]), count(given[1]))
    :permut => permut(count(given[0]), count(given[1]))
    :permutationa => permutationa(count(given[0]), count(given[1]))
    :multinomial => multinomial(given.map(size => count(size)))

    :binom_dist | :binomdist => chance(trials(given[1], given[2]), count(given[0]), flag(given[3]))
    :binom_dist_rt => chance(trials(given[1], given[2]), count(given[0]), :right_tail)
    :binom_dist_range =>
      range(trials(given[0], given[1]), count(given[2]), count(given[given.size - 1]))
    :binom_inv | :critbinom => inverse(trials(given[0], given[1]), given[2])

    :negbinom_dist => chance(waiting(given[1], given[2]), count(given[0]), flag(given[3]))
    :negbinomdist => chance(waiting(given[1], given[2]), count(given[0]), :one_count)
    :negbinom_dist_rt => chance(waiting(given[1], given[2]), count(given[0]), :right_tail)
    :negbinom_inv => inverse(waiting(given[0], given[1]), given[2])

    :hypgeom_dist => chance(draws(given[1], given[2], given[3]), count(given[0]), flag(given[4]))
    :hypgeomdist => chance(draws(given[1], given[2], given[3]), count(given[0]), :one_count)
    :hypgeom_dist_rt => chance(draws(given[1], given[2], given[3]), count(given[0]), :right_tail)
    :hypgeom_inv => inverse(draws(given[0], given[1], given[2]), given[3])
  }
}

// A count's fraction is dropped. A negative argument stays negative, and so is invalid.
pub spec fn count(argument: Fraction) -> Int {
  opaque

  if argument.top() < 0 { -1 } else { argument.top() / argument.bottom() }
}

// n * (n - step) * …, for as long as the factors are positive.
spec fn factorial(n: Int, step: Int) -> Meaning {
  require step > 0

  if n >= 0 { :ways(descending(n, step, (n + step - 1) / step)) } else { :invalid }
}

spec fn combin(n: Int, k: Int) -> Meaning {
  if 0 <= k <= n { :ways(pascal(n, k)) } else { :invalid }
}

pub spec fn combina(n: Int, k: Int) -> Meaning {
  if (n > 0 and k >= 0) or (n == 0 and k == 0) { :ways(pascal(n + k - 1, k)) } else { :invalid }
}

spec fn permut(n: Int, k: Int) -> Meaning {
  if 0 <= k <= n { :ways(descending(n, 1, k)) } else { :invalid }
}

spec fn permutationa(n: Int, k: Int) -> Meaning {
  if n >= 0 and k >= 0 { :ways(power(n, k)) } else { :invalid }
}

pub spec fn multinomial(sizes: [Int]) -> Meaning {
  if sizes.any(size => size < 0) { return :invalid }
  :ways(descending(sizes.sum(), 1, sizes.sum()) / orders_within(sizes))
}

pub spec fn trials(n: Fraction, p: Fraction) -> Law { :binomial(count(n), p.top(), p.bottom()) }

pub spec fn waiting(successes: Fraction, p: Fraction) -> Law {
  :negative_binomial(count(successes), p.top(), p.bottom())
}

pub spec fn draws(drawn: Fraction, marked: Fraction, population: Fraction) -> Law {
  :hypergeometric(count(drawn), count(marked), count(population))
}

spec type Form = one_count | cumulative | right_tail

spec fn flag(cumulative: Fraction) -> Form {
  if cumulative.top() == 0 { :one_count } else { :cumulative }
}

// There can't be more successes than trials or draws.
spec fn can_count(law: Law, k: Int) -> Bool {
  law.is_valid() and k >= 0 and match law {
    :binomial(most, _, _) | :hypergeometric(most, _, _) => k <= most
    :negative_binomial(_, _, _) => true
  }
}

spec fn chance(law: Law, k: Int, form: Form) -> Meaning {
  if not can_count(law, k) { return :invalid }
  match form {
    :one_count => :exactly(law, k)
    :cumulative => :at_most(law, k)
    :right_tail => :more_than(law, k)
  }
}

spec fn range(law: Law, low: Int, high: Int) -> Meaning {
  if 0 <= low <= high and can_count(law, high) { :between(law, low, high) } else { :invalid }
}

spec fn inverse(law: Law, target: Fraction) -> Meaning {
  if law.is_valid() and 0 <= target.top() <= target.bottom() {
    :inverse(law, target)
  } else {
    :invalid
  }
}
