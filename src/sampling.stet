// Random distributions, from which hard cases are made.
import big { Integer }
import random { Rng }
import ./budget { Budget }
import ./distribution { Distribution }
import ./formula { Formula, Malformed }
import ./fraction { Fraction }
import ./numeral { Numeral }

// The most trials, successes or population. A smaller distribution may have no remote tail.
pub type Scale = Int where it >= 100

pub type Family = binomial | negative_binomial | hypergeometric

// `parameters` is the distribution as a formula gives it, such as "100,0.3".
pub data Sample { parameters: Text, counts: Distribution }

// `kind` says what makes the case hard.
pub data HardCase { call: Text, kind: Kind }

pub type Kind =
  | below_jump
  | on_jump
  | above_jump
  | lower_tail
  | upper_tail
  | near_certain  // A trial's chance is so near 1 that a double blurs its chance of failing.
  | within_2_53   // The last of a run of counts that a double is sure to hold exactly.
  | past_2_53
  | near_overflow

// Cases are judged by reading their text back, so that what's checked is what's printed.
pub fn parse_own(call: Str, budget: Budget) -> Formula {
  formula.parse(call, budget) catch Malformed(_) { panic("a generated formula is well formed") }
}

pub fn large(family: Family, scale: Scale, edit rng: Rng, budget: Budget) -> Sample {
  size = rng.between(scale / 2, scale)
  if family is :hypergeometric {
    return draws(
      rng.between(size / 10, size - size / 10),
      rng.between(size / 10, size - size / 10),
      size,
      budget,
    )
  }

  trials(family, size, decimal(rng.between(5, 95), -2), budget)
}

// Many of its cumulative chances are short decimals.
pub fn small(family: Family, edit rng: Rng, budget: Budget) -> Sample {
  size = rng.between(2, 12)
  if family is :hypergeometric {
    return draws(rng.between(1, size), rng.between(1, size), size, budget)
  }

  trials(family, size, decimal(rng.between(1, 9), -1), budget)
}

// One of its cumulative chances is exactly a half, though it's a sum of many long terms.
pub fn balanced(family: Family, scale: Scale, edit rng: Rng, budget: Budget) -> Sample {
  half = rng.between(scale / 4, scale / 2 - 1)
  if family is :hypergeometric {
    return draws(2 * rng.below(half) + 1, half, 2 * half, budget)
  }

  trials(family, 2 * half + 1, decimal(5, -1), budget)
}

pub fn trials(family: Family, count: Int, chance: Numeral, budget: Budget) -> Sample {
  require family is not :hypergeometric

  counts = if family is :binomial {
    distribution.binomial(Integer.from_int(count), chance.value())
  } else {
    distribution.negative_binomial(Integer.from_int(count), chance.value())
  }

  Sample { parameters: "{count},{chance}", counts: counts.prepared(budget) }
}

fn draws(drawn: Int, marked: Int, population: Int, budget: Budget) -> Sample {
  counts = distribution.hypergeometric(
    Integer.from_int(drawn),
    Integer.from_int(marked),
    Integer.from_int(population),
  )
  Sample { parameters: "{drawn},{marked},{population}", counts: counts.prepared(budget) }
}

pub fn decimal(significand: Int, exponent: Int) -> Numeral {
  Numeral { significand: Integer.from_int(significand), exponent }
}

pub fn Sample.quantile(self, target: Fraction, budget: Budget) -> Integer {
  @counts.inverse(target, budget) else panic("every target below 1 is reached")
}
