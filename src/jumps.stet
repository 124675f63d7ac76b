// Hard cases for an inverse: targets on either side of a point where its answer jumps.
import big { Integer }
import random { Rng }
import ./budget { Budget }
import ./formula { Function }
import ./fraction { Fraction }
import ./numeral { Numeral }
import ./sampling { Family, HardCase, Sample, Scale, decimal }

// A spreadsheet drops any further digits of a number that's typed in.
const typed_digits = 15

// The tightest of this many jumps usually has a target nearer than a double can resolve.
const jumps_to_hunt = 32

// `on` is none unless the jump itself can be typed.
data Targets { below: Numeral, on: Numeral?, above: Numeral }

spec fn excess(target: Numeral, jump: Fraction) -> Int {
  target.top() * jump.bottom() - jump.top() * target.bottom()
}

spec fn Targets.surround(self, jump: Fraction) -> Bool {
  excess(@below, jump) < 0
    and excess(@above, jump) > 0
    and if @on is some(on) { excess(on, jump) == 0 } else { true }
}

fn targets_around(jump: Fraction) -> Targets {
  claim result.surround(jump)

  floor = numeral.round(jump, typed_digits, :floor)
  above = Numeral { ..floor, significand: floor.significand.add_int(1) }
  if floor.value().compare(jump) != 0 { return Targets { below: floor, on: none, above } }
  Targets {
    below: Numeral { ..floor, significand: floor.significand.sub_int(1) },
    on: floor,
    above,
  }
}

// The inverse goes from `count` to the next count just after `chance`.
type Jump { sample: Sample, count: Integer, chance: Fraction, targets: Targets }
  claim @sample.counts.law.is_cumulative(@chance, @count.value())
  claim @targets.surround(@chance)

// Whether the inverse is `count` at the lower target, and the next count at the upper one.
spec fn Jump.is_one_step(self) -> Bool {
  law = @sample.counts.law
  law.is_inverse(@count.value(), @targets.below.value())
    and law.is_inverse(@count.value() + 1, @targets.above.value())
}

fn jump_near(take sample: Sample, target: Fraction, budget: Budget) -> Jump {
  count = sample.quantile(target, budget)
  chance = sample.counts.cumulative(count, budget)
  Jump { sample, count, targets: targets_around(chance), chance }
}

// Near 1, the targets may have several jumps between them, or be 1 or more.
fn Jump.is_alone(self, budget: Budget) -> Bool {
  claim if succeeds and result { @is_one_step() }

  above = @targets.above.value()
  above.complement().sign() > 0
    and @sample.quantile(@targets.below.value(), budget) == @count
    and @sample.quantile(above, budget) == @count.add_int(1)
}

// How near the nearer target is.
fn Jump.gap(self) -> Fraction {
  (under, over) = (@chance.sub(@targets.below.value()), @targets.above.value().sub(@chance))
  numeral.round(if under.compare(over) < 0 { under } else { over }, 3).value()
}

type Place = short_tie | half | middle | near_zero | near_one

fn propose(place: Place, family: Family, scale: Scale, edit rng: Rng, budget: Budget) -> Jump {
  sample = match place {
    :short_tie => sampling.small(family, edit rng, budget)
    :half => sampling.balanced(family, scale, edit rng, budget)
    :middle | :near_zero | :near_one => sampling.large(family, scale, edit rng, budget)
  }

  target = match place {
    :short_tie | :middle => decimal(rng.between(10, 90), -2).value()
    :half => decimal(5, -1).value()
    :near_zero => decimal(1, -rng.between(6, 300)).value()
    :near_one => decimal(1, -rng.between(6, 13)).value().complement()
  }

  jump_near(sample, target, budget)
}

fn hunt(place: Place, family: Family, scale: Scale, edit rng: Rng, budget: Budget) -> Jump {
  claim if succeeds { result.is_one_step() }

  loop {
    var best = propose(place, family, scale, edit rng, budget)
    if place is :middle {
      for _ in 1..jumps_to_hunt {
        other = propose(place, family, scale, edit rng, budget)
        if other.gap().compare(best.gap()) < 0 { best = other }
      }
    }

    if place is :short_tie and best.targets.on is none { continue }
    if best.is_alone(budget) { return best }
  }
}

pub fn hard_cases(
  function: Function,
  family: Family,
  scale: Scale,
  edit rng: Rng,
  budget: Budget,
) -> List<HardCase> {
  var cases = List<HardCase>()
  for place in Place.all {
    jump = hunt(place, family, scale, edit rng, budget)
    start = "{function.title}({jump.sample.parameters}"
    cases.push(HardCase { call: "{start},{jump.targets.below})", kind: :below_jump })
    if jump.targets.on is some(on) {
      cases.push(HardCase { call: "{start},{on})", kind: :on_jump })
    }

    cases.push(HardCase { call: "{start},{jump.targets.above})", kind: :above_jump })
  }

  cases
}
