// Hard cases for a chance: remote tails, and trials that almost never fail.
import big { Integer }
import random { Rng }
import ./budget { Budget }
import ./formula { Function }
import ./question
import ./sampling { Family, HardCase, Kind, Sample, Scale, decimal }

// What a function can be asked. `flagged` gives one count's chance or a cumulative one.
pub type Form = flagged | one_count | right_tail | range

// A remote chance is from 10^-300, which a double still holds in full, to 10^-6.
const shallowest = 6
const deepest = 300

// Above 10^-16, taking a tail from 1 loses some of its digits. Below that, it loses them all.
const depth_bands = [(shallowest, 16), (17, deepest)]

// Asks about `count`, or with `is_tail` about it and the counts that are farther out.
fn call(
  function: Function,
  form: Form,
  sample: Sample,
  count: Integer,
  kind: Kind,
  is_tail: Bool,
) -> Text {
  arguments = match form {
    :flagged => "{count},{sample.parameters},{if is_tail { "TRUE" } else { "FALSE" }}"
    :one_count => "{count},{sample.parameters}"
    :right_tail => "{count.sub_int(1)},{sample.parameters}"
    :range if kind is :lower_tail => "{sample.parameters},0,{count}"
    :range => "{sample.parameters},{count},{sample.counts.most else panic("trials have an end")}"
  }

  "{function.title}({arguments})"
}

// Each pair is a side, and whether to ask for the whole tail.
fn questions(form: Form) -> List<(Kind, Bool)> {
  match form {
    :flagged => [(:lower_tail, true), (:lower_tail, false), (:upper_tail, false)]
    :one_count => [(:lower_tail, false), (:upper_tail, false)]
    :right_tail => [(:upper_tail, true)]
    :range => [(:lower_tail, true), (:upper_tail, true)]
  }
}

fn is_remote(text: Str, budget: Budget) -> Bool {
  answer = question.evaluate(sampling.parse_own(text, budget), budget)
  :chance(chance) = answer else panic("a generated formula's arguments are valid")
  chance.sign() > 0 and -deepest <= chance.leading_place() < -shallowest
}

pub fn hard_cases(
  function: Function,
  family: Family,
  form: Form,
  scale: Scale,
  edit rng: Rng,
  budget: Budget,
) -> List<HardCase> {
  var cases = List<HardCase>()
  for (kind, is_tail) in questions(form) {
    for (shallow, deep) in depth_bands {
      // Not every distribution has a tail on this side that's remote enough.
      loop {
        sample = sampling.large(family, scale, edit rng, budget)
        tiny = decimal(1, -rng.between(shallow, deep)).value()
        count = sample.quantile(if kind is :lower_tail { tiny } else { tiny.complement() }, budget)
        text = call(function, form, sample, count, kind, is_tail)
        if is_remote(text, budget) {
          cases.push(HardCase { call: text, kind })
          break
        }
      }
    }
  }

  // Draws have no chance to round, and the right tail of trials that seldom fail isn't small.
  if family is :negative_binomial or (family is :binomial and form is not :right_tail) {
    cases.push(near_certain(function, family, form, edit rng, budget))
  }

  cases
}

// Asks for the chance of a few failures.
fn near_certain(
  function: Function,
  family: Family,
  form: Form,
  edit rng: Rng,
  budget: Budget,
) -> HardCase {
  places = rng.between(8, 15)
  (trials, failures) = (rng.between(5, 50), rng.between(1, 3))
  sample =
    sampling.trials(family, trials, decimal(10.pow(places) - rng.between(1, 9), -places), budget)
  count = Integer.from_int(if family is :binomial { trials - failures } else { failures })
  text = call(function, form, sample, count, :lower_tail, is_tail: family is :binomial)
  HardCase { call: text, kind: :near_certain }
}
