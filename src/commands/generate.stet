// The command that puts together a file of hard cases, with their answers.
import csv
import parallel
import random
import ../answering
import ../budget { Budget }
import ../formula { Formula, Function }
import ../grading
import ../jumps
import ../large_counts { Pattern }
import ../numeral { usual_digits }
import ../question { Answer }
import ../sampling { Family, HardCase, Scale }
import ../storing
import ../tails { Form }

pub data Plan { functions: List<Function>, rounds: Int, scale: Scale, seed: Int }

type Method = count(Pattern) | chance(Family, Form) | inverse(Family)

table method(function: Function) -> Method {
  :fact or :factdouble      => :count(:n_only)
  :combin or :permut        => :count(:k_of_n_more)
  :combina or :permutationa => :count(:k_of_n_kinds)
  :multinomial              => :count(:three_groups)
  :binom_dist or :binomdist => :chance(:binomial, :flagged)
  :binom_dist_range         => :chance(:binomial, :range)
  :binom_dist_rt            => :chance(:binomial, :right_tail)
  :binom_inv or :critbinom  => :inverse(:binomial)
  :negbinom_dist            => :chance(:negative_binomial, :flagged)
  :negbinomdist             => :chance(:negative_binomial, :one_count)
  :negbinom_dist_rt         => :chance(:negative_binomial, :right_tail)
  :negbinom_inv             => :inverse(:negative_binomial)
  :hypgeom_dist             => :chance(:hypergeometric, :flagged)
  :hypgeomdist              => :chance(:hypergeometric, :one_count)
  :hypgeom_dist_rt          => :chance(:hypergeometric, :right_tail)
  :hypgeom_inv              => :inverse(:hypergeometric)
}

pub fn to_csv(plan: Plan, budget: Budget) -> Text {
  var jobs = List<(Function, Int)>()
  for function in plan.functions {
    for round in 0..plan.rounds { jobs.push((function, round)) }
  }

  batches = parallel.map(jobs, ((function, round)) => {
    hard_cases(function, round, plan, budget).map(case => cells(case, budget))
  })

  var writer = csv.Writer.for_programs(',', line_ending: :lf), written = Set<Text>()
  writer.write_row(["formula", "kind", "answer", "answer_from_doubles", "output"])
  for batch in batches {
    for row in batch {
      if written.has(row[0]) { continue }
      written.add(row[0])
      writer.write_row(row)
    }
  }

  writer.take_text()
}

fn hard_cases(function: Function, round: Int, plan: Plan, budget: Budget) -> List<HardCase> {
  // Each round of each function has its own stream, so asking for more leaves these cases alone.
  var rng = random.stream(plan.seed, round * Function.all.size + Int(function))
  match method(function) {
    :count(pattern) => large_counts.hard_cases(function, pattern, edit rng, budget)
    :chance(family, form) => tails.hard_cases(function, family, form, plan.scale, edit rng, budget)
    :inverse(family) => jumps.hard_cases(function, family, plan.scale, edit rng, budget)
  }
}

// The last cell is for the product's output.
fn cells(case: HardCase, budget: Budget) -> List<Text> {
  claim if succeeds {
    result.size == 5 and answering.is_answer_text(result[2], result[0], :rounded(17))
  }

  parsed = sampling.parse_own(case.call, budget)
  exact = question.evaluate(parsed, budget)
  from_doubles = changed_by_doubles(parsed, exact, budget)?.rounded(usual_digits) else ""
  [case.call, case.kind.name, exact.rounded(usual_digits), from_doubles, ""]
}

// Returns the answer for the nearest doubles, if that would fail at the default tolerance.
fn changed_by_doubles(parsed: Formula, exact: Answer, budget: Budget) -> Answer? {
  other = try storing.answer_from_doubles(parsed, budget)
  output: grading.Output = match other {
    :ways(whole) | :inverse(whole) => :number(numeral.Numeral { significand: whole, exponent: 0 })
    :chance(chance) => :number(numeral.round(chance, usual_digits))
    :invalid => :error
  }

  if grading.grade(exact, output, grading.default_tolerance).passes { none } else { other }
}
