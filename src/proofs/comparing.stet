// Swapping the files mirrors the cases, and a case that's lost is always flagged.
part of comparing

spec fn Compared.mirrors(self, other: Compared) -> Bool {
  @earlier == other.later and @later == other.earlier and @change.mirrors(other.change)
}

// Swapping the files gives each case the other way around. What broke is then fixed, what got worse
// is better, and the reverse.
pub proof fn swapping_mirrors_cases(
  forward: [Compared],
  backward: [Compared],
  ones: [Row],
  others: [Row],
  criteria: Criteria,
  budget: Budget,
) {
  require is_comparison(forward, ones, others, criteria, budget)
  require is_comparison(backward, others, ones, criteria, budget)
  claim every case in forward {
    any swapped in backward { swapped.mirrors(case) }
  }

  (one_calls, other_calls) = (calls_in(ones, budget), calls_in(others, budget))
  (pairs, swapped_pairs) =
    (pairing.pair(one_calls, other_calls), pairing.pair(other_calls, one_calls))
  pairing.swapping_keeps_pairs(pairs, swapped_pairs, one_calls, other_calls)
  prove every at, case in forward {
    any swapped in backward { swapped.mirrors(case) }
  } by {
    if swapped_pairs.find_where(
      pair => pair.old_at == pairs[at].new_at and pair.new_at == pairs[at].old_at
    ) is some(back) {
      prove case.is_for(pairs[at], ones, others, criteria, budget)
      prove backward[back].is_for(swapped_pairs[back], others, ones, criteria, budget)
      changes.swapping_mirrors(
        backward[back].change,
        case.change,
        side_at(others, pairs[at].new_at, criteria, budget),
        side_at(ones, pairs[at].old_at, criteria, budget),
      )
      prove backward[back].mirrors(case)
    }
  }
}

// Whether each old row has a partner in the new file, which passes if the old one did.
pub spec fn loses_nothing(
  olds: [Row],
  old_calls: [Call?],
  news: [Row],
  new_calls: [Call?],
  criteria: Criteria,
  budget: Budget,
) -> Bool {
  every old_at, was in olds {
    any new_at, now in news {
      pairing.are_partners(old_calls, old_at, new_calls, new_at)
        and is_unbroken(was, now, criteria, budget)
    }
  }
}

// Whether the new row passes, or the old one had failed already.
spec fn is_unbroken(was: Row, now: Row, criteria: Criteria, budget: Budget) -> Bool {
  opaque

  checking.check(now, criteria, budget).is_pass()
    or checking.check(was, criteria, budget).is_failure()
}

pub proof fn loss_is_flagged(
  cases: [Compared],
  olds: [Row],
  news: [Row],
  criteria: Criteria,
  budget: Budget,
) {
  require is_comparison(cases, olds, news, criteria, budget)
  require every case in cases { case.agrees_with_verdicts() }
  claim if calls_in(olds, budget) returns old_calls and calls_in(news, budget) returns new_calls {
    cases.any(case => case.is_flagged())
      or loses_nothing(olds, old_calls, news, new_calls, criteria, budget)
  }

  if cases.any(case => case.is_flagged()) { return }
  if calls_in(olds, budget) returns old_calls and calls_in(news, budget) returns new_calls {
    pairs = pairing.pair(old_calls, new_calls)
    each_is_kept(cases, pairs, olds, old_calls, news, new_calls, criteria, budget)
  }
}

proof fn each_is_kept(
  cases: [Compared],
  pairs: [Pair],
  olds: [Row],
  old_calls: [Call?],
  news: [Row],
  new_calls: [Call?],
  criteria: Criteria,
  budget: Budget,
) {
  require pairing.is_pairing(pairs, old_calls, new_calls),
    cases.size == pairs.size,
    old_calls.size == olds.size
  require every at, case in cases { case.is_for(pairs[at], olds, news, criteria, budget) }
  require every case in cases { case.agrees_with_verdicts() and not case.is_flagged() }

  claim loses_nothing(olds, old_calls, news, new_calls, criteria, budget)
}
