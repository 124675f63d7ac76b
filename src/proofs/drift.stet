// Why a slight change to a trial's chance can't move a cumulative chance by much.
part of drift

// Whether top / bottom is at least was_top / was_bottom, less `lost` in `parts` of it.
spec fn keeps(top: Int, bottom: Int, was_top: Int, was_bottom: Int, lost: Int, parts: Int) -> Bool {
  top * was_bottom * parts >= (parts - lost) * was_top * bottom
}

// Whether success and failure each lose at most one of `parts` of their chance.
spec fn trial_keeps(now: Fraction, was: Fraction, parts: Int) -> Bool {
  0 <= was.top() <= was.bottom()
    and keeps(now.top(), now.bottom(), was.top(), was.bottom(), 1, parts)
    and keeps(
      now.bottom() - now.top(),
      now.bottom(),
      was.bottom() - was.top(),
      was.bottom(),
      1,
      parts,
    )
}

spec fn are_close(one: Fraction, other: Fraction, parts: Int) -> Bool {
  opaque

  trial_keeps(one, other, parts) and trial_keeps(other, one, parts)
}

proof fn small_change_keeps(change: Fraction, now: Fraction, was: Fraction, parts: Int) {
  require parts > 0, change.bottom() == now.bottom() * was.bottom()
  require change.top() == (now.top() * was.bottom() - was.top() * now.bottom()).abs() * parts
  claim if is_below_both_sides(change, was) { trial_keeps(now, was, parts) }

  if is_below_both_sides(change, was) {
    // The change is below the chance of failure, and below that of success.
    rest = was.bottom() - was.top()
    prove change.top() * was.bottom() < rest * now.bottom() * was.bottom()
    prove change.top() < was.top() * now.bottom()
  }
}

// `size` is the number of trials, or the number of successes to wait for.
spec data Trials { waits: Bool, size: Int }

spec fn Trials.law(self, chance: Fraction) -> Law {
  if @waits {
    :negative_binomial(@size, chance.top(), chance.bottom())
  } else {
    :binomial(@size, chance.top(), chance.bottom())
  }
}

// This many trials settle whether the count is at most k.
spec fn Trials.needed(self, k: Int) -> Int {
  if @waits { @size + k } else { @size }
}

// Each trial can take another part off the chance of at most k, and off the chance of more.
proof fn both_tails_keep(trials: Trials, k: Int, now: Fraction, was: Fraction, parts: Int) {
  require trials.size >= 0, k >= -1, 0 <= trials.needed(k) <= parts, trial_keeps(now, was, parts)
  decreases trials.size + k + 1

  spec (ways, all) = (trials.law(now).ways_up_to(k), trials.law(now).outcomes(k))
  spec (was_ways, was_all) = (trials.law(was).ways_up_to(k), trials.law(was).outcomes(k))
  claim 0 <= was_ways <= was_all and all > 0 and was_all > 0
  claim keeps(ways, all, was_ways, was_all, trials.needed(k), parts)
  claim keeps(all - ways, all, was_all - was_ways, was_all, trials.needed(k), parts)

  // With no count that low, or no trials left, the trial's chance doesn't matter.
  if k < 0 {
    prove ways == 0 and was_ways == 0
  } else if trials.size == 0 {
    textbook.only_0_is_possible(trials.law(now), k)
    textbook.only_0_is_possible(trials.law(was), k)
    prove ways == all and was_ways == was_all
  } else {
    // This is what's left to happen if the first trial succeeds, and if it fails.
    won = Trials { ..trials, size: trials.size - 1 }
    (lost, lost_k) = if trials.waits { (trials, k - 1) } else { (won, k) }
    won_k = if trials.waits { k } else { k - 1 }
    both_tails_keep(won, won_k, now, was, parts)
    both_tails_keep(lost, lost_k, now, was, parts)
    first_trial_splits(trials, k, won, won_k, lost, lost_k, now)
    first_trial_splits(trials, k, won, won_k, lost, lost_k, was)

    after = Branches {
      won: won.law(now).ways_up_to(won_k),
      lost: lost.law(now).ways_up_to(lost_k),
      all: won.law(now).outcomes(won_k),
    }

    before = Branches {
      won: won.law(was).ways_up_to(won_k),
      lost: lost.law(was).ways_up_to(lost_k),
      all: won.law(was).outcomes(won_k),
    }

    one_more_trial(after, before, now, was, trials.needed(k), parts)
    one_more_trial(after.opposite(), before.opposite(), now, was, trials.needed(k), parts)
    prove all - ways == after.opposite().ways(now)
    prove was_all - was_ways == before.opposite().ways(was)
  }
}

// An event's chance is won / all if the first trial succeeds, and lost / all if it fails.
spec data Branches { won: Int, lost: Int, all: Int }

spec fn Branches.opposite(self) -> Branches {
  Branches { won: @all - @won, lost: @all - @lost, all: @all }
}

spec fn Branches.ways(self, chance: Fraction) -> Int {
  chance.top() * @won + (chance.bottom() - chance.top()) * @lost
}

proof fn first_trial_splits(
  trials: Trials,
  k: Int,
  won: Trials,
  won_k: Int,
  lost: Trials,
  lost_k: Int,
  chance: Fraction,
) {
  require trials.size > 0, k >= 0, won == Trials { ..trials, size: trials.size - 1 }
  require if trials.waits {
    won_k == k and lost == trials and lost_k == k - 1
  } else {
    won_k == k - 1 and lost == won and lost_k == k
  }

  claim trials.law(chance).ways_up_to(k)
    == chance.top() * won.law(chance).ways_up_to(won_k)
      + (chance.bottom() - chance.top()) * lost.law(chance).ways_up_to(lost_k)
  claim lost.law(chance).outcomes(lost_k) == won.law(chance).outcomes(won_k)
  claim trials.law(chance).outcomes(k) == chance.bottom() * won.law(chance).outcomes(won_k)

  if trials.waits {
    textbook.by_first_wait(trials.size, chance.top(), chance.bottom(), k)
  } else {
    textbook.by_first_trial(trials.size, chance.top(), chance.bottom(), k)
  }
}

proof fn one_more_trial(
  after: Branches,
  before: Branches,
  now: Fraction,
  was: Fraction,
  trials: Int,
  parts: Int,
) {
  require 1 <= trials <= parts, trial_keeps(now, was, parts)
  require before.won >= 0, before.lost >= 0, after.all > 0
  require keeps(after.won, after.all, before.won, before.all, trials - 1, parts)
  require keeps(after.lost, after.all, before.lost, before.all, trials - 1, parts)
  claim keeps(
    after.ways(now),
    now.bottom() * after.all,
    before.ways(was),
    was.bottom() * before.all,
    trials,
    parts,
  )

  losses_add(
    now.top() * was.bottom(),
    was.top() * now.bottom(),
    after.won * before.all,
    before.won * after.all,
    trials,
    parts,
  )
  losses_add(
    (now.bottom() - now.top()) * was.bottom(),
    (was.bottom() - was.top()) * now.bottom(),
    after.lost * before.all,
    before.lost * after.all,
    trials,
    parts,
  )
}

// A product loses no more parts than its two factors do between them.
proof fn losses_add(a: Int, was_a: Int, b: Int, was_b: Int, lost: Int, parts: Int) {
  require 1 <= lost <= parts, was_a >= 0, was_b >= 0
  require a * parts >= (parts - 1) * was_a, b * parts >= (parts - lost + 1) * was_b
  claim a * b * parts >= (parts - lost) * was_a * was_b
}

// A cumulative chance that's well past a target still reaches it after a slight change.
proof fn still_reaches(
  trials: Trials,
  k: Int,
  typed: Fraction,
  stored: Fraction,
  cumulative: Fraction,
  target: Fraction,
) {
  require trials.size >= 0, k >= 0, trials.needed(k) > 0
  require are_close(typed, stored, margin * trials.needed(k))
  require trials.law(typed).is_cumulative(cumulative, k)
  require is_past_by_margin(cumulative.top(), cumulative.bottom(), target)
  claim trials.law(stored).reaches(k, target)

  // Each trial loses one part in margin * n, so all of them lose at most one in margin, either way.
  n = trials.needed(k)
  both_tails_keep(trials, k, stored, typed, margin * n)
  both_tails_keep(trials, k, typed, stored, margin * n)
  (ways, all) = (trials.law(typed).ways_up_to(k), trials.law(typed).outcomes(k))
  prove is_past_by_margin(ways, all, target)
}

spec fn is_past_by_margin(top: Int, bottom: Int, target: Fraction) -> Bool {
  (margin - 1) * top * target.bottom() >= margin * target.top() * bottom
    or margin * (bottom - top) * target.bottom()
      <= (margin - 1) * (target.bottom() - target.top()) * bottom
}
