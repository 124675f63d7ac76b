// Looks into cumulative chances above an inverse's answer, without working all the way up to an
// output that may be far too high. No answer uses this.
import big { Integer }
import ./budget { Budget }
import ./distribution { Distribution }
import ./fraction { Fraction }

// Returns a count whose cumulative chance takes about half as much work again as that of `from`, or
// `to` if that's lower.
pub fn step_toward(counts: Distribution, from: Integer, to: Integer) -> Integer {
  start = if from.compare(counts.least) > 0 { from } else { counts.least }
  next = start.add(start.sub(counts.least).shr(1)).add_int(1)
  if next.compare(to) < 0 { next } else { to }
}

// Returns a chance that's over `limit` just if the cumulative chance of `count` is. Up to `start`,
// it's that chance itself. Beyond there it may be a stand-in, which takes much less work.
pub fn rough_cumulative(
  counts: Distribution,
  count: Integer,
  limit: Fraction,
  start: Integer,
  budget: Budget,
) -> Fraction {
  // No chance can be over a limit of 1 or more.
  if count.compare(start) > 0 and limit.complement().sign() <= 0 { return Fraction.from_int(1) }

  // A cumulative chance never falls, so any on the way that's over the limit will do.
  var reached = start
  loop {
    reached = step_toward(counts, reached, count)
    chance = counts.cumulative(reached, budget)
    if reached == count or chance.compare(limit) > 0 { return chance }
  }
}
