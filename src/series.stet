// Sums of terms in which each is a simple multiple of the one before, as the chances of 0, 1, 2, …
// successes are. Sums are built by halves (binary splitting), with no division anywhere.
import big { Integer }
import ./budget { Budget, TooLarge }
import ./deferred { Deferred }
import ./fraction { Fraction }

// A number of things that changes by `step` from each term to the next, until none are left.
pub data Factor { start: Integer, step: Int = 0 }

pub spec fn Factor.value(self, index: Int) -> Int { max(@start.value() + @step * index, 0) }

pub spec fn Factor.is_line(self, start: Int, step: Int) -> Bool {
  @start.value() == start and @step == step
}

fn Factor.at(self, index: Size) -> Integer {
  claim result.value() == @value(index)

  value = @start.add_int(@step * index)
  if value.negative { Integer.from_int(0) } else { value }
}

// None of the first `count` values is above this.
fn Factor.largest(self, count: Integer) -> Integer { @start.add(count.mul_int(max(@step, 0))) }

// Term i + 1 is term i times gains.0(i) * gains.1(i) / ((i + 1) * loss(i)).
pub data Series { first: Deferred, gains: (Factor, Factor), loss: Factor }
  where loss.start.sign() > 0, loss.step >= 0

pub spec fn Series.gain_at(self, index: Int) -> Int {
  claim result >= 0

  @gains.0.value(index) * @gains.1.value(index)
}

pub spec fn Series.loss_at(self, index: Int) -> Int {
  claim index < 0 or result > 0

  (index + 1) * @loss.value(index)
}

// Term `to` is term `from` times gain_over / loss_over.
pub spec fn Series.gain_over(self, from: Int, to: Int) -> Int {
  decreases to - from
  claim result >= 0

  if to <= from { 1 } else { @gain_over(from, to - 1) * @gain_at(to - 1) }
}

pub spec fn Series.loss_over(self, from: Int, to: Int) -> Int {
  decreases to - from
  claim from < 0 or result > 0

  if to <= from { 1 } else { @loss_over(from, to - 1) * @loss_at(to - 1) }
}

// The terms from..to, added one at a time, come to term `from` times sum_over / loss_over.
pub spec fn Series.sum_over(self, from: Int, to: Int) -> Int {
  decreases to - from

  if to <= from {
    0
  } else {
    (@sum_over(from, to - 1) + @gain_over(from, to - 1)) * @loss_at(to - 1)
  }
}

// Term `index` is term_top / term_bottom.
pub spec fn Series.term_top(self, index: Int) -> Int { @first.top() * @gain_over(0, index) }

pub spec fn Series.term_bottom(self, index: Int) -> Int { @first.bottom() * @loss_over(0, index) }

// The first `count` terms come to total_top / total_bottom.
pub spec fn Series.total_top(self, count: Int) -> Int { @first.top() * @sum_over(0, count) }

pub spec fn Series.total_bottom(self, count: Int) -> Int { @first.bottom() * @loss_over(0, count) }

data Run { gain: Integer, loss: Integer, sum: Integer }

fn Series.run(self, from: Size, to: Size) -> Run {
  require from <= to
  decreases to - from
  claim result.gain.value() == @gain_over(from, to)
  claim result.loss.value() == @loss_over(from, to)
  claim result.sum.value() == @sum_over(from, to)

  if from == to {
    return Run { gain: Integer.from_int(1), loss: Integer.from_int(1), sum: Integer.from_int(0) }
  }

  if to == from + 1 {
    loss = @loss.at(from).mul_int(from + 1)
    return Run { gain: @gains.0.at(from).mul(@gains.1.at(from)), loss, sum: loss }
  }

  middle = (from + to) / 2
  (left, right) = (@run(from, middle), @run(middle, to))
  proof runs_join(self, from, middle, to)
  Run {
    gain: left.gain.mul(right.gain),
    loss: left.loss.mul(right.loss),
    sum: left.sum.mul(right.loss).add(left.gain.mul(right.sum)),
  }
}

fn Series.allow(self, count: Integer, budget: Budget) -> Size {
  require count.sign() >= 0
  claim if succeeds { result == count.value() }

  largest_gain = @gains.0.largest(count).mul(@gains.1.largest(count))
  largest_loss = @loss.largest(count).mul(count)
  budget.allow(count, largest: largest_gain.add(largest_loss))
}

// Returns about twice `done`, or a count that's nearer to it if the budget won't go so far.
fn Series.next_to_try(self, done: Size, budget: Budget) -> Size {
  claim if succeeds { result > done }

  var stride = done + 1
  while stride > 1 {
    return @allow(Integer.from_int(done + stride), budget) catch TooLarge(_) {
      stride /= 2
      continue
    }
  }

  @allow(Integer.from_int(done + 1), budget)
}

pub fn Series.term(self, index: Integer, budget: Budget) -> Fraction {
  require index.sign() >= 0
  claim if succeeds { result.top() == @term_top(index.value()) }
  claim if succeeds { result.bottom() == @term_bottom(index.value()) }

  (steps, first) = (@allow(index, budget), @first.value(budget))
  run = @run(0, steps)
  first.mul(Fraction(run.gain, run.loss))
}

// Returns the sum of the first `count` terms.
pub fn Series.total(self, count: Integer, budget: Budget) -> Fraction {
  require count.sign() >= 0
  claim if succeeds { result.top() == @total_top(count.value()) }
  claim if succeeds { result.bottom() == @total_bottom(count.value()) }

  (steps, first) = (@allow(count, budget), @first.value(budget))
  run = @run(0, steps)
  first.mul(Fraction(run.sum, run.loss))
}

// This is positive if the first `count` terms come to less than `target`.
pub spec fn Series.shortfall(self, count: Int, target: Fraction) -> Int {
  target.top() * @total_bottom(count) - target.bottom() * @total_top(count)
}

// Returns the fewest terms whose sum reaches `target`. It doubles the count until that's enough,
// and then bisects. Terms that have fallen short are taken off the target, and never added again.
pub fn Series.terms_to_reach(self, target: Fraction, budget: Budget) -> Size {
  require target.sign() > 0
  claim if succeeds { result >= 1 and @shortfall(result, target) <= 0 }
  claim if succeeds {
    every fewer in 0..result { @shortfall(fewer, target) > 0 }
  }

  first = @first.value(budget)

  // After `done` terms, the sum is short of the target by missing / unit times the next term.
  var missing = target.numerator.mul(first.denominator)
  var unit = target.denominator.mul(first.numerator)
  var done: Size = 0, enough: Size? = none
  loop {
    invariant missing.value() == @shortfall(done, target) and missing.value() > 0
    invariant unit.value() == target.bottom() * @first.top() * @gain_over(0, done)
    invariant if enough is some(count) { done < count and @shortfall(count, target) <= 0 }

    if enough == done + 1 {
      proof fewer_terms_fall_short(self, done, target)
      return done + 1
    }

    next = if enough is some(count) { (done + count) / 2 } else { @next_to_try(done, budget) }

    run = @run(done, next)
    still_missing = missing.mul(run.loss).sub(unit.mul(run.sum))
    proof runs_join(self, 0, done, next)
    prove still_missing.value() == @shortfall(next, target)
    if still_missing.sign() > 0 {
      (done, missing, unit) = (next, still_missing, unit.mul(run.gain))
    } else {
      enough = next
    }
  }
}

proof fn fewer_terms_fall_short(series: Series, count: Int, target: Fraction) {
  require count >= 0, series.shortfall(count, target) > 0
  decreases count
  claim every fewer in 0..=count { series.shortfall(fewer, target) > 0 }

  if count > 0 {
    spec term = target.bottom() * series.first.top() * series.gain_over(0, count - 1)
    prove series.shortfall(count, target)
      == (series.shortfall(count - 1, target) - term) * series.loss_at(count - 1)
    fewer_terms_fall_short(series, count - 1, target)
  }
}

pub proof fn steps_ignore_first(a: Series, b: Series, index: Int) {
  require identical(a.gains, b.gains), identical(a.loss, b.loss)
  decreases index
  claim a.gain_over(0, index) == b.gain_over(0, index)
  claim a.loss_over(0, index) == b.loss_over(0, index)

  if index > 0 { steps_ignore_first(a, b, index - 1) }
}

proof fn runs_join(series: Series, from: Int, middle: Int, to: Int) {
  require from <= middle <= to
  decreases to - middle
  claim series.gain_over(from, to) == series.gain_over(from, middle) * series.gain_over(middle, to)
  claim series.loss_over(from, to) == series.loss_over(from, middle) * series.loss_over(middle, to)
  claim series.sum_over(from, to)
    == series.sum_over(from, middle) * series.loss_over(middle, to)
      + series.gain_over(from, middle) * series.sum_over(middle, to)

  if middle < to { runs_join(series, from, middle, to - 1) }
}
