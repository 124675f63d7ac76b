// Guesses why an output is wrong, mostly by finding the question that it's the right answer to.
// A guess only chooses the group that a failure is listed in, and never changes a verdict.
import big { Integer }
import ./budget { Budget, TooLarge }
import ./distribution { Distribution, Event }
import ./doubles
import ./fraction { Fraction }
import ./grading { Accuracy, Output, Tolerance }
import ./numeral { Numeral }
import ./probing
import ./question { Answer, Question }
import ./storing { StoredAnswer }

// The report lists them in this order, from mistakes in logic to the limits of any spreadsheet.
pub table Cause    | title: Str                   | explanation: Str {
  unknown_function | "Unknown function"           | "The product doesn't know this function's name."
  wrong_tail       | "Wrong tail"                 | "The output is 1 minus the answer."
  cumulative_flag  | "Cumulative flag"            | "The output is cumulative where one count's chance was wanted, or the reverse."
  boundary         | "Boundary count"             | "The output is right for a count that's one higher or lower."
  off_by_one       | "Off by one"                 | "A whole number is one too high or too low."
  missed_tie       | "Missed tie"                 | "The cumulative chance equals the target, and the inverse went past it. Look for > in place of >=."
  accepted_invalid | "Invalid arguments accepted" | "The answer is an error, but the output is a number."
  unexplained      | "Unexplained"                | "The output is far off, in no way that's recognized."
  needless_error   | "Needless error"             | "The answer fits in a double. A step on the way overflowed, or valid arguments were refused."
  early_underflow  | "Early underflow"            | "The output is 0 though the answer fits in a double, so a step on the way probably underflowed."
  cancellation     | "Cancellation"               | "A small chance seems to come from subtracting two that are near 1."
  near_jump        | "Rounding near a jump"       | "The output is right for a target that's within a billionth of this one."
  lost_precision   | "Lost precision"             | "The first digits are right, so rounding errors probably built up."
  short_output     | "Too few digits shown"       | "The output is right as far as it goes. Export it with more digits."
  input_rounding   | "Inputs rounded to doubles"  | "The output is right for the doubles that are nearest to the arguments."
  rounded_count    | "Count rounded"              | "The last digits of a count of 16 or more digits are wrong. Above 2^53, export it with an exponent."
  beyond_doubles   | "Beyond a double's range"    | "The answer is above 1.8E+308 or below 2.2E-308."
}

// This many correct digits are unlikely to be a coincidence.
const convincing_digits = 6

// An output is convincingly nearer to another answer if it has this many more of that one's digits.
const convincing_lead = 2

// The digits that a sound calculation in doubles keeps, once it's printed.
const double_digits = 14

// The most digits of a number that a spreadsheet shows.
const spreadsheet_digits = 15

// An output that fails against the answer as typed.
pub data Failure {
  question: read Question,
  answer: read Answer,
  output: read Output,
  accuracy: Accuracy,
  tolerance: Tolerance,
  budget: Budget,
}

// These causes come before any other, and need no further answer to be worked out.
pub fn Failure.obvious_cause(self) -> Cause? {
  claim (result == :unknown_function) == (@output is :unknown_name)
  claim result != :input_rounding

  if @output is :unknown_name { return :unknown_function }
  if @is_beyond_doubles() { :beyond_doubles } else { none }
}

// This is for a failure that has no obvious cause.
pub fn Failure.likely_cause(self, stored: StoredAnswer) -> Cause {
  claim result is not :unknown_function
  claim if result is :input_rounding {
    stored is :found(other) and grading.grade(other, @output, @tolerance).passes
  }

  if stored is :found(other) {
    match @fit(other) {
      :within_tolerance => return :input_rounding
      :rough => return :lost_precision  // Storing the arguments explains only some of the error.
      :poor => {}
    }
  }

  :number(shown) = @output else return :needless_error
  match (@question, @answer) {
    (:chance(counts, event), :chance(chance)) => @chance_cause(counts, event, chance, shown)
    (:inverse(counts, target), :inverse(count)) => @inverse_cause(counts, target, count, shown)
    (_, :ways(ways)) => @count_cause(ways, shown)
    else => :accepted_invalid
  }
}

fn Failure.is_beyond_doubles(self) -> Bool {
  match (@answer, @output) {
    (:ways(whole) | :inverse(whole), :error) => doubles.overflows(Fraction.whole(whole))
    (:chance(chance), :error) => doubles.underflows(chance)
    (:chance(chance), :number(shown)) => doubles.underflows(chance)
      and (shown.significand.is_zero() or doubles.underflows(shown.value()))
    else => false
  }
}

// How well the output answers some other question. A rough fit wouldn't pass for that answer, but
// is convincingly nearer to it than to its own.
type Fit = within_tolerance | rough | poor

fn Failure.fit(self, other: Answer) -> Fit {
  grade = grading.grade(other, @output, @tolerance)
  if grade.passes { return :within_tolerance }
  if other is not :chance(_) { return :poor }
  own_digits = if @accuracy is :digits(digits) { digits } else { panic("an exact output passes") }
  needed = max(own_digits + convincing_lead, convincing_digits)
  if grade.accuracy.is_at_least(needed) { :rough } else { :poor }
}

// Here and below, a guess that's too large to try is left out, so the case still gets its verdict.
fn Failure.fit_to_event(self, counts: Distribution, event: Event) -> Fit {
  @fit(:chance(counts.chance(event, @budget) catch TooLarge(_) { return :poor }))
}

fn Failure.chance_cause(
  self,
  counts: Distribution,
  event: Event,
  chance: Fraction,
  shown: Numeral,
) -> Cause {
  // For a tiny chance, rounding is a likelier source of 0 than a different question is.
  if shown.significand.is_zero() {
    if chance.leading_place() >= -double_digits {
      is_boundary = neighbors(event).any(next => @fit_to_event(counts, next) is not :poor)
      return if is_boundary { :boundary } else { :early_underflow }
    }

    return if event is :more_than(_) | :between(_, _) { :cancellation } else { :early_underflow }
  }

  if @mix_up(counts, event, chance) is some(cause) { return cause }
  if looks_subtracted(chance, shown) { return :cancellation }
  if is_cut_short(chance, shown) { return :short_output }
  @by_accuracy()
}

// An output can fit several of these causes. It gets the first that it's within the tolerance of,
// or else the first that it fits roughly.
fn Failure.mix_up(self, counts: Distribution, event: Event, chance: Fraction) -> Cause? {
  tried = @try_mix_ups(counts, event, chance)
  first_with(:within_tolerance, tried) else first_with(:rough, tried)
}

data MixUp { cause: Cause, fit: Fit }

fn first_with(fit: Fit, tried: [MixUp]) -> Cause? {
  tried.first_where(mix_up => mix_up.fit == fit)?.cause
}

// Each try can take as long as the answer did, so this stops once the rest can't change the cause.
fn Failure.try_mix_ups(self, counts: Distribution, event: Event, chance: Fraction) -> List<MixUp> {
  var tried: List<MixUp> = [MixUp { cause: :wrong_tail, fit: @fit(:chance(chance.complement())) }]
  if with_other_flag(event) is some(other) and not is_settled(tried) {
    tried.push(MixUp { cause: :cumulative_flag, fit: @fit_to_event(counts, other) })
  }

  for next in neighbors(event) {
    if is_settled(tried) { break }
    tried.push(MixUp { cause: :boundary, fit: @fit_to_event(counts, next) })
  }

  tried
}

// Boundaries are tried last, so once one is the first rough fit, a better fit has the same cause.
fn is_settled(tried: [MixUp]) -> Bool {
  first_with(:within_tolerance, tried) is not none or first_with(:rough, tried) == :boundary
}

fn with_other_flag(event: Event) -> Event? {
  match event {
    :exactly(count) => :at_most(count)
    :at_most(count) => :exactly(count)
    :more_than(_) | :between(_, _) => none
  }
}

fn neighbors(event: Event) -> List<Event> {
  match event {
    :exactly(count) => [:exactly(count.sub_int(1)), :exactly(count.add_int(1))]
    :at_most(count) => [:at_most(count.sub_int(1)), :at_most(count.add_int(1))]
    :more_than(count) => [:more_than(count.sub_int(1)), :more_than(count.add_int(1))]
    :between(low, high) => [
      :between(low.add_int(1), high),
      :between(low, high.sub_int(1)),
      :between(low.sub_int(1), high),
      :between(low, high.add_int(1)),
    ]
  }
}

// A chance is small if it's below 10 to this power.
const small_chance_place = -4

// Two doubles near 1 have errors that add up to less than 10 to this power.
const subtraction_error_place = -11

// The difference of two doubles near 1 is a multiple of 2^-53, which a small number seldom is by
// chance. It keeps their errors, which are small beside 1.
fn looks_subtracted(chance: Fraction, shown: Numeral) -> Bool {
  value = shown.value()
  if value.leading_place() >= small_chance_place { return false }
  if value.sub(chance).leading_place() >= subtraction_error_place { return false }
  scale = Integer.from_int(grading.exact_double_limit)
  multiple = Fraction(value.mul(Fraction.whole(scale)).to_whole(:half_even), scale)
  grading.measure(multiple, shown).is_at_least(double_digits)
}

fn is_cut_short(exact: Fraction, shown: Numeral) -> Bool {
  not shown.significand.is_zero()
    and exact.shifted(-shown.exponent).to_whole(:half_up) == shown.significand
}

fn is_count_cut_short(count: Integer, shown: Numeral) -> Bool {
  shown.exponent > 0 and is_cut_short(Fraction.whole(count), shown)
}

fn Failure.by_accuracy(self) -> Cause {
  if @accuracy.is_at_least(convincing_digits) { :lost_precision } else { :unexplained }
}

fn Failure.inverse_cause(
  self,
  counts: Distribution,
  target: Fraction,
  count: Integer,
  shown: Numeral,
) -> Cause {
  is_next = grading.is_off_by_one(count, shown)
  if as_count(shown) is some(given)
      and @jump_cause(counts, target, count, given, is_next) is some(cause) {
    return cause
  }

  if is_next { return :off_by_one }
  if is_count_cut_short(count, shown) { :short_output } else { :unexplained }
}

fn as_count(shown: Numeral) -> Integer? {
  whole = shown.value().to_whole(:down)
  if Fraction.whole(whole).compare(shown.value()) != 0 or whole.negative { none } else { whole }
}

// A jump is near a target if it's within a billionth of it.
const near_digits = 9

// Returns none unless the jumps between the answer, `count`, and the output, `given`, explain it.
fn Failure.jump_cause(
  self,
  counts: Distribution,
  target: Fraction,
  count: Integer,
  given: Integer,
  is_next: Bool,
) -> Cause? {
  // No target gives a count that can't happen, though going past a tie can.
  is_possible = counts.is_possible(given)
  if not is_possible and not is_next { return none }

  // All of those jumps are near the target if the one that's farthest from the answer is.
  before_jump = if given.compare(count) > 0 { given.sub_int(1) } else { given }

  // Only a jump at 0 is near a target of 0, so no other needs working out.
  if target.sign() == 0 and not counts.is_evident(:at_most(before_jump)) { return none }

  slack = target.shifted(-near_digits)
  limit = target.add(slack)
  jump = probing.rough_cumulative(counts, before_jump, limit, count, @budget) catch TooLarge(_) {
    return none
  }

  gap = jump.sub(target).abs()
  if is_next and gap.sign() == 0 { return :missed_tie }
  if is_possible and gap.compare(slack) <= 0 { :near_jump } else { none }
}

fn Failure.count_cause(self, ways: Integer, shown: Numeral) -> Cause {
  if is_count_cut_short(ways, shown) { return :short_output }

  // Below 2^53 a double holds the count, but a spreadsheet may still not show all of its digits.
  is_rounded = grading.is_beyond_exact_doubles(ways) or is_as_displayed(ways, shown)
  if is_rounded and shown.exponent <= 0 and @accuracy.is_at_least(double_digits) {
    return :rounded_count
  }

  if grading.is_off_by_one(ways, shown) { :off_by_one } else { @by_accuracy() }
}

fn is_as_displayed(ways: Integer, shown: Numeral) -> Bool {
  displayed = numeral.round(Fraction.whole(ways), spreadsheet_digits, :half_up)
  displayed.value().compare(shown.value()) == 0
}
