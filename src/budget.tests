// No claim says where the budget stops, so these compare it with the numbers that are really made.
import ./formula { Function }
import ./helpers { answer_to, parsed }
import ./question

// The digits in the longest number of the answer, or none if the case is refused.
fn length_within(call: Str, budget: Budget) -> Int? {
  answer = answer_to(call, budget) catch TooLarge(_) { return none }
  match answer {
    :ways(whole) | :inverse(whole) => whole.decimal().size
    :chance(chance) => chance.denominator.decimal().size
    :invalid => panic("the call is valid")
  }
}

type Small = Int where 1 <= it <= 300
type Percent = Int where 1 <= it <= 99
type Groups = Int where 1 <= it <= 40
type Limit = Int where 50 <= it <= 1000

// Valid arguments for any function.
data Arguments { k: Small, spare: Small, percent: Percent, groups: Groups }

fn Arguments.call(self, function: Function) -> Text {
  (k, n, p) = (@k, @k + @spare, "{@percent}/100")
  inside = match function {
    :fact | :factdouble => "{n}"
    :combin | :combina | :permut | :permutationa => "{n},{k}"
    :multinomial => "{k},".repeat(@groups) + "{@spare}"
    :binom_dist | :binomdist => "{k},{n},{p},{@groups % 2}"
    :binom_dist_range => "{n},{p},{k / 2},{k}"
    :binom_dist_rt => "{k},{n},{p}"
    :binom_inv | :critbinom | :negbinom_inv => "{n},{p},0.5"
    :negbinom_dist => "{k},{@spare},{p},{@groups % 2}"
    :negbinomdist | :negbinom_dist_rt => "{k},{@spare},{p}"
    :hypgeom_dist => "{k},{n},{n},{(@groups + 1) * n},{@groups % 2}"
    :hypgeomdist | :hypgeom_dist_rt => "{k},{n},{n},{(@groups + 1) * n}"
    :hypgeom_inv => "{n},{n},{(@groups + 1) * n},0.5"
  }

  "{function.title}({inside})"
}

test "no answer is much longer than the budget" (arguments: Arguments, limit: Limit) {
  for function in Function.all {
    length = length_within(arguments.call(function), Budget { digits: limit }) else continue

    // A chance is a first term times a sum, and a range is the difference of two of those.
    factors = if function is :binom_dist_range {
      4
    } else if function.title.contains("DIST") {
      2
    } else {
      1
    }

    expect length <= factors * limit + 1
  }
}

// The budget is only rough, so this leaves it half as much again.
fn ample_for(length: Int) -> Budget { Budget { digits: length * 3 / 2 + 10 } }

test "a case that's well within the budget is answered" (arguments: Arguments) {
  // The other functions cancel or skip long numbers, so their answers don't show what they need.
  function = each(
    Function.fact, Function.factdouble, Function.permut, Function.permutationa, Function.binom_dist,
    Function.binom_dist_range, Function.negbinom_dist, Function.hypgeom_dist,
  )
  call = arguments.call(function)
  length = length_within(call, Budget {}) else panic("it's a small case")
  expect length_within(call, ample_for(length)) == length
}

test "an inverse needs no more budget than its count's chance" (
  arguments: Arguments,
  limit: Limit,
) {
  function = each(Function.binom_dist_rt, Function.negbinom_dist_rt, Function.hypgeom_dist_rt)
  asked = question.ask(parsed(arguments.call(function)), Budget {})
  :chance(counts, :more_than(count)) = asked else panic("it's a right tail")
  target = counts.cumulative(count, Budget { digits: limit }) catch TooLarge(_) { return }
  expect counts.inverse(target, Budget { digits: limit }) == count
}
