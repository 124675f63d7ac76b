// The models here list every equally likely outcome, and use no formula.
import ./budget { TooLarge }
import ./helpers { integer, ratio }

const usual = Budget {}

// Whether each roll succeeds, in outcome number `outcome` of rolling a die with `sides`.
fn rolls(outcome: Int, count: Int, winning: Int, sides: Int) -> List<Bool> {
  List.filled_by(count, at => outcome / sides.pow(at) % sides < winning)
}

// `counts` has the count that each outcome gives. It's right for the counts up to `known`.
fn expect_to_match(distribution: Distribution, counts: [Int], known: Int) {
  for k in -1..=known {
    events: List<(Event, Int)> = [
      (:exactly(integer(k)), counts.count(count => count == k)),
      (:at_most(integer(k)), counts.count(count => count <= k)),
      (:more_than(integer(k)), counts.count(count => count > k)),
      (:between(integer(k / 2), integer(k)), counts.count(count => k / 2 <= count <= k)),
    ]

    for (event, ways) in events {
      expect "{distribution.chance(event, usual)}" == "{ratio(ways, counts.size)}"
    }

    // These targets are just below, on and just above the point where the inverse jumps.
    for nudge in -1..=1 {
      thousandths = 1000 * counts.count(count => count <= k) + nudge
      if not (0 <= thousandths <= 1000 * counts.size) { continue }
      var smallest = 0
      while 1000 * counts.count(count => count <= smallest) < thousandths { smallest += 1 }
      if smallest > known { continue }
      expect distribution.inverse(ratio(thousandths, 1000 * counts.size), usual)
        == integer(smallest)
    }
  }
}

test "repeated trials match a list of every outcome" {
  (trials, winning) = (each(0..6), each(0..5))
  counts =
    List.filled_by(4.pow(trials), outcome => rolls(outcome, trials, winning, 4).count(won => won))
  expect_to_match(binomial(integer(trials), ratio(winning, 4)), counts, known: trials + 1)
}

fn failures_before(successes: Int, results: [Bool]) -> Int {
  var won = 0, lost = 0
  for is_win in results {
    if won == successes { break }
    if is_win { won += 1 } else { lost += 1 }
  }

  lost
}

test "waiting for successes matches a list of every outcome" {
  (successes, winning) = (each(1..5), each(1..4))
  counts =
    List.filled_by(3.pow(7), outcome => failures_before(successes, rolls(outcome, 7, winning, 3)))
  distribution = negative_binomial(integer(successes), ratio(winning, 3))
  expect_to_match(distribution, counts, known: 7 - successes)
}

test "draws match a list of every hand" {
  population = each(0..8)
  subsets = List.filled_by(2.pow(population), outcome => rolls(outcome, population, 1, 2))
  for draws in 0..=population {
    hands = subsets.filter(is_drawn => is_drawn.count(drawn => drawn) == draws)
    for marked in 0..=population {
      counts = hands.map(is_drawn => is_drawn[..marked].count(drawn => drawn))
      distribution = hypergeometric(integer(draws), integer(marked), integer(population))
      expect_to_match(distribution, counts, known: draws + 1)
    }
  }
}

test "a huge population is fine when few are marked" {
  half = integer(10).pow(20)
  distribution = hypergeometric(half, integer(1), half.mul_int(2))
  expect "{distribution.chance(:exactly(integer(1)), usual)}" == "1/2"
  expect "{distribution.chance(:at_most(half), usual)}" == "1"
}

test "no number of failures makes a success certain" {
  expect negative_binomial(integer(1), ratio(1, 2)).inverse(ratio(1, 1), usual) is none
}

test "an inverse that's too far out is refused" {
  distribution = negative_binomial(integer(1), ratio(1, 1).shifted(-20_000))
  expect distribution.inverse(ratio(1, 2), Budget { digits: 1_000_000 }) fails TooLarge {}
}
