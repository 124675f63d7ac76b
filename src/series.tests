import ./budget { TooLarge }
import ./helpers { integer, ratio }

// 1/16, 4/16, 6/16, 4/16 and 1/16.
fn four_coins() -> Series {
  Series {
    first: deferred.known(ratio(1, 16)),
    gains: (Factor { start: integer(4), step: -1 }, Factor { start: integer(1) }),
    loss: Factor { start: integer(1) },
  }
}

test "terms and their totals, to past the last one" {
  counts = [0, 1, 2, 3, 4, 5, 6].map(count => integer(count))
  expect counts.map(index => "{four_coins().term(index, Budget {})}").join(" ")
    == "1/16 1/4 3/8 1/4 1/16 0 0"
  expect counts.map(count => "{four_coins().total(count, Budget {})}").join(" ")
    == "0 1/16 5/16 11/16 15/16 1 1"
}

test "a sum that's too long is refused before it's begun" {
  expect four_coins().total(integer(1_000_000_000_000), Budget {}) fails TooLarge {}
}
