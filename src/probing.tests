import ./helpers { integer, ratio }

test "a rough chance is on the right side of the limit, and is exact up to the start" {
  counts = each(
    distribution.binomial(integer(12), ratio(1, 4)),
    distribution.negative_binomial(integer(2), ratio(1, 2)),
    distribution.hypergeometric(integer(14), integer(15), integer(20)),
  )
  (limit, start) = (ratio(each(0, 8, 15, 16, 17), 16), each(0, 3, 10))
  for count in 0..=16 {
    exact = counts.cumulative(integer(count), Budget {})
    rough = rough_cumulative(counts, integer(count), limit, integer(start), Budget {})
    expect (rough.compare(limit) > 0) == (exact.compare(limit) > 0)
    if count <= start { expect rough.compare(exact) == 0 }
  }
}
