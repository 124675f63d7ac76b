// Factorials, permutations and combinations.
import big { Integer }
import ./budget { Budget }
import ./fraction { Fraction }

// top * (top - step) * (top - 2 * step) * …, with `count` factors.
pub spec fn descending(top: Int, step: Int, count: Int) -> Int {
  if count <= 0 {
    1
  } else {
    descending(top, step, count - 1) * (top - (count - 1) * step)
  }
}

// The number of ways to choose k of n, by Pascal's triangle.
pub spec fn pascal(n: Int, k: Int) -> Int {
  decreases n

  if k == 0 { 1 } else if n <= 0 or k < 0 { 0 } else { pascal(n - 1, k - 1) + pascal(n - 1, k) }
}

// Multiplies by halves, since two numbers of one length multiply much faster than a long one does
// by many short ones.
fn product(top: Integer, step: Int, count: Size) -> Integer {
  decreases count
  claim result.value() == descending(top.value(), step, count)

  if count == 0 { return Integer.from_int(1) }
  if count == 1 { return copy top }
  half = count / 2
  proof descending_splits(top.value(), step, half, count - half)
  product(top, step, half).mul(product(top.sub_int(half * step), step, count - half))
}

pub fn factorial(n: Integer, budget: Budget) -> Integer {
  require n.sign() >= 0
  claim if succeeds { result.value() == descending(n.value(), 1, n.value()) }

  permutations(n, n, budget)
}

// n * (n - 2) * (n - 4) * …, down to 1 or 2.
pub fn double_factorial(n: Integer, budget: Budget) -> Integer {
  require n.sign() >= 0
  claim if succeeds {
    result.value() == descending(n.value(), 2, (n.value() + 1) / 2)
  }

  product(n, 2, budget.allow(n.add_int(1).shr(1), largest: n))
}

pub fn permutations(n: Integer, k: Integer, budget: Budget) -> Integer {
  require k.sign() >= 0, k.compare(n) <= 0
  claim if succeeds { result.value() == descending(n.value(), 1, k.value()) }

  product(n, 1, budget.allow(k, largest: n))
}

pub fn combinations(n: Integer, k: Integer, budget: Budget) -> Integer {
  require k.sign() >= 0, k.compare(n) <= 0
  claim if succeeds { result.value() == pascal(n.value(), k.value()) }

  rest = n.sub(k)
  fewer = if k.compare(rest) <= 0 { k } else { rest }
  proof pascal_is_symmetric(n.value(), k.value())
  proof pascal_by_products(n.value(), fewer.value())
  Fraction(permutations(n, fewer, budget), factorial(fewer, budget)).to_whole(:down)
}

// The product of the sizes' factorials.
pub spec fn orders_within(sizes: [Int]) -> Int {
  claim result > 0

  last = sizes.last() else return 1
  products_are_positive(last, last)
  orders_within(sizes[..sizes.size - 1]) * descending(last, 1, last)
}

// Whether `ways` is (a + b + …)! / (a! * b! * …).
pub spec fn is_multinomial(ways: Int, sizes: [Int]) -> Bool {
  ways * orders_within(sizes) == descending(sizes.sum(), 1, sizes.sum())
}

// The number of ways to deal items into groups of these sizes.
pub fn multinomial(sizes: [Integer], budget: Budget) -> Integer {
  require sizes.all(size => size.sign() >= 0)
  claim if succeeds {
    is_multinomial(result.value(), sizes.map(size => size.value()))
  }

  spec values = sizes.map(size => size.value())
  var total = Integer.from_int(0), ways = Integer.from_int(1)
  for at, size in sizes {
    invariant total.value() == values[..at].sum() and total.value() >= 0

    // So far, `ways` deals the items of the earlier groups.
    invariant is_multinomial(ways.value(), values[..at])

    proof one_more_group(ways.value(), values, at)
    total = total.add(size)
    ways = budget.multiply(ways, combinations(total, size, budget))
  }

  ways
}

pub fn power(base: Integer, exponent: Integer, budget: Budget) -> Integer {
  require base.sign() >= 0, exponent.sign() >= 0
  claim if succeeds { result.value() == big.power(base.value(), exponent.value()) }

  proof powers_of_0_and_1(exponent.value())

  // 0 and 1 stay as they are, however large the exponent.
  if base.magnitude.bit_length() <= 1 and not exponent.is_zero() { return base }
  base.pow(budget.allow(exponent, largest: base))
}

pub proof fn descending_splits(top: Int, step: Int, first: Int, second: Int) {
  require first >= 0, second >= 0
  decreases second
  claim descending(top, step, first + second)
    == descending(top, step, first) * descending(top - first * step, step, second)

  if second > 0 { descending_splits(top, step, first, second - 1) }
}

pub proof fn pascal_ends(n: Int, k: Int) {
  require 0 <= n <= k
  decreases n
  claim pascal(n, k) == if k == n { 1 } else { 0 }

  if n > 0 {
    pascal_ends(n - 1, k - 1)
    pascal_ends(n - 1, k)
  }
}

pub proof fn pascal_is_symmetric(n: Int, k: Int) {
  require 0 <= k <= n
  decreases n
  claim pascal(n, k) == pascal(n, n - k)

  pascal_ends(n, n)
  if 0 < k < n {
    pascal_is_symmetric(n - 1, k - 1)
    pascal_is_symmetric(n - 1, k)
  }
}

pub proof fn pascal_by_products(n: Int, k: Int) {
  require n >= 0, k >= 0
  decreases n
  claim pascal(n, k) * descending(k, 1, k) == descending(n, 1, k)

  if k > 0 {
    descending_splits(n, 1, 1, k - 1)
    descending_splits(k, 1, 1, k - 1)
    if n > 0 {
      pascal_by_products(n - 1, k - 1)
      pascal_by_products(n - 1, k)
    }
  }
}

proof fn one_more_group(ways: Int, sizes: [Int], at: Int) {
  require 0 <= at < sizes.size, sizes[at] >= 0, sizes[..at].sum() >= 0
  require is_multinomial(ways, sizes[..at])
  claim sizes[..at + 1].sum() == sizes[..at].sum() + sizes[at]
  claim is_multinomial(ways * pascal(sizes[..at].sum() + sizes[at], sizes[at]), sizes[..at + 1])

  (before, size) = (sizes[..at].sum(), sizes[at])
  pascal_by_products(before + size, size)
  descending_splits(before + size, 1, size, before)
}

pub proof fn powers_of_0_and_1(exponent: Int) {
  decreases exponent
  claim big.power(1, exponent) == 1
  claim exponent <= 0 or big.power(0, exponent) == 0

  if exponent > 0 { powers_of_0_and_1(exponent - 1) }
}

pub proof fn products_are_positive(top: Int, count: Int) {
  require count <= top
  claim descending(top, 1, count) > 0

  if count > 0 { products_are_positive(top, count - 1) }
}
