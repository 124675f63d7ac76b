import ./budget { TooLarge }
import ./helpers { integer }

const usual = Budget {}

test "known values" {
  expect "{factorial(integer(0), usual)}" == "1"
  expect "{factorial(integer(25), usual)}" == "15511210043330985984000000"
  expect "{permutations(integer(100), integer(3), usual)}" == "970200"
  expect "{combinations(integer(100), integer(50), usual)}" == "100891344545564193334812497256"
  expect "{multinomial([integer(2), integer(3), integer(0), integer(4)], usual)}" == "1260"
  expect "{power(integer(0), integer(0), usual)}" == "1"
  expect [0, 1, 2, 6, 7].map(n => double_factorial(integer(n), usual).decimal()).join(" ")
    == "1 1 2 48 105"
}

test "huge arguments are fine when the answer is short" {
  n = integer(10).pow(30)
  expect combinations(n, n.sub_int(1), usual) == n
  expect power(integer(1), n, usual) == integer(1)
  expect factorial(n, usual) fails TooLarge {}
  expect power(integer(2), n, usual) fails TooLarge {}
}

test "a power of 2 is allowed up to the budget, and no further" {
  // 2^3321 has 1,000 digits.
  expect power(integer(2), integer(3321), Budget { digits: 1000 }) succeeds
  expect power(integer(2), integer(3322), Budget { digits: 1000 }) fails TooLarge {}
}

test "groups that each fit the budget are refused if together they don't" {
  expect multinomial(List.filled(40, integer(100)), Budget { digits: 1000 }) fails TooLarge {}
}
