import ./helpers { ratio }

test "arithmetic is exact" {
  expect "{ratio(3, 10).sub(ratio(1, 10))}" == "1/5"
  expect "{ratio(2, 3).mul(ratio(9, 2))}" == "3"
  expect ratio(1, 2).div(ratio(-3, 4))?.text() == "-2/3"
  expect ratio(1, 2).div(ratio(0, 4)) is none
  expect "{ratio(1, 6).complement()}" == "5/6"
  expect "{ratio(0, 6)}" == "0"
  expect ratio(2, 4).compare(ratio(1, 2)) == 0
}

test "the leading place changes exactly at each power of ten" (place: i8) {
  power = Fraction.from_int(1).shifted(place)
  expect power.leading_place() == place
  expect power.mul(Fraction.from_int(1).shifted(-40).complement()).leading_place() == Int(place) - 1
}

test "lowest terms match those of plain Ints" (top: i32, bottom: u32, shared_factor: u16) {
  (above, below) = (Int(top), Int(bottom) + 1)
  padding = Integer.from_int(Int(shared_factor) + 1).pow(9)
  lowest = Fraction(padding.mul_int(above), padding.mul_int(below)).in_lowest_terms()
  expect lowest.numerator.to_int() == above / above.gcd(below)
  expect lowest.denominator.to_int() == below / above.gcd(below)
}
