import ./checking { Criteria }
import ./grading { Tolerance }
import ./helpers { verdict_on }

fn listed_answer(call: Str, cell: Str, tolerance: Tolerance = 12) -> Text {
  verdict_on(call, cell, Criteria { tolerance })?.listed_answer else "not checked"
}

test "a chance is shortened if it passes and has more than 40 characters" {
  third = "BINOM.DIST(1,1,1/3,FALSE)"
  (at_limit, over_limit) = ("0.{"3".repeat(38)}", "0.{"3".repeat(39)}")
  expect listed_answer(third, "0.{"3".repeat(35)}") == at_limit
  expect listed_answer(third, "0.{"3".repeat(36)}") == "0.33333333333333333"
  expect listed_answer(third, "0.{"3".repeat(36)}", 50) == over_limit
}

test "a whole number is shortened if it has more than 40 digits, whether or not it passes" {
  cell = each("1E+40", "#NUM!")
  expect listed_answer("PERMUTATIONA(10,39)", cell) == "1{"0".repeat(39)}"
  expect listed_answer("PERMUTATIONA(10,40)", cell) == "1E+40"
}
