import ./helpers { ratio }

test "the nearest double is given exactly" {
  expect nearest(ratio(1, 10))?.text() == "3602879701896397/36028797018963968"
  expect nearest(ratio(-9007199254740993, 1))?.text() == "-9007199254740992"
  expect nearest(ratio(1, 1).shifted(-400))?.text() == "0"
}

test "the ends of the range" {
  expect not overflows(ratio(179, 100).shifted(308)) and overflows(ratio(180, 100).shifted(308))
  expect not underflows(ratio(223, 100).shifted(-308)) and underflows(ratio(222, 100).shifted(-308))
  expect not underflows(ratio(0, 1))
}
