const gregorian = Cycle { period: 4, skip: 100, keep: 400 }

test "our own calendar's leap years come out right" {
  expect gregorian.has(2024) and gregorian.has(2000)
  expect not gregorian.has(2027) and not gregorian.has(1900)
  expect gregorian.count_through(399) == 96
  expect gregorian.count_through(400) == 97
}

test "an exception is a larger multiple of a rule that's there" {
  expect is_exception_to(100, 4) and is_exception_to(none, 4) and is_exception_to(none, none)
  expect not is_exception_to(102, 4)
  expect not is_exception_to(4, 4)
  expect not is_exception_to(400, none)
}
