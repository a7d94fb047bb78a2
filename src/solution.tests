import ./samples { suite }

// The suite's rates are those of its door, lobby, window, two supplies and exhaust.
fn is_accepted(rates: [F64]) -> Bool {
  Solution.check(Building(suite()), [9.0, -16.0], rates, 0.5) is not none
}

test "rates are accepted up to the tolerance, and no further" {
  expect is_accepted([100.0, 90.0, 20.0, 190.0, 300.0, 420.0])
  expect is_accepted([100.0, 90.5, 20.0, 190.0, 300.0, 420.0])
  expect not is_accepted([100.0, 90.50000000001, 20.0, 190.0, 300.0, 420.0])
  expect not is_accepted([100.0, 90.0, 20.50000000001, 190.0, 300.0, 420.0])
}

test "the gaps of different rooms add up, and don't cancel" {
  expect is_accepted([100.25, 90.0, 20.0, 190.0, 300.0, 420.0])
  expect not is_accepted([100.3, 90.0, 20.0, 190.0, 300.0, 420.0])
}

test "a rate that ran away is never accepted" {
  rate = each(F64.infinity(), F64.infinity() - F64.infinity(), 1e300, 9e9, 9e7)
  expect not is_accepted([rate, rate, rate, 190.0, 300.0, 420.0])
}
