fn free(floor: Int) -> Limit { Limit { price: floor, is_locked: false } }
fn locked(price: Int) -> Limit { Limit { price, is_locked: true } }

const staircase = [Link { lower: 0, upper: 1, gap: 100 }, Link { lower: 1, upper: 2, gap: 100 }]

test "a floor pushes up the wines above it, and a lock holds down those below it" {
  limits = [free(1000), free(900), locked(2000), free(500)]
  lowest = lowest_prices(limits, staircase)
  expect lowest == [1000, 1100, 2000, 500]
  expect highest_prices(lowest, limits, staircase) == [1800, 1900, 2000, none]
}

test "a lock that leaves no room for the gap still has the wines beneath it cost less" {
  limits = [free(1000), free(900), locked(1199)]
  lowest = lowest_prices(limits, staircase)
  expect staircase.map(link => link.is_blocked(lowest)) == [false, true]
  expect highest_prices(lowest, limits, staircase) == [1098, 1198, 1199]
}

test "a lock that's out of reach blocks its link, and holds nothing down" {
  limits = [free(1000), free(900), locked(1100)]
  lowest = lowest_prices(limits, staircase)
  expect staircase.map(link => link.is_blocked(lowest)) == [false, true]
  expect highest_prices(lowest, limits, staircase) == [none, none, 1100]
}

test "a wine under two locks stays under the lower" {
  links = [Link { lower: 0, upper: 1, gap: 50 }, Link { lower: 0, upper: 2, gap: 300 }]
  limits = [free(1000), locked(1400), locked(1500)]
  expect highest_prices(lowest_prices(limits, links), limits, links) == [1200, 1400, 1500]
}
