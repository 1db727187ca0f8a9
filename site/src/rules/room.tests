fn free(floor: Int) -> Footing { Footing { price: floor, is_locked: false } }
fn locked(price: Int) -> Footing { Footing { price, is_locked: true } }

const staircase = [
  RungPair { lower: 0, upper: 1, gap: 100 },
  RungPair { lower: 1, upper: 2, gap: 100 },
]

test "a floor pushes up the wines above it, and a lock holds down those below it" {
  footings = [free(1000), free(900), locked(2000), free(500)]
  lowest = lowest_prices(footings, staircase)
  expect lowest == [1000, 1100, 2000, 500]
  expect highest_prices(lowest, footings, staircase) == [1800, 1900, 2000, none]
}

test "a lock that leaves no room for the gap still has the wines beneath it cost less" {
  footings = [free(1000), free(900), locked(1199)]
  lowest = lowest_prices(footings, staircase)
  expect staircase.map(pair => pair.is_blocked(lowest)) == [false, true]
  expect highest_prices(lowest, footings, staircase) == [1098, 1198, 1199]
}

test "a lock that's out of reach blocks its pair, and holds nothing down" {
  footings = [free(1000), free(900), locked(1100)]
  lowest = lowest_prices(footings, staircase)
  expect staircase.map(pair => pair.is_blocked(lowest)) == [false, true]
  expect highest_prices(lowest, footings, staircase) == [none, none, 1100]
}

test "a wine under two locks stays under the lower" {
  pairs = [RungPair { lower: 0, upper: 1, gap: 50 }, RungPair { lower: 0, upper: 2, gap: 300 }]
  footings = [free(1000), locked(1400), locked(1500)]
  expect highest_prices(lowest_prices(footings, pairs), footings, pairs) == [1200, 1400, 1500]
}
