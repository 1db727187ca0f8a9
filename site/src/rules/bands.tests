fn three_bands() -> Bands<Int> {
  Bands { first: 1, later: [Band { from: 2000, value: 2 }, Band { from: 5000, value: 3 }] }
}

expect [0, 1999, 2000, 4999, 5000].map(cents => three_bands().at(cents)) == [1, 1, 2, 2, 3]

test "a new band changes no price's setting" (cents: Amount) {
  var bands = three_bands()
  bands.add()
  expect bands.later.map(band => band.from) == [2000, 5000, 10_000]
  expect bands.at(cents) == three_bands().at(cents)
}

test "a band's start stays between its neighbors" {
  var bands = three_bands()
  expect not bands.move_start(0, 5000)
  expect not bands.move_start(1, 2000)
  expect bands == three_bands()
  expect bands.move_start(0, 4999)
  expect bands.at(4998) == 1
}
