import ./bands { Bands }

const shop_endings = Endings { styles: Bands { first: :fifty_or_ninety } }

fn free(floor: Int) -> Footing { Footing { price: floor, is_locked: false } }
fn locked(price: Int) -> Footing { Footing { price, is_locked: true } }

// Prices wines that are all on one ladder, where a change of less than 50 cents is trivial.
fn on_ladder(footings: [Footing], targets: [Int], today: [Int?] = [none, none, none]) -> List<Int> {
  pairs = List.filled_by(footings.size - 1, at => RungPair { lower: at, upper: at + 1, gap: 1 })
  plan = Plan(footings, pairs, targets, shop_endings, Threshold { amount: 50, share: 0 })
  plan.settle(today[..footings.size], List<Cap?>.filled(footings.size, none))
}

test "a target under its floor goes up to the next ending" {
  expect on_ladder([free(1451)], [1450]) == [1490]
  expect on_ladder([free(1450)], [1450]) == [1450]
}

test "a trivial change isn't made, unless today's price is under the floor" {
  expect on_ladder([free(1000)], [1490], [1441]) == [1441]
  expect on_ladder([free(1000)], [1490], [1440]) == [1490]
  expect on_ladder([free(1000)], [1490], [1539]) == [1539]
  expect on_ladder([free(1481)], [1490], [1480]) == [1490]
}

test "a change can be trivial by its share of the price" {
  threshold = Threshold { amount: 0, share: 200 }
  expect threshold.is_trivial(10_000, 10_199) and not threshold.is_trivial(10_000, 10_200)
}

test "a wine is lifted above the price that's really beneath it, even one that was held" {
  expect on_ladder([free(900), free(900)], [1490, 1450]) == [1490, 1550]
  expect on_ladder([free(900), free(900)], [1450, 1490], [1495, 1490]) == [1495, 1550]
}

test "wines come down under a lock, and keep their endings" {
  expect on_ladder([free(900), free(900), locked(2000)], [2190, 2290, 0]) == [1950, 1990, 2000]
}

test "an ending is given up before a ladder is" {
  expect on_ladder([free(1995), locked(2000)], [2190, 0]) == [1999, 2000]
  expect on_ladder([free(1955), locked(1985)], [2190, 0]) == [1980, 1985]
  expect on_ladder([free(1955), locked(1985)], [1950, 0]) == [1960, 1985]
}

test "a wine that can't fit under a lock keeps its own target" {
  expect on_ladder([free(2000), locked(2000), free(900)], [2190, 0, 1890]) == [2190, 2000, 2050]
}
