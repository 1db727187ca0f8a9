import ./samples { DrawnBook, book_of, bottle }

fn Pricing.line(self, id: Int) -> Line {
  @lines.first_where(line => line.wine.id == id) else panic("every wine has a line")
}

fn Pricing.prices(self) -> List<Int> {
  @lines.sorted_by(line => line.wine.id).map(line => line.price)
}

expect book_of([]).reprice() == Pricing { lines: [], conflicts: [] }

test "each price comes with its reason" {
  wines = [
    bottle(1, 750),
    Wine { ..bottle(2, 750), shelf: 1520 },
    Wine { ..bottle(3, 750), min_margin: 4000 },
    bottle(4, 760),
    bottle(5, 1000),
    Wine { ..bottle(6, 1200), lock: 2000 },
  ]
  pricing = book_of(wines, [[1, 4], [5, 6]]).reprice()
  expect pricing.prices() == [1490, 1520, 1550, 1590, 1890, 2000]
  expect [1, 2, 3, 4, 5, 6].map(id => pricing.line(id).reason)
    == [:steps, :held(1490), :floor, :above(wines[0]), :under(wines[5]), :locked]
  expect pricing.moved().map(line => line.wine.id).sorted() == [1, 3, 4, 5, 6]
  expect pricing.conflicts.is_empty()
}

test "a lock that's in a ladder's way is named, with the floor that meets it" {
  wines = [bottle(1, 1050), bottle(2, 700), Wine { ..bottle(3, 900), lock: 1999 }]
  expect book_of(wines, [[1, 2, 3]]).reprice().conflicts
    == [Conflict { ladder: 0, lock: wines[2], lower: wines[1], lowest: 1900, foot: wines[0] }]
}

test "a lock that only leaves too small a gap is named, and the order is still kept" {
  pricing = book_of([bottle(1, 1120), Wine { ..bottle(2, 900), lock: 2000 }], [[1, 2]]).reprice()
  expect pricing.prices() == [1990, 2000]
  expect pricing.conflicts.map(conflict => conflict.lock.id) == [2]
}

test "two locks that leave no room between them are both named" {
  wines = [
    Wine { ..bottle(1, 500), lock: 1500 },
    bottle(2, 500),
    Wine { ..bottle(3, 500), lock: 1650 },
  ]
  expect book_of(wines, [[1, 2], [2, 3]]).reprice().conflicts
    == [Conflict { ladder: 1, lock: wines[2], lower: wines[1], lowest: 1600, foot: wines[0] }]
}

test "a price that fits under a lock isn't lowered, though the steps give it no ending" {
  // 16,62 € before tax is closest to 16,50 €, which is 19,80 € with tax.
  var book = book_of([bottle(1, 997), Wine { ..bottle(2, 900), lock: 2080 }], [[1, 2]])
  book.recipe.steps = [:margin, :endings, :tax]
  expect book.reprice().prices() == [1980, 2080]
  expect book.reprice().line(1).reason == :steps
}

test "the dearest wine with the steepest steps is still priced exactly" {
  var book = book_of([Wine { ..bottle(1, 100_000_000), format: :jeroboam }])
  book.recipe.margins.first = 9000
  book.recipe.tax = 10_000
  expect book.shelved().cellar.wines[0].shelf == 1_999_999_990
}

test "every unlocked price keeps its margin, worked out from the case with no rounding" (
  drawn: DrawnBook,
) {
  book = drawn.book()
  for line in book.reprice().lines {
    if line.wine.lock is not none { continue }
    (takings, paid) = (line.price * line.wine.cost.count, line.wine.cost.amount + 50)
    expect takings * (10_000 - book.recipe.min_margin) >= paid * 12_000
  }
}

// Raises prices from their floors until nothing changes, in no particular order.
fn slow_lowest(book: Book) -> Map<Int, Int> {
  var lowest = Map.of(book.cellar.wines, wine => (wine.id, footing_of(wine, book.recipe).price))
  for _ in book.cellar.wines {
    for ladder in book.cellar.ladders {
      for rung in 1..ladder.rungs.size {
        (lower, upper) = (ladder.rungs[rung - 1], ladder.rungs[rung])
        if book.cellar.wine(upper)?.lock is not none { continue }
        lowest[upper] = max(lowest.get(upper) else 0, (lowest.get(lower) else 0) + ladder.gap)
      }
    }
  }

  lowest
}

test "the locks that are named are those that a slow search finds in the way" (drawn: DrawnBook) {
  book = drawn.book()
  (pricing, lowest) = (book.reprice(), slow_lowest(book))
  var expected = List<(Int, Int, Int)>()
  for ladder in book.cellar.ladders {
    for rung in 1..ladder.rungs.size {
      (lower, upper) = (ladder.rungs[rung - 1], ladder.rungs[rung])
      least = lowest.get(lower) else 0
      is_possible = least + ladder.gap <= (lowest.get(upper) else 0)
      expect is_possible == (pricing.line(lower).price + ladder.gap <= pricing.line(upper).price)
      if not is_possible { expected.push((ladder.id, upper, least)) }
    }
  }

  expect pricing.conflicts.map(conflict => (conflict.ladder, conflict.lock.id, conflict.lowest))
    == expected
}

test "a price leaves its target only for a reason that's true" (drawn: DrawnBook) {
  book = drawn.book()
  pricing = book.reprice()
  for line in pricing.lines {
    target = book.recipe.target(line.wine)
    expect match line.reason {
      :steps => line.price == target
      :locked => line.wine.lock == line.price
      :held(ideal) => not line.has_moved() and book.threshold.is_trivial(line.price, ideal)
      :floor => target < line.floor and line.price <= book.recipe.endings.at_or_above(line.floor)
      :above(lower) => target < line.price and pricing.line(lower.id).price < line.price
      :under(upper) => line.price < target and line.price < (upper.lock else 0)
      :capped(_) | :still_capped(_) | :still_held | :past_limit(_, _) => false
    }
  }
}

test "a second run moves nothing" (drawn: DrawnBook) {
  shelved = drawn.book().shelved()
  expect shelved.reprice().moved().is_empty()
  expect shelved.shelved() == shelved
}
