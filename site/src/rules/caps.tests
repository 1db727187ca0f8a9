import ./money { Amount }
import ./pricing { Book, Line }
import ./reasons { Reason }
import ./samples { DrawnBook, Gap, Near, book_of, bottle }
import ./wine { Wine }

// The steps ask for twice the cost, and the floor is twelve sevenths of it.
fn priced(id: Int, cost: Amount, today: Price) -> Wine { Wine { ..bottle(id, cost), shelf: today } }

fn limited(max_rise: Rate, wines: [Wine], rungs: [List<Int>] = []) -> Book {
  Book { ..book_of(wines, rungs), max_rise }
}

fn outcomes(book: Book) -> List<(Int, Reason)> {
  book.reprice().lines.sorted_by(line => line.wine.id).map(line => (line.price, line.reason))
}

fn outcome(cost: Amount, today: Price, max_rise: Rate) -> (Int, Reason) {
  outcomes(limited(max_rise, [priced(1, cost, today)]))[0]
}

test outcome {
  1075, 1950, 1026 => (2150, :steps)
  1075, 1950, 1025 => (2090, :capped(2150))
  1075, 1950, 500  => (1950, :capped(2150))
  1075, 1960, 100  => (1960, :capped(2150))
  1075, 2110, 0    => (2110, :held(2150))
  1075, 2500, 0    => (2150, :steps)
}

test "a price is capped downwards, though she always rounds up" {
  var book = limited(1025, [priced(1, 1075, 1950)])
  book.recipe.endings.direction = :up

  // The steps come to 21,51 € before the ending.
  expect outcomes(book) == [(2090, :capped(2190))]
}

test "a wine keeps today's price if no ending at all is within its limit" {
  expect outcome(10, 20, 1000) == (20, :held(50))
  var book = limited(1000, [priced(1, 10, 20)])
  book.threshold.amount = 0
  expect outcomes(book) == [(20, :capped(50))]
}

test "a lock and a new wine have no limit" {
  wines = [Wine { ..priced(1, 1075, 1950), lock: 2400 }, bottle(2, 1075)]
  expect outcomes(limited(0, wines)) == [(2400, :locked), (2150, :steps)]
}

test "the minimum margin outranks the limit, by as little as the endings allow" {
  // The floor is 19,72 €, so a trivial rise is made, and a limit beneath 19,90 € is passed.
  expect outcome(1150, 1950, 500) == (1990, :capped(2290))
  expect outcome(1150, 1950, 200) == (1990, :past_limit(1989, none))
  expect outcome(1150, 1500, 1000) == (1990, :past_limit(1650, none))
}

test "a ladder outranks the limit, and the wine beneath isn't lowered" {
  wines = [priced(1, 1075, 2150), priced(2, 1250, 2200)]
  expect outcomes(limited(0, wines, [[1, 2]]))
    == [(2150, :steps), (2250, :past_limit(2200, wines[0]))]
}

test "a wine above a capped one only has to clear the capped price" {
  wines = [priced(1, 1075, 1950), bottle(2, 1000)]
  expect outcomes(limited(1000, wines, [[1, 2]]))
    == [(2090, :capped(2150)), (2190, :above(wines[0]))]
}

test "a wine that passes its limit still fits under a lock" {
  wines = [priced(1, 1150, 1500), Wine { ..bottle(2, 900), lock: 2085 }]
  expect outcomes(limited(0, wines, [[1, 2]]))[0] == (1980, :past_limit(1500, none))
}

type DrawnRise = Int where 0 <= it <= 3000

// The least that keeps the wine's margin, and its gap over the new price of each wine beneath it.
fn least_for(line: Line, book: Book, lines: [Line]) -> Int {
  var least = line.floor
  for ladder in book.cellar.ladders {
    rung = ladder.rungs.find(line.wine.id) else continue
    if rung == 0 { continue }
    lower = lines.first_where(it => it.wine.id == ladder.rungs[rung - 1]) else panic("no line")
    least = max(least, lower.price + ladder.gap)
  }

  least
}

test "a limit only lowers prices, and each that it caps or lets pass is as the ticket says" (
  drawn: DrawnBook,
  max_rise: DrawnRise,
) {
  book = Book { ..drawn.book(), max_rise }
  (free, pricing) = (drawn.book().reprice(), book.reprice())
  expect pricing.conflicts == free.conflicts
  for at, line in pricing.lines {
    uncapped = free.lines[at].price
    expect line.price <= uncapped
    if line.wine.lock is not none { continue }
    least = least_for(line, book, pricing.lines)
    expect line.price >= least
    today = line.wine.shelf_price() else continue
    limit = today * (10_000 + max_rise) / 10_000
    var ending = 0
    for price in 1..=limit {
      if book.recipe.endings.is_preferred(price) { ending = price }
    }

    is_worth_a_label = ending > today and not book.threshold.is_trivial(today, ending)
    expect (line.price > limit) == (line.reason is :past_limit(_, _))
    if line.reason is :capped(would_be) {
      expect would_be == uncapped and today <= line.price <= limit < uncapped
      expect line.price == if is_worth_a_label or today < least { ending } else { today }
    } else if line.price > limit {
      expect max(today, ending) < least
      expect line.price <= book.recipe.endings.at_or_above(least)
    }
  }
}

test "a held wine stays held, though the wine that lifts it is capped" {
  wines = [priced(1, 1075, 1950), priced(2, 1000, 2290)]
  expect outcomes(book_of(wines, [[1, 2]])) == [(2150, :steps), (2290, :held(2250))]
  expect outcomes(limited(1000, wines, [[1, 2]])) == [(2090, :capped(2150)), (2290, :held(2250))]
}

test "a wine that's held without the limit is held with it" (
  drawn: DrawnBook,
  max_rise: DrawnRise,
) {
  lines = Book { ..drawn.book(), max_rise }.reprice().lines
  for at, free in drawn.book().reprice().lines {
    if free.reason is :held(_) { expect lines[at] == free }
  }
}

// It has gone from 19,50 € to 20,90 €, where 21,50 € was due.
fn after_one_rise() -> Book { limited(1000, [priced(1, 1075, 1950)]).shelved() }

fn with_change(book: Book, change: pure fn(edit Wine), at: Size = 0) -> Book {
  var wines = copy book.cellar.wines
  change(edit wines[at])
  Book { ..copy book, cellar: book.cellar.with_wines(wines) }
}

test "a capped price doesn't climb again once it's shelved, even under a lower limit" {
  book = Book { ..after_one_rise(), max_rise: each(1000, 500) }
  expect outcomes(book) == [(2090, :still_capped(2150))]
  expect outcomes(book.shelved()) == [(2090, :still_capped(2150))]
}

test "a price that had to pass its limit doesn't climb again either" {
  expect outcomes(limited(1000, [priced(1, 1150, 1500)]).shelved()) == [(1990, :still_capped(2290))]
}

test "a shelved price rises again with its cost, its shelf, its steps or her limit" {
  book = after_one_rise()
  expect outcomes(with_change(book, wine => wine.cost.amount = 1076)) == [(2150, :steps)]
  expect outcomes(with_change(book, wine => wine.cost.amount = 1200)) == [(2290, :capped(2390))]
  expect outcomes(with_change(book, wine => wine.shelf = 2050)) == [(2150, :steps)]
  expect outcomes(Book { ..book, max_rise: 1001 }) == [(2150, :steps)]
  expect outcomes(Book { ..book, max_rise: none }) == [(2150, :steps)]
  var steeper = copy book
  steeper.recipe.margins.first = 5000
  expect outcomes(steeper) == [(2290, :capped(2590))]
}

test "a shelved price gives way to a higher minimum margin" {
  // The floor goes to 21,16 €.
  book = with_change(after_one_rise(), wine => wine.min_margin = 3900)
  expect outcomes(book) == [(2150, :steps)]
}

test "a wine that was shelved as capped with no rise gets none when smaller changes are allowed" {
  var book = limited(500, [priced(1, 1075, 1950)]).shelved()
  book.threshold.amount = 0
  expect outcomes(book) == [(1950, :still_capped(2150))]
}

test "a cost may fall, be shelved and come back, and the price stays capped until it's dearer" {
  // At 10,45 € the steps ask for just the 20,90 € that's on the shelf.
  fallen = each(1074, 1045)
  book = with_change(after_one_rise(), wine => wine.cost.amount = fallen).shelved()
  expect outcomes(with_change(book, wine => wine.cost.amount = 1075))
    == [(2090, :still_capped(2150))]
  expect outcomes(with_change(book, wine => wine.cost.amount = 1076)) == [(2150, :steps)]
}

test "a cost or a limit that rises under a lock lets the price rise once it's unlocked" {
  locked = with_change(after_one_rise(), wine => wine.lock = 2090)
  book =
    each(Book { ..locked, max_rise: 1001 }, with_change(locked, wine => wine.cost.amount = 1076))
  expect outcomes(with_change(book.shelved(), wine => wine.lock = none)) == [(2150, :steps)]
}

test "a wine that was held above a capped one isn't cut by the next run" {
  book = limited(1026, [priced(1, 1095, 1950), priced(2, 1000, 2320)], [[1, 2]])
  expect outcomes(book) == [(2150, :capped(2190)), (2320, :held(2290))]
  expect outcomes(book.shelved()) == [(2150, :held(2190)), (2320, :still_held)]
}

test "a capped wine that's later held above another is kept from both its cut and its rise" {
  // The upper wine is shelved at 23,20 €, where 25,90 € was due.
  var book = limited(0, [priced(1, 975, 1950), priced(2, 1300, 2320)], [[1, 2]]).shelved()
  book = with_change(book, wine => wine.cost.amount = 1095)
  book = with_change(book, wine => wine.cost.amount = 1000, at: 1).shelved()
  expect outcomes(book) == [(1950, :still_capped(2190)), (2320, :held(2290))]
  book = with_change(book, wine => wine.lock = 1950)
  expect outcomes(book)[1] == (2320, :still_held)
  expect outcomes(with_change(book, wine => wine.cost.amount = 999, at: 1))[1].0 == 2050
  expect outcomes(with_change(book, wine => wine.cost.amount = 1300, at: 1))[1]
    == (2320, :still_capped(2590))
}

test "a second run under a limit moves nothing" (drawn: DrawnBook, max_rise: DrawnRise) {
  shelved = Book { ..drawn.book(), max_rise }.shelved()
  expect shelved.reprice().moved().is_empty()
  expect shelved.shelved() == shelved
}

test "with no limit, what was shelved under one is like any other price" (
  drawn: DrawnBook,
  max_rise: DrawnRise,
) {
  book = Book { ..Book { ..drawn.book(), max_rise }.shelved(), max_rise: none }
  wines = book.cellar.wines.map(wine => Wine { ..wine, restraint: none })
  forgetful = Book { ..book, cellar: book.cellar.with_wines(wines) }
  expect book.shelved() == forgetful.shelved()
}

type Place = Int where 0 <= it <= 5
type Nudge = Int where -40 <= it <= 20

type Event =
  | cost(Place, Nudge)
  | lock(Place)
  | today(Place, Near)
  | threshold(Gap)
  | margin(Nudge)
  | limit(DrawnRise?)

fn Event.applied_to(self, book: Book) -> Book {
  var later = copy book
  match self {
    :cost(at, cents) =>
      later = with_change(book, wine => wine.cost.amount += cents * wine.cost.count, at: at)
    :lock(at) => later = with_change(
      book,
      wine => wine.lock = if wine.lock is none { wine.shelf.map(it => Amount(it)) } else { none },
      at: at,
    )
    :today(at, price) => later = with_change(book, wine => wine.shelf = price, at: at)
    :threshold(amount) => later.threshold.amount = amount
    :margin(nudge) => later.recipe.margins.first += nudge * 5
    :limit(max_rise) => later.max_rise = max_rise.map(it => Rate(it))
  }

  later
}

// What she saw as she shelved a wine that was capped.
data Seen { at: Size, price: Int, cost: Int, asked: Int }

fn seen_in(book: Book, lines: [Line], at: Size) -> Seen {
  plan = book.plan()
  asked = plan.ideal(at, plan.span_after(lines[..at].map(line => line.price)))
  Seen { at, price: lines[at].price, cost: lines[at].wine.cost.per_bottle(), asked }
}

test "whatever she does next, a wine that was shelved as capped only rises for a reason" (
  drawn: DrawnBook,
  max_rise: DrawnRise,
  events: [(Bool, Event); 10],
) {
  var book = Book { ..drawn.book(), max_rise: max_rise / 3 }, shelvings = List<Seen>()
  var lines = book.reprice().lines
  for step, (shelves_first, event) in events {
    if shelves_first or step == 0 {
      for at, line in lines {
        if line.reason is :capped(_) | :still_capped(_) { shelvings.push(seen_in(book, lines, at)) }
      }

      book = book.shelved()
      expect book.reprice().moved().is_empty()
      shelvings.retain(seen => lines[seen.at].price == seen.price)
    }

    later = event.applied_to(book)
    if (later.max_rise else Int.max_value()) > (book.max_rise else 0) { shelvings.clear() }
    shelvings.retain(seen => later.cellar.wines[seen.at].shelf_price() == seen.price)
    (book, lines) = (later, later.reprice().lines)
    for seen in shelvings {
      now = seen_in(book, lines, seen.at)
      expect now.price <= seen.price
        or seen.price < least_for(lines[seen.at], book, lines)
        or now.cost > seen.cost
        or now.asked > seen.asked
    }

    // Cuts are still made, unless a wine was shelved as held above a capped one.
    if lines.any(line => line.reason == :still_held) { continue }
    for at, free in Book { ..book, max_rise: none }.reprice().lines {
      expect lines[at].price <= free.price
    }
  }
}
