// The promises that tie a price to the steps. This file is only proofs, and none of it is in the
// page. Each is about the unlocked wine at `at`.
import ./money { whole }
import ./pricing { Book, Pricing, is_safe }
import ./recipe
import ./room
import ./settle { Plan }
import ./wine { Wine }

pub spec fn is_unlocked(book: Book, at: Int) -> Bool {
  0 <= at < book.cellar.wines.size and book.cellar.wines[at].lock is none
}

// Whether this price would keep the wine's minimum margin, and its gap over the new price of each
// wine that's just beneath it.
pub spec fn is_high_enough(book: Book, pricing: Pricing, at: Int, price: Int) -> Bool {
  0 <= at < book.cellar.wines.size
    and pricing.lines.size == book.cellar.wines.size
    and is_safe(price, book.cellar.wines[at], book.recipe)
    and (every pair in book.cellar.pairs {
      if pair.upper == at { price >= pricing.lines[pair.lower].price + pair.gap }
    })
}

// The price that the steps ask for, or if that's too low, the first ending that isn't.
pub spec fn is_due(book: Book, pricing: Pricing, at: Int, due: Int) -> Bool {
  if not 0 <= at < book.cellar.wines.size { return false }
  target = book.recipe.target(book.cellar.wines[at])
  if is_high_enough(book, pricing, at, target) { return due == target }
  book.recipe.endings.is_preferred(due)
    and is_high_enough(book, pricing, at, due)
    and (every lower: Int {
      if lower < due and is_high_enough(book, pricing, at, lower) {
        not book.recipe.endings.is_preferred(lower)
      }
    })
}

pub spec fn is_small_change(book: Book, today: Int, price: Int) -> Bool {
  change = max(price - today, today - price)
  change < book.threshold.amount or change * whole < book.threshold.share * today
}

// Whether the price is no more than today's plus her percentage. Any price is, if either is
// missing.
pub spec fn is_within_limit(book: Book, wine: Wine, price: Int) -> Bool {
  (some(max_rise), some(today)) = (book.max_rise, wine.shelf) else return true
  (price - today) * whole <= max_rise * today
}

// Whether she has a limit, and the wine is held without it or was shelved in place of this price.
pub spec fn is_held_still(book: Book, at: Int, due: Int) -> Bool {
  book.max_rise is not none
    and 0 <= at < book.cellar.wines.size
    and book.caps(book.plan())[at] is some(cap)
    and cap.holds_still(due)
}

// What a run has worked out when it comes to the wine.
pub proof fn run_reaches(book: Book, pricing: Pricing, plan: Plan, prices: [Int], at: Size) {
  require identical(book.reprice(), pricing)
    and identical(book.plan(), plan)
    and is_unlocked(book, at)
  require prices == pricing.lines.map(line => line.price) and at < prices.size
  claim plan.is_choice(
    prices[..at],
    book.cellar.wines[at].shelf_price(),
    book.caps(plan)[at],
    prices[at],
  )
  claim every price: Int {
    is_high_enough(book, pricing, at, price) == (price >= plan.span_after(prices[..at]).low)
  }

  room.nothing_is_lower(plan.lowest, prices, plan.footings, plan.pairs)
}

pub proof fn ideal_is_due(
  book: Book,
  pricing: Pricing,
  plan: Plan,
  prices: [Int],
  at: Size,
  due: Int,
) {
  require identical(book.reprice(), pricing)
    and identical(book.plan(), plan)
    and is_unlocked(book, at)
  require prices == pricing.lines.map(line => line.price) and at < prices.size
  require not room.reaches_lock(at, book.footings(), book.cellar.pairs)
  require is_due(book, pricing, at, due)
  claim plan.highest[at] is none and plan.ideal(at, plan.span_after(prices[..at])) == due

  run_reaches(book, pricing, plan, prices, at)
  prove room.fits_under_locks(at, book.targets(), plan.footings, plan.pairs)
  prove plan.aims[at] == book.recipe.target(book.cellar.wines[at])
  prove plan.highest[at] is none
}

// With no lock above it, a wine gets just the price that's due, if that's within its limit. It
// keeps today's instead if, and only if, that's high enough, and the change would be trivial or
// it's held still.
pub proof fn price_follows_the_steps(book: Book, pricing: Pricing, at: Size, due: Int) {
  require identical(book.reprice(), pricing) and is_unlocked(book, at) and at < pricing.lines.size
  require not room.reaches_lock(at, book.footings(), book.cellar.pairs)
  require is_due(book, pricing, at, due)

  spec line = pricing.lines[at]

  require is_within_limit(book, line.wine, due)

  claim line.price
    == if line.wine.shelf is some(today)
        and (is_small_change(book, today, due) or is_held_still(book, at, due))
        and is_high_enough(book, pricing, at, today) {
          today
        } else {
          due
        }

  plan = book.plan()
  prices = pricing.lines.map(it => it.price)
  run_reaches(book, pricing, plan, prices, at)
  ideal_is_due(book, pricing, plan, prices, at, due)
}

// A lock above changes nothing either, if the steps' own prices fit under it.
pub proof fn price_that_fits_is_left_alone(book: Book, pricing: Pricing, at: Size) {
  require identical(book.reprice(), pricing) and is_unlocked(book, at) and at < pricing.lines.size
  require room.fits_under_locks(at, book.targets(), book.footings(), book.cellar.pairs)

  spec line = pricing.lines[at]
  spec target = book.recipe.target(book.cellar.wines[at])

  require is_high_enough(book, pricing, at, target) and is_within_limit(book, line.wine, target)

  claim line.price == target
    or (line.wine.shelf == line.price
      and (is_small_change(book, line.price, target) or is_held_still(book, at, target)))

  plan = book.plan()
  prices = pricing.lines.map(it => it.price)
  run_reaches(book, pricing, plan, prices, at)
  prove plan.aims[at] == target
  prove target <= (plan.highest[at] else target)
  prove plan.ideal(at, plan.span_after(prices[..at])) == target
}

// If the endings are the last step, a price that moves has its ending, unless a lock is above it.
pub proof fn moved_price_has_its_ending(book: Book, pricing: Pricing, at: Size) {
  require identical(book.reprice(), pricing) and is_unlocked(book, at) and at < pricing.lines.size
  require not room.reaches_lock(at, book.footings(), book.cellar.pairs)
  require book.recipe.steps.last() == recipe.Step.endings

  spec line = pricing.lines[at]
  claim line.wine.shelf == line.price or book.recipe.endings.is_preferred(line.price)

  plan = book.plan()
  prices = pricing.lines.map(it => it.price)
  run_reaches(book, pricing, plan, prices, at)
  prove room.fits_under_locks(at, book.targets(), plan.footings, plan.pairs)
}
