// The promises about the limit on rises. This file is only proofs, and none of it is in the page.
import ./caps { Cap }
import ./money { Price, Rate }
import ./pricing { Book, Pricing }
import ./room
import ./settle { Plan, Span }
import ./step_promises {
  ideal_is_due, is_due, is_held_still, is_high_enough, is_small_change, is_unlocked,
  is_within_limit, run_reaches,
}
import ./wine { Wine }

// A wine that says "Capped" is never above its limit, or below today's price.
pub proof fn capped_price_is_in_bounds(book: Book, pricing: Pricing, at: Size) {
  require identical(book.reprice(), pricing) and at < pricing.lines.size

  spec line = pricing.lines[at]

  require line.reason is :capped(_) | :still_capped(_)

  claim book.max_rise is not none and line.wine.lock is none
  claim line.wine.shelf is some(today) and today <= line.price
  claim is_within_limit(book, line.wine, line.price)

  run_reaches(book, pricing, book.plan(), pricing.lines.map(it => it.price), at)
}

// A wine only passes its limit if today's price and every lower ending are too low for its margin
// or a wine beneath it, and then it says so.
pub proof fn limit_is_passed_only_from_need(book: Book, pricing: Pricing, at: Size) {
  require identical(book.reprice(), pricing) and is_unlocked(book, at) and at < pricing.lines.size

  spec line = pricing.lines[at]

  require not is_within_limit(book, line.wine, line.price)

  claim line.reason is :past_limit(_, _)
  claim line.wine.shelf is some(today) and not is_high_enough(book, pricing, at, today)
  claim every ending in 0..line.price {
    not (book.recipe.endings.is_preferred(ending) and is_high_enough(book, pricing, at, ending))
  }

  run_reaches(book, pricing, book.plan(), pricing.lines.map(it => it.price), at)
}

// With no lock above it, a wine whose due price is above its limit takes the highest ending within
// that, or keeps today's price if the ending is no higher or the rise would be trivial.
pub proof fn capped_price_is_the_highest_ending(
  book: Book,
  pricing: Pricing,
  at: Size,
  due: Int,
  ending: Int,
) {
  require identical(book.reprice(), pricing) and is_unlocked(book, at) and at < pricing.lines.size
  require not room.reaches_lock(at, book.footings(), book.cellar.pairs)

  spec line = pricing.lines[at]
  spec today = line.wine.shelf_price() else 0

  require is_due(book, pricing, at, due) and not is_within_limit(book, line.wine, due)
  require book.recipe.endings.is_preferred(ending) and is_within_limit(book, line.wine, ending)
  require every higher: Int {
    if higher > ending and is_within_limit(book, line.wine, higher) {
      not book.recipe.endings.is_preferred(higher)
    }
  }

  spec is_held = is_small_change(book, today, due) or is_held_still(book, at, due)
  spec is_no_rise = ending <= today or is_small_change(book, today, ending)
  claim if (is_held or is_no_rise) and is_high_enough(book, pricing, at, today) {
    line.price == today
  } else if is_high_enough(book, pricing, at, ending) {
    line.price == ending and line.reason is :capped(_)
  } else {
    line.price <= due
  }

  plan = book.plan()
  prices = pricing.lines.map(it => it.price)
  run_reaches(book, pricing, plan, prices, at)
  ideal_is_due(book, pricing, plan, prices, at, due)
}

proof fn run_has_one_outcome(plan: Plan, today: [Int?], caps: [Cap?], a: [Int], b: [Int]) {
  require plan.leads_to(today, caps, a) and plan.leads_to(today, caps, b)
  claim a == b

  prove every count in 0..a.size + 1 { a[..count] == b[..count] }
}

// `free` is the run with the field empty.
proof fn caps_recall_the_free_run(book: Book, pricing: Pricing, free: Pricing) {
  require identical(book.reprice(), pricing) and book.max_rise is not none
  require identical(Book { ..book, max_rise: none }.reprice(), free)

  spec prices = free.lines.map(it => it.price)
  spec no_caps = List<Cap?>.filled(book.cellar.wines.size, none)
  claim book.plan().leads_to(book.shelf_prices(), no_caps, prices)
  claim book.plan().recalls(book.caps(book.plan()), prices)

  plan = book.plan()
  run_has_one_outcome(
    plan,
    book.shelf_prices(),
    no_caps,
    prices,
    plan.settle(book.shelf_prices(), no_caps),
  )
}

// A wine that's held with the field empty is held with a limit too, if no wine beneath it is in the
// way. A capped one gives the price that it has with the field empty.
pub proof fn free_run_is_respected(book: Book, pricing: Pricing, free: Pricing, at: Size) {
  require identical(book.reprice(), pricing) and is_unlocked(book, at) and at < pricing.lines.size
  require identical(Book { ..book, max_rise: none }.reprice(), free) and book.max_rise is not none

  spec line = pricing.lines[at]
  spec free_line = free.lines[at]
  claim if free_line.reason is :held(_) and is_high_enough(book, pricing, at, free_line.price) {
    line.price == free_line.price and line.reason == free_line.reason
  }

  claim if line.reason is :capped(price) | :still_capped(price) { price == free_line.price }

  unlimited = Book { ..book, max_rise: none }
  caps_recall_the_free_run(book, pricing, free)
  run_reaches(book, pricing, book.plan(), pricing.lines.map(it => it.price), at)
  run_reaches(unlimited, free, book.plan(), free.lines.map(it => it.price), at)
}

proof fn ideal_climbs_with_low(plan: Plan, at: Size, lower: Span, higher: Span) {
  require lower.high == higher.high and lower.low <= higher.low and higher.has(higher.low)
  require plan.ideal(at, lower) returns _ and plan.ideal(at, higher) returns _
  claim plan.ideal(at, lower) <= plan.ideal(at, higher)
}

proof fn caps_raise_nothing(
  plan: Plan,
  today: [Int?],
  caps: [Cap?],
  prices: [Int],
  no_caps: [Cap?],
  free: [Int],
  count: Size,
) {
  require plan.leads_to(today, caps, prices) and plan.leads_to(today, no_caps, free)
  require (every cap in no_caps { cap is none }) and plan.recalls(caps, free)
  require count <= prices.size
  require every at, cap in caps {
    if cap is some(own) {
      today[at] is some(price)
        and price <= own.limit
        and (if own.restraint is some(restraint) {
          restraint.price == price and restraint.cut is none
        })
    }
  }

  decreases count
  claim every at in 0..count { prices[at] <= free[at] }

  if count > 0 {
    at = count - 1
    caps_raise_nothing(plan, today, caps, prices, no_caps, free, at)
    prove plan.is_choice(prices[..at], today[at], caps[at], prices[at])
    (span, free_span) = (plan.span_after(prices[..at]), plan.span_after(free[..at]))

    // No wine beneath is dearer than it was without caps, so this one is lifted no higher.
    prove span.low <= free_span.low
    ideal_climbs_with_low(plan, at, span, free_span)
  }
}

// A limit makes no price higher than it is with the field empty, unless a wine was shelved above
// the price that was due, and is kept there.
pub proof fn limit_raises_no_price(book: Book, pricing: Pricing, free: Pricing) {
  require identical(book.reprice(), pricing) and book.max_rise is not none
  require identical(Book { ..book, max_rise: none }.reprice(), free)
  require every wine in book.cellar.wines {
    if wine.restraint is some(restraint) { restraint.cut is none }
  }

  claim every at, line in pricing.lines { line.price <= free.lines[at].price }

  plan = book.plan()
  prices = pricing.lines.map(it => it.price)
  no_caps = List<Cap?>.filled(prices.size, none)
  caps_recall_the_free_run(book, pricing, free)
  caps_raise_nothing(
    plan,
    book.shelf_prices(),
    book.caps(plan),
    prices,
    no_caps,
    free.lines.map(it => it.price),
    prices.size,
  )
}

// The price that the steps and ladders ask for. With no lock above the wine, `ideal_is_due` shows
// that it's the one that's due.
spec fn asked_for(book: Book, pricing: Pricing, at: Size) -> Int {
  book.plan().ideal(at, book.plan().span_after(pricing.lines.map(it => it.price)[..at]))
}

// One time that a wine was shelved at `price`, when `due` was asked for and a bottle cost `cost`.
pub data Shelving { price: Price, due: Int, cost: Int, max_rise: Rate }

// Whether the wine still knows of a shelving at which it was capped. The next three proofs follow
// that from the shelving, through any later ones, to each run. A paste keeps it by `is_kept`.
spec fn remembers(wine: Wine, shelving: Shelving) -> Bool {
  wine.shelf == shelving.price
    and shelving.price < shelving.due
    and wine.restraint is some(own)
    and own.price == shelving.price
    and own.rise is some(rise)
    and rise.due >= shelving.due
    and rise.cost >= shelving.cost
    and own.max_rise >= shelving.max_rise
}

pub proof fn capped_shelving_is_remembered(
  book: Book,
  pricing: Pricing,
  shelved: Book,
  at: Size,
  shelving: Shelving,
) {
  require identical(book.reprice(), pricing) and at < pricing.lines.size
  require identical(book.shelved(), shelved)

  spec line = pricing.lines[at]

  require line.reason is :capped(_) | :still_capped(_)
  require shelving.price == line.price and shelving.due == asked_for(book, pricing, at)
  require shelving.cost == line.wine.cost.per_bottle() and book.max_rise == shelving.max_rise

  claim remembers(shelved.cellar.wines[at], shelving)

  run_reaches(book, pricing, book.plan(), pricing.lines.map(it => it.price), at)
}

// Whatever else has changed, a lock included, a shelving that leaves the price alone forgets
// nothing. A lower limit becomes the one that she would have to raise.
pub proof fn later_shelving_forgets_nothing(
  book: Book,
  shelved: Book,
  at: Size,
  shelving: Shelving,
  max_rise: Rate,
) {
  require identical(book.shelved(), shelved) and at < book.cellar.wines.size
  require remembers(book.cellar.wines[at], shelving)
  require book.max_rise == max_rise and max_rise <= shelving.max_rise
  require shelved.cellar.wines[at].shelf == shelving.price

  claim remembers(shelved.cellar.wines[at], Shelving { ..shelving, max_rise })
}

// A wine that was shelved as capped only rises for one of these reasons.
pub proof fn remembered_price_rises_for_a_reason(
  book: Book,
  pricing: Pricing,
  at: Size,
  shelving: Shelving,
) {
  require identical(book.reprice(), pricing) and is_unlocked(book, at) and at < pricing.lines.size

  spec line = pricing.lines[at]

  require remembers(line.wine, shelving) and line.price > shelving.price

  claim (if book.max_rise is some(max_rise) { max_rise > shelving.max_rise })
    or not is_high_enough(book, pricing, at, shelving.price)
    or line.wine.cost.per_bottle() > shelving.cost
    or asked_for(book, pricing, at) > shelving.due

  run_reaches(book, pricing, book.plan(), pricing.lines.map(it => it.price), at)
}
