// The promises about the limit on rises. This file is only proofs, and none of it is in the page.
import ./pricing { Book, Pricing }
import ./room
import ./step_promises {
  ideal_is_due, is_due, is_held_still, is_high_enough, is_small_change, is_unlocked,
  is_within_limit, run_reaches,
}

// A wine that says "Capped" is never above its limit, or below today's price.
pub proof fn capped_price_is_in_bounds(book: Book, pricing: Pricing, at: Size) {
  require identical(book.reprice(), pricing) and at < pricing.lines.size

  spec line = pricing.lines[at]

  require line.reason is :capped(_) | :still_capped(_)

  claim book.max_rise is not none and line.wine.lock is none
  claim line.wine.shelf is some(today) and today <= line.price
  claim is_within_limit(book, line.wine, line.price)

  run_reaches(book, pricing, book.plan(), pricing.lines.map(it => it.price), at)
}

// A wine only passes its limit if today's price and every lower ending are too low for its margin
// or a wine beneath it, and then it says so.
pub proof fn limit_is_passed_only_from_need(book: Book, pricing: Pricing, at: Size) {
  require identical(book.reprice(), pricing) and is_unlocked(book, at) and at < pricing.lines.size

  spec line = pricing.lines[at]

  require not is_within_limit(book, line.wine, line.price)

  claim line.reason is :past_limit(_, _)
  claim line.wine.shelf is some(today) and not is_high_enough(book, pricing, at, today)
  claim every ending in 0..line.price {
    not (book.recipe.endings.is_preferred(ending) and is_high_enough(book, pricing, at, ending))
  }

  run_reaches(book, pricing, book.plan(), pricing.lines.map(it => it.price), at)
}

// With no lock above it, a wine whose due price is above its limit takes the highest ending within
// that, or keeps today's price if the ending is no higher or the rise would be trivial.
pub proof fn capped_price_is_the_highest_ending(
  book: Book,
  pricing: Pricing,
  at: Size,
  due: Int,
  ending: Int,
) {
  require identical(book.reprice(), pricing) and is_unlocked(book, at) and at < pricing.lines.size
  require not room.reaches_lock(at, book.limits(), book.cellar.links)

  spec line = pricing.lines[at]
  spec today = line.wine.shelf_price() else 0

  require is_due(book, pricing, at, due) and not is_within_limit(book, line.wine, due)
  require book.recipe.endings.is_preferred(ending) and is_within_limit(book, line.wine, ending)
  require every higher: Int {
    if higher > ending and is_within_limit(book, line.wine, higher) {
      not book.recipe.endings.is_preferred(higher)
    }
  }

  spec is_held = is_small_change(book, today, due) or is_held_still(book, at, due)
  spec is_no_rise = ending <= today or is_small_change(book, today, ending)
  claim if (is_held or is_no_rise) and is_high_enough(book, pricing, at, today) {
    line.price == today
  } else if is_high_enough(book, pricing, at, ending) {
    line.price == ending and line.reason is :capped(_)
  } else {
    line.price <= due
  }

  plan = book.plan()
  prices = pricing.lines.map(it => it.price)
  run_reaches(book, pricing, plan, prices, at)
  ideal_is_due(book, pricing, plan, prices, at, due)
}
