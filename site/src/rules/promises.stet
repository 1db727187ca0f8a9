// The promises that compare one run with another, or with any prices at all. This file is only
// proofs, and none of it is in the page.
import ./freight { parts_in_cent }
import ./margin
import ./money { whole }
import ./pricing { Book, Pricing, is_safe }
import ./recipe { Recipe, Step }
import ./room
import ./settle
import ./wine { Wine }

// All that the grower and the carriers bill for one pack, in parts of a cent, with no rounding.
spec fn bills_for(wine: Wine, steps: [Step]) -> Int {
  wine.cost.amount * parts_in_cent
    + steps.sum(step => if step is :freight(freight) { freight.bill_for(wine) } else { 0 })
}

proof fn shares_cover_the_bills(wine: Wine, steps: [Step]) {
  claim (wine.cost.amount.ceil_div(wine.cost.count) + steps.sum(step => step.share_for(wine)))
      * (wine.cost.count * parts_in_cent)
    >= bills_for(wine, steps)
}

// Selling a whole pack at a safe price pays the tax and every bill, and leaves the minimum margin.
// Nothing here is rounded.
pub proof fn a_pack_pays_its_bills(price: Int, wine: Wine, recipe: Recipe) {
  require wine.lock is none and is_safe(price, wine, recipe)

  spec least = wine.min_margin else recipe.min_margin
  claim price * (whole - least) * (wine.cost.count * parts_in_cent)
    >= bills_for(wine, recipe.steps) * (whole + recipe.tax)

  shares_cover_the_bills(wine, recipe.steps)
  margin.rounding_hides_no_shortfall(price, recipe.full_cost(wine), least, recipe.tax)

  // What holds for a bottle in cents holds for the pack in parts of a cent.
  spec parts = wine.cost.count * parts_in_cent
  spec cost = recipe.full_cost(wine)
  prove price * (whole - least) * parts >= cost * (whole + recipe.tax) * parts
}

proof fn shelf_price_is_ignored(recipe: Recipe, a: Wine, b: Wine) {
  require a.is_reshelved(b)
  claim if recipe.floor(a) returns x {
    if recipe.floor(b) returns y { x == y }
  }

  claim if recipe.target(a) returns x {
    if recipe.target(b) returns y { x == y }
  }
}

// Once the new prices are on the shelves, running the same costs again moves none of them.
pub proof fn second_run_changes_nothing(book: Book, shelved: Book, again: Pricing) {
  require identical(book.shelved(), shelved) and identical(shelved.reprice(), again)
  claim every line in again.lines { line.wine.shelf == line.price }

  // No floor or target depends on a shelf price, so both runs have the same plan.
  prove every at, wine in book.cellar.wines {
    book.recipe.floor(wine) == book.recipe.floor(shelved.cellar.wines[at])
      and book.recipe.target(wine) == book.recipe.target(shelved.cellar.wines[at])
  } by {
    shelf_price_is_ignored(book.recipe, wine, shelved.cellar.wines[at])
  }

  prove identical(shelved.footings(), book.footings())
  prove identical(shelved.targets(), book.targets())
  prove identical(shelved.plan(), book.plan())

  first = book.reprice().lines.map(line => line.price)
  second = again.lines.map(line => line.price)
  plan = book.plan()
  (caps, later_caps) = (book.caps(plan), shelved.caps(plan))
  prove every at, price in first {
    if later_caps[at] is some(cap) { plan.is_at_rest(first[..at], price, cap) }
  }

  settle.chosen_prices_stay(
    plan,
    book.shelf_prices(),
    caps,
    first,
    shelved.shelf_prices(),
    later_caps,
    second,
  )
}

// No lock is named while there's some choice of prices that keeps every margin, lock and ladder.
pub proof fn no_lock_is_named_in_vain(book: Book, pricing: Pricing, prices: [Int]) {
  require identical(book.reprice(), pricing) and prices.size == book.cellar.wines.size
  require every at, wine in book.cellar.wines { is_safe(prices[at], wine, book.recipe) }
  require every pair in book.cellar.pairs { pair.holds(prices) }
  claim pricing.conflicts.is_empty()

  plan = book.plan()
  room.nothing_is_lower(plan.lowest, prices, plan.footings, plan.pairs)
}

// No lock is named that isn't in the way, whatever other locks are. Take any prices that keep every
// margin and lock, and every step of a ladder that doesn't end at a lock. The wine beneath a named
// lock still costs at least what the conflict says, which leaves no room for the gap.
pub proof fn each_named_lock_is_in_the_way(book: Book, pricing: Pricing, prices: [Int]) {
  spec wines = book.cellar.wines

  require identical(book.reprice(), pricing) and prices.size == wines.size
  require every at, wine in wines { is_safe(prices[at], wine, book.recipe) }
  require every pair in book.cellar.pairs {
    wines[pair.upper].lock is not none or pair.holds(prices)
  }

  claim every conflict in pricing.conflicts {
    any pair in book.cellar.pairs {
      pair.ladder == conflict.ladder
        and wines[pair.upper] == conflict.lock
        and wines[pair.lower] == conflict.lower
        and prices[pair.lower] >= conflict.lowest
        and not pair.holds(prices)
    }
  }

  plan = book.plan()
  room.nothing_is_lower(plan.lowest, prices, plan.footings, plan.pairs)
}
