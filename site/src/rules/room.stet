// How much room the floors, locks and ladders leave each price. Nothing here looks at the steps'
// targets or at today's prices.
//
// A wine is known by its position in a list, where it comes after every wine that it has to stay
// above. So one pass up the list finds the lowest prices, and one pass down finds the highest.
import ./money { Amount }

// Two wines that are next to each other on a ladder, whose id is `ladder`. The one at `upper` has
// to cost at least `gap` more than the one at `lower`.
pub data RungPair { lower: Size, upper: Size, gap: Amount, ladder: Int = 0 } where lower < upper

// What a wine's price stands on: its lock, or else the floor that keeps its margin.
pub data Footing { price: Int, is_locked: Bool }

pub spec fn RungPair.holds(self, prices: [Int]) -> Bool { prices[@upper] >= prices[@lower] + @gap }

// If even the lowest prices break a pair, then its upper wine is locked too low.
pub fn RungPair.is_blocked(self, lowest: [Int]) -> Bool { lowest[@upper] - lowest[@lower] < @gap }

// A blocked pair may still have room for its order, if not for its gap. If it hasn't even that, it
// asks for nothing, since giving up margin for it would gain nothing.
pub fn RungPair.gap_to_keep(self, lowest: [Int]) -> Int? {
  if not @is_blocked(lowest) { return @gap }
  if lowest[@lower] < lowest[@upper] { 1 } else { none }
}

pub spec fn pairs_fit(pairs: [RungPair], count: Int) -> Bool {
  every pair in pairs { pair.upper < count }
}

// Whether these prices keep every floor and lock, and every pair that raising a price could keep.
pub spec fn is_allowed(prices: [Int], footings: [Footing], pairs: [RungPair]) -> Bool {
  prices.size == footings.size
    and pairs_fit(pairs, footings.size)
    and (every at, footing in footings {
      if footing.is_locked { prices[at] == footing.price } else { prices[at] >= footing.price }
    })
    and (every pair in pairs { footings[pair.upper].is_locked or pair.holds(prices) })
}

// The lowest that the next wine can go, given the prices of all those before it.
pub fn lowest_after(prices: [Int], floor: Int, pairs: [RungPair]) -> Int {
  claim result >= floor
  claim every pair in pairs {
    if pair.upper == prices.size { result >= prices[pair.lower] + pair.gap }
  }

  claim result == floor
    or (any pair in pairs {
      pair.upper == prices.size and result == prices[pair.lower] + pair.gap
    })

  var lowest = floor
  for pair in pairs {
    if pair.upper == prices.size { lowest = max(lowest, prices[pair.lower] + pair.gap) }
  }

  lowest
}

pub spec fn is_lowest(lowest: [Int], footings: [Footing], pairs: [RungPair]) -> Bool {
  is_allowed(lowest, footings, pairs)
    and (every at, footing in footings {
      lowest[at] == footing.price
        or (any pair in pairs {
          pair.upper == at and lowest[at] == lowest[pair.lower] + pair.gap
        })
    })
}

pub fn lowest_prices(footings: [Footing], pairs: [RungPair]) -> List<Int> {
  proved require pairs_fit(pairs, footings.size)
  claim is_lowest(result, footings, pairs)

  var lowest = List<Int>()
  for footing in footings {
    lowest.push(
      if footing.is_locked { footing.price } else { lowest_after(lowest, footing.price, pairs) }
    )
  }

  lowest
}

// No allowed price is under the lowest one. So a blocked pair can't be kept by any choice of
// prices.
pub proof fn nothing_is_lower(
  lowest: [Int],
  prices: [Int],
  footings: [Footing],
  pairs: [RungPair],
) {
  require is_lowest(lowest, footings, pairs) and is_allowed(prices, footings, pairs)
  claim every at in 0..footings.size { lowest[at] <= prices[at] }
}

// Whether a pair from this wine would take it to a ceiling above, or past one, at this price.
pub spec fn is_pressed(at: Int, price: Int, ceilings: [Int?], pairs: [RungPair]) -> Bool {
  any pair in pairs {
    pair.lower == at
      and pair.upper < ceilings.size
      and ceilings[pair.upper] is some(above)
      and price + pair.gap >= above
  }
}

// The highest that a wine can go, given how high those above it can. It's none if no lock is above
// it.
pub fn highest_under(highest: [Int?], at: Size, lowest: [Int], pairs: [RungPair]) -> Int? {
  proved require pairs_fit(pairs, lowest.size) and highest.size == lowest.size and at < lowest.size
  claim every pair in pairs {
    if pair.lower == at { pair.fits_under(result, highest, lowest) }
  }

  claim if every above in at + 1..lowest.size {
    lowest[above] <= (highest[above] else lowest[above])
  } {
    lowest[at] <= (result else lowest[at])
  }

  claim if result is some(price) { is_pressed(at, price, highest, pairs) }

  var ceiling: Int? = none
  for pair in pairs {
    if pair.lower != at { continue }
    gap = pair.gap_to_keep(lowest) else continue
    above = highest[pair.upper] else continue
    ceiling = min(above - gap, ceiling else Int.max_value())
  }

  ceiling
}

// Whether a price that's at most `ceiling` leaves the room that this pair needs.
spec fn RungPair.fits_under(self, ceiling: Int?, highest: [Int?], lowest: [Int]) -> Bool {
  above = highest[@upper] else return true
  if lowest[@lower] >= lowest[@upper] { return true }
  ceiling is some(below) and below + (if @holds(lowest) { @gap } else { 1 }) <= above
}

// Whether the ceilings of the wines from `start` on can be met, and leave room for those above.
pub spec fn leaves_room(
  highest: [Int?],
  lowest: [Int],
  footings: [Footing],
  pairs: [RungPair],
  start: Int,
) -> Bool {
  highest.size == footings.size
    and (every at in start..footings.size {
      if footings[at].is_locked { highest[at] == footings[at].price }
    })
    and (every at in start..footings.size {
      if highest[at] is some(price) { lowest[at] <= price }
    })
    and (every pair in pairs {
      if pair.lower >= start { pair.fits_under(highest[pair.lower], highest, lowest) }
    })
}

// Whether the ceilings of the wines from `start` on are no lower than they need be.
pub spec fn are_tight(highest: [Int?], footings: [Footing], pairs: [RungPair], start: Int) -> Bool {
  highest.size == footings.size
    and (every at in start..footings.size {
      if not footings[at].is_locked and highest[at] is some(price) {
        is_pressed(at, price, highest, pairs)
      }
    })
}

pub fn highest_prices(lowest: [Int], footings: [Footing], pairs: [RungPair]) -> List<Int?> {
  proved require is_allowed(lowest, footings, pairs)
  claim leaves_room(result, lowest, footings, pairs, 0)
  claim are_tight(result, footings, pairs, 0)

  var highest = List<Int?>.filled(footings.size, none)
  for at, footing in reverse footings {
    // The ceilings are found from the top down, so those above this wine are already right.
    invariant leaves_room(highest, lowest, footings, pairs, at)

    highest[at] = if footing.is_locked {
      footing.price
    } else {
      highest_under(highest, at, lowest, pairs)
    }
  }

  highest
}

// Whether the wine is locked, or ladders climb from it to one that is.
pub spec fn reaches_lock(at: Int, footings: [Footing], pairs: [RungPair]) -> Bool {
  decreases max(footings.size - at, 0)

  0 <= at < footings.size
    and (footings[at].is_locked
      or (any pair in pairs {
        pair.lower == at and reaches_lock(pair.upper, footings, pairs)
      }))
}

// Whether the `wanted` prices keep their gaps all the way up from this wine to each lock above it.
// That's so of any wine that has no lock above it.
pub spec fn fits_under_locks(
  at: Int,
  wanted: [Int],
  footings: [Footing],
  pairs: [RungPair],
) -> Bool {
  decreases max(footings.size - at, 0)

  0 <= at < footings.size
    and wanted.size == footings.size
    and (every pair in pairs {
      if pair.lower == at and reaches_lock(pair.upper, footings, pairs) {
        if footings[pair.upper].is_locked {
          wanted[at] + pair.gap <= footings[pair.upper].price
        } else {
          wanted[at] + pair.gap <= wanted[pair.upper]
            and fits_under_locks(pair.upper, wanted, footings, pairs)
        }
      }
    })
}

// Whether each ceiling from `start` on comes from a lock, and spares a wanted price that fits.
pub spec fn spares(
  ceilings: [Int?],
  wanted: [Int],
  footings: [Footing],
  pairs: [RungPair],
  start: Int,
) -> Bool {
  ceilings.size == footings.size
    and wanted.size == footings.size
    and (every at in start..footings.size {
      if footings[at].is_locked {
        ceilings[at] == footings[at].price
      } else if ceilings[at] is some(ceiling) {
        reaches_lock(at, footings, pairs)
          and (wanted[at] <= ceiling or not fits_under_locks(at, wanted, footings, pairs))
      } else {
        true
      }
    })
}

pub proof fn tight_ceilings_spare(
  highest: [Int?],
  wanted: [Int],
  footings: [Footing],
  pairs: [RungPair],
  start: Size,
) {
  require are_tight(highest, footings, pairs, 0) and wanted.size == footings.size
  require every at, footing in footings {
    if footing.is_locked { highest[at] == footing.price }
  }

  decreases max(footings.size - start, 0)
  claim spares(highest, wanted, footings, pairs, start)

  if start < footings.size {
    tight_ceilings_spare(highest, wanted, footings, pairs, start + 1)
  }
}
