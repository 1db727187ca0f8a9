// How much room the floors, locks and ladders leave each price. Nothing here looks at the steps'
// targets or at today's prices.
//
// A wine is known by its position in a list, where it comes after every wine that it has to stay
// above. So one pass up the list finds the lowest prices, and one pass down finds the highest.
import ./money { Amount }

// The wine at `upper` has to cost at least `gap` more than the one at `lower`. `ladder` is the id
// of the ladder that says so.
pub data Link { lower: Size, upper: Size, gap: Amount, ladder: Int = 0 } where lower < upper

// A price has a floor that keeps its margin, unless it's locked.
pub data Limit { price: Int, is_locked: Bool }

pub spec fn Link.holds(self, prices: [Int]) -> Bool { prices[@upper] >= prices[@lower] + @gap }

// If even the lowest prices break a link, then its upper wine is locked too low.
pub fn Link.is_blocked(self, lowest: [Int]) -> Bool { lowest[@upper] - lowest[@lower] < @gap }

// A blocked link may still have room for its order, if not for its gap. If it hasn't even that, it
// asks for nothing, since giving up margin for it would gain nothing.
pub fn Link.gap_to_keep(self, lowest: [Int]) -> Int? {
  if not @is_blocked(lowest) { return @gap }
  if lowest[@lower] < lowest[@upper] { 1 } else { none }
}

pub spec fn links_fit(links: [Link], count: Int) -> Bool {
  every link in links { link.upper < count }
}

// Whether these prices keep every floor and lock, and every link that raising a price could keep.
pub spec fn is_allowed(prices: [Int], limits: [Limit], links: [Link]) -> Bool {
  prices.size == limits.size
    and links_fit(links, limits.size)
    and (every at, limit in limits {
      if limit.is_locked { prices[at] == limit.price } else { prices[at] >= limit.price }
    })
    and (every link in links { limits[link.upper].is_locked or link.holds(prices) })
}

// The lowest that the next wine can go, given the prices of all those before it.
pub fn lowest_after(prices: [Int], floor: Int, links: [Link]) -> Int {
  claim result >= floor
  claim every link in links {
    if link.upper == prices.size { result >= prices[link.lower] + link.gap }
  }

  claim result == floor
    or (any link in links {
      link.upper == prices.size and result == prices[link.lower] + link.gap
    })

  var lowest = floor
  for link in links {
    if link.upper == prices.size { lowest = max(lowest, prices[link.lower] + link.gap) }
  }

  lowest
}

pub spec fn is_lowest(lowest: [Int], limits: [Limit], links: [Link]) -> Bool {
  is_allowed(lowest, limits, links)
    and (every at, limit in limits {
      lowest[at] == limit.price
        or (any link in links {
          link.upper == at and lowest[at] == lowest[link.lower] + link.gap
        })
    })
}

pub fn lowest_prices(limits: [Limit], links: [Link]) -> List<Int> {
  proved require links_fit(links, limits.size)
  claim is_lowest(result, limits, links)

  var lowest = List<Int>()
  for limit in limits {
    lowest.push(
      if limit.is_locked { limit.price } else { lowest_after(lowest, limit.price, links) }
    )
  }

  lowest
}

// No allowed price is under the lowest one. So a blocked link can't be kept by any choice of
// prices.
pub proof fn nothing_is_lower(lowest: [Int], prices: [Int], limits: [Limit], links: [Link]) {
  require is_lowest(lowest, limits, links) and is_allowed(prices, limits, links)
  claim every at in 0..limits.size { lowest[at] <= prices[at] }
}

// Whether a link from this wine would take it to a ceiling above, or past one, at this price.
pub spec fn is_pressed(at: Int, price: Int, ceilings: [Int?], links: [Link]) -> Bool {
  any link in links {
    link.lower == at
      and link.upper < ceilings.size
      and ceilings[link.upper] is some(above)
      and price + link.gap >= above
  }
}

// The highest that a wine can go, given how high those above it can. It's none if no lock is above
// it.
pub fn highest_under(highest: [Int?], at: Size, lowest: [Int], links: [Link]) -> Int? {
  proved require links_fit(links, lowest.size) and highest.size == lowest.size and at < lowest.size
  claim every link in links {
    if link.lower == at { link.fits_under(result, highest, lowest) }
  }

  claim if every above in at + 1..lowest.size {
    lowest[above] <= (highest[above] else lowest[above])
  } {
    lowest[at] <= (result else lowest[at])
  }

  claim if result is some(price) { is_pressed(at, price, highest, links) }

  var ceiling: Int? = none
  for link in links {
    if link.lower != at { continue }
    gap = link.gap_to_keep(lowest) else continue
    above = highest[link.upper] else continue
    ceiling = min(above - gap, ceiling else Int.max_value())
  }

  ceiling
}

// Whether a price that's at most `ceiling` leaves the room that this link needs.
spec fn Link.fits_under(self, ceiling: Int?, highest: [Int?], lowest: [Int]) -> Bool {
  above = highest[@upper] else return true
  if lowest[@lower] >= lowest[@upper] { return true }
  ceiling is some(below) and below + (if @holds(lowest) { @gap } else { 1 }) <= above
}

// Whether the ceilings of the wines from `start` on can be met, and leave room for those above.
pub spec fn leaves_room(
  highest: [Int?],
  lowest: [Int],
  limits: [Limit],
  links: [Link],
  start: Int,
) -> Bool {
  highest.size == limits.size
    and (every at in start..limits.size {
      if limits[at].is_locked { highest[at] == limits[at].price }
    })
    and (every at in start..limits.size {
      if highest[at] is some(price) { lowest[at] <= price }
    })
    and (every link in links {
      if link.lower >= start { link.fits_under(highest[link.lower], highest, lowest) }
    })
}

// Whether the ceilings of the wines from `start` on are no lower than they need be.
pub spec fn are_tight(highest: [Int?], limits: [Limit], links: [Link], start: Int) -> Bool {
  highest.size == limits.size
    and (every at in start..limits.size {
      if not limits[at].is_locked and highest[at] is some(price) {
        is_pressed(at, price, highest, links)
      }
    })
}

pub fn highest_prices(lowest: [Int], limits: [Limit], links: [Link]) -> List<Int?> {
  proved require is_allowed(lowest, limits, links)
  claim leaves_room(result, lowest, limits, links, 0)
  claim are_tight(result, limits, links, 0)

  var highest = List<Int?>.filled(limits.size, none)
  for at, limit in reverse limits {
    // The ceilings are found from the top down, so those above this wine are already right.
    invariant leaves_room(highest, lowest, limits, links, at)

    highest[at] = if limit.is_locked {
      limit.price
    } else {
      highest_under(highest, at, lowest, links)
    }
  }

  highest
}

// Whether the wine is locked, or ladders climb from it to one that is.
pub spec fn reaches_lock(at: Int, limits: [Limit], links: [Link]) -> Bool {
  decreases max(limits.size - at, 0)

  0 <= at < limits.size
    and (limits[at].is_locked
      or (any link in links { link.lower == at and reaches_lock(link.upper, limits, links) }))
}

// Whether the `wanted` prices keep their gaps all the way up from this wine to each lock above it.
// That's so of any wine that has no lock above it.
pub spec fn fits_under_locks(at: Int, wanted: [Int], limits: [Limit], links: [Link]) -> Bool {
  decreases max(limits.size - at, 0)

  0 <= at < limits.size
    and wanted.size == limits.size
    and (every link in links {
      if link.lower == at and reaches_lock(link.upper, limits, links) {
        if limits[link.upper].is_locked {
          wanted[at] + link.gap <= limits[link.upper].price
        } else {
          wanted[at] + link.gap <= wanted[link.upper]
            and fits_under_locks(link.upper, wanted, limits, links)
        }
      }
    })
}

// Whether each ceiling from `start` on comes from a lock, and spares a wanted price that fits.
pub spec fn spares(
  ceilings: [Int?],
  wanted: [Int],
  limits: [Limit],
  links: [Link],
  start: Int,
) -> Bool {
  ceilings.size == limits.size
    and wanted.size == limits.size
    and (every at in start..limits.size {
      if limits[at].is_locked {
        ceilings[at] == limits[at].price
      } else if ceilings[at] is some(ceiling) {
        reaches_lock(at, limits, links)
          and (wanted[at] <= ceiling or not fits_under_locks(at, wanted, limits, links))
      } else {
        true
      }
    })
}

pub proof fn tight_ceilings_spare(
  highest: [Int?],
  wanted: [Int],
  limits: [Limit],
  links: [Link],
  start: Size,
) {
  require are_tight(highest, limits, links, 0) and wanted.size == limits.size
  require every at, limit in limits {
    if limit.is_locked { highest[at] == limit.price }
  }

  decreases max(limits.size - start, 0)
  claim spares(highest, wanted, limits, links, start)

  if start < limits.size {
    tight_ceilings_spare(highest, wanted, limits, links, start + 1)
  }
}
