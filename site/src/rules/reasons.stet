// Why a price came out as it did. This only explains prices, and never changes one.
import ./caps { Cap }
import ./room { RungPair }
import ./settle { Plan }
import ./wine { Wine }

// `held` and `capped` have the price that the wine would have moved to. `above` has the wine that
// lifted it, and `under` has the locked one that brought it down. A wine that's `past_limit` was
// taken there by the `lower` wine, or else by its floor. One that's `still_capped` or `still_held`
// stays because its price was shelved in place of the one that's due.
pub type Reason =
  | steps
  | locked
  | held(Int)
  | floor
  | above(Wine)
  | under(Wine)
  | capped(Int)
  | still_capped(Int)
  | still_held
  | past_limit(limit: Int, lower: Wine?)

pub fn reason_for(
  at: Size,
  target: Int,
  cap: Cap?,
  prices: [Int],
  plan: Plan,
  wines: [Wine],
) -> Reason {
  if plan.footings[at].is_locked { return :locked }
  span = plan.span_after(prices[..at])
  ideal = plan.ideal(at, span)
  price = prices[at]
  if cap is some(own) {
    if price > own.limit {
      pair = pair_that_needs(span.low, at, prices, plan.pairs)
      return :past_limit(own.limit, pair.map(it => wines[it.lower]))
    }

    has_stayed = wines[at].shelf == price
    if has_stayed and own.spared is some(spared) { return :held(spared) }
    if price != ideal and not (has_stayed and plan.threshold.is_trivial(price, ideal)) {
      if not has_stayed or not own.declines(ideal) { return :capped(own.uncapped) }
      return if price < ideal { :still_capped(own.uncapped) } else { :still_held }
    }
  }

  if price != ideal { return :held(ideal) }
  if ideal == target { return :steps }
  if ideal < target { return :under(wines[lock_above(at, plan)]) }

  pair = pair_that_needs(span.low, at, prices, plan.pairs) else return :floor
  :above(wines[pair.lower])
}

fn pair_that_needs(price: Int, at: Size, prices: [Int], pairs: [RungPair]) -> RungPair? {
  pairs.first_where(pair => pair.upper == at and prices[pair.lower] + pair.gap == price)
}

fn ceiling_from(pair: RungPair, plan: Plan) -> Int? {
  (try plan.highest[pair.upper]) - (try pair.gap_to_keep(plan.lowest))
}

// Climbs by the tightest pair each time, until it comes to a lock.
fn lock_above(start: Size, plan: Plan) -> Size {
  var at = start
  while not plan.footings[at].is_locked {
    tightest = plan.pairs.first_where(
      pair => pair.lower == at and ceiling_from(pair, plan) == plan.highest[at]
    )
    at = (tightest else panic("only a lock brings a price down")).upper
  }

  at
}

// Whether pairs with no slack in them climb from one wine's lowest price to the other's.
spec fn holds_up(foot: Int, top: Int, plan: Plan) -> Bool {
  decreases max(top - foot, 0)

  foot == top
    or (any pair in plan.pairs {
      pair.lower == foot
        and pair.upper <= top
        and plan.lowest[pair.upper] == plan.lowest[pair.lower] + pair.gap
        and holds_up(pair.upper, top, plan)
    })
}

// The foot stands on its own lock or floor, and holds the top up.
pub spec fn is_foot(foot: Int, top: Int, plan: Plan) -> Bool {
  0 <= foot < plan.footings.size
    and plan.lowest[foot] == plan.footings[foot].price
    and holds_up(foot, top, plan)
}

// The wine whose own lock or floor decides how low this one can go. It may be the same wine.
pub fn foot_beneath(start: Size, plan: Plan) -> Size {
  claim is_foot(result, start, plan)

  var at = start
  while plan.lowest[at] > plan.footings[at].price {
    // Each pair that's followed down has no slack, so the wine that it reaches holds up the start.
    invariant at <= start and holds_up(at, start, plan)

    pair = pair_that_needs(plan.lowest[at], at, plan.lowest, plan.pairs)
    at = (pair else panic("only a pair lifts a price off its floor")).lower
  }

  at
}
