// Chooses each price within the room that's left for it. The floors, locks and ladders always win.
// After them comes leaving a price as it is, and then a preferred ending near the target, or under
// the wine's cap.
import ./caps { Cap }
import ./endings { Endings }
import ./freight { Cents }
import ./money { Rate, whole }
import ./room { Footing, RungPair }

// Where there's no room for a preferred ending, a multiple of this is the next best thing.
const ten_cents = 10

// A change is trivial if it's less than `amount`, or less than `share` of today's price.
pub data Threshold { amount: Cents, share: Rate }

pub fn Threshold.is_trivial(self, today: Int, price: Int) -> Bool {
  change = (price - today).abs()
  change < @amount or change * whole < @share * today
}

// All that decides the prices, apart from what's on the shelves today.
pub type Plan {
  pub readonly footings: List<Footing>,
  pub readonly pairs: List<RungPair>,
  pub readonly lowest: List<Int>,
  pub readonly highest: List<Int?>,
  pub readonly aims: List<Int>,
  pub readonly endings: Endings,
  pub readonly threshold: Threshold,
}
  claim room.is_lowest(@lowest, @footings, @pairs)
  claim room.leaves_room(@highest, @lowest, @footings, @pairs, 0)

pub fn Plan.new(
  footings: [Footing],
  pairs: [RungPair],
  targets: [Int],
  endings: Endings,
  threshold: Threshold,
) -> Plan {
  proved require room.pairs_fit(pairs, footings.size)
  proved require targets.size == footings.size
  claim result.footings == footings and result.pairs == pairs
  claim identical(result.endings, endings) and result.threshold == threshold
  claim room.spares(result.highest, targets, footings, pairs, 0)
  claim keep_targets(result.aims, targets, footings, pairs)

  lowest = room.lowest_prices(footings, pairs)
  highest = room.highest_prices(lowest, footings, pairs)
  proof room.tight_ceilings_spare(highest, targets, footings, pairs, 0)
  aims = aims_under_locks(targets, lowest, footings, pairs, endings)
  Plan { footings, pairs, lowest, highest, aims, endings: copy endings, threshold }
}

// Whether no aim is above its target, and one is below only if a lock leaves it no room.
pub spec fn keep_targets(
  aims: [Int],
  targets: [Int],
  footings: [Footing],
  pairs: [RungPair],
) -> Bool {
  aims.size == footings.size
    and targets.size == footings.size
    and (every at, aim in aims {
      aim == targets[at]
        or (aim < targets[at]
          and (footings[at].is_locked or not room.fits_under_locks(at, targets, footings, pairs)))
    })
}

// Brings down the targets that are too close to a lock above them. Each is left room for a
// preferred ending where it can be, so that a ladder doesn't end in 19,98 €, 19,99 € and 20,00 €.
fn aims_under_locks(
  targets: [Int],
  lowest: [Int],
  footings: [Footing],
  pairs: [RungPair],
  endings: Endings,
) -> List<Int> {
  proved require room.pairs_fit(pairs, footings.size) and lowest.size == footings.size
  proved require targets.size == footings.size
  claim keep_targets(result, targets, footings, pairs)

  var ceilings = List<Int?>.filled(footings.size, none)
  for at, footing in reverse footings {
    invariant room.spares(ceilings, targets, footings, pairs, at)
    invariant every below in 0..at { ceilings[below] is none }

    if footing.is_locked {
      ceilings[at] = footing.price
    } else if room.highest_under(ceilings, at, lowest, pairs) is some(ceiling) {
      neat = [endings.at_or_below(ceiling) else 0, ceiling.floor_div(ten_cents) * ten_cents]
      aim = neat.first_where(price => price >= lowest[at]) else ceiling

      // A target that fits stays as it is, though the steps may have left it with no ending.
      ceilings[at] = if targets[at] <= ceiling { max(aim, targets[at]) } else { aim }
    }
  }

  List.filled_by(footings.size, at => min(targets[at], ceilings[at] else targets[at]))
}

// The prices that one wine may have, once those beneath it are chosen.
pub data Span { low: Int, high: Int? }

pub fn Span.has(self, price: Int) -> Bool { @low <= price <= (@high else price) }

// The span of the wine that comes after the `chosen` ones.
pub fn Plan.span_after(self, chosen: [Int]) -> Span {
  at = chosen.size
  low = if @footings[at].is_locked {
    @lowest[at]
  } else {
    room.lowest_after(chosen, @lowest[at], @pairs)
  }

  Span { low, high: @highest[at] }
}

// The price that a wine would get if it had none yet.
pub fn Plan.ideal(self, at: Size, span: Span) -> Int {
  claim if span.has(span.low) { span.has(result) }
  claim if span.has(@aims[at]) { result == @aims[at] }
  claim if span.high is none and @aims[at] < span.low {
    result >= span.low
      and @endings.is_preferred(result)
      and (every between in span.low..result { not @endings.is_preferred(between) })
  }

  aim = @aims[at]
  if aim >= span.low { return min(aim, span.high else aim) }
  neat = [@endings.at_or_above(span.low), span.low.ceil_div(ten_cents) * ten_cents]
  neat.first_where(price => span.has(price)) else span.low
}

// The price for a wine whose ideal is above its limit. It's above the limit too if nothing within
// that is high enough for the wine's floor and ladders.
pub fn Plan.capped(self, today: Int, limit: Int, span: Span, ideal: Int) -> Int {
  ending = @endings.at_or_below(limit) else 0
  if span.has(today) and (ending <= today or @threshold.is_trivial(today, ending)) { return today }
  if ending > 0 and span.has(ending) { ending } else { min(@endings.at_or_above(span.low), ideal) }
}

// Today's price stays if the rules allow it and the change would be trivial. This also says that
// the two calls return, so that a proof about a run can use their claims.
pub spec fn Plan.is_choice(self, chosen: [Int], today: Int?, cap: Cap?, price: Int) -> Bool {
  if not (@span_after(chosen) returns _) { return false }
  span = @span_after(chosen)
  if not (@ideal(chosen.size, span) returns _) { return false }
  ideal = @ideal(chosen.size, span)
  old_price = today else return price == ideal
  change = max(ideal - old_price, old_price - ideal)
  is_small = change < @threshold.amount or change * whole < @threshold.share * old_price
  is_allowed = span.low <= old_price <= (span.high else old_price)
  is_still = cap is some(own) and own.holds_still(ideal)
  if (is_small or is_still) and is_allowed { return price == old_price }
  limit = cap?.limit else ideal
  if ideal <= limit { return price == ideal }
  @capped(old_price, limit, span, ideal) returns _
    and price == @capped(old_price, limit, span, ideal)
}

pub fn Plan.choose_after(self, chosen: [Int], today: Int?, cap: Cap?) -> Int {
  claim @is_choice(chosen, today, cap, result)

  span = @span_after(chosen)
  ideal = @ideal(chosen.size, span)
  price = today else return ideal
  if span.has(price) and @threshold.is_trivial(price, ideal) { return price }
  own = cap else return ideal
  if span.has(price) and own.holds_still(ideal) { return price }
  if ideal <= own.limit { ideal } else { @capped(price, own.limit, span, ideal) }
}

// Whether the prices that have been chosen so far keep the rules, and leave room for the rest.
spec fn Plan.is_sound(self, chosen: [Int]) -> Bool {
  chosen.size <= @footings.size
    and (every at, price in chosen { @lowest[at] <= price <= (@highest[at] else price) })
    and (every pair in @pairs {
      if pair.upper < chosen.size and not @footings[pair.upper].is_locked { pair.holds(chosen) }
    })
}

// Whether `prices` are what a run chooses, starting from `today`.
pub spec fn Plan.leads_to(self, today: [Int?], caps: [Cap?], prices: [Int]) -> Bool {
  prices.size == today.size
    and caps.size == today.size
    and (every at, price in prices {
      @is_choice(prices[..at], today[at], caps[at], price) and @span_after(prices[..at]).has(price)
    })
}

pub fn Plan.settle(self, today: [Int?], caps: [Cap?]) -> List<Int> {
  proved require today.size == @footings.size and caps.size == today.size
  claim room.is_allowed(result, @footings, @pairs)

  // A pair is broken only if the lowest prices break it too.
  claim every pair in @pairs { pair.holds(result) == pair.holds(@lowest) }
  claim every pair in @pairs {
    if @lowest[pair.lower] < @lowest[pair.upper] { result[pair.lower] < result[pair.upper] }
  }

  claim @leads_to(today, caps, result)

  var chosen = List<Int>()
  for at, price_today in today {
    invariant chosen.size == at and @is_sound(chosen)

    price = @choose_after(chosen, price_today, caps[at])
    chosen.push(price)
  }

  chosen
}

// Whether a price that's been shelved is safe from its new cap, after the same `chosen` ones.
pub spec fn Plan.is_at_rest(self, chosen: [Int], price: Int, cap: Cap) -> Bool {
  cap.declines(@ideal(chosen.size, @span_after(chosen)))
    or @is_choice(chosen, price, Cap { limit: cap.limit, uncapped: price }, price)
}

// A run that starts from the prices that another run chose ends with the same ones.
pub proof fn chosen_prices_stay(
  plan: Plan,
  before: [Int?],
  caps_before: [Cap?],
  first: [Int],
  after: [Int?],
  caps_after: [Cap?],
  second: [Int],
) {
  require plan.leads_to(before, caps_before, first) and plan.leads_to(after, caps_after, second)
  require after.size == first.size and (every at, price in first { after[at] == price })
  require every at, price in first {
    if caps_after[at] is some(cap) {
      plan.is_at_rest(first[..at], price, cap)
    } else {
      caps_before[at] is none
    }
  }

  claim second == first

  // Each wine is chosen after the same prices as before, so it gets the same price again.
  prove every count in 0..first.size + 1 { second[..count] == first[..count] }
}

// Whether each cap has the price that its wine got in this run, and what it was spared there.
pub spec fn Plan.recalls(self, caps: [Cap?], prices: [Int]) -> Bool {
  caps.size == prices.size
    and (every at, cap in caps {
      if cap is some(own) {
        ideal = @ideal(at, @span_after(prices[..at]))
        own.uncapped == prices[at]
          and own.spared == if prices[at] == ideal { none } else { some(ideal) }
      }
    })
}
