// A whole run, from the merchant's book to her new prices. The claims here are the page's promises.
import ./caps { Cap, limit_on }
import ./cellar { Cellar, Ladder }
import ./margin { keeps_margin }
import ./money { Price, Rate, whole }
import ./reasons { Reason }
import ./recipe { Recipe }
import ./restraint { Move, Restraint, after_shelving, standing }
import ./room { Footing, RungPair }
import ./settle { Plan, Threshold }
import ./wine { Wine }

// Everything that the merchant has entered. `max_rise` is a share of today's price.
pub data Book { cellar: Cellar, recipe: Recipe, threshold: Threshold, max_rise: Rate? = none }

// One wine's new price. `cost` is a bottle's, with its freight.
pub data Line { wine: Wine, price: Int, cost: Int, floor: Int, reason: Reason }

// A ladder can't keep its order, because `lock` is locked too low. The wine beneath it, `lower`,
// can't go under `lowest`, which comes from the lock or the minimum margin of `foot`.
pub data Conflict { ladder: Int, lock: Wine, lower: Wine, lowest: Int, foot: Wine }

pub data Pricing { lines: List<Line>, conflicts: List<Conflict> }

fn footing_of(wine: Wine, recipe: Recipe) -> Footing {
  price = wine.lock else return Footing { price: recipe.floor(wine), is_locked: false }
  Footing { price, is_locked: true }
}

pub fn Book.shelf_prices(self) -> List<Int?> { @cellar.wines.map(wine => wine.shelf_price()) }

pub fn Book.footings(self) -> List<Footing> { @cellar.wines.map(wine => footing_of(wine, @recipe)) }

pub fn Book.targets(self) -> List<Int> { @cellar.wines.map(wine => @recipe.target(wine)) }

pub fn Book.plan(self) -> Plan {
  Plan(@footings(), @cellar.pairs, @targets(), @recipe.endings, @threshold)
}

// A wine has no cap if it's locked or has no price today.
pub spec fn Book.is_cap_of(self, wine: Wine, cap: Cap?) -> Bool {
  (some(max_rise), some(today), none) = (@max_rise, wine.shelf, wine.lock) else return cap is none
  cap is some(own)
    and own.limit == today + today * max_rise / whole
    and own.restraint == standing(wine.restraint, wine.shelf, max_rise)
    and own.cost == wine.cost.per_bottle()
}

pub fn Book.caps(self, plan: Plan) -> List<Cap?> {
  proved require plan.footings.size == @cellar.wines.size
  claim result.size == @cellar.wines.size
  claim every at, cap in result { @is_cap_of(@cellar.wines[at], cap) }

  spec uncapped_run = plan.settle(@shelf_prices(), List<Cap?>.filled(@cellar.wines.size, none))
  claim if @max_rise is not none { plan.recalls(result, uncapped_run) }

  wines = @cellar.wines
  no_caps = List<Cap?>.filled(wines.size, none)
  max_rise = @max_rise else return no_caps
  uncapped = plan.settle(@shelf_prices(), no_caps)
  List.filled_by(wines.size, at => {
    if wines[at].lock is not none { return none }
    today = try wines[at].shelf
    ideal = plan.ideal(at, plan.span_after(uncapped[..at]))
    some(Cap {
      limit: limit_on(today, max_rise),
      uncapped: uncapped[at],
      spared: if uncapped[at] == ideal { none } else { ideal },
      restraint: standing(wines[at].restraint, today, max_rise),
      cost: wines[at].cost.per_bottle(),
    })
  })
}

// A locked wine has its locked price, and any other keeps its minimum margin.
pub spec fn is_safe(price: Int, wine: Wine, recipe: Recipe) -> Bool {
  if wine.lock is some(locked) { return price == locked }
  keeps_margin(price, recipe.full_cost(wine), wine.min_margin else recipe.min_margin, recipe.tax)
}

spec fn are_rungs(ladder: Ladder, rung: Int, lower: Wine, upper: Wine) -> Bool {
  lower.id == ladder.rungs[rung - 1] and upper.id == ladder.rungs[rung]
}

spec fn Pricing.keeps_or_names_lock(self, ladder: Ladder, rung: Int) -> Bool {
  every lower in @lines {
    every upper in @lines {
      if are_rungs(ladder, rung, lower.wine, upper.wine)
          and upper.price < lower.price + ladder.gap {
        upper.wine.lock is not none
          and (any conflict in @conflicts {
            conflict.ladder == ladder.id and conflict.lock == upper.wine
          })
      }
    }
  }
}

// Whether the conflict is about a step of its ladder that these prices do break, and names the
// locked wine at the top of that step.
spec fn Pricing.bears_out(self, conflict: Conflict, ladders: [Ladder]) -> Bool {
  any ladder in ladders {
    ladder.id == conflict.ladder
      and (any rung in 1..ladder.rungs.size {
        are_rungs(ladder, rung, conflict.lower, conflict.lock)
      })
      and conflict.lock.lock is some(locked)
      and locked < conflict.lowest + ladder.gap
      and (any line in @lines { line.wine == conflict.lock })
      and (any line in @lines {
        line.wine == conflict.lower and line.price >= conflict.lowest
      })
  }
}

// Whether the conflict is about this pair, which even the lowest prices break.
pub spec fn Conflict.is_about(self, pair: RungPair, plan: Plan, wines: [Wine]) -> Bool {
  pair.upper < wines.size
    and wines.size == plan.footings.size
    and not pair.holds(plan.lowest)
    and @ladder == pair.ladder
    and @lock == wines[pair.upper]
    and @lower == wines[pair.lower]
    and @lowest == plan.lowest[pair.lower]
    and (any at in 0..wines.size { @foot == wines[at] and reasons.is_foot(at, pair.lower, plan) })
}

pub fn Book.reprice(self) -> Pricing {
  claim result.lines.size == @cellar.wines.size
  claim every at, line in result.lines { line.wine == @cellar.wines[at] }
  claim every line in result.lines { is_safe(line.price, line.wine, @recipe) }
  claim every line in result.lines {
    line.cost == @recipe.full_cost(line.wine) and line.floor == @recipe.floor(line.wine)
  }

  claim every ladder in @cellar.ladders {
    every rung in 1..ladder.rungs.size { result.keeps_or_names_lock(ladder, rung) }
  }

  claim every conflict in result.conflicts { result.bears_out(conflict, @cellar.ladders) }

  // These are for the proofs in promises.stet.
  claim @plan().leads_to(@shelf_prices(), @caps(@plan()), result.lines.map(line => line.price))
  claim every at, line in result.lines {
    line.reason == reasons.reason_for(
      at,
      @recipe.target(line.wine),
      @caps(@plan())[at],
      result.lines.map(it => it.price),
      @plan(),
      @cellar.wines,
    )
  }

  claim result.conflicts.is_empty() == (every pair in @cellar.pairs { pair.holds(@plan().lowest) })
  claim every conflict in result.conflicts {
    any pair in @cellar.pairs { conflict.is_about(pair, @plan(), @cellar.wines) }
  }

  wines = @cellar.wines
  plan = @plan()
  caps = @caps(plan)
  prices = plan.settle(@shelf_prices(), caps)
  lines = List.filled_by(wines.size, at => Line {
    wine: wines[at],
    price: prices[at],
    cost: @recipe.landed_cost(wines[at]),
    floor: @recipe.floor(wines[at]),
    reason: reasons.reason_for(at, @recipe.target(wines[at]), caps[at], prices, plan, wines),
  })

  Pricing { lines, conflicts: conflicts_in(plan, wines) }
}

fn conflicts_in(plan: Plan, wines: [Wine]) -> List<Conflict> {
  proved require wines.size == plan.footings.size
  claim every pair in plan.pairs {
    pair.holds(plan.lowest)
      or (any conflict in result {
        conflict.ladder == pair.ladder and conflict.lock == wines[pair.upper]
      })
  }

  claim every conflict in result {
    any pair in plan.pairs { conflict.is_about(pair, plan, wines) }
  }

  claim if result.is_empty() {
    every pair in plan.pairs { pair.holds(plan.lowest) }
  } else {
    any pair in plan.pairs { not pair.holds(plan.lowest) }
  }

  var conflicts = List<Conflict>()
  for pair in plan.pairs {
    if not pair.is_blocked(plan.lowest) { continue }
    conflicts.push(Conflict {
      ladder: pair.ladder,
      lock: wines[pair.upper],
      lower: wines[pair.lower],
      lowest: plan.lowest[pair.lower],
      foot: wines[reasons.foot_beneath(pair.lower, plan)],
    })
  }

  conflicts
}

pub fn Line.has_moved(self) -> Bool { @wine.shelf_price() != @price }

// The lines that need a new label.
pub fn Pricing.moved(self) -> List<Line> {
  claim result == @lines.filter(line => line.wine.shelf != line.price)

  @lines.filter(line => line.has_moved())
}

// The book once its new prices are on the shelves.
pub fn Book.shelved(self) -> Book {
  claim identical(result, Book { ..self, cellar: result.cellar })
    and result.cellar.ladders == @cellar.ladders
  claim result.cellar.wines.size == @cellar.wines.size
  claim every at, wine in result.cellar.wines {
    wine.shelf == @reprice().lines[at].price and wine.is_reshelved(@cellar.wines[at])
  }

  // This is for the proofs in promises.stet.
  claim every at, wine in result.cellar.wines {
    wine.restraint == @restraint_on(
      at,
      @reprice().lines[at].reason,
      @reprice().lines.map(line => line.price),
      @plan(),
    )
  }

  plan = @plan()
  lines = @reprice().lines
  prices = lines.map(line => line.price)
  restraints = List.filled_by(prices.size, at => @restraint_on(at, lines[at].reason, prices, plan))
  Book { ..copy self, cellar: @cellar.with_shelf_prices(prices, restraints) }
}

// What the wine has to remember once these prices are shelved. The rule is in restraint.stet.
pub fn Book.restraint_on(self, at: Size, reason: Reason, prices: [Int], plan: Plan) -> Restraint? {
  max_rise = try @max_rise
  (wine, price) = (@cellar.wines[at], Price(prices[at]))
  move = Move { due: plan.ideal(at, plan.span_after(prices[..at])), cost: wine.cost.per_bottle() }
  is_limited = reason is :capped(_) | :still_capped(_) | :past_limit(_, _)
  fresh_cap = Cap { limit: limit_on(price, max_rise), uncapped: price }
  would_move = plan.choose_after(prices[..at], price, fresh_cap) != price
  before = standing(wine.restraint, wine.shelf, max_rise)
  after_shelving(before, price, max_rise, move, is_limited, would_move)
}
