// The steps that turn a grower's cost into a price, in the order that the merchant put them.
import json { Json }
import ./bands { Bands }
import ./endings { Endings }
import ./freight { Freight }
import ./margin { Margin, keeps_margin }
import ./money { Rate, whole }
import ./wine { Wine, name_key }

pub const max_steps = 20

// There may be many kinds of freight. The other steps come once each, so their settings are in the
// Recipe itself.
pub type Step = freight(Freight) | margin | tax | endings

pub data Recipe {
  steps: List<Step>,
  // The margin to aim for, by what a bottle costs once it's delivered.
  margins: Bands<Margin>,
  tax: Rate,
  endings: Endings,
  min_margin: Margin,
}
  where steps.size <= max_steps
    and steps.has(:margin)
    and steps.has(:tax)
    and steps.has(:endings)
    and steps.all(step => steps.count(other => other.id() == step.id()) == 1)

pub Recipe is Json

pub spec fn Step.share_for(self, wine: Wine) -> Int {
  if self is :freight(freight) { freight.share_for(wine) } else { 0 }
}

// A bottle's share of its pack, and of every charge that's owed on it.
pub spec fn Recipe.full_cost(self, wine: Wine) -> Int {
  wine.cost.amount.ceil_div(wine.cost.count) + @steps.sum(step => step.share_for(wine))
}

pub fn Step.freight_on(self, wine: Wine) -> Int {
  claim result == @share_for(wine)

  if self is :freight(freight) { freight.on(wine) } else { 0 }
}

// What a bottle costs once it's in the shop. All freight counts, wherever its step stands, so no
// order of the steps can hide a cost from the minimum margin.
pub fn Recipe.landed_cost(self, wine: Wine) -> Int {
  claim result == @full_cost(wine)
  claim every step in @steps { result >= wine.cost.per_bottle() + step.freight_on(wine) }
  claim result * wine.cost.count >= wine.cost.amount

  wine.cost.per_bottle() + @steps.sum(step => step.freight_on(wine))
}

pub fn Recipe.min_margin_for(self, wine: Wine) -> Margin { wine.min_margin else @min_margin }

// The lowest price that keeps the wine's minimum margin.
pub fn Recipe.floor(self, wine: Wine) -> Int {
  claim every price: Int {
    keeps_margin(price, @full_cost(wine), wine.min_margin else @min_margin, @tax)
      == (price >= result)
  }

  margin.floor_price(@landed_cost(wine), @min_margin_for(wine), @tax)
}

// Whether the step takes a bottle's price from `before` to `after`. The margin and the tax each
// give the least price that leaves `before` once they're taken off.
spec fn Recipe.takes(self, step: Step, wine: Wine, before: Int, after: Int) -> Bool {
  match step {
    :freight(freight) => after == before + freight.share_for(wine)
    :margin => {
      kept = whole - @margins.at(@landed_cost(wine))
      (after - 1) * kept < before * whole <= after * kept
    }
    :tax => (after - 1) * whole < before * (whole + @tax) <= after * whole
    :endings => @endings.rounds_to(before, after)
  }
}

// Whether each step starts from the price that the one before it left.
spec fn Recipe.leads_through(self, wine: Wine, prices: [Int]) -> Bool {
  prices.size <= @steps.size
    and (every at, price in prices {
      @takes(@steps[at], wine, if at == 0 { wine.cost.per_bottle() } else { prices[at - 1] }, price)
    })
}

// What a bottle's price has come to after each of the steps.
pub fn Recipe.trace(self, wine: Wine) -> List<Int> {
  claim result.size == @steps.size and @leads_through(wine, result)

  var price = wine.cost.per_bottle(), prices = List<Int>()
  for step in @steps {
    invariant price == (prices.last() else wine.cost.per_bottle())

    spec before = price
    price = match step {
      :freight(freight) => price + freight.on(wine)
      :margin => margin.with_margin(price, @margins.at(@landed_cost(wine)))
      :tax => margin.with_tax(price, @tax)
      :endings => @endings.round(price)
    }

    prove @takes(step, wine, before, price)
    prices.push(price)
  }

  prices
}

// The price that the steps ask for, before the minimum margin and the ladders have had their say.
pub fn Recipe.target(self, wine: Wine) -> Int {
  claim @trace(wine).last() == result
  claim if @steps.last() == Step.endings { @endings.is_preferred(result) }

  @trace(wine).last() else panic("a recipe has at least three steps")
}

// This tells the steps apart, wherever they're moved to.
pub fn Step.id(self) -> Text {
  match self {
    :freight(freight) => "freight-{freight.id}"
    :margin => "margin"
    :tax => "tax"
    :endings => "endings"
  }
}

pub fn Recipe.position_of(self, step: Step) -> Size {
  @steps.find_where(other => other.id() == step.id()) else panic("the recipe has no such step")
}

// New freight costs nothing yet, and goes just before the margin.
// allow(slow-guard): a recipe has at most twenty steps.
pub fn Recipe.add_freight(edit self) {
  if @steps.size >= max_steps { return }
  ids = @steps.map(step => if step is :freight(freight) { freight.id } else { 0 })
  freight = Freight { id: (ids.max() else 0) + 1, name: "Freight", charge: :per_bottle(0) }
  var steps = copy @steps
  steps.insert(@position_of(:margin), :freight(freight))
  @steps = steps
}

// allow(slow-guard): a recipe has at most twenty steps.
pub fn Recipe.change_freight(edit self, id: Int, change: pure fn(edit Freight)) {
  var steps = copy @steps
  for edit step in steps {
    if edit step is :freight(freight) and freight.id == id { change(edit freight) }
  }

  @steps = steps
}

// Whether the second step is the first, with at most its growers spelled otherwise, and is still
// owed on each of these wines that owed it.
pub spec fn still_charges(before: Step, after: Step, wines: [Wine]) -> Bool {
  (:freight(earlier), :freight(later)) = (before, after) else return before == after
  identical(Freight { ..later, growers: earlier.growers }, earlier)
    and (every wine in wines {
      if earlier.is_owed_on(wine) { later.is_owed_on(wine) }
    })
}

// Whether the grower is spelled as some wine spells him, or has no wines.
spec fn is_spelled_as(grower: Str, wines: [Wine]) -> Bool {
  (any wine in wines { wine.grower == grower })
    or (every wine in wines {
      if name_key(wine.grower) returns ours and name_key(grower) returns theirs { ours != theirs }
    })
}

pub spec fn Step.is_spelled_as(self, wines: [Wine]) -> Bool {
  :freight(freight) = self else return true
  every grower in freight.growers { is_spelled_as(grower, wines) }
}

pub proof fn spelling_goes_by_growers(step: Step, wines: [Wine], others: [Wine]) {
  require step.is_spelled_as(wines) and others.size == wines.size
  require every at, wine in wines { others[at].grower == wine.grower }
  claim step.is_spelled_as(others)
}

// A grower whose wines were all removed may come back spelled another way, and still owes his
// freight. A spelling that some wine still has is left alone.
// allow(slow-guard): a recipe has at most twenty steps.
pub fn Recipe.respell_growers(edit self, wines: [Wine]) {
  claim identical(self, Recipe { ..old self, steps: @steps }) and @steps.size == old @steps.size
  claim every at, step in old @steps { still_charges(step, @steps[at], wines) }
  claim every wine in wines { @full_cost(wine) >= (old self).full_cost(wine) }
  claim every step in @steps { step.is_spelled_as(wines) }
  claim if every step in old @steps { step.is_spelled_as(wines) } { identical(self, old self) }

  @steps = @steps.map(step => step.respelled(wines))
}

fn Step.respelled(self, wines: [Wine]) -> Step {
  claim still_charges(self, result, wines) and result.is_spelled_as(wines)
  claim if @is_spelled_as(wines) { identical(result, self) }

  :freight(freight) = self else return self
  :freight(Freight {
    ..freight,
    growers: freight.growers.map(grower => spelling_of(grower, wines)),
  })
}

fn spelling_of(grower: Str, wines: [Wine]) -> Text {
  claim is_spelled_as(result, wines)
  claim (result == grower) == is_spelled_as(grower, wines)
  claim name_key(result) == name_key(grower)

  if wines.any(wine => wine.grower == grower) { return grower }
  key = name_key(grower)
  in_use = Set.of(wines.map(wine => wine.grower)).keys()
  in_use.last_where(other => name_key(other) == key) else grower
}

// allow(slow-guard): a recipe has at most twenty steps.
pub fn Recipe.remove_freight(edit self, id: Int) {
  @steps = @steps.filter(step => not (step is :freight(freight) and freight.id == id))
}
