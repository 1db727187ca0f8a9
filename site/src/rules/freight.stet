// What it costs to get a bottle to the shop: carriage, duty, breakage and the like.
import ./money { Rate, whole }
import ./wine { Wine }

pub const max_charge = 100_000

pub type Cents = Int where 0 <= it <= max_charge

// A charge `per_bottle` is for 75 cl, so a magnum pays it twice. One `per_case` is shared among the
// bottles that the grower sells together, and a `share` is a percentage of the grower's price.
pub type Charge = per_bottle(Cents) | per_case(Cents) | share(Rate)

// With no `growers`, it applies to every wine. They're spelled just as the wines spell them.
pub data Freight { id: Int, name: Text, charge: Charge, growers: List<Text> = [] }

// What a pack's charge comes to with no rounding is counted in parts, of which a cent has this
// many.
pub const parts_in_cent = 750 * whole

pub spec fn Freight.is_owed_on(self, wine: Wine) -> Bool {
  @growers.size == 0 or (any grower in @growers { grower == wine.grower })
}

// What the carrier bills for the wine's whole pack, in parts of a cent.
pub spec fn Freight.bill_for(self, wine: Wine) -> Int {
  if not @is_owed_on(wine) { return 0 }
  match @charge {
    :per_bottle(cents) => cents * wine.format.milliliters * wine.cost.count * whole
    :per_case(cents) => cents * parts_in_cent
    :share(rate) => wine.cost.amount * rate * 750
  }
}

// One bottle's share of that bill, rounded up to the cent.
pub spec fn Freight.share_for(self, wine: Wine) -> Int {
  @bill_for(wine).ceil_div(wine.cost.count * parts_in_cent)
}

pub fn Freight.applies_to(self, wine: Wine) -> Bool {
  claim result == @is_owed_on(wine)

  @growers.is_empty() or @growers.has(wine.grower)
}

// One bottle's part of the charge, rounded up to the cent.
pub fn Charge.on(self, wine: Wine) -> Int {
  claim result >= 0
  claim match self {
    :per_bottle(cents) => 0 <= result * 750 - cents * wine.format.milliliters < 750
    :per_case(cents) => 0 <= result * wine.cost.count - cents < wine.cost.count
    :share(rate) =>
      0 <= result * (wine.cost.count * whole) - wine.cost.amount * rate < wine.cost.count * whole
  }

  match self {
    :per_bottle(cents) => (cents * wine.format.milliliters).ceil_div(750)
    :per_case(cents) => cents.ceil_div(wine.cost.count)
    :share(rate) => (wine.cost.amount * rate).ceil_div(wine.cost.count * whole)
  }
}

pub fn Freight.on(self, wine: Wine) -> Int {
  claim result == @share_for(wine)

  if @applies_to(wine) { @charge.on(wine) } else { 0 }
}
