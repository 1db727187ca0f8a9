// The limit on how far a price rises. It gives way to the floors and the ladders.
import ./money { Price, Rate, whole }
import ./wine { Cut, Restraint, Wine }

// What the limit means for one wine. `uncapped` is the price that it would have if no wine had one.
// If it would be held there, `spared` is the price that it would be spared from moving to.
pub data Cap { limit: Int, uncapped: Int, spared: Int? = none, declined: Declined? = none }

// The prices that today's was shelved in place of: every rise up to `highest`, and perhaps a cut.
pub data Declined { today: Int, highest: Int, cut: Int? }

pub fn Cap.declines(self, price: Int) -> Bool {
  declined = @declined else return false
  declined.today < price <= declined.highest or declined.cut == price
}

// Whether today's price stays, so long as it's high enough.
pub fn Cap.holds_still(self, ideal: Int) -> Bool { @spared is not none or @declines(ideal) }

// A restraint lapses with another price on the shelf, or a higher limit.
pub fn standing_restraint(wine: Wine, max_rise: Rate) -> Restraint? {
  restraint = try wine.restraint
  if wine.shelf == restraint.price and max_rise <= restraint.max_rise { restraint } else { none }
}

// A rise waits for a dearer cost, but a cut is made as soon as the cost changes.
pub fn declined_by(wine: Wine, max_rise: Rate) -> Declined? {
  restraint = try standing_restraint(wine, max_rise)
  cost = wine.cost.per_bottle()
  cut: Cut? = if restraint.due < restraint.price {
    Cut { due: restraint.due, cost: restraint.cost }
  } else {
    restraint.cut
  }

  Declined {
    today: restraint.price,
    highest: if cost <= restraint.cost { restraint.due } else { restraint.price },
    cut: if cut?.cost == cost { cut?.due } else { none },
  }
}

// Today's price plus the rise, rounded down to the cent.
pub fn limit_on(today: Price, max_rise: Rate) -> Int {
  claim every price: Int {
    (price <= result) == ((price - today) * whole <= max_rise * today)
  }

  today + today * max_rise / whole
}

test limit_on {
  1950, 1026   => 2150
  1950, 1025   => 2149
  2000, 750    => 2150
  2000, 0      => 2000
  2000, 10_000 => 4000
}
