// The limit on how far a price rises. It gives way to the floors and the ladders.
import ./money { Price, Rate, whole }
import ./wine { Wine }

// What the limit means for one wine. `uncapped` is the price that it would have if no wine had one.
// If it would be held there, `spared` is the price that it would be spared from moving to.
// `declined` is the price that was due when today's was shelved in its place.
pub data Cap { limit: Int, uncapped: Int, spared: Int? = none, declined: Int? = none }

// Whether today's price stays, so long as it's high enough.
pub fn Cap.holds_still(self, ideal: Int) -> Bool { @spared is not none or @declined == ideal }

// A restraint lapses with a new cost, another price on the shelf or a higher limit.
pub fn declined_by(wine: Wine, max_rise: Rate) -> Int? {
  restraint = try wine.restraint
  stands = wine.shelf == restraint.price
    and wine.cost.per_bottle() == restraint.cost
    and max_rise <= restraint.max_rise
  if stands { restraint.due } else { none }
}

// Today's price plus the rise, rounded down to the cent.
pub fn limit_on(today: Price, max_rise: Rate) -> Int {
  claim every price: Int {
    (price <= result) == ((price - today) * whole <= max_rise * today)
  }

  today + today * max_rise / whole
}

test limit_on {
  1950, 1026   => 2150
  1950, 1025   => 2149
  2000, 750    => 2150
  2000, 0      => 2000
  2000, 10_000 => 4000
}
