// The limit on how far a price rises. It gives way to the floors and the ladders.
import ./money { Price, Rate, whole }
import ./restraint { Move, Restraint }

// What the limit means for one wine.
pub data Cap {
  limit: Int,
  // The price that it would have if no wine had a limit.
  uncapped: Int,
  // If it would be held there, the price that it would be spared from moving to.
  spared: Int? = none,
  // Any restraint that's standing, and what a bottle costs today, which that depends on.
  restraint: Restraint? = none,
  cost: Int = 0,
}

pub fn Cap.declines(self, due: Int) -> Bool {
  @restraint is some(restraint) and restraint.declines(Move { due, cost: @cost })
}

// Whether today's price stays, so long as it's high enough.
pub fn Cap.holds_still(self, ideal: Int) -> Bool { @spared is not none or @declines(ideal) }

// Today's price plus the rise, rounded down to the cent.
pub fn limit_on(today: Price, max_rise: Rate) -> Int {
  claim every price: Int {
    (price <= result) == ((price - today) * whole <= max_rise * today)
  }

  today + today * max_rise / whole
}

test limit_on {
  1950, 1026   => 2150
  1950, 1025   => 2149
  2000, 750    => 2150
  2000, 0      => 2000
  2000, 10_000 => 4000
}
