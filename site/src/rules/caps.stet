// The limit on how far a price rises. It gives way to the floors and the ladders.
import ./money { Price, Rate, whole }

// What the limit means for one wine. `uncapped` is the price that it would have if no wine had one.
pub data Cap { limit: Int, uncapped: Int }

// Today's price plus the rise, rounded down to the cent.
pub fn limit_on(today: Price, max_rise: Rate) -> Int {
  claim every price: Int {
    (price <= result) == ((price - today) * whole <= max_rise * today)
  }

  today + today * max_rise / whole
}

test limit_on {
  1950, 1026   => 2150
  1950, 1025   => 2149
  2000, 750    => 2150
  2000, 0      => 2000
  2000, 10_000 => 4000
}
