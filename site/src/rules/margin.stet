// A margin is the share of the price before tax that the shop keeps, which the French trade calls
// the taux de marque. Every fraction of a cent is counted against the shop.
import ./money { Rate, whole }

pub const max_margin = 9000

pub type Margin = Int where 0 <= it <= max_margin

// What's left of a price once the tax is paid.
pub fn before_tax(price: Int, tax: Rate) -> Int {
  claim result * (whole + tax) <= price * whole < (result + 1) * (whole + tax)

  (price * whole).floor_div(whole + tax)
}

// The rule as a bookkeeper would check it, from the price back to the cost.
pub spec fn keeps_margin(price: Int, cost: Int, margin: Margin, tax: Rate) -> Bool {
  net = (price * whole).floor_div(whole + tax)
  (net - cost) * whole >= margin * net
}

pub fn with_margin(cost: Int, margin: Margin) -> Int {
  claim every net: Int { ((net - cost) * whole >= margin * net) == (net >= result) }

  (cost * whole).ceil_div(whole - margin)
}

pub fn with_tax(net: Int, tax: Rate) -> Int {
  claim every price: Int {
    ((price * whole).floor_div(whole + tax) >= net) == (price >= result)
  }

  (net * (whole + tax)).ceil_div(whole)
}

// The lowest shelf price that keeps the margin.
pub fn floor_price(cost: Int, margin: Margin, tax: Rate) -> Int {
  claim every price: Int { keeps_margin(price, cost, margin, tax) == (price >= result) }

  with_tax(with_margin(cost, margin), tax)
}

// A price that keeps its margin in whole cents also keeps it with no rounding at all, so it's never
// sold at a loss.
pub proof fn rounding_hides_no_shortfall(price: Int, cost: Int, margin: Margin, tax: Rate) {
  require cost >= 1 and keeps_margin(price, cost, margin, tax)
  claim price * (whole - margin) >= cost * (whole + tax)
  claim price >= cost
}

// The margin that a price really earns, rounded down. It's negative for a loss.
pub fn earned(price: Int, cost: Int, tax: Rate) -> Int {
  net = max(before_tax(price, tax), 1)
  ((net - cost) * whole).floor_div(net)
}
