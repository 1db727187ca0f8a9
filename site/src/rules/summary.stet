// The figures that sum up a run.
import ./margin
import ./money { Rate, whole }
import ./pricing { Line, Pricing }

// Every wine is in just one of the first four counts. Those that are `held` are also unchanged.
pub data Summary { rises: Int, cuts: Int, new: Int, unchanged: Int, held: Int }

pub fn Summary.moved(self) -> Int { @rises + @cuts + @new }

pub fn summarize(pricing: Pricing) -> Summary {
  lines = pricing.lines
  Summary {
    rises: lines.count(line => (change_of(line) else 0) > 0),
    cuts: lines.count(line => (change_of(line) else 0) < 0),
    new: lines.count(line => change_of(line) is none),
    unchanged: lines.count(line => change_of(line) == 0),
    held: lines.count(line => line.reason is :held(_) | :still_held),
  }
}

// It's none for a wine that has no price yet.
pub fn change_of(line: Line) -> Int? { line.price - try line.wine.shelf }

// The margin on selling one of each, given their prices and costs.
pub fn basket_margin(sales: [(Int, Int)], tax: Rate) -> Int? {
  takings = sales.sum(((price, _)) => margin.before_tax(price, tax))
  if takings == 0 { return none }
  ((takings - sales.sum(((_, cost)) => cost)) * whole).floor_div(takings)
}

// 30,00 € comes in before tax, and 21,00 € of it goes to the growers.
expect basket_margin([(1200, 500), (2400, 1600)], 2000) == 3000
expect basket_margin([], 2000) is none
