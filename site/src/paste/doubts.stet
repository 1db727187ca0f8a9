// No margin is safe if the cost behind it is wrong, and the likeliest mistake is a bottle's cost
// that's read as a case's, or the other way round. These are the signs of one.
import ../rules/wine { Wine }
import ./merge { Outcome }

// Hardly any bottle leaves its grower for less than this.
const least_likely_cost = 200

pub type Doubt = cost_jumped | very_cheap | far_from_price

pub fn doubt_about(outcome: Outcome) -> Doubt? {
  match outcome {
    :left_out(_) => none
    :added(wine) => doubt_about_wine(wine)
    :known(before, after, _) => {
      if before.cost == after.cost and before.shelf == after.shelf { return none }
      (earlier, cost) = (before.cost.per_bottle(), after.cost.per_bottle())
      if cost >= 2 * earlier or earlier >= 2 * cost {
        :cost_jumped
      } else {
        doubt_about_wine(after)
      }
    }
  }
}

// A shelf price is usually two or three times the cost. One that barely covers the tax may be the
// grower's own price with tax.
fn doubt_about_wine(wine: Wine) -> Doubt? {
  cost = wine.cost.per_bottle()
  if cost < least_likely_cost { return :very_cheap }
  price = try wine.shelf
  if price * 4 < cost * 5 or price > cost * 6 { :far_from_price } else { none }
}
