// No margin is safe if the cost behind it is wrong, and the likeliest mistake is a bottle's cost
// that's read as a case's, or the other way round. These are the signs of one.
import ../rules/wine { Wine }
import ./entries { Row }
import ./merge { Outcome }

// Hardly any bottle leaves its grower for less than this.
const least_likely_cost = 200

pub type Doubt = cost_jumped | very_cheap | far_from_price

pub fn doubt_about(outcome: Outcome) -> Doubt? {
  match outcome {
    :left_out(_) => none
    :added(wine) => doubt_about_wine(wine)
    :known(before, after, _) => {
      if before.cost == after.cost and before.shelf == after.shelf { return none }
      (earlier, cost) = (before.cost.per_bottle(), after.cost.per_bottle())
      if cost >= 2 * earlier or earlier >= 2 * cost {
        :cost_jumped
      } else {
        doubt_about_wine(after)
      }
    }
  }
}

// What a bottle costs by the pack, and by itself.
pub data TwoCosts { by_pack: Int, by_bottle: Int }

// A case is discounted, but seldom by more than a quarter. It's none unless the line's two costs
// are further apart than that.
pub fn clash_in(row: Row) -> TwoCosts? {
  :entry(entry) = row else return none
  (cost, by_bottle) = (try entry.cost, try entry.unused_cost)

  // These are compared for the whole pack, so that nothing is rounded.
  bought_singly = by_bottle * cost.count
  if min(cost.amount, bought_singly) * 4 >= max(cost.amount, bought_singly) * 3 { return none }
  TwoCosts { by_pack: cost.per_bottle(), by_bottle }
}

// A shelf price is usually two or three times the cost. One that barely covers the tax may be the
// grower's own price with tax.
fn doubt_about_wine(wine: Wine) -> Doubt? {
  cost = wine.cost.per_bottle()
  if cost < least_likely_cost { return :very_cheap }
  price = try wine.shelf
  if price * 4 < cost * 5 or price > cost * 6 { :far_from_price } else { none }
}
