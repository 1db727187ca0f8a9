// No margin is safe if the cost behind it is wrong, and no page can know every list's layout. These
// are the signs of a cost that's been read for the wrong pack or format, or from the wrong column.
import ../rules/wine { Cost, Wine }
import ./pasting { Outcome }
import ./rows { Row }

// Hardly any bottle leaves its grower for less than this.
const least_likely_cost = 200

pub type Doubt = very_cheap | far_from_price

pub fn doubt_about(outcome: Outcome) -> Doubt? {
  match outcome {
    :left_out(_) => none
    :added(wine) => doubt_about_wine(wine)
    :known(before, after, _) => {
      if before.cost == after.cost and before.shelf == after.shelf { return none }
      doubt_about_wine(after)
    }
  }
}

// Whether a bottle costs under three quarters as much by one as by the other. Nothing is rounded.
pub fn are_far_apart(cost: Cost, other: Cost) -> Bool {
  (ours, theirs) = (cost.amount * other.count, other.amount * cost.count)
  min(ours, theirs) * 4 < max(ours, theirs) * 3
}

// What a bottle costs by the pack, and by itself.
pub data TwoCosts { by_pack: Int, by_bottle: Int }

// A case is discounted, but seldom by more than a quarter. It's none unless the line's two costs
// are further apart than that.
pub fn clash_in(row: Row) -> TwoCosts? {
  :entry(entry) = row else return none
  (cost, by_bottle) = (try entry.cost, try entry.unused_cost)
  if not are_far_apart(cost, Cost { amount: by_bottle, count: 1 }) { return none }
  TwoCosts { by_pack: cost.per_bottle(), by_bottle }
}

// A shelf price is usually two or three times the cost. One that barely covers the tax may be the
// grower's own price with tax.
fn doubt_about_wine(wine: Wine) -> Doubt? {
  cost = wine.cost.per_bottle()
  if cost < least_likely_cost { return :very_cheap }
  price = try wine.shelf
  if price * 4 < cost * 5 or price > cost * 6 { :far_from_price } else { none }
}
