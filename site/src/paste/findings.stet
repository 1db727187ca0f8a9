// What she should know about a pasted row before she uses it. The preview puts this into words.
import ../rules/money { Price }
import ../rules/wine { Cost, Wine }
import ./pasting { Outcome }
import ./rows { Row }

// Hardly any bottle leaves its grower for less than this.
const least_likely_cost = 200

// No margin is safe if the cost behind it is wrong, and no page can know every list's layout. These
// are the signs of a cost that's been read for the wrong pack or format, or from the wrong column.
// Each figure is one bottle's.
pub type Doubt =
  | two_costs(by_pack: Int, by_bottle: Int)
  | far_from_old_cost(cost: Int, replaced: Int)
  | very_cheap
  | far_from_price

// Each has what the wine had before.
pub type Change = name(Text) | cost(Int) | shelf(Price?)

// `keeps_shelf` says that the row's shelf price is passed over, for one that's been set since.
pub data Findings {
  doubts: List<Doubt> = [],
  changes: List<Change> = [],
  keeps_shelf: Bool = false,
}

pub fn findings_of(row: Row, outcome: Outcome) -> Findings {
  if outcome is :left_out(_) { return Findings {} }
  var found = Findings {}
  if clash_in(row) is some(doubt) { found.doubts.push(doubt) }
  if outcome is :known(before, after, is_stale) {
    if before.name != after.name { found.changes.push(:name(before.name)) }
    if are_far_apart(before.cost, after.cost) {
      found.doubts.push(:far_from_old_cost(after.cost.per_bottle(), before.cost.per_bottle()))
    } else if before.cost != after.cost {
      found.changes.push(:cost(before.cost.per_bottle()))
    }

    if before.shelf != after.shelf { found.changes.push(:shelf(before.shelf)) }
    found.keeps_shelf = is_stale and before.shelf == after.shelf

    // She has already accepted this cost beside this price.
    if before.cost == after.cost and before.shelf == after.shelf { return found }
  }

  if outcome is :added(wine) | :known(_, wine, _) and doubt_about(wine) is some(doubt) {
    found.doubts.push(doubt)
  }

  found
}

// The rows that need a look come first.
pub table Kind | label: Str {
  left_out     | "Left out"
  doubtful     | "To check"
  added        | "New"
  changed      | "Changed"
  same         | "Unchanged"
}

// Whether a bottle costs under three quarters as much by the one as by the other, with no rounding.
spec fn is_far_under(cheaper: Cost, dearer: Cost) -> Bool {
  4 * cheaper.amount * dearer.count < 3 * dearer.amount * cheaper.count
}

pub fn kind_of(row: Row, outcome: Outcome, has_suggestion: Bool) -> Kind {
  // No line takes a wine's cost far up or down without being marked.
  claim if outcome is :known(before, after, _)
      and (is_far_under(before.cost, after.cost) or is_far_under(after.cost, before.cost)) {
    result == :doubtful
  }

  found = findings_of(row, outcome)
  if has_suggestion or not found.doubts.is_empty() { return :doubtful }
  match outcome {
    :left_out(_) => :left_out
    :added(_) => :added
    :known(_, _, _) => if found.changes.is_empty() { :same } else { :changed }
  }
}

// Whether a bottle costs under three quarters as much by one as by the other. Nothing is rounded.
fn are_far_apart(cost: Cost, other: Cost) -> Bool {
  (ours, theirs) = (cost.amount * other.count, other.amount * cost.count)
  min(ours, theirs) * 4 < max(ours, theirs) * 3
}

// A case is discounted, but seldom by more than a quarter. It's none unless the line's two costs
// are further apart than that.
fn clash_in(row: Row) -> Doubt? {
  :entry(entry) = row else return none
  (cost, by_bottle) = (try entry.cost, try entry.unused_cost)
  if not are_far_apart(cost, Cost { amount: by_bottle, count: 1 }) { return none }
  :two_costs(cost.per_bottle(), by_bottle)
}

// A shelf price is usually two or three times the cost. One that barely covers the tax may be the
// grower's own price with tax.
fn doubt_about(wine: Wine) -> Doubt? {
  cost = wine.cost.per_bottle()
  if cost < least_likely_cost { return :very_cheap }
  price = try wine.shelf
  if price * 4 < cost * 5 or price > cost * 6 { :far_from_price } else { none }
}
