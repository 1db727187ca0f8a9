// What a wine remembers of being shelved under a limit on rises. A shelved price is the next run's
// starting point, so without this a capped one would climb again on the same cost.
import ./money { Price, Rate }

// A move to the price that was `due`, when the grower charged `cost` for a bottle.
pub data Move { due: Int, cost: Int }

// `price` was shelved under `max_rise`, in place of a rise, a cut or both. The rise has the highest
// figures of all the shelvings at this price, and the cut is that of the last. A cut is declined
// for a wine that was held above a capped one.
pub data Restraint { price: Price, max_rise: Rate, rise: Move? = none, cut: Move? = none }
  where if rise is some(it) { it.due >= price } else { cut is some(only) and only.due < price }

// A restraint counts for nothing while another price is on the shelf, or the limit is higher.
pub fn standing(remembered: Restraint?, shelf: Price?, max_rise: Rate) -> Restraint? {
  restraint = try remembered
  if shelf == restraint.price and max_rise <= restraint.max_rise { restraint } else { none }
}

// Whether the wine stays put in place of making this move. Any rise up to the one that was declined
// waits for a dearer cost, but a cut is made as soon as the cost or the price that's due changes.
pub fn Restraint.declines(self, move: Move) -> Bool {
  @cut == move or (@rise is some(rise) and move.cost <= rise.cost and @price < move.due <= rise.due)
}

// What a wine remembers once it's shelved at `price`, with `move` due. `before` is any restraint
// that was standing. `is_limited` says that the limit decided the price, and `would_move` that the
// next run would change it if nothing were remembered.
pub fn after_shelving(
  before: Restraint?,
  price: Price,
  max_rise: Rate,
  move: Move,
  is_limited: Bool,
  would_move: Bool,
) -> Restraint? {
  earlier = before?.rise_at(price)

  // Nothing new is declined. A limited rise counts even if the next run wouldn't make it, since a
  // lower "Skip changes under" could.
  if not would_move and not (is_limited and move.due > price) { return earlier }

  // Only a cut is declined now, so an earlier rise keeps the limit that it was declined under.
  if move.due < price {
    return Restraint {
      price,
      max_rise: earlier?.max_rise else max_rise,
      rise: earlier?.rise,
      cut: move,
    }
  }

  // A cost that has fallen may come back, and that mustn't let the price rise. So the highest
  // figures are kept, while today's limit becomes the one to raise.
  highest = earlier?.rise else move
  Restraint {
    price,
    max_rise,
    rise: Move { due: max(move.due, highest.due), cost: max(move.cost, highest.cost) },
  }
}

// A rise that was declined stays so for as long as the price does, even under a lock. A cut doesn't
// outlast the next shelving, unless that declines it again.
fn Restraint.rise_at(self, price: Price) -> Restraint? {
  if @price == price and (try @rise).due > price { Restraint { ..self, cut: none } } else { none }
}

// The cost that its rise was declined at, or if it has none, its cut.
pub fn Restraint.cost(self) -> Int { @main_move().cost }

fn Restraint.main_move(self) -> Move {
  @rise else @cut else panic("a restraint has a rise or a cut")
}

// What two wines remember once they're merged, with `shelf` as their price. A rise waits for a cost
// above the remembered one, so keeping the cheaper could let the price climb on a cost at which the
// other wine was capped.
pub fn after_merge(kept: Restraint?, double: Restraint?, shelf: Price?) -> Restraint? {
  [kept, double].filter_map(it => it).filter(it => shelf == it.price).max_by(it => it.cost())
}

// This is how cellars and backups have always had it: `due` and `cost` are the rise's, or the cut's
// if there's no rise.
pub data SavedRestraint { price: Price, due: Int, cost: Int, max_rise: Rate, cut: Move? = none }

pub Restraint is StandIn {
  fn stand_in(self) -> SavedRestraint {
    Move { due, cost } = @main_move()
    SavedRestraint {
      price: @price,
      due,
      cost,
      max_rise: @max_rise,
      cut: if @rise is none { none } else { @cut },
    }
  }

  fn from_stand_in(take saved: SavedRestraint) -> Restraint? {
    (price, max_rise, move) =
      (saved.price, saved.max_rise, Move { due: saved.due, cost: saved.cost })
    if move.due < price {
      Restraint { price, max_rise, cut: move }
    } else {
      Restraint { price, max_rise, rise: move, cut: saved.cut }
    }
  }
}

pub proof fn restraint_reads_back(restraint: Restraint) {
  claim Restraint.from_stand_in(restraint.stand_in()) == restraint
}
