// The wines, and the ladders between them. Ladders may share wines, but no Cellar has ladders that
// contradict each other, so only a lock can ever stand in a ladder's way.
import ./money { Amount, Price }
import ./restraint { Restraint }
import ./room { RungPair }
import ./wine { Wine }

// `rungs` are wines' ids, cheapest first. Each has to cost at least `gap` more than the one before.
pub data Ladder { key id: Int, name: Text, gap: Amount, rungs: List<Int> = [] }

spec fn joins(pair: RungPair, wines: [Wine], ladder: Ladder, rung: Int) -> Bool {
  pair.upper < wines.size
    and wines[pair.lower].id == ladder.rungs[rung - 1]
    and wines[pair.upper].id == ladder.rungs[rung]
    and pair.gap == ladder.gap
    and pair.ladder == ladder.id
}

// Each rung of each ladder is paired with the one beneath it, and there are no other pairs.
pub spec fn are_pairs(pairs: [RungPair], wines: [Wine], ladders: [Ladder]) -> Bool {
  (every ladder in ladders {
    every rung in 1..ladder.rungs.size {
      any pair in pairs { joins(pair, wines, ladder, rung) }
    }
  })
    and (every pair in pairs {
      any ladder in ladders {
        any rung in 1..ladder.rungs.size { joins(pair, wines, ladder, rung) }
      }
    })
}

pub spec fn have_own_ids(wines: [Wine]) -> Bool {
  every i, a in wines {
    every j, b in wines { i == j or a.id != b.id }
  }
}

spec fn has_id(wines: [Wine], id: Int) -> Bool {
  any wine in wines { wine.id == id }
}

spec fn rungs_are_wines(ladders: [Ladder], wines: [Wine]) -> Bool {
  every ladder in ladders {
    every id in ladder.rungs { has_id(wines, id) }
  }
}

// Every wine comes after those that it has to stay above.
pub type Cellar {
  pub readonly wines: List<Wine> = [],
  pub readonly ladders: List<Ladder> = [],
  pub readonly pairs: List<RungPair> = [],
}
  claim have_own_ids(@wines) and rungs_are_wines(@ladders, @wines)
  claim are_pairs(@pairs, @wines, @ladders)

pub fn Cellar.empty() -> Cellar { Cellar {} }

// Returns none if the ladders go round in a circle or name a missing wine, or two wines or two
// ladders share an id.
pub fn Cellar.of(wines: [Wine], ladders: [Ladder]) -> Cellar? {
  claim if result is some(cellar) {
    is_permutation(cellar.wines, wines) and cellar.ladders == ladders
  }

  if Set.of(ladders.map(ladder => ladder.id)).size < ladders.size { return none }
  heights = heights_of(ladders)
  sorted = wines.sorted_by(wine => (heights.get(wine.id) else 0, wine.id))
  pairs = try pairs_of(sorted, ladders)
  Cellar { wines: sorted, ladders, pairs }
}

// How many rungs are beneath each wine, by the longest way down. In a circle that never settles, so
// this gives up, and `pairs_of` refuses the order that comes of it.
fn heights_of(ladders: [Ladder]) -> Map<Int, Int> {
  var heights = Map<Int, Int>()
  for _ in 0..ladders.sum(ladder => ladder.rungs.size) {
    var has_changed = false
    for ladder in ladders {
      for rung in 1..ladder.rungs.size {
        needed = (heights.get(ladder.rungs[rung - 1]) else 0) + 1
        if (heights.get(ladder.rungs[rung]) else 0) >= needed { continue }
        heights[ladder.rungs[rung]] = needed
        has_changed = true
      }
    }

    if not has_changed { break }
  }

  heights
}

fn positions_of(wines: [Wine]) -> Map<Int, Size>? {
  claim if result is some(positions) {
    have_own_ids(wines) and (every id, at in positions { at < wines.size and wines[at].id == id })
  }

  var positions = Map<Int, Size>()
  for at, wine in wines {
    if positions.has(wine.id) { return none }
    positions[wine.id] = at
  }

  positions
}

fn pairs_of(wines: [Wine], ladders: [Ladder]) -> List<RungPair>? {
  claim if result is some(pairs) { have_own_ids(wines) and are_pairs(pairs, wines, ladders) }
  claim if result is not none { rungs_are_wines(ladders, wines) }

  positions = try positions_of(wines)
  var pairs = List<RungPair>()
  for ladder in ladders {
    if ladder.rungs.any(id => not positions.has(id)) { return none }
    for rung in 1..ladder.rungs.size {
      lower = try positions.get(ladder.rungs[rung - 1])
      upper = try positions.get(ladder.rungs[rung])
      if lower >= upper { return none }
      pairs.push(RungPair { lower, upper, gap: ladder.gap, ladder: ladder.id })
    }
  }

  pairs
}

pub fn Cellar.wine(self, id: Int) -> read Wine? { @wines.first_where(wine => wine.id == id) }

// Replaces the wines. Any that have gone are taken off their ladders.
pub fn Cellar.with_wines(self, wines: [Wine]) -> Cellar {
  claim is_permutation(result.wines, wines)
  claim if every wine in @wines { has_id(wines, wine.id) } { result.ladders == @ladders }
  claim result.ladders.size == @ladders.size
  claim every at, ladder in @ladders {
    result.ladders[at]
      == Ladder { ..ladder, rungs: ladder.rungs.filter(id => wines.map(wine => wine.id).has(id)) }
  }

  claim if wines == @wines { identical(result, self) }

  if wines == @wines { return copy self }
  ids = Set.of(wines.map(wine => wine.id))
  ladders =
    @ladders.map(ladder => Ladder { ..ladder, rungs: ladder.rungs.filter(id => ids.has(id)) })
  Cellar.of(wines, ladders) else panic("two wines share an id")
}

// Puts a price on the shelf for each wine, with its restraint, and changes nothing else.
pub fn Cellar.with_shelf_prices(self, prices: [Int], restraints: [Restraint?]) -> Cellar {
  require prices.size == @wines.size and restraints.size == @wines.size
  claim result.pairs == @pairs and result.ladders == @ladders and result.wines.size == @wines.size
  claim every at, wine in result.wines {
    wine.shelf == prices[at] and wine.restraint == restraints[at] and wine.is_reshelved(@wines[at])
  }

  wines = List.filled_by(@wines.size, at => Wine {
    ..@wines[at],
    shelf: Price(prices[at]),
    restraint: restraints[at],
  })

  Cellar { ..copy self, wines }
}

// A cellar is saved without its pairs, and is checked again as it's loaded.
pub data Contents { wines: List<Wine>, ladders: List<Ladder> }

pub Cellar is StandIn {
  fn stand_in(self) -> Contents { Contents { wines: @wines, ladders: @ladders } }
  fn from_stand_in(take contents: Contents) -> Cellar? {
    Cellar.of(contents.wines, contents.ladders)
  }
}
