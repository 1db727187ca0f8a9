import ./wine { Cost }

fn wines(count: Size) -> List<Wine> {
  List.filled_by(count, id => Wine {
    id,
    grower: "Roux",
    name: "Wine {id}",
    cost: Cost { amount: 600, count: 1 },
  })
}

fn ladders(rungs: [List<Int>]) -> List<Ladder> {
  List.filled_by(rungs.size, id => Ladder { id, name: "Ladder {id}", gap: 100, rungs: rungs[id] })
}

test "wines are put in an order that climbs every ladder" {
  cellar = Cellar.of(wines(5), ladders([[1, 0], [3, 2, 1], [3, 0]])) else panic("there's no circle")
  expect cellar.wines.map(wine => wine.id) == [3, 4, 2, 1, 0]
  expect cellar.pairs.map(pair => (pair.lower, pair.upper)) == [(3, 4), (0, 2), (2, 3), (0, 4)]
}

expect Cellar.of(wines(3), ladders([[0, 1], [1, 2], [2, 0]])) is none
expect Cellar.of(wines(3), ladders([[0, 1, 0]])) is none
expect Cellar.of(wines(3), ladders([[7]])) is none
expect Cellar.of(wines(1) + wines(1), []) is none
expect Cellar.of(wines(1), ladders([[0]]) + ladders([[0]])) is none

test "a wine that's removed leaves its ladder, whose other rungs keep their order" {
  cellar = Cellar.of(wines(3), ladders([[2, 1, 0]])) else panic("there's no circle")
  expect cellar.with_wines(wines(3).filter(wine => wine.id != 1)).ladders[0].rungs == [2, 0]
}

type Id = Int where 0 <= it < 5

// The slow way to find a circle is to see which wines each one can be reached from.
fn has_circle(rungs: [List<Int>]) -> Bool {
  var below = Set<(Int, Int)>()
  for ladder in rungs {
    for at in 1..ladder.size { below.add((ladder[at - 1], ladder[at])) }
  }

  for via in 0..5 {
    for from in 0..5 {
      for to in 0..5 {
        if below.has((from, via)) and below.has((via, to)) { below.add((from, to)) }
      }
    }
  }

  [0, 1, 2, 3, 4].any(id => below.has((id, id)))
}

test "ladders are refused only if they go round in a circle" (
  pairs: List<(Id, Id)>,
  long: List<Id>,
) {
  var rungs: List<List<Int>> = [long[..min(long.size, 3)].map(id => Int(id))]
  for (lower, upper) in pairs[..min(pairs.size, 4)] { rungs.push([lower, upper]) }
  expect (Cellar.of(wines(5), ladders(rungs)) is none) == has_circle(rungs)
}
