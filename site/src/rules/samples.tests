// Books for the tests of the rules.
import ./bands { Band, Bands }
import ./cellar { Cellar, Ladder }
import ./endings { Endings, Style }
import ./freight { Freight }
import ./margin { Margin }
import ./money { Amount }
import ./pricing { Book }
import ./recipe { Recipe, Step }
import ./settle { Threshold }
import ./wine { Cost, Count, Wine }

// The margin is 40% and at least 30%, so with tax the target is twice the cost.
pub fn plain_recipe() -> Recipe {
  Recipe {
    steps: [:margin, :tax, :endings],
    margins: Bands { first: 4000 },
    tax: 2000,
    endings: Endings { styles: Bands { first: :fifty_or_ninety } },
    min_margin: 3000,
  }
}

pub fn bottle(id: Int, cost: Amount) -> Wine {
  Wine { id, grower: "Roux", name: "Wine {id}", cost: Cost { amount: cost, count: 1 } }
}

// Each ladder has a gap of one euro, and a change of under 50 cents is trivial.
pub fn book_of(wines: [Wine], rungs: [List<Int>] = []) -> Book {
  ladders =
    List.filled_by(rungs.size, id => Ladder { id, name: "Ladder {id}", gap: 100, rungs: rungs[id] })
  cellar = Cellar.of(wines, ladders) else panic("the test's ladders go round in a circle")
  Book { cellar, recipe: plain_recipe(), threshold: Threshold { amount: 50, share: 0 } }
}

// These are drawn close together, so that floors, locks and ladders get in each other's way.
pub type Near = Int where 1200 <= it <= 2400
pub type NearCost = Int where 600 <= it <= 1100
pub type Gap = Int where 1 <= it <= 200

pub data DrawnWine { cost: NearCost, count: Count, shelf: Near?, lock: Near?, is_locked: Bool }

pub data DrawnBook {
  wines: [DrawnWine; 6],
  ladders: [([Bool; 6], Gap); 3],
  style: Style,
  dear_style: Style,
  min_margin: Margin,
  threshold: Gap,
  // The steps are sorted by these, so they come in every order.
  ranks: [u8; 4],
}

pub fn DrawnBook.book(self) -> Book {
  wines = List.filled_by(6, id => @wines[id].wine(id))

  // The ladders all climb in one order, which isn't that of the ids.
  ladders = List.filled_by(3, id => Ladder {
    id,
    name: "Ladder {id}",
    gap: @ladders[id].1,
    rungs: [4, 1, 5, 0, 3, 2].filter(rung => @ladders[id].0[rung]),
  })

  steps: List<Step> = [
    :freight(Freight { id: 1, name: "Carriage", charge: :per_case(50) }),
    :margin,
    :tax,
    :endings,
  ]
  recipe = Recipe {
    ..plain_recipe(),
    steps: [0, 1, 2, 3].sorted_by(at => @ranks[at]).map(at => steps[at]),
    endings: Endings {
      styles: Bands { first: @style, later: [Band { from: 1800, value: @dear_style }] },
    },
    min_margin: @min_margin / 2,
  }

  cellar = Cellar.of(wines, ladders) else panic("the ladders all climb in one order")
  Book { cellar, recipe, threshold: Threshold { amount: @threshold, share: 100 } }
}

fn DrawnWine.wine(self, id: Int) -> Wine {
  var wine = Wine { ..bottle(id, 1), cost: Cost { amount: @cost * @count - 7, count: @count } }
  if @shelf is some(price) { wine.shelf = price }
  if @is_locked and @lock is some(price) { wine.lock = price }
  wine
}
