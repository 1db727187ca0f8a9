import ../rules/restraint { Move, Restraint }
import ../rules/samples { DrawnBook, book_of, bottle }
import ../rules/wine { Cost }
import ./fixtures { named, roux, wines_named }

// The one that stays costs 10,00 €.
fn name_and_cost(double: Str, cost: Amount, kept: Str) -> (Text, Int) {
  wine = combined(Wine { ..bottle(1, cost), name: double }, Wine { ..bottle(2, 1000), name: kept })
  (wine.name, wine.cost.amount)
}

test name_and_cost {
  "VV 2024", 900, "Chénas 2023"  => ("Chénas 2024", 900)
  "VV 2022", 1100, "Chénas 2023" => ("Chénas 2023", 1000)
  "VV 2023", 1100, "Chénas 2023" => ("Chénas 2023", 1100)
  "VV 2023", 900, "Chénas 2023"  => ("Chénas 2023", 1000)
  "VV 2024", 900, "Chénas"       => ("Chénas", 1000)
  "VV", 1100, "Chénas 2023"      => ("Chénas 2023", 1100)
}

test "costs are compared by the bottle with nothing rounded, and hers wins a tie" {
  kept = Wine { ..bottle(2, 1), cost: Cost { amount: 5000, count: 6 } }
  (amount, count) = each((10_000, 6), (10_001, 12))
  double = Wine { ..bottle(1, 1), cost: Cost { amount, count: 12 } }
  expect combined(double, kept).cost.count == count
}

test "the one that stays takes only the settings that it lacks" {
  double = Wine { ..bottle(1, 900), shelf: 1500, pasted_shelf: 1400, lock: 1500, min_margin: 2000 }
  expect combined(double, bottle(2, 900)) == Wine { ..double, id: 2, name: "Wine 2" }
  kept = Wine { ..bottle(2, 900), shelf: 1900, min_margin: 0 }
  expect combined(double, kept) == Wine { ..kept, lock: 1500, pasted_shelf: 1400 }
}

test "a restraint goes with the shelf price that it's about" {
  restraint = Restraint { price: 1500, max_rise: 1000, rise: Move { due: 1790, cost: 900 } }
  restrained = Wine { ..bottle(1, 900), shelf: 1500, restraint }
  expect combined(restrained, bottle(2, 900)).restraint == restraint
  expect combined(bottle(2, 900), restrained).restraint == restraint
  expect combined(restrained, Wine { ..bottle(2, 900), shelf: 1600 }).restraint is none
  expect combined(restrained, Wine { ..bottle(2, 900), shelf: 1500 }).restraint == restraint
}

fn links_after(double: Name, kept: Name, links: [NameLink] = []) -> List<NameLink> {
  merge_double(book_of(wines_named([double, kept])).cellar, links, 0, 1).links
}

test "the double's links and its own name lead to the one that stays, where vintages allow" {
  (double, kept) = (named("Roux", "Morgon VV"), roux("Morgon Vieilles Vignes 2023"))
  (dated, undated) = (named("Roux", "Morgon V 2024"), named("Roux", "Morgon V"))
  links: List<NameLink> = [:wine(dated, double), :wine(undated, double), :grower("R", "Roux")]
  expect links_after(double, kept, links) == [NameLink.wine(dated, kept)]
  expect links_after(double, roux("Brut"), links)
    == [dated, undated, double].map(from => NameLink.wine(from, roux("Brut")))
  expect links_after(roux("Morgon 2022"), roux("Morgon 2023")).is_empty()
}

test "a wine can't be merged into itself, one that's gone, or another format" {
  cellar = book_of([bottle(1, 900), Wine { ..bottle(2, 900), format: :magnum }]).cellar
  expect merge_double(cellar, [], 1, each(1, 3)) fails Refusal.not_two_wines
  expect merge_double(cellar, [], 1, 2) fails Refusal.other_format
}

fn climbs_to(from: Int, to: Int, ladders: [Ladder]) -> Bool {
  ladders.any(ladder => {
    at = ladder.rungs.find(from) else return false
    ladder.rungs[at + 1..].any(above => above == to or climbs_to(above, to, ladders))
  })
}

type DrawnId = Int where 0 <= it < 6

test "a merge is refused just when the locks differ, or the ladders lead from one to the other" (
  drawn: DrawnBook,
  double: DrawnId,
  kept: DrawnId,
) {
  cellar = drawn.book().cellar
  locks = Set.of([double, kept].filter_map(id => (try cellar.wine(id)).lock))
  is_refused = double == kept
    or locks.size == 2
    or climbs_to(double, kept, cellar.ladders)
    or climbs_to(kept, double, cellar.ladders)
  size = some(merge_double(cellar, [], double, kept).cellar.wines.size) catch _ { none }
  expect size == if is_refused { none } else { some(5) }
}
