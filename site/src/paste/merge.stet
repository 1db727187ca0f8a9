// Brings a pasted list into the wines that are already known. It never removes a wine, or touches a
// lock, and a wine keeps its id, so it keeps its place on its ladders.
import ../rules/pricing { Book }
import ../rules/recipe { Recipe, still_charges }
import ../rules/wine { Wine, name_key }
import ./entries { Entry, Problem, Row }
import ./growers { spellings_of, with_makers }
import ./matching { entry_key, places_for, wine_key }
import ./repeats { without_duplicates }

pub data Choices {
  // A newer vintage takes the place of the older, unless the list has both.
  replaces_vintages: Bool = true,
  // A list that's pasted again puts back its shelf prices, though they've been changed since.
  restores_prices: Bool = false,
}

// `is_stale` says that the row is as it was last time, and the shelf has been repriced since.
pub type Outcome =
  | added(Wine)
  | known(before: Wine, after: Wine, is_stale: Bool)
  | left_out(Problem)

// There's an outcome for each row.
pub data Merged { wines: List<Wine>, outcomes: List<Outcome> }

// Whether it's still the same wine, with its id, grower, format, lock and minimum margin.
spec fn is_kept(before: Wine, after: Wine) -> Bool {
  after == Wine {
    ..before,
    name: after.name,
    cost: after.cost,
    shelf: after.shelf,
    pasted_shelf: after.pasted_shelf,
  }
}

// The book once the list is in.
pub fn with_list(book: Book, pasted: [Row], choices: Choices) -> Book {
  claim every before in book.cellar.wines {
    any after in result.cellar.wines { is_kept(before, after) }
  }

  claim result.cellar.ladders == book.cellar.ladders

  // The steps stay too, and no charge comes off a wine.
  claim identical(result.recipe, Recipe { ..book.recipe, steps: result.recipe.steps })
    and result.threshold == book.threshold
  claim result.recipe.steps.size == book.recipe.steps.size
  claim every at, step in book.recipe.steps {
    still_charges(step, result.recipe.steps[at], result.cellar.wines)
  }

  cellar = book.cellar.with_wines(merge(book.cellar.wines, pasted, choices).wines)
  var recipe = copy book.recipe
  recipe.respell_growers(cellar.wines)
  Book { cellar, recipe, threshold: book.threshold }
}

pub fn merge(known: [Wine], pasted: [Row], choices: Choices = Choices {}) -> Merged {
  claim result.wines.size >= known.size
  claim every at, wine in known { is_kept(wine, result.wines[at]) }

  keys = known.map(wine => wine_key(wine))
  rows = without_duplicates(with_makers(pasted, known))
  spellings = spellings_of(known, pasted)
  places = places_for(rows, keys, choices.replaces_vintages)

  var wines = copy known, outcomes = List<Outcome>()
  var next_id = (known.map(wine => wine.id).max() else 0) + 1
  for row in rows {
    match row {
      :left_out(problem) => outcomes.push(:left_out(problem))
      :entry(entry) => if places.get(entry_key(entry)) is some(at) {
        is_stale = is_repeat(entry, known[at]) and known[at].shelf != entry.price
        wines[at] = updated(known[at], entry, keeps_shelf: is_stale and not choices.restores_prices)
        outcomes.push(:known(known[at], wines[at], is_stale))
      } else if entry.cost is some(cost) and not entry.grower.is_empty() {
        wine = Wine {
          id: next_id,
          grower: spellings.get(name_key(entry.grower)) else entry.grower,
          name: entry.name,
          format: entry.format,
          cost,
        }

        wines.push(updated(wine, entry))
        outcomes.push(:added(updated(wine, entry)))
        next_id += 1
      } else {
        outcomes.push(:left_out(if entry.cost is none { :unknown_wine } else { :no_grower }))
      }
    }
  }

  Merged { wines, outcomes }
}

fn is_repeat(entry: Entry, wine: Wine) -> Bool {
  entry.price is not none
    and entry.price == wine.pasted_shelf
    and (entry.cost else wine.cost) == wine.cost
}

fn updated(wine: Wine, entry: Entry, keeps_shelf: Bool = false) -> Wine {
  claim result.id == wine.id and result.lock == wine.lock and result.min_margin == wine.min_margin

  var after = Wine { ..wine, cost: entry.cost else wine.cost }
  if wine_key(wine) != entry_key(entry) { after.name = entry.name }
  if entry.price is some(price) and not keeps_shelf {
    after.shelf = price
    after.pasted_shelf = price
  }

  after
}
