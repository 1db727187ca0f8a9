// Brings a pasted list into the wines that are already known. It never removes a wine, or touches a
// lock, and a wine keeps its id, so it keeps its place on its ladders.
import ../rules/money { Amount, max_amount }
import ../rules/pricing { Book }
import ../rules/recipe { Recipe, still_charges }
import ../rules/wine { Cost, Wine, name_key }
import ./growers { check_grower, is_namesake, names_a_grower, spellings_of, with_growers }
import ./keys { Key, have_own_keys, is_between, is_known, is_later_vintage, wine_key }
import ./outdated { are_current, is_outdated, outdates, without_outdated }
import ./repeats { covers, has_no_repeats, without_duplicates }
import ./rows { Entry, Problem, Row, entry_key, is_offer, lists, offers }
import ./vintages { are_earned, are_places, is_new, places_for }

part pasting_terms, pasting_proofs

pub data Choices {
  // A newer vintage takes the place of the older, unless the list has both. An older one isn't
  // added by a list that has none as late as the known wine.
  replaces_vintages: Bool = true,
  // A list that's pasted again puts back its shelf prices, though they've been changed since.
  restores_prices: Bool = false,
  // Without this, a row that would be a new wine is left out.
  adds_wines: Bool = true,
}

// `is_stale` says that the row has the shelf price that was last pasted, and the shelf has been
// repriced since.
pub type Outcome =
  | added(Wine)
  | known(before: Wine, after: Wine, is_stale: Bool)
  | left_out(Problem)

// There's an outcome for each row.
pub data Paste { wines: List<Wine>, outcomes: List<Outcome> }

// A paste has five steps. It finds the growers of a list that names none, leaves out repeats and
// then outdated vintages, finds each row's wine, and changes or adds the wines.
pub fn paste_rows(known: [Wine], pasted: [Row], choices: Choices = Choices {}) -> Paste {
  claim result.respects(known, choices)
  claim every wine in result.wines { not is_barred(wine_key(wine), pasted, known, choices) }
  claim are_known_or_offered(result.wines, known, pasted, choices)
  claim change_only_for_their_rows(result.wines, known, pasted)
  claim every at, wine in result.wines {
    (at < known.size and wine.cost == known[at].cost) or is_quoted_by_name(wine, pasted)
  }

  claim if all_name_growers(pasted) { have_each_cost(result.wines, known, pasted, choices) }

  // These are for the proofs in promises.stet.
  spec rows = without_duplicates(with_growers(pasted, known))
  claim if choices.adds_wines or have_own_keys(known) {
    are_up_to_date(result.wines, rows, choices)
  }

  claim if have_own_keys(known) and are_up_to_date(known, rows, choices) { result.wines == known }
  claim names_a_grower(pasted) or have_same_names(result.wines, known)

  named = with_growers(pasted, known)
  distinct = without_duplicates(named)
  used = without_outdated(distinct, known, choices.replaces_vintages)
  places = places_for(used, known, choices.replaces_vintages)
  paste = place_rows(known, used, places, spellings_of(known, pasted), choices)

  proof changes_come_from_the_list(paste.wines, known, pasted, named, distinct, used, choices)
  proof outdated.same_keys_outdate_the_same(named, distinct, known)
  proof outdated_rows_stay_out(paste.wines, known, distinct, used, choices)
  proof unwanted_rows_stay_out(paste.wines, known, distinct, used, places, choices)
  proof offered_costs_come_in(paste.wines, known, distinct, used, places, choices)
  proof repeated_costs_are_covered(paste.wines, known, pasted, named, distinct, choices)
  proof settled_rows_are_up_to_date(paste.wines, known, distinct, used, places, choices)
  paste
}

// The book once the list is in.
pub fn with_list(book: Book, pasted: [Row], choices: Choices) -> Book {
  claim every before in book.cellar.wines {
    any after in result.cellar.wines {
      is_kept(before, after)
        and is_still_named(before, after, book.cellar.wines, choices)
        and has_not_gone_back(before, after, choices)
    }
  }

  claim every wine in result.cellar.wines {
    not is_barred(wine_key(wine), pasted, book.cellar.wines, choices)
  }

  // A cost only reaches a wine whose grower is named beside it.
  claim every after in result.cellar.wines {
    is_quoted_by_name(after, pasted)
      or (any before in book.cellar.wines { before.id == after.id and before.cost == after.cost })
  }

  claim are_known_or_offered(result.cellar.wines, book.cellar.wines, pasted, choices)
  claim result.cellar.ladders == book.cellar.ladders
  claim if have_own_keys(book.cellar.wines) { have_own_keys(result.cellar.wines) }

  // The steps stay too, and no charge comes off a wine.
  claim identical(result.recipe, Recipe { ..book.recipe, steps: result.recipe.steps })
    and result.threshold == book.threshold
    and result.max_rise == book.max_rise
  claim result.recipe.steps.size == book.recipe.steps.size
  claim every at, step in book.recipe.steps {
    still_charges(step, result.recipe.steps[at], result.cellar.wines)
  }

  // These are for the proofs in promises.stet.
  spec wines = paste_rows(book.cellar.wines, pasted, choices).wines
  claim paste_rows(book.cellar.wines, pasted, choices) returns _
  claim is_permutation(result.cellar.wines, wines)
  claim every step in result.recipe.steps { step.is_spelled_as(result.cellar.wines) }
  claim if wines == book.cellar.wines
      and (every step in book.recipe.steps { step.is_spelled_as(book.cellar.wines) }) {
    identical(result, book)
  }

  cellar = book.cellar.with_wines(paste_rows(book.cellar.wines, pasted, choices).wines)
  var recipe = copy book.recipe
  recipe.respell_growers(cellar.wines)
  Book { ..copy book, cellar, recipe }
}

// Gives each row to the known wine at its place, or else to a new one.
fn place_rows(
  known: [Wine],
  rows: [Row],
  places: Map<Key, Size>,
  spellings: Map<Text, Text>,
  choices: Choices,
) -> Paste {
  proved require every wine in known { wine_key(wine) returns _ }
  proved require are_places(places, rows, known, choices.replaces_vintages)
  proved require has_no_repeats(rows)
  proved require every key, spelling in spellings { name_key(spelling) == key }
  claim result.respects(known, choices)
  claim have_taken(result.wines, rows, places, choices)
  claim every at in 0..known.size { wine_key(result.wines[at]) returns _ }
  claim every row in rows {
    if row is :entry(entry) { entry_key(entry) returns _ }
  }

  claim are_in_place(result.wines, known, places)
  claim are_known_or_offered(result.wines, known, rows, choices)
  claim come_of(result.wines, known, rows, rows.size)
  claim if have_own_keys(known) and have_taken(known, rows, places, choices) {
    result.wines == known
  }

  claim if offer_nothing(rows) { have_same_names(result.wines, known) }

  var wines = copy known, outcomes = List<Outcome>()
  var next_id = (known.map(wine => wine.id).max() else 0) + 1
  for done, row in rows {
    invariant every at, wine in known { is_kept(wine, wines[at]) }
    invariant every at, wine in known { is_still_named(wine, wines[at], known, choices) }
    invariant every at, wine in known { has_not_gone_back(wine, wines[at], choices) }
    invariant are_shown(wines, known, outcomes)
    invariant every line in 0..done { is_placed(rows[line], wines, known.size, places, choices) }
    invariant are_in_place(wines, known, places)
    invariant are_known_or_offered(wines, known, rows, choices)
    invariant every at in 0..known.size { wine_key(wines[at]) returns _ }
    invariant every line in 0..done {
      if rows[line] is :entry(it) { entry_key(it) returns _ }
    }

    invariant come_of(wines, known, rows, done)
    invariant if have_own_keys(known) { have_own_keys(wines) }
    invariant if have_own_keys(known) and have_taken(known, rows, places, choices) {
      wines == known
    }

    invariant if offer_nothing(rows) { have_same_names(wines, known) }

    match row {
      :left_out(problem) => outcomes.push(:left_out(problem))
      :entry(entry) => if places.get(entry_key(entry)) is some(at) {
        // No earlier row has gone to this wine, and no other wine has this row's key.
        proof row_has_its_own_place(known, rows, places, done, entry, at, choices)
        prove if have_own_keys(known) {
          every other, wine in wines { other == at or wine_key(wine) != entry_key(entry) }
        }

        wines[at] = updated(known[at], entry, choices)
        prove wine_key(wines[at]) returns _
        prove wine_key(wines[at]) == entry_key(entry)
        prove has_taken(wines[at], entry, choices)
        prove is_still_named(known[at], wines[at], known, choices)
        outcomes.push(:known(known[at], wines[at], is_stale(entry, known[at])))
      } else {
        wine = new_wine(entry, next_id, spellings, choices) catch problem {
          outcomes.push(:left_out(problem))
          continue
        }

        prove every other in wines { wine_key(other) != entry_key(entry) }
        prove wine_key(wine) == entry_key(entry)
        wines.push(wine)
        outcomes.push(:added(wine))
        next_id += 1
      }
    }
  }

  // A row that was left out still has no wine, since no other row has its key.
  prove every row in rows {
    if row is :entry(entry) and not places.has(entry_key(entry)) and not is_offer(entry) {
      every wine in wines { wine_key(wine) != entry_key(entry) }
    }
  }

  Paste { wines, outcomes: with_unstocked_repeats(outcomes) }
}

// The wine that an entry adds. It fails with the reason if the entry can't add one.
fn new_wine(entry: Entry, id: Int, spellings: Map<Text, Text>, choices: Choices) -> Wine {
  cost = entry.cost else fail Problem.unknown_wine
  check_grower(entry.grower, has_cost: true)
  if not choices.adds_wines { fail Problem.not_stocked }
  grower = spellings.get(name_key(entry.grower)) else entry.grower
  updated(Wine { id, grower, name: entry.name, format: entry.format, cost }, entry, choices)
}

// The wine once it has taken the entry's cost, shelf price and vintage.
fn updated(wine: Wine, entry: Entry, choices: Choices) -> Wine {
  claim is_kept(wine, result) and has_not_gone_back(wine, result, choices)
  claim if name_key(wine.grower) == name_key(entry.grower) and wine.format == entry.format {
    has_taken(result, entry, choices)
  }

  claim if wine_key(wine) returns _ and entry_key(entry) returns _ { wine_key(result) returns _ }
  claim result.cost == cost_after(wine.cost, entry)
  claim if wine_key(wine) == entry_key(entry) { result.name == wine.name }
  claim if has_taken(wine, entry, choices) { result == wine }

  var after = Wine { ..wine, cost: cost_after(wine.cost, entry) }
  if wine_key(wine) != entry_key(entry) { after.name = entry.name }
  if entry.price is some(price) {
    if choices.restores_prices or not is_stale(entry, wine) { after.shelf = price }
    after.pasted_shelf = price
  }

  after
}

// No pack can cost more than `max_amount`, so a bottle that's too dear for its pack stands alone.
fn cost_after(had: Cost, entry: Entry) -> Cost {
  cost = entry.cost else return had
  if not entry.keeps_pack { return cost }
  amount = Amount.of(cost.amount * had.count) else return cost
  Cost { amount, count: had.count }
}

fn is_stale(entry: Entry, wine: Wine) -> Bool {
  entry.price is not none and entry.price == wine.pasted_shelf and wine.shelf != entry.price
}

// A repeat mustn't say that another row is used, if that one is left out for being new.
fn with_unstocked_repeats(outcomes: [Outcome]) -> List<Outcome> {
  unstocked = Outcome.left_out(:not_stocked)
  outcomes.map(outcome => match outcome {
    :left_out(:duplicate(of)) if outcomes.get(of) == unstocked => unstocked
    else => outcome
  })
}
