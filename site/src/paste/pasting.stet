// Brings a pasted list into the wines that are already known. It never removes a wine, or touches a
// lock, and a wine keeps its id, so it keeps its place on its ladders.
import ../rules/money { Amount, max_amount }
import ../rules/pricing { Book }
import ../rules/recipe { Recipe, still_charges }
import ../rules/wine { Cost, Wine, name_key }
import ./growers { check_grower, is_namesake, names_a_grower, spellings_of, with_growers }
import ./keys { Key, have_own_keys, is_between, is_known, is_later_vintage, wine_key }
import ./outdated { are_current, is_outdated, outdates, without_outdated }
import ./repeats { covers, has_no_repeats, without_duplicates }
import ./rows { Entry, Problem, Row, entry_key, is_offer, lists, offers }
import ./vintages { are_earned, are_places, is_new, places_for, succeeds_to }

pub data Choices {
  // A newer vintage takes the place of the older, unless the list has both. An older one isn't
  // added by a list that has none as late as the known wine.
  replaces_vintages: Bool = true,
  // A list that's pasted again puts back its shelf prices, though they've been changed since.
  restores_prices: Bool = false,
  // Without this, a row that would be a new wine is left out.
  adds_wines: Bool = true,
}

// `is_stale` says that the row has the shelf price that was last pasted, and the shelf has been
// repriced since.
pub type Outcome =
  | added(Wine)
  | known(before: Wine, after: Wine, is_stale: Bool)
  | left_out(Problem)

// There's an outcome for each row.
pub data Paste { wines: List<Wine>, outcomes: List<Outcome> }

// Whether it's still the same wine, with its id, grower, format, lock and minimum margin.
spec fn is_kept(before: Wine, after: Wine) -> Bool {
  after == Wine {
    ..before,
    name: after.name,
    cost: after.cost,
    shelf: after.shelf,
    pasted_shelf: after.pasted_shelf,
  }
}

// Whether it has the same name, or that of a later vintage if those may take over. It never jumps
// over a vintage that's known.
spec fn is_still_named(before: Wine, after: Wine, known: [Wine], choices: Choices) -> Bool {
  after.name == before.name
    or (choices.replaces_vintages
      and is_later_vintage(wine_key(after), wine_key(before))
      and (every wine in known {
        not is_between(wine_key(wine), wine_key(before), wine_key(after))
      }))
}

// Whether today's price has stayed, or has become some other than the one that was last pasted.
spec fn has_not_gone_back(before: Wine, after: Wine, choices: Choices) -> Bool {
  after.shelf == before.shelf or after.shelf != before.pasted_shelf or choices.restores_prices
}

// Whether the choices keep this vintage out.
spec fn is_barred(key: Key, rows: [Row], known: [Wine], choices: Choices) -> Bool {
  choices.replaces_vintages and is_outdated(key, rows, known)
}

// Whether no name is made up, and no wine is added if she has asked for none.
pub spec fn are_known_or_offered(
  wines: [Wine],
  known: [Wine],
  rows: [Row],
  choices: Choices,
) -> Bool {
  (choices.adds_wines or wines.size == known.size)
    and (every wine in wines {
      is_known(wine_key(wine), known) or offers(rows, wine_key(wine))
    })
}

// Whether some row gives a cost for this wine, and says that it's this grower's.
spec fn is_quoted_by_name(wine: Wine, rows: [Row]) -> Bool {
  any row in rows {
    row is :entry(entry) and entry.cost is not none and entry_key(entry) == wine_key(wine)
  }
}

// The book once the list is in.
pub fn with_list(book: Book, pasted: [Row], choices: Choices) -> Book {
  claim every before in book.cellar.wines {
    any after in result.cellar.wines {
      is_kept(before, after)
        and is_still_named(before, after, book.cellar.wines, choices)
        and has_not_gone_back(before, after, choices)
    }
  }

  claim every wine in result.cellar.wines {
    not is_barred(wine_key(wine), pasted, book.cellar.wines, choices)
  }

  // A cost only reaches a wine whose grower is named beside it.
  claim every after in result.cellar.wines {
    is_quoted_by_name(after, pasted)
      or (any before in book.cellar.wines { before.id == after.id and before.cost == after.cost })
  }

  claim are_known_or_offered(result.cellar.wines, book.cellar.wines, pasted, choices)
  claim result.cellar.ladders == book.cellar.ladders
  claim if have_own_keys(book.cellar.wines) { have_own_keys(result.cellar.wines) }

  // The steps stay too, and no charge comes off a wine.
  claim identical(result.recipe, Recipe { ..book.recipe, steps: result.recipe.steps })
    and result.threshold == book.threshold
    and result.max_rise == book.max_rise
  claim result.recipe.steps.size == book.recipe.steps.size
  claim every at, step in book.recipe.steps {
    still_charges(step, result.recipe.steps[at], result.cellar.wines)
  }

  // These are for the proofs in promises.stet.
  spec done = paste_rows(book.cellar.wines, pasted, choices).wines
  claim paste_rows(book.cellar.wines, pasted, choices) returns _
  claim is_permutation(result.cellar.wines, done)
  claim every step in result.recipe.steps { step.is_spelled_as(result.cellar.wines) }
  claim if done == book.cellar.wines
      and (every step in book.recipe.steps { step.is_spelled_as(book.cellar.wines) }) {
    identical(result, book)
  }

  cellar = book.cellar.with_wines(paste_rows(book.cellar.wines, pasted, choices).wines)
  var recipe = copy book.recipe
  recipe.respell_growers(cellar.wines)
  Book { ..copy book, cellar, recipe }
}

// Whether it's the entry's wine, and has its cost and its price. The shelf may have been repriced
// since, unless the list's prices are to be put back.
pub spec fn has_taken(wine: Wine, entry: Entry, choices: Choices) -> Bool {
  wine_key(wine) == entry_key(entry)
    and wine.cost == cost_after(wine.cost, entry)
    and (if entry.price is some(price) {
      wine.pasted_shelf == price and (wine.shelf == price or not choices.restores_prices)
    })
}

// Whether a wine has taken the entry, unless there's none and the entry can't make one.
spec fn is_taken(entry: Entry, wines: [Wine], choices: Choices) -> Bool {
  (any wine in wines { has_taken(wine, entry, choices) })
    or (not is_offer(entry) and (every wine in wines { wine_key(wine) != entry_key(entry) }))
}

spec fn have_taken(wines: [Wine], rows: [Row], places: Map<Key, Size>, choices: Choices) -> Bool {
  every row in rows {
    if row is :entry(entry) and (choices.adds_wines or places.has(entry_key(entry))) {
      is_taken(entry, wines, choices)
    }
  }
}

// Whether it would be a new wine, and she has asked for none.
spec fn is_unwanted(key: Key, rows: [Row], wines: [Wine], choices: Choices) -> Bool {
  not choices.adds_wines and is_new(key, rows, wines, choices.replaces_vintages)
}

// Whether the wines have taken all that they may from the rows.
pub spec fn are_up_to_date(wines: [Wine], rows: [Row], choices: Choices) -> Bool {
  opaque
  every row in rows {
    if row is :entry(entry) {
      is_taken(entry, wines, choices)
        or is_barred(entry_key(entry), rows, wines, choices)
        or is_unwanted(entry_key(entry), rows, wines, choices)
    }
  }
}

// Whether the row is about this wine. A shelf price with no grower is about any that has its name.
spec fn is_about(row: Row, wine: Wine) -> Bool {
  row is :entry(entry)
    and (wine_key(wine) == entry_key(entry)
      or (entry.grower.is_empty() and entry.cost is none and is_namesake(wine, entry)))
}

// Whether the wine has the row's cost. If the row gives none, it has the cost that it had, and if
// the row gives no pack, it has the pack that it had.
spec fn has_cost_of(row: Row, wine: Wine, at: Int, known: [Wine]) -> Bool {
  :entry(entry) = row else return false
  if at < 0 or at >= known.size { return wine.cost == entry.cost }
  had = known[at].cost
  cost = entry.cost else return wine.cost == had
  if entry.keeps_pack and cost.amount * had.count <= max_amount {
    wine.cost.count == had.count and wine.cost.amount == cost.amount * had.count
  } else {
    wine.cost == cost
  }
}

spec fn are_shown(wines: [Wine], known: [Wine], outcomes: [Outcome]) -> Bool {
  wines.size >= known.size
    and (every at, wine in known {
      wines[at] == wine
        or (any outcome in outcomes {
          outcome is :known(before, after, _) and before == wine and after == wines[at]
        })
    })
}

spec fn all_name_growers(rows: [Row]) -> Bool {
  every row in rows {
    if row is :entry(entry) { not entry.grower.is_empty() }
  }
}

pub fn paste_rows(known: [Wine], pasted: [Row], choices: Choices = Choices {}) -> Paste {
  claim result.wines.size >= known.size
  claim every at, wine in known { is_kept(wine, result.wines[at]) }
  claim every at, wine in known { is_still_named(wine, result.wines[at], known, choices) }
  claim every at, wine in known { has_not_gone_back(wine, result.wines[at], choices) }
  claim every wine in result.wines { not is_barred(wine_key(wine), pasted, known, choices) }
  claim if have_own_keys(known) { have_own_keys(result.wines) }

  claim are_known_or_offered(result.wines, known, pasted, choices)

  // A wine changes, or is added, only for a row that's about it.
  claim every at, wine in result.wines {
    (at < known.size and wine == known[at])
      or (any row in pasted { is_about(row, wine) and has_cost_of(row, wine, at, known) })
  }

  claim every at, wine in result.wines {
    (at < known.size and wine.cost == known[at].cost) or is_quoted_by_name(wine, pasted)
  }

  // No wine changes unless the preview is given it, as it was and as it will be.
  claim are_shown(result.wines, known, result.outcomes)

  // In a list that names its growers, each cost comes in, or gives way to a dearer one, unless its
  // vintage is outdated. If no wines are added, that goes for the wines that she has.
  claim if all_name_growers(pasted) {
    every row in pasted {
      if row is :entry(entry)
          and entry.cost is not none
          and (choices.adds_wines or is_known(entry_key(entry), known))
          and not is_barred(entry_key(entry), pasted, known, choices) {
        any wine in result.wines {
          wine_key(wine) == entry_key(entry) and covers(wine.cost, entry.cost)
        }
      }
    }
  }

  // These are for the proofs in promises.stet.
  spec rows = without_duplicates(with_growers(pasted, known))
  claim if choices.adds_wines or have_own_keys(known) {
    are_up_to_date(result.wines, rows, choices)
  }

  claim if have_own_keys(known) and are_up_to_date(known, rows, choices) { result.wines == known }
  claim names_a_grower(pasted) or have_same_names(result.wines, known)

  named = with_growers(pasted, known)
  distinct = without_duplicates(named)

  // A list that names no grower is left with no costs, so it can't add a wine.
  prove every row in distinct {
    if not names_a_grower(pasted) and row is :entry(entry) { entry.cost is none }
  }

  // Each row that's used is the one that was pasted, and only a shelf price has gained a grower.
  prove every at, row in distinct {
    if row is :entry(entry) {
      pasted[at] is :entry(own)
        and entry == Entry { ..own, grower: entry.grower, price: entry.price }
        and (entry.grower == own.grower or (own.grower.is_empty() and own.cost is none))
    }
  }

  prove every at, row in distinct {
    every wine: Wine {
      if row is :entry(entry) and wine_key(wine) == entry_key(entry) { is_about(pasted[at], wine) }
    }
  }

  // Leaving out repeats keeps every key, so the same vintages are outdated.
  proof outdated.same_keys_outdate_the_same(named, distinct, known)
  paste_distinct(known, distinct, spellings_of(known, pasted), choices)
}

// Whether it's the entry's wine, and a bottle of it costs no less than the entry says.
spec fn pays_for(wine: Wine, entry: Entry) -> Bool {
  wine_key(wine) == entry_key(entry)
    and (every cost: Cost? {
      if covers(entry.cost, cost) { covers(wine.cost, cost) }
    })
}

// The outdated rows are left out first, and the others are then placed.
fn paste_distinct(
  known: [Wine],
  rows: [Row],
  spellings: Map<Text, Text>,
  choices: Choices,
) -> Paste {
  proved require has_no_repeats(rows)
  proved require every key, spelling in spellings { name_key(spelling) == key }
  claim result.wines.size >= known.size
  claim every at, wine in known { is_kept(wine, result.wines[at]) }
  claim every at, wine in known { is_still_named(wine, result.wines[at], known, choices) }
  claim every at, wine in known { has_not_gone_back(wine, result.wines[at], choices) }
  claim every wine in result.wines { not is_barred(wine_key(wine), rows, known, choices) }
  claim if choices.adds_wines or have_own_keys(known) {
    are_up_to_date(result.wines, rows, choices)
  }

  claim are_known_or_offered(result.wines, known, rows, choices)
  claim come_of(result.wines, known, rows, rows.size)
  claim are_shown(result.wines, known, result.outcomes)
  claim if have_own_keys(known) and are_up_to_date(known, rows, choices) { result.wines == known }
  claim if offer_nothing(rows) { have_same_names(result.wines, known) }
  claim if have_own_keys(known) { have_own_keys(result.wines) }
  claim every row in rows {
    if row is :entry(entry)
        and is_offer(entry)
        and (choices.adds_wines or is_known(entry_key(entry), known))
        and not is_barred(entry_key(entry), rows, known, choices) {
      any wine in result.wines { pays_for(wine, entry) }
    }
  }

  used = without_outdated(rows, known, choices.replaces_vintages)
  prove every at, row in used {
    if row is :entry(_) { rows[at] == row }
  }

  places = places_for(used, known, choices.replaces_vintages)
  done = place_rows(known, used, places, spellings, choices)
  proof outdated_rows_stay_out(done.wines, known, rows, used, choices)
  proof unwanted_rows_stay_out(done.wines, known, rows, used, places, choices)
  prove every row in used {
    if row is :entry(entry)
        and is_offer(entry)
        and (choices.adds_wines or is_known(entry_key(entry), known)) {
      any wine in done.wines { has_taken(wine, entry, choices) }
    }
  }

  prove every wine in done.wines {
    every entry: Entry {
      if has_taken(wine, entry, choices) { pays_for(wine, entry) }
    }
  }

  proof settled_rows_are_up_to_date(done.wines, known, rows, used, places, choices)
  done
}

// No row can add an outdated vintage, or take over from the one that outdates it.
proof fn outdated_rows_stay_out(
  wines: [Wine],
  known: [Wine],
  rows: [Row],
  used: [Row],
  choices: Choices,
) {
  require are_current(used, rows, known, choices.replaces_vintages)
  require come_of(wines, known, used, used.size)
  require wines.size >= known.size
  require every at, wine in known {
    is_kept(wine, wines[at]) and is_still_named(wine, wines[at], known, choices)
  }

  claim every wine in wines { not is_barred(wine_key(wine), rows, known, choices) }
  claim every key: Key {
    if is_barred(key, rows, known, choices) { is_barred(key, rows, wines, choices) }
  }

  prove every wine in wines { not is_barred(wine_key(wine), rows, known, choices) }
  prove every key: Key {
    every at, mine in known {
      if outdates(wine_key(mine), key, rows) { wine_key(wines[at]) == wine_key(mine) }
    }
  }
}

// Whether each known wine has its own key, or one whose place it is.
spec fn are_in_place(wines: [Wine], known: [Wine], places: Map<Key, Size>) -> Bool {
  wines.size >= known.size
    and (every at, wine in known {
      wine_key(wines[at]) == wine_key(wine) or places.get(wine_key(wines[at])) == at
    })
}

spec fn placed_are_wanted(
  places: Map<Key, Size>,
  used: [Row],
  rows: [Row],
  wines: [Wine],
  choices: Choices,
) -> Bool {
  opaque
  every key, _ in places {
    not (lists(used, key) and is_unwanted(key, rows, wines, choices))
  }
}

spec fn unplaced_are_unwanted(
  places: Map<Key, Size>,
  used: [Row],
  rows: [Row],
  wines: [Wine],
  choices: Choices,
) -> Bool {
  opaque
  every key: Key {
    if lists(used, key) and not choices.adds_wines {
      places.has(key) or is_unwanted(key, rows, wines, choices)
    }
  }
}

// The rows that are unwanted are those with no place, and they're still unwanted afterwards.
proof fn unwanted_rows_stay_out(
  wines: [Wine],
  known: [Wine],
  rows: [Row],
  used: [Row],
  places: Map<Key, Size>,
  choices: Choices,
) {
  require are_current(used, rows, known, choices.replaces_vintages)
  require every wine in known { wine_key(wine) returns _ }
  require wines.size >= known.size
  require every at in 0..known.size { wine_key(wines[at]) returns _ }
  require every row in used {
    if row is :entry(entry) { entry_key(entry) returns _ }
  }

  require are_earned(places, used, known, choices.replaces_vintages)
  require if have_own_keys(known) {
    every key: Key {
      places.has(key) or is_new(key, used, known, choices.replaces_vintages)
    }
  }

  require are_in_place(wines, known, places) and (choices.adds_wines or wines.size == known.size)
  claim placed_are_wanted(places, used, rows, known, choices)
  claim if have_own_keys(known) or choices.adds_wines {
    unplaced_are_unwanted(places, used, rows, wines, choices)
  }

  if choices.adds_wines { return }
  replaces = choices.replaces_vintages
  prove every key, _ in places { not is_new(key, used, known, replaces) }
  prove every at, wine in known {
    wine_key(wines[at]) == wine_key(wine)
      or (replaces and succeeds_to(wine_key(wines[at]), wine_key(wine), used, known))
  }

  prove every key: Key {
    if lists(used, key) and is_new(key, rows, known, replaces) {
      is_new(key, used, known, replaces)
    }
  } by {
    outdated.current_row_is_as_new(key, used, rows, known, known, replaces)
  }

  prove every key: Key {
    if lists(used, key) and is_new(key, used, known, replaces) {
      is_new(key, rows, wines, replaces)
    }
  } by {
    vintages.new_key_stays_new(key, used, known, wines, replaces)
    outdated.current_row_is_as_new(key, used, rows, known, wines, replaces)
  }
}

proof fn settled_rows_are_up_to_date(
  wines: [Wine],
  known: [Wine],
  rows: [Row],
  used: [Row],
  places: Map<Key, Size>,
  choices: Choices,
) {
  require are_current(used, rows, known, choices.replaces_vintages)
  require have_taken(wines, used, places, choices)
  require every row in used {
    if row is :entry(entry) { entry_key(entry) returns _ }
  }

  require every key: Key {
    if is_barred(key, rows, known, choices) { is_barred(key, rows, wines, choices) }
  }

  require placed_are_wanted(places, used, rows, known, choices)
  claim if are_up_to_date(known, rows, choices) { have_taken(known, used, places, choices) }
  claim if unplaced_are_unwanted(places, used, rows, wines, choices) {
    are_up_to_date(wines, rows, choices)
  }

  prove every at, row in used {
    if row is :entry(entry) {
      rows[at] == row
        and lists(used, entry_key(entry))
        and not is_barred(entry_key(entry), rows, known, choices)
    }
  }
}

// Whether each wine is as it was, or has the key and the cost of one of the first `count` rows.
spec fn come_of(wines: [Wine], known: [Wine], rows: [Row], count: Int) -> Bool {
  count <= rows.size
    and (every at, wine in wines {
      (at < known.size and wine == known[at])
        or (any line in 0..count {
          rows[line] is :entry(entry)
            and wine_key(wine) == entry_key(entry)
            and has_cost_of(rows[line], wine, at, known)
        })
    })
}

// Whether the wine at the row's place has taken it. If it has no place, a new wine has.
spec fn is_placed(
  row: Row,
  wines: [Wine],
  first_new: Size,
  places: Map<Key, Size>,
  choices: Choices,
) -> Bool {
  :entry(entry) = row else return true
  if places.get(entry_key(entry)) is some(at) {
    return at < wines.size and has_taken(wines[at], entry, choices)
  }

  not is_offer(entry)
    or not choices.adds_wines
    or (any at in first_new..wines.size { has_taken(wines[at], entry, choices) })
}

// Whether no row could add a wine, or take over from one.
spec fn offer_nothing(rows: [Row]) -> Bool {
  every row in rows {
    if row is :entry(entry) { not is_offer(entry) }
  }
}

pub spec fn have_same_names(wines: [Wine], known: [Wine]) -> Bool {
  wines.size == known.size and (every at, wine in known { wines[at].name == wine.name })
}

proof fn row_has_its_own_place(
  known: [Wine],
  rows: [Row],
  places: Map<Key, Size>,
  done: Size,
  entry: Entry,
  at: Size,
  choices: Choices,
) {
  require every wine in known { wine_key(wine) returns _ }
  require are_places(places, rows, known, choices.replaces_vintages) and has_no_repeats(rows)
  require done < rows.size and rows[done] == Row.entry(entry)
  require entry_key(entry) returns _ and places.get(entry_key(entry)) == at
  claim at < known.size
    and name_key(known[at].grower) == name_key(entry.grower)
    and known[at].format == entry.format
  claim if offer_nothing(rows) { wine_key(known[at]) == entry_key(entry) }
  claim every line in 0..done {
    if rows[line] is :entry(other) { places.get(entry_key(other)) != at }
  }
}

fn place_rows(
  known: [Wine],
  rows: [Row],
  places: Map<Key, Size>,
  spellings: Map<Text, Text>,
  choices: Choices,
) -> Paste {
  proved require every wine in known { wine_key(wine) returns _ }
  proved require are_places(places, rows, known, choices.replaces_vintages)
  proved require has_no_repeats(rows)
  proved require every key, spelling in spellings { name_key(spelling) == key }
  claim result.wines.size >= known.size
  claim every at, wine in known { is_kept(wine, result.wines[at]) }
  claim every at, wine in known { is_still_named(wine, result.wines[at], known, choices) }
  claim every at, wine in known { has_not_gone_back(wine, result.wines[at], choices) }
  claim have_taken(result.wines, rows, places, choices)
  claim every at in 0..known.size { wine_key(result.wines[at]) returns _ }
  claim every row in rows {
    if row is :entry(entry) { entry_key(entry) returns _ }
  }

  claim are_in_place(result.wines, known, places)
  claim are_known_or_offered(result.wines, known, rows, choices)
  claim come_of(result.wines, known, rows, rows.size)
  claim are_shown(result.wines, known, result.outcomes)
  claim if have_own_keys(known) and have_taken(known, rows, places, choices) {
    result.wines == known
  }

  claim if offer_nothing(rows) { have_same_names(result.wines, known) }
  claim if have_own_keys(known) { have_own_keys(result.wines) }

  var wines = copy known, outcomes = List<Outcome>()
  var next_id = (known.map(wine => wine.id).max() else 0) + 1
  for done, row in rows {
    invariant every at, wine in known { is_kept(wine, wines[at]) }
    invariant every at, wine in known { is_still_named(wine, wines[at], known, choices) }
    invariant every line in 0..done { is_placed(rows[line], wines, known.size, places, choices) }
    invariant are_in_place(wines, known, places)
    invariant are_known_or_offered(wines, known, rows, choices)
    invariant every at in 0..known.size { wine_key(wines[at]) returns _ }
    invariant every line in 0..done {
      if rows[line] is :entry(it) { entry_key(it) returns _ }
    }

    invariant come_of(wines, known, rows, done)
    invariant if have_own_keys(known) { have_own_keys(wines) }
    invariant if have_own_keys(known) and have_taken(known, rows, places, choices) {
      wines == known
    }

    invariant if offer_nothing(rows) { have_same_names(wines, known) }

    match row {
      :left_out(problem) => outcomes.push(:left_out(problem))
      :entry(entry) => if places.get(entry_key(entry)) is some(at) {
        // No earlier row has gone to this wine, and no other wine has this row's key.
        proof row_has_its_own_place(known, rows, places, done, entry, at, choices)
        prove if have_own_keys(known) {
          every other, wine in wines { other == at or wine_key(wine) != entry_key(entry) }
        }

        wines[at] = updated(known[at], entry, choices)
        prove wine_key(wines[at]) returns _
        prove wine_key(wines[at]) == entry_key(entry)
        prove has_taken(wines[at], entry, choices)
        prove is_still_named(known[at], wines[at], known, choices)
        outcomes.push(:known(known[at], wines[at], is_stale(entry, known[at])))
      } else {
        wine = new_wine(entry, next_id, spellings, choices) catch problem {
          outcomes.push(:left_out(problem))
          continue
        }

        prove every other in wines { wine_key(other) != entry_key(entry) }
        prove wine_key(wine) == entry_key(entry)
        wines.push(wine)
        outcomes.push(:added(wine))
        next_id += 1
      }
    }
  }

  // A row that was left out still has no wine, since no other row has its key.
  prove every row in rows {
    if row is :entry(entry) and not places.has(entry_key(entry)) and not is_offer(entry) {
      every wine in wines { wine_key(wine) != entry_key(entry) }
    }
  }

  Paste { wines, outcomes: with_unstocked_repeats(outcomes) }
}

// The wine that an entry adds. It fails with the reason if the entry can't add one.
fn new_wine(entry: Entry, id: Int, spellings: Map<Text, Text>, choices: Choices) -> Wine {
  cost = entry.cost else fail Problem.unknown_wine
  check_grower(entry.grower, has_cost: true)
  if not choices.adds_wines { fail Problem.not_stocked }
  grower = spellings.get(name_key(entry.grower)) else entry.grower
  updated(Wine { id, grower, name: entry.name, format: entry.format, cost }, entry, choices)
}

// A repeat mustn't say that another row is used, if that one is left out for being new.
fn with_unstocked_repeats(outcomes: [Outcome]) -> List<Outcome> {
  unstocked = Outcome.left_out(:not_stocked)
  outcomes.map(outcome => match outcome {
    :left_out(:duplicate(of)) if outcomes.get(of) == unstocked => unstocked
    else => outcome
  })
}

fn is_stale(entry: Entry, wine: Wine) -> Bool {
  entry.price is not none and entry.price == wine.pasted_shelf and wine.shelf != entry.price
}

// No pack can cost more than `max_amount`, so a bottle that's too dear for its pack stands alone.
fn cost_after(had: Cost, entry: Entry) -> Cost {
  cost = entry.cost else return had
  if not entry.keeps_pack { return cost }
  amount = Amount.of(cost.amount * had.count) else return cost
  Cost { amount, count: had.count }
}

fn updated(wine: Wine, entry: Entry, choices: Choices) -> Wine {
  claim is_kept(wine, result) and has_not_gone_back(wine, result, choices)
  claim if name_key(wine.grower) == name_key(entry.grower) and wine.format == entry.format {
    has_taken(result, entry, choices)
  }

  claim if wine_key(wine) returns _ and entry_key(entry) returns _ { wine_key(result) returns _ }
  claim result.cost == cost_after(wine.cost, entry)
  claim if wine_key(wine) == entry_key(entry) { result.name == wine.name }
  claim if has_taken(wine, entry, choices) { result == wine }

  var after = Wine { ..wine, cost: cost_after(wine.cost, entry) }
  if wine_key(wine) != entry_key(entry) { after.name = entry.name }
  if entry.price is some(price) {
    if choices.restores_prices or not is_stale(entry, wine) { after.shelf = price }
    after.pasted_shelf = price
  }

  after
}
