// The terms that the claims in pasting.stet are stated in. None of this is in the page.
part of pasting

// What every paste promises about the wines that she has.
spec fn Paste.respects(self, known: [Wine], choices: Choices) -> Bool {
  @wines.size >= known.size
    and (every at, wine in known {
      is_kept(wine, @wines[at])
        and is_still_named(wine, @wines[at], known, choices)
        and has_not_gone_back(wine, @wines[at], choices)
    })
    and (if have_own_keys(known) { have_own_keys(@wines) })
    and are_shown(@wines, known, @outcomes)
}

// Whether it's still the same wine, with its id, grower, format, lock and minimum margin.
spec fn is_kept(before: Wine, after: Wine) -> Bool {
  after == Wine {
    ..before,
    name: after.name,
    cost: after.cost,
    shelf: after.shelf,
    pasted_shelf: after.pasted_shelf,
  }
}

// Whether it has the same name, or that of a later vintage if those may take over. It never jumps
// over a vintage that's known.
spec fn is_still_named(before: Wine, after: Wine, known: [Wine], choices: Choices) -> Bool {
  after.name == before.name
    or (choices.replaces_vintages
      and is_later_vintage(wine_key(after), wine_key(before))
      and (every wine in known {
        not is_between(wine_key(wine), wine_key(before), wine_key(after))
      }))
}

// Whether today's price has stayed, or has become some other than the one that was last pasted.
spec fn has_not_gone_back(before: Wine, after: Wine, choices: Choices) -> Bool {
  after.shelf == before.shelf or after.shelf != before.pasted_shelf or choices.restores_prices
}

// Whether the choices keep this vintage out.
spec fn is_barred(key: Key, rows: [Row], known: [Wine], choices: Choices) -> Bool {
  choices.replaces_vintages and is_outdated(key, rows, known)
}

// Whether no name is made up, and no wine is added if she has asked for none.
pub spec fn are_known_or_offered(
  wines: [Wine],
  known: [Wine],
  rows: [Row],
  choices: Choices,
) -> Bool {
  (choices.adds_wines or wines.size == known.size)
    and (every wine in wines {
      is_known(wine_key(wine), known) or offers(rows, wine_key(wine))
    })
}

// Whether some row gives a cost for this wine, and says that it's this grower's.
spec fn is_quoted_by_name(wine: Wine, rows: [Row]) -> Bool {
  any row in rows {
    row is :entry(entry) and entry.cost is not none and entry_key(entry) == wine_key(wine)
  }
}

// Whether it's the entry's wine, and has its cost and its price. The shelf may have been repriced
// since, unless the list's prices are to be put back.
pub spec fn has_taken(wine: Wine, entry: Entry, choices: Choices) -> Bool {
  wine_key(wine) == entry_key(entry)
    and wine.cost == cost_after(wine.cost, entry)
    and (if entry.price is some(price) {
      wine.pasted_shelf == price and (wine.shelf == price or not choices.restores_prices)
    })
}

// Whether a wine has taken the entry, unless there's none and the entry can't make one.
spec fn is_taken(entry: Entry, wines: [Wine], choices: Choices) -> Bool {
  (any wine in wines { has_taken(wine, entry, choices) })
    or (not is_offer(entry) and (every wine in wines { wine_key(wine) != entry_key(entry) }))
}

spec fn have_taken(wines: [Wine], rows: [Row], places: Map<Key, Size>, choices: Choices) -> Bool {
  every row in rows {
    if row is :entry(entry) and (choices.adds_wines or places.has(entry_key(entry))) {
      is_taken(entry, wines, choices)
    }
  }
}

// Whether it would be a new wine, and she has asked for none.
spec fn is_unwanted(key: Key, rows: [Row], wines: [Wine], choices: Choices) -> Bool {
  not choices.adds_wines and is_new(key, rows, wines, choices.replaces_vintages)
}

// Whether the wines have taken all that they may from the rows.
pub spec fn are_up_to_date(wines: [Wine], rows: [Row], choices: Choices) -> Bool {
  opaque
  every row in rows {
    if row is :entry(entry) {
      is_taken(entry, wines, choices)
        or is_barred(entry_key(entry), rows, wines, choices)
        or is_unwanted(entry_key(entry), rows, wines, choices)
    }
  }
}

// Whether the row is about this wine. A shelf price with no grower is about any that has its name.
spec fn is_about(row: Row, wine: Wine) -> Bool {
  row is :entry(entry)
    and (wine_key(wine) == entry_key(entry)
      or (entry.grower.is_empty() and entry.cost is none and is_namesake(wine, entry)))
}

// Whether the wine has the row's cost. If the row gives none, it has the cost that it had, and if
// the row gives no pack, it has the pack that it had.
spec fn has_cost_of(row: Row, wine: Wine, at: Int, known: [Wine]) -> Bool {
  :entry(entry) = row else return false
  if at < 0 or at >= known.size { return wine.cost == entry.cost }
  had = known[at].cost
  cost = entry.cost else return wine.cost == had
  if entry.keeps_pack and cost.amount * had.count <= max_amount {
    wine.cost.count == had.count and wine.cost.amount == cost.amount * had.count
  } else {
    wine.cost == cost
  }
}

// Whether each wine that has changed, or been added, has done so for a row that's about it.
spec fn change_only_for_their_rows(wines: [Wine], known: [Wine], pasted: [Row]) -> Bool {
  opaque
  every at, wine in wines {
    (at < known.size and wine == known[at])
      or (any row in pasted { is_about(row, wine) and has_cost_of(row, wine, at, known) })
  }
}

// Whether each cost has come in, or given way to a dearer one, unless its vintage is outdated. If
// no wines are added, that goes for the wines that she has.
spec fn have_each_cost(wines: [Wine], known: [Wine], pasted: [Row], choices: Choices) -> Bool {
  opaque
  every row in pasted {
    if row is :entry(entry)
        and entry.cost is not none
        and (choices.adds_wines or is_known(entry_key(entry), known))
        and not is_barred(entry_key(entry), pasted, known, choices) {
      any wine in wines {
        wine_key(wine) == entry_key(entry) and covers(wine.cost, entry.cost)
      }
    }
  }
}

// Whether no wine changes unless the preview is given it, as it was and as it will be.
spec fn are_shown(wines: [Wine], known: [Wine], outcomes: [Outcome]) -> Bool {
  wines.size >= known.size
    and (every at, wine in known {
      wines[at] == wine
        or (any outcome in outcomes {
          outcome is :known(before, after, _) and before == wine and after == wines[at]
        })
    })
}

spec fn all_name_growers(rows: [Row]) -> Bool {
  every row in rows {
    if row is :entry(entry) { not entry.grower.is_empty() }
  }
}

// Whether each known wine has its own key, or one whose place it is.
spec fn are_in_place(wines: [Wine], known: [Wine], places: Map<Key, Size>) -> Bool {
  wines.size >= known.size
    and (every at, wine in known {
      wine_key(wines[at]) == wine_key(wine) or places.get(wine_key(wines[at])) == at
    })
}

// Whether each wine is as it was, or has the key and the cost of one of the first `count` rows.
spec fn come_of(wines: [Wine], known: [Wine], rows: [Row], count: Int) -> Bool {
  count <= rows.size
    and (every at, wine in wines {
      (at < known.size and wine == known[at])
        or (any line in 0..count {
          rows[line] is :entry(entry)
            and wine_key(wine) == entry_key(entry)
            and has_cost_of(rows[line], wine, at, known)
        })
    })
}

// Whether the wine at the row's place has taken it. If it has no place, a new wine has.
spec fn is_placed(
  row: Row,
  wines: [Wine],
  first_new: Size,
  places: Map<Key, Size>,
  choices: Choices,
) -> Bool {
  :entry(entry) = row else return true
  if places.get(entry_key(entry)) is some(at) {
    return at < wines.size and has_taken(wines[at], entry, choices)
  }

  not is_offer(entry)
    or not choices.adds_wines
    or (any at in first_new..wines.size { has_taken(wines[at], entry, choices) })
}

// Whether no row could add a wine, or take over from one.
spec fn offer_nothing(rows: [Row]) -> Bool {
  every row in rows {
    if row is :entry(entry) { not is_offer(entry) }
  }
}

pub spec fn have_same_names(wines: [Wine], known: [Wine]) -> Bool {
  wines.size == known.size and (every at, wine in known { wines[at].name == wine.name })
}
