// The lemmas that carry each step's claims through to those of a whole paste. None of this is in
// the page.
part of pasting

// The first two steps only leave rows out, or give a shelf price its grower. So a wine that comes
// of one of their rows comes of a pasted one.
proof fn changes_come_from_the_list(
  wines: [Wine],
  known: [Wine],
  pasted: [Row],
  named: [Row],
  distinct: [Row],
  used: [Row],
  choices: Choices,
) {
  require with_growers(pasted, known) == named and without_duplicates(named) == distinct
  require are_current(used, distinct, known, choices.replaces_vintages)
  require come_of(wines, known, used, used.size)
  claim change_only_for_their_rows(wines, known, pasted)
  claim every at, wine in wines {
    (at < known.size and wine.cost == known[at].cost) or is_quoted_by_name(wine, pasted)
  }

  // A list that names no grower is left with no costs, so it can't add a wine.
  claim names_a_grower(pasted) or offer_nothing(used)
  claim every key: Key { offers(pasted, key) or not offers(used, key) }

  prove every at, row in used {
    if row is :entry(entry) {
      distinct[at] == row
        and pasted[at] is :entry(own)
        and entry == Entry { ..own, grower: entry.grower, price: entry.price }
        and (entry.grower == own.grower or (own.grower.is_empty() and own.cost is none))
    }
  }

  prove every at, row in used {
    every wine: Wine {
      if row is :entry(entry) and wine_key(wine) == entry_key(entry) { is_about(pasted[at], wine) }
    }
  }
}

// Whether it's the entry's wine, and a bottle of it costs no less than the entry says.
spec fn pays_for(wine: Wine, entry: Entry) -> Bool {
  wine_key(wine) == entry_key(entry)
    and (every cost: Cost? {
      if covers(entry.cost, cost) { covers(wine.cost, cost) }
    })
}

// Whether each offer has reached a wine, unless it's outdated or unwanted.
spec fn pay_for_offers(wines: [Wine], known: [Wine], rows: [Row], choices: Choices) -> Bool {
  every row in rows {
    if row is :entry(entry)
        and is_offer(entry)
        and (choices.adds_wines or is_known(entry_key(entry), known))
        and not is_barred(entry_key(entry), rows, known, choices) {
      any wine in wines { pays_for(wine, entry) }
    }
  }
}

proof fn offered_costs_come_in(
  wines: [Wine],
  known: [Wine],
  rows: [Row],
  used: [Row],
  places: Map<Key, Size>,
  choices: Choices,
) {
  require are_current(used, rows, known, choices.replaces_vintages)
  require have_taken(wines, used, places, choices)
  require every wine in known { wine_key(wine) returns _ and places.has(wine_key(wine)) }
  require every row in used {
    if row is :entry(entry) { entry_key(entry) returns _ }
  }

  claim pay_for_offers(wines, known, rows, choices)
}

// A repeat that's left out is no dearer than the row that stands for it.
proof fn repeated_costs_are_covered(
  wines: [Wine],
  known: [Wine],
  pasted: [Row],
  named: [Row],
  distinct: [Row],
  choices: Choices,
) {
  require with_growers(pasted, known) == named and without_duplicates(named) == distinct
  require pay_for_offers(wines, known, distinct, choices)
  claim if all_name_growers(pasted) { have_each_cost(wines, known, pasted, choices) }

  outdated.same_keys_outdate_the_same(named, distinct, known)
}

// No row can add an outdated vintage, or take over from the one that outdates it.
proof fn outdated_rows_stay_out(
  wines: [Wine],
  known: [Wine],
  rows: [Row],
  used: [Row],
  choices: Choices,
) {
  require are_current(used, rows, known, choices.replaces_vintages)
  require come_of(wines, known, used, used.size)
  require wines.size >= known.size
  require every at, wine in known {
    is_kept(wine, wines[at]) and is_still_named(wine, wines[at], known, choices)
  }

  claim every wine in wines { not is_barred(wine_key(wine), rows, known, choices) }
  claim every key: Key {
    if is_barred(key, rows, known, choices) { is_barred(key, rows, wines, choices) }
  }

  prove every wine in wines { not is_barred(wine_key(wine), rows, known, choices) }
  prove every key: Key {
    every at, mine in known {
      if outdates(wine_key(mine), key, rows) { wine_key(wines[at]) == wine_key(mine) }
    }
  }
}

spec fn placed_are_wanted(
  places: Map<Key, Size>,
  used: [Row],
  rows: [Row],
  wines: [Wine],
  choices: Choices,
) -> Bool {
  opaque
  every key, _ in places {
    not (lists(used, key) and is_unwanted(key, rows, wines, choices))
  }
}

spec fn unplaced_are_unwanted(
  places: Map<Key, Size>,
  used: [Row],
  rows: [Row],
  wines: [Wine],
  choices: Choices,
) -> Bool {
  opaque
  every key: Key {
    if lists(used, key) and not choices.adds_wines {
      places.has(key) or is_unwanted(key, rows, wines, choices)
    }
  }
}

// The rows that are unwanted are those with no place, and they're still unwanted afterwards.
proof fn unwanted_rows_stay_out(
  wines: [Wine],
  known: [Wine],
  rows: [Row],
  used: [Row],
  places: Map<Key, Size>,
  choices: Choices,
) {
  require are_current(used, rows, known, choices.replaces_vintages)
  require every wine in known { wine_key(wine) returns _ }
  require wines.size >= known.size
  require every at in 0..known.size { wine_key(wines[at]) returns _ }
  require every row in used {
    if row is :entry(entry) { entry_key(entry) returns _ }
  }

  require are_earned(places, used, known, choices.replaces_vintages)
  require if have_own_keys(known) {
    every key: Key {
      places.has(key) or is_new(key, used, known, choices.replaces_vintages)
    }
  }

  require are_in_place(wines, known, places) and (choices.adds_wines or wines.size == known.size)
  claim placed_are_wanted(places, used, rows, known, choices)
  claim if have_own_keys(known) or choices.adds_wines {
    unplaced_are_unwanted(places, used, rows, wines, choices)
  }

  if choices.adds_wines { return }
  replaces = choices.replaces_vintages

  prove every key: Key {
    if lists(used, key) and is_new(key, rows, known, replaces) {
      is_new(key, used, known, replaces)
    }
  } by {
    outdated.current_row_is_as_new(key, used, rows, known, known, replaces)
  }

  prove every key: Key {
    if lists(used, key) and is_new(key, used, known, replaces) {
      is_new(key, rows, wines, replaces)
    }
  } by {
    vintages.new_key_stays_new(key, used, known, wines, replaces)
    outdated.current_row_is_as_new(key, used, rows, known, wines, replaces)
  }
}

proof fn settled_rows_are_up_to_date(
  wines: [Wine],
  known: [Wine],
  rows: [Row],
  used: [Row],
  places: Map<Key, Size>,
  choices: Choices,
) {
  require are_current(used, rows, known, choices.replaces_vintages)
  require have_taken(wines, used, places, choices)
  require every row in used {
    if row is :entry(entry) { entry_key(entry) returns _ }
  }

  require every key: Key {
    if is_barred(key, rows, known, choices) { is_barred(key, rows, wines, choices) }
  }

  require placed_are_wanted(places, used, rows, known, choices)
  claim if are_up_to_date(known, rows, choices) { have_taken(known, used, places, choices) }
  claim if unplaced_are_unwanted(places, used, rows, wines, choices) {
    are_up_to_date(wines, rows, choices)
  }
}

proof fn row_has_its_own_place(
  known: [Wine],
  rows: [Row],
  places: Map<Key, Size>,
  done: Size,
  entry: Entry,
  at: Size,
  choices: Choices,
) {
  require every wine in known { wine_key(wine) returns _ }
  require are_places(places, rows, known, choices.replaces_vintages) and has_no_repeats(rows)
  require done < rows.size and rows[done] == Row.entry(entry)
  require entry_key(entry) returns _ and places.get(entry_key(entry)) == at
  claim at < known.size
    and name_key(known[at].grower) == name_key(entry.grower)
    and known[at].format == entry.format
  claim if offer_nothing(rows) { wine_key(known[at]) == entry_key(entry) }
  claim every line in 0..done {
    if rows[line] is :entry(other) { places.get(entry_key(other)) != at }
  }
}
