// Finds the known wine that each row is about: the one that has its key, or else the vintage that
// it takes over from.
import ../rules/wine { Wine }
import ./keys {
  Key, are_distinct, by_wine, have_own_keys, is_between, is_known, is_later_vintage, own_places,
  wine_key,
}
import ./repeats { has_no_repeats }
import ./rows { Row, entry_key, listed_keys, lists, offers }

// Whether the list offers the next vintage of a known wine, and no longer has the earlier.
spec fn comes_next(newer: Key, older: Key, rows: [Row], known: [Wine]) -> Bool {
  is_later_vintage(newer, older)
    and (every wine in known {
      wine_key(wine) != newer and not is_between(wine_key(wine), older, newer)
    })
    and offers(rows, newer)
    and not lists(rows, older)
}

// Whether it takes over. With several vintages on either side, it's not plain which follows which.
pub spec fn succeeds_to(newer: Key, older: Key, rows: [Row], known: [Wine]) -> Bool {
  opaque
  is_known(older, known)
    and comes_next(newer, older, rows, known)
    and (every key: Key {
      if key.without_vintage() == newer.without_vintage() {
        if is_known(key, known) {
          key == older or lists(rows, key)
        } else {
          key == newer or not offers(rows, key)
        }
      }
    })
}

// Whether a row that has this key would be a new wine.
pub spec fn is_new(key: Key, rows: [Row], known: [Wine], replaces_vintages: Bool) -> Bool {
  opaque
  every wine in known {
    wine_key(wine) != key
      and not (replaces_vintages and succeeds_to(key, wine_key(wine), rows, known))
  }
}

// Each known key leads to a wine that has it. Any other key leads to the vintage before it, and no
// two of those lead to the same wine.
pub spec fn are_places(
  places: Map<Key, Size>,
  rows: [Row],
  known: [Wine],
  replaces_vintages: Bool,
) -> Bool {
  (every wine in known { places.has(wine_key(wine)) })
    and (every key, at in places {
      at < known.size
        and (wine_key(known[at]) == key
          or (replaces_vintages and comes_next(key, wine_key(known[at]), rows, known)))
    })
    and (every key, at in places {
      every other, other_at in places {
        at != other_at or key == other or wine_key(known[at]) == key or wine_key(known[at]) == other
      }
    })
}

// Whether each key that has a place is known, or succeeds to the vintage that's there.
pub spec fn are_earned(
  places: Map<Key, Size>,
  rows: [Row],
  known: [Wine],
  replaces_vintages: Bool,
) -> Bool {
  opaque
  every key, at in places {
    at < known.size
      and (wine_key(known[at]) == key
        or (replaces_vintages and succeeds_to(key, wine_key(known[at]), rows, known)))
  }
}

// Which known wine each key stands for.
pub fn places_for(rows: [Row], known: [Wine], replaces_vintages: Bool) -> Map<Key, Size> {
  proved require has_no_repeats(rows)
  claim every wine in known { wine_key(wine) returns _ }
  claim are_places(result, rows, known, replaces_vintages)
  claim are_earned(result, rows, known, replaces_vintages)
  claim if have_own_keys(known) {
    every key: Key {
      result.has(key) or is_new(key, rows, known, replaces_vintages)
    }
  }

  keys = known.map(wine => wine_key(wine))
  own = own_places(keys)
  if not replaces_vintages { return own }

  (ours, arriving, listed) = (by_wine(keys), by_wine(unknown_keys(rows, own)), listed_keys(rows))
  vintages = Vintages { ours, arriving, listed }
  prove every key: Key {
    keys.has(key) == is_known(key, known) and own.has(key) == is_known(key, known)
  }

  // The groups say just what the rows and the known wines do, so the succession can go by them.
  prove vintages.are_of(rows, known)
  prove if have_own_keys(known) { are_distinct(keys) }
  places = vintages.with_successors(own)
  prove every newer: Key {
    every older: Key {
      vintages.pair(newer, older) == succeeds_to(newer, older, rows, known)
    }
  } by {
    pairs_succeed(vintages, newer, older, rows, known)
  }

  proof earned_places_are_apart(places, rows, known)
  places
}

// `ours` has the known vintages of each wine, and `arriving` the others that are offered.
data Vintages { ours: Map<Key, List<Key>>, arriving: Map<Key, List<Key>>, listed: Set<Key> }

spec fn is_in_group(key: Key, groups: Map<Key, List<Key>>, wine: Key) -> Bool {
  groups.get(wine) is some(group) and group.has(key)
}

spec fn Vintages.are_of(self, rows: [Row], known: [Wine]) -> Bool {
  (every key: Key { @listed.has(key) == lists(rows, key) })
    and (every wine, group in @ours {
      every key in group { key.without_vintage() == wine and is_known(key, known) }
    })
    and (every wine, group in @arriving {
      every key in group {
        key.without_vintage() == wine and offers(rows, key) and not is_known(key, known)
      }
    })
    and (every key: Key {
      if key.without_vintage() is some(wine) {
        if is_known(key, known) {
          is_in_group(key, @ours, wine)
        } else {
          is_in_group(key, @arriving, wine) or not offers(rows, key)
        }
      }
    })
}

// This is `succeeds_to`, as the groups show it.
spec fn Vintages.pair(self, newer: Key, older: Key) -> Bool {
  opaque
  newer.without_vintage() is some(wine)
    and @ours.get(wine) is some(known)
    and @arriving.get(wine) is some(offered)
    and known.has(older)
    and offered.has(newer)
    and older.name < newer.name
    and (every key in offered { key == newer })
    and (every key in known {
      @listed.has(key) == (key != older) and not (older.name < key.name < newer.name)
    })
}

spec fn Vintages.have_no_repeats(self) -> Bool {
  opaque
  (every _, group in @ours { are_distinct(group) })
    and (every _, group in @arriving { are_distinct(group) })
}

spec fn are_by_wine(groups: Map<Key, List<Key>>) -> Bool {
  opaque
  every wine, group in groups {
    every key in group { key.without_vintage() == wine }
  }
}

// The vintage of this wine that takes over, and the one that it takes over from.
fn Vintages.succession(self, wine: Key) -> (Key, Key)? {
  proved require are_by_wine(@arriving)
  claim if result is some((newer, older)) { @pair(newer, older) }
  claim every newer: Key {
    every older: Key {
      if @have_no_repeats() and @pair(newer, older) and newer.without_vintage() == wine {
        result == some((newer, older))
      }
    }
  }

  (known, offered) = (try @ours.get(wine), try @arriving.get(wine))
  prove if @have_no_repeats() and offered.size > 1 { offered[0] != offered[1] }
  (some(old_key), [new_key]) = (only_unlisted(known, @listed), offered) else return none
  if known.any(key => old_key.name < key.name < new_key.name) { return none }
  if old_key.name < new_key.name { (new_key, old_key) } else { none }
}

// The known keys' own places, and one for each vintage that takes over.
fn Vintages.with_successors(self, own: Map<Key, Size>) -> Map<Key, Size> {
  proved require are_by_wine(@arriving)
  claim every key, _ in own { result.has(key) }
  claim every key, at in result {
    own.get(key) == at or (any older, place in own { place == at and @pair(key, older) })
  }

  claim every newer: Key {
    every older, _ in own {
      if @have_no_repeats() and @pair(newer, older) { result.has(newer) }
    }
  }

  var places = copy own
  for wine, _ in @arriving {
    invariant every newer: Key {
      every older, _ in own {
        if @have_no_repeats() and @pair(newer, older) {
          places.has(newer) or (newer.without_vintage() is some(it) and _rest.has(it))
        }
      }
    }

    (new_key, old_key) = @succession(wine) else continue
    if own.get(old_key) is some(at) { places[new_key] = at }
  }

  places
}

// It's none if the list lacks several of them, or none.
fn only_unlisted(vintages: [Key], listed: Set<Key>) -> Key? {
  claim if result is some(only) {
    vintages.has(only) and (every key in vintages { listed.has(key) == (key != only) })
  }

  claim every only in vintages {
    if are_distinct(vintages) and (every key in vintages { listed.has(key) == (key != only) }) {
      result == only
    }
  }

  at = try vintages.find_where(key => not listed.has(key))
  if vintages[at + 1..].all(key => listed.has(key)) { vintages[at] } else { none }
}

// The keys that are offered, and have no place.
fn unknown_keys(rows: [Row], places: Map<Key, Size>) -> List<Key> {
  proved require has_no_repeats(rows)
  claim every key: Key {
    result.has(key) == (offers(rows, key) and not places.has(key))
  }

  claim are_distinct(result)

  var offered = List<Key>()
  for row in rows {
    if row is :entry(entry) and entry.cost is not none and not entry.grower.is_empty() {
      key = entry_key(entry)
      if not places.has(key) { offered.push(key) }
    }
  }

  offered
}

// A vintage only takes over if it's its wine's one new vintage, so it clears the way for no other.
pub proof fn new_key_stays_new(
  key: Key,
  rows: [Row],
  known: [Wine],
  wines: [Wine],
  replaces_vintages: Bool,
) {
  require is_new(key, rows, known, replaces_vintages) and wines.size == known.size
  require every at, wine in known {
    wine_key(wines[at]) == wine_key(wine)
      or (replaces_vintages and succeeds_to(wine_key(wines[at]), wine_key(wine), rows, known))
  }

  claim is_new(key, rows, wines, replaces_vintages)

  if offers(rows, key) {
    newness_goes_by_vintages(key, rows, known, rows, wines, replaces_vintages)
  }
}

// Whether a key is new only depends on which of its wine's vintages are known, listed and offered.
pub proof fn newness_goes_by_vintages(
  key: Key,
  rows: [Row],
  known: [Wine],
  other_rows: [Row],
  others: [Wine],
  replaces_vintages: Bool,
) {
  require every it: Key {
    if it.without_vintage() == key.without_vintage() {
      is_known(it, known) == is_known(it, others)
        and lists(rows, it) == lists(other_rows, it)
        and offers(rows, it) == offers(other_rows, it)
    }
  }

  claim is_new(key, rows, known, replaces_vintages)
    == is_new(key, other_rows, others, replaces_vintages)

  prove every older: Key {
    comes_next(key, older, rows, known) == comes_next(key, older, other_rows, others)
  }

  prove every older: Key {
    succeeds_to(key, older, rows, known) == succeeds_to(key, older, other_rows, others)
  }
}

proof fn earned_places_are_apart(places: Map<Key, Size>, rows: [Row], known: [Wine]) {
  require are_earned(places, rows, known, true)
  require every wine in known { places.has(wine_key(wine)) }
  claim are_places(places, rows, known, true)
}

proof fn pairs_succeed(vintages: Vintages, newer: Key, older: Key, rows: [Row], known: [Wine]) {
  require vintages.are_of(rows, known)
  claim if vintages.pair(newer, older) { succeeds_to(newer, older, rows, known) }
  claim if succeeds_to(newer, older, rows, known) { vintages.pair(newer, older) }
}
