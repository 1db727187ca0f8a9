// Last year's list mustn't bring back a vintage that a later one has taken over from.
import ../rules/wine { Wine }
import ./keys { Key, by_wine, is_known, is_later_vintage, own_places, wine_key }
import ./repeats { has_no_repeats }
import ./rows { Row, entry_key, listed_keys, lists }
import ./vintages { is_new }

// Whether `mine` is a later vintage than this one, and than any other of the wine in the list.
pub spec fn outdates(mine: Key, key: Key, rows: [Row]) -> Bool {
  is_later_vintage(mine, key)
    and (every row in rows {
      if row is :entry(entry) and entry_key(entry).without_vintage() == key.without_vintage() {
        is_later_vintage(mine, entry_key(entry))
      }
    })
}

// Whether it's a vintage that isn't known, of a wine that's known in a later one than any listed.
pub spec fn is_outdated(key: Key, rows: [Row], known: [Wine]) -> Bool {
  opaque
  (every wine in known { wine_key(wine) != key })
    and (any mine in known { outdates(wine_key(mine), key, rows) })
}

// Whether `current` has just those entries that may come in, each in its place.
pub spec fn are_current(
  current: [Row],
  rows: [Row],
  known: [Wine],
  replaces_vintages: Bool,
) -> Bool {
  current.size == rows.size
    and (every at, row in rows {
      if row is :entry(entry)
          and not (replaces_vintages and is_outdated(entry_key(entry), rows, known)) {
        current[at] == row
      } else {
        current[at] is :left_out(_)
      }
    })
}

pub fn without_outdated(rows: [Row], known: [Wine], replaces_vintages: Bool) -> List<Row> {
  claim are_current(result, rows, known, replaces_vintages)
  claim if has_no_repeats(rows) { has_no_repeats(result) }

  if not replaces_vintages { return rows }
  keys = known.map(wine => wine_key(wine))
  outdated = outdated_keys(rows, keys)
  prove every row in rows {
    if row is :entry(entry) {
      outdated.has(entry_key(entry)) == is_outdated(entry_key(entry), rows, known)
    }
  }

  rows.map(row => {
    key = key_in(row, rows) else return row
    mine = outdated.get(key) else return row
    Row.left_out(:outdated(known[mine].name))
  })
}

// For each listed vintage that isn't known, the place of the latest that is, if that outdates it.
fn outdated_keys(rows: [Row], keys: [Key]) -> Map<Key, Size> {
  claim every key, at in result {
    not keys.has(key) and at < keys.size and outdates(keys[at], key, rows)
  }

  claim every row in rows {
    if row is :entry(entry) and not keys.has(entry_key(entry)) {
      result.has(entry_key(entry))
        or (every mine in keys { not outdates(mine, entry_key(entry), rows) })
    }
  }

  listed = listed_keys(rows).keys()
  (ours, theirs, places) = (by_wine(keys), by_wine(listed), own_places(keys))
  var outdated = Map<Key, Size>()
  for done, key in listed {
    invariant every other, at in outdated {
      not keys.has(other) and at < keys.size and outdates(keys[at], other, rows)
    }

    invariant every other in listed[..done] {
      keys.has(other)
        or outdated.has(other)
        or (every mine in keys { not outdates(mine, other, rows) })
    }

    wine = key.without_vintage() else continue
    known = ours.get(wine) else continue
    latest = known.max_by(it => it.name) else panic("no group is empty")
    given = theirs.get(wine) else panic("each listed vintage is in a group")
    prove every mine in keys {
      if outdates(mine, key, rows) { mine.name <= latest.name }
    }

    prove every mine in keys {
      if outdates(mine, key, rows) {
        every it in given { it.name < mine.name }
      }
    }

    if places.has(key) or given.any(it => it.name >= latest.name) { continue }
    prove outdates(latest, key, rows)
    outdated[key] = places.get(latest) else panic("each known key has a place")
  }

  outdated
}

// A repeat is about the same wine as the row that stands for it.
fn key_in(row: Row, rows: [Row]) -> Key? {
  match row {
    :entry(entry) => entry_key(entry)
    :left_out(:duplicate(of)) if rows.get(of) is some(:entry(entry)) => entry_key(entry)
    :left_out(_) => none
  }
}

spec fn are_listed_in(rows: [Row], others: [Row]) -> Bool {
  every row in rows {
    if row is :entry(entry) { lists(others, entry_key(entry)) }
  }
}

pub proof fn same_keys_outdate_the_same(rows: [Row], others: [Row], known: [Wine]) {
  require are_listed_in(rows, others) and are_listed_in(others, rows)
  claim every key: Key {
    is_outdated(key, rows, known) == is_outdated(key, others, known)
  }
}

// A wine's unknown vintages are all outdated or none is, so leaving them out makes no other row
// new.
pub proof fn current_row_is_as_new(
  key: Key,
  current: [Row],
  rows: [Row],
  known: [Wine],
  wines: [Wine],
  replaces_vintages: Bool,
) {
  require are_current(current, rows, known, replaces_vintages)
  require lists(current, key) and not is_known(key, known)
  claim is_new(key, current, wines, replaces_vintages)
    == is_new(key, rows, wines, replaces_vintages)

  prove every at, row in rows {
    if row is :entry(entry) and entry_key(entry).without_vintage() == key.without_vintage() {
      current[at] == row
    }
  }

  vintages.newness_goes_by_vintages(key, current, wines, rows, wines, replaces_vintages)
}
