// Tells which known wine a pasted row is about.
import ../rules/wine { Format, Wine, name_key }
import ./entries { Entry, Row }
import ./sheet { is_year }

// Two wines are the same one if they have the same key.
pub data Key { grower: Text, name: Text, format: Format }

// The vintage goes last, wherever in the name a list puts it.
pub fn dated_key(name: Str) -> Text {
  key = name_key(name)
  key.words().list().sorted_by(word => is_year(word)).join(" ")
}

pub fn wine_key(wine: Wine) -> Key {
  Key { grower: name_key(wine.grower), name: dated_key(wine.name), format: wine.format }
}

pub fn entry_key(entry: Entry) -> Key {
  Key { grower: name_key(entry.grower), name: dated_key(entry.name), format: entry.format }
}

// It's none for a wine that has no vintage.
pub fn Key.without_vintage(self) -> Key? {
  claim if result is some(wine) { wine.grower == @grower and wine.format == @format }

  (name, some(year)) = @name.cut_last(' ') else return none
  if is_year(year) { Key { ..self, name } } else { none }
}

pub spec fn lists(rows: [Row], key: Key) -> Bool {
  any row in rows { row is :entry(entry) and entry_key(entry) == key }
}

// Whether the entry has all that a new wine needs.
pub spec fn is_offer(entry: Entry) -> Bool {
  entry.cost is not none and not entry.grower.is_empty()
}

spec fn offers(rows: [Row], key: Key) -> Bool {
  any row in rows {
    row is :entry(entry) and entry_key(entry) == key and is_offer(entry)
  }
}

pub spec fn is_later_vintage(newer: Key, older: Key) -> Bool {
  newer.grower == older.grower
    and newer.format == older.format
    and older.name < newer.name
    and newer.without_vintage() is some(wine)
    and older.without_vintage() == wine
}

pub spec fn is_between(key: Key, older: Key, newer: Key) -> Bool {
  is_later_vintage(key, older) and is_later_vintage(newer, key)
}

// Whether `mine` is a later vintage than this one, and than any other of the wine in the list.
pub spec fn outdates(mine: Key, key: Key, rows: [Row]) -> Bool {
  is_later_vintage(mine, key)
    and (every row in rows {
      if row is :entry(entry) and entry_key(entry).without_vintage() == key.without_vintage() {
        is_later_vintage(mine, entry_key(entry))
      }
    })
}

// Whether the list offers the next vintage of a known wine, and no longer has the earlier.
spec fn succeeds_to(newer: Key, older: Key, rows: [Row], keys: [Key]) -> Bool {
  is_later_vintage(newer, older)
    and (every key in keys { not is_between(key, older, newer) })
    and offers(rows, newer)
    and not keys.has(newer)
    and not lists(rows, older)
}

// Each known key leads to a wine that has it. Any other key leads to the vintage before it, and no
// two of those lead to the same wine.
pub spec fn are_places(places: Map<Key, Size>, rows: [Row], keys: [Key]) -> Bool {
  (every key in keys { places.has(key) })
    and (every key, at in places {
      at < keys.size and (keys[at] == key or succeeds_to(key, keys[at], rows, keys))
    })
    and (every key, at in places {
      every other, other_at in places {
        at != other_at or key == other or keys[at] == key or keys[at] == other
      }
    })
}

// Which known wine each key stands for.
pub fn places_for(rows: [Row], keys: [Key], replaces_vintages: Bool) -> Map<Key, Size> {
  claim are_places(result, rows, keys)
  claim replaces_vintages or (every key, at in result { at < keys.size and keys[at] == key })

  var places = own_places(keys)
  if not replaces_vintages { return places }

  listed = listed_keys(rows)
  known = by_wine(keys)
  arriving = by_wine(offered_keys(rows).filter(key => not places.has(key)))

  // With several vintages on either side, it's not plain which follows which.
  for wine, newer in arriving {
    invariant every key in keys { places.has(key) }
    invariant every key, at in places {
      at < keys.size
        and (keys[at] == key
          or (succeeds_to(key, keys[at], rows, keys)
            and key.without_vintage() is some(it)
            and arriving.get(it) is some(group)
            and group == [key]))
    }

    vintages = known.get(wine) else continue
    ([old_key], [new_key]) = (vintages.filter(key => not listed.has(key)), newer) else continue
    if vintages.any(key => old_key.name < key.name < new_key.name) { continue }
    prove offers(rows, new_key) and not keys.has(new_key)
    prove not lists(rows, old_key) and keys.has(old_key)
    prove new_key.without_vintage() == wine and old_key.without_vintage() == wine
    prove if old_key.name < new_key.name { succeeds_to(new_key, old_key, rows, keys) }
    if old_key.name < new_key.name and places.get(old_key) is some(at) { places[new_key] = at }
  }

  places
}

// For each listed vintage that isn't known, the place of the latest that is, if that outdates it.
pub fn outdated_keys(rows: [Row], keys: [Key]) -> Map<Key, Size> {
  claim every key, at in result {
    not keys.has(key) and at < keys.size and outdates(keys[at], key, rows)
  }

  claim every row in rows {
    if row is :entry(entry) and not keys.has(entry_key(entry)) {
      result.has(entry_key(entry))
        or (every mine in keys { not outdates(mine, entry_key(entry), rows) })
    }
  }

  listed = listed_keys(rows).keys()
  (ours, theirs, places) = (by_wine(keys), by_wine(listed), own_places(keys))
  var outdated = Map<Key, Size>()
  for done, key in listed {
    invariant every other, at in outdated {
      not keys.has(other) and at < keys.size and outdates(keys[at], other, rows)
    }

    invariant every other in listed[..done] {
      keys.has(other)
        or outdated.has(other)
        or (every mine in keys { not outdates(mine, other, rows) })
    }

    wine = key.without_vintage() else continue
    known = ours.get(wine) else continue
    latest = known.max_by(it => it.name) else panic("no group is empty")
    given = theirs.get(wine) else panic("each listed vintage is in a group")
    prove every mine in keys {
      if outdates(mine, key, rows) { mine.name <= latest.name }
    }

    prove every mine in keys {
      if outdates(mine, key, rows) {
        every it in given { it.name < mine.name }
      }
    }

    if places.has(key) or given.any(it => it.name >= latest.name) { continue }
    prove outdates(latest, key, rows)
    outdated[key] = places.get(latest) else panic("each known key has a place")
  }

  outdated
}

fn own_places(keys: [Key]) -> Map<Key, Size> {
  claim every key in keys { result.has(key) }
  claim every key, at in result { at < keys.size and keys[at] == key }

  var places = Map<Key, Size>()
  for at, key in keys { places[key] = at }
  places
}

fn listed_keys(rows: [Row]) -> Set<Key> {
  claim every row in rows {
    if row is :entry(entry) { result.has(entry_key(entry)) }
  }

  claim every key in result { lists(rows, key) }

  var listed = Set<Key>()
  for row in rows {
    if row is :entry(entry) { listed.add(entry_key(entry)) }
  }

  listed
}

fn offered_keys(rows: [Row]) -> List<Key> {
  claim every key in result { offers(rows, key) }

  var offered = List<Key>()
  for row in rows {
    if row is :entry(entry) and entry.cost is not none and not entry.grower.is_empty() {
      offered.push(entry_key(entry))
    }
  }

  offered
}

// Gathers the keys that differ only in their vintage.
fn by_wine(keys: [Key]) -> Map<Key, List<Key>> {
  claim every wine, group in result {
    every key in group { keys.has(key) and key.without_vintage() == wine }
  }

  claim every key in keys {
    if key.without_vintage() is some(wine) { result.get(wine) is some(group) and group.has(key) }
  }

  var groups = Map<Key, List<Key>>()
  for key in keys {
    wine = key.without_vintage() else continue
    groups.get_or_insert(wine, []).push(key)
  }

  groups
}
