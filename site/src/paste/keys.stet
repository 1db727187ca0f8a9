// What a wine is known by, however a list spells it.
import ../rules/wine { Format, Wine, name_key }
import ./words { is_year }

// Two wines are the same one if they have the same key.
pub data Key { grower: Text, name: Text, format: Format }

pub fn key_of(grower: Str, name: Str, format: Format) -> Key {
  Key { grower: name_key(grower), name: with_vintage_last(name_key(name)), format }
}

// Lists put the vintage anywhere in a name.
fn with_vintage_last(name: Str) -> Text {
  name.words().list().sorted_by(word => is_year(word)).join(" ")
}

pub fn wine_key(wine: Wine) -> Key { key_of(wine.grower, wine.name, wine.format) }

pub spec fn is_known(key: Key, known: [Wine]) -> Bool {
  any wine in known { wine_key(wine) == key }
}

// Whether no wine is there twice.
pub spec fn have_own_keys(wines: [Wine]) -> Bool {
  every i, a in wines {
    every j, b in wines { i == j or wine_key(a) != wine_key(b) }
  }
}

// It's none for a wine that has no vintage.
pub fn Key.without_vintage(self) -> Key? {
  claim if result is some(wine) { wine.grower == @grower and wine.format == @format }

  (name, some(year)) = @name.cut_last(' ') else return none
  if is_year(year) { Key { ..self, name } } else { none }
}

pub spec fn is_later_vintage(newer: Key, older: Key) -> Bool {
  newer.grower == older.grower
    and newer.format == older.format
    and older.name < newer.name
    and newer.without_vintage() is some(wine)
    and older.without_vintage() == wine
}

pub spec fn is_between(key: Key, older: Key, newer: Key) -> Bool {
  is_later_vintage(key, older) and is_later_vintage(newer, key)
}

pub spec fn are_distinct(keys: [Key]) -> Bool {
  every i, a in keys {
    every j, b in keys { i == j or a != b }
  }
}

pub fn own_places(keys: [Key]) -> Map<Key, Size> {
  claim every key in keys { result.has(key) }
  claim every key, at in result { at < keys.size and keys[at] == key }

  var places = Map<Key, Size>()
  for at, key in keys { places[key] = at }
  places
}

// Gathers the keys that differ only in their vintage.
pub fn by_wine(keys: [Key]) -> Map<Key, List<Key>> {
  claim every wine, group in result {
    every key in group { keys.has(key) and key.without_vintage() == wine }
  }

  claim every key in keys {
    if key.without_vintage() is some(wine) { result.get(wine) is some(group) and group.has(key) }
  }

  claim if are_distinct(keys) {
    every _, group in result { are_distinct(group) }
  }

  var groups = Map<Key, List<Key>>()
  for done, key in keys {
    invariant every it, group in groups {
      (every other in group { keys[..done].has(other) and other.without_vintage() == it })
        and (are_distinct(group) or not are_distinct(keys))
    }

    wine = key.without_vintage() else continue
    groups.get_or_insert(wine, []).push(key)
  }

  groups
}
