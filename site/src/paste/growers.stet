// Says what becomes of a line that has no grower, and spells the growers of the others.
import ../rules/wine { Wine, name_key }
import ./keys { Key, wine_key }
import ./rows { Entry, Problem, Row, entry_key }

// A line that has no grower is turned away if it has a cost, which could be any grower's, or if its
// list has a column for growers. Any other only has a shelf price, and finds its wine by name.
//
// She's only told the first thing that's wrong with a line, so it matters when this is asked. The
// reader asks about what a row doesn't show: the column, and a cost in another of the line's rows.
// A row's own cost is asked about in the paste, once its pack and its figures have been read.
pub fn check_grower(grower: Str, has_cost: Bool = false, has_column: Bool = false) {
  if grower.is_empty() and (has_cost or has_column) { fail Problem.no_grower }
}

pub spec fn names_a_grower(rows: [Row]) -> Bool {
  any row in rows { row is :entry(entry) and not entry.grower.is_empty() }
}

fn of_any_grower(key: Key) -> Key { Key { ..key, grower: "" } }

// Whether the wine has the entry's name and format.
pub spec fn is_namesake(wine: Wine, entry: Entry) -> Bool {
  of_any_grower(wine_key(wine)) == of_any_grower(entry_key(entry))
}

// Whether `named` is the row with the grower of its namesakes, or is left out if they have several
// or it has a cost.
pub spec fn has_its_grower(row: Row, named: Row, known: [Wine]) -> Bool {
  :entry(entry) = row else return named == row
  if entry.cost is not none { return named == Row.left_out(:no_grower) }
  if every wine in known { not is_namesake(wine, entry) } { return named == row }
  if named is :entry(found) {
    return found == Entry { ..entry, grower: found.grower }
      and (every wine in known {
        if is_namesake(wine, entry) { wine.grower == found.grower }
      })
  }

  named == Row.left_out(:several_growers)
    and (any a in known {
      any b in known {
        is_namesake(a, entry) and is_namesake(b, entry) and a.grower != b.grower
      }
    })
}

// A list names the grower on all of its rows or on none. If on none, a shelf price gets the grower
// of the known wine that has its name.
pub fn with_growers(rows: [Row], known: [Wine]) -> List<Row> {
  claim result.size == rows.size
  claim if names_a_grower(rows) {
    result == rows
  } else {
    every at, row in rows { has_its_grower(row, result[at], known) }
  }

  if rows.any(row => row is :entry(entry) and not entry.grower.is_empty()) { return rows }
  by_wine = growers_by_wine(known)
  rows.map(row => with_grower(row, by_wine))
}

// Who makes the wines that have one name and format.
type Growers = one(Text) | several

spec fn are_growers_by_wine(by_wine: Map<Key, Growers>, known: [Wine]) -> Bool {
  (every wine in known {
    by_wine.get(of_any_grower(wine_key(wine))) is some(growers)
      and (if growers is :one(grower) { grower == wine.grower })
  })
    and (every key, growers in by_wine {
      any a in known {
        of_any_grower(wine_key(a)) == key
          and (growers is :one(_)
            or (any b in known { of_any_grower(wine_key(b)) == key and a.grower != b.grower }))
      }
    })
}

fn growers_by_wine(known: [Wine]) -> Map<Key, Growers> {
  claim are_growers_by_wine(result, known)

  var by_wine = Map<Key, Growers>()
  for done, wine in known {
    invariant are_growers_by_wine(by_wine, known[..done])

    key = of_any_grower(wine_key(wine))
    ours = Growers.one(wine.grower)
    by_wine[key] = if (by_wine.get(key) else ours) == ours { ours } else { :several }
  }

  by_wine
}

fn with_grower(row: Row, by_wine: Map<Key, Growers>) -> Row {
  :entry(entry) = row else return row
  check_grower(entry.grower, has_cost: entry.cost is not none) catch problem {
    return :left_out(problem)
  }

  growers = by_wine.get(of_any_grower(entry_key(entry))) else return row
  match growers {
    :one(grower) => :entry(Entry { ..entry, grower })
    :several => :left_out(:several_growers)
  }
}

// How each grower is spelled, by his key: as the known wines spell him, or else as the list first
// does. Freight goes by that spelling.
pub fn spellings_of(known: [Wine], rows: [Row]) -> Map<Text, Text> {
  claim every key, spelling in result { name_key(spelling) == key }
  claim every wine in known {
    result.get(name_key(wine.grower)) is some(spelling)
      and (any other in known { other.grower == spelling })
  }

  var spellings = Map<Text, Text>()
  for wine in known { spellings[name_key(wine.grower)] = wine.grower }
  for row in rows {
    if row is :entry(entry) {
      _ = spellings.get_or_insert(name_key(entry.grower), entry.grower)
    }
  }

  spellings
}
