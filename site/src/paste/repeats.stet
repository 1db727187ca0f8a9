// A list may offer one wine both by the bottle and by the case. The dearer is kept, so that the
// margin holds however it's bought.
import ../rules/wine { Cost }
import ./keys { Key }
import ./rows { Entry, Row, entry_key }

// Whether a bottle costs at least as much by `cost` as by `other`, if there is another.
pub spec fn covers(cost: Cost?, other: Cost?) -> Bool {
  theirs = other else return true
  cost is some(ours) and ours.amount * theirs.count >= theirs.amount * ours.count
}

pub spec fn has_no_repeats(rows: [Row]) -> Bool {
  every at, row in rows {
    every other_at, other in rows {
      if row is :entry(a) and other is :entry(b) and at != other_at { entry_key(a) != entry_key(b) }
    }
  }
}

// Whether the entry is this row's, though it may have its shelf price from another.
pub spec fn comes_from(entry: Entry, row: Row) -> Bool {
  row is :entry(own) and entry == Entry { ..own, price: entry.price }
}

pub fn without_duplicates(rows: [Row]) -> List<Row> {
  claim result.size == rows.size and has_no_repeats(result)
  claim every at, row in result {
    if row is :entry(entry) { comes_from(entry, rows[at]) }
  }

  // A row is used, or it names the one that's used instead, which is no cheaper.
  claim every at, row in rows {
    if row is :entry(entry) {
      used_at = if result[at] is :left_out(:duplicate(other)) { other } else { at }
      used_at < rows.size
        and result[used_at] is :entry(used)
        and entry_key(used) == entry_key(entry)
        and covers(used.cost, entry.cost)
    } else {
      result[at] == row
    }
  }

  kept = dearest_in(rows)
  List.filled_by(rows.size, at => {
    :entry(entry) = rows[at] else return rows[at]
    winner = kept.get(entry_key(entry)) else panic("each key has a dearest row")
    if winner.at == at { Row.entry(winner.entry) } else { Row.left_out(:duplicate(winner.at)) }
  })
}

data Kept { at: Size, entry: Entry }

spec fn are_dearest(kept: Map<Key, Kept>, rows: [Row], count: Int) -> Bool {
  count <= rows.size
    and (every key, winner in kept {
      winner.at < count
        and comes_from(winner.entry, rows[winner.at])
        and entry_key(winner.entry) == key
    })
    and (every at in 0..count {
      if rows[at] is :entry(entry) {
        kept.get(entry_key(entry)) is some(winner) and covers(winner.entry.cost, entry.cost)
      }
    })
}

fn dearest_in(rows: [Row]) -> Map<Key, Kept> {
  claim are_dearest(result, rows, rows.size)

  var kept = Map<Key, Kept>()
  for at, row in rows {
    invariant are_dearest(kept, rows, at)

    :entry(entry) = row else continue
    key = entry_key(entry)
    ours = Kept { at, entry }
    kept[key] = if kept.get(key) is some(rival) { dearer_of(rival, ours) } else { ours }
  }

  kept
}

// The first wins a tie. A winner that has no shelf price takes the other's.
fn dearer_of(first: Kept, second: Kept) -> Kept {
  claim (result.at == first.at and comes_from(result.entry, :entry(first.entry)))
    or (result.at == second.at and comes_from(result.entry, :entry(second.entry)))
  claim entry_key(result.entry) == entry_key(first.entry)
    or entry_key(result.entry) == entry_key(second.entry)
  claim covers(result.entry.cost, second.entry.cost)
  claim every cost: Cost? {
    if covers(first.entry.cost, cost) { covers(result.entry.cost, cost) }
  }

  (winner, loser) = if is_dearer(second.entry.cost, first.entry.cost) {
    (second, first)
  } else {
    (first, second)
  }

  Kept {
    at: winner.at,
    entry: Entry { ..winner.entry, price: winner.entry.price else loser.entry.price },
  }
}

pub fn is_dearer(cost: Cost?, rival: Cost?) -> Bool {
  ours = cost else return false
  theirs = rival else return true
  ours.amount * theirs.count > theirs.amount * ours.count
}
