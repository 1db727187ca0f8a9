// A wine that its grower's list passes over keeps last year's cost, which is easy to overlook.
import ../rules/wine { Wine, name_key }
import ./pasting { Outcome }
import ./rows { Row }

// The known wines that get no cost from the rows, of each grower who has one among them.
pub fn missing_from(rows: [Row], outcomes: [Outcome], known: [Wine]) -> List<Wine> {
  require outcomes.size == rows.size

  var spellings = Set<Text>(), costed = Set<Int>()
  for at, row in rows {
    :entry(entry) = row else continue
    if entry.cost is none { continue }
    if outcomes[at] is :known(wine, _, _) {
      costed.add(wine.id)
      spellings.add(wine.grower)
    } else {
      spellings.add(entry.grower)
    }
  }

  growers = Set.of(spellings.keys().map(grower => name_key(grower)))
  known.filter(wine => not costed.has(wine.id) and growers.has(name_key(wine.grower)))
}
