// Her growers and her wines, as a list's names can be linked to them.
import ../rules/wine { Wine, name_key }
import ./entries { Row }

// `growers` has her spelling of each, by his key.
pub type Catalog { pub readonly growers: Map<Text, Text> }

pub fn Catalog.new(wines: [Wine]) -> Catalog {
  Catalog { growers: Map.of(wines, wine => (name_key(wine.grower), wine.grower)) }
}

// The rows' growers who aren't hers, each as he's first spelled.
pub fn Catalog.strangers_in(self, rows: [Row]) -> List<Text> {
  var spellings = Set<Text>(), strangers = Map<Text, Text>()
  for row in rows {
    if row is :entry(entry) and not entry.grower.is_empty() { spellings.add(entry.grower) }
  }

  for grower in spellings {
    key = name_key(grower)
    if not @growers.has(key) { _ = strangers.get_or_insert(key, grower) }
  }

  strangers.values()
}
