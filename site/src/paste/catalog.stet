// Her growers and her wines, as a list's names can be linked to them.
import ../rules/wine { Format, Wine, name_key }
import ./links { can_link }
import ./names { Cuvee, Name, cuvee_of, wine_name }
import ./rows { Row }

// One grower's cuvées in one format, each by the name of her latest vintage.
pub type Range = Map<Cuvee, Name>

// `growers` has her spelling of each, by his key.
pub type Catalog {
  pub readonly growers: Map<Text, Text>,
  pub readonly ranges: Map<(Text, Format), Range>,
}

pub fn Catalog.new(wines: [Wine]) -> Catalog {
  var growers = Map<Text, Text>(), ranges = Map<(Text, Format), Range>()
  keyed = wines.map(wine => (wine_name(wine).key(), wine_name(wine)))
  for (key, name) in keyed.sorted_by(((it, _)) => it.name) {
    growers[key.grower] = name.grower
    ranges.get_or_insert((key.grower, key.format), Map())[cuvee_of(key)] = name
  }

  Catalog { growers, ranges }
}

// Her wines that have this one's grower and format.
fn Catalog.range_for(self, cuvee: Cuvee) -> read Range? {
  @ranges.get((cuvee.undated.grower, cuvee.undated.format))
}

// The wines that a line can be linked to. There are none if it's hers already.
pub fn Catalog.choices_for(self, name: Name) -> List<Name> {
  cuvee = name.cuvee()
  range = @range_for(cuvee) else return []
  if name.grower.is_empty() or range.has(cuvee) { return [] }
  range.filter((hers, _) => can_link(cuvee, hers)).values()
}

// The rows' growers who aren't hers, each as he's first spelled.
pub fn Catalog.strangers_in(self, rows: [Row]) -> List<Text> {
  var spellings = Set<Text>(), strangers = Map<Text, Text>()
  for row in rows {
    if row is :entry(entry) and not entry.grower.is_empty() { spellings.add(entry.grower) }
  }

  for grower in spellings {
    key = name_key(grower)
    if not @growers.has(key) { _ = strangers.get_or_insert(key, grower) }
  }

  strangers.values()
}
