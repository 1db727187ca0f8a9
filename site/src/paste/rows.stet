// What a list says about one wine, or why that can't be used. Each step of a paste works on these.
import ../rules/money { Amount }
import ../rules/wine { Cost, Count, Format }
import ./keys { Key, key_of }
import ./names { Name }

// It has a cost, a price or both. `grower` is empty if the whole list names none.
pub data Entry {
  grower: Text,
  name: Text,
  format: Format,
  cost: Cost?,
  price: Amount?,
  // The cost is one bottle's, and nothing says how many bottles there are to a pack.
  keeps_pack: Bool = false,
  // A bottle's cost that the line also gives, though it's the pack's that is used.
  unused_cost: Amount? = none,
} where not keeps_pack or cost?.count == 1

pub type Problem =
  | too_many_cells
  | too_few_cells
  | other_headings
  | under_format(Format)
  | no_name
  | no_grower
  | no_figures
  | no_count
  | other_count(Count)
  | bottle_or_pack
  | second_cost
  | bad_pack(Text)
  | bad_volume(Text)
  | bad_amount(Text)
  | wrong_tax(Text)
  | unknown_wine
  | several_growers
  // It would be a new wine, and she has asked for none.
  | not_stocked
  // It has the name of the known vintage that's later than any in the list.
  | outdated(by: Text)
  // `of` is the place of the row that's used instead.
  | duplicate(of: Size)

pub type Row = entry(Entry) | left_out(Problem)

pub fn entry_name(entry: Entry) -> Name {
  Name { grower: entry.grower, wine: entry.name, format: entry.format }
}

pub fn entry_key(entry: Entry) -> Key { key_of(entry.grower, entry.name, entry.format) }

// Whether the entry has all that a new wine needs.
pub spec fn is_offer(entry: Entry) -> Bool {
  entry.cost is not none and not entry.grower.is_empty()
}

pub spec fn offers(rows: [Row], key: Key) -> Bool {
  any row in rows {
    row is :entry(entry) and entry_key(entry) == key and is_offer(entry)
  }
}

pub spec fn lists(rows: [Row], key: Key) -> Bool {
  any row in rows { row is :entry(entry) and entry_key(entry) == key }
}

pub fn listed_keys(rows: [Row]) -> Set<Key> {
  claim every row in rows {
    if row is :entry(entry) { result.has(entry_key(entry)) }
  }

  claim every key in result { lists(rows, key) }

  var listed = Set<Key>()
  for row in rows {
    if row is :entry(entry) { listed.add(entry_key(entry)) }
  }

  listed
}
