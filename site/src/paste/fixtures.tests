// Names, wines and lists for the tests of pasting.
import ../rules/samples { bottle }
import ../rules/wine { Count, Wine }
import ./entries { Item, Reading }
import ./names { Name }
import ./pasting { Choices, Paste, paste_rows }
import ./rows { Row }
import ./sheet { read_sheet }

pub fn named(grower: Str, wine: Str) -> Name { Name { grower, wine, format: :bottle } }

pub fn roux(wine: Str) -> Name { named("Domaine Roux", wine) }

pub fn wines_named(names: [Name]) -> List<Wine> {
  List.filled_by(names.size, id => Wine {
    ..bottle(id, 1000),
    grower: names[id].grower,
    name: names[id].wine,
    format: names[id].format,
  })
}

// Reads a list with its columns as they're guessed. `grower` and `count` are what she gives for it.
pub fn items_in(list: Str, grower: Str = "", count: Count? = none) -> List<Item> {
  sheet = read_sheet(list)
  Reading { roles: sheet.roles, grower, count }.items_in(sheet)
}

pub fn rows_in(list: Str, grower: Str = "", count: Count? = none) -> List<Row> {
  items_in(list, grower: grower, count: count).map(item => item.row)
}

// As on the page, a list that raises a question does nothing.
pub fn paste(known: [Wine], list: Str, choices: Choices = Choices {}) -> Paste {
  sheet = read_sheet(list)
  reading = Reading { roles: sheet.roles }
  paste_rows(
    known,
    if reading.question(sheet) is none { reading.rows_of(sheet) } else { [] },
    choices,
  )
}
