// The new list as rows for a spreadsheet or a till.
import csv
import ./rules/money
import ./rules/pricing { Line }

// The headings are ones that the paste dialog knows, so the list can be pasted back.
pub fn rows(lines: [Line]) -> List<List<Text>> {
  var table: List<List<Text>> = [["Grower", "Wine", "Volume", "Old price", "Shelf price", "Moved"]]
  for line in lines {
    wine = line.wine
    old_price = wine.shelf.map(price => number(price)) else ""
    table.push([
      wine.grower,
      wine.name,
      wine.format.volume,
      old_price,
      number(line.price),
      if line.has_moved() { "yes" } else { "no" },
    ])
  }

  table
}

// A spreadsheet would take a number with spaces in it for text.
fn number(cents: Int) -> Text { money.figure(cents).replace("\u{a0}", "") }

// French spreadsheets expect semicolons, and Excel needs the byte-order mark to get accents right.
pub fn to_csv(lines: [Line]) -> Text {
  var writer = csv.Writer.for_people(';')
  for row in rows(lines) { writer.write_row(row) }
  "\u{feff}{writer.take_text()}"
}
