// The example in README.md works just as it's shown there.
import test_tabs
import ./helpers { mark_shelved, open_labels, open_page, paste_list, shown }

with test_tabs

const readme: Str = embed "../../README.md"

// The cells of each row of the table whose headings start this way.
fn table_under(headings: Str) -> List<List<Text>> {
  lines = readme.lines()
  rest =
    lines[(lines.find_where(line => line.starts_with(headings)) else panic("no such table")) + 2..]
  rest[..rest.find("") else rest.size].map(
    line => line.split('|').list().filter(cell => not cell.is_empty()).map(cell => "{cell.trim()}")
  )
}

test "the list in README.md gives the prices and the labels that it shows" {
  tab = open_page()
  paste_list(tab, readme.split_text("```")[1].trim())
  expect shown(tab, ".tally") == ["4 new"]
  tab.click("Use 4 lines")
  expect shown(tab, ".wine button, .cost, .today, .price")
    == table_under("| Wine |").flat_map(row => row)

  tab.click("Morgon 2025")
  expect shown(tab, ".workings li > :last-child")
    == ["10,50 €", "10,95 €", "17,67 €", "21,21 €", "21,50 €"]
  tab.click("Close")
  open_labels(tab)
  expect shown(tab, ".label") == table_under("| Grower |").map(row => row.join(" "))
  mark_shelved(tab)
  expect tab.is_visible("No price moves")
}
