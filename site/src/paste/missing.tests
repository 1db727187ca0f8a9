import ../example
import ./entries { Reading }
import ./merge { merge }
import ./sheet { read_sheet }

fn missing(text: Str) -> List<Text> {
  (pasted, known) = (read_sheet(text), example.book().cellar.wines.sorted_by(wine => wine.id))
  rows = Reading { roles: pasted.roles }.rows_of(pasted)
  missing_from(rows, merge(known, rows).outcomes, known).map(wine => wine.title())
}

fn of_aubepin(lines: Str) -> List<Text> {
  missing("Grower;Wine;Bottle cost;Shelf price\nCLOS AUBEPIN;{lines}")
}

const others: List<Text> = [
  "Beaujolais-Villages 2025",
  "Morgon Côte du Py 2023",
  "Morgon 2024 · Magnum",
]

test "a wine that gets a cost isn't missing, even if it's the same cost or a later vintage's" {
  expect of_aubepin("Morgon 2024;9,70") == others
  expect of_aubepin("Morgon 2025;10,50") == others
}

test "a wine is missing if its line only has a shelf price, or can't be read" {
  expect of_aubepin("Morgon 2024;9,70\n;Morgon Côte du Py 2023;;27") == others
  expect of_aubepin("Morgon 2024;9,70\n;Morgon Côte du Py 2023;épuisé") == others
}

test "a grower counts if he has any cost in the list, used or not" {
  expect of_aubepin("Fleurie 2024;11").size == 4
  expect of_aubepin("Morgon 2019;9").size == 4
  expect of_aubepin("Morgon 2024;;19").is_empty()
  expect missing("Wine;Bottle cost\nMorgon 2024;9,70").is_empty()
}
