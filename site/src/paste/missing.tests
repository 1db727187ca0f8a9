import ../example
import ./fixtures { paste, rows_in }

fn missing(list: Str) -> List<Text> {
  known = example.book().cellar.wines.sorted_by(wine => wine.id)
  missing_from(rows_in(list), paste(known, list).outcomes, known).map(wine => wine.title())
}

fn of_aubepin(lines: Str) -> List<Text> {
  missing("Grower;Wine;Bottle cost;Shelf price\nCLOS AUBEPIN;{lines}")
}

const others: List<Text> = [
  "Beaujolais-Villages 2025",
  "Morgon Côte du Py 2023",
  "Morgon 2024 · Magnum",
]

test "a wine that gets a cost isn't missing, even if it's the same cost or a later vintage's" {
  expect of_aubepin("Morgon 2024;9,70") == others
  expect of_aubepin("Morgon 2025;10,50") == others
}

test "a wine is missing if its line only has a shelf price, or can't be read" {
  expect of_aubepin("Morgon 2024;9,70\n;Morgon Côte du Py 2023;;27") == others
  expect of_aubepin("Morgon 2024;9,70\n;Morgon Côte du Py 2023;épuisé") == others
}

test "a grower counts if he has any cost in the list, used or not" {
  expect of_aubepin("Fleurie 2024;11").size == 4
  expect of_aubepin("Morgon 2019;9").size == 4
  expect of_aubepin("Morgon 2024;;19").is_empty()
  expect missing("Wine;Bottle cost\nMorgon 2024;9,70").is_empty()
}
