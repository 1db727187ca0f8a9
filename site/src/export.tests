import ./paste/fixtures { paste }
import ./rules/samples { book_of, bottle }
import ./rules/wine { Wine }

fn two_wines() -> pricing.Book {
  book_of([
    Wine { ..bottle(1, 750), name: "Côte; \"Py\"", shelf: 1490 },
    Wine { ..bottle(2, 60_000), name: "=Clos", format: :magnum },
  ])
}

test "the file quotes its cells, and holds no formula" {
  expect to_csv(two_wines().reprice().lines).split_text("\r\n") == [
    "\u{feff}Grower;Wine;Volume;Old price;Shelf price;Moved",
    `"Roux";"Côte; ""Py""";"75 cl";"14,90";"14,90";"no"`,
    `"Roux";"'=Clos";"1,5 L";"";"1199,90";"yes"`,
    "",
  ]
}

test "the file can be pasted back as today's prices" {
  book = book_of([
    Wine { ..bottle(1, 750), name: "Côte; \"Py\"" },
    Wine { ..bottle(2, 60_000), format: :magnum },
  ])
  wines = paste(book.cellar.wines, to_csv(book.reprice().lines)).wines
  expect wines.map(wine => wine.shelf) == [1490, 119_990]
}
