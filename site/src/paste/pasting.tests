import ../rules/money { Amount }
import ../rules/samples { book_of }
import ../rules/wine { Cost }
import ./fixtures { paste }

const morgon = Wine {
  id: 7,
  grower: "Clos Aubépin",
  name: "Morgon 2024",
  cost: Cost { amount: 5400, count: 6 },
  shelf: 1850,
  lock: 1850,
}

fn costs(lines: Str) -> Text { "Grower;Wine;Pack;Pack cost;Shelf price\n{lines}" }

test "a known wine gets its new cost however it's spelled, and its magnum is another wine" {
  after = paste(
    [morgon],
    costs("CLOS AUBEPIN;2024 morgon;12;116,40\nclos aubepin;Morgon 2024;magnum;22;41"),
  )
  expect after.wines == [
    Wine { ..morgon, cost: Cost { amount: 11_640, count: 12 } },
    Wine {
      id: 8,
      grower: "Clos Aubépin",
      name: "Morgon 2024",
      format: :magnum,
      cost: Cost { amount: 2200, count: 1 },
      shelf: 4100,
      pasted_shelf: 4100,
    },
  ]
}

test "a list of shelf prices needs no growers, unless two make the same wine" {
  prices = "Wine;Shelf price\nMorgon 2024;19\nFleurie;21"
  after = paste([morgon], prices)
  expect after.wines == [Wine { ..morgon, shelf: 1900, pasted_shelf: 1900 }]
  expect after.outcomes[1] == :left_out(:unknown_wine)
  expect paste([morgon, Wine { ..morgon, id: 8, grower: "Roux" }], prices).outcomes[0]
    == :left_out(:several_growers)
}

test "a new grower is spelled as the list first spells him" {
  after = paste([], costs("Mas Roux;Morgon;6;54\nMAS ROUX;Morgon;6;60\nmas roux;Fleurie;6;66"))
  expect after.wines.map(wine => wine.grower) == ["Mas Roux", "Mas Roux"]
}

expect paste([], "Wine;Pack;Pack cost\nMorgon;6;58").outcomes == [:left_out(:no_grower)]

fn problems_in(list: Str) -> List<Problem> {
  paste([morgon], list).outcomes
    .filter_map(it => if it is :left_out(problem) { problem } else { none })
}

test "a line with no grower is told so before its pack is read, or after, by how its list is headed" {
  expect problems_in("Grower;Wine;Pack;Pack cost\n;Morgon 2024;crate;58") == [:no_grower]
  expect problems_in("Grower;Wine;Shelf price\n;Morgon 2024;19") == [:no_grower]
  expect problems_in("Wine;Pack;Pack cost\nMorgon 2024;crate;58") == [:bad_pack("crate")]
  expect problems_in("Wine;Magnum cost;Shelf price\nMorgon 2024;22;soon")
    == [:no_grower, :no_grower]
}

test "a wine that's listed twice takes its dearer cost, and the price from either row" {
  after = paste([], costs("Roux;Morgon;12;108;19\nRoux;Morgon;bottle;9,50\nRoux;Morgon;6;56"))
  expect after.wines.map(wine => (wine.cost, wine.shelf))
    == [(Cost { amount: 950, count: 1 }, 1900)]
  expect after.outcomes.map(outcome => outcome == :left_out(:duplicate(1))) == [true, false, true]
}

test "a bottle that's too dear for a pack to hold comes in by itself" {
  costs_after = ["166 666,66", "166 666,67"].map(
    cost => paste(
      [morgon],
      "Grower;Wine;Bottle cost\nClos Aubépin;Morgon 2024;{cost}",
    ).wines[0].cost
  )
  expect costs_after
    == [Cost { amount: 99_999_996, count: 6 }, Cost { amount: 16_666_667, count: 1 }]
}

fn names_after(lines: Str, choices: Choices = Choices {}) -> List<(Int, Text)> {
  paste([morgon], costs(lines), choices).wines.map(wine => (wine.id, wine.name))
}

test "a newer vintage takes the place of the last, if that's the only way to read it" {
  newer = "Clos Aubépin;Morgon 2025;6;60"
  expect names_after(newer) == [(7, "Morgon 2025")]
  expect names_after(newer, Choices { replaces_vintages: false })
    == [(7, "Morgon 2024"), (8, "Morgon 2025")]
  expect names_after("{newer}\n;Morgon 2024;6;54") == [(7, "Morgon 2024"), (8, "Morgon 2025")]
  expect names_after("{newer}\n;Morgon 2026;6;62").size == 3
}

test "with new wines turned off, a vintage still takes over, and a new wine's repeat isn't misled" {
  choices = Choices { adds_wines: false }
  newer = "Clos Aubépin;Morgon 2025;6;60"
  expect names_after(newer, choices) == [(7, "Morgon 2025")]
  expect names_after("{newer}\n;Morgon 2024;6;54", choices) == [(7, "Morgon 2024")]
  expect paste([morgon], costs("Roux;Fleurie;6;60\nRoux;Fleurie;12;110"), choices).outcomes
    == List.filled(2, Outcome.left_out(:not_stocked))
}

test "an older vintage is left out if the list has none as late as hers, whose name is given" {
  older = "Clos Aubépin;Morgon 2019;6;90"
  both: List<(Int, Text)> = [(7, "Morgon 2024"), (8, "Morgon 2019")]
  expect names_after(older) == [(7, "Morgon 2024")]
  expect names_after(older, Choices { replaces_vintages: false }) == both
  expect names_after("{older}\n;Morgon 2024;;;18,50") == both
  expect names_after("{older}\n;Morgon 2024;6;épuisé") == [(7, "Morgon 2024")]
  expect names_after("Clos Aubépin;Morgon 2019;3 magnums;90") == both

  // A vintage that she has still gets its cost, and each line for another names her latest.
  library = Wine { ..morgon, id: 3, name: "Morgon 2015" }
  after = paste(
    [morgon, library],
    costs("{older}\n;Morgon 2019;1;20\n;Morgon 2020;;;30\n;Morgon 2015;6;99"),
  )
  expect after.outcomes[..3] == List.filled(3, Outcome.left_out(:outdated("Morgon 2024")))
  expect after.wines == [morgon, Wine { ..library, cost: Cost { amount: 9900, count: 6 } }]
}

test "a newer vintage leaves an old one alone, when the list still has the one between them" {
  library = Wine { ..morgon, id: 3, name: "Morgon 2015", shelf: 6000, lock: 6000 }
  after = paste([library, morgon], costs("Clos Aubépin;Morgon 2024;6;54\n;Morgon 2025;6;60"))
  expect after.wines.map(wine => (wine.name, wine.lock))
    == [("Morgon 2015", some(6000)), ("Morgon 2024", some(1850)), ("Morgon 2025", none)]
}

test "a list that comes again doesn't undo the repricing, unless that's asked for" {
  list = costs("Roux;Morgon;6;60;15")
  repriced = book_of(paste([], list).wines).shelved().cellar.wines
  expect repriced[0].shelf == 1990
  expect paste(repriced, list).outcomes == [:known(repriced[0], repriced[0], true)]
  expect paste(repriced, list, Choices { restores_prices: true }).wines[0].shelf == 1500

  expect paste(repriced, costs("Roux;Morgon;6;61;15")).wines[0].shelf == 1990
}

table DrawnName | text: Str {
  older         | "Morgon 2023"
  middle        | "MORGON 2024"
  newer         | "Morgon 2025"
  undated       | "Crémant"
}

data DrawnRow {
  is_roux: Bool,
  name: DrawnName,
  is_magnum: Bool,
  cost: Cost?,
  price: Amount?,
  lacks_pack: Bool,
}

fn DrawnRow.keeps_pack(self) -> Bool { @lacks_pack and @cost?.count == 1 }

fn DrawnRow.row(self) -> Row {
  @row_of(if @is_roux { "Roux" } else { "Petit" })
}

fn DrawnRow.row_of(self, grower: Str) -> Row {
  :entry(Entry {
    grower,
    name: @name.text,
    format: if @is_magnum { :magnum } else { :bottle },
    cost: @cost,
    price: @price,
    keeps_pack: @keeps_pack(),
  })
}

test "pasting the same list again changes nothing, before or after its prices are shelved" (
  earlier: List<DrawnRow>,
  drawn: List<DrawnRow>,
  replaces_vintages: Bool,
  adds_wines: Bool,
) {
  (rows, choices) = (drawn.map(row => row.row()), Choices { replaces_vintages, adds_wines })
  known = paste_rows([], earlier.map(row => row.row())).wines
  after = paste_rows(known, rows, choices)
  expect after.outcomes.size == rows.size
  expect after.wines[..known.size].map(wine => wine.id) == known.map(wine => wine.id)
  expect paste_rows(after.wines, rows, choices).wines == after.wines

  shelved = book_of(after.wines).shelved().cellar.wines
  expect paste_rows(shelved, rows, choices).wines == shelved
}

test "a list that comes again leaves the shelves alone, whatever costs have come in since" (
  drawn: List<DrawnRow>,
  since: List<DrawnRow>,
) {
  choices = Choices { replaces_vintages: false }
  (rows, costs_only) =
    (drawn.map(row => row.row()), since.map(row => DrawnRow { ..row, price: none }))
  first = paste_rows([], rows).wines
  later = paste_rows(first, costs_only.map(row => row.row()), choices).wines[..first.size]
  shelved = book_of(later).shelved().cellar.wines
  expect paste_rows(shelved, rows, choices).wines.map(wine => wine.shelf)
    == shelved.map(wine => wine.shelf)
}

// There are only a few prices, so that they often come again.
type FewPrices = Int where 1850 <= it <= 1852

type ShelfEvent =
  | set_by_hand(FewPrices)
  | pasted(cost: Cost?, price: FewPrices?, is_next_vintage: Bool, restores_prices: Bool)

test "a pasted shelf price is believed just when it's not the last one, or she asks for it" (
  events: List<ShelfEvent>,
) {
  var wine = copy morgon, year = 2024, today = 1850, last_pasted: Int? = none
  for event in events[..min(events.size, 50)] {
    match event {
      :set_by_hand(price) => (wine.shelf, today) = (price, price)
      :pasted(cost, price, is_next_vintage, restores_prices) => {
        if is_next_vintage and cost is not none { year += 1 }
        entry = Entry {
          grower: morgon.grower,
          name: "Morgon {year}",
          format: :bottle,
          cost,
          price: price.map(it => Amount(it)),
        }

        wine = paste_rows([wine], [:entry(entry)], Choices { restores_prices }).wines[0]
        if price is some(given) {
          if restores_prices or last_pasted != given { today = given }
          last_pasted = given
        }
      }
    }

    expect wine.shelf_price() == today
  }
}

test "the preview's outcomes are all that a paste does" (
  earlier: List<DrawnRow>,
  drawn: List<DrawnRow>,
) {
  known = paste_rows([], earlier.map(row => row.row())).wines
  after = paste_rows(known, drawn.map(row => row.row()))
  var wines = copy known
  for outcome in after.outcomes {
    match outcome {
      :added(wine) => wines.push(wine)
      :known(before, wine, _) => wines[wines.find(before) else panic("it's a known wine")] = wine
      :left_out(_) => {}
    }
  }

  expect wines == after.wines
  expect Set.of(wines.map(wine => wine.id)).size == wines.size
}

// The proofs leave these out, since only a backup that was edited by hand can have them.
test "a cellar that has one wine twice keeps both, and a second paste changes neither" (
  drawn: List<DrawnRow>,
  choices: Choices,
) {
  twin = Wine { ..morgon, grower: "Roux" }
  book = book_of([twin, Wine { ..twin, id: 8, grower: "ROUX", lock: none }], [[8, 7]])
  rows = drawn.map(row => row.row())
  once = with_list(book, rows, choices)
  expect once.cellar.ladders == book.cellar.ladders and once.cellar.wine(7)?.lock == 1850
  expect with_list(once, rows, choices) == once
}

fn DrawnRow.is_same_wine(self, other: DrawnRow) -> Bool {
  (@is_roux, @name, @is_magnum) == (other.is_roux, other.name, other.is_magnum)
}

fn DrawnRow.is_vintage_of(self, other: DrawnRow) -> Bool {
  (@is_roux, @is_magnum) == (other.is_roux, other.is_magnum)
    and @name != :undated
    and other.name != :undated
}

fn once_each(rows: [DrawnRow]) -> List<DrawnRow> {
  var distinct = List<DrawnRow>()
  for row in rows {
    if not distinct.any(other => other.is_same_wine(row)) { distinct.push(row) }
  }

  distinct
}

// The cost that a known wine gets from this row.
fn DrawnRow.cost_over(self, wine: DrawnRow) -> Cost? {
  (some(listed), some(had)) = (@cost, wine.cost) else return wine.cost
  total = listed.amount * had.count
  if @keeps_pack() and total <= max_amount {
    Cost { amount: total, count: had.count }
  } else {
    listed
  }
}

fn DrawnRow.as_wine(self) -> Row { DrawnRow { ..self, lacks_pack: false }.row() }

// A plain version of a paste, for what the proofs leave open: when a vintage takes over, and which
// shelf price a wine ends with. Neither list repeats a wine.
fn slow_paste(
  known: [DrawnRow],
  rows: [DrawnRow],
  replaces_vintages: Bool,
  adds_wines: Bool,
) -> List<DrawnRow> {
  leaving = known.filter(wine => not rows.any(row => row.is_same_wine(wine)))
  arriving =
    rows.filter(row => row.cost is not none and not known.any(wine => wine.is_same_wine(row)))
  var wines = copy known
  for row in rows {
    var place = known.find_where(wine => wine.is_same_wine(row))
    if replaces_vintages
        and arriving.filter(other => other.is_vintage_of(row)) == [row]
        and leaving.filter(wine => wine.is_vintage_of(row)) is [older]
        and Int(older.name) < Int(row.name)
        and not known.any(
          wine => wine.is_vintage_of(row) and Int(older.name) < Int(wine.name) < Int(row.name)
        ) {
      place = known.find(older)
    }

    is_outdated = replaces_vintages
      and known.any(
        wine => wine.is_vintage_of(row)
          and rows.all(other => not other.is_vintage_of(row) or Int(other.name) < Int(wine.name))
      )
    if place is some(at) {
      wines[at] = DrawnRow {
        ..row,
        cost: row.cost_over(known[at]),
        price: row.price else known[at].price,
      }
    } else if row.cost is not none and not is_outdated and adds_wines {
      wines.push(row)
    }
  }

  wines
}

fn entries_of(wines: [Wine]) -> List<Row> {
  wines.map(wine => Row.entry(Entry {
    grower: wine.grower,
    name: wine.name,
    format: wine.format,
    cost: wine.cost,
    price: wine.shelf.map(price => Amount(price)),
  }))
}

test "a paste gives the wines that a slow version does" (
  earlier: List<DrawnRow>,
  drawn: List<DrawnRow>,
  replaces_vintages: Bool,
  adds_wines: Bool,
) {
  (known, rows) = (once_each(earlier.filter(row => row.cost is not none)), once_each(drawn))
  wines = paste_rows([], known.map(row => row.row())).wines
  after = paste_rows(wines, rows.map(row => row.row()), Choices { replaces_vintages, adds_wines })
  expect entries_of(after.wines)
    == slow_paste(known, rows, replaces_vintages, adds_wines).map(row => row.as_wine())
}

test "with no grower, a shelf price goes to the one wine that has its name, and a cost to none" (
  earlier: List<DrawnRow>,
  drawn: List<DrawnRow>,
) {
  known = once_each(earlier.filter(row => row.cost is not none))
  rows = once_each(drawn.map(row => DrawnRow { ..row, is_roux: true }))
  meant = known.map(wine => {
    if known.any(other => other.is_same_wine(DrawnRow { ..wine, is_roux: not wine.is_roux })) {
      return wine
    }

    row = rows.first_where(it => it.is_same_wine(DrawnRow { ..wine, is_roux: true }))
      else return wine
    if row.cost is none { DrawnRow { ..wine, price: row.price else wine.price } } else { wine }
  })

  after =
    paste_rows(paste_rows([], known.map(row => row.row())).wines, rows.map(row => row.row_of("")))
  expect entries_of(after.wines) == meant.map(row => row.as_wine())
}
