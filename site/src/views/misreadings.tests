// Lists that are easy to misread, each pasted over wines that she already has.
import test_tabs { css }
import ../helpers { in_wine, open_cellar, paste_list, price_of, roux_wines, shown }

with test_tabs

const no_grower = "Left out It has no grower. Give one above."

test "a cost with no grower waits for one, and never reaches another grower's wine" {
  tab = open_cellar(roux_wines)
  paste_list(tab, "Vin;Colisage;Prix HT carton\nFAURE;;\nMorgon 2025;6;39,00")
  expect shown(tab, ".note") == ["Left out It has no cost or price.", no_grower]
  expect tab.is_disabled("Use 0 lines")

  tab.type(
    "The list",
    "Domaine Faure - Tarif 2027\nVin;Colisage;Prix HT carton\nMorgon 2025;6;39,00",
  )
  expect shown(tab, ".note") == [no_grower] and tab.is_disabled("Use 0 lines")
  expect tab.count(css(".missing")) == 0
  tab.type("Grower, where the list names none", "Faure")
  expect shown(tab, ".note") == ["New"]
  tab.click("Use 1 line")
  expect shown(tab, ".wine button, .price") == [
    "Morgon 2025", "13,50 €",
    "Gamay 2025", "11,50 €",
    "Morgon 2025", "21,50 €",
    "Fleurie 2025", "22,50 €",
  ]
}

test "a shelf price needs no grower, unless its line has a cost too" {
  tab = open_cellar(roux_wines)
  paste_list(tab, "Vin;Prix HT magnum;Prix actuel\nMorgon 2025;21,50;19,90")
  expect shown(tab, ".note") == [no_grower, no_grower]

  tab.type("The list", "Vin;Prix actuel\nMorgon 2025;19,90")
  tab.click("Use 1 line")
  expect in_wine(tab, "Morgon 2025", ".today") == "19,90 €"
}

test "a column of volumes gives a line its format, though its heading isn't known" {
  set_time_limit(120s)
  tab = open_cellar(roux_wines)
  paste_list(tab, "Domaine;Vin;Vol.;Colisage;Prix HT bouteille\nRoux;Fleurie 2025;13,5;6;11,20")
  expect tab.value("Column 3") == "ignored" and shown(tab, ".note") == ["Unchanged"]
  for heading in ["Vol.", "Taille", "Cont."] {
    tab.type(
      "The list",
      "Domaine;Vin;{heading};Colisage;Prix HT bouteille\nRoux;Fleurie 2025;37,5 cl;12;6,20",
    )
    expect tab.value("Column 3") == "volume"
    expect shown(tab, ".preview .name small, .note") == ["Roux, 74,40 € / 12 × 37,5 cl", "New"]
  }

  tab.click("Use 1 line")
  expect price_of(tab, "Fleurie 2025 · Half") == "12,50 €"
  expect price_of(tab, "Fleurie 2025") == "22,50 €"
}

test "“Prix HT Mg” is a magnum's cost" {
  tab = open_cellar(roux_wines)
  paste_list(tab, "Domaine;Vin;Colisage;Prix HT Mg\nRoux;Fleurie 2025;6;21,50")
  expect shown(tab, ".note") == ["New"]
  tab.click("Use 1 line")
  expect price_of(tab, "Fleurie 2025 · Magnum") == "41,00 €"
  expect price_of(tab, "Fleurie 2025") == "22,50 €"
}

fn far_note(cost: Str, replaced: Str) -> Text {
  "To check A bottle would cost {cost} € in place of {replaced} €. Are the format, the pack and the cost's column right?"
}

test "a cost that's far from the one that it replaces is marked, and can still be used" {
  set_time_limit(120s)
  tab = open_cellar(roux_wines)
  paste_list(tab, "Domaine;Vin;Prix d'achat HT;Marge HT bouteille\nRoux;Morgon 2025;10,50;5,75")
  expect shown(tab, ".note") == [far_note("5,75", "10,50")]

  cases: List<(Text, Text)> = [
    ("2025;8,40", "Changed A bottle used to cost 11,20 €."),
    ("2026;14,93", "Changed Replaces Fleurie 2025. A bottle used to cost 11,20 €."),
    ("2026;14,94", "{far_note("14,94", "11,20")} Replaces Fleurie 2025."),
    ("2025;8,39", far_note("8,39", "11,20")),
  ]
  for (line, note) in cases {
    tab.type("The list", "Domaine;Vin;Prix HT bouteille\nRoux;Fleurie {line}")
    expect shown(tab, ".note") == [note]
  }

  tab.click("Use 1 line")
  expect in_wine(tab, "Fleurie 2025", ".wine small") == "50,34 € / case of 6"
}

fn with_count_under(heading: Str) -> Text {
  "Domaine;Vin;{heading};Prix HT carton\nRoux;Morgon 2025;10;63,00"
}

test "a number of cases isn't taken for the bottles in one" {
  set_time_limit(120s)
  tab = open_cellar(roux_wines)
  paste_list(tab, with_count_under("Carton"))
  for heading in ["Carton", "Qté/carton", "Nb par colis", "Nb bouteilles carton"] {
    tab.type("The list", with_count_under(heading))
    expect tab.value("Column 3") == "pack"
  }

  for heading in ["Nombre de colis", "Quantité (carton)", "Stock (colis)", "Nb colis"] {
    tab.type("The list", with_count_under(heading))
    expect tab.value("Column 3") == "ignored"
    expect shown(tab, ".note") == ["Left out It doesn't say how many bottles the cost is for."]
  }

  tab.type("Pack, where the list gives none", "Case of 6")
  expect shown(tab, ".note") == ["Unchanged"]
}

fn with_last_column(heading: Str) -> Text {
  "Domaine;Vin;Colisage;Prix HT carton;{heading}\nRoux;Morgon 2025;6;63,00;48"
}

test "another figure isn't taken for today's price, so her limit holds" {
  set_time_limit(120s)
  tab = open_cellar(roux_wines, max_rise: "5")
  paste_list(tab, with_last_column("Prix de vente"))
  for heading in ["Prix de vente", "Prix actuel TTC (€)", "PV TTC"] {
    tab.type("The list", with_last_column(heading))
    expect tab.value("Column 5") == "price"
  }

  for heading in [
    "Unité de vente",
    "Prix de vente recommandé",
    "Prix de vente hors taxes",
    "Tarif actuel",
    "Prix TTC",
    "Stock actuel",
  ] {
    tab.type("The list", with_last_column(heading))
    expect tab.value("Column 5") == "ignored" and shown(tab, ".note") == ["Unchanged"]
  }

  tab.click("Use 1 line")
  expect in_wine(tab, "Morgon 2025", ".today, .price, .why") == "19,50 €|19,50 €|Capped"
}

test "with no headings, a case's cost isn't taken for today's price" {
  tab = open_cellar(roux_wines, max_rise: "5")
  paste_list(tab, "Roux;Morgon 2025;6;10,50;63,00\nRoux;Fleurie 2025;6;11,20;67,20")
  tab.click("A bottle")
  expect tab.value("Column 5") == "ignored" and shown(tab, ".note") == ["Unchanged", "Unchanged"]
  tab.click("Use 2 lines")
  expect shown(tab, ".price") == ["11,50 €", "19,50 €", "20,90 €"]
}
