// How the page reads a list's columns: the wine, the format, the pack, the cost and the shelf
// price.
import test_tabs { BrowserTab, css }
import ../helpers {
  in_wine, keep_example, mark_shelved, new_prices, open_cellar, open_labels, open_page, paste_list,
  price_of, roux_wines, shown,
}

with test_tabs

test "white, red and rosé are three wines, whether or not the name has the colour" {
  white = each("Sancerre", "Sancerre Blanc")
  list = """
    Domaine;Appellation;Couleur;Millésime;Colisage;Prix HT carton;Prix actuel TTC
    Roux;{white};Blanc;2025;6;72,00;23,90
    Roux;Sancerre;Rouge;2025;6;84,00;28,00
    Roux;Sancerre;Rosé;2025;6;66,00;21,90
    """
  tab = open_page()
  paste_list(tab, list)
  expect shown(tab, ".tally") == ["3 new"]
  tab.click("Use 3 lines")
  expect new_prices(tab) == [
    "Sancerre Rosé 2025 at 21,90 €",
    "Sancerre Blanc 2025 at 23,90 €",
    "Sancerre Rouge 2025 at 28,00 €",
  ]
  open_labels(tab)
  expect tab.is_visible("No price moves") and tab.count(css(".label")) == 0
}

test "two vintages under “Mill.” are two wines" {
  tab = open_page()
  paste_list(
    tab,
    "Domaine;Vin;Mill.;Colisage;Prix HT carton\nRoux;Morgon;2023;6;64,20\nRoux;Morgon;2024;6;58,20",
  )
  expect shown(tab, ".tally") == ["2 new"]
  tab.click("Use 2 lines")
  expect new_prices(tab) == ["Morgon 2024 at 19,50 €", "Morgon 2023 at 21,50 €"]
}

test "a wine whose price is still to come doesn't lose the lines beneath it" {
  list = """
    Domaine;Vin;Colisage;Prix HT carton
    Domaine Roux;Morgon 2024;carton de 6;58,20
    Domaine Roux;Cuvée Marie;carton de 6;Prix à venir
    Domaine Roux;Fleurie 2024;carton de 6;66,00
    """
  tab = open_page()
  paste_list(tab, list)
  expect shown(tab, ".note")
    == ["Left out “Prix à venir” isn't an amount in euros and cents.", "New", "New"]
  expect shown(tab, ".preview .name")[0]
    == "Domaine Roux · Cuvée Marie · carton de 6 · Prix à venir"
  expect shown(tab, ".preview .figure").filter(it => it.contains("€")) == ["9,70 €", "11,00 €"]
}

const magnum_headings = "Domaine;Vin;Colisage;Prix HT bouteille;Prix HT magnum"

test "each cost in a column of magnums is a wine of its own" {
  tab = open_page()
  paste_list(
    tab,
    "{magnum_headings}\nRoux;Morgon 2024;6;9,70;21,50\nRoux;Fleurie 2024;6;11,00;\nRoux;Chénas 2024;6;;21,50",
  )
  expect shown(tab, ".tally") == ["4 new"]
  expect shown(tab, ".preview .name small") == [
    "Roux, 58,20 € / case of 6",
    "Roux, 21,50 € / magnum",
    "Roux, 66,00 € / case of 6",
    "Roux, 21,50 € / magnum",
  ]

  tab.click("Use 4 lines")
  expect new_prices(tab) == [
    "Morgon 2024 at 19,50 €",
    "Fleurie 2024 at 21,90 €",
    "Morgon 2024 · Magnum at 41,00 €",
    "Chénas 2024 · Magnum at 41,00 €",
  ]
  expect shown(tab, ".cost") == ["10,15 €", "11,45 €", "22,40 €", "22,40 €"]
}

test "a line's shelf price stays with its bottle, and the same list again changes neither wine" {
  list = "{magnum_headings};Prix actuel TTC\nRoux;Morgon 2024;6;9,70;21,50;18,50"
  tab = open_page()
  paste_list(tab, list)
  expect shown(tab, ".tally") == ["2 new"]
  tab.click("Use 2 lines")
  expect shown(tab, ".today, .price") == ["18,50 €", "19,50 €", "–", "41,00 €"]

  mark_shelved(tab)
  paste_list(tab, list)
  expect shown(tab, ".tally") == ["2 unchanged"]
  tab.click("Use 2 lines")
  expect tab.is_visible("No price moves") and tab.count(css(".label")) == 0
}

test "a format's column can be chosen by hand, and the preview says which format is left out" {
  tab = open_page()
  paste_list(
    tab,
    "Domaine;Vin;Colisage;Prix HT bouteille;Prix HT carton magnum\nRoux;Morgon;6;9,70;21,50\nRoux;Morgon;6;;22,50",
  )
  expect shown(tab, ".tally") == ["1 left out, 1 new"]
  tab.type("Column 5", "Cost per magnum")
  expect shown(tab, ".tally") == ["1 left out, 2 new"]
  expect shown(tab, ".preview .name small")
    == ["Magnum", "Roux, 58,20 € / case of 6", "Roux, 22,50 € / magnum"]
}

test "“Prix HT Mg” is a magnum's cost" {
  tab = open_cellar(roux_wines)
  paste_list(tab, "Domaine;Vin;Colisage;Prix HT Mg\nRoux;Fleurie 2025;6;21,50")
  expect shown(tab, ".note") == ["New"]
  tab.click("Use 1 line")
  expect price_of(tab, "Fleurie 2025 · Magnum") == "41,00 €"
  expect price_of(tab, "Fleurie 2025") == "22,50 €"
}

test "a column of volumes gives a line its format, though its heading isn't known" {
  set_time_limit(120s)
  tab = open_cellar(roux_wines)
  paste_list(tab, "Domaine;Vin;Vol.;Colisage;Prix HT bouteille\nRoux;Fleurie 2025;13,5;6;11,20")
  expect tab.value("Column 3") == "ignored" and shown(tab, ".note") == ["Unchanged"]
  for heading in ["Vol.", "Taille", "Cont."] {
    tab.type(
      "The list",
      "Domaine;Vin;{heading};Colisage;Prix HT bouteille\nRoux;Fleurie 2025;37,5 cl;12;6,20",
    )
    expect tab.value("Column 3") == "volume"
    expect shown(tab, ".preview .name small, .note") == ["Roux, 74,40 € / 12 × 37,5 cl", "New"]
  }

  tab.click("Use 1 line")
  expect price_of(tab, "Fleurie 2025 · Half") == "12,50 €"
  expect price_of(tab, "Fleurie 2025") == "22,50 €"
}

fn with_count_under(heading: Str) -> Text {
  "Domaine;Vin;{heading};Prix HT carton\nRoux;Morgon 2025;10;63,00"
}

test "a number of cases isn't taken for the bottles in one" {
  set_time_limit(120s)
  tab = open_cellar(roux_wines)
  paste_list(tab, with_count_under("Carton"))
  for heading in ["Carton", "Qté/carton", "Nb par colis", "Nb bouteilles carton"] {
    tab.type("The list", with_count_under(heading))
    expect tab.value("Column 3") == "pack"
  }

  for heading in ["Nombre de colis", "Quantité (carton)", "Stock (colis)", "Nb colis"] {
    tab.type("The list", with_count_under(heading))
    expect tab.value("Column 3") == "ignored"
    expect shown(tab, ".note") == ["Left out It doesn't say how many bottles the cost is for."]
  }

  tab.type("Pack, where the list gives none", "Case of 6")
  expect shown(tab, ".note") == ["Unchanged"]
}

test "under “Prix HT carton”, a line that only says “Bouteille” has no count" {
  tab = open_page()
  paste_list(
    tab,
    "Domaine;Vin;Format;Prix HT carton\nRoux;Morgon 2024;Bouteille;58,20\nRoux;Morgon 2024;1 magnum;21,50",
  )
  expect shown(tab, ".note") == ["Left out It doesn't say how many bottles the cost is for.", "New"]
  expect shown(tab, ".preview .name small").last() == "Roux, 21,50 € / magnum"

  tab.type("Pack, where the list gives none", "Case of 6")
  expect shown(tab, ".preview .name small")
    == ["Roux, 58,20 € / case of 6", "Roux, 21,50 € / magnum"]
  expect shown(tab, ".preview .figure") == ["9,70 €", "–", "21,50 €", "–"]
}

test "under the example list's “Prix HT du colis”, “bouteille” is one bottle" {
  tab = open_page()
  tab.click("Paste costs")
  tab.click("Try an example list")
  expect in_wine(tab, "Riesling Grand Cru 2021", "small, .figure")
    == "Domaine Weisskopf, 19,80 € / bottle|19,80 €|36,00 €"
}

fn with_last_column(heading: Str) -> Text {
  "Domaine;Vin;Colisage;Prix HT carton;{heading}\nRoux;Morgon 2025;6;63,00;48"
}

test "another figure isn't taken for today's price, so her limit holds" {
  set_time_limit(120s)
  tab = open_cellar(roux_wines, max_rise: "5")
  paste_list(tab, with_last_column("Prix de vente"))
  for heading in ["Prix de vente", "Prix actuel TTC (€)", "PV TTC"] {
    tab.type("The list", with_last_column(heading))
    expect tab.value("Column 5") == "price"
  }

  for heading in [
    "Unité de vente",
    "Prix de vente recommandé",
    "Prix de vente hors taxes",
    "Tarif actuel",
    "Prix TTC",
    "Stock actuel",
  ] {
    tab.type("The list", with_last_column(heading))
    expect tab.value("Column 5") == "ignored" and shown(tab, ".note") == ["Unchanged"]
  }

  tab.click("Use 1 line")
  expect in_wine(tab, "Morgon 2025", ".today, .price, .why") == "19,50 €|19,50 €|Capped"
}

test "with no headings, a case's cost isn't taken for today's price" {
  tab = open_cellar(roux_wines, max_rise: "5")
  paste_list(tab, "Roux;Morgon 2025;6;10,50;63,00\nRoux;Fleurie 2025;6;11,20;67,20")
  tab.click("A bottle")
  expect tab.value("Column 5") == "ignored" and shown(tab, ".note") == ["Unchanged", "Unchanged"]
  tab.click("Use 2 lines")
  expect shown(tab, ".price") == ["11,50 €", "19,50 €", "20,90 €"]
}

// The example has this wine on the shelf at 18,50 €.
fn paste_advice() -> BrowserTab {
  tab = open_page()
  paste_list(tab, "Domaine;Vin;Colisage;Prix HT carton;PVC\nClos Aubépin;Morgon 2024;6;63,00;21,50")
  keep_example(tab)
  tab
}

test "a grower's advice isn't taken for today's price, so the wine gets its label" {
  tab = paste_advice()
  expect tab.value("Column 5") == "ignored"
  tab.click("Use 1 line")
  tab.type("Find a wine", "Morgon 2024")
  expect shown(tab, ".today, .price")[..2] == ["18,50 €", "21,50 €"]
  open_labels(tab)
  expect shown(tab, ".labels li").count(
    label => label.contains("Morgon 2024")
      and label.contains("21,50 €")
      and label.contains("Was 18,50 €")
  ) == 1
}

test "she can still take a grower's advice for today's price" {
  tab = paste_advice()
  tab.type("Column 5", "Today's shelf price")
  expect in_wine(tab, "Morgon 2024", ".figure") == "10,50 €|21,50 €"
}

fn with_cost_under(heading: Str, cost: Str) -> Text {
  "Domaine;Vin;Colisage;{heading}\nRoux;Morgon 2025;6;{cost}"
}

test "only some words for a bottle or a case say what a cost is for" {
  set_time_limit(120s)
  tab = open_cellar(roux_wines)
  tab.click("Paste costs")
  for (word, cost) in [("btl", "10,50"), ("col", "10,50"), ("pack", "63,00")] {
    tab.type("The list", with_cost_under("Prix HT {word}", cost))
    expect shown(tab, ".question p, .note") == ["Unchanged"]
  }

  for word in ["bt", "flacon", "ctn", "box"] {
    tab.type("The list", with_cost_under("Prix HT {word}", "10,50"))
    expect shown(tab, ".question p, .note")
      == ["Is “Prix HT {word}” the cost of a bottle, or of the whole pack?"]
  }
}
