import test_tabs { css }
import ../helpers {
  by_bottle, her_wines, in_wine, keep_example, open_cellar, open_labels, open_page, paste_list,
  pick, price_of, roux_list, shown,
}

with test_tabs

test "a grower is linked once for all his lines, and that's saved and undone with the paste" {
  tab = open_cellar(her_wines)
  paste_list(tab, by_bottle(["Roux;Morgon 2025;6;10,50", "ROUX;Fleurie 2025;6;11,00"]))
  pick(tab, "Link Roux to one of my growers", "Domaine Faure")
  tab.click("Unlink Roux")
  expect shown(tab, ".grower-link .said") == ["“Roux” isn't one of your growers."]
  pick(tab, "Link Roux to one of my growers", "Domaine Roux")
  expect shown(tab, ".preview .name small")
    == ["Domaine Roux, 66,00 € / case of 6", "Domaine Roux, 63,00 € / case of 6"]
  tab.click("Use 2 lines")

  is_undone = each(false, true)
  if is_undone { tab.click("Undo") }
  tab.reload()
  paste_list(tab, by_bottle(["Roux;Chénas 2023;6;10,00"]))
  expect shown(tab, ".tally") == [if is_undone { "1 to check" } else { "1 unchanged" }]
  expect tab.is_visible("“Roux” is read as Domaine Roux.") == not is_undone
}

test "a link isn't saved if its grower is gone from the list, or the example that it led to is" {
  tab = open_page()
  paste_list(tab, by_bottle(["Lenoir;Brut;6;21,00", "Champagne Lenoir-Vasseur;Rosé;6;22,00"]))
  keep_example(tab)
  pick(tab, "Link Lenoir to one of my growers", "Champagne Lenoir-Vasseur")
  if each(false, true) {
    tab.click("Clear the example wines first")
  } else {
    tab.type("The list", "Domaine;Vin;Prix HT bouteille\nPetit;Brut;21\nPetit;Rosé;22")
  }

  tab.click("Use 2 lines")
  expect (tab.stored(:local, "ardoise") else "").contains(`"links":[]`)
}

test "a list of many growers has them in pages" {
  lines = List.filled_by(7, at => "Mas {at};Rouge;6;9,00")
  tab = open_cellar(her_wines)
  paste_list(tab, by_bottle([lines.join("\n")]))
  tab.click(css("[aria-label='Pages of growers'] button", text: "2"))
  pick(tab, "Link Mas 6 to one of my growers", "Domaine Roux")
  expect shown(tab, ".grower-link .said")
    == ["“Mas 5” isn't one of your growers.", "“Mas 6” is read as Domaine Roux."]
}

test "two lines that she links to one wine are repeats, and the dearer is used" {
  tab = open_cellar(her_wines)
  paste_list(tab, by_bottle([
    "Domaine Roux;Chénas Rouge 2023;6;10,00",
    "Domaine Roux;Chénas Rosé 2023;6;11,50",
  ]))
  expect shown(tab, ".note") == ["New", "New"] and tab.count(css(".said")) == 0
  pick(tab, "Link Chénas Rouge 2023 to one of my wines", "Chénas 2023")
  expect shown(tab, ".tally") == ["1 new, 1 unchanged"]
  pick(tab, "Link Chénas Rosé 2023 to one of my wines", "Chénas 2023")
  expect shown(tab, ".note, .said") == [
    "Left out It's on another line too, which is no cheaper, so that one is used.",
    "“Chénas Rouge 2023” is read as Chénas 2023.",
    "Changed A bottle used to cost 10,00 €.",
    "“Chénas Rosé 2023” is read as Chénas 2023.",
  ]

  tab.click("Use 1 line")
  expect tab.count(css(".price")) == 6 and price_of(tab, "Chénas 2023") == "22,90 €"
}

test "a magnum, or a line with no vintage, can't be linked to her bottle of Morgon 2024" {
  tab = open_cellar(her_wines)
  paste_list(tab, by_bottle([
    "Domaine Roux;Morgon Rouge 2024;1 magnum;21,50",
    "Domaine Roux;Morgon Rouge;6;9,70",
  ]))
  expect shown(tab, ".note") == ["New", "New"] and tab.count(css(".wine-link")) == 0
}

test "a linked wine keeps its lock and ladder, and a linked grower's new wine pays his freight" {
  tab = open_page()
  paste_list(tab, by_bottle(["Lenoir;Brut Rés.;6;21,00", "Lenoir;Blanc de Blancs;6;24,00"]))
  keep_example(tab)
  expect shown(tab, ".said, .note") == ["“Lenoir” isn't one of your growers.", "New", "New"]
  pick(tab, "Link Lenoir to one of my growers", "Champagne Lenoir-Vasseur")
  pick(tab, "Link Brut Rés. to one of my wines", "Brut Réserve")
  expect shown(tab, ".missing li")
    == ["Champagne Lenoir-Vasseur: Brut Tradition, Brut Tradition · Magnum"]

  tab.click("Use 2 lines")
  expect in_wine(tab, "Brut Réserve", ".cost, .price") == "22,05 €|34,00 €"
  expect in_wine(tab, "Blanc de Blancs", ".cost, .price") == "25,05 €|46,00 €"
  tab.click("Ladders")
  expect shown(tab, "[aria-label=Champagne] .blocking strong") == ["34,00 €"]
}

test "she can change her mind about a remembered link, which is forgotten once the list is used" {
  list = ["Domaine Roux;Les Charmes 2024;6;9,70"]
  tab = open_cellar(her_wines)
  paste_list(tab, by_bottle(list))
  pick(tab, "Link Les Charmes 2024 to one of my wines", "Morgon 2024")
  tab.click("Use 1 line")

  paste_list(tab, by_bottle(list))
  tab.click("Unlink Les Charmes 2024")
  expect shown(tab, ".note") == ["New"]
  pick(tab, "Link Les Charmes 2024 to one of my wines", "Chénas 2023")
  tab.click("Use 1 line")

  paste_list(tab, by_bottle(list))
  expect shown(tab, ".note, .said") == ["Unchanged", "“Les Charmes 2024” is read as Chénas 2024."]
}

test "a suggestion that she doesn't accept links nothing" {
  tab = open_cellar(her_wines)
  paste_list(tab, by_bottle(roux_list))
  expect shown(tab, ".suggestion, .note") == ["Link to Domaine Roux", "To check", "To check"]
  tab.click("Use 2 lines")
  expect tab.has_text(css(".toasts"), "The list is in: 2 new.")
  expect tab.count(css(".price")) == 8
  expect (tab.stored(:local, "ardoise") else "").contains(`"links":[]`)
}

test "one click accepts a grower's suggestion and those that follow from it" {
  tab = open_cellar(her_wines)
  paste_list(tab, by_bottle(roux_list))
  if each(true, false) {
    tab.click("Accept all suggestions")
  } else {
    tab.click("Link to Domaine Roux, for Dom. Roux")
    tab.click("Link to Morgon Vieilles Vignes 2023, for Morgon VV 2024")
  }

  expect shown(tab, ".missing li, .tally") == ["Domaine Roux: Chénas 2023", "2 changed"]
  tab.click("Use 2 lines")
  expect tab.count(css(".price")) == 6
  expect in_wine(tab, "Morgon Vieilles Vignes 2024", ".today, .price") == "23,90 €|23,90 €"
  open_labels(tab)
  expect shown(tab, ".label") == ["Domaine Roux Morgon 2025 75 cl 28,67 €/L 21,50 €"]
  expect shown(tab, ".was") == ["Was 19,50 €"]
}

test "suggestions see through colours and St, and leave a new wine for her to add or not" {
  tab = open_cellar(her_wines)
  paste_list(tab, by_bottle([
    "Domaine Faure;St Joseph Rouge 2024;6;17,50",
    "Domaine Faure;St Joseph Blanc 2024;6;16,00",
    "Domaine Faure;Cornas Rouge 2022;6;30,00",
    "Domaine Faure;St Péray Blanc 2025;6;13,00",
  ]))
  adds_wines = each(true, false)
  if not adds_wines {
    tab.click("Add wines that I don't have")
    expect shown(tab, ".note")[1]
      == "To check Left out as it stands. You don't have this wine, so it isn't added."
    expect tab.is_disabled("Use 0 lines") and tab.count(css(".wine-link .picker")) == 4
  }

  expect shown(tab, ".suggestion")
    == ["Link to Saint-Joseph 2023", "Link to Saint-Joseph Blanc 2023", "Link to Cornas"]
  tab.click("Accept all suggestions")
  tab.click(if adds_wines { "Use 4 lines" } else { "Use 3 lines" })
  expect ["Saint-Joseph 2024", "Saint-Joseph Blanc 2024", "Cornas"].map(
    name => in_wine(tab, name, ".today, .price")
  ) == ["28,00 €|33,00 €", "30,00 €|30,00 €", "48,00 €|53,00 €"]
  expect tab.count(css(".price")) == if adds_wines { 7 } else { 6 }
  if adds_wines {
    expect in_wine(tab, "St Péray Blanc 2025", ".today, .price") == "–|26,00 €"
  }
}

test "on a phone, the notes and the choices have the preview's whole width" {
  tab = open_cellar(her_wines)
  tab.resize(360, 740)
  paste_list(tab, by_bottle([roux_list[0], "Domaine Faure;St Joseph Rouge 2024;6;17,50"]))
  expect shown(tab, ".wine-link")[0] == "“Dom. Roux” may be your Domaine Roux. Link him above."
  whole = tab.bounding_box("The list").width
  boxes = tab.bounding_boxes(css(".happens, .choice"))
  expect boxes.size == 5 and boxes.all(box => (box.width - whole).abs() < 2.0)
  expect not tab.overflows_horizontally(css(".paste .body"))
}
