// The dialog itself: what it asks, the choices that it offers, and what becomes of the example.
import test_tabs { BrowserTab, css }
import ../helpers {
  by_bottle, her_wines, in_wine, keep_example, new_prices, open_cellar, open_page, paste_and_answer,
  paste_list, price_of, roux_wines, shown,
}

with test_tabs

test "the example list is previewed, and its new vintage keeps its place on the ladder" {
  tab = open_page()
  tab.click("Paste costs")
  expect tab.is_disabled("Use 0 lines")
  tab.click("Try an example list")
  expect shown(tab, ".tally") == ["1 left out, 3 new, 2 changed, 1 unchanged"]
  expect in_wine(tab, "Morgon 2025", ".figure, .note")
    == "10,50 €|18,50 €|Changed Replaces Morgon 2024. A bottle used to cost 9,70 €."
  expect shown(tab, ".note")[0] == "Left out “épuisé” isn't an amount in euros and cents."

  tab.click("Use 6 lines")
  expect tab.count(css(".price")) == 21
  tab.click("Ladders")
  expect shown(tab, "[aria-label=Beaujolais] .rung strong") == ["12,90 €", "21,50 €", "28,00 €"]
}

test "her own list replaces the example, and one Undo brings that back" {
  tab = open_page()
  paste_and_answer(tab, "Roux\tFleurie\tcase of twelve\t120\t17,90\nRoux\tFleurie\tmagnum\t21,10\t")
  tab.type("Column 5", "Today's shelf price")
  tab.click("Use 2 lines")

  // With carriage they cost 10,45 € and 22,00 €, which the steps take to 20,24 € and 40,01 €.
  expect shown(tab, ".cost, .today, .price")
    == ["10,45 €", "17,90 €", "20,50 €", "22,00 €", "–", "40,00 €"]
  expect shown(tab, ".step strong") == ["Carriage", "Margin", "Tax", "Price endings"]
  tab.click("Undo")
  expect tab.count(css(".price")) == 18
}

test "a second list adds to her own wines, and never clears them" {
  tab = open_page()
  paste_and_answer(tab, "Roux;Fleurie;12;120")
  tab.click("Use 1 line")
  tab.click("Paste costs")
  expect tab.value("The list") == ""
  tab.type("The list", "Wine;Current price\nfleurie;20,20\nChénas;19")
  expect shown(tab, ".tally") == ["1 left out, 1 changed"]
  tab.click("Use 1 line")
  expect in_wine(tab, "Fleurie", ".price, .why") == "20,20 €|Held"
}

test "a list that leaves things unsaid is asked about, and not guessed at" {
  tab = open_page()
  paste_list(tab, "Tarif 2027\nVin;Prix\nFleurie;120")
  expect shown(tab, ".titles") == ["Skipped, above the headings: Tarif 2027"]
  expect tab.is_visible("Choose the column that has the costs, or today's shelf prices.")
  tab.type("Column 2", "Cost of the pack")
  expect shown(tab, ".note") == ["Left out It doesn't say how many bottles the cost is for."]
  tab.type("Pack, where the list gives none", "Case of 12")
  expect shown(tab, ".note") == ["Left out It has no grower. Give one above."]
  tab.type("Grower, where the list names none", "Roux")

  // Neither closing the dialog nor mending a line loses her answers.
  tab.press("escape")
  tab.click("Paste costs")
  tab.type("The list", "Tarif 2027\nVin;Prix\nFleurie;132")
  keep_example(tab)
  tab.click("Use 1 line")
  expect in_wine(tab, "Fleurie", ".cost") == "11,45 €"
  expect price_of(tab, "Collioure 2023") == "24,50 €"
}

test "nothing can be used while two columns have the pack's cost" {
  tab = open_cellar(roux_wines)
  paste_list(
    tab,
    "Domaine;Vin;Colisage;Prix HT carton;Tarif carton\nRoux;Morgon 2025;6;63,00;66,00",
  )
  expect shown(tab, ".question p, .note")
    == ["Only one column can be “Cost of the pack”. Set the others to “Ignore”."]
  expect tab.is_disabled("Use 0 lines")
}

const meursault = "Domaine;Vin;Colisage;Prix HT\nRoux;Meursault 2023;6;38,00"

fn is_asking(tab: BrowserTab) -> Bool {
  tab.is_visible("A bottle") and tab.is_visible("The pack") and tab.is_disabled("Use 0 lines")
}

test "a cost that could be a bottle's or the pack's is asked about, each time that it's pasted" {
  tab = open_page()
  paste_list(tab, meursault)
  expect is_asking(tab)
  expect shown(tab, ".question p") == ["Is “Prix HT” the cost of a bottle, or of the whole pack?"]
  tab.click("A bottle")
  expect shown(tab, ".preview .name small") == ["Roux, 228,00 € / case of 6"]
  tab.click("Use 1 line")
  expect shown(tab, ".cost, .price") == ["38,45 €", "66,00 €"]

  paste_list(tab, meursault)
  expect is_asking(tab)
  tab.click("A bottle")
  expect shown(tab, ".tally") == ["1 unchanged"]
  tab.type("Column 4", "Cost of the pack")
  expect shown(tab, ".preview .name small") == ["Roux, 38,00 € / case of 6"]
  tab.click("Use 1 line")
  expect new_prices(tab) == ["Meursault 2023 at 12,90 €"]
}

test "a list with no headings is asked about too" {
  tab = open_page()
  paste_list(tab, "Roux;Fleurie 2024;6;66,00")
  expect is_asking(tab)
  expect shown(tab, ".question p") == ["Is column 4 the cost of a bottle, or of the whole pack?"]
  tab.click("The pack")
  tab.click("Use 1 line")
  expect new_prices(tab) == ["Fleurie 2024 at 21,90 €"]
}

test "nothing is asked if the heading says, or if every pack is a single bottle" {
  tab = open_page()
  paste_list(tab, "Domaine;Vin;Colisage;Prix HT carton\nRoux;Fleurie 2024;6;66,00")
  tab.click("Use 1 line")
  paste_list(tab, "Domaine;Vin;Format;Prix HT\nRoux;Morgon 2024;magnum;21,50")
  tab.click("Use 1 line")
  expect new_prices(tab) == ["Fleurie 2024 at 21,90 €", "Morgon 2024 · Magnum at 41,00 €"]
}

test "her answer lasts while she mends a line, but not for a list that's pasted over it" {
  tab = open_page()
  paste_list(tab, meursault)
  tab.click("A bottle")
  tab.type("The list", meursault.replace("38,00", "39,50"))
  expect shown(tab, ".preview .name small") == ["Roux, 237,00 € / case of 6"]

  tab.type("The list", "Domaine;Vin;Colisage;Prix HT\nPetit;Fleurie 2024;6;66,00")
  expect is_asking(tab)
  tab.type("Column 4", "Cost of the pack")
  expect shown(tab, ".preview .name small") == ["Petit, 66,00 € / case of 6"]
  tab.type("The list", meursault)
  expect is_asking(tab)
}

test "her answer outlasts a mend that changes how many columns there are" {
  tab = open_page()
  paste_list(tab, "Roux;Fleurie;6;66,00\nRoux;Morgon;magnum;21;50")
  expect is_asking(tab)
  tab.click("The pack")
  tab.type("The list", "Roux;Fleurie;6;66,00\nRoux;Morgon;magnum;21,50")
  expect shown(tab, ".preview .name small")
    == ["Roux, 66,00 € / case of 6", "Roux, 21,50 € / magnum"]
}

test "she can leave out the wines that she doesn't stock, for one list" {
  list = ["Domaine Roux;Morgon 2025;6;10,50", "Domaine Roux;Fleurie 2025;6;11,00"]
  tab = open_cellar(her_wines)
  paste_list(tab, by_bottle(list))
  expect shown(tab, ".tally") == ["1 new, 1 changed"]
  tab.click("Add wines that I don't have")
  expect shown(tab, ".note")[0] == "Left out You don't have this wine, so it isn't added."
  tab.click("Use 1 line")
  expect tab.count(css(".price")) == 6 and price_of(tab, "Morgon 2025") == "21,50 €"

  paste_list(tab, by_bottle(list))
  expect tab.is_checked("Add wines that I don't have")
}

test "the preview names her wines that their grower's list has no cost for, which stay as they are" {
  tab = open_cellar(her_wines)
  paste_list(tab, by_bottle(["Domaine Roux;Morgon 2025;6;10,50", "Petit;Fleurie 2025;6;11,00"]))
  expect shown(tab, ".missing li") == ["Domaine Roux: Morgon Vieilles Vignes 2023, Chénas 2023"]
  tab.click("Use 2 lines")
  expect in_wine(tab, "Chénas 2023", ".cost, .price") == "10,45 €|20,50 €"

  paste_list(tab, by_bottle(["Petit;Fleurie 2025;6;11,00"]))
  expect tab.count(css(".missing")) == 0
}
