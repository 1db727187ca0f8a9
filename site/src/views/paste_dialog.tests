import test_tabs { BrowserTab, css }
import ../helpers {
  by_bottle, her_wines, in_wine, keep_example, mark_shelved, open_cellar, open_labels, open_page,
  paste_and_answer, paste_list, price_of, shown,
}

with test_tabs

test "the example list is previewed, and its new vintage keeps its place on the ladder" {
  tab = open_page()
  tab.click("Paste costs")
  expect tab.is_disabled("Use 0 lines")
  tab.click("Try an example list")
  expect shown(tab, ".tally") == ["1 left out, 3 new, 2 changed, 1 unchanged"]
  expect in_wine(tab, "Morgon 2025", ".figure, .note")
    == "10,50 €|18,50 €|Changed Replaces Morgon 2024. A bottle used to cost 9,70 €."
  expect shown(tab, ".note")[0] == "Left out “épuisé” isn't an amount in euros and cents."

  tab.click("Use 6 lines")
  expect tab.count(css(".price")) == 21
  tab.click("Ladders")
  expect shown(tab, "[aria-label=Beaujolais] .rung strong") == ["12,90 €", "21,50 €", "28,00 €"]
}

test "a locked wine's new vintage keeps its lock and its ladder, through a reload" {
  tab = open_page()
  paste_and_answer(tab, "Domaine Anne Delorge;Chablis Vieilles Vignes 2024;6;90")
  keep_example(tab)
  tab.click("Use 1 line")
  tab.reload()
  expect tab.count(css(".price")) == 18
  expect in_wine(tab, "Chablis Vieilles Vignes 2024", ".cost, .price") == "15,45 €|27,50 €"
  expect in_wine(tab, "Chablis 2024", ".price, .why") == "25,00 €|Lowered"
}

test "her own list replaces the example, and one Undo brings that back" {
  tab = open_page()
  paste_and_answer(tab, "Roux\tFleurie\tcase of twelve\t120\t17,90\nRoux\tFleurie\tmagnum\t21,10\t")
  tab.type("Column 5", "Today's shelf price")
  tab.click("Use 2 lines")

  // With carriage they cost 10,45 € and 22,00 €, which the steps take to 20,24 € and 40,01 €.
  expect shown(tab, ".cost, .today, .price")
    == ["10,45 €", "17,90 €", "20,50 €", "22,00 €", "–", "40,00 €"]
  expect shown(tab, ".step strong") == ["Carriage", "Margin", "Tax", "Price endings"]
  tab.click("Undo")
  expect tab.count(css(".price")) == 18
}

test "a second list adds to her own wines, and never clears them" {
  tab = open_page()
  paste_and_answer(tab, "Roux;Fleurie;12;120")
  tab.click("Use 1 line")
  tab.click("Paste costs")
  expect tab.value("The list") == ""
  tab.type("The list", "Wine;Current price\nfleurie;20,20\nChénas;19")
  expect shown(tab, ".tally") == ["1 left out, 1 changed"]
  tab.click("Use 1 line")
  expect in_wine(tab, "Fleurie", ".price, .why") == "20,20 €|Held"
}

test "a list that leaves things unsaid is asked about, and not guessed at" {
  tab = open_page()
  paste_list(tab, "Tarif 2027\nVin;Prix\nFleurie;120")
  expect shown(tab, ".titles") == ["Skipped, above the headings: Tarif 2027"]
  expect tab.is_visible("Choose the column that has the costs, or today's shelf prices.")
  tab.type("Column 2", "Cost of the pack")
  expect shown(tab, ".note") == ["Left out It doesn't say how many bottles the cost is for."]
  tab.type("Pack, where the list gives none", "Case of 12")
  expect shown(tab, ".note") == ["Left out It has no grower. Give one above."]
  tab.type("Grower, where the list names none", "Roux")

  // Neither closing the dialog nor mending a line loses her answers.
  tab.press("escape")
  tab.click("Paste costs")
  tab.type("The list", "Tarif 2027\nVin;Prix\nFleurie;132")
  keep_example(tab)
  tab.click("Use 1 line")
  expect in_wine(tab, "Fleurie", ".cost") == "11,45 €"
  expect price_of(tab, "Collioure 2023") == "24,50 €"
}

test "costs per bottle that are read as costs per case are questioned" {
  tab = open_page()
  paste_and_answer(tab, "Domaine;Vin;Colisage;Prix HT\nRoux;Fleurie;6;9,70")
  expect shown(tab, ".note") == ["To check That's very cheap. Is the cost per bottle?"]
  tab.type("Column 4", "Cost per bottle")
  expect shown(tab, ".tally") == ["1 new"]
  expect in_wine(tab, "Fleurie", "small, .figure") == "Roux, 58,20 € / case of 6|9,70 €|–"
}

// Each wine of the price table, with its new price.
fn new_prices(tab: BrowserTab) -> List<Text> {
  shown(tab, ".wine button, .price").chunks(2).map(pair => pair.join(" at "))
}

const magnum_headings = "Domaine;Vin;Colisage;Prix HT bouteille;Prix HT magnum"

test "each cost in a column of magnums is a wine of its own" {
  tab = open_page()
  paste_list(
    tab,
    "{magnum_headings}\nRoux;Morgon 2024;6;9,70;21,50\nRoux;Fleurie 2024;6;11,00;\nRoux;Chénas 2024;6;;21,50",
  )
  expect shown(tab, ".tally") == ["4 new"]
  expect shown(tab, ".preview .name small") == [
    "Roux, 58,20 € / case of 6",
    "Roux, 21,50 € / magnum",
    "Roux, 66,00 € / case of 6",
    "Roux, 21,50 € / magnum",
  ]

  tab.click("Use 4 lines")
  expect new_prices(tab) == [
    "Morgon 2024 at 19,50 €",
    "Fleurie 2024 at 21,90 €",
    "Morgon 2024 · Magnum at 41,00 €",
    "Chénas 2024 · Magnum at 41,00 €",
  ]
  expect shown(tab, ".cost") == ["10,15 €", "11,45 €", "22,40 €", "22,40 €"]
}

test "a line's shelf price stays with its bottle, and the same list again changes neither wine" {
  list = "{magnum_headings};Prix actuel TTC\nRoux;Morgon 2024;6;9,70;21,50;18,50"
  tab = open_page()
  paste_list(tab, list)
  expect shown(tab, ".tally") == ["2 new"]
  tab.click("Use 2 lines")
  expect shown(tab, ".today, .price") == ["18,50 €", "19,50 €", "–", "41,00 €"]

  mark_shelved(tab)
  paste_list(tab, list)
  expect shown(tab, ".tally") == ["2 unchanged"]
  tab.click("Use 2 lines")
  expect tab.is_visible("No price moves") and tab.count(css(".label")) == 0
}

test "a format's column can be chosen by hand, and the preview says which format is left out" {
  tab = open_page()
  paste_list(
    tab,
    "Domaine;Vin;Colisage;Prix HT bouteille;Prix HT carton magnum\nRoux;Morgon;6;9,70;21,50\nRoux;Morgon;6;;22,50",
  )
  expect shown(tab, ".tally") == ["1 left out, 1 new"]
  tab.type("Column 5", "Cost per magnum")
  expect shown(tab, ".tally") == ["1 left out, 2 new"]
  expect shown(tab, ".preview .name small")
    == ["Magnum", "Roux, 58,20 € / case of 6", "Roux, 22,50 € / magnum"]
}

const meursault = "Domaine;Vin;Colisage;Prix HT\nRoux;Meursault 2023;6;38,00"

fn is_asking(tab: BrowserTab) -> Bool {
  tab.is_visible("A bottle") and tab.is_visible("The pack") and tab.is_disabled("Use 0 lines")
}

test "a cost that could be a bottle's or the pack's is asked about, each time that it's pasted" {
  tab = open_page()
  paste_list(tab, meursault)
  expect is_asking(tab)
  expect shown(tab, ".question p") == ["Is “Prix HT” the cost of a bottle, or of the whole pack?"]
  tab.click("A bottle")
  expect shown(tab, ".preview .name small") == ["Roux, 228,00 € / case of 6"]
  tab.click("Use 1 line")
  expect shown(tab, ".cost, .price") == ["38,45 €", "66,00 €"]

  paste_list(tab, meursault)
  expect is_asking(tab)
  tab.click("A bottle")
  expect shown(tab, ".tally") == ["1 unchanged"]
  tab.type("Column 4", "Cost of the pack")
  expect shown(tab, ".preview .name small") == ["Roux, 38,00 € / case of 6"]
  tab.click("Use 1 line")
  expect new_prices(tab) == ["Meursault 2023 at 12,90 €"]
}

test "a list with no headings is asked about too" {
  tab = open_page()
  paste_list(tab, "Roux;Fleurie 2024;6;66,00")
  expect is_asking(tab)
  expect shown(tab, ".question p") == ["Is column 4 the cost of a bottle, or of the whole pack?"]
  tab.click("The pack")
  tab.click("Use 1 line")
  expect new_prices(tab) == ["Fleurie 2024 at 21,90 €"]
}

test "nothing is asked if the heading says, or if every pack is a single bottle" {
  tab = open_page()
  paste_list(tab, "Domaine;Vin;Colisage;Prix HT carton\nRoux;Fleurie 2024;6;66,00")
  tab.click("Use 1 line")
  paste_list(tab, "Domaine;Vin;Format;Prix HT\nRoux;Morgon 2024;magnum;21,50")
  tab.click("Use 1 line")
  expect new_prices(tab) == ["Fleurie 2024 at 21,90 €", "Morgon 2024 · Magnum at 41,00 €"]
}

test "her answer lasts while she mends a line, but not for a list that's pasted over it" {
  tab = open_page()
  paste_list(tab, meursault)
  tab.click("A bottle")
  tab.type("The list", meursault.replace("38,00", "39,50"))
  expect shown(tab, ".preview .name small") == ["Roux, 237,00 € / case of 6"]

  tab.type("The list", "Domaine;Vin;Colisage;Prix HT\nPetit;Fleurie 2024;6;66,00")
  expect is_asking(tab)
  tab.type("Column 4", "Cost of the pack")
  expect shown(tab, ".preview .name small") == ["Petit, 66,00 € / case of 6"]
  tab.type("The list", meursault)
  expect is_asking(tab)
}

test "her answer outlasts a mend that changes how many columns there are" {
  tab = open_page()
  paste_list(tab, "Roux;Fleurie;6;66,00\nRoux;Morgon;magnum;21;50")
  expect is_asking(tab)
  tab.click("The pack")
  tab.type("The list", "Roux;Fleurie;6;66,00\nRoux;Morgon;magnum;21,50")
  expect shown(tab, ".preview .name small")
    == ["Roux, 66,00 € / case of 6", "Roux, 21,50 € / magnum"]
}

test "white, red and rosé are three wines, whether or not the name has the colour" {
  white = each("Sancerre", "Sancerre Blanc")
  list = """
    Domaine;Appellation;Couleur;Millésime;Colisage;Prix HT carton;Prix actuel TTC
    Roux;{white};Blanc;2025;6;72,00;23,90
    Roux;Sancerre;Rouge;2025;6;84,00;28,00
    Roux;Sancerre;Rosé;2025;6;66,00;21,90
    """
  tab = open_page()
  paste_list(tab, list)
  expect shown(tab, ".tally") == ["3 new"]
  tab.click("Use 3 lines")
  expect new_prices(tab) == [
    "Sancerre Rosé 2025 at 21,90 €",
    "Sancerre Blanc 2025 at 23,90 €",
    "Sancerre Rouge 2025 at 28,00 €",
  ]
  open_labels(tab)
  expect tab.is_visible("No price moves") and tab.count(css(".label")) == 0
}

test "two vintages under “Mill.” are two wines" {
  tab = open_page()
  paste_list(
    tab,
    "Domaine;Vin;Mill.;Colisage;Prix HT carton\nRoux;Morgon;2023;6;64,20\nRoux;Morgon;2024;6;58,20",
  )
  expect shown(tab, ".tally") == ["2 new"]
  tab.click("Use 2 lines")
  expect new_prices(tab) == ["Morgon 2024 at 19,50 €", "Morgon 2023 at 21,50 €"]
}

test "a repeat's note names the ignored column that tells the two apart" {
  list = "Domaine;Vin;Parcelle;Colisage;Prix HT carton\nRoux;Morgon;Charmes;6;58,20\nRoux;Morgon;Corcelette;6;64,20"
  tab = open_page()
  paste_list(tab, list)
  expect shown(tab, ".preview .name")[0] == "Roux · Morgon · Charmes · 6 · 58,20"
  expect shown(tab, ".note") == [
    "Left out Another line has the same name and is no cheaper, so that one is used. They differ in “Parcelle”, which can be made part of the name: set it to “Wine” above.",
    "New",
  ]
  tab.click("Use 1 line")
  expect new_prices(tab) == ["Morgon at 21,50 €"]

  tab.click("Undo")
  paste_list(tab, list)
  tab.type("Column 3", "Wine")
  tab.click("Use 2 lines")
  expect new_prices(tab) == ["Morgon Charmes at 19,50 €", "Morgon Corcelette at 21,50 €"]
}

const priced_headings = "Domaine;Vin;Colisage;Prix HT carton;Prix actuel"

// Pastes a wine at 18,50 € and shelves it at 28,00 €, and then pastes it with its cost corrected.
fn correct_a_cost(shelf_price: Str) -> BrowserTab {
  tab = open_page()
  paste_list(tab, "{priced_headings}\nRoux;Morgon 2024;6;85,20;18,50")
  tab.click("Use 1 line")
  expect shown(tab, ".price") == ["28,00 €"]
  mark_shelved(tab)
  tab.click(css("[role=tab]", showing: "Prices"))
  paste_list(tab, "{priced_headings}\nRoux;Morgon 2024;6;55,20;{shelf_price}")
  tab
}

test "correcting a cost after shelving keeps today's price, so the wine gets its label" {
  tab = correct_a_cost("18,50")
  tab.click("Use 1 line")
  expect shown(tab, ".today, .price") == ["28,00 €", "18,50 €"]
  open_labels(tab)
  expect tab.count(css(".label")) == 1 and shown(tab, ".was") == ["Was 28,00 €"]
}

test "a corrected line's old shelf price comes back if she asks for it" {
  tab = correct_a_cost("18,50")
  tab.click("Go back to this list's shelf prices")
  tab.click("Use 1 line")
  expect shown(tab, ".today, .price") == ["18,50 €", "18,50 €"]
  open_labels(tab)
  expect tab.is_visible("No price moves") and tab.count(css(".label")) == 0
}

test "a corrected line's new shelf price is believed without asking" {
  tab = correct_a_cost("19,90")
  expect not tab.is_visible("Go back to this list's shelf prices")
  tab.click("Use 1 line")
  expect shown(tab, ".today") == ["19,90 €"]
}

// The example has this wine on the shelf at 18,50 €.
fn paste_advice() -> BrowserTab {
  tab = open_page()
  paste_list(tab, "Domaine;Vin;Colisage;Prix HT carton;PVC\nClos Aubépin;Morgon 2024;6;63,00;21,50")
  keep_example(tab)
  tab
}

test "a grower's advice isn't taken for today's price, so the wine gets its label" {
  tab = paste_advice()
  expect tab.value("Column 5") == "ignored"
  tab.click("Use 1 line")
  tab.type("Find a wine", "Morgon 2024")
  expect shown(tab, ".today, .price")[..2] == ["18,50 €", "21,50 €"]
  open_labels(tab)
  expect shown(tab, ".labels li").count(
    label => label.contains("Morgon 2024")
      and label.contains("21,50 €")
      and label.contains("Was 18,50 €")
  ) == 1
}

test "she can still take a grower's advice for today's price" {
  tab = paste_advice()
  tab.type("Column 5", "Today's shelf price")
  expect in_wine(tab, "Morgon 2024", ".figure") == "10,50 €|21,50 €"
}

test "under “Prix HT carton”, a line that only says “Bouteille” has no count" {
  tab = open_page()
  paste_list(
    tab,
    "Domaine;Vin;Format;Prix HT carton\nRoux;Morgon 2024;Bouteille;58,20\nRoux;Morgon 2024;1 magnum;21,50",
  )
  expect shown(tab, ".note") == ["Left out It doesn't say how many bottles the cost is for.", "New"]
  expect shown(tab, ".preview .name small").last() == "Roux, 21,50 € / magnum"

  tab.type("Pack, where the list gives none", "Case of 6")
  expect shown(tab, ".preview .name small")
    == ["Roux, 58,20 € / case of 6", "Roux, 21,50 € / magnum"]
  expect shown(tab, ".preview .figure") == ["9,70 €", "–", "21,50 €", "–"]
}

test "under the example list's “Prix HT du colis”, “bouteille” is one bottle" {
  tab = open_page()
  tab.click("Paste costs")
  tab.click("Try an example list")
  expect in_wine(tab, "Riesling Grand Cru 2021", "small, .figure")
    == "Domaine Weisskopf, 19,80 € / bottle|19,80 €|36,00 €"
}

// The example has these at 126,00 € for three, and charges 3,60 € on each case.
const champagne_magnums = "Domaine;Vin;Prix HT magnum\nChampagne Lenoir-Vasseur;Brut Tradition"

test "magnums that she buys by three are unchanged by the same cost for each" {
  tab = open_page()
  paste_list(tab, "{champagne_magnums};42,00")
  keep_example(tab)
  expect shown(tab, ".note") == ["Unchanged"]
  tab.click("Use 1 line")
  expect price_of(tab, "Brut Tradition · Magnum") == "76,00 €"
}

test "magnums that she buys by three still share their case's freight at a new cost" {
  tab = open_page()
  paste_list(tab, "{champagne_magnums};45,00")
  keep_example(tab)
  tab.click("Use 1 line")
  expect in_wine(tab, "Brut Tradition · Magnum", ".wine small, .cost, .price")
    == "135,00 € / 3 × 1,5 L|47,10 €|81,00 €"
}

test "a line that says that its pack is one makes a wine a single bottle" {
  tab = open_page()
  paste_list(tab, "Domaine;Vin;Colisage;Prix HT bouteille\nClos Aubépin;Morgon 2024;1;9,70")
  keep_example(tab)
  expect shown(tab, ".preview .name small") == ["Clos Aubépin, 9,70 € / bottle"]
}

const morgon_2023 = "Roux;Morgon 2023;6;55,20;18,50"
const morgon_2024 = "Roux;Morgon 2024;6;63,00;"

// Morgon 2024 takes over from the 2023 of her own list, and is shelved at 21,50 €.
fn replace_a_vintage() -> BrowserTab {
  tab = open_page()
  for line in [morgon_2023, morgon_2024] {
    paste_list(tab, "{priced_headings}\n{line}")
    tab.click("Use 1 line")
  }

  mark_shelved(tab)
  tab.click(css("[role=tab]", showing: "Prices"))
  expect new_prices(tab) == ["Morgon 2024 at 21,50 €"]
  tab
}

test "an old list doesn't bring back its vintage, unless vintages aren't to replace each other" {
  tab = replace_a_vintage()
  paste_list(tab, "{priced_headings}\n{morgon_2023}")
  expect shown(tab, ".note") == [
    "Left out You have Morgon 2024, which is later than any vintage of it in this list. To add this one too, turn off “A new vintage replaces the last”.",
  ]
  expect tab.is_disabled("Use 0 lines")

  tab.click("A new vintage replaces the last")
  expect shown(tab, ".note") == ["New"]
  tab.click("Use 1 line")
  expect new_prices(tab) == ["Morgon 2023 at 18,50 €", "Morgon 2024 at 21,50 €"]
}

test "an old vintage comes in from a list that has hers too" {
  tab = replace_a_vintage()
  paste_list(tab, "{priced_headings}\n{morgon_2023}\n{morgon_2024}")
  expect shown(tab, ".note") == ["New", "Unchanged"]
  tab.click("Use 2 lines")
  expect new_prices(tab) == ["Morgon 2023 at 18,50 €", "Morgon 2024 at 21,50 €"]
}

test "a wine whose price is still to come doesn't lose the lines beneath it" {
  list = """
    Domaine;Vin;Colisage;Prix HT carton
    Domaine Roux;Morgon 2024;carton de 6;58,20
    Domaine Roux;Cuvée Marie;carton de 6;Prix à venir
    Domaine Roux;Fleurie 2024;carton de 6;66,00
    """
  tab = open_page()
  paste_list(tab, list)
  expect shown(tab, ".note")
    == ["Left out “Prix à venir” isn't an amount in euros and cents.", "New", "New"]
  expect shown(tab, ".preview .name")[0]
    == "Domaine Roux · Cuvée Marie · carton de 6 · Prix à venir"
  expect shown(tab, ".preview .figure").filter(it => it.contains("€")) == ["9,70 €", "11,00 €"]
}

test "a pack's cost wins over a bottle's, and is marked to check if they're far apart" {
  list = """
    Domaine;Vin;Colisage;Prix HT bouteille;Prix HT carton
    Roux;Morgon 2024;6;11,00;33,00
    Roux;Fleurie 2024;6;12,00;54,00
    Roux;Chénas 2024;6;11,00;132,00
    """
  tab = open_page()
  paste_list(tab, list)
  expect shown(tab, ".tally") == ["2 to check, 1 new"]
  expect shown(tab, ".preview .figure").filter(it => it != "–") == ["5,50 €", "22,00 €", "9,00 €"]
  expect shown(tab, ".note") == [
    "To check A bottle costs 5,50 € by the pack, and 11,00 € by itself. The pack's cost is used.",
    "To check A bottle costs 22,00 € by the pack, and 11,00 € by itself. The pack's cost is used.",
    "New",
  ]

  tab.click("Use 3 lines")
  paste_list(tab, list)
  expect shown(tab, ".tally") == ["2 to check, 1 unchanged"]
}

test "she can leave out the wines that she doesn't stock, for one list" {
  list = ["Domaine Roux;Morgon 2025;6;10,50", "Domaine Roux;Fleurie 2025;6;11,00"]
  tab = open_cellar(her_wines)
  paste_list(tab, by_bottle(list))
  expect shown(tab, ".tally") == ["1 new, 1 changed"]
  tab.click("Add wines that I don't have")
  expect shown(tab, ".note")[0] == "Left out You don't have this wine, so it isn't added."
  tab.click("Use 1 line")
  expect tab.count(css(".price")) == 6 and price_of(tab, "Morgon 2025") == "21,50 €"

  paste_list(tab, by_bottle(list))
  expect tab.is_checked("Add wines that I don't have")
}

test "the preview names her wines that their grower's list has no cost for, which stay as they are" {
  tab = open_cellar(her_wines)
  paste_list(tab, by_bottle(["Domaine Roux;Morgon 2025;6;10,50", "Petit;Fleurie 2025;6;11,00"]))
  expect shown(tab, ".missing li") == ["Domaine Roux: Morgon Vieilles Vignes 2023, Chénas 2023"]
  tab.click("Use 2 lines")
  expect in_wine(tab, "Chénas 2023", ".cost, .price") == "10,45 €|20,50 €"

  paste_list(tab, by_bottle(["Petit;Fleurie 2025;6;11,00"]))
  expect tab.count(css(".missing")) == 0
}
