// What a list does to the wines that she already has: whose they are, and their vintages, packs and
// shelf prices.
import test_tabs { BrowserTab, css }
import ../helpers {
  by_case, in_wine, keep_example, new_prices, open_cellar, open_labels, open_page, paste_and_answer,
  paste_list, price_of, roux_wines, shelve_and_return, shown, use_list,
}

with test_tabs

const no_grower = "Left out It has no grower. Give one above."

test "a cost with no grower waits for one, and never reaches another grower's wine" {
  tab = open_cellar(roux_wines)
  paste_list(tab, "Vin;Colisage;Prix HT carton\nFAURE;;\nMorgon 2025;6;39,00")
  expect shown(tab, ".note") == ["Left out It has no cost or price.", no_grower]
  expect tab.is_disabled("Use 0 lines")

  tab.type(
    "The list",
    "Domaine Faure - Tarif 2027\nVin;Colisage;Prix HT carton\nMorgon 2025;6;39,00",
  )
  expect shown(tab, ".note") == [no_grower] and tab.is_disabled("Use 0 lines")
  expect tab.count(css(".missing")) == 0
  tab.type("Grower, where the list names none", "Faure")
  expect shown(tab, ".note") == ["New"]
  tab.click("Use 1 line")
  expect shown(tab, ".wine button, .price") == [
    "Morgon 2025", "13,50 €",
    "Gamay 2025", "11,50 €",
    "Morgon 2025", "21,50 €",
    "Fleurie 2025", "22,50 €",
  ]
}

test "a shelf price needs no grower, unless its line has a cost too" {
  tab = open_cellar(roux_wines)
  paste_list(tab, "Vin;Prix HT magnum;Prix actuel\nMorgon 2025;21,50;19,90")
  expect shown(tab, ".note") == [no_grower, no_grower]

  tab.type("The list", "Vin;Prix actuel\nMorgon 2025;19,90")
  tab.click("Use 1 line")
  expect in_wine(tab, "Morgon 2025", ".today") == "19,90 €"
}

test "a shelf price with no grower goes to the one wine that has its name" {
  tab = open_cellar(roux_wines)
  use_list(tab, by_case(["Faure;Morgon 2025;6;39,00"]))
  paste_list(tab, "Vin;Prix actuel\nMorgon 2025;19,90\nGamay 2025;11,90\nChénas 2025;20,50")
  expect shown(tab, ".preview .name, .note") == [
    "Morgon 2025 · 19,90",
    "Left out Several growers make it. Give its grower above.",
    "Chénas 2025 · 20,50",
    "Left out No wine has this name and format yet. Paste its cost first.",
    "Gamay 2025 Roux, 69,60 € / case of 12",
    "Changed Its price was 11,50 €.",
  ]
}

const priced_headings = "Domaine;Vin;Colisage;Prix HT carton;Prix actuel"

test "a locked wine's new vintage keeps its lock and its ladder, through a reload" {
  tab = open_page()
  paste_and_answer(tab, "Domaine Anne Delorge;Chablis Vieilles Vignes 2024;6;90")
  keep_example(tab)
  tab.click("Use 1 line")
  tab.reload()
  expect tab.count(css(".price")) == 18
  expect in_wine(tab, "Chablis Vieilles Vignes 2024", ".cost, .price") == "15,45 €|27,50 €"
  expect in_wine(tab, "Chablis 2024", ".price, .why") == "25,00 €|Lowered"
}

const morgon_2023 = "Roux;Morgon 2023;6;55,20;18,50"
const morgon_2024 = "Roux;Morgon 2024;6;63,00;"

// Morgon 2024 takes over from the 2023 of her own list, and is shelved at 21,50 €.
fn replace_a_vintage() -> BrowserTab {
  tab = open_page()
  for line in [morgon_2023, morgon_2024] {
    paste_list(tab, "{priced_headings}\n{line}")
    tab.click("Use 1 line")
  }

  shelve_and_return(tab)
  expect new_prices(tab) == ["Morgon 2024 at 21,50 €"]
  tab
}

test "an old list doesn't bring back its vintage, unless vintages aren't to replace each other" {
  tab = replace_a_vintage()
  paste_list(tab, "{priced_headings}\n{morgon_2023}")
  expect shown(tab, ".note") == [
    "Left out You have Morgon 2024, which is later than any vintage of it in this list. To add this one too, turn off “A new vintage replaces the last”.",
  ]
  expect tab.is_disabled("Use 0 lines")

  tab.click("A new vintage replaces the last")
  expect shown(tab, ".note") == ["New"]
  tab.click("Use 1 line")
  expect new_prices(tab) == ["Morgon 2023 at 18,50 €", "Morgon 2024 at 21,50 €"]
}

test "an old vintage comes in from a list that has hers too" {
  tab = replace_a_vintage()
  paste_list(tab, "{priced_headings}\n{morgon_2023}\n{morgon_2024}")
  expect shown(tab, ".note") == ["New", "Unchanged"]
  tab.click("Use 2 lines")
  expect new_prices(tab) == ["Morgon 2023 at 18,50 €", "Morgon 2024 at 21,50 €"]
}

// The example has these at 126,00 € for three, and charges 3,60 € on each case.
const champagne_magnums = "Domaine;Vin;Prix HT magnum\nChampagne Lenoir-Vasseur;Brut Tradition"

test "magnums that she buys by three are unchanged by the same cost for each" {
  tab = open_page()
  paste_list(tab, "{champagne_magnums};42,00")
  keep_example(tab)
  expect shown(tab, ".note") == ["Unchanged"]
  tab.click("Use 1 line")
  expect price_of(tab, "Brut Tradition · Magnum") == "76,00 €"
}

test "magnums that she buys by three still share their case's freight at a new cost" {
  tab = open_page()
  paste_list(tab, "{champagne_magnums};45,00")
  keep_example(tab)
  tab.click("Use 1 line")
  expect in_wine(tab, "Brut Tradition · Magnum", ".wine small, .cost, .price")
    == "135,00 € / 3 × 1,5 L|47,10 €|81,00 €"
}

test "a line that says that its pack is one makes a wine a single bottle" {
  tab = open_page()
  paste_list(tab, "Domaine;Vin;Colisage;Prix HT bouteille\nClos Aubépin;Morgon 2024;1;9,70")
  keep_example(tab)
  expect shown(tab, ".preview .name small") == ["Clos Aubépin, 9,70 € / bottle"]
}

// Pastes a wine at 18,50 € and shelves it at 28,00 €, and then pastes it with its cost corrected.
fn correct_a_cost(shelf_price: Str) -> BrowserTab {
  tab = open_page()
  paste_list(tab, "{priced_headings}\nRoux;Morgon 2024;6;85,20;18,50")
  tab.click("Use 1 line")
  expect shown(tab, ".price") == ["28,00 €"]
  shelve_and_return(tab)
  paste_list(tab, "{priced_headings}\nRoux;Morgon 2024;6;55,20;{shelf_price}")
  tab
}

test "correcting a cost after shelving keeps today's price, so the wine gets its label" {
  tab = correct_a_cost("18,50")
  tab.click("Use 1 line")
  expect shown(tab, ".today, .price") == ["28,00 €", "18,50 €"]
  open_labels(tab)
  expect tab.count(css(".label")) == 1 and shown(tab, ".was") == ["Was 28,00 €"]
}

test "a corrected line's old shelf price comes back if she asks for it" {
  tab = correct_a_cost("18,50")
  tab.click("Go back to this list's shelf prices")
  tab.click("Use 1 line")
  expect shown(tab, ".today, .price") == ["18,50 €", "18,50 €"]
  open_labels(tab)
  expect tab.is_visible("No price moves") and tab.count(css(".label")) == 0
}

test "a corrected line's new shelf price is believed without asking" {
  tab = correct_a_cost("19,90")
  expect not tab.is_visible("Go back to this list's shelf prices")
  tab.click("Use 1 line")
  expect shown(tab, ".today") == ["19,90 €"]
}
