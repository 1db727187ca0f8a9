import test_tabs { css }
import ./helpers { in_wine, open_page, paste_and_answer, shown }

with test_tabs

test "a wine's row has its cost, its prices and its margin" {
  tab = open_page()

  // 64,80 € / 12 + 0,45 € is 5,85 €. At 38% and with tax that's 11,33 €, which is closest to
  // 11,50 €. That leaves 9,58 € before tax, and 3,73 € of it is 38,9%.
  expect in_wine(
    tab,
    "Touraine Sauvignon 2025",
    ".wine small, .cost, .today, .price, .change, .margin",
  ) == "64,80 € / case of 12|5,85 €|10,90 €|11,50 €|+0,60 €|38,9 %"
  expect in_wine(tab, "Côtes du Roussillon 2024", ".today, .price, .change")
    == "13,50 €|12,50 €|−1,00 €"
  expect in_wine(tab, "Côtes Catalanes Rosé 2026", ".today, .price, .change") == "–|9,50 €|new"
}

test "a price that isn't what the steps ask for says why" {
  tab = open_page()
  expect in_wine(tab, "Chablis Grand Cru Les Clos 2022", ".price, .why") == "82,00 €|Margin floor"
  expect in_wine(tab, "Vouvray Réserve 2022", ".price, .why") == "18,90 €|Lifted"
  expect in_wine(tab, "Chablis 2024", ".price, .why") == "25,00 €|Lowered"
  expect in_wine(tab, "Vouvray Moelleux 2020 · Half liter", ".price, .why") == "19,20 €|Held"
  expect in_wine(tab, "Brut Réserve", ".price, .margin, .why")
    == "34,00 €|27,4 %|Locked, low margin"
}

test "the overview sums up the run, and names the lock that blocks a ladder" {
  tab = open_page()
  expect shown(tab, ".figures dd") == [
    "10 of 18", "8 up, 1 down, 1 new",
    "1 held", "1 label spared",
    "34,1 %", "31,8 % at today's prices",
    "3 of 4", "1 blocked by a lock",
  ]

  // 19,95 € at a margin of 30% and with tax is 34,20 €, and the ladder's gap is 3 €.
  expect shown(tab, ".conflict p") == [
    "Brut Réserve (Champagne Lenoir-Vasseur) is locked at 34,00 €. The ladder “Champagne” needs it at 37,20 € or more, for its gap of 3,00 €. Beneath it, Brut Tradition can't go under 34,20 € and keep its minimum margin.",
  ]
}

test "the search finds a wine without its accents" {
  tab = open_page()
  tab.type("Find a wine", "cote du py")
  expect shown(tab, ".price") == ["27,00 €"]
}

test "every section fits a phone, where the steps fold away" {
  tab = open_page()
  tab.resize(360, 740)
  expect not tab.is_visible("Minimum margin")
  tab.click(css(".unfold"))
  expect tab.is_visible("Minimum margin")
  for section in ["Prices", "Ladders", "New list", "Labels"] {
    tab.click(css("[role=tab]", showing: section))
    expect not tab.overflows_horizontally(css("html"))
  }
}

test "a cellar of 1,500 wines is priced, down to its last label" {
  set_time_limit(120s)
  rows =
    List.filled_by(1500, i => "Domaine {i % 150};Cuvée {i};carton de 6;{60 + i % 2 * 60};20,50")
  tab = open_page()
  paste_and_answer(tab, rows.join("\n"))
  tab.type("Column 5", "Today's shelf price")
  tab.click("Use 1,500 lines")

  // A case at 60 € stays at 20,50 €. One at 120 € is 20,45 € a bottle, which the steps take to 37
  // €.
  expect shown(tab, ".figures dd")[..2] == ["750 of 1500", "750 up, 0 down, 0 new"]
  tab.click(css("[role=tab]", showing: "Labels"))
  expect shown(tab, ".amount") == List.filled(750, "37,00 €")
}

test "no run of random clicks and typing breaks the page" {
  set_time_limit(120s)
  open_page().run_random_steps(80)
}

test "the table sets the moved prices in bold, and filters by reason" {
  tab = open_page()
  expect shown(tab, ".price.moved")[..3] == ["36,00 €", "76,00 €", "19,50 €"]
  tab.click("Filter by Why")
  tab.click(css("label, [role=menuitemcheckbox]", showing: "Lowered"))
  expect shown(tab, ".wine button") == ["Chablis 2024"]
}

test "a click lands though the field that it leaves blocks a ladder" {
  tab = open_page()
  tab.click("Add freight")
  tab.type("Charge", "7")
  before = tab.bounding_box("Ladders").y
  tab.click("Ladders")
  expect tab.is_visible("New ladder") and tab.count(css(".conflict")) == 2
  expect tab.bounding_box("Ladders").y > before
}
