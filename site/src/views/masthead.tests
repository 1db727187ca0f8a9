import test_tabs { css }
import ../helpers {
  download_backup, enter, in_wine, keep_example, open_backup, open_page, paste_and_answer,
  paste_list, price_of, shown,
}

with test_tabs

test "a backup brings back the wines, steps and ladders of an emptied cellar" {
  tab = open_page()
  enter(tab, "Minimum margin", "35")
  backup = download_backup(tab)
  tab.click("Remove all wines")
  expect tab.is_visible("The cellar is empty")
  enter(tab, "Minimum margin", "10")

  tab.click("Backups")
  open_backup(tab, backup)
  expect tab.value("Minimum margin") == "35"
  expect price_of(tab, "Vouvray Réserve 2022") == "18,90 €"
}

// An early version of the page wrote this.
const early_backup = [
  `{"book":{"cellar":{"wines":[{"id":1,"grower":"Roux","name":"Wine 1","format":"bottle",`,
  `"cost":{"amount":1000,"count":1},"shelf":1990,"pasted_shelf":1500},{"id":2,"grower":"Roux",`,
  `"name":"Wine 2","format":"bottle","cost":{"amount":1200,"count":1},"lock":2500}],`,
  `"ladders":[{"id":0,"name":"Ladder 0","gap":100,"rungs":[1,2]}]},"recipe":{"steps":["margin",`,
  `"tax","endings"],"margins":{"first":4000,"later":[]},"tax":2000,"endings":{"styles":{"first":`,
  `"fifty_or_ninety","later":[]},"direction":"nearest"},"min_margin":3000},`,
  `"threshold":{"amount":50,"share":0}},"is_example":false}`,
]

test "an early backup opens as it was, and still knows the list that it came from" {
  // A later one also saved the cost that came with a pasted price.
  pasted = each("1500", `1500,"pasted_cost":{"amount":1000,"count":1}`)
  tab = open_page()
  tab.click("Backups")
  open_backup(tab, early_backup.join("").replace("1500", pasted))
  expect in_wine(tab, "Wine 2", ".price, .why") == "25,00 €|Locked"
  expect shown(tab, ".figures dd")[6] == "1 of 1"
  paste_list(tab, "Roux;Wine 1;bouteille;10,00;15,00")
  tab.type("Column 5", "Today's shelf price")
  expect shown(tab, ".note") == ["Unchanged Keeps the price that it's been given since."]
}

test "an earlier backup's capped price stays capped on a cheaper cost" {
  tab = open_page()
  tab.click("Backups")
  open_backup(
    tab,
    early_backup.join("")
      .replace(
        `"shelf":1990`,
        `"shelf":1890,"restraint":{"price":1890,"due":1990,"cost":1000,"max_rise":1000}`,
      )
      .replace(`"share":0}`, `"share":0},"max_rise":1000`),
  )
  paste_list(tab, "Roux;Wine 1;bouteille;9,95")
  tab.click("Use 1 line")
  expect in_wine(tab, "Wine 1", ".cost, .price, .why") == "9,95 €|18,90 €|Capped"
}

test "a backup that's damaged, or whose ladders go round in a circle, changes nothing" {
  set_time_limit(120s)
  (good, bad) = each(("[16,17]", "[16,17,16]"), (`"tax":2000`, `"tax":-1`), ("\{", ""))
  tab = open_page()
  backup = download_backup(tab)
  expect backup.contains(good)
  open_backup(tab, backup.replace(good, bad))
  expect tab.has_text(css(".toasts"), "That file isn't a backup from Ardoise")
  expect tab.is_disabled("Undo")
}

test "a backup with an id that leaves no room for the next is refused" {
  set_time_limit(120s)
  good = each(`"id":18,"grower"`, `"id":4,"name":"Beaujolais"`, `"id":2,"name":"Gift cartons"`)
  tab = open_page()
  backup = download_backup(tab)
  expect backup.contains(good)
  (_, rest) = good.cut(',')
  open_backup(tab, backup.replace(good, `"id":` + "{Int.max_value()},{rest else ""}"))
  expect tab.has_text(css(".toasts"), "That file isn't a backup from Ardoise")
  expect tab.is_disabled("Undo")
}

test "the example can be had again once the cellar is empty" {
  tab = open_page()
  tab.click("Backups")
  tab.click("Remove all wines")
  tab.reload()
  tab.click("Start again from the example")
  expect tab.count(css(".price")) == 18 and tab.count(css(".example")) == 1
}

test "her own freight outlasts an emptied cellar, and finds its grower again" {
  tab = open_page()
  paste_and_answer(tab, "Roux;Fleurie;12;120")
  keep_example(tab)
  tab.click("Use 1 line")
  tab.click("Backups")
  tab.click("Remove all wines")
  paste_and_answer(tab, "CHAMPAGNE LENOIR VASSEUR;Brut;6;120")
  tab.click("Use 1 line")

  // That's 20 € for the wine, 0,45 € of carriage and 0,60 € for its carton.
  expect in_wine(tab, "Brut", ".cost") == "21,05 €"
}

test "saved data that can't be read is owned up to" {
  tab = open_page()
  tab.store(:local, "ardoise", "not a cellar")
  tab.reload()
  expect tab.has_text(css("main [role=alert]"), "couldn't be read")
}
