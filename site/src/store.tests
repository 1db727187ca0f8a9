// Cellars and backups that earlier versions of the page wrote, and saved data that can't be read.
import test_tabs { css }
import ./helpers {
  by_bottle, enter, her_wines, in_wine, links_on, open_backup, open_cellar, open_page, paste_list,
  roux_list, saved, shown,
}

with test_tabs

// An early version of the page wrote this.
const early_backup = [
  `{"book":{"cellar":{"wines":[{"id":1,"grower":"Roux","name":"Wine 1","format":"bottle",`,
  `"cost":{"amount":1000,"count":1},"shelf":1990,"pasted_shelf":1500},{"id":2,"grower":"Roux",`,
  `"name":"Wine 2","format":"bottle","cost":{"amount":1200,"count":1},"lock":2500}],`,
  `"ladders":[{"id":0,"name":"Ladder 0","gap":100,"rungs":[1,2]}]},"recipe":{"steps":["margin",`,
  `"tax","endings"],"margins":{"first":4000,"later":[]},"tax":2000,"endings":{"styles":{"first":`,
  `"fifty_or_ninety","later":[]},"direction":"nearest"},"min_margin":3000},`,
  `"threshold":{"amount":50,"share":0}},"is_example":false}`,
]

test "an early backup opens as it was, and still knows the list that it came from" {
  // A later one also saved the cost that came with a pasted price.
  pasted = each("1500", `1500,"pasted_cost":{"amount":1000,"count":1}`)
  tab = open_page()
  tab.click("Backups")
  open_backup(tab, early_backup.join("").replace("1500", pasted))
  expect in_wine(tab, "Wine 2", ".price, .why") == "25,00 €|Locked"
  expect shown(tab, ".figures dd")[6] == "1 of 1"
  paste_list(tab, "Roux;Wine 1;bouteille;10,00;15,00")
  tab.type("Column 5", "Today's shelf price")
  expect shown(tab, ".note") == ["Unchanged Keeps the price that it's been given since."]
}

test "a cellar or a backup from before there were links opens with the same prices, and none" {
  tab = open_cellar(her_wines)
  prices = shown(tab, ".wine button, .today, .price")
  earlier = saved(tab).replace(`,"links":[]`, "")
  expect not earlier.contains("links")
  paste_list(tab, by_bottle(roux_list))
  tab.click("Accept all suggestions")
  tab.click("Use 2 lines")

  if each(false, true) {
    tab.click("Backups")
    open_backup(tab, earlier)
  } else {
    tab.store(:local, "ardoise", earlier)
    tab.reload()
  }

  expect shown(tab, ".wine button, .today, .price") == prices
  expect links_on(tab, "Morgon Vieilles Vignes 2023").is_empty()
}

// The page wrote this before it had a limit on rises.
const saved_before_limits = [
  `{"book":{"cellar":{"wines":[{"id":1,"grower":"Domaine Roux","name":"Morgon 2025",`,
  `"format":"bottle","cost":{"amount":6300,"count":6},"shelf":1950,"pasted_shelf":1950},{"id":2,`,
  `"grower":"Domaine Roux","name":"Morgon Vieilles Vignes 2024","format":"bottle",`,
  `"cost":{"amount":7200,"count":6},"shelf":2390,"pasted_shelf":2390},{"id":3,`,
  `"grower":"Domaine Roux","name":"Chénas 2023","format":"bottle","cost":{"amount":6000,`,
  `"count":6},"shelf":2050,"pasted_shelf":2050},{"id":4,"grower":"Domaine Faure",`,
  `"name":"Saint-Joseph 2023","format":"bottle","cost":{"amount":9000,"count":6},"shelf":2800,`,
  `"pasted_shelf":2800},{"id":5,"grower":"Domaine Faure","name":"Saint-Joseph Blanc 2023",`,
  `"format":"bottle","cost":{"amount":9600,"count":6},"shelf":3000,"pasted_shelf":3000},{"id":6,`,
  `"grower":"Domaine Faure","name":"Cornas","format":"bottle","cost":{"amount":15600,"count":6},`,
  `"shelf":4800,"pasted_shelf":4800}],"ladders":[]},"recipe":{"steps":[{"freight":{"id":1,`,
  `"name":"Carriage","charge":{"per_bottle":45},"growers":[]}},"margin","tax","endings"],`,
  `"margins":{"first":3800,"later":[{"from":1500,"value":3400},{"from":3000,"value":3000}]},`,
  `"tax":2000,"endings":{"styles":{"first":"fifty_or_ninety","later":[{"from":2500,`,
  `"value":"whole_euros"}]},"direction":"nearest"},"min_margin":3000},"threshold":{"amount":50,`,
  `"share":200}},"is_example":false,"links":[{"grower":["Dom. Roux","Domaine Roux"]},`,
  `{"wine":[{"grower":"Domaine Roux","wine":"Morgon VV 2024","format":"bottle"},`,
  `{"grower":"Domaine Roux","wine":"Morgon Vieilles Vignes 2023","format":"bottle"}]}]}`,
]

test "a cellar or a backup from before the limit on rises has none, and its prices and links" {
  tab = open_page()
  enter(tab, "Raise by at most", "0")
  if each(false, true) {
    tab.click("Backups")
    open_backup(tab, saved_before_limits.join(""))
  } else {
    tab.store(:local, "ardoise", saved_before_limits.join(""))
    tab.reload()
  }

  expect tab.value("Raise by at most") == ""
  expect shown(tab, ".price") == ["28,00 €", "30,00 €", "48,00 €", "20,50 €", "21,50 €", "23,90 €"]
  expect links_on(tab, "Morgon Vieilles Vignes 2024")
    == ["Dom. Roux For this grower", "Morgon VV For this wine"]
}

test "an earlier backup's capped price stays capped on a cheaper cost" {
  tab = open_page()
  tab.click("Backups")
  open_backup(
    tab,
    early_backup.join("")
      .replace(
        `"shelf":1990`,
        `"shelf":1890,"restraint":{"price":1890,"due":1990,"cost":1000,"max_rise":1000}`,
      )
      .replace(`"share":0}`, `"share":0},"max_rise":1000`),
  )
  paste_list(tab, "Roux;Wine 1;bouteille;9,95")
  tab.click("Use 1 line")
  expect in_wine(tab, "Wine 1", ".cost, .price, .why") == "9,95 €|18,90 €|Capped"
}

test "saved data that can't be read is owned up to" {
  tab = open_page()
  tab.store(:local, "ardoise", "not a cellar")
  tab.reload()
  expect tab.has_text(css("main [role=alert]"), "couldn't be read")
}
