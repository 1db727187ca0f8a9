import test_tabs { BrowserTab, css }
import ../helpers {
  by_bottle, download_backup, enter, her_wines, open_backup, open_cellar, open_page, paste_list,
  price_of, roux_list, shown,
}

with test_tabs

fn open_linked() -> BrowserTab {
  tab = open_cellar(her_wines)
  paste_list(tab, by_bottle(roux_list))
  tab.click("Accept all suggestions")
  tab.click("Use 2 lines")
  tab
}

fn links_on(tab: BrowserTab, wine: Str) -> List<Text> {
  tab.click(wine)
  links = shown(tab, ".links li > span")
  tab.click("Close")
  links
}

fn saved(tab: BrowserTab) -> Text { tab.stored(:local, "ardoise") else panic("nothing is saved") }

test "links outlast a reload and go into a backup, and serve other vintages until they're forgotten" {
  tab = open_linked()
  if each(false, true) {
    backup = download_backup(tab)
    tab.click("Remove all wines")
    expect saved(tab).contains(`"links":[]`)
    tab.click("Backups")
    open_backup(tab, backup)
  } else {
    tab.reload()
  }

  paste_list(tab, by_bottle(roux_list))
  expect shown(tab, ".note, .suggestion, .question") == ["Unchanged", "Unchanged"]
  headings = "Domaine;Vin;Colisage;Prix HT bouteille"
  tab.type("The list", "{headings}\nDom. Roux;Morgon VV 2022;6;11,00")
  expect shown(tab, ".note")[0].starts_with("Left out You have Morgon Vieilles Vignes 2024,")
  tab.type("The list", "{headings}\nDom. Roux;Morgon VV 2025;6;13,00")
  tab.click("Use 1 line")
  expect tab.count(css(".price")) == 6 and price_of(tab, "Morgon Vieilles Vignes 2025") == "26,00 €"

  tab.click("Morgon Vieilles Vignes 2025")
  tab.click("Forget Morgon VV")
  tab.click("Close")
  paste_list(tab, by_bottle(["Dom. Roux;Morgon VV 2025;6;13,00"]))
  expect shown(tab, ".note, .suggestion") == ["To check", "Link to Morgon Vieilles Vignes 2025"]
}

test "a sheet has its wine's links and its grower's, and Undo takes them back with the paste" {
  tab = open_linked()
  expect links_on(tab, "Morgon Vieilles Vignes 2024")
    == ["Dom. Roux For this grower", "Morgon VV For this wine"]
  expect links_on(tab, "Chénas 2023") == ["Dom. Roux For this grower"]
  expect links_on(tab, "Cornas").is_empty()
  tab.click("Undo")
  expect links_on(tab, "Morgon Vieilles Vignes 2023").is_empty()
}

test "a link goes with the last wine that it leads to" {
  tab = open_linked()
  for wine in ["Morgon Vieilles Vignes 2024", "Morgon 2025", "Chénas 2023"] {
    expect saved(tab).contains("Dom. Roux")
    tab.click(wine)
    tab.click("Remove this wine")
    expect not saved(tab).contains("Morgon VV")
  }

  expect saved(tab).contains(`"links":[]`)
}

test "a cellar or a backup from before there were links opens with the same prices, and none" {
  tab = open_cellar(her_wines)
  prices = shown(tab, ".wine button, .today, .price")
  earlier = saved(tab).replace(`,"links":[]`, "")
  expect not earlier.contains("links")
  paste_list(tab, by_bottle(roux_list))
  tab.click("Accept all suggestions")
  tab.click("Use 2 lines")

  if each(false, true) {
    tab.click("Backups")
    open_backup(tab, earlier)
  } else {
    tab.store(:local, "ardoise", earlier)
    tab.reload()
  }

  expect shown(tab, ".wine button, .today, .price") == prices
  expect links_on(tab, "Morgon Vieilles Vignes 2023").is_empty()
}

// The page wrote this before it had a limit on rises.
const saved_before_limits = [
  `{"book":{"cellar":{"wines":[{"id":1,"grower":"Domaine Roux","name":"Morgon 2025",`,
  `"format":"bottle","cost":{"amount":6300,"count":6},"shelf":1950,"pasted_shelf":1950},{"id":2,`,
  `"grower":"Domaine Roux","name":"Morgon Vieilles Vignes 2024","format":"bottle",`,
  `"cost":{"amount":7200,"count":6},"shelf":2390,"pasted_shelf":2390},{"id":3,`,
  `"grower":"Domaine Roux","name":"Chénas 2023","format":"bottle","cost":{"amount":6000,`,
  `"count":6},"shelf":2050,"pasted_shelf":2050},{"id":4,"grower":"Domaine Faure",`,
  `"name":"Saint-Joseph 2023","format":"bottle","cost":{"amount":9000,"count":6},"shelf":2800,`,
  `"pasted_shelf":2800},{"id":5,"grower":"Domaine Faure","name":"Saint-Joseph Blanc 2023",`,
  `"format":"bottle","cost":{"amount":9600,"count":6},"shelf":3000,"pasted_shelf":3000},{"id":6,`,
  `"grower":"Domaine Faure","name":"Cornas","format":"bottle","cost":{"amount":15600,"count":6},`,
  `"shelf":4800,"pasted_shelf":4800}],"ladders":[]},"recipe":{"steps":[{"freight":{"id":1,`,
  `"name":"Carriage","charge":{"per_bottle":45},"growers":[]}},"margin","tax","endings"],`,
  `"margins":{"first":3800,"later":[{"from":1500,"value":3400},{"from":3000,"value":3000}]},`,
  `"tax":2000,"endings":{"styles":{"first":"fifty_or_ninety","later":[{"from":2500,`,
  `"value":"whole_euros"}]},"direction":"nearest"},"min_margin":3000},"threshold":{"amount":50,`,
  `"share":200}},"is_example":false,"links":[{"grower":["Dom. Roux","Domaine Roux"]},`,
  `{"wine":[{"grower":"Domaine Roux","wine":"Morgon VV 2024","format":"bottle"},`,
  `{"grower":"Domaine Roux","wine":"Morgon Vieilles Vignes 2023","format":"bottle"}]}]}`,
]

test "a cellar or a backup from before the limit on rises has none, and its prices and links" {
  tab = open_page()
  enter(tab, "Raise by at most", "0")
  if each(false, true) {
    tab.click("Backups")
    open_backup(tab, saved_before_limits.join(""))
  } else {
    tab.store(:local, "ardoise", saved_before_limits.join(""))
    tab.reload()
  }

  expect tab.value("Raise by at most") == ""
  expect shown(tab, ".price") == ["28,00 €", "30,00 €", "48,00 €", "20,50 €", "21,50 €", "23,90 €"]
  expect links_on(tab, "Morgon Vieilles Vignes 2024")
    == ["Dom. Roux For this grower", "Morgon VV For this wine"]
}
