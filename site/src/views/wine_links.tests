import test_tabs { BrowserTab, css }
import ../helpers {
  download_backup, open_backup, open_her_cellar, paste_bottle_costs, price_of, roux_list, shown,
}

with test_tabs

fn open_linked() -> BrowserTab {
  tab = open_her_cellar()
  paste_bottle_costs(tab, roux_list)
  tab.click("Accept all suggestions")
  tab.click("Use 2 lines")
  tab
}

fn links_on(tab: BrowserTab, wine: Str) -> List<Text> {
  tab.click(wine)
  links = shown(tab, ".links li > span")
  tab.click("Close")
  links
}

fn saved(tab: BrowserTab) -> Text { tab.stored(:local, "ardoise") else panic("nothing is saved") }

test "links outlast a reload and go into a backup, and serve other vintages until they're forgotten" {
  tab = open_linked()
  if each(false, true) {
    backup = download_backup(tab)
    tab.click("Remove all wines")
    expect saved(tab).contains(`"links":[]`)
    tab.click("Backups")
    open_backup(tab, backup)
  } else {
    tab.reload()
  }

  paste_bottle_costs(tab, roux_list)
  expect shown(tab, ".note, .suggestion, .question") == ["Unchanged", "Unchanged"]
  headings = "Domaine;Vin;Colisage;Prix HT bouteille"
  tab.type("The list", "{headings}\nDom. Roux;Morgon VV 2022;6;11,00")
  expect shown(tab, ".note")[0].starts_with("Left out You have Morgon Vieilles Vignes 2024,")
  tab.type("The list", "{headings}\nDom. Roux;Morgon VV 2025;6;13,00")
  tab.click("Use 1 line")
  expect tab.count(css(".price")) == 6 and price_of(tab, "Morgon Vieilles Vignes 2025") == "26,00 €"

  tab.click("Morgon Vieilles Vignes 2025")
  tab.click("Forget Morgon VV")
  tab.click("Close")
  paste_bottle_costs(tab, ["Dom. Roux;Morgon VV 2025;6;13,00"])
  expect shown(tab, ".note, .suggestion") == ["To check", "Link to Morgon Vieilles Vignes 2025"]
}

test "a sheet has its wine's links and its grower's, and Undo takes them back with the paste" {
  tab = open_linked()
  expect links_on(tab, "Morgon Vieilles Vignes 2024")
    == ["Dom. Roux For this grower", "Morgon VV For this wine"]
  expect links_on(tab, "Chénas 2023") == ["Dom. Roux For this grower"]
  expect links_on(tab, "Cornas").is_empty()
  tab.click("Undo")
  expect links_on(tab, "Morgon Vieilles Vignes 2023").is_empty()
}

test "a link goes with the last wine that it leads to" {
  tab = open_linked()
  for wine in ["Morgon Vieilles Vignes 2024", "Morgon 2025", "Chénas 2023"] {
    expect saved(tab).contains("Dom. Roux")
    tab.click(wine)
    tab.click("Remove this wine")
    expect not saved(tab).contains("Morgon VV")
  }

  expect saved(tab).contains(`"links":[]`)
}

test "a cellar or a backup from before there were links opens with the same prices, and none" {
  tab = open_her_cellar()
  prices = shown(tab, ".wine button, .today, .price")
  earlier = saved(tab).replace(`,"links":[]`, "")
  expect not earlier.contains("links")
  paste_bottle_costs(tab, roux_list)
  tab.click("Accept all suggestions")
  tab.click("Use 2 lines")

  if each(false, true) {
    tab.click("Backups")
    open_backup(tab, earlier)
  } else {
    tab.store(:local, "ardoise", earlier)
    tab.reload()
  }

  expect shown(tab, ".wine button, .today, .price") == prices
  expect links_on(tab, "Morgon Vieilles Vignes 2023").is_empty()
}
