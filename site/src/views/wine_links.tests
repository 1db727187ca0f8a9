import test_tabs { BrowserTab, css }
import ../helpers {
  by_bottle, download_backup, her_wines, links_on, open_backup, open_cellar, paste_list, price_of,
  roux_list, saved, shown,
}

with test_tabs

fn open_linked() -> BrowserTab {
  tab = open_cellar(her_wines)
  paste_list(tab, by_bottle(roux_list))
  tab.click("Accept all suggestions")
  tab.click("Use 2 lines")
  tab
}

test "links outlast a reload and go into a backup, and serve other vintages until they're forgotten" {
  tab = open_linked()
  if each(false, true) {
    backup = download_backup(tab)
    tab.click("Remove all wines")
    expect saved(tab).contains(`"links":[]`)
    tab.click("Backups")
    open_backup(tab, backup)
  } else {
    tab.reload()
  }

  paste_list(tab, by_bottle(roux_list))
  expect shown(tab, ".note, .suggestion, .question") == ["Unchanged", "Unchanged"]
  headings = "Domaine;Vin;Colisage;Prix HT bouteille"
  tab.type("The list", "{headings}\nDom. Roux;Morgon VV 2022;6;11,00")
  expect shown(tab, ".note")[0].starts_with("Left out You have Morgon Vieilles Vignes 2024,")
  tab.type("The list", "{headings}\nDom. Roux;Morgon VV 2025;6;13,00")
  tab.click("Use 1 line")
  expect tab.count(css(".price")) == 6 and price_of(tab, "Morgon Vieilles Vignes 2025") == "26,00 €"

  tab.click("Morgon Vieilles Vignes 2025")
  tab.click("Forget Morgon VV")
  tab.click("Close")
  paste_list(tab, by_bottle(["Dom. Roux;Morgon VV 2025;6;13,00"]))
  expect shown(tab, ".note, .suggestion") == ["To check", "Link to Morgon Vieilles Vignes 2025"]
}

test "a sheet has its wine's links and its grower's, and Undo takes them back with the paste" {
  tab = open_linked()
  expect links_on(tab, "Morgon Vieilles Vignes 2024")
    == ["Dom. Roux For this grower", "Morgon VV For this wine"]
  expect links_on(tab, "Chénas 2023") == ["Dom. Roux For this grower"]
  expect links_on(tab, "Cornas").is_empty()
  tab.click("Undo")
  expect links_on(tab, "Morgon Vieilles Vignes 2023").is_empty()
}

test "a link goes with the last wine that it leads to" {
  tab = open_linked()
  for wine in ["Morgon Vieilles Vignes 2024", "Morgon 2025", "Chénas 2023"] {
    expect saved(tab).contains("Dom. Roux")
    tab.click(wine)
    tab.click("Remove this wine")
    expect not saved(tab).contains("Morgon VV")
  }

  expect saved(tab).contains(`"links":[]`)
}
