import test_tabs { css }
import ../helpers {
  download_backup, enter, in_wine, keep_example, open_backup, open_page, paste_and_answer, price_of,
}

with test_tabs

test "a backup brings back the wines, steps and ladders of an emptied cellar" {
  tab = open_page()
  enter(tab, "Minimum margin", "35")
  backup = download_backup(tab)
  tab.click("Remove all wines")
  expect tab.is_visible("The cellar is empty")
  enter(tab, "Minimum margin", "10")

  tab.click("Backups")
  open_backup(tab, backup)
  expect tab.value("Minimum margin") == "35"
  expect price_of(tab, "Vouvray Réserve 2022") == "18,90 €"
}

test "a backup that's damaged, or whose ladders go round in a circle, changes nothing" {
  set_time_limit(120s)
  (good, bad) = each(("[16,17]", "[16,17,16]"), (`"tax":2000`, `"tax":-1`), ("\{", ""))
  tab = open_page()
  backup = download_backup(tab)
  expect backup.contains(good)
  open_backup(tab, backup.replace(good, bad))
  expect tab.has_text(css(".toasts"), "That file isn't a backup from Ardoise")
  expect tab.is_disabled("Undo")
}

test "a backup with an id that leaves no room for the next is refused" {
  set_time_limit(120s)
  good = each(`"id":18,"grower"`, `"id":4,"name":"Beaujolais"`, `"id":2,"name":"Gift cartons"`)
  tab = open_page()
  backup = download_backup(tab)
  expect backup.contains(good)
  (_, rest) = good.cut(',')
  open_backup(tab, backup.replace(good, `"id":` + "{Int.max_value()},{rest else ""}"))
  expect tab.has_text(css(".toasts"), "That file isn't a backup from Ardoise")
  expect tab.is_disabled("Undo")
}

test "the example can be had again once the cellar is empty" {
  tab = open_page()
  tab.click("Backups")
  tab.click("Remove all wines")
  tab.reload()
  tab.click("Start again from the example")
  expect tab.count(css(".price")) == 18 and tab.count(css(".example")) == 1
}

test "her own freight outlasts an emptied cellar, and finds its grower again" {
  tab = open_page()
  paste_and_answer(tab, "Roux;Fleurie;12;120")
  keep_example(tab)
  tab.click("Use 1 line")
  tab.click("Backups")
  tab.click("Remove all wines")
  paste_and_answer(tab, "CHAMPAGNE LENOIR VASSEUR;Brut;6;120")
  tab.click("Use 1 line")

  // That's 20 € for the wine, 0,45 € of carriage and 0,60 € for its carton.
  expect in_wine(tab, "Brut", ".cost") == "21,05 €"
}
