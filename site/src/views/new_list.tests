import test_tabs { css }
import ../helpers { open_page, shown }

with test_tabs

test "the new list has every wine under its grower, and marks those that moved" {
  tab = open_page()
  tab.click("New list")
  expect tab.count(css(".slate dd")) == 18 and tab.count(css(".slate .moved")) == 10
  expect shown(tab, ".slate section:nth-child(4) :is(h3, dt, dd)") == [
    "Domaine des Trois Silex",
    "Touraine Sauvignon 2025", "11,50 €",
    "Vouvray Sec 2024", "16,90 €",
    "Vouvray Réserve 2022", "18,90 €",
    "Vouvray Moelleux 2020 50 cl", "19,20 €",
  ]
}

test "the list can be downloaded and copied" {
  tab = open_page()
  tab.click("New list")
  tab.click("Download CSV")
  file = tab.downloads()[0].text()
  expect file.lines().size == 19
  expect file.lines().has(`"Clos Aubépin";"Morgon 2024";"1,5 L";"38,00";"41,00";"yes"`)
  tab.click("Copy")
  expect clipboard_text.read(tab.copied() else "").last()
    == ["Mas de la Tramontane", "Collioure 2023", "75 cl", "24,50", "24,50", "no"]
}
