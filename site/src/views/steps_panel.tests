import test_tabs { BrowserTab, css }
import ../helpers { enter, in_wine, open_cellar, open_page, price_of, roux_wines, shown }

with test_tabs

fn running(tab: BrowserTab) -> List<Text> { shown(tab, ".running, .outcome strong") }

// Lifts a step by its handle, and moves it by one place with the keys.
fn move(tab: BrowserTab, position: Int, key: Str) {
  tab.press_in(css(".steps > li:nth-child({position}) > button"), "space")
  tab.press(key)
  tab.press("space")
}

test "a wine is followed from its case to the shelf" {
  tab = open_page()
  expect running(tab)
    == ["18,90 €", "19,35 €", "19,95 €", "30,23 €", "36,28 €", "36,00 €", "36,00 €"]

  // The cartons are only for champagne, and the ladder has the last word.
  tab.type("Wine to follow", "Vouvray Réserve 2022")
  expect running(tab) == ["8,60 €", "9,05 €", "9,05 €", "14,60 €", "17,52 €", "17,50 €", "18,90 €"]
}

test "freight that's moved past the margin isn't marked up" {
  tab = open_page()
  move(tab, 2, "down")
  expect shown(tab, ".step strong")
    == ["Carriage", "Margin", "Gift cartons", "Tax", "Price endings"]
  expect running(tab)[1..5] == ["19,35 €", "29,32 €", "29,92 €", "35,91 €"]
  expect shown(tab, ".caution") == ["Added after the margin, so it's passed on at cost."]
  move(tab, 5, "up")
  expect shown(tab, ".caution").last() == "The steps after this one will spoil the endings."
  expect price_of(tab, "Brut Tradition") == "36,00 €"
}

test "freight that's moved past the tax is still part of the landed cost" {
  tab = open_cellar(roux_wines)
  move(tab, 1, "down")
  move(tab, 2, "down")
  expect shown(tab, ".step strong") == ["Margin", "Tax", "Carriage", "Price endings"]
  expect shown(tab, ".caution") == ["Added after tax, so the tax on it comes out of your margin."]
  tab.click("Morgon 2025")
  expect shown(tab, ".workings li > :last-child")
    == ["10,50 €", "16,94 €", "20,33 €", "20,78 €", "20,90 €"]
  expect shown(tab, ".legend dd")[0] == "10,95 €"
}

test "new freight can be named, charged, kept to one grower and removed" {
  tab = open_page()
  tab.click("Add freight")
  enter(tab, "Name of this freight", "Breakage")
  enter(tab, "Charge", "10")
  tab.type("Charged", "per case")
  expect in_wine(tab, "Collioure 2023", ".cost") == "14,22 €"
  tab.type("Charged", "of the cost")
  expect in_wine(tab, "Collioure 2023", ".cost") == "13,76 €"

  tab.type("Only for these growers", "aubepin")
  tab.click(css("[role=option]", text: "Clos Aubépin"))
  expect in_wine(tab, "Collioure 2023", ".cost") == "12,55 €"
  expect in_wine(tab, "Morgon 2024", ".cost") == "11,12 €"

  tab.press("escape")
  tab.click("Remove this step")
  expect in_wine(tab, "Morgon 2024", ".cost") == "10,15 €"
  expect not shown(tab, ".step strong").has("Breakage")
}

test "margin bands can be changed, but not put out of order" {
  tab = open_page()
  tab.click(css(".step button", showing: "38"))
  enter(tab, "Margin in band 2", "40")
  expect price_of(tab, "Brut Tradition") == "40,00 €"
  enter(tab, "Start of band 2", "30")
  expect tab.value("Start of band 2") == "15,00"
  tab.click("Remove band 2")
  expect price_of(tab, "Brut Tradition") == "39,00 €"
  tab.click("Add a band")
  expect tab.value("Start of band 3") == "60,00"
}

test "the tax and the endings change every price" {
  tab = open_page()
  tab.click("Tax")
  enter(tab, "VAT rate", "5,5")

  // 4,85 € at 38% is 7,83 €, which is 8,27 € with tax.
  expect price_of(tab, "Côtes Catalanes Rosé 2026") == "8,50 €"
  tab.click("Price endings")
  tab.type("Ending in band 1", ",95")
  expect price_of(tab, "Côtes Catalanes Rosé 2026") == "7,95 €"
  tab.type("Rounding", "Always round up")
  expect price_of(tab, "Côtes Catalanes Rosé 2026") == "8,95 €"
}

test "a higher minimum raises every unlocked margin to it" {
  tab = open_page()
  enter(tab, "Minimum margin", "45")
  expect shown(tab, ".margin").filter(margin => margin < "45,0 %") == ["27,4 %", "34,7 %"]
  expect shown(tab, ".why[data-status=thin]").size == 2
}

test "either threshold holds a small change" {
  tab = open_page()
  moelleux = "Vouvray Moelleux 2020 · Half liter"
  enter(tab, "Skip changes under, in euros", "0")
  expect price_of(tab, moelleux) == "19,20 €"
  enter(tab, "Skip changes under, in percent", "1,5")
  expect price_of(tab, moelleux) == "18,90 €"
  enter(tab, "Skip changes under, in euros", "0,31")
  expect price_of(tab, moelleux) == "19,20 €"
}
