import test_tabs { css }
import ../helpers { enter, in_wine, open_page, price_of, shown }

with test_tabs

test "the sheet shows each step's part in a price, and where the money goes" {
  tab = open_page()
  tab.click("Vouvray Réserve 2022")
  expect shown(tab, ".workings li > :last-child")
    == ["8,60 €", "9,05 €", "14,60 €", "17,52 €", "17,50 €", "18,90 €"]
  expect shown(tab, ".workings .muted:not(:empty)")
    == ["+0,45 €", "+5,55 €", "+2,92 €", "−0,02 €", "+1,40 €"]
  expect shown(tab, ".legend dd") == ["9,05 €", "6,70 €", "3,15 €"]
  expect shown(tab, ".explanation") == ["Lifted, to stay above Vouvray Sec 2024 on its ladder."]
  widths = tab.bounding_boxes(css(".shares span")).map(box => box.width)
  expect (widths[1] / widths[0] - 670.0 / 905.0).abs() < 0.01
}

test "unlocking the wine that's named lets its ladder climb" {
  tab = open_page()
  tab.click("Review the lock on Brut Réserve")
  tab.click("Unlock")
  tab.click("Close")
  expect tab.count(css(".conflict")) == 0
  expect in_wine(tab, "Brut Réserve", ".price, .why") == "39,00 €|Lifted"
}

test "a lock brings down the wines beneath it, as far as their margins allow" {
  tab = open_page()
  tab.click("Morgon Côte du Py 2023")
  enter(tab, "Locked price", "19.5")
  tab.click("Close")
  expect in_wine(tab, "Morgon Côte du Py 2023", ".price, .why") == "19,50 €|Locked, low margin"
  expect in_wine(tab, "Morgon 2024", ".price, .why") == "17,90 €|Lowered"
}

test "a wine's own minimum, cost and shelf price each change its price" {
  tab = open_page()
  tab.click("Collioure 2023")

  // 12,55 € at 50% and with tax is 30,12 €, and such prices end in whole euros.
  enter(tab, "Its own minimum margin", "50 %")
  expect shown(tab, ".headline strong") == ["31,00 €"]
  enter(tab, "Its own minimum margin", "")
  enter(tab, "Grower's price", "60")
  expect shown(tab, ".headline strong") == ["20,50 €"]
  enter(tab, "Today's price", "20,20")
  expect shown(tab, ".headline > *") == ["20,20 €", "Held"]
}

test "an entry that isn't a price is turned down, and says why" {
  tab = open_page()
  tab.click("Collioure 2023")
  for typed in ["soon", "0", "", "72,605"] {
    enter(tab, "Grower's price", typed)
    expect tab.value("Grower's price") == "72,60"
  }

  expect tab.has_text(css(".toasts"), "Grower's price wasn't changed.")
  tab.click("Close")
  expect tab.is_disabled("Undo")
}

test "a removal can be undone and redone, and lasts through a reload" {
  tab = open_page()
  tab.click("Vouvray Sec 2024")
  tab.click("Remove this wine")
  expect price_of(tab, "Vouvray Réserve 2022") == "17,90 €"
  tab.press("ctrl+z")
  expect price_of(tab, "Vouvray Réserve 2022") == "18,90 €"
  tab.click("Redo")
  tab.reload()
  expect tab.count(css(".price")) == 17
}

test "two tabs keep each other's changes, and Undo can't erase the other's" {
  (first, second) = (open_page(), open_page())
  first.click("Morgon 2024")
  second.click("Collioure 2023")
  first.click("Lock at today's price")
  enter(second, "Locked price", "25")
  first.click("Close")
  expect [price_of(first, "Morgon 2024"), price_of(first, "Collioure 2023")]
    == ["18,50 €", "25,00 €"]
  expect first.is_disabled("Undo")
}
