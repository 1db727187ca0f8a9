import test_tabs { BrowserTab, css }
import ../helpers { enter, open_page, shown }

with test_tabs

fn open_ladders() -> BrowserTab {
  tab = open_page()
  tab.click("Ladders")
  tab
}

fn within(ladder: Str, selector: Str) -> Text { "section[aria-label='{ladder}'] {selector}" }
fn prices(tab: BrowserTab, ladder: Str) -> List<Text> { shown(tab, within(ladder, ".rung strong")) }
fn handle(ladder: Str, rung: Int) -> Text { css(within(ladder, "li:nth-child({rung}) > button")) }

fn move_down(tab: BrowserTab, ladder: Str, rung: Int) {
  tab.press_in(handle(ladder, rung), "space")
  tab.press("down")
  tab.press("space")
}

fn add_wine(tab: BrowserTab, ladder: Str, search: Str) {
  tab.type("Add a wine to {ladder}", search)
  tab.press("enter")
}

test "a ladder lists its prices, and draws them to scale" {
  tab = open_ladders()
  expect prices(tab, "Chablis") == ["19,90 €", "25,00 €", "27,50 €", "82,00 €"]
  expect shown(tab, ".ladder .status") == ["Blocked", "In order", "In order", "In order"]
  expect shown(tab, ".blocking .why") == ["Lock in the way"]

  // The Touraine is 11,50 €, with a floor of 10,04 €, and was 10,90 €. The top rung is 18,90 €.
  [track, bar, floor, tick] = [".track", ".bar", ".floor", ".tick"].map(
    part => tab.bounding_boxes(css(within("Vouvray", part)))[0]
  ) else panic("there are four parts")
  expect (bar.width / track.width - 1150.0 / 1890.0).abs() < 0.005
  expect (floor.width / track.width - 1004.0 / 1890.0).abs() < 0.005
  expect ((tick.x - track.x) / track.width - 1090.0 / 1890.0).abs() < 0.005
}

test "a wider gap lifts the wines above, to their next ending" {
  tab = open_ladders()
  enter(tab, "Gap in Vouvray", "6")
  expect prices(tab, "Vouvray") == ["11,50 €", "17,50 €", "23,50 €"]
  enter(tab, "Gap in Vouvray", "0")
  expect tab.value("Gap in Vouvray") == "6,00"
}

test "reordering a ladder reprices it, and a move that's canceled doesn't" {
  tab = open_ladders()
  tab.press_in(handle("Vouvray", 2), "space")
  tab.press("down")
  tab.press("escape")
  expect tab.is_disabled("Undo")
  move_down(tab, "Vouvray", 2)

  // The Réserve is no longer lifted, so it's held at today's price.
  expect prices(tab, "Vouvray") == ["11,50 €", "17,90 €", "19,90 €"]
}

test "a wine joins a ladder where its price fits, and can be taken off" {
  tab = open_ladders()
  add_wine(tab, "Beaujolais", "tramontane collioure")
  expect prices(tab, "Beaujolais") == ["12,90 €", "19,50 €", "24,50 €", "27,00 €"]
  expect tab.value("Add a wine to Beaujolais") == ""
  tab.click("Take Morgon 2024 off Beaujolais")
  expect prices(tab, "Beaujolais") == ["12,90 €", "24,50 €", "27,00 €"]
}

test "a ladder is only offered the wines that aren't on it" {
  tab = open_ladders()
  tab.type("Add a wine to Beaujolais", "aubepin")
  expect shown(tab, "[role=option]") == ["Morgon 2024 · Magnum Clos Aubépin"]
}

test "an order that contradicts another ladder is refused" {
  tab = open_ladders()
  tab.click("New ladder")
  tab.click("Empty ladder")
  enter(tab, "Name of the ladder New ladder", "Loire")
  add_wine(tab, "Loire", "reserve 2022")
  add_wine(tab, "Loire", "touraine")
  move_down(tab, "Loire", 1)
  expect tab.has_text(css(".toasts"), "That order isn't possible")
  expect prices(tab, "Loire") == ["11,50 €", "18,90 €"]
}

test "a grower's bottles make a ladder, and every ladder can be removed" {
  tab = open_ladders()
  tab.click("New ladder")
  tab.click("Mas de la Tramontane, by cost")
  expect prices(tab, "Mas de la Tramontane") == ["9,50 €", "12,50 €", "24,50 €"]
  for name in ["Mas de la Tramontane", "Champagne", "Chablis", "Vouvray", "Beaujolais"] {
    tab.click("Remove the ladder {name}")
  }

  expect tab.has_text(css(".empty"), "There are no ladders yet.")
  expect tab.count(css(".conflict")) == 0
}
