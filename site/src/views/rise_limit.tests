// The limit on rises, from its field to the labels, and through a shelving.
import test_tabs { BrowserTab, css }
import ../helpers {
  by_bottle, by_case, download_backup, enter, in_wine, mark_shelved, open_backup, open_cellar,
  open_labels, open_page, pick, price_of, roux_wines, shelve_and_return, shown, use_list,
}

with test_tabs

const max_rise = "Raise by at most"

const spring_list = """
  Domaine;Vin;Colisage;Prix HT carton;Prix actuel
  Roux;Morgon 2025;6;63,00;19,50
  Roux;Fleurie 2025;6;67,20;20,00
  Roux;Chénas 2024;6;78,00;23,90
  Roux;Gamay 2025;12;69,60;11,50
  Roux;Beaujolais 2025;12;74,40;15,90
  Roux;Juliénas 2025;6;78,00;
  """

fn outcomes(tab: BrowserTab, wines: [Str]) -> List<Text> {
  wines.map(wine => in_wine(tab, wine, ".price, .why"))
}

fn risers(tab: BrowserTab) -> List<Text> {
  outcomes(tab, ["Morgon 2025", "Fleurie 2025", "Chénas 2024"])
}

const at_ten_percent: List<Text> = ["20,90 €|Capped", "21,90 €|Capped", "26,00 €"]

test "a rise is capped at the highest ending within its limit, and no other price changes" {
  set_time_limit(120s)
  tab = open_cellar(spring_list)
  cases: List<(Text, List<Text>)> = [
    ("", ["21,50 €", "22,50 €", "26,00 €"]),
    ("10", at_ten_percent),
    ("10,26", ["21,50 €", "21,90 €|Capped", "26,00 €"]),
    ("10,25", at_ten_percent),
    ("7,5", ["20,90 €|Capped", "21,50 €|Capped", "25,00 €|Capped"]),
    ("7,49", ["20,90 €|Capped", "20,90 €|Capped", "25,00 €|Capped"]),
    ("5", ["19,50 €|Capped", "20,90 €|Capped", "25,00 €|Capped"]),
    ("0", ["19,50 €|Capped", "20,00 €|Capped", "23,90 €|Capped"]),
    ("100", ["21,50 €", "22,50 €", "26,00 €"]),
  ]
  for (typed, expected) in cases {
    enter(tab, max_rise, typed)
    expect tab.value(max_rise) == typed and risers(tab) == expected
    expect outcomes(tab, ["Gamay 2025", "Beaujolais 2025", "Juliénas 2025"])
      == ["11,50 €|Held", "12,90 €", "26,00 €"]
  }
}

test "a capped price is the one in the figures, the filter, the sheet, the label and the list" {
  tab = open_cellar(spring_list, max_rise: "10")

  // Before tax the six prices come to 99,31 €, and the wines cost 62,40 €.
  expect shown(tab, ".figures dd")[..5]
    == ["5 of 6", "3 up, 1 down, 1 new", "1 held", "1 label spared", "37,1 %"]
  tab.click("Morgon 2025")
  expect shown(tab, ".headline > *, .explanation") == [
    "20,90 €",
    "Capped",
    "Capped by your limit on rises. Without it, the price would be 21,50 €.",
  ]
  expect shown(tab, ".workings li:last-child > *") == ["Capped", "−0,60 €", "20,90 €"]
  tab.click("Close")
  tab.click("Filter by Why")
  tab.click(css("label, [role=menuitemcheckbox]", showing: "Capped"))
  expect shown(tab, ".wine button") == ["Morgon 2025", "Fleurie 2025"]
  tab.press("escape")
  open_labels(tab)
  expect shown(tab, ".label .name, .amount, .was")[3..6]
    == ["Morgon 2025", "20,90 €", "Was 19,50 €"]
  tab.click("New list")
  expect shown(tab, ".slate :is(dt, dd)")[4..6] == ["Morgon 2025", "20,90 €"]
}

test "a wine that's capped at today's price gets no label, and a lock isn't limited" {
  tab = open_cellar(spring_list, max_rise: "5")
  expect shown(tab, ".figures dd")[..3] == ["4 of 6", "2 up, 1 down, 1 new", "1 held"]
  open_labels(tab)
  expect shown(tab, ".label .name")
    == ["Beaujolais 2025", "Fleurie 2025", "Chénas 2024", "Juliénas 2025"]
  enter(tab, max_rise, "0")
  expect shown(tab, ".label .name") == ["Beaujolais 2025", "Juliénas 2025"]
  tab.click(css("[role=tab]", showing: "Prices"))
  tab.click("Morgon 2025")
  enter(tab, "Locked price", "24,00")
  expect shown(tab, ".headline > *") == ["24,00 €", "Locked"]
}

test "the limit turns down what isn't a percentage, and emptying it can be undone" {
  tab = open_cellar(spring_list, max_rise: "10")
  for typed in ["101", "-5", "abc", "100,01", "7,555"] {
    enter(tab, max_rise, typed)
    expect tab.value(max_rise) == "10"
  }

  expect tab.has_text(
    css(".toasts"),
    "Raise by at most wasn't changed. It has to be from 0 to 100 %.",
  )
  enter(tab, max_rise, "")
  expect price_of(tab, "Morgon 2025") == "21,50 €"
  tab.click("Undo")
  expect tab.value(max_rise) == "10" and risers(tab) == at_ten_percent
}

test "the limit outlasts a reload and a paste, and goes into a backup" {
  tab = open_cellar(spring_list, max_rise: "10")
  tab.reload()
  use_list(tab, spring_list)
  expect tab.value(max_rise) == "10" and risers(tab) == at_ten_percent
  backup = download_backup(tab)
  tab.press("escape")
  enter(tab, max_rise, "")
  expect price_of(tab, "Morgon 2025") == "21,50 €"
  tab.click("Backups")
  open_backup(tab, backup)
  expect tab.value(max_rise) == "10" and risers(tab) == at_ten_percent
}

test "shelved prices stay capped on the same costs, and rise again on a new one" {
  tab = open_cellar(spring_list, max_rise: "10")
  mark_shelved(tab)
  tab.reload()
  use_list(tab, spring_list)
  open_labels(tab)
  expect tab.is_visible("No price moves")
  tab.click(css("[role=tab]", showing: "Prices"))
  expect risers(tab) == at_ten_percent
  tab.click("Morgon 2025")
  expect shown(tab, ".explanation") == [
    "Capped, since it was shelved at this price, and its cost is no higher. Without your limit, the price would be 21,50 €.",
  ]
  tab.click("Close")

  // Morgon's limit is now 22,99 €, and the steps ask for 23,90 €.
  use_list(tab, by_bottle(["Roux;Morgon 2026;6;12,00", "Roux;Fleurie 2026;6;11,20"]))
  expect outcomes(tab, ["Morgon 2026", "Fleurie 2026"]) == ["22,90 €|Capped", "21,90 €|Capped"]
}

fn click_in_sheet(tab: BrowserTab, wine: Str, button: Str) {
  tab.click(wine)
  tab.click(button)
  tab.click("Close")
}

test "a shelved price stays capped, though it was locked at a later shelving" {
  tab = open_cellar(roux_wines, max_rise: "10")
  shelve_and_return(tab)
  click_in_sheet(tab, "Morgon 2025", "Lock at today's price")
  use_list(tab, by_case(["Faure;Cornas;6;156,00"]))
  shelve_and_return(tab)
  click_in_sheet(tab, "Morgon 2025", "Unlock")
  expect outcomes(tab, ["Morgon 2025"]) == ["20,90 €|Capped"]
  open_labels(tab)
  expect tab.is_visible("No price moves")
}

test "a shelved price stays capped, though smaller changes are allowed" {
  tab = open_cellar(roux_wines, max_rise: "4")
  shelve_and_return(tab)
  enter(tab, "Skip changes under, in euros", "0,30")
  enter(tab, "Skip changes under, in percent", "1")
  expect outcomes(tab, ["Fleurie 2025", "Morgon 2025", "Gamay 2025"])
    == ["20,50 €|Capped", "19,50 €|Capped", "11,90 €"]
}

test "a shelved price stays capped on a cheaper cost, until it's due a cut or the limit is emptied" {
  tab = open_cellar(roux_wines, max_rise: "10")
  shelve_and_return(tab)
  use_list(tab, by_case(["Roux;Fleurie 2025;6;66,90"]))
  expect outcomes(tab, ["Fleurie 2025"]) == ["21,90 €|Capped"]
  tab.reload()
  expect outcomes(tab, ["Fleurie 2025"]) == ["21,90 €|Capped"]
  enter(tab, max_rise, "")
  expect outcomes(tab, ["Fleurie 2025"]) == ["22,50 €"]

  enter(tab, max_rise, "10")
  use_list(tab, by_case(["Roux;Fleurie 2025;6;67,80"]))
  expect outcomes(tab, ["Fleurie 2025"]) == ["22,90 €"]
  use_list(tab, by_case(["Roux;Fleurie 2025;6;60,00"]))
  expect outcomes(tab, ["Fleurie 2025"]) == ["20,50 €"]
}

test "a shelved price comes back with the limit that it was shelved under" {
  tab = open_cellar(roux_wines, max_rise: "10")
  shelve_and_return(tab)
  wines = ["Morgon 2025", "Fleurie 2025"]
  enter(tab, max_rise, "12")
  expect outcomes(tab, wines) == ["21,50 €", "22,50 €"]
  enter(tab, max_rise, "10")
  expect outcomes(tab, wines) == ["20,90 €|Capped", "21,90 €|Capped"]
}

test "a shelved price stays capped through a merge, unless that brings a dearer cost" {
  set_time_limit(120s)
  (cost, outcome) = each(("66,90", "21,90 €|Capped"), ("67,80", "22,90 €"))
  tab = open_cellar(roux_wines, max_rise: "10")
  shelve_and_return(tab)
  use_list(tab, by_case(["Roux;Fleurie Tradition 2026;6;{cost}"]))
  tab.click("Fleurie Tradition 2026")
  pick(tab, "Merge into another wine", "Fleurie 2025 (Roux)")
  tab.click("Merge")
  expect in_wine(tab, "Fleurie 2026", ".wine small, .price, .why")
    == "{cost} € / case of 6|{outcome}"
}

const neighbors = """
  Domaine;Vin;Colisage;Prix HT carton;Prix actuel
  Roux;Morgon 2025;6;65,40;19,50
  Roux;Chénas 2025;6;66,00;23,20
  """

test "a wine that was shelved as held above a capped one is only cut once its cost changes" {
  set_time_limit(120s)
  tab = open_cellar(roux_wines, max_rise: "10,26")
  use_list(tab, neighbors)
  tab.click("Ladders")
  tab.click("New ladder")
  tab.click("Empty ladder")
  pick(tab, "Add a wine to New ladder", "Morgon 2025 Roux")
  pick(tab, "Add a wine to New ladder", "Chénas 2025 Roux")
  expect shown(tab, ".rung :is(.why, strong)") == ["Capped", "21,50 €", "Held", "23,20 €"]

  shelve_and_return(tab)
  tab.reload()
  tab.click("Chénas 2025")
  expect shown(tab, ".headline > *, .explanation") == [
    "23,20 €",
    "Held",
    "Left as it is, since it was held at this cost when the prices were shelved.",
  ]
  tab.click("Close")
  use_list(tab, by_case(["Roux;Chénas 2025;6;65,94"]))
  expect outcomes(tab, ["Chénas 2025"]) == ["22,50 €|Lifted"]
}

test "a wine that passes its limit for its margin or its ladder says so" {
  tab = open_page()
  enter(tab, max_rise, "0")
  tab.click("Chablis Grand Cru Les Clos 2022")
  expect shown(tab, ".headline > *, .explanation") == [
    "82,00 €",
    "Margin floor",
    "Above its limit of 79,00 €, since no ending within that keeps the minimum margin, which needs 81,18 €.",
  ]
  tab.click("Close")
  tab.click("Vouvray Réserve 2022")
  expect shown(tab, ".headline > *, .explanation") == [
    "18,90 €",
    "Lifted",
    "Above its limit of 17,90 €, since no ending within that keeps its gap over Vouvray Sec 2024 on its ladder.",
  ]
}
