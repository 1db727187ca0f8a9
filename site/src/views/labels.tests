import test_tabs { css }
import ../helpers { enter, mark_shelved, open_labels, open_page, paste_and_answer, shown }

with test_tabs

test "only the prices that moved get a label" {
  tab = open_page()
  open_labels(tab)
  expect shown(tab, ".label .name, .amount").chunks(2).map(label => label.join(" at ")) == [
    "Brut Tradition at 36,00 €",
    "Brut Tradition at 76,00 €",
    "Morgon 2024 at 19,50 €",
    "Morgon Côte du Py 2023 at 27,00 €",
    "Morgon 2024 at 41,00 €",
    "Chablis Grand Cru Les Clos 2022 at 82,00 €",
    "Touraine Sauvignon 2025 at 11,50 €",
    "Vouvray Réserve 2022 at 18,90 €",
    "Côtes Catalanes Rosé 2026 at 9,50 €",
    "Côtes du Roussillon 2024 at 12,50 €",
  ]
  expect shown(tab, ".volume > *")[..4] == ["75 cl", "48,00 €/L", "Magnum 1,5 L", "50,67 €/L"]
  expect shown(tab, ".was")[7..9] == ["Was 17,90 €", "New on the shelf"]
}

test "a printout has the labels and nothing else" {
  tab = open_page()
  open_labels(tab)
  others = [
    "Paste costs",
    "Minimum margin",
    "Print 10 labels",
    "Was 32,00\u{a0}€",
    "Prices that move",
    "Ladders",
  ]
  expect others.all(other => tab.is_visible(other))
  tab.set_printing(true)
  expect not others.any(other => tab.is_visible(other))
  expect tab.count(css(".label")) == 10
}

const headings = "Domaine;Vin;Colisage;Prix HT;Prix actuel"

test "once the prices are shelved, the same list moves nothing" {
  list = "{headings}\nRoux;Fleurie;12;120;17,90\nRoux;Chénas;6;51;15"
  tab = open_page()
  paste_and_answer(tab, list)
  tab.click("Use 2 lines")
  mark_shelved(tab)
  expect tab.is_visible("No price moves")

  paste_and_answer(tab, list)
  expect shown(tab, ".tally") == ["2 unchanged"]
  tab.click("Use 2 lines")
  tab.reload()
  expect shown(tab, ".today, .price") == ["17,50 €", "17,50 €", "20,50 €", "20,50 €"]

  paste_and_answer(tab, list)
  tab.click("Go back to this list's shelf prices")
  tab.click("Use 2 lines")
  expect shown(tab, ".today") == ["15,00 €", "17,90 €"]
}

test "once the prices are shelved, her own list and then the grower's again move nothing" {
  tab = open_page()
  for is_again in [false, true] {
    for list in ["{headings}\nRoux;Fleurie;6;60;17,90", "Roux;Fleurie;6;66"] {
      paste_and_answer(tab, list)
      tab.click("Use 1 line")
    }

    if not is_again { mark_shelved(tab) }
  }

  expect shown(tab, ".amount, .was") == [] and tab.is_visible("No price moves")
}

test "shelving can be declined, or undone" {
  tab = open_page()
  open_labels(tab)
  tab.click("Mark as shelved")
  tab.press("escape")
  expect tab.count(css(".label")) == 10
  mark_shelved(tab)
  expect tab.count(css(".label")) == 0
  tab.click("Undo")
  expect tab.count(css(".label")) == 10
}

test "prices that another tab changes meanwhile aren't shelved unseen" {
  (tab, other) = (open_page(), open_page())
  open_labels(tab)
  tab.click("Mark as shelved")
  enter(other, "Minimum margin", "45")
  tab.click("Put them on the shelves")
  expect tab.has_text(css(".toasts"), "The prices changed in another tab.")
  expect tab.count(css(".label")) == 16
}
