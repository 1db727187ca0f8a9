import test_tabs { BrowserTab, css, in_row, wait }
import ../helpers { by_bottle, in_wine, open_page, paste_list, pick, shown, use_list }

with test_tabs

fn propose(tab: BrowserTab, double: Str, kept: Str) {
  tab.click(double)
  pick(tab, "Merge into another wine", kept)
}

const chablis = "Delorge;Chablis VV 2024;6;15,00"

test "a double gives its later vintage and cost to her wine, and its line is then unchanged" {
  tab = open_page()
  use_list(tab, by_bottle([chablis]), keeps_example: true)
  propose(tab, "Chablis VV 2024", "Chablis Vieilles Vignes 2023 (Domaine Anne Delorge)")
  expect shown(tab, ".merge dd") == [
    "Chablis Vieilles Vignes 2024 (Domaine Anne Delorge)",
    "90,00 € / case of 6",
    "27,50 €",
    "27,50 €",
    "27,50 €",
    "–",
    "Chablis, 3 of 4",
    "Chablis VV (Delorge)",
  ]
  tab.click("Merge")
  expect tab.count(css(".price")) == 18
  expect in_wine(tab, "Chablis Vieilles Vignes 2024", "small, .price, .why")
    == "90,00 € / case of 6|27,50 €|Locked"

  paste_list(tab, by_bottle([chablis]))
  expect shown(tab, ".note") == ["Unchanged"]
  tab.click("Close")
  tab.click("Undo")
  expect tab.count(css(".price")) == 19
  tab.click("Chablis Vieilles Vignes 2023")
  expect tab.count(css(".links")) == 0
}

test "merged the other way, the new wine takes the price, the lock and the place on the ladder" {
  tab = open_page()
  use_list(tab, by_bottle([chablis]), keeps_example: true)
  propose(tab, "Chablis Vieilles Vignes 2023", "Chablis VV 2024 (Delorge)")
  tab.click("Merge")
  expect in_wine(tab, "Chablis VV 2024", "small, .today, .price, .why")
    == "90,00 € / case of 6|27,50 €|27,50 €|Locked"
  tab.click("Ladders")
  expect shown(tab, "[aria-label=Chablis] .title")[2] == "Chablis VV 2024 Delorge"
}

test "of one vintage, the cost that's dearer for a bottle is kept" {
  (listed, double, kept) = each(
    ("12,50", "150,00\u{a0}€ / case of 12", "150,00 € / case of 12"),
    ("12,00", "144,00\u{a0}€ / case of 12", "72,60 € / case of 6"),
  )
  tab = open_page()
  use_list(tab, by_bottle(["Tramontane;Collioure 2023;12;{listed}"]), keeps_example: true)
  propose(tab, in_row(double, "Collioure 2023"), "Collioure 2023 (Mas de la Tramontane)")
  tab.click("Merge")
  expect in_wine(tab, "Collioure 2023", "small") == kept
}

fn refusal(tab: BrowserTab) -> Text {
  expect tab.is_disabled("Merge") and tab.count(css(".merge dd")) == 0
  shown(tab, ".merge .alert").join("").trim_prefix("They can't be merged, since ")
}

test "wines that share a ladder, or whose locks differ, aren't merged" {
  tab = open_page()
  propose(tab, "Chablis 2024", "Petit Chablis 2025 (Domaine Anne Delorge)")
  expect refusal(tab) == "they're both on the ladder “Chablis”."
  tab.click("Close")
  propose(tab, "Brut Réserve", "Chablis Vieilles Vignes 2023 (Domaine Anne Delorge)")
  expect refusal(tab) == "they're locked at different prices, 34,00 € and 27,50 €."
  tab.click("Close")
  expect tab.is_disabled("Undo")
}

test "a merge that would make ladders contradict each other is refused" {
  tab = open_page()
  tab.click("Ladders")
  tab.click("New ladder")
  tab.click("Empty ladder")
  pick(tab, "Add a wine to New ladder", "Morgon 2024 Clos Aubépin")
  pick(tab, "Add a wine to New ladder", "Collioure 2023 Mas de la Tramontane")
  propose(tab, css(".title", showing: "Collioure"), "Beaujolais-Villages 2025 (Clos Aubépin)")
  expect refusal(tab) == "your ladders would contradict each other."
}

test "a merge that would make a wine that she already has is refused" {
  tab = open_page()
  list = by_bottle([
    "Clos Aubépin;Morgon 2024;6;9,70",
    "Clos Aubépin;Morgon 2025;6;10,50",
    "Aubépin;Morgon 2025;6;10,50",
  ])
  use_list(tab, list, keeps_example: true)

  // Folding her own grower's wines away leaves just one Morgon 2025 to click.
  tab.click(css(".table-group button", showing: "Clos Aubépin"))
  propose(tab, "Morgon 2025", "Morgon 2024 (Clos Aubépin)")
  expect refusal(tab) == "they would become Morgon 2025 (Clos Aubépin), which you already have."
}

test "a wine is only offered those of its format" {
  tab = open_page()
  tab.click("Morgon 2024 · Magnum")
  tab.click("Merge into another wine")
  expect shown(tab, "[role=option]") == ["Brut Tradition · Magnum (Champagne Lenoir-Vasseur)"]
}

test "on a phone, the result and its buttons come into view" {
  tab = open_page()
  tab.click("Collioure 2023")
  tab.resize(360, 740)
  pick(tab, "Merge into another wine", "Brut Tradition (Champagne Lenoir-Vasseur)")
  wait(1s)
  box = tab.bounding_box("Merge")
  expect box.y + box.height <= 741.0 and not tab.overflows_horizontally(css(".sheet"))
}
