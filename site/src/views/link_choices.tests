import test_tabs { css }
import ../helpers { in_wine, open_her_cellar, open_page, paste_bottle_costs, pick, shown }

with test_tabs

test "a grower is linked once for all his lines, and that's saved and undone with the paste" {
  tab = open_her_cellar()
  paste_bottle_costs(tab, ["Roux;Morgon 2025;6;10,50", "ROUX;Fleurie 2025;6;11,00"])
  pick(tab, "Link Roux to one of my growers", "Domaine Faure")
  tab.click("Unlink Roux")
  expect shown(tab, ".grower-link .said") == ["“Roux” isn't one of your growers."]
  pick(tab, "Link Roux to one of my growers", "Domaine Roux")
  expect shown(tab, ".preview .name small")
    == ["Domaine Roux, 66,00 € / case of 6", "Domaine Roux, 63,00 € / case of 6"]
  tab.click("Use 2 lines")

  is_undone = each(false, true)
  if is_undone { tab.click("Undo") }
  tab.reload()
  paste_bottle_costs(tab, ["Roux;Chénas 2023;6;10,00"])
  expect shown(tab, ".tally") == [if is_undone { "1 new" } else { "1 unchanged" }]
  expect tab.is_visible("“Roux” is read as Domaine Roux.") == not is_undone
}

test "a link isn't saved if its grower is gone from the list, or the example that it led to is" {
  tab = open_page()
  paste_bottle_costs(tab, ["Lenoir;Brut;6;21,00", "Champagne Lenoir-Vasseur;Rosé;6;22,00"])
  pick(tab, "Link Lenoir to one of my growers", "Champagne Lenoir-Vasseur")
  if each(false, true) {
    tab.click("Clear the example wines first")
  } else {
    tab.type("The list", "Domaine;Vin;Prix HT bouteille\nPetit;Brut;21\nPetit;Rosé;22")
  }

  tab.click("Use 2 lines")
  expect (tab.stored(:local, "ardoise") else "").contains(`"links":[]`)
}

test "a list of many growers has them in pages" {
  lines = List.filled_by(7, at => "Mas {at};Rouge;6;9,00")
  tab = open_her_cellar()
  paste_bottle_costs(tab, [lines.join("\n")])
  tab.click(css("[aria-label='Pages of growers'] button", text: "2"))
  pick(tab, "Link Mas 6 to one of my growers", "Domaine Roux")
  expect shown(tab, ".grower-link .said")
    == ["“Mas 5” isn't one of your growers.", "“Mas 6” is read as Domaine Roux."]
}
