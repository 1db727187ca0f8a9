import test_tabs
import ../helpers {
  in_wine, new_prices, open_cellar, open_page, paste_and_answer, paste_list, roux_wines, shown,
}
import ../paste/fixtures { items_in, paste }
import ../paste/sheet { read_sheet }
import ../rules/money { figure }
import ../rules/wine { Count }

fn preview(lines: [Text]) -> List<PreviewRow> {
  list = lines.join("\n")
  (sheet, items, outcomes) = (read_sheet(list), items_in(list), paste([], list).outcomes)
  reading = Reading { roles: sheet.roles }
  List.filled_by(outcomes.size, at => row_for(at, sheet, reading, items, outcomes[at]))
}

// A column that tells two wines apart, and whether the page is expected to read it by itself.
table Detail    | heading: Str | first: Str | second: Str  | is_read: Bool {
  couleur       | "Couleur"    | "Blanc"    | "Rosé"       | true
  colour        | "COLOUR"     | "White"    | "Red"        | true
  color         | "Color"      | "Red"      | ""           | true
  vintage       | "Mill."      | "2023"     | "2024"       | true
  short_vintage | "Millésime"  | "23"       | "24"         | false
  plot          | "Parcelle"   | "Charmes"  | "Corcelette" | false
  aging         | "Élevage"    | ""         | "Fût"        | false
}

data DrawnLine { is_morgon: Bool, is_first: Bool, has_magnum: Bool, euros: u8 }

test "a wine is never lost to a different one without a note that names the column" (
  detail: Detail,
  drawn: List<DrawnLine>,
) {
  var lines: List<Text> = ["Domaine;Vin;{detail.heading};Stock;Prix HT bouteille;Prix HT magnum"]

  // The line that each of the preview's rows comes from, and whether it's that line's magnum.
  var sources = List<(DrawnLine, Bool)>()
  for line in drawn {
    (name, cost) = (if line.is_morgon { "Morgon" } else { "Fleurie" }, Int(line.euros) + 5)
    said = if line.is_first { detail.first } else { detail.second }
    magnum = if line.has_magnum { "{900 - cost}" } else { "" }
    lines.push("Roux;{name};{said};oui;{cost};{magnum}")
    sources.push((line, false))
    if line.has_magnum { sources.push((line, true)) }
  }

  rows = preview(lines)
  expect rows.size == sources.size
  for at, (line, is_magnum) in sources {
    is_in = List
      .filled_by(rows.size, it => it)
      .any(
        it => rows[it].kind != :left_out
          and sources[it].1 == is_magnum
          and (sources[it].0.is_morgon, sources[it].0.is_first) == (line.is_morgon, line.is_first)
      )
    expect is_in or not detail.is_read
    expect rows[at].note.contains("“{detail.heading}”") == not is_in
    expect not rows[at].note.contains("Stock")
  }
}

test "a line that the headings weren't meant for says what to do about it" {
  rows = preview([
    "Domaine;Vin;Colisage;Prix HT carton",
    "Magnums",
    "Roux;Morgon;3;64,50",
    "Domaine;Vin;Colisage;Prix HT bouteille",
  ])
  expect rows[1..].map(row => row.note) == [
    "A line above says that what follows is 1,5 L. Add the format to each wine that has it, and take that line out.",
    "It belongs to a list with other headings. Paste that list by itself.",
  ]
}

test "a note names every such column, by its number if it has no heading" {
  rows = preview([
    "Domaine;Vin;Parcelle;;Prix HT bouteille",
    "Roux;Morgon;Charmes;bio;9",
    "Roux;Morgon;CORCELETTE;-;10",
    "Roux;Morgon;Corcelette;;11",
  ])
  expect rows.map(row => row.note) == [
    "Another line has the same name and is no cheaper, so that one is used. They differ in “Parcelle” and column 4, which can be made part of the name: set a column to “Wine” above.",
    "It's on another line too, which is no cheaper, so that one is used.",
    "",
  ]
}

const two_costs = "Domaine;Vin;Colisage;Prix HT bouteille;Prix HT carton;Prix actuel"

// It's dear enough that no other doubt comes of it.
type Quarter = Int where 100 <= it <= 10_000

test "a line is to check as soon as either of its costs is a cent under three quarters of the other" (
  quarter: Quarter,
  count: Count,
) {
  (each_bottle, each_in_pack, further) = each((4, 3, -1), (3, 4, 1))
  (bottle, pack) = (each_bottle * quarter, each_in_pack * quarter * count)
  kinds = [pack - further, pack, pack + further].map(
    amount => preview([two_costs, "Roux;Morgon;x{count};{figure(bottle)};{figure(amount)}"])[0].kind
  )
  expect kinds == [Kind.added, :added, :doubtful]
}

test "two costs are only to check on a line that's used for its pack's, and hide no other doubt" {
  rows = preview([
    two_costs,
    "Roux;Morgon;6;11,00;33,00",
    "Roux;Morgon;6;11,00;66,00",
    "Roux;Fleurie;75 cl;11,00;66,00",
    "Roux;Chénas;6;11,00;33,00;45,00",
  ])
  expect rows.map(row => row.kind) == [:left_out, :added, :added, :doubtful]
  expect rows[3].note.contains("by the pack") and rows[3].note.contains("don't seem to go together")
}

test "a repeat's note names the ignored column that tells the two apart" with test_tabs {
  list = "Domaine;Vin;Parcelle;Colisage;Prix HT carton\nRoux;Morgon;Charmes;6;58,20\nRoux;Morgon;Corcelette;6;64,20"
  tab = open_page()
  paste_list(tab, list)
  expect shown(tab, ".preview .name")[0] == "Roux · Morgon · Charmes · 6 · 58,20"
  expect shown(tab, ".note") == [
    "Left out Another line has the same name and is no cheaper, so that one is used. They differ in “Parcelle”, which can be made part of the name: set it to “Wine” above.",
    "New",
  ]
  tab.click("Use 1 line")
  expect new_prices(tab) == ["Morgon at 21,50 €"]

  tab.click("Undo")
  paste_list(tab, list)
  tab.type("Column 3", "Wine")
  tab.click("Use 2 lines")
  expect new_prices(tab) == ["Morgon Charmes at 19,50 €", "Morgon Corcelette at 21,50 €"]
}

test "costs per bottle that are read as costs per case are questioned" with test_tabs {
  tab = open_page()
  paste_and_answer(tab, "Domaine;Vin;Colisage;Prix HT\nRoux;Fleurie;6;9,70")
  expect shown(tab, ".note") == ["To check That's very cheap. Is the cost per bottle?"]
  tab.type("Column 4", "Cost per bottle")
  expect shown(tab, ".tally") == ["1 new"]
  expect in_wine(tab, "Fleurie", "small, .figure") == "Roux, 58,20 € / case of 6|9,70 €|–"
}

test "a pack's cost wins over a bottle's, and is marked to check if they're far apart"
    with test_tabs {
  list = """
    Domaine;Vin;Colisage;Prix HT bouteille;Prix HT carton
    Roux;Morgon 2024;6;11,00;33,00
    Roux;Fleurie 2024;6;12,00;54,00
    Roux;Chénas 2024;6;11,00;132,00
    """
  tab = open_page()
  paste_list(tab, list)
  expect shown(tab, ".tally") == ["2 to check, 1 new"]
  expect shown(tab, ".preview .figure").filter(it => it != "–") == ["5,50 €", "22,00 €", "9,00 €"]
  expect shown(tab, ".note") == [
    "To check A bottle costs 5,50 € by the pack, and 11,00 € by itself. The pack's cost is used.",
    "To check A bottle costs 22,00 € by the pack, and 11,00 € by itself. The pack's cost is used.",
    "New",
  ]

  tab.click("Use 3 lines")
  paste_list(tab, list)
  expect shown(tab, ".tally") == ["2 to check, 1 unchanged"]
}

fn far_note(cost: Str, replaced: Str) -> Text {
  "To check A bottle would cost {cost} € in place of {replaced} €. Are the format, the pack and the cost's column right?"
}

test "a cost that's far from the one that it replaces is marked, and can still be used"
    with test_tabs {
  set_time_limit(120s)
  tab = open_cellar(roux_wines)
  paste_list(tab, "Domaine;Vin;Prix d'achat HT;Marge HT bouteille\nRoux;Morgon 2025;10,50;5,75")
  expect shown(tab, ".note") == [far_note("5,75", "10,50")]

  cases: List<(Text, Text)> = [
    ("2025;8,40", "Changed A bottle used to cost 11,20 €."),
    ("2026;14,93", "Changed Replaces Fleurie 2025. A bottle used to cost 11,20 €."),
    ("2026;14,94", "{far_note("14,94", "11,20")} Replaces Fleurie 2025."),
    ("2025;8,39", far_note("8,39", "11,20")),
  ]
  for (line, note) in cases {
    tab.type("The list", "Domaine;Vin;Prix HT bouteille\nRoux;Fleurie {line}")
    expect shown(tab, ".note") == [note]
  }

  tab.click("Use 1 line")
  expect in_wine(tab, "Fleurie 2025", ".wine small") == "50,34 € / case of 6"
}

test "a line that has several warnings gives each, and says nothing more of its cost"
    with test_tabs {
  tab = open_cellar(roux_wines)
  paste_list(
    tab,
    "Domaine;Vin;Colisage;Prix HT bouteille;Prix HT carton\nRoux;Morgon 2025;6;10,50;10,50",
  )
  parts = [
    "To check",
    "A bottle costs 1,75 € by the pack, and 10,50 € by itself. The pack's cost is used.",
    "A bottle would cost 1,75 € in place of 10,50 €.",
    "Are the format, the pack and the cost's column right?",
    "That's very cheap. Is the cost per bottle?",
  ]
  expect shown(tab, ".note") == [parts.join(" ")]
}
