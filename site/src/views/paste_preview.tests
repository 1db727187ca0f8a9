import ../paste/fixtures { offers_in, paste }
import ../paste/sheet { read_sheet }
import ../rules/money { figure }
import ../rules/wine { Count }

fn preview(lines: [Text]) -> List<Row> {
  list = lines.join("\n")
  (sheet, offers, outcomes) = (read_sheet(list), offers_in(list), paste([], list).outcomes)
  reading = Reading { roles: sheet.roles }
  List.filled_by(outcomes.size, at => row_for(at, sheet, reading, offers, outcomes[at]))
}

// A column that tells two wines apart, and whether the page is expected to read it by itself.
table Detail    | heading: Str | first: Str | second: Str  | is_read: Bool {
  couleur       | "Couleur"    | "Blanc"    | "Rosé"       | true
  colour        | "COLOUR"     | "White"    | "Red"        | true
  color         | "Color"      | "Red"      | ""           | true
  vintage       | "Mill."      | "2023"     | "2024"       | true
  short_vintage | "Millésime"  | "23"       | "24"         | false
  plot          | "Parcelle"   | "Charmes"  | "Corcelette" | false
  aging         | "Élevage"    | ""         | "Fût"        | false
}

data DrawnLine { is_morgon: Bool, is_first: Bool, has_magnum: Bool, euros: u8 }

test "a wine is never lost to a different one without a note that names the column" (
  detail: Detail,
  drawn: List<DrawnLine>,
) {
  var lines: List<Text> = ["Domaine;Vin;{detail.heading};Stock;Prix HT bouteille;Prix HT magnum"]

  // The line that each of the preview's rows comes from, and whether it's that line's magnum.
  var sources = List<(DrawnLine, Bool)>()
  for line in drawn {
    (name, cost) = (if line.is_morgon { "Morgon" } else { "Fleurie" }, Int(line.euros) + 5)
    said = if line.is_first { detail.first } else { detail.second }
    magnum = if line.has_magnum { "{900 - cost}" } else { "" }
    lines.push("Roux;{name};{said};oui;{cost};{magnum}")
    sources.push((line, false))
    if line.has_magnum { sources.push((line, true)) }
  }

  rows = preview(lines)
  expect rows.size == sources.size
  for at, (line, is_magnum) in sources {
    is_in = List
      .filled_by(rows.size, it => it)
      .any(
        it => rows[it].kind != :left_out
          and sources[it].1 == is_magnum
          and (sources[it].0.is_morgon, sources[it].0.is_first) == (line.is_morgon, line.is_first)
      )
    expect is_in or not detail.is_read
    expect rows[at].note.contains("“{detail.heading}”") == not is_in
    expect not rows[at].note.contains("Stock")
  }
}

test "a line that the headings weren't meant for says what to do about it" {
  rows = preview([
    "Domaine;Vin;Colisage;Prix HT carton",
    "Magnums",
    "Roux;Morgon;3;64,50",
    "Domaine;Vin;Colisage;Prix HT bouteille",
  ])
  expect rows[1..].map(row => row.note) == [
    "A line above says that what follows is 1,5 L. Add the format to each wine that has it, and take that line out.",
    "It belongs to a list with other headings. Paste that list by itself.",
  ]
}

test "a note names every such column, by its number if it has no heading" {
  rows = preview([
    "Domaine;Vin;Parcelle;;Prix HT bouteille",
    "Roux;Morgon;Charmes;bio;9",
    "Roux;Morgon;CORCELETTE;-;10",
    "Roux;Morgon;Corcelette;;11",
  ])
  expect rows.map(row => row.note) == [
    "Another line has the same name and is no cheaper, so that one is used. They differ in “Parcelle” and column 4, which can be made part of the name: set a column to “Wine” above.",
    "It's on another line too, which is no cheaper, so that one is used.",
    "",
  ]
}

const two_costs = "Domaine;Vin;Colisage;Prix HT bouteille;Prix HT carton;Prix actuel"

// It's dear enough that no other doubt comes of it.
type Quarter = Int where 100 <= it <= 10_000

test "a line is to check as soon as either of its costs is a cent under three quarters of the other" (
  quarter: Quarter,
  count: Count,
) {
  (each_bottle, each_in_pack, further) = each((4, 3, -1), (3, 4, 1))
  (bottle, pack) = (each_bottle * quarter, each_in_pack * quarter * count)
  kinds = [pack - further, pack, pack + further].map(
    amount => preview([two_costs, "Roux;Morgon;x{count};{figure(bottle)};{figure(amount)}"])[0].kind
  )
  expect kinds == [Kind.added, :added, :doubtful]
}

test "two costs are only to check on a line that's used for its pack's, and hide no other doubt" {
  rows = preview([
    two_costs,
    "Roux;Morgon;6;11,00;33,00",
    "Roux;Morgon;6;11,00;66,00",
    "Roux;Fleurie;75 cl;11,00;66,00",
    "Roux;Chénas;6;11,00;33,00;45,00",
  ])
  expect rows.map(row => row.kind) == [:left_out, :added, :added, :doubtful]
  expect rows[3].note.contains("by the pack") and rows[3].note.contains("don't seem to go together")
}
