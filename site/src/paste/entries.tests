import ./fixtures { rows_in }
import ./sheet { read_sheet }

fn entry(
  name: Str,
  amount: Amount,
  count: Count,
  format: Format = :bottle,
  price: Amount? = none,
  grower: Str = "Roux",
) -> Row {
  :entry(Entry { grower, name, format, cost: Cost { amount, count }, price })
}

// A cost for one bottle, on a line that gives no number of them.
fn packless(name: Str, amount: Amount, format: Format = :bottle) -> Row {
  :entry(Entry {
    grower: "Roux",
    name,
    format,
    cost: Cost { amount, count: 1 },
    price: none,
    keeps_pack: true,
  })
}

test "a list may mix bottles, magnums and cases" {
  text = """
    Domaine;Vin;Millésime;Conditionnement;Prix HT colis;Prix actuel
    Roux;Morgon;2024;carton de 6;58,20 €;18,50 €
    ;Morgon magnum;2024;3;64,50;-
    ;Fleurie 2023;2023;12 x 75 cl;1 120;
    Petit;Crémant;NV;bouteille;7,1;14€90
    """
  expect rows_in(text) == [
    entry("Morgon 2024", 5820, 6, price: 1850),
    entry("Morgon 2024", 6450, 3, format: :magnum),
    entry("Fleurie 2023", 112_000, 12),
    entry("Crémant", 710, 1, price: 1490, grower: "Petit"),
  ]
}

test "a cost per bottle is multiplied up to its case" {
  text = "Vin;Contenance;Colisage;Prix unitaire HT\nMorgon;75;6;9,70\nMorgon;3;;55"
  expect rows_in(text, grower: "Roux")
    == [entry("Morgon", 5820, 6), packless("Morgon", 5500, format: :jeroboam)]
}

test "a pack's cost needs a count, which the merchant can give for the whole list" {
  text = "Wine;Size;Pack cost\nMorgon;75 cl;58,20\nMorgon;magnum;22"
  expect rows_in(text, grower: "Roux")[0] == :left_out(:no_count)
  expect rows_in(text, grower: "Roux", count: 6)
    == [entry("Morgon", 5820, 6), entry("Morgon", 2200, 1, format: :magnum)]
}

test "a row that can't be trusted is left out, with the reason" {
  text = """
    Grower,Wine,Pack,Pack cost
    ,Morgon,6,58
    Roux,Morgon,6,58,20
    Roux,,6,58
    Roux,Morgon,crate,58
    Roux,Morgon,6,sold out
    Roux,Morgon,6,0
    Roux,Whites
    """
  expect rows_in(text) == [
    :left_out(:no_grower),
    :left_out(:too_many_cells),
    :left_out(:no_name),
    :left_out(:bad_pack("crate")),
    :left_out(:bad_amount("sold out")),
    :left_out(:bad_amount("0")),
    :left_out(:no_figures),
  ]
}

fn used_rows(lines: [Str]) -> List<Row> {
  rows_in(lines.join("\n")).filter(row => row is :entry(_))
}

const by_case = "Domaine;Vin;Colisage;Prix HT carton"
const morgon = "Roux;Morgon;6;58,20"

test "a second list isn't read by the first one's headings" {
  second = ["Domaine;Vin;Colisage;Prix HT bouteille", "Petit;Meursault;6;38,00"]
  expect used_rows([by_case, morgon, second[0], second[1]]) == [entry("Morgon", 5820, 6)]
}

test "headings that come again on a new page aren't a grower" {
  expect used_rows([by_case, morgon, by_case, ";Fleurie;6;66"])
    == [entry("Morgon", 5820, 6), entry("Fleurie", 6600, 6)]
}

test "a line under “MAGNUMS” isn't an ordinary bottle" {
  expect used_rows([by_case, morgon, ";MAGNUMS", ";Morgon;3;64,50", ";Fleurie;3 magnums;72"])
    == [entry("Morgon", 5820, 6), entry("Fleurie", 7200, 3, format: :magnum)]
}

test "neither a title nor a wine that's sold out is taken for the headings" {
  expect used_rows(["Domaine Roux;Tarif 2027", by_case, morgon]) == [entry("Morgon", 5820, 6)]
  expect used_rows(["Roux;Morgon;x1;9,70", "Domaine Roux;Cuvée Jeanne;bouteille;épuisé"])
    == [entry("Morgon", 970, 1)]
}

const to_come = "Roux;Cuvée Marie;carton de 6;Prix à venir"

test "a wine whose price is to come is a wine for the lines beneath it too" {
  expect used_rows([by_case, to_come, "idem;Fleurie;idem;66"]) == [entry("Fleurie", 6600, 6)]
  expect used_rows([by_case, to_come, "Domaine;Vin;Colisage;Prix HT bouteille", morgon]) == []
}

test "a count only makes a wine in the pack's column, which may be one that she chose" {
  sheet = read_sheet("Domaine;Vin;Emballage;Prix HT carton\n{morgon}\n{to_come}\n{morgon}")
  expect Reading { roles: sheet.roles }.rows_of(sheet)[2] == :left_out(:other_headings)
  expect Reading { roles: [:grower, :wine, :pack, :pack_cost] }.rows_of(sheet)[1..]
    == [:left_out(:bad_amount("Prix à venir")), entry("Morgon", 5820, 6)]
}

test "the first headings may have a count, and may come again after other ones" {
  counted = "Domaine;Vin;Carton de 6;Prix HT carton"
  expect used_rows([
    counted,
    morgon,
    "Domaine;Vin;Colisage;Prix HT bouteille",
    counted,
    "Roux;Fleurie;6;66",
  ]) == [entry("Morgon", 5820, 6), entry("Fleurie", 6600, 6)]
}

test "an empty cell among runs of spaces doesn't give its column the next cell" {
  headings = "Domaine   Vin       Colisage   Prix HT carton   Prix actuel"
  expect used_rows([headings, "Roux      Morgon    6                           18,50"])
    == [:entry(Entry { grower: "Roux", name: "Morgon", format: :bottle, cost: none, price: 1850 })]
  expect used_rows([headings, "Roux  Morgon  6  18,50"]) == []
}

test "ditto marks stand for the cell above, and don't run two lines together" {
  expect used_rows([by_case, morgon, `";Fleurie;6;66`, `";Chénas;6;60`])
    == [entry("Morgon", 5820, 6), entry("Fleurie", 6600, 6), entry("Chénas", 6000, 6)]
}

test "two spaces in a name don't keep out a list that has commas" {
  expect used_rows(["Grower,Wine,Pack,Case price", "Roux,Morgon  2024,6,58.20"])
    == [entry("Morgon 2024", 5820, 6)]
}

test "a volume that no known bottle has isn't a count of bottles" {
  headings = "Domaine;Vin;Contenance (L);Prix HT bouteille"
  expect used_rows([headings, "Roux;Morgon;0,75;9,70", "Roux;Morgon;6;120"])
    == [packless("Morgon", 970)]
}

test "a format in a wine's name is read in its usual spellings" {
  expect used_rows([by_case, "Roux;Morgon demi-bouteille;12;66", "Roux;Morgon magnums;3;64,50"])
    == [entry("Morgon", 6600, 12, format: :half), entry("Morgon", 6450, 3, format: :magnum)]
}

test "half a dozen is six bottles, and not twelve halves" {
  expect used_rows([by_case, "Roux;Morgon;demi-douzaine;58,20"]) == [entry("Morgon", 5820, 6)]
}

test "the cost of a case of six isn't shared among some other number of bottles" {
  headings = "Domaine;Vin;Format;Prix HT carton de 6"
  expect used_rows([headings, "Roux;Fleurie;12;66", "Roux;Chénas;Bouteille;60", morgon])
    == [entry("Morgon", 5820, 6)]
}

test "the cost of “six bouteilles” isn't one bottle's" {
  expect used_rows(["Domaine;Vin;Colisage;Prix HT les six bouteilles", morgon]) == []
}

test "a case's price with tax isn't a shelf price, and a number of cases isn't a pack" {
  expect used_rows(["{by_case};Prix TTC carton", "Roux;Morgon;3;29,10;34,92"])
    == [entry("Morgon", 2910, 3)]
  expect used_rows(["Domaine;Vin;Nb de cartons;Prix HT carton", "Roux;Morgon;10;58,20"]) == []
}

test "a figure that says “TTC” isn't a cost, and one that says “HT” isn't a shelf price" {
  headings = "{by_case};Prix actuel"
  expect used_rows([headings, "Roux;Morgon;6;69,84 € TTC", "Roux;Fleurie;6;66;18,25 HT"]) == []
}

fn question(roles: [Role]) -> Question? { Reading { roles }.question(read_sheet("")) }

expect question([:grower, :price]) == :which_is_wine
expect question([:wine, :pack]) == :which_is_money
expect question([:wine, :pack_cost, :pack_cost]) == :twice(:pack_cost)
expect question([:wine, :wine, :pack_cost, :bottle_cost]) is none
expect question([:wine, :magnum_cost]) is none
expect question([:wine, :magnum_cost, :magnum_cost]) == :twice(:magnum_cost)

fn with_magnums(line: Str, count: Count? = none) -> List<Row> {
  rows_in(
    "Vin;Format;Prix HT bouteille;Prix HT magnum;Prix actuel\n{line}",
    grower: "Roux",
    count: count,
  )
}

test "a line's pack and shelf price stay with the format that it gives" {
  magnum = packless("Morgon", 2150, format: :magnum)
  expect with_magnums("Morgon;;9,70;21,50;18,50", count: 6)
    == [entry("Morgon", 5820, 6, price: 1850), magnum]
  expect with_magnums("Morgon;6;;21,50;18,50") == [
    :entry(Entry { grower: "Roux", name: "Morgon", format: :bottle, cost: none, price: 1850 }),
    magnum,
  ]

  magnums = entry("Morgon", 6450, 3, format: :magnum, price: 4100)
  expect with_magnums("Morgon;3 magnums;;21,50;41") == [magnums]
  expect with_magnums("Morgon magnum;3;;21,50;41") == [magnums]
  expect with_magnums("Morgon;3 magnums;21,50;;41") == [magnums]
  expect with_magnums("Morgon;3 magnums;9,70;21,50;41") == [:left_out(:second_cost), magnums]
}

test "a format that can't be read doesn't keep out the line's other formats" {
  magnum = packless("Morgon", 2150, format: :magnum)
  sold_out = Row.left_out(:bad_amount("épuisé"))
  expect with_magnums("Morgon;6;9,70;épuisé") == [entry("Morgon", 5820, 6), sold_out]
  expect with_magnums("Morgon;6;épuisé;21,50") == [sold_out, magnum]
  expect with_magnums("Morgon;carton;9,70;21,50") == [:left_out(:bad_pack("carton")), magnum]
  expect with_magnums("Morgon;6;-;-") == [:left_out(:no_figures)]
  expect with_magnums("Morgon;6;9;70;21;50") == [:left_out(:too_many_cells)]
}

test "a cost that isn't said to be for a bottle or the pack is asked about, once there's a pack" {
  sheet = read_sheet("Vin;Format;Prix HT\nMorgon;75 cl;58,20\nMorgon;magnum;22\nChénas;6;épuisé")
  reading = Reading { roles: sheet.roles, grower: "Roux" }
  expect reading.question(sheet) is none
  expect reading.rows_of(sheet) == [
    :left_out(:no_count),
    packless("Morgon", 2200, format: :magnum),
    :left_out(:bad_amount("épuisé")),
  ]

  // Giving the pack doesn't say that the cost is the pack's.
  expect Reading { ..reading, count: 6 }.question(sheet) == :bottle_or_pack(2)
}

test "a bottle's cost is used before one that doesn't say what it's for, whatever the pack" (
  count: Count,
) {
  expect rows_in(
    "Vin;Colisage;Prix HT;Prix HT bouteille\nMorgon;x{count};8,10;9,70",
    grower: "Roux",
  ) == [entry("Morgon", 970 * count, count)]
}

test with_colour {
  "Sancerre", "Blanc"            => "Sancerre Blanc"
  "Sancerre 2025", "Blanc"       => "Sancerre Blanc 2025"
  "Sancerre (ROSE) 2025", "Rosé" => "Sancerre (ROSE) 2025"
  "Chablis Blanchot", "Blanc"    => "Chablis Blanchot Blanc"
  "Sancerre", ""                 => "Sancerre"
}

expect rows_in("Couleur;Vin;Mill.;Prix HT magnum\nRouge;Sancerre;2025;30", grower: "Roux")
  == [packless("Sancerre Rouge 2025", 3000, format: :magnum)]
