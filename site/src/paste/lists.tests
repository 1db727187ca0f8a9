// Draws what a grower means to charge, writes it as his list, and checks that pasting the list
// gives back what he meant.
import ../rules/money { figure }
import ../rules/wine { Cost, Count, Format, Wine }
import ./entries { Reading }
import ./pasting { paste_rows }
import ./fixtures { items_in, paste, rows_in }
import ./roles { Role }
import ./sheet { read_sheet }

type Charge = Int where 100 <= it <= 100_000

fn written(lines: [List<Text>]) -> Text { lines.map(cells => cells.join(";")).join("\n") }

fn wines_from(lines: [List<Text>], known: [Wine] = []) -> List<Wine> {
  paste(known, written(lines)).wines
}

fn cell(charge: Charge?) -> Text { charge.map(cents => figure(cents)) else "" }

// `format` is none if the column can't be taken for the cost of one bottle of a known format.
table Heading    | text: Str                   | format: Format? {
  magnum         | "Prix HT magnum"            | :magnum
  magnums        | "Tarif Magnums 2027"        | :magnum
  short          | "P.U. HT/MG."               | :magnum
  centiliters    | "P.U. H.T. 150cl"           | :magnum
  liters         | "Cost per bottle (1.5 L)"   | :magnum
  half           | "Prix HT demi-bouteille"    | :half
  fraction       | "Prix HT 1/2 btl"           | :half
  half_volume    | "Prix HT/bouteille 37,5 cl" | :half
  half_liter     | "Cost 500 ml"               | :half_liter
  clavelin       | "Prix HT clavelin"          | :clavelin
  liter          | "Prix HT 1 L"               | :liter
  jeroboam       | "Prix HT jéroboam"          | :jeroboam
  double_magnum  | "Prix HT double-magnum"     | :jeroboam
  case           | "Prix HT carton magnum"     | none
  short_case     | "Prix HT carton Mg"         | none
  counted        | "Prix HT 6 x 1,5 L"         | none
  two_formats    | "Prix HT magnum / jéroboam" | none
  unknown_volume | "Prix HT 70 cl"             | none
  unknown_name   | "Prix HT mathusalem"        | none
  by_the_liter   | "Prix HT au litre"          | none
  shelf_price    | "Prix TTC magnum"           | none
}

data FormatsLine { count: Count, is_half: Bool, own: Charge?, others: [Charge?; 2], shelf: Charge? }

test "each cost goes to the format that it was given for, and to no other" (
  headings: [Heading; 2],
  drawn: List<FormatsLine>,
  is_by_case: Bool,
) {
  // Two columns for one format are asked about, so there the second is left off.
  columns = if headings[0].format == headings[1].format { [0] } else { [0, 1] }
  own_heading = if is_by_case { "Prix HT carton" } else { "Prix HT bouteille" }
  var lines: List<List<Text>> = [
    ["Domaine", "Vin", "Format", own_heading, "Prix actuel"]
      + columns.map(column => "{headings[column].text}"),
  ]

  var meant = List<(Text, Format, Cost, Int?)>()
  for at, line in drawn {
    name = "Cuvée {at}"
    is_half = line.is_half and headings.all(heading => heading.format != :half)
    format = if is_half { Format.half } else { :bottle }
    lines.push(
      ["Roux", name, "{line.count} x {format.volume}", cell(line.own), cell(line.shelf)]
        + columns.map(column => cell(line.others[column]))
    )

    if line.own is some(charge) {
      amount = if is_by_case { charge } else { charge * line.count }
      meant.push((name, format, Cost { amount, count: line.count }, line.shelf.map(it => Int(it))))
    }

    for column in columns {
      (some(other), some(amount)) = (headings[column].format, line.others[column]) else continue
      meant.push((name, other, Cost { amount, count: 1 }, none))
    }
  }

  wines = wines_from(lines)
  expect wines.map(wine => (wine.name, wine.format, wine.cost, wine.shelf_price())) == meant
  expect wines_from(lines, known: wines) == wines
}

// `is_by_case` is none for a heading that growers write for either.
table CostHeading | text: Str                       | is_by_case: Bool? {
  bottle          | "Prix HT bouteille"             | false
  unit            | "P.U. H.T."                     | false
  case            | "Prix HT carton"                | true
  counted_case    | "Tarif caisse de 6 bouteilles"  | true
  bare            | "Prix HT"                       | none
  rate            | "Tarif 2027"                    | none
  english         | "Cost"                          | none
  volume          | "Prix HT 75 cl"                 | none
  counted_volume  | "Prix HT 6 x 75 cl"             | none
  both            | "Prix HT bouteille (en carton)" | none
}

type Beside = nothing | magnums | bottle_cost | case_cost
data PackLine { count: Count, each_bottle: Charge, has_beside: Bool }

test "with no answer, a wine comes in at what its grower charges for it, or the whole list waits" (
  heading: CostHeading?,
  beside: Beside,
  means_case: Bool,
  drawn: List<PackLine>,
) {
  other = if heading is none or heading?.is_by_case is not none { Beside.nothing } else { beside }

  // Where each format has its column, that of 75 cl is for one bottle, as the others are.
  said = if heading == :volume and other == :magnums { some(false) } else { heading?.is_by_case }
  is_by_case = said else means_case
  other_heading = match other {
    :nothing => ""
    :magnums => "Prix HT magnum"
    :bottle_cost => "Prix HT bouteille"
    :case_cost => "Prix HT carton"
  }

  var lines = List<List<Text>>(), meant = List<Cost>(), is_open = false
  if heading is some(it) {
    lines.push(["Domaine", "Vin", "Colisage", it.text, other_heading])
  }

  for at, line in drawn {
    cost = Cost { amount: line.each_bottle * line.count, count: line.count }
    other_cell = match other {
      :bottle_cost if line.has_beside => figure(line.each_bottle)
      :case_cost if line.has_beside => figure(cost.amount)
      else => ""
    }

    charged = figure(if is_by_case { cost.amount } else { line.each_bottle })
    lines.push(["Roux", "Cuvée {at}", "x{line.count}", charged, other_cell])
    if heading != :counted_case or line.count == 6 { meant.push(cost) }
    if said is none and other_cell.is_empty() and line.count > 1 { is_open = true }
  }

  expect wines_from(lines).map(wine => wine.cost) == if is_open { [] } else { meant }
}

// What may come between a list's wines. It may say whether the columns beneath are those at the
// top, or whether the wines beneath are ordinary bottles.
table Between | text: Str                                         | is_alike: Bool? | is_75: Bool? {
  new_page    | "Domaine;Vin;Colisage;Prix HT carton"             | true            | none
  whites      | ";Blancs;Colisage;Prix HT carton"                 | true            | none
  reds        | ";Rouges"                                         | none            | none
  sold_out    | "Domaine Roux;Cuvée Jeanne;carton de 6;épuisé"    | none            | none
  on_request  | "Domaine Roux;Vin jaune;carton;tarif sur demande" | none            | none
  to_come     | "Domaine Roux;Cuvée Marie;x6;Prix à venir"        | none            | none
  one_to_come | "Domaine Roux;Cuvée Marie;Magnum;Prix à venir"    | none            | none
  prices_soon | "Domaine;Vin;Colisage;Prix à venir"               | false           | none
  by_format   | "Domaine;Vin;Bouteille;Prix"                      | false           | none
  reds_format | ";Rouges du domaine;Bouteille;Prix HT"            | false           | none
  by_bottle   | "Domaine;Vin;Colisage;Prix HT bouteille"          | false           | none
  unsaid      | "Domaine;Vin;Colisage;Prix"                       | false           | none
  swapped     | "Vin;Domaine;Colisage;Prix HT carton"             | false           | none
  by_volume   | "Domaine;Vin;Contenance;Prix HT carton"           | false           | none
  wider       | "Domaine;Vin;Colisage;Prix HT carton;Prix TTC"    | false           | none
  advised     | "Domaine;Vin;Colisage;PVC"                        | false           | none
  magnums     | ";En magnum"                                      | none            | false
  halves      | "Demi-bouteilles"                                 | none            | false
  jeroboams   | ";Jéroboams;Colisage;Prix HT carton"              | true            | false
  bottles     | "BOUTEILLES"                                      | none            | true
}

test "a wine comes in just when the first headings say what its line holds, and has its grower" (
  has_title: Bool,
  drawn: List<(Between?, Count, Charge)>,
) {
  var lines: List<List<Text>> = if has_title { [["Domaine Roux", "Tarif 2027"]] } else { [] }
  lines.extend([["{Between.new_page.text}"], ["Domaine Roux;Morgon;6;58,20"]])
  var meant: List<(Text, Cost)> = [("Morgon", Cost { amount: 5820, count: 6 })]
  var is_alike = true, is_75 = true
  for at, (between, count, amount) in drawn {
    // The grower is only named again once some other list has come between.
    grower = if is_alike { "" } else { "Domaine Roux" }
    if between is some(it) {
      lines.push(["{it.text}"])
      (is_alike, is_75) = (it.is_alike else is_alike, it.is_75 else is_75)
    }

    lines.push([grower, "Cuvée {at}", "x{count}", figure(amount)])
    if is_alike and is_75 { meant.push(("Cuvée {at}", Cost { amount, count })) }
  }

  wines = wines_from(lines)
  expect wines.map(wine => (wine.name, wine.cost)) == meant
  expect wines.all(wine => wine.grower == "Domaine Roux" and wine.format == :bottle)
}

type Layout = tabs | semicolons | commas | flush_left | flush_right | ragged

fn laid_out(lines: [List<Text>], layout: Layout) -> Text {
  widths =
    List.filled_by(lines[0].size, at => lines.map(line => line[at].char_count()).max() else 0)
  laid = lines.map(cells => match layout {
    :tabs => cells.join("\t")
    :semicolons => cells.join(";")
    :commas => cells.map(text => text.replace(",", ".")).join(",")
    :flush_left => List.filled_by(cells.size, at => cells[at].pad_end(widths[at])).join("  ")
    :flush_right => List.filled_by(cells.size, at => cells[at].pad_start(widths[at])).join("   ")
    :ragged => cells.filter(text => not text.is_empty()).join("  ")
  })

  laid.join("\n")
}

table Mention | text: Str {
  named       | "Roux"
  blank       | ""
  ditto       | "\""
  idem        | "idem"
}

data GappyLine { grower: Mention, bottle: Charge?, magnum: Charge?, shelf: Charge? }

test "however a list is laid out, each figure stays in its column, or its line is left out" (
  layout: Layout,
  has_stray: Bool,
  drawn: List<GappyLine>,
) {
  stray = if layout == :commas { "Côte;  du Py" } else { "Côte du Py, Morgon" }
  var lines: List<List<Text>> = [
    ["Domaine", "Vin", "Prix HT bouteille", "Prix HT magnum", "Prix actuel"],
    ["Roux", if has_stray { stray } else { "Morgon" }, "9,70", "21,50", "18,50"],
  ]

  var meant: List<(Format, Int, Int?)> = [(:bottle, 970, 1850), (:magnum, 2150, none)]
  var has_grower = true
  for at, line in drawn {
    cells: List<Text> = [
      line.grower.text,
      "Cuvée élevée {at}",
      cell(line.bottle),
      cell(line.magnum),
      cell(line.shelf),
    ]
    lines.push(cells)

    // With nothing lined up, a short line can't be read, and may have named another grower.
    has_grower = if layout == :ragged and cells.has("") {
      false
    } else {
      has_grower or line.grower == :named
    }

    if not has_grower { continue }
    if line.bottle is some(cost) { meant.push((:bottle, cost, line.shelf.map(it => Int(it)))) }
    if line.magnum is some(cost) { meant.push((:magnum, cost, none)) }
  }

  wines = paste([], laid_out(lines, layout)).wines
  expect wines.map(wine => (wine.format, Int(wine.cost.amount), wine.shelf_price())) == meant
  expect wines.all(wine => wine.grower == "Roux")
}

type Place = name | format_column | liters | centiliters | format_in_liters

// `format` is none if the line has to be left out.
table Spelling     | place: Place      | text: Str            | format: Format? {
  plural           | :name             | " Magnums"           | :magnum
  short            | :name             | " (Mag.)"            | :magnum
  joined           | :name             | "-Magnum"            | :magnum
  slashed          | :name             | "/magnum"            | :magnum
  double           | :name             | " double-magnum"     | :jeroboam
  doubles          | :name             | " doubles magnums"   | :jeroboam
  demi             | :name             | " demi-bouteille"    | :half
  demi_apart       | :name             | " - Demi Bouteilles" | :half
  half             | :name             | " (half bottle)"     | :half
  fraction         | :name             | " 1/2 btl"           | :half
  bare_fraction    | :name             | " ½"                 | :half
  volume           | :name             | " 50 cl"             | :half_liter
  unknown_volume   | :name             | " 6 L"               | none
  demi_cell        | :format_column    | "Demi"               | :half
  half_case        | :format_column    | "half case"          | none
  demi_carton      | :format_column    | "1/2 carton"         | none
  bottle_liters    | :liters           | "0,75"               | :bottle
  three_liters     | :liters           | "3"                  | :jeroboam
  six_liters       | :liters           | "6"                  | none
  twelve_liters    | :liters           | "12"                 | none
  half_centiliters | :centiliters      | "37,5"               | :half
  fifty            | :centiliters      | "50"                 | :half_liter
  quarter          | :centiliters      | "20"                 | none
  one_liter        | :format_in_liters | "1"                  | :liter
  jeroboam         | :format_in_liters | "3"                  | :jeroboam
}

test "wherever a line gives its format, the wine has that format and the line's count" (
  spelling: Spelling,
  count: Count?,
  each_bottle: Charge,
) {
  name = each("Morgon 2024", "Vouvray Demi-Sec", "Vouvray 1/2 sec", "Cuvée 150")
  heading = match spelling.place {
    :name | :format_column => "Format"
    :liters => "Contenance (L)"
    :centiliters => "Volume cl"
    :format_in_liters => "Format (L)"
  }

  (suffix, said) = if spelling.place == :name { (spelling.text, "") } else { ("", spelling.text) }
  pack = count.map(it => if it > 1 { "carton de {it}" } else { "1" }) else ""
  wines = wines_from([
    ["Domaine", "Vin", heading, "Colisage", "Prix HT bouteille"],
    ["Roux", "{name}{suffix}", said, pack, figure(each_bottle)],
  ])

  cost = Cost { amount: each_bottle * (count else 1), count: count else 1 }
  meant: List<(Text, Format, Cost)> = if spelling.format is some(format) {
    [(name, format, cost)]
  } else {
    []
  }

  expect wines.map(wine => (wine.name, wine.format, wine.cost)) == meant
}

// `format` is none if the line has to be left out, once its column is known for one of volumes.
table VolumeCell | text: Str   | is_volume: Bool? | format: Format? {
  half           | "37,5 cl"   | true             | :half
  joined         | "75CL"      | true             | :bottle
  dotted         | "75 cl."    | true             | :bottle
  liters         | "1.5 L"     | true             | :magnum
  in_full        | "3 litres"  | true             | :jeroboam
  milliliters    | "500 ml"    | true             | :half_liter
  unknown        | "70 cl"     | true             | none
  empty          | ""          | none             | :bottle
  dash           | "-"         | none             | :bottle
  named          | "Magnum"    | false            | :magnum
  counted        | "6 x 50 cl" | false            | :half_liter
  alcohol        | "13,5"      | false            | none
  by_the_liter   | "12,90 €/L" | false            | none
  sugar          | "1,5 g/L"   | false            | none
}

test "a column that's mostly volumes gives each line's format, whatever it's called" (
  drawn: [VolumeCell; 4],
  has_own_column: Bool,
) {
  heading = each("Cont.", "Vol.", "Taille", "Centilisation", "Bouteille", "")
  var lines: List<List<Text>> = [
    ["Domaine", "Vin", heading, if has_own_column { "Contenance" } else { "Note" }, "P.U. HT"],
  ]
  for at, it in drawn { lines.push(["Roux", "Cuvée {at}", it.text, "", "9,70"]) }

  is_read = not has_own_column
    and drawn.count(it => it.is_volume == true) > drawn.count(it => it.is_volume == false)
  meant = if is_read { drawn.filter_map(it => it.format) } else { List.filled(4, Format.bottle) }
  expect wines_from(lines).map(wine => wine.format) == meant
}

// `counts` are those that the cost may be for, and any will do if there are none.
table CaseHeading | text: Str                        | counts: [Int] | says_case: Bool {
  plain           | "Prix HT carton"                 | []            | true
  dated           | "Prix HT carton au 15 mars 2027" | []            | true
  of_six          | "Prix HT carton de 6"            | [6]           | true
  bracketed       | "Case price (12)"                | [12]          | true
  spelled         | "Tarif caisse de douze"          | [12]          | true
  either          | "Prix HT carton de 6 ou 12"      | [6, 12]       | true
  volume          | "Prix HT 6 x 75 cl"              | [6]           | false
  times           | "Prix HT x6 bouteilles"          | [6]           | false
  in_words        | "Prix HT les six bouteilles"     | [6]           | false
}

table CaseColumn | text: Str {
  with_tax       | "Prix TTC carton"
  retail         | "Retail price, 6 bottles"
  ordered        | "Nb de cartons"
  stock          | "Stock (cases)"
  pallet         | "Cartons par palette"
}

test "a case's cost is shared only among as many bottles as its heading says" (
  heading: CaseHeading,
  other: CaseColumn,
  figure_beside: Count,
) {
  (pack, count) =
    each(("Bouteille", 1), ("1 bouteille", 1), ("3", 3), ("x6", 6), ("carton de 12", 12))
  pasted = read_sheet(
    "Domaine;Vin;Format;{heading.text};{other.text}\nRoux;Morgon;{pack};58,20;{figure_beside}"
  )
  expect pasted.roles[3] == if heading.says_case { :pack_cost } else { :cost }

  // Where she's asked, she answers that it's the pack's.
  var roles = copy pasted.roles
  roles[3] = :pack_cost
  wines = paste_rows([], Reading { roles }.rows_of(pasted)).wines
  is_agreed = heading.counts.is_empty() or heading.counts.has(count)
  has_count = pack != "Bouteille" or not heading.says_case
  meant: List<(Int, Int?)> = if is_agreed and has_count { [(count, none)] } else { [] }
  expect wines.map(wine => (Int(wine.cost.count), wine.shelf_price())) == meant
}

table Tally  | text: Str {
  short      | "Nb"
  dotted     | "NB."
  longer     | "Nbre"
  number     | "Nombre"
  quantity   | "Quantité"
  quantities | "Qtés"
  stock      | "stock"
}

// How a heading joins its number to its word for a case, and whether it then counts the bottles.
table Joint     | before: Str         | after: Str  | counts_bottles: Bool {
  bare          | " "                 | ""          | false
  of            | " de "              | ""          | false
  bracketed     | " ("                | ")"         | false
  colon         | " : "               | ""          | false
  ordered       | " "                 | " commandé" | false
  by_pack       | " conditionnement " | "*"         | false
  per           | " par "             | ""          | true
  slashed       | "/"                 | ""          | true
  bottles       | " bouteilles "      | ""          | true
  short_bottles | " de btl. "         | ""          | true
  necks         | " cols "            | ""          | true
  units         | " "                 | " (unités)" | true
}

test "a case's cost is shared by a number of bottles, and never by a number of cases" (
  tally: Tally,
  joint: Joint,
  number: Count,
) {
  heading = "{tally.text}{joint.before}{each("colis", "Carton", "caisse", "pack")}{joint.after}"
  wines = wines_from([
    ["Domaine", "Vin", heading, "Prix HT carton"],
    ["Roux", "Morgon", "{number}", "63,00"],
  ])
  expect wines.first()?.cost.count == if joint.counts_bottles { some(number) } else { none }
}

table Suffix | text: Str | suits_cost: Bool | suits_price: Bool {
  bare       | ""        | true             | true
  euros      | " €"      | true             | true
  before_tax | " € HT"   | true             | false
  with_tax   | "ttc"     | false            | true
  percent    | " %"      | false            | false
}

test "a line comes in just when each of its figures is of its column's kind" (
  on_cost: Suffix,
  on_price: Suffix,
  amount: Charge,
) {
  heading = each("Prix HT", "Prix HT carton", "Prix HT bouteille", "Prix HT magnum")
  format = if heading == "Prix HT magnum" { "1 magnum" } else { "1 bouteille" }
  wines = wines_from([
    ["Domaine", "Vin", "Format", heading, "Prix actuel"],
    ["Roux", "Morgon", format, "{figure(amount)}{on_cost.text}", "18,50{on_price.text}"],
  ])
  expect wines.size == if on_cost.suits_cost and on_price.suits_price { 1 } else { 0 }
}

const scraps = `Vin|Prix HT carton de 6|Prix actuel|Format (L)|Morgon|Magnums|demi|½|é-|/|cl|6|9,70|"|idem|-|;|,| |   `

test "no jumble of a list's parts makes the readers panic, or loses a line" (
  drawn: List<List<u8>>,
) {
  parts = scraps.split('|').list()
  text = drawn.map(line => line.map(at => parts[Int(at) % parts.size]).join("")).join("\n")
  items = items_in(text, grower: "Roux")
  expect Set.of(items.map(item => item.line)).size == read_sheet(text).rows.size
}

table Advice  | text: Str {
  pvc         | "PVC"
  dotted      | "P.V.C."
  ppc         | "ppc"
  public      | "public"
  cellar_door | "Caveau"
  private     | "particulier"
  plural      | "Particuliers"
}

table Wording | before: Str     | after: Str {
  bare        | ""              | ""
  with_tax    | "Prix "         | " TTC"
  before_tax  | "Prix HT "      | ""
  rate        | "Tarif "        | " 2027"
  bracketed   | "Prix actuel (" | ")"
  slashed     | "TTC/"          | "/bouteille"
  starred     | "Prix TTC "     | "*"
  by_case     | "Prix carton "  | ""
  magnums     | "Prix HT "      | " magnum"
}

test "a column of a grower's prices to the public changes no wine" (
  advice: Advice,
  wording: Wording,
  advised: Charge,
  shelf: Charge?,
) {
  heading = "{wording.before}{advice.text}{wording.after}"
  var lines: List<List<Text>> = [
    ["Domaine", "Vin", "Colisage", "Prix HT carton", "Prix actuel"],
    ["Roux", "Morgon", "6", "58,20", cell(shelf)],
  ]

  without = wines_from(lines)
  lines[0].push(heading)
  lines[1].push(figure(advised))
  expect without.size == 1 and wines_from(lines) == without
}

const heading_words = "prix de vente actuel pv current shelf price ttc bouteille stock unité tarif recommandé conseillé hors taxes ht retail today boutique ancien 2026 carton magnum ½"

const her_headings: List<Text> = [
  "prix actuel",
  "prix de vente",
  "prix de vente actuel",
  "pv",
  "current price",
  "shelf price",
]

table Sign  | before: Str | after: Str {
  bare      | " "         | ""
  slashed   | "/"         | ""
  bracketed | " ("        | ")"
  euros     | " € "       | ""
  starred   | " - "       | "*"
}

// A heading is drawn from nothing, or from one of hers, with other words put in anywhere.
test "a column sets today's price just when it has one of her own headings" (
  additions: [(u8, u8)?; 3],
  sign: Sign,
  is_upper: Bool,
  has_cost: Bool,
) {
  start = each(0..her_headings.size + 1)
  vocabulary = heading_words.words().list()
  var words: List<Text> = (her_headings.get(start) else "").words().list().map(word => "{word}")
  for (place, word) in additions.filter_map(it => it) {
    words.insert(Int(place) % (words.size + 1), vocabulary[Int(word) % vocabulary.size])
  }

  spelled = "{words.join(sign.before)}{sign.after}"
  heading = if is_upper { spelled.upper_ascii() } else { spelled }
  roles = read_sheet("Vin;{if has_cost { "Prix HT" } else { "Note" }};{heading}").roles
  rest = words.filter(word => word is not "ttc" | "bouteille").join(" ")
  expect (roles[2] == :price) == her_headings.has(rest)
}

test "no column of a list with no headings sets today's price" (drawn: List<[Charge?; 3]>) {
  lines = drawn.map(figures => "Roux;Morgon;x6;{figures.map(it => cell(it)).join(";")}")
  expect not read_sheet(lines.join("\n")).roles.has(:price)
}

// What a line says of its pack, in its name and in a cell. `number` is any number of bottles.
table Said     | suffix: Str       | text: Str     | format: Format | number: Count? {
  nothing      | ""                | ""            | :bottle        | none
  volume       | ""                | "150 cl"      | :magnum        | none
  bottle       | ""                | "Bouteille"   | :bottle        | none
  with_volume  | ""                | "btl 75 cl"   | :bottle        | none
  magnum       | ""                | "Magnum"      | :magnum        | none
  in_name      | " (magnum)"       | ""            | :magnum        | none
  half_in_name | " demi-bouteille" | "37,5 cl"     | :half          | none
  one          | ""                | "1"           | :bottle        | 1
  single       | ""                | "Unité"       | :bottle        | 1
  one_magnum   | ""                | "1 magnum"    | :magnum        | 1
  named_three  | " magnum"         | "3"           | :magnum        | 3
  case         | ""                | "carton de 6" | :bottle        | 6
}

fn Said.names_a_format(self) -> Bool { self is not :nothing | :volume }

table PackHeading | text: Str            | says_case: Bool {
  carton          | "Prix HT carton"     | true
  slashed         | "Prix HT €/carton*"  | true
  plural          | "Tarif CAISSES 2027" | true
  english         | "Case price"         | true
  parcel          | "Prix HT du colis"   | false
  pack            | "Pack cost"          | false
}

test "a case's cost is only shared by a number of bottles that the line or the merchant gives" (
  heading: PackHeading,
  said: Said,
  given: Count?,
  amount: Charge,
) {
  pasted = read_sheet(
    "Domaine;Vin;Format;{heading.text}\nRoux;Morgon{said.suffix};{said.text};{figure(amount)}"
  )
  reading = Reading { roles: [:grower, :wine, :pack, :pack_cost], count: given }
  wines = paste_rows([], reading.rows_of(pasted)).wines
  unnumbered: Count? = if said.names_a_format() and not heading.says_case { 1 } else { given }
  meant = (said.number else unnumbered).map(count => (said.format, Cost { amount, count }))
  expect wines.first().map(wine => (wine.format, wine.cost)) == meant
}

table CostColumn | text: Str {
  bottle         | "Prix HT bouteille"
  unsaid         | "Prix HT"
  magnum         | "Prix HT magnum"
  parcel         | "Prix HT du colis"
}

test "a wine's pack only changes for a number of bottles, or for a cost that's the pack's" (
  said: Said,
  given: Count?,
  had: Cost?,
  amount: Charge,
  is_next_vintage: Bool,
) {
  column = each(CostColumn.bottle, :unsaid, :magnum, :parcel)
  format = if column == :magnum { Format.magnum } else { said.format }
  known: List<Wine> = if had is some(cost) {
    [Wine { id: 1, grower: "Roux", name: "Morgon 2024", format, cost }]
  } else {
    []
  }

  name = if is_next_vintage { "Morgon 2025" } else { "Morgon 2024" }
  rows = rows_in(
    "Domaine;Vin;Format;{column.text}\nRoux;{name}{said.suffix};{said.text};{figure(amount)}",
    count: given,
  )

  // What's said of one format is no number for another.
  number: Count? = if format != said.format {
    none
  } else if said.names_a_format() {
    said.number
  } else {
    given
  }

  is_one = number == 1 or (number is none and said.names_a_format())
  count: Count = number else had?.count else 1
  meant: Cost? = match column {
    :parcel => if is_one {
      Cost { amount, count: 1 }
    } else {
      number.map(it => Cost { amount, count: it })
    }
    :unsaid if not is_one => none
    else => Cost { amount: amount * count, count }
  }

  wines = paste_rows(known, rows).wines
  expect wines.size <= 1 and wines.first()?.cost == if meant is none { had } else { meant }
  expect paste_rows(wines, rows).wines == wines
}

table NoCost | text: Str {
  sold_out   | "épuisé"
  to_come    | "Prix à venir"
  rate       | "Tarif NC"
  before_tax | "Prix HT à confirmer"
  english    | "Price TBC"
  euros      | "? €"
}

table WinePack | text: Str {
  case         | "carton de 6"
  times        | "x12"
  volumes      | "6 x 75 cl"
  magnums      | "3 magnums"
  one          | "1 bouteille"
}

data WaitingLine { pack: WinePack, no_cost: NoCost?, amount: Charge }

// The wines of a list, whatever its headings, once she has said that its costs are the packs'.
fn with_pack_costs(lines: [List<Text>]) -> List<Wine> {
  pasted = read_sheet(written(lines))
  roles = pasted.roles.map(role => if role == :cost { Role.pack_cost } else { role })
  paste_rows([], Reading { roles }.rows_of(pasted)).wines
}

test "a line that has a count and words for its cost is left out alone, wherever it stands" (
  drawn: List<WaitingLine>,
  has_headings: Bool,
  is_pack_first: Bool,
) {
  var lines: List<List<Text>> = if has_headings {
    [["Domaine", "Vin", "Colisage", "Prix HT carton"]]
  } else {
    []
  }

  var others = copy lines
  for at, line in drawn[..min(drawn.size, 8)] {
    cells: List<Text> = [
      "Domaine Roux",
      "Cuvée n° {at}",
      line.pack.text,
      line.no_cost?.text else "{figure(line.amount)} €",
    ]
    lines.push(cells)
    if line.no_cost is none { others.push(cells) }
  }

  // With no headings, a column is only known for the costs' if most of it is amounts.
  for at in 0..lines.size - others.size {
    cells: List<Text> = ["Domaine Roux", "Morgon n° {at}", "x6", "58,20"]
    lines.push(cells)
    others.push(cells)
  }

  if is_pack_first {
    for edit cells in lines { cells.insert(0, cells.remove(2)) }
  }

  wines = with_pack_costs(lines)
  expect wines == with_pack_costs(others)
  expect wines.size == others.size - if has_headings { 1 } else { 0 }
}
