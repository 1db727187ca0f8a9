// Splits pasted text into rows and cells, and guesses what each column holds. The guess is only a
// start, which the merchant sees and can correct.
import csv
import unicode
import ../rules/money { read_amount }
import ../rules/wine { name_key }
import ./packs { read_pack }

pub table Role | label: Str {
  ignored      | "Ignore"
  grower       | "Grower"
  wine         | "Wine"
  vintage      | "Vintage"
  pack         | "Pack or format"
  volume       | "Bottle volume"
  pack_cost    | "Cost of the pack"
  bottle_cost  | "Cost per bottle"
  price        | "Today's shelf price"
}

// `titles` are the rows above the headings, and `roles` has a guess for each column.
pub data Sheet {
  titles: List<List<Text>>,
  headings: List<Text>?,
  rows: List<List<Text>>,
  roles: List<Role>,
}

const max_title_rows = 10

pub fn read_sheet(text: Str) -> Sheet {
  rows = split_cells(text)
  top = rows[..min(rows.size, max_title_rows + 1)]
  at = top.find_where(row => are_headings(row))
    else return Sheet { titles: [], headings: none, rows, roles: roles_by_content(rows) }

  Sheet {
    titles: rows[..at],
    headings: rows[at],
    rows: rows[at + 1..],
    roles: roles_by_heading(rows[at]),
  }
}

// A comma is the last choice of separator, since French amounts have one in them.
fn split_cells(pasted: Str) -> List<List<Text>> {
  var text = pasted.replace("\r\n", "\n").replace("\r", "\n")
  if not text.has('\t') and not text.has(';') and text.contains("  ") {
    text = text.lines().map(line => tabs_for_gaps(line)).join("\n")
  }

  separator: csv.Separator = if text.has('\t') { '\t' } else if text.has(';') { ';' } else { ',' }

  // A stray quote makes the text invalid CSV, and is then taken to be part of a name.
  rows = csv.rows(text, separator) catch _ {
    text.lines().map(line => line.split(separator).list().map(cell => "{cell}"))
  }

  rows
    .map(row => row.map(cell => unicode.words(cell).join(" ")))
    .filter(row => row.any(cell => not cell.is_empty()))
}

// Text that's copied from a PDF has runs of spaces between its columns.
fn tabs_for_gaps(line: Str) -> Text {
  line.split_text("  ").filter(part => not part.is_blank()).join("\t")
}

fn are_headings(row: [Text]) -> Bool {
  roles = roles_by_heading(row)
  row.all(cell => read_amount(cell) is none)
    and row.count(cell => not cell.is_empty()) > 1
    and (roles.has(:wine) or roles.count(role => role != :ignored) > 1)
}

// A column that's just called "Price" could be the grower's or the shop's. It's only guessed to be
// the shop's if another column has the cost.
fn roles_by_heading(headings: [Text]) -> List<Role> {
  roles = headings.map(heading => role_of(heading))
  has_cost = roles.has(:pack_cost) or roles.has(:bottle_cost)
  if not has_cost or roles.has(:price) { return roles }
  List.filled_by(roles.size, at => if name_key(headings[at]) is "price" | "prix" {
    :price
  } else {
    roles[at]
  })
}

fn role_of(heading: Str) -> Role {
  key = name_key(heading.replace("/", " "))
    .replace("p u", "pu")
    .replace("h t", "ht")
    .replace("t t c", "ttc")
  if mentions(key, "ttc shelf retail current today vente actuel pvc boutique") {
    return if mentions(key, "ht cost cout achat conseille recommended") { :ignored } else { :price }
  }

  is_money = mentions(key, "prix price €")
  is_cost = mentions(key, "cost cout tarif achat ht pa pu")
  is_for_case = mentions(key, "case carton caisse colis pack")
  is_for_bottle = mentions(key, "bouteille bottle btl unitaire unit col pu")
  if (is_cost or is_money) and is_for_case { return :pack_cost }
  if is_cost {
    return if is_for_bottle { :bottle_cost } else { :pack_cost }
  }

  if is_money { return :ignored }
  if mentions(key, "millesime vintage annee year") { return :vintage }
  if mentions(key, "contenance volume cl") { return :volume }
  if is_for_case or mentions(key, "format conditionnement cond colisage size pcb") { return :pack }
  if mentions(key, "grower producer supplier vigneron producteur fournisseur domaine") {
    return :grower
  }

  if mentions(key, "wine name product vin cuvee nom designation libelle produit appellation") {
    return :wine
  }

  :ignored
}

fn mentions(key: Str, keywords: Str) -> Bool {
  keywords.words().any(keyword => key.words().any(word => word == keyword or word == "{keyword}s"))
}

type Kind = blank | words | year | pack | amount

// With no headings, the grower is taken to come before the wine, and the cost before the price.
fn roles_by_content(rows: [List<Text>]) -> List<Role> {
  kinds =
    List.filled_by(rows.map(row => row.size).max() else 0, column => kind_of_column(rows, column))
  List.filled_by(kinds.size, column => {
    rank = kinds[..column].count(kind => kind == kinds[column])
    match kinds[column] {
      :words => if rank == 0 and kinds.count(kind => kind == :words) > 1 {
        Role.grower
      } else {
        :wine
      }
      :year => :vintage
      :pack => :pack
      :amount if rank == 0 and kinds.has(:pack) => :pack_cost
      :amount if rank == 1 and kinds.has(:pack) => :price
      else => :ignored
    }
  })
}

fn kind_of_column(rows: [List<Text>], column: Size) -> Kind {
  kinds = rows.map(row => kind_of(row.get(column) else "")).filter(kind => kind != :blank)
  if kinds.is_empty() { return :blank }
  Kind.all.max_by(kind => kinds.count(other => other == kind)) else :blank
}

fn kind_of(cell: Str) -> Kind {
  if cell.is_empty() { return :blank }
  if is_year(cell) { return :year }
  if cell is "1" | "3" | "6" | "12" { return :pack }
  if read_amount(cell) is not none { return :amount }
  if read_pack(cell) is none { :words } else { :pack }
}

pub fn is_year(word: Str) -> Bool { word.size == 4 and 1900 <= (word.to_int() else 0) < 2100 }
