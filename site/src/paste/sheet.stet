// Finds a pasted list's headings, and guesses what each column holds. The guess is only a start,
// which the merchant sees and can correct.
import unicode
import ../rules/money { read_amount }
import ../rules/wine { Format, name_key }
import ./cells { split_cells }
import ./packs { Pack, counts_in_heading, format_in_heading, is_just_a_volume, read_pack }
import ./words { case_word, mentions, mentions_bottle, mentions_case }

// A plain `cost` is one that nobody has said is a bottle's or the pack's. A role that has a
// `format` is the cost of one bottle of it, whichever format the line itself gives.
pub table Role    | label: Str            | format: Format? {
  ignored         | "Ignore"              | none
  grower          | "Grower"              | none
  wine            | "Wine"                | none
  colour          | "Colour"              | none
  vintage         | "Vintage"             | none
  pack            | "Pack or format"      | none
  volume          | "Bottle volume"       | none
  cost            | "Cost"                | none
  pack_cost       | "Cost of the pack"    | none
  bottle_cost     | "Cost per bottle"     | none
  half_cost       | "Cost per 37,5 cl"    | :half
  half_liter_cost | "Cost per 50 cl"      | :half_liter
  clavelin_cost   | "Cost per clavelin"   | :clavelin
  liter_cost      | "Cost per 1 L"        | :liter
  magnum_cost     | "Cost per magnum"     | :magnum
  jeroboam_cost   | "Cost per jeroboam"   | :jeroboam
  price           | "Today's shelf price" | none
}

pub fn Role.is_cost(self) -> Bool {
  self is :cost | :pack_cost | :bottle_cost or @format is not none
}

// `titles` are the rows above the headings, and `roles` has a guess for each column.
pub data Sheet {
  titles: List<List<Text>>,
  headings: List<Text>?,
  rows: List<List<Text>>,
  roles: List<Role>,
  // In a row that has fewer, it isn't known which column each cell is in.
  least_cells: Size,
}

const max_title_rows = 10

pub fn read_sheet(text: Str) -> Sheet {
  cells = split_cells(text)
  at = find_headings(cells.rows)
  headings = at.map(it => copy cells.rows[it])
  width = headings?.size else cells.rows.map(row => row.size).max() else 0

  var rows = cells.lined_up(at else 0, width)
  if headings is not none { _ = rows.remove(0) }
  least_cells = if cells.are_spaced() { width } else { 0 }
  fill_dittos(edit rows, least_cells)

  var roles = headings.map(it => starting_roles(it)) else roles_by_content(rows)
  if column_of_volumes(rows.filter(row => headings != row), roles) is some(column) {
    roles[column] = :volume
  }

  Sheet { titles: cells.rows[..at else 0], headings, rows, roles, least_cells }
}

// If the volumes were passed over, a half bottle's cost would replace the bottle's. So they're
// known by their cells, where no heading names them.
fn column_of_volumes(rows: [List<Text>], roles: [Role]) -> Size? {
  if roles.has(:volume) { return none }
  for column, role in roles {
    if role != :ignored { continue }
    cells = rows.filter_map(row => row.get(column)).filter(cell => not is_empty_cell(cell))
    if cells.count(cell => is_just_a_volume(cell)) * 2 > cells.size { return column }
  }

  none
}

pub fn is_empty_cell(cell: Str) -> Bool { cell is "" | "-" | "–" }

// A ditto mark is only filled from a wine whose cells are in their columns, and is otherwise empty.
fn fill_dittos(edit rows: List<List<Text>>, least_cells: Size) {
  for line in 0..rows.size {
    for column in 0..rows[line].size {
      if rows[line][column] is not "\"" | "»" | "idem" | "Idem" | "IDEM" { continue }
      above = rows.get(line - 1) else []
      has_figure = has_amount(above) or above.any(cell => read_pack(cell)?.count is not none)
      rows[line][column] = if above.size >= least_cells and has_figure {
        above.get(column) else ""
      } else {
        ""
      }
    }
  }
}

// A title such as "Domaine Roux | Tarif 2027" looks like headings too, and so does a wine that has
// no cost. So of the rows that might be, this takes the one that says most.
fn find_headings(rows: [List<Text>]) -> Size? {
  top = first_few(rows)
  var found: Size? = none, is_below_wine = false

  // Until there are headings, it's the rows with amounts that show which column is the pack's.
  var roles = roles_by_content(first_few(rows.filter(row => has_amount(row))))
  for at, row in top {
    // The first headings may themselves have a count, as in "Vin | Carton de 6 | Prix HT".
    if has_amount(row) or (is_wine(row, roles) and not has_bare_heading(row)) {
      if found is not none { break }
      is_below_wine = true
    } else if are_headings(row) {
      is_likelier = match found {
        none => names_money(row) or not is_below_wine
        some(rival) => names_money(row) and weight_of(row) >= weight_of(top[rival])
      }

      if is_likelier { (found, roles) = (at, roles_by_heading(row)) }
    }
  }

  found
}

fn first_few(rows: [List<Text>]) -> [List<Text>] { rows[..min(rows.size, max_title_rows + 1)] }

fn weight_of(headings: [Text]) -> (Bool, Int) {
  roles = roles_by_heading(headings)
  (roles.has(:wine), roles.count(role => role != :ignored))
}

pub fn has_amount(row: [Text]) -> Bool { row.any(cell => read_amount(cell) is not none) }

// A wine's cost may be words such as "Prix à venir", and then its pack tells it from headings.
pub fn is_wine(row: [Text], roles: [Role]) -> Bool {
  if has_amount(row) { return true }
  var packs = List<Pack>(), has_name = false
  for column, cell in row {
    if roles.get(column) is some(:pack | :volume) and read_pack(cell) is some(pack) {
      packs.push(pack)
    }

    if roles.get(column) == :wine and not cell.is_empty() { has_name = true }
  }

  // A pack that has a line to itself is a title.
  if packs.any(pack => pack.count is not none) { return row.count(cell => not cell.is_empty()) > 1 }

  // "Bouteille" could also head a column, so the rest of the row has to look like a wine's.
  packs.any(pack => pack.is_just_named)
    and has_name
    and not has_bare_heading(row)
    and not row.any(cell => mentions(name_key(cell), "ht ttc"))
}

// No wine is called just "Vin", and no grower just "Domaine".
fn has_bare_heading(row: [Text]) -> Bool {
  row.any(cell => not name_key(cell).has(' ') and role_of(cell) is :wine | :grower)
}

// "Tarif sur demande" stands for a wine's cost, and heads no column.
pub fn names_money(row: [Text]) -> Bool {
  row.any(cell => {
    (key, role) = (name_key(cell), role_of(cell))
    (role.is_cost() or role == :price or mentions(key, "prix price tarif cost €"))
      and not mentions(key, "demande request")
  })
}

// Whether a row that has no amount could be headings.
pub fn are_headings(row: [Text]) -> Bool {
  (has_wine, known) = weight_of(row)
  row.count(cell => not cell.is_empty()) > 1 and (has_wine or known > 1)
}

// A column that starts as ignored here still shows that its row is headings.
fn starting_roles(headings: [Text]) -> List<Role> {
  roles = roles_by_heading(headings)
  List.filled_by(roles.size, at => match roles[at] {
    _ if is_advice(headings[at]) => Role.ignored
    :price if not is_her_shelf_price(headings[at]) => :ignored
    :pack if is_number_of_cases(headings[at]) => :ignored
    else => roles[at]
  })
}

// What a grower advises, or charges the public himself, is neither her price nor her cost.
fn is_advice(heading: Str) -> Bool {
  key = " {letters_in(heading)} "
  mentions(key, "pvc ppc public caveau particulier")
    or key.contains(" p v c ")
    or key.contains(" p p c ")
}

// Many headings look like a selling price, and a wrong one would defeat the limit on rises. So only
// these are believed.
fn is_her_shelf_price(heading: Str) -> Bool {
  words = letters_in(heading).replace(" ", "").replace("ttc", "").replace("bouteille", "")
  words is "prixactuel" | "prixdevente" | "prixdeventeactuel" | "pv" | "currentprice" | "shelfprice"
    and not heading.bytes.any(byte => byte.is_digit())
}

// "Nb colis" is a number of cases, but "Nb par colis" and "Qté/carton" are the bottles in one.
fn is_number_of_cases(heading: Str) -> Bool {
  key = letters_in(heading)
  mentions(key, "nb nbr nbre nombre qte quantite stock")
    and mentions_case(key, _ => true)
    and not heading.has('/')
    and not mentions(key, "par")
    and not mentions_bottle(key, word => word.counts_bottles)
}

// Whether the heading's pack has to be more than one bottle.
pub fn names_a_case(heading: Str) -> Bool {
  mentions_case(letters_in(heading), word => word.has_several)
}

// The heading's key, with a space for each digit or sign, so that "PVC*" has the word "pvc".
fn letters_in(heading: Str) -> Text {
  var letters = ""
  for character in name_key(heading).chars {
    letters.push_char(if unicode.is_letter(character) { character } else { ' ' })
  }

  letters
}

fn roles_by_heading(headings: [Text]) -> List<Role> {
  roles = headings.map(heading => role_of(heading))

  // A column that's just called "Price" only counts as a selling price if another has the cost.
  has_cost = headings.any(heading => role_of(heading).is_cost() and not is_advice(heading))
  lacks_price = has_cost and not roles.has(:price)

  // Where each format has its column, "Prix HT 75 cl" is for one bottle, as the others are.
  has_formats = roles.any(role => role.format is not none)
  List.filled_by(roles.size, at => match roles[at] {
    :ignored if lacks_price and name_key(headings[at]) is "price" | "prix" => Role.price
    :cost if has_formats and format_in_heading(headings[at]) == :one(:bottle) => :bottle_cost
    else => roles[at]
  })
}

// A line's pack, cost and shelf price go to the format that the line gives. So a column that's
// about some other format can't be any of those.
pub fn role_of(heading: Str) -> Role {
  key = name_key(heading.replace("/", " "))
    .replace("p u", "pu")
    .replace("h t", "ht")
    .replace("t t c", "ttc")
  role = if is_her_shelf_price(heading) { Role.price } else { role_by_words(key) }
  named = format_in_heading(heading)
  if named is :nothing | :one(:bottle) { return role }
  if role.is_cost() and named is :one(format) {
    return Role.all.first_where(it => it.format == format) else panic("each format has a role")
  }

  // "Colisage magnum" counts the magnums, but "Format (bouteille/magnum)" is the line's own.
  is_other_pack = role == :pack
    and not mentions(key, "format size")
    and (named is :one(_) or mentions_case(key, word => word.holds_format))
  if role.is_cost() or role == :price or is_other_pack { :ignored } else { role }
}

fn role_by_words(key: Str) -> Role {
  is_for_case = mentions_case(key, word => word.heads_pack)
  is_for_bottle = mentions_bottle(without_counted(key), word => word.heads_bottle)
  if mentions(key, "ttc shelf retail current today vente actuel pvc boutique") {
    is_for_several = not is_for_bottle and (is_for_case or not counts_in_heading(key).is_empty())
    is_hers = not mentions(key, "ht cost cout achat conseille recommended")
    return if is_hers and not is_for_several { :price } else { :ignored }
  }

  is_money = mentions(key, "prix price €")
  is_cost = mentions(key, "cost cout tarif achat ht pa pu")
  if is_cost or (is_money and is_for_case) {
    if is_for_case == is_for_bottle { return :cost }
    return if is_for_case { :pack_cost } else { :bottle_cost }
  }

  // "Nb de cartons" counts cases, and not the bottles in one.
  counts_cases = not is_for_bottle
    and key.words()
      .any(word => word.strip_suffix("s") is some(one) and case_word(one)?.counts_cases == true)
  if is_money or counts_cases { return :ignored }
  if mentions(key, "millesime vintage annee year") { return :vintage }
  is_in_liters = key.words().list().last() is some("l" | "litre" | "litres" | "liters")
  if (mentions(key, "contenance volume cl") or (is_in_liters and mentions(key, "format size")))
      and not is_for_case {
    return :volume
  }

  if is_for_case or mentions(key, "format conditionnement cond colisage size pcb") { return :pack }
  if mentions(key, "grower producer supplier vigneron producteur fournisseur domaine") {
    return :grower
  }

  if mentions(key, "wine name product vin cuvee nom designation libelle produit appellation") {
    return :wine
  }

  if mentions(key, "couleur colour color") { return :colour }
  if mentions(key, "mill") { return :vintage }
  :ignored
}

// Drops the word after a pack's count, since "carton de 6 bouteilles" isn't about one bottle.
fn without_counted(key: Str) -> Text {
  var kept = List<Str>(), previous = 1
  for word in key.words() {
    if previous == 1 { kept.push(word) }
    previous = read_pack(word)?.count else 1
  }

  kept.join(" ")
}

type Kind = blank | words | year | pack | amount

// With no headings, the grower is taken to come before the wine, and the first amount to be the
// cost. Nothing says what a later one is.
fn roles_by_content(rows: [List<Text>]) -> List<Role> {
  kinds =
    List.filled_by(rows.map(row => row.size).max() else 0, column => kind_of_column(rows, column))
  List.filled_by(kinds.size, column => {
    rank = kinds[..column].count(kind => kind == kinds[column])
    match kinds[column] {
      :words => if rank == 0 and kinds.count(kind => kind == :words) > 1 {
        Role.grower
      } else {
        :wine
      }
      :year => :vintage
      :pack => :pack
      :amount if rank == 0 and kinds.has(:pack) => :cost
      else => :ignored
    }
  })
}

fn kind_of_column(rows: [List<Text>], column: Size) -> Kind {
  kinds = rows.map(row => kind_of(row.get(column) else "")).filter(kind => kind != :blank)
  if kinds.is_empty() { return :blank }

  // Words lose a tie, since "épuisé" may stand among costs, but no cost stands among names.
  Kind.all.max_by(kind => (kinds.count(other => other == kind), kind != :words)) else :blank
}

fn kind_of(cell: Str) -> Kind {
  if cell.is_empty() { return :blank }
  if is_year(cell) { return :year }
  if cell is "1" | "3" | "6" | "12" { return :pack }
  if read_amount(cell) is not none { return :amount }

  // The reader of packs passes over signs, but "?" stands for a cost that isn't known yet.
  if read_pack(cell) is none or cell.starts_with("?") { :words } else { :pack }
}

pub fn is_year(word: Str) -> Bool { word.size == 4 and 1900 <= (word.to_int() else 0) < 2100 }
