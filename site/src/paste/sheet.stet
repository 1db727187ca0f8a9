// A pasted list as rows of cells, with its titles and its headings told apart from its wines.
import ../rules/money { read_amount }
import ../rules/wine { name_key }
import ./cells { split_cells }
import ./headings { Topic, are_headings, has_bare_heading, names_money, topic_of, weight_of }
import ./packs { Pack, read_pack }
import ./roles { Role, roles_by_content, starting_roles }
import ./words { mentions }

// `titles` are the rows above the headings, and `roles` has a guess for each column.
pub data Sheet {
  titles: List<List<Text>>,
  headings: List<Text>?,
  rows: List<List<Text>>,
  roles: List<Role>,
  // In a row that has fewer, it isn't known which column each cell is in.
  least_cells: Size,
}

const max_title_rows = 10

pub fn read_sheet(text: Str) -> Sheet {
  cells = split_cells(text)
  at = find_headings(cells.rows)
  headings = at.map(it => copy cells.rows[it])
  width = headings?.size else cells.rows.map(row => row.size).max() else 0

  var rows = cells.lined_up(at else 0, width)
  if headings is not none { _ = rows.remove(0) }
  least_cells = if cells.are_spaced() { width } else { 0 }
  fill_dittos(edit rows, least_cells)

  roles = starting_roles(headings, rows)
  Sheet { titles: cells.rows[..at else 0], headings, rows, roles, least_cells }
}

// A ditto mark is only filled from a wine whose cells are in their columns, and is otherwise empty.
fn fill_dittos(edit rows: List<List<Text>>, least_cells: Size) {
  for line in 0..rows.size {
    for column in 0..rows[line].size {
      if rows[line][column] is not "\"" | "»" | "idem" | "Idem" | "IDEM" { continue }
      above = rows.get(line - 1) else []
      has_figure = has_amount(above) or above.any(cell => read_pack(cell)?.count is not none)
      rows[line][column] = if above.size >= least_cells and has_figure {
        above.get(column) else ""
      } else {
        ""
      }
    }
  }
}

// A title such as "Domaine Roux | Tarif 2027" looks like headings too, and so does a wine that has
// no cost. So of the rows that might be, this takes the one that says most.
fn find_headings(rows: [List<Text>]) -> Size? {
  top = first_few(rows)
  var found: Size? = none, is_below_wine = false

  // Until there are headings, it's the rows with amounts that show which column is the pack's.
  var clues = roles_by_content(first_few(rows.filter(row => has_amount(row)))).map(clue_in_role)
  for at, row in top {
    // The first headings may themselves have a count, as in "Vin | Carton de 6 | Prix HT".
    if has_amount(row) or (is_wine(row, clues) and not has_bare_heading(row)) {
      if found is not none { break }
      is_below_wine = true
    } else if are_headings(row) {
      is_likelier = match found {
        none => names_money(row) or not is_below_wine
        some(rival) => names_money(row) and weight_of(row) >= weight_of(top[rival])
      }

      if is_likelier {
        (found, clues) = (at, row.map(cell => clue_in_topic(topic_of(cell))))
      }
    }
  }

  found
}

fn first_few(rows: [List<Text>]) -> [List<Text>] { rows[..min(rows.size, max_title_rows + 1)] }

pub fn has_amount(row: [Text]) -> Bool { row.any(cell => read_amount(cell) is not none) }

// What a column has that would show a row to be a wine's.
pub type Clue = name | pack | nothing

pub table clue_in_role(role: Role) -> Clue {
  :wine            => :name
  :pack or :volume => :pack
  else             => :nothing
}

// A number of cases isn't used, but a row that has one is still a wine's.
table clue_in_topic(topic: Topic) -> Clue {
  :wine                                => :name
  :pack or :volume or :number_of_cases => :pack
  else                                 => :nothing
}

// A wine's cost may be words such as "Prix à venir", and then its pack tells it from headings.
pub fn is_wine(row: [Text], clues: [Clue]) -> Bool {
  if has_amount(row) { return true }
  var packs = List<Pack>(), has_name = false
  for column, cell in row {
    if clues.get(column) == :pack and read_pack(cell) is some(pack) { packs.push(pack) }
    if clues.get(column) == :name and not cell.is_empty() { has_name = true }
  }

  // A pack that has a line to itself is a title.
  if packs.any(pack => pack.count is not none) { return row.count(cell => not cell.is_empty()) > 1 }

  // "Bouteille" could also head a column, so the rest of the row has to look like a wine's.
  packs.any(pack => pack.is_just_named)
    and has_name
    and not has_bare_heading(row)
    and not row.any(cell => mentions(name_key(cell), "ht ttc"))
}
