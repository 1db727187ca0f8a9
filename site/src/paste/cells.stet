// Splits pasted text into rows of cells, whatever sets them apart.
import csv
import unicode

// A cell of text that's set out with spaces, and the characters of its line that it covers.
data Piece { text: Text, from: Int, to: Int }

// `pieces` has the same rows, if it's runs of spaces that set their cells apart.
pub type Cells { pub readonly rows: List<List<Text>>, pieces: List<List<Piece>>? }

pub fn split_cells(pasted: Str) -> Cells {
  text = pasted.replace("\r\n", "\n").replace("\r", "\n")
  lines = text.lines()
  if separator_of(lines) is some(separator) {
    rows = split_at(text, separator).map(row => row.map(cell => tidy(cell)))
    return Cells { rows: rows.filter(row => row.any(cell => not cell.is_empty())), pieces: none }
  }

  pieces =
    lines.map(line => pieces_of(line)).filter(row => row.any(piece => not piece.text.is_empty()))
  Cells { rows: pieces.map(row => texts_of(row)), pieces }
}

pub fn is_empty_cell(cell: Str) -> Bool { cell is "" | "-" | "–" }

fn tidy(cell: Str) -> Text { unicode.words(cell).join(" ") }

fn texts_of(row: [Piece]) -> List<Text> { row.map(piece => piece.text) }

// It's none for runs of spaces, as in an email or a PDF. A comma is the last choice, since French
// amounts have one in them. One that's on hardly any of the lines is only part of a cell.
fn separator_of(lines: [Str]) -> csv.Separator? {
  tabs = lines.count(line => line.has('\t'))
  semicolons = lines.count(line => line.has(';'))
  gaps = lines.count(line => line.trim().contains("  "))
  commas = lines.count(line => has_comma_outside_numbers(line))

  most = max(max(tabs, semicolons), max(gaps, commas))
  enough = if most > 1 { max(most / 4, 2) } else { 1 }
  if tabs >= enough { return '\t' }
  if semicolons >= enough { return ';' }
  if gaps >= enough { none } else { ',' }
}

fn has_comma_outside_numbers(line: Str) -> Bool {
  for at in 1..line.size {
    if line[at] == ',' and not line[at - 1].is_digit() { return true }
  }

  false
}

// A stray quote makes the text invalid CSV, and is then taken to be part of a name. Two ditto marks
// make it valid, but with a cell that holds the end of one line and the start of the next.
fn split_at(text: Str, separator: csv.Separator) -> List<List<Text>> {
  rows = csv.rows(text, separator) catch _ { return split_plainly(text, separator) }
  is_run_together = rows.any(
    row => row.any(
      cell => cell.has('\n') and (cell[0] == separator or cell[cell.size - 1] == separator)
    )
  )
  if is_run_together { split_plainly(text, separator) } else { rows }
}

fn split_plainly(text: Str, separator: csv.Separator) -> List<List<Text>> {
  text.lines().map(line => line.split(separator).list().map(cell => "{cell}"))
}

fn pieces_of(line: Str) -> List<Piece> {
  var pieces = List<Piece>(), at = 0
  for part in line.split_text("  ") {
    end = at + part.char_count()
    if not part.is_blank() {
      pieces.push(Piece {
        text: tidy(part),
        from: if part[0] == ' ' { at + 1 } else { at },
        to: end,
      })
    }

    at = end + 2
  }

  pieces
}

pub fn Cells.are_spaced(self) -> Bool { @pieces is not none }

// The rows from `first` on. Spaces leave no sign of an empty cell, so a row that has fewer than
// `width` is filled out by where its cells stand. If that isn't plain, it stays short.
pub fn Cells.lined_up(self, first: Size, width: Size) -> List<List<Text>> {
  rows = (@pieces else return @rows[first..])[first..]
  columns = columns_of(rows.filter(row => row.size == width), width) else return @rows[first..]
  rows.map(row => (if row.size < width { placed(row, columns) } else { none }) else texts_of(row))
}

data Column { from: Int, to: Int }

// It's none if the rows don't line up.
fn columns_of(full_rows: [List<Piece>], width: Size) -> List<Column>? {
  var columns = List<Column>()
  for at in 0..width {
    from = try full_rows.map(row => row[at].from).min()
    if columns.last() is some(before) and before.to >= from { return none }
    columns.push(Column { from, to: try full_rows.map(row => row[at].to).max() })
  }

  columns
}

// Each piece has to stand under just one column, and have it to itself.
fn placed(row: [Piece], columns: [Column]) -> List<Text>? {
  var cells = List<Text>()
  for piece in row {
    at = try columns.find_where(column => piece.from < column.to)
    is_under_it = columns[at].from < piece.to <= (columns.get(at + 1)?.from else piece.to)
    if at < cells.size or not is_under_it { return none }
    cells.grow_by(at - cells.size, "")
    cells.push(piece.text)
  }

  cells.grow_by(columns.size - cells.size, "")
  cells
}
