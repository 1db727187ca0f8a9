// Turns each row of a sheet into a wine's cost or price, or into the reason that it can't be one.
import ../rules/money { Amount, read_amount }
import ../rules/wine { Cost, Count, Format }
import ./packs { Pack, read_pack, split_format }
import ./sheet { Role, Sheet }

// How the merchant says that a sheet is to be read. `grower` and `count` are for the rows that
// don't give their own.
pub data Reading { roles: List<Role>, grower: Text = "", count: Count? = none }

// It has a cost, a price or both. `grower` is empty if the whole list names none.
pub data Entry { grower: Text, name: Text, format: Format, cost: Cost?, price: Amount? }

pub type Problem =
  | too_many_cells
  | no_name
  | no_grower
  | no_figures
  | no_count
  | bad_pack(Text)
  | bad_amount(Text)
  | unknown_wine
  | several_growers
  | duplicate

pub type Row = entry(Entry) | left_out(Problem)

// What has to be settled before any row can be read.
pub type Question = which_is_wine | which_is_money | twice(Role)

pub fn Reading.question(self) -> Question? {
  if not @roles.has(:wine) { return :which_is_wine }
  if not @roles.any(role => role is :pack_cost | :bottle_cost | :price) { return :which_is_money }
  single: List<Role> = [:grower, :vintage, :pack_cost, :bottle_cost, :price]
  :twice(try single.first_where(role => @roles.count(other => other == role) > 1))
}

// There's a result for each of the sheet's rows, so none is dropped unseen.
pub fn Reading.rows_of(self, sheet: Sheet) -> List<Row> {
  claim result.size == sheet.rows.size

  // Spreadsheets often name a grower only on the first of his rows.
  var grower = copy @grower, rows = List<Row>()
  for cells in sheet.rows {
    named = @cell(cells, :grower)
    if not named.is_empty() { grower = named }
    rows.push(Row.entry(@entry_of(cells, grower)) catch problem { Row.left_out(problem) })
  }

  rows
}

// The text of all the columns that have this role, such as an appellation and a cuvée.
fn Reading.cell(self, cells: [Text], role: Role) -> Text {
  var parts = List<Text>()
  for column, cell in cells {
    if @roles.get(column) == role and cell is not "" | "-" | "–" { parts.push(cell) }
  }

  parts.join(" ")
}

fn Reading.entry_of(self, cells: [Text], grower: Str) -> Entry {
  // Such a row has probably been split at a decimal comma, so its figures can't be trusted.
  if cells[min(cells.size, @roles.size)..].any(cell => not cell.is_empty()) {
    fail Problem.too_many_cells
  }

  (pack_cost, bottle_cost, price) =
    (@amount(cells, :pack_cost), @amount(cells, :bottle_cost), @amount(cells, :price))
  if pack_cost is none and bottle_cost is none and price is none { fail Problem.no_figures }

  (name, format_in_name) = split_format(@cell(cells, :wine))
  if name.is_empty() { fail Problem.no_name }
  if grower.is_empty() and @roles.has(:grower) { fail Problem.no_grower }

  pack = @pack(cells, format_in_name)
  cost = cost_of(pack_cost, bottle_cost, pack.count else @count)
  Entry {
    grower,
    name: with_vintage(name, @cell(cells, :vintage)),
    format: pack.format,
    cost,
    price,
  }
}

fn Reading.amount(self, cells: [Text], role: Role) -> Amount? {
  text = @cell(cells, role)
  if text.is_empty() { return none }
  read_amount(text) else fail Problem.bad_amount(text)
}

fn Reading.pack(self, cells: [Text], format_in_name: Str) -> Pack {
  // In a column of volumes, a bare 3 is liters and not bottles.
  volume = @cell(cells, :volume)
  unit = if volume is "1" | "3" { " L" } else { "" }
  text = "{@cell(cells, :pack)} {volume}{unit} {format_in_name}"
  read_pack(text) else fail Problem.bad_pack(text.words().list().join(" "))
}

fn cost_of(pack_cost: Amount?, bottle_cost: Amount?, count: Count?) -> Cost? {
  if pack_cost is some(amount) and count is some(known) { return Cost { amount, count: known } }
  if bottle_cost is some(each_bottle) {
    amount = Amount.of(each_bottle * (count else 1))
      else fail Problem.bad_amount(money.figure(each_bottle))
    return Cost { amount, count: count else 1 }
  }

  if pack_cost is not none { fail Problem.no_count }
  none
}

fn with_vintage(name: Str, vintage: Str) -> Text {
  if sheet.is_year(vintage) and not name.contains(vintage) { "{name} {vintage}" } else { name }
}
