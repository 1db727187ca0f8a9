// What each column starts as. That's only a guess, which the merchant sees and can correct.
import ../rules/money { read_amount }
import ../rules/wine { Format }
import ./cells { is_empty_cell }
import ./headings { is_advice, topic_of }
import ./packs { format_in_heading, is_just_a_volume, read_pack }
import ./words { is_year }

// A plain `cost` is one that nobody has said is a bottle's or the pack's. A role that has a
// `format` is the cost of one bottle of it, whichever format the line itself gives.
pub table Role    | label: Str            | format: Format? {
  ignored         | "Ignore"              | none
  grower          | "Grower"              | none
  wine            | "Wine"                | none
  colour          | "Colour"              | none
  vintage         | "Vintage"             | none
  pack            | "Pack or format"      | none
  volume          | "Bottle volume"       | none
  cost            | "Cost"                | none
  pack_cost       | "Cost of the pack"    | none
  bottle_cost     | "Cost per bottle"     | none
  half_cost       | "Cost per 37,5 cl"    | :half
  half_liter_cost | "Cost per 50 cl"      | :half_liter
  clavelin_cost   | "Cost per clavelin"   | :clavelin
  liter_cost      | "Cost per 1 L"        | :liter
  magnum_cost     | "Cost per magnum"     | :magnum
  jeroboam_cost   | "Cost per jeroboam"   | :jeroboam
  price           | "Today's shelf price" | none
}

pub fn Role.is_cost(self) -> Bool {
  self is :cost | :pack_cost | :bottle_cost or @format is not none
}

// `rows` are those beneath the headings.
pub fn starting_roles(headings: List<Text>?, rows: [List<Text>]) -> List<Role> {
  var roles = headings.map(it => roles_by_heading(it)) else roles_by_content(rows)
  if column_of_volumes(rows.filter(row => headings != row), roles) is some(column) {
    roles[column] = :volume
  }

  roles
}

fn roles_by_heading(headings: [Text]) -> List<Role> {
  topics = headings.map(heading => topic_of(heading))
  has_formats = topics.any(topic => topic is :format_cost(_))
  List.filled_by(topics.size, at => match topics[at] {
    _ if is_advice(headings[at]) => Role.ignored
    :grower => :grower
    :wine => :wine
    :colour => :colour
    :vintage => :vintage
    :pack => :pack
    :volume => :volume
    // Where each format has its column, "Prix HT 75 cl" is for one bottle, as the others are.
    :cost if has_formats and format_in_heading(headings[at]) == :one(:bottle) => :bottle_cost
    :cost => :cost
    :pack_cost => :pack_cost
    :bottle_cost => :bottle_cost
    :format_cost(format) =>
      Role.all.first_where(it => it.format == format) else panic("each format has a role")
    :her_price => :price
    :like_a_price | :bare_price | :number_of_cases | :other => :ignored
  })
}

// If the volumes were passed over, a half bottle's cost would replace the bottle's. So they're
// known by their cells, where no heading names them.
fn column_of_volumes(rows: [List<Text>], roles: [Role]) -> Size? {
  if roles.has(:volume) { return none }
  for column, role in roles {
    if role != :ignored { continue }
    cells = rows.filter_map(row => row.get(column)).filter(cell => not is_empty_cell(cell))
    if cells.count(cell => is_just_a_volume(cell)) * 2 > cells.size { return column }
  }

  none
}

type Kind = blank | words | year | pack | amount

// With no headings, the grower is taken to come before the wine, and the first amount to be the
// cost. Nothing says what a later one is.
pub fn roles_by_content(rows: [List<Text>]) -> List<Role> {
  kinds =
    List.filled_by(rows.map(row => row.size).max() else 0, column => kind_of_column(rows, column))
  List.filled_by(kinds.size, column => {
    rank = kinds[..column].count(kind => kind == kinds[column])
    match kinds[column] {
      :words => if rank == 0 and kinds.count(kind => kind == :words) > 1 {
        Role.grower
      } else {
        :wine
      }
      :year => :vintage
      :pack => :pack
      :amount if rank == 0 and kinds.has(:pack) => :cost
      else => :ignored
    }
  })
}

fn kind_of_column(rows: [List<Text>], column: Size) -> Kind {
  kinds = rows.map(row => kind_of(row.get(column) else "")).filter(kind => kind != :blank)
  if kinds.is_empty() { return :blank }

  // Words lose a tie, since "épuisé" may stand among costs, but no cost stands among names.
  Kind.all.max_by(kind => (kinds.count(other => other == kind), kind != :words)) else :blank
}

fn kind_of(cell: Str) -> Kind {
  if cell.is_empty() { return :blank }
  if is_year(cell) { return :year }
  if cell is "1" | "3" | "6" | "12" { return :pack }
  if read_amount(cell) is not none { return :amount }

  // The reader of packs passes over signs, but "?" stands for a cost that isn't known yet.
  if read_pack(cell) is none or cell.starts_with("?") { :words } else { :pack }
}
