// The merchant's own roles for a list's columns. They last while she mends the list, but what she
// says of its costs never passes to another, since two growers can mean two things by one heading.
import unicode
import ./roles { Role }
import ./sheet { Sheet }

// A column, with what the list says of it. A correction holds for as long as that's the same.
data Column { at: Size, heading: Text?, guessed: Role }

fn columns_of(sheet: Sheet) -> List<Column> {
  List.filled_by(sheet.roles.size, at => Column {
    at,
    heading: sheet.headings.map(headings => copy headings[at]),
    guessed: sheet.roles[at],
  })
}

// `list` is the one that they were made for, as it's been mended since.
pub type Corrections { list: Sheet?, roles: Map<Column, Role> }

pub fn Corrections.new() -> Corrections { Corrections { list: none, roles: Map() } }

// Another list that has the same columns gets all but the costs.
fn Corrections.holding_for(self, sheet: Sheet) -> Map<Column, Role> {
  list = @list else return Map()
  if list == sheet { return @roles }
  if columns_of(list) != columns_of(sheet) { return Map() }
  @roles.filter((_, role) => not role.is_cost())
}

pub fn Corrections.roles_for(self, sheet: Sheet) -> List<Role> {
  roles = @holding_for(sheet)
  columns_of(sheet).map(column => roles.get(column) else column.guessed)
}

pub fn Corrections.set(edit self, sheet: Sheet, column: Size, role: Role) {
  @roles = @holding_for(sheet)
  @roles[columns_of(sheet)[column]] = role
  @list = sheet
}

// This has to hear every edit, since it tells a mend by how little has changed.
pub fn Corrections.follow(edit self, edited: Sheet) {
  if @list is some(list) and is_mended(list, edited) { @list = edited }
}

fn is_mended(before: Sheet, after: Sheet) -> Bool {
  if after.rows.is_empty() { return false }
  earlier = Set.of(before.rows)
  is_one_line = match after.rows.filter(row => not earlier.has(row)) {
    [] => true
    [_] if after.rows.size > 1 => true
    // No line is as it was, so only its cells can show that it's the same one.
    [line] => before.rows is [only] and only.count(cell => not line.has(cell)) <= 1
    else => false
  }

  // A line break, a separator or a quote can change many rows without changing what's written.
  is_one_line or writing_in(before) == writing_in(after)
}

fn writing_in(sheet: Sheet) -> Text {
  var writing = ""
  for row in sheet.titles + [sheet.headings else []] + sheet.rows {
    for character in row.join("").chars {
      if character.is_digit() or unicode.is_letter(character) { writing.push_char(character) }
    }
  }

  writing
}
