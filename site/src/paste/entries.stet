// Turns each row of a sheet into wines' costs and prices, or into the reason that it can't be.
import ../rules/money { Amount, read_amount }
import ../rules/wine { Cost, Count, Format, name_key }
import ./cells { is_empty_cell }
import ./growers { check_grower }
import ./headings { names_a_case }
import ./names { Name }
import ./packs { Pack, counts_in_heading, read_pack, split_format }
import ./roles { Role }
import ./rows { Entry, Problem, Row }
import ./sheet { Sheet }
import ./standing { standings_in }
import ./words { is_year }

// How the merchant says that a sheet is to be read. `grower` and `count` are for the rows that
// don't give their own.
pub data Reading { roles: List<Role>, grower: Text = "", count: Count? = none }

// What has to be settled before any row can be read.
pub type Question = which_is_wine | which_is_money | twice(Role) | bottle_or_pack(column: Size)

pub fn Reading.question(self, sheet: Sheet) -> Question? {
  if not @roles.has(:wine) { return :which_is_wine }
  if not @roles.any(role => role.is_cost() or role == :price) { return :which_is_money }
  single = Role.all.filter(role => role.is_cost() or role is :grower | :vintage | :price)
  if single.first_where(role => @roles.count(other => other == role) > 1) is some(role) {
    return :twice(role)
  }

  column = try @roles.find(:cost)
  if @rows_of(sheet).has(:left_out(:bottle_or_pack)) { :bottle_or_pack(column) } else { none }
}

// What the heading of the pack's cost says. `counts` are those that it allows, if it names any.
data PackHeading { counts: List<Int>, is_case: Bool }

fn PackHeading.of(heading: Str) -> PackHeading {
  PackHeading { counts: counts_in_heading(heading), is_case: names_a_case(heading) }
}

// A row, with the place among the sheet's rows of the `line` that it was read from. `unread` is the
// wine that the line names, if the row is left out.
pub data Item { line: Size, row: Row, unread: Name? = none }

// There's a result for each of the sheet's rows, so none is dropped unseen.
pub fn Reading.items_in(self, sheet: Sheet) -> List<Item> {
  claim every line in 0..sheet.rows.size { result.any(item => item.line == line) }

  standings = standings_in(sheet, @roles)
  headings = sheet.headings else []
  growers_heading = name_key(@cell(headings, :grower))
  pack_heading = PackHeading.of(@cell(headings, :pack_cost))

  // Spreadsheets often name a grower only on the first of his rows.
  var grower = copy @grower, items = List<Item>()
  for line, cells in sheet.rows {
    rows: List<Row> = match standings[line] {
      :under_other_headings => {
        grower = @grower
        [:left_out(:other_headings)]
      }
      :too_short => {
        grower = @grower
        [:left_out(:too_few_cells)]
      }
      :format_title => [:left_out(:no_figures)]
      :under(format) => {
        named = @cell(cells, :grower)
        if not named.is_empty() and name_key(named) != growers_heading { grower = named }
        @rows_for(cells, grower, pack_heading).map(row => under_title(row, format))
      }
    }

    items.append(rows.map(row => {
      is_unread = row is :left_out(_) and standings[line] is :under(_)
      Item { line, row, unread: if is_unread { @name_on(cells, grower) } else { none } }
    }))
  }

  items
}

// A name that has a line to itself is only a title.
fn Reading.name_on(self, cells: [Text], grower: Str) -> Name? {
  if cells.count(cell => not cell.is_empty()) < 2 { return none }
  (written, format_in_name) = split_format(@cell(cells, :wine))
  name = @name(cells, Title { grower, name: written, format: format_in_name }) catch _ {
    return none
  }

  pack = @pack(cells, format_in_name) catch _ { return none }
  Name { grower, wine: name, format: pack.format }
}

// Nothing says where the magnums end, so a line beneath them can't be taken for either format.
fn under_title(row: Row, format: Format) -> Row {
  is_doubtful = format != :bottle and row is :entry(entry) and entry.format == :bottle
  if is_doubtful { :left_out(:under_format(format)) } else { row }
}

pub fn Reading.rows_of(self, sheet: Sheet) -> List<Row> { @items_in(sheet).map(item => item.row) }

// The columns that would tell two lines apart, if they were part of the name.
pub fn Reading.unread_differences(self, line: [Text], other: [Text]) -> List<Size> {
  var columns = List<Size>()
  for column, role in @roles {
    if unread(line.get(column) else "", role) != unread(other.get(column) else "", role) {
      columns.push(column)
    }
  }

  columns
}

// A vintage that isn't a year, such as "24" or "NV", is passed over as an ignored cell is.
fn unread(cell: Str, role: Role) -> Text {
  if role == :ignored or (role == :vintage and not is_year(cell)) { name_key(cell) } else { "" }
}

// The text of all the columns that have this role, such as an appellation and a cuvée.
fn Reading.cell(self, cells: [Text], role: Role, between: Str = " ") -> Text {
  claim @roles.has(role) or result.is_empty()

  var parts = List<Text>()
  for column, cell in cells {
    if @roles.get(column) == role and not is_empty_cell(cell) { parts.push(cell) }
  }

  parts.join(between)
}

fn Reading.is_filled(self, cells: [Text], role: Role) -> Bool { not @cell(cells, role).is_empty() }

// Whether the line's cell for this role reads as that amount, for each of `count` bottles.
spec fn Reading.says(self, cells: [Text], role: Role, amount: Int, count: Int) -> Bool {
  @is_filled(cells, role)
    and read_amount(@cell(cells, role)) is some(each)
    and each * count == amount
}

// Whether this is the cost that's written for the line's own wine. It's the pack's or a bottle's if
// the line has either, and it's only none if the line has no cost at all.
spec fn Reading.is_own_cost(self, cells: [Text], found: Cost?) -> Bool {
  is_said = @is_filled(cells, :pack_cost) or @is_filled(cells, :bottle_cost)
  cost = found else return not is_said and not @is_filled(cells, :cost)
  if not is_said {
    return cost.count == 1 and @says(cells, :cost, cost.amount, 1)
  }

  @says(cells, :pack_cost, cost.amount, 1) or @says(cells, :bottle_cost, cost.amount, cost.count)
}

// Whether the entry has the format of this role's column, and the cost that's written there.
spec fn Reading.is_from_column(self, cells: [Text], role: Role, entry: Entry) -> Bool {
  role.format == entry.format
    and entry.cost is some(cost)
    and @says(cells, role, cost.amount, cost.count)
}

// What a line calls its wine. `format` is any that was written in the name.
data Title { grower: Str, name: Text, format: Text }

// The line's own wine, and then one for each cost that it has in a format's column. Each is read
// by itself, so a magnum that's sold out doesn't keep its bottle out.
fn Reading.rows_for(self, cells: [Text], grower: Str, heading: PackHeading) -> List<Row> {
  claim not result.is_empty()

  // No cost is made up, and none is dropped unless a row is shown as left out.
  claim every row in result {
    if row is :entry(entry) {
      @is_own_cost(cells, entry.cost)
        or (any role in @roles { @is_from_column(cells, role, entry) })
    }
  }

  claim if result[0] is :entry(entry)
      and (@is_filled(cells, :pack_cost)
        or @is_filled(cells, :bottle_cost)
        or @is_filled(cells, :cost)) {
    @is_own_cost(cells, entry.cost)
  }

  // The last rows are one for each format's column that's filled.
  spec columns = @roles.filter(role => role.format is not none and @is_filled(cells, role))
  claim result == [Row.left_out(:too_many_cells)]
    or (result.size >= columns.size
      and (every at, role in columns {
        if result[result.size - columns.size + at] is :entry(entry) {
          @is_from_column(cells, role, entry)
        }
      }))

  // Such a row has probably been split at a decimal comma, so its figures can't be trusted.
  if cells[min(cells.size, @roles.size)..].any(cell => not cell.is_empty()) {
    return [:left_out(:too_many_cells)]
  }

  (name, format) = split_format(@cell(cells, :wine))
  title = Title { grower, name, format }
  by_format = @roles.filter(role => role.format is not none and @is_filled(cells, role))
  if by_format.is_empty() { return [row_of(() => @own_entry(cells, title, heading))] }

  own_format = some(@pack(cells, title.format).format) catch _ { none }
  has_own_cost =
    @roles.any(role => role.is_cost() and role.format is none and @is_filled(cells, role))
  var rows = List<Row>()
  if by_format.any(role => role.format == own_format) {
    if has_own_cost { rows.push(:left_out(:second_cost)) }
  } else if has_own_cost or @is_filled(cells, :price) {
    rows.push(row_of(() => {
      // This row may only have a shelf price, but its line has the other formats' costs.
      if not has_own_cost { check_grower(grower, has_cost: true) }
      @own_entry(cells, title, heading)
    }))
  }

  prove by_format == columns
  spec own_rows = rows
  for done, role in by_format {
    invariant rows.size == own_rows.size + done and rows[..own_rows.size] == own_rows
    invariant every at in 0..done {
      if rows[own_rows.size + at] is :entry(entry) { @is_from_column(cells, by_format[at], entry) }
    }

    is_own = role.format == own_format
    rows.push(row_of(() => @format_entry(cells, title, heading, role, is_own)))
  }

  rows
}

fn row_of(read_entry: fn() -> Entry fails Problem) -> Row {
  Row.entry(read_entry()) catch problem { Row.left_out(problem) }
}

fn Reading.own_entry(self, cells: [Text], title: Title, heading: PackHeading) -> Entry {
  claim if succeeds { @is_own_cost(cells, result.cost) }

  quote = Quote {
    pack: @amount(cells, :pack_cost),
    bottle: @amount(cells, :bottle_cost),
    unsaid: @amount(cells, :cost),
  }

  price = @amount(cells, :price)
  if quote == (Quote {}) and price is none { fail Problem.no_figures }

  name = @name(cells, title)
  pack = @pack(cells, title.format)
  number = @number_in(pack, heading)
  count: Count? = if is_one_by_name(pack, heading) { 1 } else { number }
  if quote.pack is not none
      and count is some(known)
      and not heading.counts.is_empty()
      and not heading.counts.has(known) {
    fail Problem.other_count(known)
  }

  cost = quote.cost(count)
  is_by_pack = quote.pack is not none and count is not none
  keeps_pack = cost is not none and not is_by_pack and number is none
  unused_cost = if is_by_pack { quote.bottle } else { none }
  Entry { grower: title.grower, name, format: pack.format, cost, price, keeps_pack, unused_cost }
}

// It only gets the line's pack and shelf price if it has the line's own format.
fn Reading.format_entry(
  self,
  cells: [Text],
  title: Title,
  heading: PackHeading,
  role: Role,
  is_own: Bool,
) -> Entry {
  claim if succeeds and @is_filled(cells, role) { @is_from_column(cells, role, result) }

  format = role.format else panic("it's only called for a format's column")
  (number, price) = if is_own {
    (@number_in(@pack(cells, title.format), heading), @amount(cells, :price))
  } else {
    (none, none)
  }

  cost = Quote { bottle: @amount(cells, role) }.cost(number)
  keeps_pack = cost is not none and number is none
  Entry { grower: title.grower, name: @name(cells, title), format, cost, price, keeps_pack }
}

// "Magnum" alone is one magnum, unless the list's costs are for cases.
fn is_one_by_name(pack: Pack, heading: PackHeading) -> Bool {
  pack.is_just_named and not heading.is_case
}

// The number of bottles that the line gives, or that the merchant has given for it.
fn Reading.number_in(self, pack: Pack, heading: PackHeading) -> Count? {
  if is_one_by_name(pack, heading) { none } else { pack.count else @count }
}

fn Reading.name(self, cells: [Text], title: Title) -> Text {
  if title.name.is_empty() { fail Problem.no_name }
  check_grower(title.grower, has_column: @roles.has(:grower))
  with_vintage(with_colour(title.name, @cell(cells, :colour)), @cell(cells, :vintage))
}

fn Reading.amount(self, cells: [Text], role: Role) -> Amount? {
  text = @cell(cells, role)
  if text.is_empty() { return none }
  amount = read_amount(text) else fail Problem.bad_amount(text)
  if text.has('%') { fail Problem.bad_amount(text) }
  if text.lower_ascii().contains(if role == :price { "ht" } else { "ttc" }) {
    fail Problem.wrong_tax(text)
  }

  amount
}

fn Reading.pack(self, cells: [Text], format_in_name: Str) -> Pack {
  // In a column of volumes, a small number is never a count of bottles.
  volume = @cell(cells, :volume, between: "; ")
  is_small = volume.to_int() is some(number) and number <= wine.max_count
  if is_small and volume is not "1" | "3" { fail Problem.bad_volume(volume) }

  parts: List<Text> = [
    @cell(cells, :pack, between: "; "),
    if is_small { "{volume} L" } else { volume },
    format_in_name,
  ]
  text = parts.filter(part => not part.is_empty()).join("; ")
  read_pack(text) else fail Problem.bad_pack(text)
}

// A line's costs, by what each is said to be for.
data Quote { pack: Amount? = none, bottle: Amount? = none, unsaid: Amount? = none }

fn Quote.cost(self, count: Count?) -> Cost? {
  // Only a cost that's said to be the pack's is shared among its bottles. Any other is one
  // bottle's.
  claim if succeeds and result is some(cost) {
    (@pack == cost.amount and count == cost.count)
      or (@bottle is some(each_bottle) and cost.amount == each_bottle * cost.count)
      or (@unsaid == cost.amount and count == 1 and cost.count == 1)
  }

  claim if @pack is some(amount) and count is some(known) {
    succeeds and result == Cost { amount, count: known }
  }

  // Failing that, a bottle's cost is used, whatever stands beside it.
  claim if @bottle is some(each_bottle) and (@pack is none or count is none) {
    succeeds == (each_bottle * (count else 1) <= money.max_amount)
      and (fails
        or (result is some(cost)
          and cost.count == (count else 1)
          and cost.amount == each_bottle * cost.count))
  }

  // A cost that doesn't say what it's for comes last. In a pack of several, it's asked about.
  claim if @unsaid is some(amount) and @pack is none and @bottle is none {
    if count == 1 { succeeds and result == Cost { amount, count: 1 } } else { fails }
  }

  // No cost is dropped unseen: the line gets one, or it's left out with a reason.
  claim (succeeds and result is none) == (self == Quote {})

  if @pack is some(amount) and count is some(known) { return Cost { amount, count: known } }
  if @bottle is some(each_bottle) {
    amount = Amount.of(each_bottle * (count else 1))
      else fail Problem.bad_amount(money.figure(each_bottle))
    return Cost { amount, count: count else 1 }
  }

  if @unsaid is some(amount) and count == 1 { return Cost { amount, count: 1 } }
  if @pack is none and @unsaid is none { return none }
  fail if count is none { Problem.no_count } else { Problem.bottle_or_pack }
}

// The colour goes before a vintage that ends the name, as it does before one from its own column.
fn with_colour(name: Str, colour: Str) -> Text {
  if colour.is_empty() or " {name_key(name)} ".contains(" {name_key(colour)} ") { return name }
  (start, last) = name.cut_last(' ')
  if last is some(year) and is_year(year) { "{start} {colour} {year}" } else { "{name} {colour}" }
}

fn with_vintage(name: Str, vintage: Str) -> Text {
  if is_year(vintage) and not name.contains(vintage) { "{name} {vintage}" } else { name }
}
