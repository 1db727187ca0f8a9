// What each pasted row would do, shown before any of it is done.
import fields
import extra/data_table { column }
import ../paste/entries { Item, Reading }
import ../paste/findings { Change, Doubt, Findings, Kind, findings_of, kind_of }
import ../paste/links { NameLink }
import ../paste/pasting { Outcome }
import ../paste/rows { Problem }
import ../paste/sheet { Sheet }
import ../rules/money { euros }
import ./wording

pub fn name_column(sheet: Sheet, column: Size) -> Text {
  heading = (sheet.headings else []).get(column) else ""
  if heading.is_empty() { "column {column + 1}" } else { "“{heading}”" }
}

fn explain(problem: Problem) -> Text {
  match problem {
    :too_many_cells => "It has more cells than there are headings."
    :too_few_cells => "Its spaces don't show which column is empty. Type a “-” there."
    :other_headings => "It belongs to a list with other headings. Paste that list by itself."
    :under_format(format) => "A line above says that what follows is {format.volume}. Add the format to each wine that has it, and take that line out."
    :no_name => "It has no wine's name."
    :no_grower => "It has no grower. Give one above."
    :no_figures => "It has no cost or price."
    :no_count => "It doesn't say how many bottles the cost is for."
    :other_count(count) => "Its pack has {count.with_noun("bottle", "bottles")}, but the cost's heading gives another number. Mend one or the other."
    :bottle_or_pack => "It doesn't say whether the cost is for a bottle or for the pack."
    :second_cost => "Its format has a cost column of its own, so its other cost isn't used."
    :bad_pack(text) => "“{text}” can't be read as a pack. Write it like “6 x 75 cl”."
    :bad_volume(text) => "“{text}” isn't the volume of any bottle that this page knows."
    :bad_amount(text) => "“{text}” isn't an amount in euros and cents."
    :wrong_tax(text) => "“{text}” can't be used, since costs are before tax and prices include it."
    :unknown_wine => "No wine has this name and format yet. Paste its cost first."
    :several_growers => "Several growers make it. Give its grower above."
    :not_stocked => "You don't have this wine, so it isn't added."
    :outdated(mine) => "You have {mine}, which is later than any vintage of it in this list. To add this one too, turn off “A new vintage replaces the last”."
    :duplicate(_) => "It's on another line too, which is no cheaper, so that one is used."
  }
}

// No page can know every heading, so what looks like a repeat may be another wine.
fn explain_lookalike(columns: [Text]) -> Text {
  which = if columns.size == 1 { "it" } else { "a column" }
  "Another line has the same name and is no cheaper, so that one is used. They differ in {columns.join(" and ")}, which can be made part of the name: set {which} to “Wine” above."
}

fn warn(doubt: Doubt) -> Text {
  match doubt {
    :two_costs(by_pack, by_bottle) => "A bottle costs {euros(by_pack)} by the pack, and {euros(by_bottle)} by itself. The pack's cost is used."
    :far_from_old_cost(cost, replaced) => "A bottle would cost {euros(cost)} in place of {euros(replaced)}. Are the format, the pack and the cost's column right?"
    :very_cheap => "That's very cheap. Is the cost per bottle?"
    :far_from_price => "This cost and this shelf price don't seem to go together."
  }
}

fn describe(change: Change) -> Text {
  match change {
    :name(name) => "Replaces {name}."
    :cost(cost) => "A bottle used to cost {euros(cost)}."
    :shelf(shelf) => "Its price was {shelf.map(price => euros(price)) else "not set"}."
  }
}

fn note_on(found: Findings) -> Text {
  var notes = found.doubts.map(doubt => warn(doubt)) + found.changes.map(change => describe(change))
  if found.keeps_shelf { notes.push("Keeps the price that it's been given since.") }
  notes.join(" ")
}

pub data PreviewRow {
  position: Int,
  kind: Kind,
  name: Text,
  detail: Text = "",
  cost: Text = "",
  price: Text = "",
  note: Text = "",
}

pub PreviewRow is fields.Fields

fn left_out_row(
  position: Int,
  sheet: Sheet,
  reading: Reading,
  items: [Item],
  problem: Problem,
) -> PreviewRow {
  item = items[position]
  cells = sheet.rows[item.line]
  name = cells.filter(cell => not cell.is_empty()).join(" · ")
  var row = PreviewRow { position, kind: :left_out, name, note: explain(problem) }

  // A line may have several formats, of which only this one is left out.
  if item.row is :entry(entry) and entry.format != :bottle { row.detail = entry.format.label }
  if problem is :duplicate(used) {
    columns = reading.unread_differences(cells, sheet.rows[items[used].line])
    if not columns.is_empty() {
      row.note = explain_lookalike(columns.map(it => name_column(sheet, it)))
    }
  }

  row
}

fn row_for(
  position: Int,
  sheet: Sheet,
  reading: Reading,
  items: [Item],
  outcome: Outcome,
  has_suggestion: Bool = false,
) -> PreviewRow {
  kind = kind_of(items[position].row, outcome, has_suggestion)
  wine = match outcome {
    :left_out(problem) => {
      row = left_out_row(position, sheet, reading, items, problem)
      return if has_suggestion {
        PreviewRow { ..row, kind, note: "Left out as it stands. {row.note}" }
      } else {
        row
      }
    }
    :added(added) => added
    :known(_, after, _) => after
  }

  PreviewRow {
    position,
    kind,
    name: wine.title(),
    detail: "{wine.grower}, {wording.describe_cost(wine)}",
    cost: euros(wine.cost.per_bottle()),
    price: wine.shelf.map(price => euros(price)) else "–",
    note: note_on(findings_of(items[position].row, outcome)),
  }
}

// `link` draws what can be said about the name on one of the items, given its place.
pub view Preview(
  sheet: Sheet,
  reading: Reading,
  items: [Item],
  outcomes: [Outcome],
  suggestions: [NameLink?],
  link: view(Int),
) {
  live rows = List
    .filled_by(
      outcomes.size,
      at => row_for(at, sheet, reading, items, outcomes[at], suggestions[at] is not none),
    )
    .sorted_by(row => Int(row.kind))
  live table = data_table.table(@rows, row => "{row.position}", [
    column("name", "Wine", sortable: false, cell_class: "wrap"),
    column("cost", "Per bottle", sortable: false, numeric: true),
    column("price", "Today", sortable: false, numeric: true),
    column("note", "What happens", sortable: false, cell_class: "wrap"),
  ])

  <data_table.Table table={@table} label="Pasted lines" class="preview">
    view cell(row, field) {
      match field {
        "name" => <span class="name">{row.name}<small>{row.detail}</small></span>
        "note" => <div class="happens">
          <span class="note">
            <span class="why" data-kind={row.kind}>{row.kind.label}</span>" {row.note}"
          </span>
          link(row.position)
        </div>
        else => <span class="figure">{@table.cell_text(row, field)}</span>
      }
    }
  </data_table.Table>
  if @table.page_count > 1 { <data_table.Footer table={@table}/> }
}
