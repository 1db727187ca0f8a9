// Every wine's cost, old price and new price, with the reason for it.
import fields
import extra/data_table { FilterOption, column }
import ../rules/margin
import ../rules/money { euros, rough_percent, signed_euros }
import ../rules/pricing { Line }
import ../rules/summary { change_of }
import ../store
import ./wine_sheet
import ./wording { Status }

pub data Row {
  id: Int,
  name: Text,
  grower: Text,
  pack: Text,
  cost: Int,
  today: Int?,
  price: Int,
  change: Int?,
  margin: Int,
  status: Status,
  explanation: Text,
}

pub Row is fields.Fields

fn row_for(line: Line, tax: money.Rate) -> Row {
  wine = line.wine
  Row {
    id: wine.id,
    name: wine.title(),
    grower: wine.grower,
    pack: wording.describe_cost(wine),
    cost: line.cost,
    today: wine.shelf_price(),
    price: line.price,
    change: change_of(line),
    margin: margin.earned(line.price, line.cost, tax),
    status: wording.status_of(line),
    explanation: wording.explain(line),
  }
}

fn columns() -> List<data_table.Column> {
  statuses = Status.all.map(status => FilterOption { value: status.name, label: status.label })
  [
    column("name", "Wine", cell_class: "wrap", also_shows: ["grower"]),
    column("grower", "Grower", filter: true, hidden: true),
    column("cost", "Landed cost", width: 112, cell_class: "wide-only", searchable: false),
    column("today", "Today", width: 92, searchable: false),
    column("price", "New price", width: 108, cell_class: "card-top", searchable: false),
    column("change", "Change", width: 96, cell_class: "wide-only", searchable: false),
    column("margin", "Margin", width: 84, searchable: false),
    column("status", "Why", options: statuses, width: 152),
  ]
}

pub view PriceTable() {
  live rows = store.lines.map(line => row_for(line, store.book.recipe.tax))
  live table = data_table.table(@rows, row => "{row.id}", columns(), is_paged: false)

  <div class="filters">
    <data_table.Search table={@table} label="Find a wine"/>
    <data_table.Filter table={@table} field="grower"/>
    <data_table.Filter table={@table} field="status"/>
  </div>
  <data_table.GroupedTable table={@table} label="Prices" group_by="grower" class="prices">
    view cell(row, field) { <Cell row={row} field={field}/> }
  </data_table.GroupedTable>
}

view Cell(row: Row, field: Str) {
  match field {
    "name" => <span class="wine">
      <button class="plain row-link" on.click={wine_sheet.open(row.id)}>{row.name}</button>
      <small>{row.pack}</small>
    </span>
    "cost" => <span class="cost muted">{euros(row.cost)}</span>
    "today" => <span class="today muted">{row.today.map(price => euros(price)) else "–"}</span>
    "price" => <span class="price" class.moved={row.change != 0}>{euros(row.price)}</span>
    "change" => <Change cents={row.change}/>
    "margin" => <span class="margin" class.danger={row.status == :thin}>
      {rough_percent(row.margin)}
    </span>
    "status" => if row.status != :steps {
      <span class="why" data-status={row.status} data-tip={row.explanation}>
        {row.status.label}
      </span>
    }
    else => {}
  }
}

view Change(cents: Int?) {
  match cents {
    none => <span class="change up">"new"</span>
    some(0) => <span class="change muted">"="</span>
    some(change) => <span class="change" class.up={change > 0} class.down={change < 0}>
      {signed_euros(change)}
    </span>
  }
}
