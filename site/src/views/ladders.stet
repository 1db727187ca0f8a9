// The ladders, each drawn with its wines from the cheapest to the dearest.
import icons { Icon }
import extra/sortable { Sortable }
import widgets/menus { Menu, MenuItem }
import widgets/toasts
import ../rules/cellar { Ladder }
import ../rules/money { Amount, euros, max_amount }
import ../rules/pricing { Line }
import ../store
import ./number_field { NumberField }
import ./picker { Picker }
import ./wine_sheet
import ./wording

const usual_gap = 100

fn change_ladders(make_change: pure fn(edit List<Ladder>)) {
  if store.change_ladders(ladders => make_change(edit ladders)) { return }
  toasts.show(
    "That order isn't possible, since your other ladders put those wines the other way round.",
    kind: :warning,
  )
}

fn change_ladder(id: Int, make_change: pure fn(edit Ladder)) {
  change_ladders(ladders => {
    if edit ladders.first_where(ladder => ladder.id == id) is some(ladder) {
      make_change(edit ladder)
    }
  })
}

fn add_ladder(name: Str, rungs: [Int]) {
  change_ladders(ladders => {
    id = (ladders.map(ladder => ladder.id).max() else 0) + 1
    ladders.insert(0, Ladder { id, name, gap: usual_gap, rungs })
  })
}

// A wine joins a ladder where its price already fits, and can be dragged from there.
fn add_rung(ladder_id: Int, wine_id: Int) {
  prices = Map.of(store.lines, line => (line.wine.id, line.price))
  price = prices.get(wine_id) else return
  change_ladder(ladder_id, ladder => {
    place = ladder.rungs.find_where(id => (prices.get(id) else 0) > price) else ladder.rungs.size
    ladder.rungs.insert(place, wine_id)
  })
}

// A grower's ordinary bottles, from the one that costs least.
fn range_of(grower: Str) -> List<Int> {
  store.lines
    .filter(line => line.wine.grower == grower and line.wine.format == :bottle)
    .map(line => line.wine.id)
}

pub view Ladders() {
  <div class="toolbar">
    <p>
      "Each wine has to cost more than the one before it. Drag them into the order that you want."
    </p>
    <Menu>
      view label() { <Icon name={icons.plus}/> "New ladder" }
      <MenuItem on.click={add_ladder("New ladder", [])}>"Empty ladder"</MenuItem>
      for grower in store.growers if range_of(grower).size > 1 {
        <MenuItem on.click={add_ladder(grower, range_of(grower))}>"{grower}, by cost"</MenuItem>
      }
    </Menu>
  </div>
  if store.book.cellar.ladders.is_empty() {
    <p class="empty">
      "There are no ladders yet. Make one to keep a grower's reserve above his basic wine."
    </p>
  } else {
    <p class="key">
      <span class="key-floor">"Up to the minimum margin"</span>
      <span class="key-above">"Above it"</span>
      <span class="key-today">"Today's price"</span>
    </p>
  }
  for ladder in store.book.cellar.ladders { <LadderCard ladder={ladder}/> }
}

view LadderCard(ladder: Ladder) {
  live lines = ladder.rungs.filter_map(id => store.lines_by_id.get(id))
  live scale = @lines.map(line => max(line.price, line.wine.shelf_price() else 0)).max() else 1
  live blocking = store.pricing.conflicts
    .filter(conflict => conflict.ladder == ladder.id)
    .map(conflict => conflict.lock.id)

  <section class="ladder" aria-label={ladder.name}>
    <header>
      <input
        class="name"
        aria-label="Name of the ladder {ladder.name}"
        value={ladder.name}
        on.change={
          if not value.is_blank() { change_ladder(ladder.id, it => it.name = value.trim()) }
        }
      />
      if @lines.size > 1 {
        if @blocking.is_empty() {
          <span class="status success">"In order"</span>
        } else {
          <span class="status danger">"Blocked"</span>
        }
      }
      <label>
        "Gap of at least"
        <NumberField
          label="Gap in {ladder.name}"
          number={ladder.gap}
          unit={:euros}
          low={1}
          high={max_amount}
          on.enter={change_ladder(ladder.id, it => it.gap = Amount(value))}
        />
      </label>
      <button
        class="ghost icon"
        aria-label="Remove the ladder {ladder.name}"
        data-tip="Remove this ladder"
        on.click={change_ladders(ladders => ladders.retain(other => other.id != ladder.id))}
      >
        <Icon name={icons.trash}/>
      </button>
    </header>
    <Sortable
      items={@lines}
      id={line => line.wine.id}
      name={line => line.wine.title()}
      label="Rungs of {ladder.name}"
      class="rungs"
      on.move={change_ladder(ladder.id, it => value.apply(edit it.rungs, id => id))}
    >
      view row(line) {
        <Rung line={line} ladder={ladder} scale={@scale} is_blocking={@blocking.has(line.wine.id)}/>
      }
    </Sortable>
    <div class="add">
      <Picker
        label="Add a wine to {ladder.name}"
        placeholder="Add a wine…"
        choices={store.lines}
        words_of={line => if ladder.rungs.has(line.wine.id) {
          none
        } else {
          "{line.wine.grower} {line.wine.title()}"
        }}
        on.pick={add_rung(ladder.id, value.wine.id)}
      >
        view row(line) {
          <span>"{line.wine.title()} "<small>{line.wine.grower}</small></span>
        }
      </Picker>
    </div>
  </section>
}

view Rung(line: Line, ladder: Ladder, scale: Int, is_blocking: Bool) {
  (wine, status) = (line.wine, wording.status_of(line))

  <div class="rung" class.blocking={is_blocking}>
    <button class="plain title" on.click={wine_sheet.open(wine.id)}>
      {wine.title()}<small>{wine.grower}</small>
    </button>
    <div class="track" aria-hidden="true">
      <span class="bar" style.width="{share(line.price, scale)}%"></span>
      <span class="floor" style.width="{share(min(line.floor, line.price), scale)}%"></span>
      if wine.shelf is some(today) {
        <span class="tick" style.left="{share(today, scale)}%"></span>
      }
    </div>
    <span class="reason">
      if is_blocking {
        <span class="why" data-status="thin">"Lock in the way"</span>
      } else if status != :steps {
        <span class="why" data-status={status} data-tip={wording.explain(line)}>
          {status.label}
        </span>
      }
    </span>
    <strong>{euros(line.price)}</strong>
    <button
      class="ghost icon small"
      aria-label="Take {wine.title()} off {ladder.name}"
      on.click={change_ladder(ladder.id, it => it.rungs.retain(id => id != wine.id))}
    >
      <Icon name={icons.x}/>
    </button>
  </div>
}

fn share(price: Int, scale: Int) -> F64 { 100.0 * F64(price) / F64(scale) }
