// The steps in their order, with one wine followed through them, and the limits that come after.
import icons { Icon }
import extra/sortable { Sortable }
import ../rules/freight { Cents, max_charge }
import ../rules/margin { Margin, max_margin }
import ../rules/money { Rate, euros, percent, whole }
import ../rules/recipe { Recipe, Step, max_steps }
import ../store
import ./number_field { NumberField }
import ./step_settings { StepSettings }
import ./wording

var followed_id: Int? = none
var open_step: Text? = none

live followed =
  store.lines.first_where(line => line.wine.id == @followed_id) else store.lines.first()

live running_prices: List<Int> = if @followed is some(line) {
  store.book.recipe.trace(line.wine)
} else {
  []
}

fn move_step(move: sortable.Move<Text>) {
  store.change(book => {
    var steps = copy book.recipe.steps
    move.apply(edit steps, step => step.id())
    book.recipe.steps = steps
  })
}

fn add_freight() {
  store.change(book => book.recipe.add_freight())
  recipe = store.book.recipe
  @open_step = recipe.steps[..recipe.position_of(:margin)].last()?.id()
}

pub view StepsPanel() {
  recipe = store.book.recipe

  <section>
    <header>
      <h2>"Steps"</h2>
      <button
        class="ghost small"
        disabled={recipe.steps.size >= max_steps}
        on.click={add_freight()}
      >
        <Icon name={icons.plus}/>"Add freight"
      </button>
    </header>
    <FollowedWine/>
    <Sortable
      items={recipe.steps}
      id={step => step.id()}
      name={step => title_of(step)}
      label="Steps"
      by_handle_only
      class="steps"
      on.move={move_step(value)}
    >
      view row(step) { <StepCard step={step}/> }
    </Sortable>
  </section>
  <Limits/>
  if @followed is some(line) {
    status = wording.status_of(line)
    <p class="outcome">
      <span>"On the shelf" <span class="why" data-status={status}>{status.label}</span></span>
      <strong>{euros(line.price)}</strong>
    </p>
  }
}

view FollowedWine() {
  wine = (@followed else return).wine

  <div class="followed">
    <select aria-label="Wine to follow" value={wine.id} on.change={@followed_id = value}>
      for grower in store.growers {
        <optgroup label={grower}>
          for line in store.lines if line.wine.grower == grower key line.wine.id {
            <option value="{line.wine.id}">{line.wine.title()}</option>
          }
        </optgroup>
      }
    </select>
    <small>{wording.describe_cost(wine)}</small>
    <span class="running">{euros(wine.cost.per_bottle())}</span>
  </div>
}

view StepCard(step: Step) {
  recipe = store.book.recipe

  // A row can outlast its step by a moment, when that's removed.
  position = recipe.steps.find_where(other => other.id() == step.id()) else return
  is_open = @open_step == step.id()

  <div class="step">
    <button
      class="plain heading"
      aria-label={title_of(step)}
      aria-expanded={is_open}
      on.click={@open_step = if is_open { none } else { step.id() }}
    >
      <span>
        <strong>{title_of(step)}<Icon name={icons.chevron_down}/></strong>
        <small>{summary_of(step, recipe)}</small>
      </span>
      if @running_prices.get(position) is some(price) {
        <span class="running">{euros(price)}</span>
      }
    </button>
    if caution_for(step, recipe.steps[..position], recipe.steps[position + 1..]) is some(caution) {
      <p class="caution">{caution}</p>
    }
    if is_open { <StepSettings step={step}/> }
  </div>
}

fn title_of(step: Step) -> Text {
  match step {
    :freight(freight) => freight.name
    :margin => "Margin"
    :tax => "Tax"
    :endings => "Price endings"
  }
}

fn summary_of(step: Step, recipe: Recipe) -> Text {
  match step {
    :freight(freight) => {
      charge = match freight.charge {
        :per_bottle(cents) => "{euros(cents)} per 75 cl"
        :per_case(cents) => "{euros(cents)} per case"
        :share(rate) => "{percent(rate)} of the cost"
      }

      if freight.growers.is_empty() {
        charge
      } else {
        "{charge}, {freight.growers.size.with_noun("grower", "growers")}"
      }
    }
    :margin => recipe.margins.values().map(rate => percent(rate)).join(", then ")
    :tax => "VAT at {percent(recipe.tax)}"
    :endings => recipe.endings.styles.values().map(style => "{style.label}").join(", then ")
  }
}

// What may surprise someone about a step's place in the order.
fn caution_for(step: Step, before: [Step], after: [Step]) -> Text? {
  match step {
    :endings if not after.is_empty() => "The steps after this one will spoil the endings."
    :freight(_) if before.has(:tax) => "Added after tax, so the tax on it comes out of your margin."
    :freight(_) if before.has(:margin) => "Added after the margin, so it's passed on at cost."
    else => none
  }
}

view Limits() {
  (min_margin, threshold) = (store.book.recipe.min_margin, store.book.threshold)

  <section class="limits">
    <h2>"Limits"</h2>
    <label>
      <span>"Minimum margin"<small>"Kept after rounding"</small></span>
      <NumberField
        label="Minimum margin"
        number={min_margin}
        unit={:percent}
        high={max_margin}
        on.enter={store.change(book => book.recipe.min_margin = Margin(value))}
      />
    </label>
    <label>
      <span>"Skip changes under"<small>"They aren't worth a label"</small></span>
      <NumberField
        label="Skip changes under, in euros"
        number={threshold.amount}
        unit={:euros}
        high={max_charge}
        on.enter={store.change(book => book.threshold.amount = Cents(value))}
      />
    </label>
    <label>
      <span>"or under"<small>"Of today's price"</small></span>
      <NumberField
        label="Skip changes under, in percent"
        number={threshold.share}
        unit={:percent}
        high={whole}
        on.enter={store.change(book => book.threshold.share = Rate(value))}
      />
    </label>
    <label>
      <span>"Raise by at most"<small>"Of today's price"</small></span>
      <NumberField
        label="Raise by at most"
        number={store.book.max_rise.map(rate => Int(rate))}
        unit={:percent}
        high={whole}
        blank="none"
        on.enter={store.change(book => book.max_rise = Rate(value))}
        on.clear={store.change(book => book.max_rise = none)}
      />
    </label>
  </section>
}
