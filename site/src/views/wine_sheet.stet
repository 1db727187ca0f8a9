// One wine: how its price was made, and the settings that are its own.
import icons { Icon }
import widgets/dialog
import widgets/toasts
import ../rules/margin { Margin, max_margin }
import ../rules/money {
  Amount, Price, euros, max_amount, percent, rate_figure, rough_percent, signed_euros,
}
import ../rules/pricing { Line }
import ../rules/wine { Wine, describe_pack }
import ../store
import ./number_field { NumberField }
import ./wine_links { WineLinks }
import ./wine_merge { WineMerge }
import ./wording

var open_id: Int? = none

pub fn open(id: Int) { @open_id = id }

pub view WineSheet() {
  line = store.pricing.lines.first_where(line => line.wine.id == @open_id) else return

  <dialog.Sheet
    side={:right}
    class="sheet"
    aria-label={line.wine.title()}
    on.close={@open_id = none}
  >
    <header>
      <hgroup><p>{line.wine.grower}</p><h2>{line.wine.title()}</h2></hgroup>
      <button class="ghost icon" aria-label="Close" on.click={@open_id = none}>
        <Icon name={icons.x}/>
      </button>
    </header>
    <Verdict line={line}/>
    <Workings line={line}/>
    <Settings line={line}/>
    <WineLinks wine={line.wine}/>
    <WineMerge key={line.wine.id} double={line.wine} on.merged={@open_id = none}/>
    <button class="ghost remove" on.click={remove(line.wine)}>
      <Icon name={icons.trash}/>"Remove this wine"
    </button>
  </dialog.Sheet>
}

fn remove(wine: Wine) {
  toasts.show("Removed {wine.title()}. Undo brings it back.")
  store.remove_wine(wine.id)
  @open_id = none
}

view Verdict(line: Line) {
  recipe = store.book.recipe
  status = wording.status_of(line)
  net = margin.before_tax(line.price, recipe.tax)

  <section class="verdict">
    <p class="headline">
      <strong>{euros(line.price)}</strong>
      <span class="why" data-status={status}>{status.label}</span>
    </p>
    <p class="explanation">{wording.explain(line)}</p>
    <div class="shares" aria-hidden="true">
      for i, cents in [line.cost, net - line.cost, line.price - net] key i {
        <span style.flex-grow="{max(cents, 0)}"></span>
      }
    </div>
    <dl class="legend">
      <div><dt>"Landed cost"</dt><dd>{euros(line.cost)}</dd></div>
      <div>
        <dt>"Margin, {rough_percent(margin.earned(line.price, line.cost, recipe.tax))}"</dt>
        <dd>{euros(net - line.cost)}</dd>
      </div>
      <div><dt>"Tax"</dt><dd>{euros(line.price - net)}</dd></div>
    </dl>
  </section>
}

view Workings(line: Line) {
  (recipe, wine) = (store.book.recipe, line.wine)
  prices = [wine.cost.per_bottle()] + recipe.trace(wine)

  <ol class="workings" aria-label="How the price was made">
    <Working label={wording.describe_cost(wine)} price={prices[0]}/>
    for i, step in recipe.steps key i {
      if step is :freight(freight) and not freight.applies_to(wine) { continue }
      <Working
        label={wording.describe_step(step, recipe, wine)}
        before={prices[i]}
        price={prices[i + 1]}
      />
    }
    if line.reason is not :steps {
      <Working
        label={wording.status_of(line).label}
        before={recipe.target(wine)}
        price={line.price}
      />
    }
  </ol>
}

view Working(label: Str, before: Int? = none, price: Int) {
  <li>
    <span>{label}</span>
    <span class="muted">{before.map(earlier => signed_euros(price - earlier)) else ""}</span>
    <span>{euros(price)}</span>
  </li>
}

view Settings(line: Line) {
  wine = line.wine
  shop_margin = store.book.recipe.min_margin

  <section class="settings">
    <label>
      <span>"Locked price"<small>"No rule moves it. Leave it empty to let them."</small></span>
      <NumberField
        label="Locked price"
        number={wine.lock.map(price => Int(price))}
        unit={:euros}
        low={1}
        high={max_amount}
        blank="none"
        on.enter={store.change_wine(wine.id, it => it.lock = Amount(value))}
        on.clear={store.change_wine(wine.id, it => it.lock = none)}
      />
    </label>
    <div class="row lock-buttons">
      if wine.lock is not none {
        <button class="small" on.click={store.change_wine(wine.id, it => it.lock = none)}>
          <Icon name={icons.lock_open}/>"Unlock"
        </button>
      } else if wine.shelf is some(today) and Amount.of(today) is some(price) {
        <button class="small" on.click={store.change_wine(wine.id, it => it.lock = price)}>
          <Icon name={icons.lock}/>"Lock at today's price"
        </button>
      }
    </div>
    <label>
      <span>
        "Its own minimum margin"
        <small>"The shop's is {percent(shop_margin)}. Its floor is {euros(line.floor)}."</small>
      </span>
      <NumberField
        label="Its own minimum margin"
        number={wine.min_margin.map(rate => Int(rate))}
        unit={:percent}
        high={max_margin}
        blank={rate_figure(shop_margin)}
        on.enter={store.change_wine(wine.id, it => it.min_margin = Margin(value))}
        on.clear={store.change_wine(wine.id, it => it.min_margin = none)}
      />
    </label>
    <label>
      <span>
        "Grower's price"
        <small>"For one {describe_pack(wine.cost.count, wine.format)}, before tax"</small>
      </span>
      <NumberField
        label="Grower's price"
        number={wine.cost.amount}
        unit={:euros}
        low={1}
        high={max_amount}
        on.enter={store.change_wine(wine.id, it => it.cost.amount = Amount(value))}
      />
    </label>
    <label>
      <span>"Today's price"<small>"What its label says now"</small></span>
      <NumberField
        label="Today's price"
        number={wine.shelf_price()}
        unit={:euros}
        low={1}
        high={max_amount}
        blank="none"
        on.enter={store.change_wine(wine.id, it => it.shelf = Price(value))}
        on.clear={store.change_wine(wine.id, it => it.shelf = none)}
      />
    </label>
  </section>
}
