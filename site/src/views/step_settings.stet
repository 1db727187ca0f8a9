// The fields that open under a step.
import icons { Icon }
import text_search
import widgets/combobox { MultiSelect }
import widgets/toasts
import ../rules/endings { Direction, Style }
import ../rules/freight { Cents, Charge, Freight, max_charge }
import ../rules/margin { Margin, max_margin }
import ../rules/money { Amount, Rate, max_amount, whole }
import ../rules/recipe { Step }
import ../store
import ./number_field { NumberField }

pub view StepSettings(step: Step) {
  <div class="fields">
    match step {
      :freight(freight) => <FreightSettings freight={freight}/>
      :margin => <MarginSettings/>
      :tax => <TaxSettings/>
      :endings => <EndingSettings/>
    }
  </div>
}

table Basis  | label: Str {
  per_bottle | "per 75 cl"
  per_case   | "per case"
  share      | "of the cost"
}

fn charge_of(basis: Basis, number: Int) -> Charge {
  match basis {
    :per_bottle => :per_bottle(Cents(number))
    :per_case => :per_case(Cents(number))
    :share => :share(Rate(min(number, whole)))
  }
}

fn parts_of(charge: Charge) -> (Basis, Int) {
  match charge {
    :per_bottle(cents) => (:per_bottle, cents)
    :per_case(cents) => (:per_case, cents)
    :share(rate) => (:share, rate)
  }
}

fn change_freight(id: Int, change: pure fn(edit Freight)) {
  store.change(book => book.recipe.change_freight(id, freight => change(edit freight)))
}

view FreightSettings(freight: Freight) {
  var search = ""

  (basis, number) = parts_of(freight.charge)

  <input
    aria-label="Name of this freight"
    value={freight.name}
    on.change={if not value.is_blank() { change_freight(freight.id, it => it.name = value.trim()) }}
  />
  <div class="pair">
    <NumberField
      label="Charge"
      number={number}
      unit={if basis == :share { :percent } else { :euros }}
      high={if basis == :share { whole } else { max_charge }}
      on.enter={change_freight(freight.id, it => it.charge = charge_of(basis, value))}
    />
    <select
      aria-label="Charged"
      value={basis}
      on.change={change_freight(freight.id, it => it.charge = charge_of(value, number))}
    >
      for choice in Basis.all { <option value={choice.name}>{choice.label}</option> }
    </select>
  </div>
  <MultiSelect
    aria-label="Only for these growers"
    placeholder={if freight.growers.is_empty() { "For all growers" } else { "Add…" }}
    chosen={options_for(freight.growers)}
    options={options_for(store.growers.filter(grower => text_search.contains(grower, @search)))}
    on.search={@search = value}
    on.change={change_freight(freight.id, it => it.growers = value.map(option => option.value))}
  />
  <button class="link" on.click={store.change(book => book.recipe.remove_freight(freight.id))}>
    "Remove this step"
  </button>
}

fn options_for(growers: [Text]) -> List<combobox.Option> {
  growers.map(grower => combobox.Option { value: grower, label: grower })
}

view MarginSettings() {
  bands = store.book.recipe.margins

  <small>"Your share of the price before tax, by what a bottle costs delivered."</small>
  for index, rate in bands.values() key index {
    <Band
      index={index}
      from={bands.start_of(index)}
      on.move={
        if not store.change(book => book.recipe.margins.move_start(index - 1, value)) {
          refuse_start()
        }
      }
      on.remove={store.change(book => { _ = book.recipe.margins.later.remove(index - 1) })}
    >
      <NumberField
        label="Margin in band {index + 1}"
        number={rate}
        unit={:percent}
        high={max_margin}
        on.enter={store.change(book => book.recipe.margins.set(index, Margin(value)))}
      />
    </Band>
  }
  <button class="link" on.click={store.change(book => book.recipe.margins.add())}>
    "Add a band"
  </button>
}

view TaxSettings() {
  <label class="pair">
    "VAT rate"
    <NumberField
      label="VAT rate"
      number={store.book.recipe.tax}
      unit={:percent}
      high={whole}
      on.enter={store.change(book => book.recipe.tax = Rate(value))}
    />
  </label>
}

view EndingSettings() {
  endings = store.book.recipe.endings

  <select
    aria-label="Rounding"
    value={endings.direction}
    on.change={store.change(book => book.recipe.endings.direction = value)}
  >
    <option value={Direction.nearest.name}>"Round to the nearest ending"</option>
    <option value={Direction.up.name}>"Always round up"</option>
  </select>
  for index, style in endings.styles.values() key index {
    <Band
      index={index}
      from={endings.styles.start_of(index)}
      on.move={
        if not store.change(book => book.recipe.endings.styles.move_start(index - 1, value)) {
          refuse_start()
        }
      }
      on.remove={store.change(book => { _ = book.recipe.endings.styles.later.remove(index - 1) })}
    >
      <select
        aria-label="Ending in band {index + 1}"
        value={style}
        on.change={store.change(book => book.recipe.endings.styles.set(index, value))}
      >
        for choice in Style.all { <option value={choice.name}>{choice.label}</option> }
      </select>
    </Band>
  }
  <button class="link" on.click={store.change(book => book.recipe.endings.styles.add())}>
    "Add a band"
  </button>
}

fn refuse_start() {
  toasts.show("A band has to start between the one before it and the one after.", kind: :warning)
}

// The first band starts at zero, so it has no `from` to change and can't be removed.
view Band(index: Size, from: Amount?, on.move: Amount, on.remove, children: view()) {
  <div class="band">
    if from is some(start) {
      <span class="muted">"From"</span>
      <NumberField
        label="Start of band {index + 1}"
        number={start}
        unit={:euros}
        low={1}
        high={max_amount}
        on.enter={on.move(Amount(value))}
      />
      children()
      <button class="ghost icon small" aria-label="Remove band {index + 1}" on.click={on.remove()}>
        <Icon name={icons.x}/>
      </button>
    } else {
      <span class="muted lowest">"From 0 €"</span>
      children()
    }
  </div>
}
