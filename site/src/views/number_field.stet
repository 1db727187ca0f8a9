// A field for euros or a percentage. It takes a comma or a point, and saves when it's left.
import widgets/toasts
import ../rules/money

pub table Unit | sign: Str {
  euros        | "€"
  percent      | "%"
}

fn Unit.write(self, hundredths: Int) -> Text {
  if self == :euros { money.figure(hundredths) } else { money.rate_figure(hundredths) }
}

// The number and its limits are in hundredths. An entry that's turned down leaves the old number in
// the field. If there's a `blank` to show in an empty field, emptying it sends `on.clear`.
pub view NumberField(
  label: Str,
  number: Int?,
  unit: Unit,
  low: Int = 0,
  high: Int,
  blank: Str? = none,
  on.enter: Int,
  on.clear,
) {
  fn enter(typed: Str) {
    if typed.is_blank() and blank is not none { return on.clear() }
    if money.read_hundredths(typed) is some(entered) and low <= entered <= high {
      return on.enter(entered)
    }

    toasts.show(
      "{label} wasn't changed. It has to be from {unit.write(low)} to {unit.write(high)} {unit.sign}.",
      kind: :warning,
    )
  }

  <span class="input number-field">
    <input
      aria-label={label}
      inputmode="decimal"
      autocomplete="off"
      placeholder={blank}
      value={number.map(hundredths => unit.write(hundredths)) else ""}
      on.change={enter(value)}
    />
    <span aria-hidden="true">{unit.sign}</span>
  </span>
}
