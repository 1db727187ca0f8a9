// Money is counted in whole cents, and rates in hundredths of a percent. No float comes near a
// price.

// A rate of 100%.
pub const whole = 10_000

pub const max_amount = 100_000_000

// A cost or a price that someone typed or pasted, up to a million euros.
pub type Amount = Int where 1 <= it <= max_amount

// A price on the shelf. It has more room than an Amount, since the steps multiply what was typed.
pub type Price = Int where 1 <= it <= 1_000_000_000_000

pub type Rate = Int where 0 <= it <= whole

// Writes cents the French way, as in "1 234,50". The spaces don't break.
pub fn figure(cents: Int) -> Text {
  sign = if cents < 0 { "−" } else { "" }
  units = (cents.abs() / 100).with_commas().replace(",", "\u{a0}")
  "{sign}{units},{(cents.abs() % 100).zero_pad(2)}"
}

pub fn euros(cents: Int) -> Text { "{figure(cents)}\u{a0}€" }

pub fn signed_euros(cents: Int) -> Text {
  if cents > 0 { "+{euros(cents)}" } else { euros(cents) }
}

// Writes a rate with only the decimals that it needs, as in "20" or "5,5".
pub fn rate_figure(rate: Int) -> Text {
  full = figure(rate)
  full.strip_suffix(",00") else full.strip_suffix("0") else full
}

pub fn percent(rate: Int) -> Text { "{rate_figure(rate)}\u{a0}%" }

// Writes a rate to one decimal. It rounds down, so a margin never looks better than it is.
pub fn rough_percent(rate: Int) -> Text {
  full = figure(rate.floor_div(10) * 10)
  "{full.strip_suffix("0") else full}\u{a0}%"
}

// Reads a number in hundredths, as a French or an English list writes it: "1 234,50 €", "1,234.5",
// "14€90" or "5,5 %". It refuses "1,234", which is a thousand times more in London than in Paris.
pub fn read_hundredths(typed: Str) -> Int? {
  number = without_units(typed)
  mark = max(number.find_last(',') else -1, number.find_last('.') else -1)
  if mark < 0 { return (try read_units(number)) * 100 }

  (units, some(decimals)) = number.cut_last(number[mark]) else return none
  if units.has(number[mark]) or decimals.size > 2 { return none }
  fraction = try decimals.parse_digits(10)
  (try read_units(units)) * 100 + Int(fraction) * if decimals.size == 1 { 10 } else { 1 }
}

pub fn read_amount(typed: Str) -> Amount? { Amount.of(try read_hundredths(typed)) }

// Takes off what's written round a number. A euro sign in the middle stands for the comma.
fn without_units(typed: Str) -> Text {
  var text = typed.lower_ascii().replace("\u{a0}", " ").replace("\u{202f}", " ")
  for unit in ["ttc", "ht", "euros", "eur", "€", "%"] {
    text = text.trim().strip_suffix(unit) else text.trim()
  }

  (text.strip_prefix("€") else text).trim().replace("€", ",")
}

// Reads whole euros, whose thousands may be set apart.
fn read_units(text: Str) -> Int? {
  spaced = text.replace(",", " ").replace(".", " ")
  groups = spaced.split(' ').list()
  if groups.size > 1 and (groups[0].size > 3 or groups[1..].any(group => group.size != 3)) {
    return none
  }

  digits = groups.join("")
  if digits.size > 12 { return none }
  Int(try digits.parse_digits(10))
}
