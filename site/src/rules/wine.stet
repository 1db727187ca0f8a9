// One thing on the shelf. A magnum is a wine of its own, with its own price and label.
import json { Json }
import text_search
import ./margin { Margin }
import ./money { Amount, Price }
import ./restraint { Restraint }

pub table Format | label: Str   | volume: Str | milliliters: Int {
  half           | "Half"       | "37,5 cl"   | 375
  half_liter     | "Half liter" | "50 cl"     | 500
  clavelin       | "Clavelin"   | "62 cl"     | 620
  bottle         | "Bottle"     | "75 cl"     | 750
  liter          | "Liter"      | "1 L"       | 1000
  magnum         | "Magnum"     | "1,5 L"     | 1500
  jeroboam       | "Jeroboam"   | "3 L"       | 3000
}

pub const max_count = 48

pub type Count = Int where 1 <= it <= max_count

// What the grower charges before tax, for `count` bottles.
pub data Cost { amount: Amount, count: Count }

pub data Wine {
  key id: Int,
  grower: Text,
  name: Text,
  format: Format = :bottle,
  cost: Cost,
  // The price that's on the shelf today. A new wine has none.
  shelf: Price? = none,
  // The latest shelf price that was pasted. If it comes again, it's no news about the shelf.
  pasted_shelf: Amount? = none,
  // A price that was chosen by hand, and that no rule may move.
  lock: Amount? = none,
  // This takes the place of the shop's minimum margin.
  min_margin: Margin? = none,
  restraint: Restraint? = none,
}

pub Wine is Json { removed = ["pasted_cost"] }

// One bottle's share of the case, rounded up to the cent.
pub fn Cost.per_bottle(self) -> Int {
  claim (result - 1) * @count < @amount <= result * @count

  @amount.ceil_div(@count)
}

pub fn Wine.shelf_price(self) -> Int? { @shelf.map(price => Int(price)) }

// Whether it's the other wine, apart from what shelving a price changes.
pub spec fn Wine.is_reshelved(self, other: Wine) -> Bool {
  identical(Wine { ..self, shelf: other.shelf, restraint: other.restraint }, other)
}

// The name, with the format if that isn't an ordinary bottle.
pub fn Wine.title(self) -> Text {
  if @format == :bottle { @name } else { "{@name} · {@format.label}" }
}

// As in "case of 6" or "3 × 1,5 L".
pub fn describe_pack(count: Count, format: Format) -> Text {
  if count == 1 { return format.label.lower_ascii() }
  if format == :bottle { "case of {count}" } else { "{count} × {format.volume}" }
}

// French labels have to give this. It's rounded to the nearest cent.
pub fn Format.price_per_liter(self, price: Int) -> Int {
  (price * 1000 + @milliliters / 2) / @milliliters
}

// Lists seldom spell a name the same way twice, so names are compared by this, which ignores case,
// accents, punctuation and spacing.
pub fn name_key(name: Str) -> Text {
  var key = text_search.fold(name)
  for mark in [
    "-",
    "–",
    "'",
    "’",
    "\"",
    "«",
    "»",
    "“",
    "”",
    ".",
    ",",
    "(",
    ")",
    "\u{a0}",
    "\u{202f}",
  ] {
    key = key.replace(mark, " ")
  }

  key.words().list().join(" ")
}

expect Cost { amount: 10_000, count: 12 }.per_bottle() == 834
expect Format.bottle.price_per_liter(1490) == 1987
expect Format.magnum.price_per_liter(3200) == 2133
expect name_key(" Côte-Rôtie  « L’Élevée »") == name_key("COTE ROTIE l'elevee")
expect describe_pack(3, :magnum) == "3 × 1,5 L"
