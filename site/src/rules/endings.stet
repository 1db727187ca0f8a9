// The prices that look right on a label, and how to find the closest one.
import ./bands { Bands }

// A style's prices are those that leave `offset` or `other_offset` when divided by `period`.
pub table Style   | label: Str      | period: Int | offset: Int | other_offset: Int {
  fifty_or_ninety | ",50 or ,90"    | 100         | 50          | 90
  ninety          | ",90"           | 100         | 90          | 90
  ninety_five     | ",95"           | 100         | 95          | 95
  ninety_nine     | ",99"           | 100         | 99          | 99
  half_euros      | ",00 or ,50"    | 100         | 0           | 50
  whole_euros     | "whole euros"   | 100         | 0           | 0
  five_or_nine    | "5 € or 9 €"    | 1000        | 500         | 900
  fives           | "0 € or 5 €"    | 500         | 0           | 0
  ten_cents       | "any ten cents" | 10          | 0           | 0
  any_cent        | "any cent"      | 1           | 0           | 0
}

// Whether the price ends as the style's label says.
spec fn Style.is_met_by(self, price: Int) -> Bool {
  (euros, cents) = (price / 100, price % 100)
  match self {
    :fifty_or_ninety => cents == 50 or cents == 90
    :ninety => cents == 90
    :ninety_five => cents == 95
    :ninety_nine => cents == 99
    :half_euros => cents == 0 or cents == 50
    :whole_euros => cents == 0
    :five_or_nine => cents == 0 and (euros % 10 == 5 or euros % 10 == 9)
    :fives => cents == 0 and (euros % 10 == 0 or euros % 10 == 5)
    :ten_cents => cents % 10 == 0
    :any_cent => true
  }
}

pub type Direction = nearest | up

pub data Endings { styles: Bands<Style>, direction: Direction = :nearest }

pub fn Endings.is_preferred(self, price: Int) -> Bool {
  claim result == (price > 0 and @styles.at(price).is_met_by(price))

  style = @styles.at(price)
  rest = price.floor_mod(style.period)
  price > 0 and (rest == style.offset or rest == style.other_offset)
}

// Both searches go a cent at a time, which makes them right across the edge of a band. Endings are
// only a few euros apart.
pub fn Endings.at_or_above(self, price: Int) -> Int {
  claim result >= price and @is_preferred(result)
  claim every between in price..result { not @is_preferred(between) }

  var found = price
  while not @is_preferred(found) { found += 1 }
  found
}

pub fn Endings.at_or_below(self, price: Int) -> Int? {
  claim if result is some(found) { found <= price and @is_preferred(found) }
  claim every between in (result else 0) + 1..=price { not @is_preferred(between) }

  var found = price
  while found > 0 {
    if @is_preferred(found) { return found }
    found -= 1
  }

  none
}

// Whether `rounded` is the closest ending in the direction that was chosen. A price that's halfway
// between two endings goes up.
pub spec fn Endings.rounds_to(self, price: Int, rounded: Int) -> Bool {
  @is_preferred(rounded)
    and (@direction == :nearest or rounded >= price)
    and (every other: Int {
      if @is_preferred(other) and other != rounded and (@direction == :nearest or other >= price) {
        (gap, other_gap) = ((rounded - price).abs(), (other - price).abs())
        gap < other_gap or (gap == other_gap and rounded > other)
      }
    })
}

pub fn Endings.round(self, price: Int) -> Int {
  claim @is_preferred(result) and @rounds_to(price, result)

  above = @at_or_above(price)
  if @direction == :up { return above }
  below = @at_or_below(price) else return above
  if price - below < above - price { below } else { above }
}
