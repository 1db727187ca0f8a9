import ./bands { Band }
import ./money

const shop = Endings {
  styles: Bands {
    first: :fifty_or_ninety,
    later: [Band { from: 2000, value: :whole_euros }, Band { from: 10_000, value: :five_or_nine }],
  },
}

expect [1431, 1469, 1470, 1490, 1519].map(price => shop.round(price))
  == [1450, 1450, 1490, 1490, 1490]

// The closest ending may be in the next band.
expect [1994, 1995, 10_100, 10_300, 10_701].map(price => shop.round(price))
  == [1990, 2000, 9900, 10_500, 10_900]

// Nothing is rounded down to a price of zero.
expect shop.round(3) == 50
expect shop.at_or_below(49) is none
expect Endings { styles: Bands { first: :fives } }.round(100) == 500

expect Endings { ..shop, direction: :up }.round(1451) == 1490
expect Endings { ..shop, direction: :up }.round(1450) == 1450

test "every style has a price within six euros" (style: Style, price: money.Amount) {
  expect Endings { styles: Bands { first: style } }.at_or_above(price) - price < 600
}
