// 7,00 € is 70% of 10,00 €, which is 12,00 € with tax.
expect floor_price(700, 3000, 2000) == 1200
expect earned(1200, 700, 2000) == 3000

// One cent less leaves 9,99 € before tax, and 2,99 € of that is 29,92%.
expect earned(1199, 700, 2000) == 2992

// 8,34 € / 0,7 is 11,914 €, so 11,92 €. With tax that's 14,304 €, so 14,31 €.
expect floor_price(834, 3000, 2000) == 1431

expect floor_price(500, 0, 0) == 500
expect earned(600, 1000, 2000) == -10_000

test "the margin that's shown reaches the minimum exactly at the floor" (
  cost: money.Amount,
  margin: Margin,
  tax: Rate,
) {
  floor = floor_price(cost, margin, tax)
  expect earned(floor, cost, tax) >= margin
  if cost > 1 { expect earned(floor - 1, cost, tax) < margin }
}
