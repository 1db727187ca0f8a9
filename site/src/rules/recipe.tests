import ./bands { Band }
import ./wine { Cost }

const carriage = Freight { id: 1, name: "Carriage", charge: :per_case(500) }
const duty = Freight { id: 2, name: "Duty", charge: :per_bottle(3) }

fn recipe_of(steps: List<Step>) -> Recipe {
  Recipe {
    steps,
    margins: Bands { first: 4000, later: [Band { from: 2000, value: 3000 }] },
    tax: 2000,
    endings: Endings { styles: Bands { first: :fifty_or_ninety } },
    min_margin: 3000,
  }
}

const morgon = Wine {
  id: 1,
  grower: "Château Thibaut",
  name: "Morgon",
  cost: Cost { amount: 10_000, count: 12 },
}

test "each step works on what the one before it left" {
  recipe = recipe_of([:freight(carriage), :freight(duty), :margin, :tax, :endings])

  // 8,34 € + 0,42 € + 0,03 €, then divided by 0,6, and then times 1,2.
  expect recipe.trace(morgon) == [876, 879, 1465, 1758, 1750]
  expect recipe.target(morgon) == 1750
}

test "freight after the margin isn't marked up, but still counts toward the floor" {
  early = recipe_of([:freight(carriage), :margin, :tax, :endings])
  late = recipe_of([:margin, :tax, :freight(carriage), :endings])
  expect late.trace(morgon) == [1390, 1668, 1710, 1690]
  expect late.floor(morgon) == 1503 and early.floor(morgon) == 1503
}

test "a magnum pays for two bottles, and its landed cost picks the margin" {
  magnum = Wine { ..morgon, format: :magnum, cost: Cost { amount: 5985, count: 3 } }
  expect recipe_of([:freight(duty), :margin, :tax, :endings]).trace(magnum)
    == [2001, 2859, 3431, 3450]
}

test "freight for some growers leaves the others alone" {
  breakage = Freight { id: 3, name: "Breakage", charge: :share(150), growers: ["Château Thibaut"] }
  expect breakage.on(morgon) == 13
  expect breakage.on(Wine { ..morgon, grower: "Mas Roux" }) == 0
}

test "a grower who comes back spelled another way keeps his freight" {
  var recipe = recipe_of([
    :freight(Freight { ..carriage, growers: ["CHATEAU THIBAUT", "Roux"] }),
    :margin,
    :tax,
    :endings,
  ])
  recipe.respell_growers([morgon])
  expect recipe.landed_cost(morgon) == 876
  expect recipe.landed_cost(Wine { ..morgon, grower: "Roux" }) == 876
}

test "a grower who's spelled two ways, as a backup may have him, keeps his freight" {
  var recipe = recipe_of([
    :freight(Freight { ..carriage, growers: ["Château Thibaut"] }),
    :margin,
    :tax,
    :endings,
  ])
  recipe.respell_growers([morgon, Wine { ..morgon, id: 2, grower: "CHATEAU THIBAUT" }])
  expect recipe.landed_cost(morgon) == 876
}

test "a wine's own minimum replaces the shop's" {
  recipe = recipe_of([:margin, :tax, :endings])
  expect recipe.floor(morgon) == 1431
  expect recipe.floor(Wine { ..morgon, min_margin: 1000 }) == 1113
}

test "a saved recipe can't repeat a step, or do without its tax" {
  saved = json.encode(recipe_of([:freight(carriage), :freight(duty), :margin, :tax, :endings]))
  expect json.try_decode<Recipe>(saved) is not none
  expect json.try_decode<Recipe>(saved.replace(`"id":2`, `"id":1`)) is none
  expect json.try_decode<Recipe>(saved.replace(`"tax",`, "")) is none
}

test "every charge that's owed on a wine is added, each rounded up, and no other" {
  recipe = recipe_of([
    :freight(carriage),
    :freight(Freight { ..duty, growers: ["Mas Roux", "Château Thibaut"] }),
    :margin,
    :freight(Freight { id: 3, name: "Breakage", charge: :share(150) }),
    :tax,
    :freight(Freight { id: 4, name: "Cartons", charge: :per_case(2400), growers: ["Mas Roux"] }),
    :endings,
  ])

  expect recipe.landed_cost(morgon) == 834 + 42 + 3 + 13
  expect recipe.landed_cost(Wine { ..morgon, grower: "Mas Roux" }) == 834 + 42 + 3 + 13 + 200
  expect recipe.landed_cost(Wine { ..morgon, grower: "Roux" }) == 834 + 42 + 13
}
