import ./sheet { read_sheet }

const headings = "Domaine;Vin;Colisage;Prix HT"
const morgon = "Roux;Morgon;6;9,70"
const fleurie = "Roux;Fleurie;6;11,00"

fn mends(before: Str, after: Str) -> Bool {
  is_mended(read_sheet("{headings}\n{before}"), read_sheet("{headings}\n{after}"))
}

test "changing, adding, removing or splitting a line is mending" {
  expect mends(morgon, "Roux;Morgon Charmes;6;9,70")
  expect mends(morgon, "{morgon};18,50")
  expect mends("Roux;Morgon;6;9;70", morgon)
  expect mends("{morgon}\n{fleurie}", "{morgon}\nRoux;Fleurie 2024;12;10,50")
  expect mends(morgon, "{fleurie}\n{morgon}")
  expect mends("{morgon}\n{fleurie}", fleurie)
  expect mends("{morgon}{fleurie}", "{morgon}\n{fleurie}")
  expect mends("{morgon}\n{fleurie}", "{morgon}\t\n{fleurie}")
}

test "emptying a list, pasting over it or pasting another beneath it isn't" {
  chablis = "Petit;Chablis;6;82,20\nPetit;Irancy;6;60,00"
  expect not mends(morgon, "")
  expect not mends(morgon, fleurie)
  expect not mends(morgon, "R")
  expect not mends("{morgon}\n{fleurie}", "Roux;Chénas;6;9,70")
  expect not mends("{morgon}\n{fleurie}", chablis)
  expect not mends(morgon, "{morgon}\n{chablis}")
}

test "an answer follows one mend after another, and another list gets only her other choices" {
  first = read_sheet("{headings};Parcelle\n{morgon}\n{fleurie}")
  var corrections = Corrections()
  corrections.set(first, 3, :bottle_cost)
  corrections.set(first, 4, :wine)
  for lines in ["Roux;Morgon;6;9,80\n{fleurie}", "Roux;Morgon;6;9,80\nRoux;Fleurie;6;11,20"] {
    mended = read_sheet("{headings};Parcelle\n{lines}")
    corrections.follow(mended)
    expect corrections.roles_for(mended)[3..] == [:bottle_cost, :wine]
  }

  unlike = read_sheet("{headings};Parcelle;Stock\nPetit;Irancy;6;60,00")
  corrections.follow(unlike)
  expect corrections.roles_for(unlike) == unlike.roles

  // Correcting the new list doesn't bring the old answer back.
  alike = read_sheet("{headings};Parcelle\nPetit;Chablis;6;82,20")
  corrections.follow(alike)
  expect corrections.roles_for(alike)[3..] == [:cost, :wine]
  corrections.set(alike, 4, :ignored)
  expect corrections.roles_for(alike)[3..] == [:cost, :ignored]
}
