import ./fixtures { named, roux, wines_named }

fn choices(name: Name) -> List<Text> {
  hers = [
    roux("Morgon 2024"),
    roux("Morgon 2019"),
    roux("Crémant"),
    Name { ..roux("Chénas 2023"), format: :magnum },
    named("Domaine Faure", "Cornas"),
  ]
  Catalog(wines_named(hers)).choices_for(name).map(it => it.wine)
}

test "a line can be linked to her wines of its grower and format, as its vintage allows" {
  expect choices(roux("Morgon Rouge 2024")) == ["Crémant", "Morgon 2024"]
  expect choices(roux("Crémant 2024")) == ["Crémant", "Morgon 2024"]
  expect choices(roux("Morgon Rouge")) == ["Crémant"]
  expect choices(Name { ..roux("Morgon Rouge 2024"), format: :magnum }) == ["Chénas 2023"]
  expect choices(named("Petit", "Morgon 2024")).is_empty()
}

test "a line that's hers in any vintage can't be linked" {
  expect choices(roux(each("MORGON 2030", "Morgon 2001", "Cremant"))).is_empty()
}
