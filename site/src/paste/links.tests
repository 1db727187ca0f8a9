import ../rules/samples { bottle }
import ./names { named }

pub fn wines_named(names: [Name]) -> List<Wine> {
  List.filled_by(names.size, id => Wine {
    ..bottle(id, 1000),
    grower: names[id].grower,
    name: names[id].wine,
    format: names[id].format,
  })
}

pub fn roux(wine: Str) -> Name { named("Domaine Roux", wine) }

fn hers() -> List<Name> { [roux("Morgon Vieilles Vignes 2023"), roux("Cornas")] }

fn her_links() -> List<NameLink> {
  [
    :grower("Dom. Roux", "Domaine Roux"),
    :wine(roux("Morgon VV 2024"), hers()[0]),
    :wine(roux("Cornas Rouge 2022"), hers()[1]),
  ]
}

test "a linked name is read as hers, with its own vintage if hers has one" {
  glossary = Glossary(her_links(), wines_named(hers()))
  expect glossary.her_name(named("DOM ROUX", "2026 morgon vv"))
    == roux("Morgon Vieilles Vignes 2026")
  expect glossary.her_name(named("Dom. Roux", "Fleurie 2025")) == roux("Fleurie 2025")
  expect glossary.her_name(roux("Cornas Rouge 2025")) == roux("Cornas")
}

test "a link doesn't serve another grower or format, or a line that lacks the vintage" {
  name = each(
    named("Petit", "Morgon VV 2024"),
    named("", "Morgon VV 2024"),
    Name { ..roux("Morgon VV 2024"), format: :magnum },
    roux("Morgon VV"),
  )
  expect Glossary(her_links(), wines_named(hers())).her_name(name) == name
}

test "a name that she has, in any vintage, wins over a link" {
  (owned, listed) = each(
    (roux("Morgon VV 2019"), roux("Morgon VV 2024")),
    (named("Dom. Roux", "Fleurie"), named("Dom. Roux", "Morgon VV 2024")),
  )
  expect Glossary(her_links(), wines_named(hers() + [owned])).her_name(listed) == listed
}

test "a link from the list's own grower and name comes before the grower's" {
  listed = named("Dom. Roux", "Morgon VV 2024")
  links = her_links() + [NameLink.wine(listed, roux("Cornas"))]
  expect Glossary(links, wines_named(hers())).her_name(listed) == roux("Cornas")
}

test "a link lasts while she has its grower, or its wine in any vintage" {
  links = her_links()
  expect leading_to(wines_named([roux("Morgon Vieilles Vignes 2030")]), links) == links[..2]
  expect leading_to(wines_named([roux("Cornas 2022")]), links) == links[..1]
  expect leading_to(wines_named([named("Petit", "Cornas")]), links).is_empty()
}
