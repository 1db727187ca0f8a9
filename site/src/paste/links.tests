import ../rules/samples { book_of }
import ../rules/wine { Cost }
import ./fixtures { named, roux, wines_named }

fn hers() -> List<Name> { [roux("Morgon Vieilles Vignes 2023"), roux("Cornas")] }

fn her_links() -> List<NameLink> {
  [
    :grower("Dom. Roux", "Domaine Roux"),
    :wine(roux("Morgon VV 2024"), hers()[0]),
    :wine(roux("Cornas Rouge 2022"), hers()[1]),
  ]
}

test "a linked name is read as hers, with its own vintage if hers has one" {
  glossary = Glossary(her_links(), wines_named(hers()))
  expect glossary.her_name(named("DOM ROUX", "2026 morgon vv"))
    == roux("Morgon Vieilles Vignes 2026")
  expect glossary.her_name(named("Dom. Roux", "Fleurie 2025")) == roux("Fleurie 2025")
  expect glossary.her_name(roux("Cornas Rouge 2025")) == roux("Cornas")
}

test "a link doesn't serve another grower or format, or a line that lacks the vintage" {
  name = each(
    named("Petit", "Morgon VV 2024"),
    named("", "Morgon VV 2024"),
    Name { ..roux("Morgon VV 2024"), format: :magnum },
    roux("Morgon VV"),
  )
  expect Glossary(her_links(), wines_named(hers())).her_name(name) == name
}

test "a name that she has, in any vintage, wins over a link" {
  (owned, listed) = each(
    (roux("Morgon VV 2019"), roux("Morgon VV 2024")),
    (named("Dom. Roux", "Fleurie"), named("Dom. Roux", "Morgon VV 2024")),
  )
  expect Glossary(her_links(), wines_named(hers() + [owned])).her_name(listed) == listed
}

test "a link from the list's own grower and name comes before the grower's" {
  listed = named("Dom. Roux", "Morgon VV 2024")
  links = her_links() + [NameLink.wine(listed, roux("Cornas"))]
  expect Glossary(links, wines_named(hers())).her_name(listed) == roux("Cornas")
}

test "a link lasts while she has its grower, or its wine in any vintage" {
  links = her_links()
  expect leading_to(wines_named([roux("Morgon Vieilles Vignes 2030")]), links) == links[..2]
  expect leading_to(wines_named([roux("Cornas 2022")]), links) == links[..1]
  expect leading_to(wines_named([named("Petit", "Cornas")]), links).is_empty()
}

type DrawnGrower = roux | faure | petit
type DrawnWine = morgon | fleurie | brut
type DrawnYear = Int where 2023 <= it <= 2025

data DrawnName { grower: DrawnGrower, wine: DrawnWine, year: DrawnYear? }

fn DrawnName.name(self) -> Name {
  named(@grower.name, @year.map(year => "{@wine.name} {year}") else @wine.name)
}

fn DrawnName.is_like(self, other: DrawnName) -> Bool {
  (@grower, @wine, @year is none) == (other.grower, other.wine, other.year is none)
}

fn DrawnName.row(self, cost: Cost) -> Row {
  :entry(Entry { grower: @grower.name, name: @name().wine, format: :bottle, cost, price: none })
}

data DrawnLink { is_growers: Bool, from: DrawnName, to: DrawnName }

fn DrawnLink.link(self) -> NameLink {
  if @is_growers {
    :grower(@from.grower.name, @to.grower.name)
  } else {
    :wine(@from.name(), @to.name())
  }
}

fn by_wine_link(line: DrawnName, links: [DrawnLink], owned: [DrawnName]) -> DrawnName? {
  if owned.any(it => it.is_like(line)) { return none }
  link = try links.last_where(
    it => not it.is_growers
      and it.from.is_like(line)
      and owned.any(wine => wine.is_like(it.to))
      and (line.year is not none or it.to.year is none)
  )
  DrawnName { ..link.to, year: if link.to.year is none { none } else { line.year } }
}

// A plain version of how she would have spelled the line.
fn her_way(line: DrawnName, links: [DrawnLink], owned: [DrawnName]) -> DrawnName {
  if by_wine_link(line, links, owned) is some(name) { return name }
  if owned.any(it => it.grower == line.grower) { return line }
  link = links.last_where(
    it => it.is_growers
      and it.from.grower == line.grower
      and owned.any(wine => wine.grower == it.to.grower)
  ) else return line
  his = DrawnName { ..line, grower: link.to.grower }
  by_wine_link(his, links, owned) else his
}

test "a linked list does what it would if spelled her way, and no more if it comes again once shelved" (
  owned: List<DrawnName>,
  drawn: List<DrawnLink>,
  lines: List<(DrawnName, Cost)>,
  choices: Choices,
) {
  book = with_list(book_of([]), owned.map(it => it.row(Cost { amount: 900, count: 1 })), Choices {})
  (links, rows) = (drawn.map(it => it.link()), lines.map(((line, cost)) => line.row(cost)))
  once = with_linked_list(book, links, rows, choices)
  expect once
    == with_list(book, lines.map(((line, cost)) => her_way(line, drawn, owned).row(cost)), choices)

  (shelved, saved) = (once.shelved(), leading_to(book.cellar.wines, links))
  expect with_linked_list(shelved, saved, rows, choices) == shelved
}
