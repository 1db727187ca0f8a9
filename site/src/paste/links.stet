// A link says that a list's name for a grower or a wine means one of hers. Rows are respelled by
// the links before anything else sees them, so the rest of a paste knows nothing about links.
import ../rules/pricing { Book }
import ../rules/wine { Wine, name_key }
import ./entries { Entry, Row }
import ./merge { Choices, with_list }
import ./names { Cuvee, Name, entry_name, wine_name }

// A wine's link serves every vintage, whichever ones its two names were spelled with.
pub type NameLink = grower(from: Text, to: Text) | wine(from: Name, to: Name)

// What a link leads from or to, however that's spelled.
pub type Subject = grower(Text) | cuvee(Cuvee)

pub fn NameLink.source(self) -> Subject {
  match self {
    :grower(from, _) => :grower(name_key(from))
    :wine(from, _) => :cuvee(from.cuvee())
  }
}

pub fn NameLink.target(self) -> Subject {
  match self {
    :grower(_, to) => :grower(name_key(to))
    :wine(_, to) => :cuvee(to.cuvee())
  }
}

// Whether it leads to this wine, or to its grower.
pub fn NameLink.serves(self, wine: Wine) -> Bool {
  cuvee = wine_name(wine).cuvee()
  [Subject.cuvee(cuvee), :grower(cuvee.undated.grower)].has(@target())
}

// A line that has no vintage couldn't say which of hers it is.
pub fn can_link(from: Cuvee, to: Cuvee) -> Bool {
  from != to
    and from.undated.format == to.undated.format
    and (from.has_vintage or not to.has_vintage)
}

fn NameLink.is_allowed(self) -> Bool {
  :wine(from, to) = self else return true
  can_link(from.cuvee(), to.cuvee())
}

// Her growers and her cuvées.
fn subjects_of(wines: [Wine]) -> Set<Subject> {
  var subjects = Set<Subject>()
  for wine in wines {
    cuvee = wine_name(wine).cuvee()
    subjects.add(:grower(cuvee.undated.grower))
    subjects.add(:cuvee(cuvee))
  }

  subjects
}

// The links that still have something to lead to.
pub fn leading_to(wines: [Wine], links: [NameLink]) -> List<NameLink> {
  if links.is_empty() { return [] }
  hers = subjects_of(wines)
  links.filter(link => link.is_allowed() and hers.has(link.target()))
}

// A name that she has wins over a link.
pub fn in_force(links: [NameLink], wines: [Wine]) -> List<NameLink> {
  if links.is_empty() { return [] }
  hers = subjects_of(wines)
  links.filter(
    link => link.is_allowed() and hers.has(link.target()) and not hers.has(link.source())
  )
}

// The links that are in force, by what they lead from.
pub type Glossary { links: Map<Subject, NameLink> }

pub fn Glossary.new(links: [NameLink], wines: [Wine]) -> Glossary {
  Glossary { links: Map.of(in_force(links, wines), link => (link.source(), link)) }
}

pub fn Glossary.grower_link(self, grower: Str) -> NameLink? {
  if @links.size == 0 { none } else { @links.get(:grower(name_key(grower))) }
}

pub fn Glossary.wine_link(self, name: Name) -> NameLink? {
  if @links.size == 0 { none } else { @links.get(:cuvee(name.cuvee())) }
}

// A merge leaves a link under the list's own name for the grower, and that comes before his.
pub fn Glossary.with_her_grower(self, name: Name) -> Name {
  some(:grower(_, hers)) = @grower_link(name.grower) else return name
  if @wine_link(name) is none { Name { ..name, grower: hers } } else { name }
}

pub fn Glossary.her_name(self, listed: Name) -> Name {
  if listed.grower.is_empty() { return listed }
  name = @with_her_grower(listed)
  some(:wine(_, hers)) = @wine_link(name) else return name
  hers.with_vintage_of(listed)
}

pub fn Glossary.respelled(self, rows: [Row]) -> List<Row> {
  rows.map(row => {
    :entry(entry) = row else return row
    name = @her_name(entry_name(entry))
    Row.entry(Entry { ..entry, grower: name.grower, name: name.wine })
  })
}

// The book once the list is in, with its names read by the links.
pub fn with_linked_list(book: Book, links: [NameLink], pasted: [Row], choices: Choices) -> Book {
  with_list(book, Glossary(links, book.cellar.wines).respelled(pasted), choices)
}
