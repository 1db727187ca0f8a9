// A link says that a list's name for a grower or a wine means one of hers. Rows are respelled by
// the links before anything else sees them, so the rest of a paste knows nothing about links.
import ../rules/pricing { Book }
import ../rules/wine { Wine, name_key }
import ./keys { wine_key }
import ./names { Cuvee, Name, cuvee_of }
import ./pasting { Choices, with_list }
import ./rows { Entry, Row, entry_key, entry_name }

// A wine's link serves every vintage, whichever ones its two names were spelled with.
pub type NameLink = grower(from: Text, to: Text) | wine(from: Name, to: Name)

// What a link leads from or to, however that's spelled.
pub type Subject = grower(Text) | cuvee(Cuvee)

pub fn NameLink.source(self) -> Subject {
  match self {
    :grower(from, _) => :grower(name_key(from))
    :wine(from, _) => :cuvee(from.cuvee())
  }
}

pub fn NameLink.target(self) -> Subject {
  match self {
    :grower(_, to) => :grower(name_key(to))
    :wine(_, to) => :cuvee(to.cuvee())
  }
}

// Whether it leads to this wine, or to its grower.
pub fn NameLink.serves(self, wine: Wine) -> Bool {
  cuvee = cuvee_of(wine_key(wine))
  [Subject.cuvee(cuvee), :grower(cuvee.undated.grower)].has(@target())
}

// A line that has no vintage couldn't say which of hers it is.
pub fn can_link(from: Cuvee, to: Cuvee) -> Bool {
  from != to
    and from.undated.format == to.undated.format
    and (from.has_vintage or not to.has_vintage)
}

fn NameLink.is_allowed(self) -> Bool {
  :wine(from, to) = self else return true
  can_link(from.cuvee(), to.cuvee())
}

pub spec fn is_subject_of(subject: Subject, cuvee: Cuvee) -> Bool {
  subject == Subject.cuvee(cuvee) or subject == Subject.grower(cuvee.undated.grower)
}

pub spec fn is_hers(subject: Subject, wines: [Wine]) -> Bool {
  any wine in wines { is_subject_of(subject, cuvee_of(wine_key(wine))) }
}

pub spec fn leads_somewhere(link: NameLink, wines: [Wine]) -> Bool {
  link.is_allowed() and is_hers(link.target(), wines)
}

pub spec fn is_in_force(link: NameLink, wines: [Wine]) -> Bool {
  leads_somewhere(link, wines) and not is_hers(link.source(), wines)
}

// Her growers and her cuvées.
fn subjects_of(wines: [Wine]) -> Set<Subject> {
  claim every subject: Subject { result.has(subject) == is_hers(subject, wines) }
  claim every wine in wines { wine_key(wine) returns _ }

  var subjects = Set<Subject>()
  for wine in wines {
    cuvee = cuvee_of(wine_key(wine))
    subjects.add(:grower(cuvee.undated.grower))
    subjects.add(:cuvee(cuvee))
  }

  subjects
}

// The links that still have something to lead to.
pub fn leading_to(wines: [Wine], links: [NameLink]) -> List<NameLink> {
  claim every link in result { links.has(link) and leads_somewhere(link, wines) }
  claim every link in links { result.has(link) or not leads_somewhere(link, wines) }
  claim if every link in links { leads_somewhere(link, wines) } { result == links }

  if links.is_empty() { return [] }
  hers = subjects_of(wines)
  links.filter(link => link.is_allowed() and hers.has(link.target()))
}

// The links that are in force, by what they lead from.
pub type Glossary { pub readonly links: Map<Subject, NameLink> }
  // No link leads to another, or changes a wine's format.
  claim every source, link in @links { is_filed_under(source, link) and is_last_stop(link, @links) }
  claim every _, link in @links { link.target() returns _ }

spec fn is_filed_under(source: Subject, link: NameLink) -> Bool {
  :wine(_, to) = link else return source is :grower(_)
  source is :cuvee(from)
    and from.undated.format == to.format
    and (from.has_vintage or not to.cuvee().has_vintage)
}

spec fn is_last_stop(link: NameLink, links: Map<Subject, NameLink>) -> Bool {
  target = link.target()
  if target is :cuvee(cuvee) { is_unlinked(cuvee, links) } else { not links.has(target) }
}

// Whether no link leads from the cuvée or its grower.
pub spec fn is_unlinked(cuvee: Cuvee, links: Map<Subject, NameLink>) -> Bool {
  not links.has(:cuvee(cuvee)) and not links.has(:grower(cuvee.undated.grower))
}

// Whether it's the last link in force that leads from this source.
spec fn is_last_from(source: Subject, at: Int, links: [NameLink], wines: [Wine]) -> Bool {
  0 <= at < links.size
    and links[at].source() == source
    and is_in_force(links[at], wines)
    and (every later in at + 1..links.size {
      links[later].source() != source or not is_in_force(links[later], wines)
    })
}

pub spec fn Glossary.is_of(self, links: [NameLink], wines: [Wine]) -> Bool {
  (every source, link in @links {
    any at in 0..links.size { links[at] == link and is_last_from(source, at, links, wines) }
  }) and (every link in links { @links.has(link.source()) or not is_in_force(link, wines) })
}

// A name that she has wins over a link.
pub fn Glossary.new(links: [NameLink], wines: [Wine]) -> Glossary {
  claim result.is_of(links, wines)
  claim every wine in wines { is_unlinked(cuvee_of(wine_key(wine)), result.links) }
  claim if not links.is_empty() {
    every wine in wines { wine_key(wine) returns _ }
  }

  if links.is_empty() { return Glossary { links: Map() } }
  hers = subjects_of(wines)
  var in_force = Map<Subject, NameLink>()
  for done, link in links {
    invariant every from, it in in_force {
      any at in 0..done {
        links[at] == it and is_last_from(from, at, links[..done], wines)
      }
    }

    invariant every from, it in in_force {
      is_filed_under(from, it)
        and it.target() returns _
        and hers.has(it.target())
        and not hers.has(from)
    }

    invariant every it in links[..done] { in_force.has(it.source()) or not is_in_force(it, wines) }

    source = link.source()
    if link.is_allowed() and hers.has(link.target()) and not hers.has(source) {
      in_force[source] = link
    }
  }

  Glossary { links: in_force }
}

pub fn Glossary.grower_link(self, grower: Str) -> NameLink? {
  if @links.size == 0 { none } else { @links.get(:grower(name_key(grower))) }
}

pub fn Glossary.wine_link(self, name: Name) -> NameLink? {
  if @links.size == 0 { none } else { @links.get(:cuvee(name.cuvee())) }
}

// A merge leaves a link under the list's own name for the grower, and that comes before his.
pub fn Glossary.with_her_grower(self, name: Name) -> Name {
  claim if @links.get(:grower(name_key(name.grower))) is some(:grower(_, to))
      and not @links.has(:cuvee(name.cuvee())) {
    result == Name { ..name, grower: to }
  } else {
    result == name
  }

  some(:grower(_, hers)) = @grower_link(name.grower) else return name
  if @wine_link(name) is none { Name { ..name, grower: hers } } else { name }
}

pub fn Glossary.her_name(self, listed: Name) -> Name {
  // A linked wine is hers, in the line's vintage if hers has any. No other wine's name changes.
  spec halfway = @with_her_grower(listed)
  claim if listed.grower.is_empty() {
    result == listed
  } else if @links.get(:cuvee(halfway.cuvee())) is some(:wine(_, to)) {
    result.cuvee() == to.cuvee()
      and result.vintage() == if to.vintage() is none { none } else { listed.vintage() }
  } else {
    result == halfway
  }

  claim result.format == listed.format
  claim listed.grower.is_empty() or is_unlinked(result.cuvee(), @links)

  if listed.grower.is_empty() { return listed }
  name = @with_her_grower(listed)
  some(:wine(_, hers)) = @wine_link(name) else return name
  hers.with_vintage_of(listed)
}

// Whether each row is as it was pasted in all but its name, which is hers for it.
pub spec fn Glossary.respells(self, pasted: [Row], rows: [Row]) -> Bool {
  rows.size == pasted.size
    and (every at, row in pasted {
      if row is :entry(listed) {
        rows[at] is :entry(entry)
          and entry == Entry { ..listed, grower: entry.grower, name: entry.name }
          and @her_name(entry_name(listed)) returns _
          and entry_name(entry) == Name { ..@her_name(entry_name(listed)), format: listed.format }
      } else {
        rows[at] == row
      }
    })
}

pub fn Glossary.respelled(self, rows: [Row]) -> List<Row> {
  claim @respells(rows, result)
  claim every row in result {
    if row is :entry(entry) and not entry.grower.is_empty() {
      is_unlinked(cuvee_of(entry_key(entry)), @links)
    }
  }

  rows.map(row => {
    :entry(entry) = row else return row
    name = @her_name(entry_name(entry))
    Row.entry(Entry { ..entry, grower: name.grower, name: name.wine })
  })
}

// The book once the list is in, with its names read by the links.
pub fn with_linked_list(book: Book, links: [NameLink], pasted: [Row], choices: Choices) -> Book {
  with_list(book, Glossary(links, book.cellar.wines).respelled(pasted), choices)
}
