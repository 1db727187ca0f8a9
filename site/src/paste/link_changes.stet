// What she has said about links in the preview. None of it is saved until the list is used.
import ../rules/wine { Wine, name_key }
import ./links { Glossary, NameLink, Subject, leading_to, leads_somewhere }
import ./rows { Row, entry_name }

// `made` takes the place of each remembered link that leads from one of `changed`.
pub type LinkChanges { changed: Set<Subject>, pub readonly made: List<NameLink> }

pub fn LinkChanges.new() -> LinkChanges { LinkChanges { changed: Set(), made: [] } }

pub fn LinkChanges.link(edit self, links: [NameLink]) {
  @unlink(links)
  @made.extend(links)
}

pub fn LinkChanges.unlink(edit self, links: [NameLink]) {
  sources = Set.of(links.map(link => link.source()))
  @made.retain(link => not sources.has(link.source()))
  for source in sources { @changed.add(source) }
}

// The links to read these rows by, and to save with them. What she said of a name that has since
// been taken out of the list is passed over, since the preview no longer shows it.
pub fn LinkChanges.applied_to(
  self,
  remembered: [NameLink],
  rows: [Row],
  wines: [Wine],
) -> List<NameLink> {
  // Nothing is linked without her say.
  claim every link in result {
    (remembered.has(link) or @made.has(link)) and leads_somewhere(link, wines)
  }

  if @changed.size == 0 { return leading_to(wines, remembered) }
  listed = subjects_in(rows, Glossary(@applied_for(@changed, remembered), wines))
  leading_to(wines, @applied_for(listed, remembered))
}

fn LinkChanges.applied_for(self, subjects: Set<Subject>, remembered: [NameLink]) -> List<NameLink> {
  remembered.filter(link => not (@changed.has(link.source()) and subjects.has(link.source())))
    + @made.filter(link => subjects.has(link.source()))
}

fn subjects_in(rows: [Row], glossary: Glossary) -> Set<Subject> {
  var subjects = Set<Subject>()
  for row in rows {
    :entry(entry) = row else continue
    name = entry_name(entry)
    subjects.add(:grower(name_key(name.grower)))
    subjects.add(:cuvee(name.cuvee()))
    subjects.add(:cuvee(glossary.with_her_grower(name).cuvee()))
  }

  subjects
}
