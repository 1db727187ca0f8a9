// Finds the links that she probably wants. They change nothing until she accepts them.
import ../rules/wine { Wine, name_key }
import ./catalog { Catalog }
import ./entries { Item }
import ./keys { Key }
import ./links { Glossary, NameLink, can_link }
import ./names { Cuvee, Name }
import ./rows { entry_name }

fn in_full(word: Str) -> Text? {
  match word {
    "domaine" | "dom" | "chateau" | "ch" | "cuvee" => none
    "st" => "saint"
    "ste" => "sainte"
    "vv" => "vieilles vignes"
    "gc" => "grand cru"
    else => word
  }
}

// Two names fit if their keys have the same gist, and it isn't empty.
fn gist(key: Str) -> Text {
  key.words().list().filter_map(word => in_full(word)).join(" ")
}

// Each is tried by itself, since the "Blanc" of "Mas Blanc Rouge" isn't its colour.
fn without_a_colour(name: Str) -> List<Text> {
  words = name.words().list()
  var shorter = Set<Text>()
  for at, word in words {
    if word is "rouge" | "blanc" | "rose" { shorter.add((words[..at] + words[at + 1..]).join(" ")) }
  }

  shorter.keys()
}

// Her growers and her cuvées, by their gists.
data Gists { growers: Map<Text, List<Text>>, cuvees: Map<Key, List<(Cuvee, Name)>> }

fn Gists.of(catalog: Catalog) -> Gists {
  var gists = Gists { growers: Map(), cuvees: Map() }
  for key, grower in catalog.growers { gists.growers.get_or_insert(gist(key), []).push(grower) }
  for _, range in catalog.ranges {
    for cuvee, name in range {
      key = Key { ..cuvee.undated, name: gist(cuvee.undated.name) }
      gists.cuvees.get_or_insert(key, []).push((cuvee, name))
    }
  }

  gists.growers.retain((key, _) => not key.is_empty())
  gists.cuvees.retain((key, _) => not key.name.is_empty())
  gists
}

fn Gists.fitting(self, listed: Key) -> List<(Cuvee, Name)> {
  whole = gist(listed.name)
  if @cuvees.get(Key { ..listed, name: whole }) is some(found) { return found }
  without_a_colour(whole).flat_map(name => @cuvees.get(Key { ..listed, name }) else [])
}

// A line's name as the links read it, with her wines that it fits.
data Listed { name: Name, cuvee: Cuvee, fits: List<(Cuvee, Name)> }

// There's an answer for each item.
pub fn suggestions_for(items: [Item], glossary: Glossary, catalog: Catalog) -> List<NameLink?> {
  gists = Gists.of(catalog)
  lines = items.map(item => {
    name =
      glossary.her_name(if item.row is :entry(entry) { entry_name(entry) } else { try item.unread })
    if name.grower.is_empty() { return none }
    cuvee = name.cuvee()
    some(Listed { name, cuvee, fits: gists.fitting(cuvee.undated) })
  })

  var claimants = Map<Cuvee, Set<Cuvee>>()
  for line in lines {
    listed = line else continue
    for (hers, _) in listed.fits { claimants.get_or_insert(hers, Set()).add(listed.cuvee) }
  }

  List.filled_by(items.size, at => {
    if items[at].row is :left_out(_) { none } else { suggestion(try lines[at], gists, claimants) }
  })
}

// `claimants` has the list's names that fit each of her wines.
fn suggestion(line: Listed, gists: Gists, claimants: Map<Cuvee, Set<Cuvee>>) -> NameLink? {
  if line.fits is [(cuvee, hers)] {
    is_plain = claimants.get(cuvee)?.size == 1 and can_link(line.cuvee, cuvee)
    return if is_plain { :wine(line.name, hers) } else { none }
  }

  listed = line.cuvee.undated.grower
  [grower] = try gists.growers.get(gist(listed)) else return none
  if name_key(grower) == listed { none } else { :grower(line.name.grower, grower) }
}

// The growers are linked first, since that may bring a wine a suggestion, or a rival for one.
pub fn all_suggested(items: [Item], links: [NameLink], wines: [Wine]) -> List<NameLink> {
  catalog = Catalog(wines)
  growers = once_each(suggestions_for(items, Glossary(links, wines), catalog))
    .filter(link => link is :grower(_, _))
  growers + once_each(suggestions_for(items, Glossary(links + growers, wines), catalog))
}

fn once_each(suggestions: [NameLink?]) -> List<NameLink> {
  Map.of(suggestions.filter_map(link => link), link => (link.source(), link)).values()
}
