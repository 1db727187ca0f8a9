// What a heading is about, and whether a row is one of headings. What its column then starts as is
// in roles.stet.
//
// To add a heading, put its word in one of these lists, without capitals or accents. The words for
// a case or a bottle are in words.stet.
import unicode
import ../rules/wine { Format, name_key }
import ./packs { counts_in_heading, format_in_heading, read_pack }
import ./words { case_word, mentions, mentions_bottle, mentions_case }

const grower_words = "grower producer supplier vigneron producteur fournisseur domaine"
const wine_words = "wine name product vin cuvee nom designation libelle produit appellation"
const colour_words = "couleur colour color"
const vintage_words = "millesime vintage annee year"
const volume_words = "contenance volume cl"
const format_words = "format size"
const pack_words = "conditionnement cond colisage pcb"
const number_words = "nb nbr nbre nombre qte quantite stock"
const money_words = "prix price €"
const cost_words = "cost cout tarif achat ht pa pu"
const selling_words = "ttc shelf retail current today vente actuel pvc boutique"
const not_selling_words = "ht cost cout achat conseille recommended"
const advice_words = "pvc ppc public caveau particulier"

// These are whole headings, without their spaces.
const her_price_headings = [
  "prixactuel", "prixdevente", "prixdeventeactuel", "pv", "currentprice", "shelfprice",
]

pub type Topic =
  | grower
  | wine
  | colour
  | vintage
  | pack
  | volume
  | number_of_cases
  // It doesn't say whether it's for a bottle or for the pack.
  | cost
  | pack_cost
  | bottle_cost
  // The cost of one bottle of some format other than 75 cl.
  | format_cost(Format)
  | her_price
  // It only has one of the words for a selling price, as "Prix TTC" and "Stock actuel" do.
  | like_a_price
  // It's just "Prix" or "Price", which could be a cost or a selling price.
  | bare_price
  // It's about nothing that the page uses, and is no sign that its row is headings.
  | other

fn Topic.is_cost(self) -> Bool { self is :cost | :pack_cost | :bottle_cost | :format_cost(_) }

fn Topic.is_selling_price(self) -> Bool { self is :her_price | :like_a_price }

// A heading may have words for several topics, and the first of them here is its own.
pub fn topic_of(heading: Str) -> Topic {
  if is_her_shelf_price(heading) {
    return if has_other_format(heading) { :other } else { :her_price }
  }

  key = name_key(heading.replace("/", " "))
    .replace("p u", "pu")
    .replace("h t", "ht")
    .replace("t t c", "ttc")
  if mentions(key, selling_words) { return selling_topic(heading, key) }

  (is_money, is_for_case) = (mentions(key, money_words), is_for_a_case(key))
  if mentions(key, cost_words) or (is_money and is_for_case) { return cost_topic(heading, key) }
  if is_money {
    return if name_key(heading) is "price" | "prix" { :bare_price } else { :other }
  }

  cases = case_count_in(heading, key)
  if cases == :by_plural { return :other }
  if mentions(key, vintage_words) { return :vintage }
  if names_volume(key) and not is_for_case { return :volume }
  if is_for_case or mentions(key, format_words) or mentions(key, pack_words) {
    if is_other_formats_pack(heading, key) { return :other }
    return if cases is none { :pack } else { :number_of_cases }
  }

  if mentions(key, grower_words) { return :grower }
  if mentions(key, wine_words) { return :wine }
  if mentions(key, colour_words) { return :colour }

  // This short form comes last, so that "Cuvée / Mill." is still the wine's name.
  if mentions(key, "mill") { :vintage } else { :other }
}

fn selling_topic(heading: Str, key: Str) -> Topic {
  is_for_several =
    not is_for_a_bottle(key) and (is_for_a_case(key) or not counts_in_heading(key).is_empty())
  if is_for_several or mentions(key, not_selling_words) or has_other_format(heading) {
    :other
  } else {
    :like_a_price
  }
}

fn cost_topic(heading: Str, key: Str) -> Topic {
  match format_in_heading(heading) {
    :nothing | :one(:bottle) => match (is_for_a_case(key), is_for_a_bottle(key)) {
      (true, false) => :pack_cost
      (false, true) => :bottle_cost
      else => :cost
    }
    :one(format) => :format_cost(format)
    :unclear => :other
  }
}

// A line's pack and shelf price go to the format that the line gives. So a column that's about some
// other format can't be either of those.
fn has_other_format(heading: Str) -> Bool {
  format_in_heading(heading) is not :nothing | :one(:bottle)
}

// "Colisage magnum" counts the magnums, but "Format (bouteille/magnum)" is the line's own.
fn is_other_formats_pack(heading: Str, key: Str) -> Bool {
  if mentions(key, format_words) { return false }
  match format_in_heading(heading) {
    :nothing | :one(:bottle) => false
    :one(_) => true
    :unclear => mentions_case(key, word => word.holds_format)
  }
}

fn names_volume(key: Str) -> Bool {
  is_in_liters = key.words().list().last() is some("l" | "litre" | "litres" | "liters")
  mentions(key, volume_words) or (is_in_liters and mentions(key, format_words))
}

fn is_for_a_case(key: Str) -> Bool { mentions_case(key, word => word.heads_pack) }

fn is_for_a_bottle(key: Str) -> Bool {
  mentions_bottle(without_counted(key), word => word.heads_bottle)
}

// A heading has two ways to say that it counts cases, and not the bottles in one. Neither column is
// used, but they differ in what else the heading can be. A plural is sure, even in "Cartons par
// palette", so that's no heading of a pack or a vintage at all. A word for a number is only
// believed of what reads as a pack's heading, and "Nb colis" still shows where the headings are.
type CaseCount = by_plural | by_number_word

fn case_count_in(heading: Str, key: Str) -> CaseCount? {
  has_plural = key.words()
    .any(word => word.strip_suffix("s") is some(one) and case_word(one)?.counts_cases == true)
  if has_plural and not is_for_a_bottle(key) { return :by_plural }

  letters = letters_in(heading)
  if not mentions(letters, number_words) or not mentions_case(letters, _ => true) { return none }

  // "Nb par colis", "Qté/carton" and "Nb bouteilles carton" are the bottles in one.
  is_per_case = heading.has('/')
    or mentions(letters, "par")
    or mentions_bottle(letters, word => word.counts_bottles)
  if is_per_case { none } else { :by_number_word }
}

// What a grower advises, or charges the public himself, is neither her price nor her cost.
pub fn is_advice(heading: Str) -> Bool {
  key = " {letters_in(heading)} "
  mentions(key, advice_words) or key.contains(" p v c ") or key.contains(" p p c ")
}

// Many headings look like a selling price, and a wrong one would defeat the limit on rises. So only
// these are believed.
fn is_her_shelf_price(heading: Str) -> Bool {
  words = letters_in(heading).replace(" ", "").replace("ttc", "").replace("bouteille", "")
  her_price_headings.has(words) and not heading.bytes.any(byte => byte.is_digit())
}

// Whether the heading's pack has to be more than one bottle.
pub fn names_a_case(heading: Str) -> Bool {
  mentions_case(letters_in(heading), word => word.has_several)
}

// The heading's key, with a space for each digit or sign, so that "PVC*" has the word "pvc".
fn letters_in(heading: Str) -> Text {
  var letters = ""
  for character in name_key(heading).chars {
    letters.push_char(if unicode.is_letter(character) { character } else { ' ' })
  }

  letters
}

// Drops the word after a pack's count, since "carton de 6 bouteilles" isn't about one bottle.
fn without_counted(key: Str) -> Text {
  var kept = List<Str>(), previous = 1
  for word in key.words() {
    if previous == 1 { kept.push(word) }
    previous = read_pack(word)?.count else 1
  }

  kept.join(" ")
}

// How much a row looks like headings: whether one is the wine's, and how many are known. A column
// counts whether or not it will be used.
pub fn weight_of(row: [Text]) -> (Bool, Int) {
  topics = row.map(cell => topic_of(cell))

  // "Prix" alone only counts where it would be the selling price, beside a cost.
  counts_bare_price = topics.has(:bare_price)
    and not topics.any(topic => topic.is_selling_price())
    and row.any(cell => topic_of(cell).is_cost() and not is_advice(cell))
  known =
    topics.count(topic => if topic == :bare_price { counts_bare_price } else { topic != :other })
  (topics.has(:wine), known)
}

// Whether a row that has no amount could be headings.
pub fn are_headings(row: [Text]) -> Bool {
  (has_wine, known) = weight_of(row)
  row.count(cell => not cell.is_empty()) > 1 and (has_wine or known > 1)
}

// No wine is called just "Vin", and no grower just "Domaine".
pub fn has_bare_heading(row: [Text]) -> Bool {
  row.any(cell => not name_key(cell).has(' ') and topic_of(cell) is :wine | :grower)
}

// "Tarif sur demande" stands for a wine's cost, and heads no column.
pub fn names_money(row: [Text]) -> Bool {
  row.any(cell => {
    (key, topic) = (name_key(cell), topic_of(cell))
    (topic.is_cost() or topic.is_selling_price() or mentions(key, "prix price tarif cost €"))
      and not mentions(key, "demande request")
  })
}
