// Every word that lists use for a case or a bottle, and how words are looked for.
//
// A word isn't believed everywhere. Taking a case for a bottle gives a wine the wrong cost, while a
// word that isn't believed mostly leads to a question. So each word has a row here, and each place
// that reads them has a column.

// Any of these is a case in a line's pack, as in "ctn de 6", and after "Nb" in a heading.
//
// `heads_pack`: by itself, it says that a column has the pack or the pack's cost. The page asks
// about "Prix HT ctn".
// `has_several`: it's never one bottle, as a "colis" or a "pack" may be.
// `counts_cases`: its plural heads a number of cases. "Colis" is spelled the same for one.
// `holds_format`: with several formats, as in "Carton bouteille/magnum", it heads the size of their
// cases. "Pack (bouteille/magnum)" is the line's own pack.
pub table CaseWord | heads_pack: Bool | has_several: Bool | counts_cases: Bool
    | holds_format: Bool {
  carton | true  | true  | true  | true
  caisse | true  | true  | true  | true
  case   | true  | true  | true  | true
  colis  | true  | false | false | true
  pack   | true  | false | true  | false
  ctn    | false | false | false | false
  crt    | false | false | false | false
  cb     | false | false | false | false
  cbo    | false | false | false | false
  box    | false | false | false | false
  owc    | false | false | false | false
}

// `in_pack`: a line's pack may have it, as in "6 btl". Any other word there leaves the line out.
// `is_one`: as a pack, it's a count of one. "Bouteille" may only be the format of a case.
// `heads_bottle`: it says that a column's figure is one bottle's. The page asks about "Prix HT bt".
// `counts_bottles`: it makes "Nb … carton" the bottles in a case, and not a number of cases.
// `is_title`: on a line to itself, it ends a part of the list such as "MAGNUMS".
pub table BottleWord | in_pack: Bool | is_one: Bool | heads_bottle: Bool | counts_bottles: Bool
    | is_title: Bool {
  bouteille | true  | false | true  | true  | true
  bottle    | true  | false | true  | true  | true
  btl       | true  | false | true  | true  | false
  bt        | true  | false | false | true  | false
  blle      | true  | false | false | true  | false
  unite     | true  | true  | false | true  | false
  single    | true  | true  | false | false | false
  unit      | false | false | true  | true  | false
  col       | false | false | true  | true  | false
  unitaire  | false | false | true  | false | false
  pu        | false | false | true  | false | false
  bout      | false | false | false | true  | false
  btle      | false | false | false | true  | false
  flacon    | false | false | false | true  | false
}

// Here and below, a word has lost its capitals and accents, and may be in the plural.
pub fn case_word(word: Str) -> CaseWord? {
  CaseWord.from_name(word) else try CaseWord.from_name(try word.strip_suffix("s"))
}

pub fn bottle_word(word: Str) -> BottleWord? { BottleWord.from_name(word.trim_suffix("s")) }

pub fn mentions_case(key: Str, is_believed: fn(CaseWord) -> Bool) -> Bool {
  key.words().any(word => case_word(word) is some(it) and is_believed(it))
}

pub fn mentions_bottle(key: Str, is_believed: fn(BottleWord) -> Bool) -> Bool {
  key.words().any(word => bottle_word(word) is some(it) and is_believed(it))
}

pub fn mentions(key: Str, keywords: Str) -> Bool {
  keywords.words()
    .any(keyword => key.words().any(word => word.strip_prefix(keyword) is some("" | "s")))
}

pub fn is_year(word: Str) -> Bool { word.size == 4 and 1900 <= (word.to_int() else 0) < 2100 }
