// What a wine is called, by her or by a list, and what's left of that without its vintage.
import ../rules/wine { Format, Wine, name_key }
import ./keys { Key, key_of }

// It's kept as it was spelled.
pub data Name { grower: Text, wine: Text, format: Format }

pub fn wine_name(wine: Wine) -> Name {
  Name { grower: wine.grower, wine: wine.name, format: wine.format }
}

pub fn Name.key(self) -> Key { key_of(@grower, @wine, @format) }

// One wine in all its vintages. "Brut" and "Brut 2018" are two cuvées.
pub data Cuvee { undated: Key, has_vintage: Bool }

pub fn cuvee_of(key: Key) -> Cuvee {
  undated = key.without_vintage() else return Cuvee { undated: key, has_vintage: false }
  Cuvee { undated, has_vintage: true }
}

pub fn Name.cuvee(self) -> Cuvee {
  claim result == cuvee_of(@key())
  claim result.undated.grower == name_key(@grower) and result.undated.format == @format

  cuvee_of(@key())
}

pub fn Name.vintage(self) -> Text? {
  claim (result is none) == not @cuvee().has_vintage

  key = @key()
  if key.without_vintage() is none { none } else { key.name.last_bytes(4) }
}

// The same name with the other's vintage, if both have one.
pub fn Name.with_vintage_of(self, other: Name) -> Name {
  claim result == Name { ..self, wine: result.wine } and result.cuvee() == @cuvee()
  claim if @vintage() is none or other.vintage() is none {
    result == self
  } else {
    result.vintage() == other.vintage()
  }

  (some(own), some(year)) = (@vintage(), other.vintage()) else return self
  cuvee = @cuvee()

  // Her spelling is kept, unless the vintage's digits can't be told apart in it.
  (before, after) = @wine.cut_last_text(own)
  for wine in ["{before}{year}{after else ""}", "{cuvee.undated.name} {year}"] {
    name = Name { ..self, wine }
    if name.cuvee() == cuvee and name.vintage() == year { return name }
  }

  panic("a key with a year after it is that cuvée's vintage")
}

// The wine's name as it's shown for all its vintages.
pub fn Name.undated(self) -> Text {
  year = @vintage() else return @wine
  (before, after) = @wine.cut_last_text(year)
  words = "{before}{after else ""}".replace("()", "").words().list().join(" ")
  words.trim_chars(separators)
}

const separators = ascii_set(" ,-")
