// Reads how a wine is sold, such as "carton de 6", "12 x 75cl" or "magnum". A wrong count would
// divide a cost by the wrong number, so a word that isn't known is never skipped.
import text_search
import unicode
import ../rules/money
import ../rules/wine { Count, Format }
import ./words { BottleWord, bottle_word, case_word }

// `count` is none if the text gives no number of bottles. `is_just_named` says that it then has a
// word such as "bouteille" or "magnum", which may mean one of them or a case of them.
pub data Pack { count: Count?, format: Format, is_just_named: Bool = false }

type Meaning = count(Int) | named(Format) | volume(Format) | bottle | case | filler

// The words for a case or a bottle are in words.stet.
table meaning_of(word: Str) -> Meaning? {
  "trois" or "three"                           => :count(3)
  "six"                                        => :count(6)
  "douze" or "douzaine" or "twelve" or "dozen" => :count(12)
  "demi" or "demie" or "half" or "halve"       => :named(:half)
  "clavelin"                                   => :named(:clavelin)
  "magnum" or "mag"                            => :named(:magnum)
  "jeroboam"                                   => :named(:jeroboam)
  "x" or "de" or "en" or "par" or "la" or "le" or "bois" or "of" or "per" or "a" => :filler
  else                                         => none
}

table milliliters_in(unit: Str) -> Int? {
  "ml" => 1
  "cl" => 10
  "l" or "litre" or "litres" or "liter" or "liters" => 1000
  else => none
}

// Returns none if the text has an unknown word, disagrees with itself, or is a case of who knows
// how many. Semicolons set apart what comes from different cells.
pub fn read_pack(text: Str) -> Pack? {
  var meanings = List<Meaning>()
  for cell in text.split(';') { meanings.append(try meanings_in(cell)) }

  var count: Count? = none, format: Format? = none
  for meaning in meanings {
    match meaning {
      :count(number) => {
        if (count else number) != number { return none }
        count = try Count.of(number)
      }
      :named(found) | :volume(found) => {
        if (format else found) != found { return none }
        format = found
      }
      else => {}
    }
  }

  if meanings.has(:case) and (count else 1) == 1 { return none }
  if count is none and folded_words(text).any(word => BottleWord.from_name(word)?.is_one == true) {
    count = 1
  }

  is_just_named = count is none and meanings.any(meaning => meaning is :bottle | :named(_))
  Pack { count, format: format else :bottle, is_just_named }
}

fn meanings_in(text: Str) -> List<Meaning>? {
  words = folded_words(text)
  var meanings = List<Meaning>(), at = 0
  while at < words.size {
    (word, next) = (words[at], words.get(at + 1) else "")
    at += 1
    if word[0].is_digit() and milliliters_in(next) is some(unit) {
      meanings.push(:volume(try format_of(word, unit)))
      at += 1
    } else if meaning_of_pair(word, next) is some(meaning) {
      meanings.push(meaning)
      at += 1
    } else if word[0].is_digit() {
      meanings.push(try meaning_of_number(word))
    } else {
      // Half a case isn't a case of halves, and doesn't say how many bottles it has.
      if format_word(word) == :half and meaning_of_word(next) == :case { return none }
      meanings.push(try meaning_of_word(word))
    }
  }

  meanings
}

fn meaning_of_pair(first: Str, second: Str) -> Meaning? {
  if is_double(first) and format_word(second) == :magnum { return :named(:jeroboam) }
  if format_word(first) != :half { return none }
  if second is "douzaine" | "dozen" { return :count(6) }
  if meaning_of_word(second) == :bottle { :named(:half) } else { none }
}

fn is_double(word: Str) -> Bool { word is "double" | "doubles" | "dbl" | "dble" }

fn meaning_of_word(word: Str) -> Meaning? {
  if (meaning_of(word) else meaning_of(word.trim_suffix("s"))) is some(meaning) { return meaning }
  if case_word(word) is not none { return :case }
  if bottle_word(word)?.in_pack == true { :bottle } else { none }
}

fn format_word(word: Str) -> Format? {
  if meaning_of(word.trim_suffix("s")) is some(:named(format)) { format } else { none }
}

// A number with no unit is a count if it can be, and otherwise a volume, as in "6x75".
fn meaning_of_number(number: Str) -> Meaning? {
  if number.to_int() is some(count) and count <= wine.max_count { return :count(count) }
  :volume(format_of(number, 10) else format_of(number, 1) else try format_of(number, 1000))
}

fn format_of(number: Str, unit: Int) -> Format? {
  hundredths = try money.read_hundredths(number)
  Format.all.first_where(format => format.milliliters * 100 == hundredths * unit)
}

// Splits text into runs of letters and runs of digits, so that "6x1,5l" is four words.
fn words_of(text: Str) -> List<Text> {
  var spaced = "", was_in_number = false
  for character in text.replace("×", "x").replace("*", "x").replace("1/2", "demi").chars {
    is_in_number = character.is_digit() or (was_in_number and character is ',' | '.')
    is_in_word = is_in_number or unicode.is_letter(character)
    if is_in_number != was_in_number or not is_in_word { spaced.push(' ') }
    if is_in_word { spaced.push_char(character) }
    was_in_number = is_in_number
  }

  spaced.words().list().map(word => word.strip_suffix(",") else word)
}

fn folded_words(text: Str) -> List<Text> { words_of(text_search.fold(text.replace("½", " demi "))) }

// `one` is a single bottle. `unclear` is a format that isn't known, several formats, or a case of
// another format than 75 cl.
pub type Named = nothing | one(Format) | unclear

const unknown_formats =
  "rehoboam mathusalem methuselah imperiale salmanazar balthazar nabuchodonosor jero fillette bib"

// The format that a column's heading names. Unlike a pack, a heading is mostly other words.
pub fn format_in_heading(heading: Str) -> Named {
  words = heading_words(heading)
  var formats = Set<Format>(), is_case = false
  for at, word in words {
    (previous, next) = (words.get(at - 1) else " ", words.get(at + 1) else "")
    is_number = word[0].is_digit()
    if is_number and milliliters_in(next) is some(unit) {
      formats.add(format_of(word, unit) else return :unclear)
      continue
    }

    // A unit with no number is a price by the liter, and not that of any bottle.
    if milliliters_in(word) is not none and not previous[0].is_digit() { return :unclear }
    if unknown_formats.words().any(name => word == name or word == "{name}s") { return :unclear }
    match (if is_number { meaning_of_number(word) } else { meaning_of_word(word) }) else :filler {
      :named(:half) if next is "gros" | "palette" | "sec" => {}
      :named(:magnum) if is_double(previous) => formats.add(:jeroboam)
      :named(format) => formats.add(format)
      // With no unit, 150 may as well be a number of bottles or of euros.
      :volume(format) => if format == :bottle { formats.add(format) } else { return :unclear }
      :bottle if next == "or" or (previous == "or" and not formats.is_empty()) =>
        formats.add(:bottle)
      :case => is_case = true
      :count(count) if count > 1 => is_case = true
      else => {}
    }
  }

  match formats.keys() {
    [] => :nothing
    [format] if not is_case => :one(format)
    [:bottle] => :nothing
    else => :unclear
  }
}

// How many bottles a heading says that its figure is for, as "carton de 6 ou 12" does. A number
// only counts beside a pack's words, since it may be part of a date.
pub fn counts_in_heading(heading: Str) -> List<Int> {
  words = heading_words(heading)
  var counts = List<Int>()
  for at, word in words {
    count = read_pack(word)?.count else continue
    (previous, next) = (words.get(at - 1) else "", words.get(at + 1) else "")
    is_counted = if previous == "or" {
      not counts.is_empty()
    } else {
      previous is "x" | "de" | "of" | "par"
        or meaning_of_word(previous) == :case
        or next == "x"
        or meaning_of_word(next) == :bottle
        or (next.is_empty() and count is 6 | 12)
    }

    if count > 1 and is_counted { counts.push(count) }
  }

  counts
}

// A slash is read as "or", unless it's in "1/2". That may also be the start of a date. "Mg" is only
// a magnum here, since in a wine's name it may be someone's initials.
fn heading_words(heading: Str) -> List<Text> {
  folded = text_search.fold(heading.replace("½", " demi ")).replace("l'", " ").replace("l’", " ")
  spaced = " {words_of(folded.replace("/", " or ")).join(" ")} ".replace(" ou ", " or ")
  words_of(spaced.replace(" 1 or 2 or ", " ").replace(" 1 or 2 ", " demi "))
    .map(word => if word is "mg" | "mgs" { "magnum" } else { word })
}

// Takes the format out of a name such as "Morgon 2024 (magnum)", and returns the two.
pub fn split_format(name: Str) -> (Text, Text) {
  var kept = List<Text>(), format = List<Text>()
  for word in name.words() {
    if kept.last() is some(last) and ends_format(last, word) {
      format.push("{last} {word}")
      kept.pop()
    } else if is_volume(word) or is_format(word) {
      format.push(word)
    } else if word.replace("/", "-").find_last('-') is some(at) and is_format(word[at + 1..]) {
      kept.push(word[..at])
      format.push(word[at + 1..])
    } else {
      kept.push(word)
    }
  }

  if kept.last() is some(last) and wine.name_key(last.replace("½", "1/2")) == "1/2" {
    format.push(last)
    kept.pop()
  }

  if format.is_empty() { return (kept.join(" "), "") }
  if wine.name_key(kept.last() else "").is_empty() { kept.pop() }
  (kept.join(" "), format.join(" "))
}

// Whether the word makes a format with the one before it, as in "150 cl" or "double magnum".
fn ends_format(previous: Str, word: Str) -> Bool {
  [second] = folded_words(word) else return false
  if milliliters_in(second) is not none { return is_volume("{previous} {second}") }
  folded_words(previous) is [first] and meaning_of_pair(first, second) is some(:named(_))
}

// "Demi" alone is no format, since it's more often the start of "demi-sec".
fn is_format(text: Str) -> Bool {
  match folded_words(text) {
    [word] => format_word(word) is some(format) and format != :half
    [first, second] => meaning_of_pair(first, second) is some(:named(_))
    else => false
  }
}

// Whether the text ends in a number and a unit, whether or not any bottle holds that much.
fn is_volume(text: Str) -> Bool {
  [.., number, unit] = words_of(text.lower_ascii()) else return false
  number[0].is_digit() and milliliters_in(unit) is not none
}

// Whether the cell has a volume and nothing else, unlike "6 x 75 cl" or "12 €/L".
pub fn is_just_a_volume(cell: Str) -> Bool {
  text = (cell.strip_suffix(".") else cell).lower_ascii()
  [number, unit] = words_of(text) else return false
  is_volume(text) and text.replace(" ", "") == "{number}{unit}"
}
