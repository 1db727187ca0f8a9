// A paste may hold several lists, or one list in several parts. This finds what the lines above
// each row say about it, so that it isn't read by headings that weren't meant for it.
import ../rules/wine { Format, name_key }
import ./headings { are_headings, names_money, topic_of }
import ./packs { read_pack }
import ./roles { Role }
import ./sheet { Sheet, clue_in_role, has_amount, is_wine }
import ./words { mentions, mentions_bottle }

// `format_title` is a row such as "MAGNUMS" itself, and `under` has the format that it named.
pub type Standing = under(Format) | format_title | under_other_headings | too_short

pub fn standings_in(sheet: Sheet, roles: [Role]) -> List<Standing> {
  (headings, clues) = (sheet.headings else [], roles.map(clue_in_role))
  var format = (sheet.titles + [headings]).filter_map(format_named_by).last() else Format.bottle
  var has_begun = false, is_alike = true, standings = List<Standing>()
  for row in sheet.rows {
    // The first headings may have a count, and are still headings when they come again.
    is_a_wine = is_wine(row, clues) and row != headings
    if is_a_wine {
      has_begun = true
    } else if has_begun and names_money(row) and are_headings(row) {
      // Any that come before the first wine are only a second row of the first headings.
      is_alike = are_alike(headings, row)
    }

    named = if is_a_wine { none } else { format_named_by(row) }
    format = named else format
    standings.push(
      if not is_alike {
        :under_other_headings
      } else if named is not none {
        :format_title
      } else if row.size < sheet.least_cells {
        :too_short
      } else {
        :under(format)
      }
    )
  }

  standings
}

// A format may have a line to itself, or start a row of headings.
fn format_named_by(row: List<Text>) -> Format? {
  if has_amount(row) { return none }
  cells = row.filter(cell => not cell.is_empty())
  if cells.size > 1 and not names_money(row) { return none }
  title = try cells.first()
  format = (try read_pack(title)).format
  if format != :bottle { return format }

  // Any pack is 75 cl unless it says otherwise, so a title has to say that it is.
  key = name_key(title)
  if mentions(key, "cl") or mentions_bottle(key, word => word.is_title) { format } else { none }
}

fn are_alike(first: [Text], later: [Text]) -> Bool {
  for column in 0..max(first.size, later.size) {
    (ours, theirs) = (first.get(column) else "", later.get(column) else "")
    if name_key(ours) == name_key(theirs) { continue }

    // The title of a part, such as "Blancs", may stand in place of "Vin".
    topic = topic_of(ours)
    is_title = [topic, :other].has(topic_of(theirs))
    if topic is not :wine | :grower or not is_title or names_money([theirs]) { return false }
  }

  true
}
