// The merchant's book, which is saved in the browser, and the prices that follow from it.
import json { Json }
import storage
import extra/undo
import ./example
import ./paste/doubles { merge_double }
import ./paste/link_changes { LinkChanges }
import ./paste/links { NameLink, leading_to, with_linked_list }
import ./paste/pasting { Choices }
import ./paste/rows { Row }
import ./rules/cellar { Cellar, Ladder }
import ./rules/pricing { Book, Line }
import ./rules/summary { summarize }
import ./rules/wine { Wine, name_key }

pub data Saved { book: Book, is_example: Bool = false, links: List<NameLink> = [] }
pub Saved is Json

fn example_cellar() -> Saved { Saved { book: example.book(), is_example: true } }

var history = undo.History<Saved>.new(max_steps: 100)

// The history is dropped when another tab saves, since Undo would erase that tab's work.
live slot = storage.slot("ardoise", example_cellar(), on.outside_change: @history.clear())

pub live book = @slot.value.book
pub live links = @slot.value.links
pub live is_example = @slot.value.is_example
pub live is_unreadable = @slot.is_unreadable
pub live pricing = @book.reprice()
pub live lines = in_reading_order(@pricing.lines)
pub live moved = in_reading_order(@pricing.moved())
pub live lines_by_id = Map.of(@pricing.lines, line => (line.wine.id, line))
pub live growers = Set.of(@lines.map(line => line.wine.grower)).keys()
pub live summary = summarize(@pricing)
pub live can_undo = @history.can_undo()
pub live can_redo = @history.can_redo()

// By grower, and then from the cheapest up.
fn in_reading_order(lines: [Line]) -> List<Line> {
  lines.sorted_by(line => (name_key(line.wine.grower), line.cost))
}

// Saves a change, as one step that can be undone. Links go with what they led to.
fn save<R: Owned>(make_change: pure fn(edit Saved) -> R) -> R {
  before = copy @slot.value
  outcome = @slot.change(saved => {
    made = make_change(edit saved)
    saved.links = leading_to(saved.book.cellar.wines, saved.links)
    made
  })

  if @slot.value != before { @history.record(before) }
  outcome
}

pub fn change<R: Owned>(make_change: pure fn(edit Book) -> R) -> R {
  save(saved => make_change(edit saved.book))
}

pub fn change_wine(id: Int, make_change: pure fn(edit Wine)) {
  change(book => {
    var wines = copy book.cellar.wines
    if edit wines.first_where(wine => wine.id == id) is some(wine) { make_change(edit wine) }
    book.cellar = book.cellar.with_wines(wines)
  })
}

pub fn remove_wine(id: Int) {
  change(
    book => book.cellar = book.cellar.with_wines(book.cellar.wines.filter(wine => wine.id != id))
  )
}

// Returns false if it's refused.
fn Saved.merge_wines(edit self, double_id: Int, kept_id: Int) -> Bool {
  claim result or identical(self, old self)

  merged = merge_double(@book.cellar, @links, double_id, kept_id) catch _ { return false }
  (@book.cellar, @links) = (merged.cellar, merged.links)
  true
}

pub fn merge_wines(double_id: Int, kept_id: Int) -> Bool {
  save(saved => saved.merge_wines(double_id, kept_id))
}

pub fn forget_link(link: NameLink) { save(saved => saved.links.retain(other => other != link)) }

// Returns false, and changes nothing, if the ladders would contradict each other.
pub fn change_ladders(make_change: pure fn(edit List<Ladder>)) -> Bool {
  change(book => {
    var ladders = copy book.cellar.ladders
    make_change(edit ladders)
    book.cellar = Cellar.of(book.cellar.wines, ladders) else return false
    true
  })
}

// Removes every wine and ladder. The steps stay, apart from freight for the example's growers.
fn Saved.clear(edit self) {
  @book.cellar = Cellar.empty()
  if not @is_example { return }
  @book.recipe.steps = @book.recipe.steps.filter(
    step => not (step is :freight(freight) and not freight.growers.is_empty())
  )
  @is_example = false
}

pub fn clear_cellar() { save(saved => saved.clear()) }

// The cellar stops being an example once it has the merchant's own wines in it.
pub fn add_list(
  rows: [Row],
  link_changes: LinkChanges,
  choices: Choices,
  clears_first: Bool,
  is_example_list: Bool,
) {
  save(saved => {
    if clears_first and saved.is_example { saved.clear() }
    if not is_example_list { saved.is_example = false }
    saved.links = link_changes.applied_to(saved.links, rows, saved.book.cellar.wines)
    saved.book = with_linked_list(saved.book, saved.links, rows, choices)
  })
}

// Returns false if the book is no longer the one whose labels the merchant saw.
pub fn shelve(seen: Book) -> Bool {
  change(book => {
    if book != seen { return false }
    book = book.shelved()
    true
  })
}

pub fn load_example() { save(saved => saved = example_cellar()) }

pub fn backup() -> Text { json.encode(@slot.value) }

// Each new id is one more than the largest, so no book of the page's own comes near this.
const max_id = 1_000_000_000_000

fn has_room_for_ids(book: Book) -> Bool {
  book.cellar.wines.all(wine => wine.id <= max_id)
    and book.cellar.ladders.all(ladder => ladder.id <= max_id)
    and not book.recipe.steps.any(step => step is :freight(freight) and freight.id > max_id)
}

// Returns false, and changes nothing, if the text isn't a backup or breaks one of the rules.
pub fn restore(text: Str) -> Bool {
  restored = json.try_decode<Saved>(text) else return false
  if not has_room_for_ids(restored.book) { return false }
  save(saved => saved = restored)
  true
}

pub fn undo_change() {
  var saved = copy @slot.value
  if @history.undo(edit saved) { @slot.set(saved) }
}

pub fn redo_change() {
  var saved = copy @slot.value
  if @history.redo(edit saved) { @slot.set(saved) }
}
