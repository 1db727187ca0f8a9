// Where a list is pasted, checked and brought in. What's typed here outlasts the dialog, so a stray
// Escape loses nothing.
import icons { Icon }
import unicode
import widgets/dialog
import widgets/toasts
import ../example
import ../paste/catalog { Catalog }
import ../paste/corrections { Corrections }
import ../paste/entries { Item, Question, Reading }
import ../paste/findings { Kind, kind_of }
import ../paste/link_changes { LinkChanges }
import ../paste/links { Glossary }
import ../paste/missing { missing_from }
import ../paste/pasting { Choices, Outcome, paste_rows }
import ../paste/roles { Role }
import ../paste/rows { entry_name }
import ../paste/sheet { read_sheet }
import ../paste/suggestions { all_suggested, suggestions_for }
import ../rules/wine { Count, Wine }
import ./link_choices { GrowerLinks, WineLink }
import ./missing_wines { MissingWines }
import ./paste_preview { Preview, name_column }
import ../store

var is_open = false
var text = ""
var grower = ""
var count: Count? = none
var choices = Choices {}
var corrections = Corrections()
var link_changes = LinkChanges()
var wants_example_gone = true

live pasted = read_sheet(@text)
live roles = @corrections.roles_for(@pasted)
live reading = Reading { roles: @roles, grower: unicode.words(@grower).join(" "), count: @count }

live question = @reading.question(@pasted)
live items: List<Item> = if @question is none { @reading.items_in(@pasted) } else { [] }
live rows = @items.map(item => item.row)
live is_example_list = @text == example.list
live offers_clearing = store.is_example and not @is_example_list
live clears_example = @offers_clearing and @wants_example_gone
live known: List<Wine> = if @clears_example { [] } else { store.book.cellar.wines }
live catalog = Catalog(@known)
live links = @link_changes.applied_to(store.links, @rows, @known)
live glossary = Glossary(@links, @known)
live suggestions = suggestions_for(@items, @glossary, @catalog)
live respelled = @glossary.respelled(@rows)
live outcomes = paste_rows(@known, @respelled, @choices).outcomes
live usable = @outcomes.count(outcome => outcome is not :left_out(_))

pub fn open() { @is_open = true }

fn set_role(column: Size, role: Role) { @corrections.set(@pasted, column, role) }

fn set_text(typed: Str) {
  @text = typed
  @corrections.follow(@pasted)
}

// Once the list is used, a suggestion that she passed over is no longer anything to check.
fn tally(is_used: Bool = false) -> Text {
  kinds = List.filled_by(
    @outcomes.size,
    at => kind_of(@items[at].row, @outcomes[at], not is_used and @suggestions[at] is not none),
  )
  counts = Kind.all.map(kind => (kind, kinds.count(other => other == kind)))
  counts
    .filter(((_, lines)) => lines > 0)
    .map(((kind, lines)) => "{lines} {kind.label.lower_ascii()}")
    .join(", ")
}

fn bring_in() {
  toasts.show("The list is in: {tally(is_used: true)}.", kind: :success)
  store.add_list(copy @rows, copy @link_changes, copy @choices, @clears_example, @is_example_list)
  (@is_open, @text, @grower, @count, @choices, @corrections) =
    (false, "", "", none, Choices {}, Corrections())
  @link_changes = LinkChanges()
}

pub view PasteDialog() {
  if not @is_open { return }
  <dialog.Dialog class="paste" aria-label="Paste a list" on.close={@is_open = false}>
    <header>
      <hgroup>
        <h2>"Paste a list"</h2>
        <p>
          "Growers' costs, your current prices, or both, from a spreadsheet, a CSV file or an email."
        </p>
      </hgroup>
      <button class="ghost icon" aria-label="Close" on.click={@is_open = false}>
        <Icon name={icons.x}/>
      </button>
    </header>
    <div class="body">
      <textarea
        aria-label="The list"
        autofocus
        wrap="off"
        spellcheck="false"
        value={@text}
        on.input={set_text(value)}
        placeholder={
          "Grower;Wine;Pack;Pack cost;Current price\nClos Aubépin;Morgon 2025;case of 6;63,00;18,50\nClos Aubépin;Morgon 2025;magnum;22,50;38,00"
        }
      ></textarea>
      if @pasted.roles.is_empty() {
        <p class="muted">
          "Headings can be in French or English, and costs are before tax. "
          if store.is_example {
            <button class="link" on.click={set_text(example.list)}>"Try an example list"</button>
          }
        </p>
      } else {
        <Columns/>
        <Options/>
        if @question is some(question) {
          <div class="alert warning question">
            <p role="status">{ask(question)}</p>
            if question is :bottle_or_pack(column) {
              <div class="row">
                <button on.click={set_role(column, :bottle_cost)}>"A bottle"</button>
                <button on.click={set_role(column, :pack_cost)}>"The pack"</button>
              </div>
            }
          </div>
        } else {
          <Lines/>
        }
      }
    </div>
    <footer>
      <p class="tally">{tally()}</p>
      <button class="primary" disabled={@usable == 0} on.click={bring_in()}>
        "Use {@usable.with_noun("line", "lines")}"
      </button>
    </footer>
  </dialog.Dialog>
}

view Lines() {
  live suggested = @suggestions.filter_map(link => link)

  if not @suggested.is_empty() {
    <div class="alert warning question">
      <p role="status">
        "{@suggested.size.with_noun("line has", "lines have")} a name that looks like one of yours."
      </p>
      <button on.click={@link_changes.link(all_suggested(@items, @links, @known))}>
        "Accept all suggestions"
      </button>
    </div>
  }
  <GrowerLinks
    strangers={@catalog.strangers_in(@rows)}
    suggested={@suggested}
    catalog={@catalog}
    glossary={@glossary}
    on.link={@link_changes.link([value])}
    on.unlink={@link_changes.unlink([value])}
  />
  <MissingWines wines={missing_from(@respelled, @outcomes, @known)}/>
  <Preview
    sheet={@pasted}
    reading={@reading}
    items={@items}
    outcomes={@outcomes}
    suggestions={@suggestions}
  >
    view link(at) {
      if @rows.get(at) is some(:entry(entry)) {
        <WineLink
          listed={entry_name(entry)}
          suggestion={@suggestions[at]}
          catalog={@catalog}
          glossary={@glossary}
          on.link={@link_changes.link([value])}
          on.unlink={@link_changes.unlink([value])}
        />
      }
    }
  </Preview>
}

fn ask(question: Question) -> Text {
  match question {
    :which_is_wine => "Choose the column that has the wines' names."
    :which_is_money => "Choose the column that has the costs, or today's shelf prices."
    :twice(role) => "Only one column can be “{role.label}”. Set the others to “Ignore”."
    :bottle_or_pack(column) =>
      "Is {name_column(@pasted, column)} the cost of a bottle, or of the whole pack?"
  }
}

view Columns() {
  if not @pasted.titles.is_empty() {
    <small class="titles">
      "Skipped, above the headings: {@pasted.titles.map(cells => cells.join(" ")).join(" / ")}"
    </small>
  }
  <div class="roles">
    for column, role in @roles key column {
      <label>
        <span>{(@pasted.headings else @pasted.rows[0]).get(column) else ""}</span>
        <select
          aria-label="Column {column + 1}"
          class.ignored={role == :ignored}
          value={role}
          on.change={set_role(column, value)}
        >
          // A plain cost is a question, so it isn't among the answers.
          for choice in Role.all.filter(it => it != :cost or it == role) {
            <option value={choice.name}>{choice.label}</option>
          }
        </select>
      </label>
    }
  </div>
}

fn is_by_vintage(outcome: Outcome) -> Bool {
  outcome is :left_out(:outdated(_))
    or (outcome is :known(before, after, _) and before.name != after.name)
}

// Each option only shows when it would make a difference to this list.
view Options() {
  <div class="options">
    if not @roles.has(:grower) or not @grower.is_empty() or @outcomes.has(:left_out(:no_grower)) {
      <label>"Grower, where the list names none" <input value={edit @grower}/></label>
    }
    if @count is not none or @outcomes.has(:left_out(:no_count)) {
      <label>
        "Pack, where the list gives none"
        <select value={edit @count}>
          <option value="">"Leave the line out"</option>
          <option value="1">"Single bottle"</option>
          <option value="6">"Case of 6"</option>
          <option value="12">"Case of 12"</option>
        </select>
      </label>
    }
    if @offers_clearing {
      <label>
        <input type="checkbox" checked={edit @wants_example_gone}/>"Clear the example wines first"
      </label>
    }
    if not @choices.adds_wines or @outcomes.any(outcome => outcome is :added(_)) {
      <label>
        <input type="checkbox" checked={edit @choices.adds_wines}/>"Add wines that I don't have"
      </label>
    }
    if not @choices.replaces_vintages or @outcomes.any(outcome => is_by_vintage(outcome)) {
      <label>
        <input type="checkbox" checked={edit @choices.replaces_vintages}/>
        "A new vintage replaces the last"
      </label>
    }
    if @outcomes.any(outcome => outcome is :known(_, _, true)) {
      <label>
        <input type="checkbox" checked={edit @choices.restores_prices}/>
        "Go back to this list's shelf prices"
      </label>
    }
  </div>
}
