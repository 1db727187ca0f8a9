// A field for choosing one of many, by typing any of its words.
import text_search
import widgets/combobox { Combobox }

const max_shown = 50

// The first choices that have all the words.
fn matching<T: Copy>(search: Str, choices: [T], words_of: fn(T) -> Text?) -> List<T> {
  var found = List<T>()
  for choice in choices {
    if found.size == max_shown { break }
    words = words_of(choice) else continue
    if search.words().all(word => text_search.contains(words, word)) { found.push(choice) }
  }

  found
}

// `words_of` gives what a choice is found by, or none if it isn't on offer. `row` draws one.
pub view Picker<T: Copy + Equal + Owned>(
  label: Str,
  placeholder: Str,
  choices: [T],
  words_of: fn(T) -> Text?,
  row: view(T),
  on.pick: T,
) {
  var search = ""

  <Combobox
    class="picker"
    aria-label={label}
    placeholder={placeholder}
    mode={:auto_highlight}
    text={@search}
    options={matching(@search, choices, words_of)}
    on.input={@search = value}
    on.pick={
      @search = ""
      on.pick(value)
    }
  >
    view row(choice) { row(choice) }
  </Combobox>
}
