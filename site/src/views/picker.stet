// A field for choosing one of many, by typing any of its words.
import text_search
import widgets/combobox { Combobox }

const max_shown = 50

// The places of the first labels that have all the words.
fn places_of(search: Str, labels: [Text]) -> List<Size> {
  var found = List<Size>()
  for at, label in labels {
    if found.size == max_shown { break }
    if search.words().all(word => text_search.contains(label, word)) { found.push(at) }
  }

  found
}

// `on.pick` is given the place of the label that was chosen.
pub view Picker(label: Str, placeholder: Str, labels: [Text], on.pick: Size) {
  var search = ""

  <Combobox
    class="picker"
    aria-label={label}
    placeholder={placeholder}
    mode={:auto_highlight}
    text={@search}
    options={places_of(@search, labels).map(at => (at, copy labels[at]))}
    on.input={@search = value}
    on.pick={
      @search = ""
      on.pick(value.0)
    }
  >
    view row(option) { {option.1} }
  </Combobox>
}
