// The tabs that share the main part of the page.
import widgets/tabs
import ../store
import ./labels { Labels }
import ./ladders { Ladders }
import ./new_list { NewList }
import ./price_table { PriceTable }

table Section | label: Str {
  prices      | "Prices"
  ladders     | "Ladders"
  new_list    | "New list"
  labels      | "Labels"
}

var selected = Section.prices

pub view Sections() {
  <tabs.Tabs
    id="sections"
    class="screen-only"
    aria-label="Sections"
    items={Section.all}
    selected={@selected}
    on.select={@selected = value}
  >
    view label(section) {
      {section.label}
      if section == :labels { " " <span class="badge">"{store.moved.size}"</span> }
    }
  </tabs.Tabs>
  <tabs.Panel id="sections" class="stack">
    match @selected {
      :prices => <PriceTable/>
      :ladders => <Ladders/>
      :new_list => <NewList/>
      :labels => <Labels/>
    }
  </tabs.Panel>
}
