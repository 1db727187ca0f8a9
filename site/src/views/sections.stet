// The tabs that share the main part of the page.
import widgets/tabs
import ./ladders { Ladders }
import ./price_table { PriceTable }

table Section | label: Str {
  prices      | "Prices"
  ladders     | "Ladders"
}

var selected = Section.prices

pub view Sections() {
  <tabs.Tabs
    id="sections"
    aria-label="Sections"
    items={Section.all}
    selected={@selected}
    on.select={@selected = value}
  >
    view label(section) { {section.label} }
  </tabs.Tabs>
  <tabs.Panel id="sections" class="stack">
    match @selected {
      :prices => <PriceTable/>
      :ladders => <Ladders/>
    }
  </tabs.Panel>
}
