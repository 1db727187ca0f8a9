// Where she says that a list's grower or wine is one of hers, or takes that back.
import extra/data_table/pagination { Pagination }
import ../paste/catalog { Catalog }
import ../paste/links { Glossary, NameLink }
import ../paste/names { Name }
import ../rules/wine { name_key }
import ./picker { Picker }

const growers_to_a_page = 5

pub view GrowerLinks(
  strangers: [Text],
  suggested: [NameLink],
  catalog: Catalog,
  glossary: Glossary,
  on.link: NameLink,
  on.unlink: NameLink,
) {
  var wanted_page = 1
  live hers = catalog.growers.values().sorted()
  live suggestions =
    Map.of(suggested.filter(link => link is :grower(_, _)), link => (link.source(), link))
  live page_count = Size(strangers.size.ceil_div(growers_to_a_page))
  live page = Size(min(@wanted_page, @page_count))

  if strangers.is_empty() or @hers.is_empty() { return }
  <section aria-label="The list's growers">
    <ul>
      for grower in strangers.chunks(growers_to_a_page).list()[@page - 1] {
        <li class="choice grower-link">
          if glossary.grower_link(grower) is some(link) and link is :grower(_, to) {
            <span class="said">"“{grower}” is read as {to}."</span>
            <Unlink name={grower} on.click={on.unlink(link)}/>
          } else {
            <span class="said">"“{grower}” isn't one of your growers."</span>
            if @suggestions.get(:grower(name_key(grower))) is some(link) {
              <Suggestion name={grower} link={link} on.click={on.link(link)}/>
            }
            <Picker
              label="Link {grower} to one of my growers"
              placeholder="Link to one of my growers…"
              choices={@hers}
              words_of={name => name}
              on.pick={on.link(:grower(grower, value))}
            >
              view row(name) { {name} }
            </Picker>
          }
        </li>
      }
    </ul>
    if @page_count > 1 {
      <Pagination
        label="Pages of growers"
        page={@page}
        page_count={@page_count}
        on.change={@wanted_page = value}
      />
    }
  </section>
}

pub view WineLink(
  listed: Name,
  suggestion: NameLink?,
  catalog: Catalog,
  glossary: Glossary,
  on.link: NameLink,
  on.unlink: NameLink,
) {
  live name = glossary.with_her_grower(listed)
  live choices = catalog.choices_for(@name)

  if glossary.wine_link(@name) is some(link) {
    <div class="choice wine-link">
      <span class="said">"“{listed.wine}” is read as {glossary.her_name(listed).wine}."</span>
      <Unlink name={listed.wine} on.click={on.unlink(link)}/>
    </div>
  } else if suggestion is some(:grower(from, to)) {
    <div class="choice wine-link">"“{from}” may be your {to}. Link him above."</div>
  } else if not @choices.is_empty() {
    <div class="choice wine-link">
      if suggestion is some(link) {
        <Suggestion name={listed.wine} link={link} on.click={on.link(link)}/>
      }
      <Picker
        label="Link {listed.wine} to one of my wines"
        placeholder="Link to one of my wines…"
        choices={@choices}
        words_of={hers => hers.wine}
        on.pick={on.link(:wine(@name, value))}
      >
        view row(hers) { {hers.wine} }
      </Picker>
    </div>
  }
}

view Suggestion(name: Str, link: NameLink, ...button) {
  hers = match link {
    :grower(_, to) => to
    :wine(_, to) => to.wine
  }

  <button class="small suggestion" aria-label="Link to {hers}, for {name}" ...>
    "Link to {hers}"
  </button>
}

view Unlink(name: Str, ...button) {
  <button class="small" aria-label="Unlink {name}" ...>"Unlink"</button>
}
