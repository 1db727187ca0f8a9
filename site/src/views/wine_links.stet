// The links that lead to a wine or to its grower, as its sheet shows them.
import ../paste/links { NameLink }
import ../rules/wine { Wine, name_key }
import ../store

// The list's own name. It has the grower's too, if that isn't the wine's.
pub fn name_linked(link: NameLink) -> Text {
  match link {
    :grower(from, _) => from
    :wine(from, to) if name_key(from.grower) == name_key(to.grower) => from.undated()
    :wine(from, _) => "{from.undated()} ({from.grower})"
  }
}

pub view WineLinks(wine: Wine) {
  live links = store.links.filter(link => link.serves(wine))

  if @links.is_empty() { return }
  <section class="links">
    <h3>"Linked names"</h3>
    <ul>
      for at, link in @links key at {
        <li>
          <span>
            {name_linked(link)}
            <small>
              {if link is :grower(_, _) { "For this grower" } else { "For this wine" }}
            </small>
          </span>
          <button
            class="small"
            aria-label="Forget {name_linked(link)}"
            on.click={store.forget_link(link)}
          >
            "Forget"
          </button>
        </li>
      }
    </ul>
  </section>
}
