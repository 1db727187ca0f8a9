// The whole new list, as customers would see it, to print, download or copy.
import browser
import icons { Icon }
import extra/data_table/clipboard_text
import widgets/toasts
import ../export
import ../rules/money { euros }
import ../store

fn download() {
  Files.download(File([export.to_csv(store.lines)], "new-prices.csv"))
}

action copy_list() {
  skip if running

  if await Clipboard.write(clipboard_text.write(export.rows(store.lines))) {
    toasts.show("Copied. Paste it into a spreadsheet.", kind: :success)
  } else {
    toasts.show("This browser wouldn't copy the list. Download it instead.", kind: :warning)
  }
}

pub view NewList() {
  <div class="toolbar screen-only">
    <p>"Every wine at its new price. Those that moved are in yellow."</p>
    <button class="primary" on.click={Window.print()}>
      <Icon name={icons.printer}/>"Print the list"
    </button>
    <button on.click={download()}><Icon name={icons.download}/>"Download CSV"</button>
    <button on.click={copy_list()}><Icon name={icons.clipboard_copy}/>"Copy"</button>
  </div>
  <article class="slate">
    <h2 lang="fr">"Nos vins"</h2>
    <div class="growers">
      for grower in store.growers { <GrowerList grower={grower}/> }
    </div>
    <p lang="fr">"Prix TTC. Bouteilles de 75 cl, sauf mention contraire."</p>
  </article>
}

view GrowerList(grower: Str) {
  live lines = store.lines.filter(line => line.wine.grower == grower).sorted_by(line => line.price)

  <section>
    <h3>{grower}</h3>
    <dl>
      for line in @lines key line.wine.id {
        <div class.moved={line.has_moved()}>
          <dt>
            {line.wine.name} if line.wine.format != :bottle { " " <i>{line.wine.format.volume}</i> }
          </dt>
          <dd>{euros(line.price)}</dd>
        </div>
      }
    </dl>
  </section>
}
