// A shelf label for each price that moved, and the button that ends the run.
import icons { Icon }
import widgets/dialog
import widgets/toasts
import ../rules/money { euros, figure }
import ../rules/pricing { Line }
import ../store

action shelve() {
  skip if running

  asked_about = copy store.book
  count = store.moved.size.with_noun("new price", "new prices")
  detail = "They become today's prices, and their labels leave this page. So print those first."
  if not await dialog.confirm(
    "Put {count} on the shelves?",
    detail,
    accept: "Put them on the shelves",
  ) {
    return
  }

  if store.shelve(asked_about) {
    toasts.show("The shelves are up to date.", kind: :success)
  } else {
    toasts.show("The prices changed in another tab. Check their labels first.", kind: :warning)
  }
}

pub view Labels() {
  if store.moved.is_empty() {
    <div class="empty">
      <Icon name={icons.badge_check}/>
      <h2>"No price moves"</h2>
      <p>"Every label on your shelves is still right."</p>
    </div>
    return
  }

  <div class="toolbar screen-only">
    <p>"Only the prices that moved get a label. They print at 63 × 38 mm."</p>
    <button class="primary" on.click={Window.print()}>
      <Icon name={icons.printer}/>"Print {store.moved.size.with_noun("label", "labels")}"
    </button>
    <button on.click={shelve()}><Icon name={icons.check}/>"Mark as shelved"</button>
  </div>
  <ul class="labels">
    for line in store.moved key line.wine.id {
      <li>
        <Label line={line}/>
        <small class="was screen-only">
          {line.wine.shelf.map(price => "Was {euros(price)}") else "New on the shelf"}
        </small>
      </li>
    }
  </ul>
}

// A name of more characters than this is set smaller, so that it fits in two lines.
const short_name = 34

view Label(line: Line) {
  wine = line.wine
  whole_price = figure(line.price)
  (units, cents) = whole_price.cut(',')

  <div class="label">
    <span class="grower">{wine.grower}</span>
    <span class="name" class.long={wine.name.char_count() > short_name}>{wine.name}</span>
    <span class="volume">
      <span class.unusual={wine.format != :bottle}>
        if wine.format is :magnum | :jeroboam { "{wine.format.label} " } {wine.format.volume}
      </span>
      <span>"{euros(wine.format.price_per_liter(line.price))}/L"</span>
    </span>
    <span class="amount">{units}<span>",{cents else ""}\u{a0}€"</span></span>
  </div>
}
