// What a run comes to, and the locks that need a decision.
import icons { Icon }
import ../rules/money { euros, rough_percent }
import ../rules/pricing { Conflict }
import ../rules/summary { basket_margin }
import ../store
import ./wine_sheet
import ./wording

// A press saves the field that it leaves, which may block a ladder or free one. The notices wait
// for the release, or they would push the button out from under it.
var held: List<Conflict>? = none
live conflicts = @held else store.pricing.conflicts

pub fn hold_still() { @held = store.pricing.conflicts }

pub fn release() { @held = none }

pub view Overview() {
  live lines = store.pricing.lines
  live tax = store.book.recipe.tax
  live margin = basket_margin(@lines.map(line => (line.price, line.cost)), @tax)
  live margin_today = basket_margin(
    @lines.filter_map(line => line.wine.shelf_price().map(price => (price, line.cost))),
    @tax,
  )
  live ladders = store.book.cellar.ladders
  live broken =
    @ladders.count(ladder => store.pricing.conflicts.any(conflict => conflict.ladder == ladder.id))

  summary = store.summary

  <dl class="figures screen-only">
    <div>
      <dt>"Prices that move"</dt>
      <dd>"{summary.moved()} " <small>"of {@lines.size}"</small></dd>
      <dd>"{summary.rises} up, {summary.cuts} down, {summary.new} new"</dd>
    </div>
    <div>
      <dt>"Trivial changes"</dt>
      <dd>"{summary.held} " <small>"held"</small></dd>
      <dd>"{summary.held.with_noun("label", "labels")} spared"</dd>
    </div>
    <div>
      <dt>"Margin on one of each"</dt>
      <dd>{@margin.map(rate => rough_percent(rate)) else "–"}</dd>
      <dd>
        if @margin_today is some(rate) { "{rough_percent(rate)} at today's prices" }
      </dd>
    </div>
    <div>
      <dt>"Ladders in order"</dt>
      <dd>"{@ladders.size - @broken} " <small>"of {@ladders.size}"</small></dd>
      <dd class.danger={@broken > 0}>
        if @broken > 0 { "{@broken} blocked by a lock" } else { "None blocked" }
      </dd>
    </div>
  </dl>
  for conflict in @conflicts key (conflict.ladder, conflict.lock.id) {
    <ConflictNotice conflict={conflict}/>
  }
}

view ConflictNotice(conflict: Conflict) {
  ladder = store.book.cellar.ladders.first_where(ladder => ladder.id == conflict.ladder) else return

  <div class="conflict screen-only" role="status">
    <Icon name={icons.lock}/>
    <p>
      <strong>{wording.name_lock(conflict)}</strong>
      " The ladder “{ladder.name}” needs it at {euros(conflict.lowest + ladder.gap)} or more, for its gap of {euros(ladder.gap)}. "
      {wording.explain_conflict(conflict)}
    </p>
    <button
      class="small"
      aria-label="Review the lock on {conflict.lock.title()}"
      on.click={wine_sheet.open(conflict.lock.id)}
    >
      "Review the lock"
    </button>
  </div>
}
