// Where a wine is merged into another, once she has seen what would come of it.
import widgets/toasts
import ../paste/doubles { Refusal, Merged, merge_double }
import ../rules/money { euros, percent }
import ../rules/pricing { Book }
import ../rules/wine { Wine }
import ../store
import ./picker { Picker }
import ./wine_links { name_linked }
import ./wording

type Prospect = merged(Merged) | refused(Refusal)

fn explain(refusal: Refusal) -> Text {
  reason = match refusal {
    :not_two_wines => "one of them is gone"
    :other_format => "their formats differ"
    :locks_differ(double, kept) =>
      "they're locked at different prices, {euros(double)} and {euros(kept)}"
    :share_ladder(name) => "they're both on the ladder “{name}”"
    :ladders_contradict => "your ladders would contradict each other"
    :third_wine(wine) => "they would become {describe(wine)}, which you already have"
  }

  "They can't be merged, since {reason}."
}

fn describe(wine: Wine) -> Text { "{wine.title()} ({wine.grower})" }

pub view WineMerge(double: Wine, on.merged) {
  var kept_id: Int? = none
  live others = store.lines
    .map(line => line.wine)
    .filter(wine => wine.format == double.format and wine.id != double.id)

  // It's at the foot of a sheet that may be taller than the window.
  task show_prospect {
    run while @kept_id is not none
    restart on @kept_id

    Window.scroll_into_view("merge")
  }

  fn merge_into(kept: Wine) {
    done = "Merged {describe(double)} into {describe(kept)}. Undo brings it back."
    if store.merge_wines(double.id, kept.id) {
      toasts.show(done, kind: :success)
      on.merged()
    }
  }

  if @others.is_empty() { return }
  <section id="merge" class="merge">
    <h3>"Is it a double?"</h3>
    <Picker
      label="Merge into another wine"
      placeholder="Merge into another wine…"
      choices={@others}
      words_of={wine => describe(wine)}
      on.pick={@kept_id = value.id}
    >
      view row(wine) { {describe(wine)} }
    </Picker>
    if @others.first_where(wine => wine.id == @kept_id) is some(kept) {
      prospect = Prospect.merged(
        merge_double(store.book.cellar, store.links, double.id, kept.id)
      ) catch refusal {
        Prospect.refused(refusal)
      }
      <p>"Into {describe(kept)}:"</p>
      match prospect {
        :refused(refusal) => <p class="alert danger" role="alert">{explain(refusal)}</p>
        :merged(merged) => <MergedWine merged={merged}/>
      }
      <div class="row">
        <button class="primary" disabled={prospect is :refused(_)} on.click={merge_into(kept)}>
          "Merge"
        </button>
        <button on.click={@kept_id = none}>"Cancel"</button>
      </div>
    }
  </section>
}

view MergedWine(merged: Merged) {
  wine = merged.wine
  line = Book { ..store.book, cellar: merged.cellar }.reprice().lines
      .first_where(it => it.wine.id == wine.id)
    else panic("the wine that stays is in the cellar")
  places = merged.cellar.ladders.filter_map(
    ladder => "{ladder.name}, {(try ladder.rungs.find(wine.id)) + 1} of {ladder.rungs.size}"
  )
  links = merged.links.filter(link => link.serves(wine)).map(link => name_linked(link))

  <dl aria-label="The merged wine">
    <Fact label="It becomes" text={describe(wine)}/>
    <Fact label="Cost" text={wording.describe_cost(wine)}/>
    <Fact label="Today" text={wine.shelf.map(price => euros(price)) else ""}/>
    <Fact label="New price" text={euros(line.price)}/>
    <Fact label="Lock" text={wine.lock.map(price => euros(price)) else ""}/>
    <Fact label="Own minimum" text={wine.min_margin.map(rate => percent(rate)) else ""}/>
    <Fact label="Ladder places" text={places.join("; ")}/>
    <Fact label="Linked names" text={links.join("; ")}/>
  </dl>
}

view Fact(label: Str, text: Str) {
  <dt>{label}</dt>
  <dd>
    {if text.is_empty() { "–" } else { text }}
  </dd>
}
