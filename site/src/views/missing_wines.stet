// Her wines that a list gives no cost for, by grower.
import ../rules/wine { Wine }

fn titles_by_grower(wines: [Wine]) -> Map<Text, List<Text>> {
  var titles = Map<Text, List<Text>>()
  for wine in wines.sorted_by(it => it.id) {
    titles.get_or_insert(wine.grower, []).push(wine.title())
  }

  titles
}

pub view MissingWines(wines: [Wine]) {
  if wines.is_empty() { return }
  <section class="missing" aria-label="Wines that get no cost">
    <p>"These wines of yours get no cost from this list, and keep the one that they have."</p>
    <ul>
      for grower, titles in titles_by_grower(wines) {
        <li><strong>"{grower}: "</strong>{titles.join(", ")}</li>
      }
    </ul>
  </section>
}
