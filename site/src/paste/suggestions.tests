import ./fixtures { named, items_in, roux, wines_named }

fn items_of(lines: Str) -> List<Item> {
  items_in("Domaine;Vin;Colisage;Prix HT bouteille\n{lines}")
}

fn target_of(link: NameLink?) -> Text {
  match link {
    none => "-"
    some(:grower(_, to)) => to
    some(:wine(_, to)) => to.wine
  }
}

fn suggested(hers: [Name], lines: Str, links: [NameLink] = []) -> Text {
  wines = wines_named(hers)
  suggestions_for(items_of(lines), Glossary(links, wines), Catalog(wines))
    .map(link => target_of(link))
    .join("/")
}

// Her wines, the list's and the suggestions are each set apart by "/".
fn for_wines(hers: Str, listed: Str) -> Text {
  lines = listed.split('/').list().map(name => "Domaine Roux;{name};6;10")
  suggested(hers.split('/').list().map(name => roux(name)), lines.join("\n"))
}

test for_wines {
  "Morgon Vieilles Vignes 2023", "Morgon VV 2024"       => "Morgon Vieilles Vignes 2023"
  "Chablis GC 2022", "Chablis Grand Cru 2023"           => "Chablis GC 2022"
  "Cuvée Sainte-Anne", "Ste Anne"                       => "Cuvée Sainte-Anne"
  "Château Saint-Roch 2020", "Ch. St-Roch 2021"         => "Château Saint-Roch 2020"
  "Cornas", "Cornas 2022"                               => "Cornas"
  "Mas Blanc 2023", "Mas Blanc Rouge 2024"              => "Mas Blanc 2023"
  "Brut Réserve", "Brut Rés."                           => "-"
  "Morgon 2023", "Morgon 2024"                          => "-"
  "Morgon 2023", "Morgon Rouge"                         => "-"
  "Morgon 2023", "Morgon Rouge 2024 magnum"             => "-"
  "Cuvée 2023", "Rouge 2024"                            => "-"

  // Only the line's colour is dropped, and only if nothing fits with it.
  "Morgon Rouge 2023", "Morgon 2024"                    => "-"
  "St Joseph 2023/St Joseph Blanc 2023", "Saint-Joseph Blanc 2024" => "St Joseph Blanc 2023"

  // Several names are in each other's way, but several vintages of one aren't.
  "Cuvée St Roch 2023/Ch. St Roch 2023", "St Roch 2024" => "-"
  "Chénas 2023", "Chénas Rouge 2023/Chénas Rosé 2023"   => "-/-"
  "Chénas 2023", "Chénas 2024/Chénas Rosé 2024"         => "-/-"
  "Chénas 2023/Chénas 2019", "Chénas Rouge 2023/Chénas Rouge 2024" => "Chénas 2023/Chénas 2023"
}

test "a sold-out line and a linked one are rivals too, but a title isn't" {
  (hers, rose) = ([roux("Chénas 2023")], "Domaine Roux;Chénas Rosé 2023;6;11")
  expect suggested(hers, "{rose}\n;Chénas Rouge 2023;6;{each("épuisé", "")}") == "-/-"
  expect suggested(hers, "{rose}\n;Chénas;;") == "Chénas 2023/-"
  expect suggested(hers, "{rose}\n;Tradition 2023;6;10", [:wine(roux("Tradition 2020"), hers[0])])
    == "-/-"
}

test "a grower is suggested if just one of hers fits, and he isn't hers himself" {
  (domaine, chateau) = (roux("Morgon"), named("Château Roux", "Pomerol"))
  lines = "Dom. Roux;A;6;10\nRoux;B;6;10\nDOMAINE ROUX;C;6;10\nRoux Blanc;D;6;10"
  expect suggested([domaine], lines) == "Domaine Roux/Domaine Roux/-/-"
  expect suggested([domaine, chateau], lines) == "-/-/-/-"
}

test "accepting all takes a wine's suggestion only if it stands once the growers are linked" {
  items = items_of(
    "Domaine Roux;Chénas Rouge 2023;6;10\nDom. Roux;Chénas Rosé 2023;6;11\n;Morgon VV 2024;6;12"
  )
  wines = wines_named([roux("Chénas 2023"), roux("Morgon Vieilles Vignes 2023")])
  expect all_suggested(items, [], wines).map(link => target_of(link))
    == ["Domaine Roux", "Morgon Vieilles Vignes 2023"]
}
