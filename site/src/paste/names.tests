import ./fixtures { named }

fn in_2025(wine: Str) -> Text {
  named("Roux", wine).with_vintage_of(named("Petit", "2025 Fleurie")).wine
}

test in_2025 {
  "Chénas 2023"           => "Chénas 2025"
  "2023 Chénas"           => "2025 Chénas"
  "Chénas (2023) Bio"     => "Chénas (2025) Bio"
  "Cuvée 1947 2022"       => "Cuvée 1947 2025"
  "Cuvée 2000 2000"       => "Cuvée 2000 2025"
  "Chénas 2023 lot 20231" => "chenas lot 20231 2025"
  "Cornas"                => "Cornas"
  "2023"                  => "2023"
}

fn undated(wine: Str) -> Text { named("Roux", wine).undated() }

test undated {
  "Morgon VV 2024"    => "Morgon VV"
  "2023 - Chénas"     => "Chénas"
  "Chénas (2023) Bio" => "Chénas Bio"
  "Brut Rés."         => "Brut Rés."
}

test "any name can take another vintage" (before: Text, after: Text) {
  name = named("Roux", "{before} Chénas 2023 {after}")
  expect name.with_vintage_of(named("Roux", "Chénas 2025")).vintage() == "2025"
}
