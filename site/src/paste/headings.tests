test topic_of {
  "Prix actuel TTC"           => :her_price
  "Stock actuel"              => :like_a_price
  "Prix"                      => :bare_price
  "Prix HT ctn"               => :cost
  "Prix HT Mg"                => :format_cost(:magnum)
  "Nb colis"                  => :number_of_cases
  "Nb par colis"              => :pack
  "Nb colis millésime"        => :vintage
  "Cartons par palette"       => :other
  "Pack (bouteille/magnum)"   => :pack
  "Carton (bouteille/magnum)" => :other
}

test "a column that won't be used can still show that its row is headings" {
  expect are_headings([each("Stock actuel", "Nb colis", "Prix public HT", "Prix"), "Prix HT"])
  expect not are_headings([each("Nb de cartons", "Note"), "Prix HT"])
  expect not are_headings(["Prix", each("Domaine", "Prix public HT")])
}
