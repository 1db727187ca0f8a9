fn roles(text: Str) -> List<Role> { read_sheet(text).roles }

test "cells may be set apart by tabs, semicolons, commas or runs of spaces" {
  text = each(
    "Morgon\t6\t58,20\r\n\r\n\t\t\nFleurie\t12\t120\n",
    "Morgon; 6 ;58,20\nFleurie;12;120",
    "Morgon,6,\"58,20\"\rFleurie,12,120",
    "Morgon     6  58,20\n  Fleurie   12   120",
  )
  expect read_sheet(text).rows == [["Morgon", "6", "58,20"], ["Fleurie", "12", "120"]]
}

expect read_sheet("\"Les Clos\" 2022;6;280\nChablis;6").rows
  == [["\"Les Clos\" 2022", "6", "280"], ["Chablis", "6"]]

expect read_sheet("Vin\t\"Prix\nHT\"\nMorgon\t58").headings == ["Vin", "Prix HT"]
expect read_sheet(" \n").rows.is_empty()

test "a list's separator isn't outvoted by the commas of an address" {
  address = "Domaine Roux,\n3, rue du Py,\nVillié-Morgon, France"
  expect read_sheet("{address}\nVin;Prix HT\nMorgon;9,70").rows == [["Morgon", "9,70"]]
}

test "a quoted cell may still have a separator or a line break in it" {
  expect read_sheet("\"Morgon;\nPy\";6\n\"Fleurie; \";6").rows
    == [["Morgon; Py", "6"], ["Fleurie;", "6"]]
}

test "headings are found under a title" {
  sheet = read_sheet("Tarif des vins 2027\nCuvée;Colisage;Prix HT\nMorgon;6;58,20")
  expect sheet.titles == [["Tarif des vins 2027"]] and sheet.rows == [["Morgon", "6", "58,20"]]
}

expect roles("Réf;Domaine;Appellation;Cuvée;Millésime;Contenance;Colisage;P.U. H.T.;Prix de vente")
  == [:ignored, :grower, :wine, :wine, :vintage, :volume, :pack, :bottle_cost, :price]

expect roles("Grower,Wine,Pack,Case price,Price") == [:grower, :wine, :pack, :pack_cost, :ignored]
expect roles("Vin;Prix HT/bouteille;Prix carton") == [:wine, :bottle_cost, :pack_cost]

// These could be a cost or a shelf price, so the merchant has to say.
expect roles("Vin;Format;Prix") == [:wine, :pack, :ignored]
expect roles("Vin;Prix de vente HT;Prix conseillé TTC") == [:wine, :ignored, :ignored]
expect roles("Morgon;18,50") == [:wine, :ignored]

expect roles("Roux;Morgon;2024;carton de 6;58,20;18,50\nRoux;Fleurie;;magnum;22;")
  == [:grower, :wine, :vintage, :pack, :cost, :ignored]

test "no text makes the reader panic" (text: Text) { _ = read_sheet(text) }

test "a heading that only seems to name another format keeps its role" {
  heading = each(
    "Prix HT bouteille 75 cl",
    "Prix HT/btl au 01/01/2027",
    "Prix HT/btl au 1/2/2027",
    "Tarif bouteille 2031/2032",
    "Prix HT bouteille demi-gros",
    "Prix HT à l'unité, bouteille",
  )
  expect role_of(heading) == :bottle_cost
}

expect roles("Vin;Format (bouteille/magnum);Contenance (cl);Prix HT carton 6 x 75 cl")
  == [:wine, :pack, :volume, :pack_cost]

test "a column that's about another format is never the line's own cost, pack or shelf price" {
  heading = each(
    "Prix HT caisse de 3 magnums",
    "Prix carton ½",
    "Prix HT bouteille ou magnum",
    "Prix HT magnum/bouteille",
    "Prix HT 75cl / 150cl",
    "Prix HT 150",
    "Prix magnum",
    "Prix actuel magnum",
    "Colisage magnum",
    "Cond. magnum",
    "Carton magnums",
  )
  expect role_of(heading) == :ignored
}

test "every format but the ordinary bottle has a column of its own" (format: Format) {
  expect role_of("Prix HT bouteille {format.volume}").format
    == if format == :bottle { none } else { some(format) }
}

expect roles("Vin;Contenance du carton;Format (L)") == [:wine, :pack, :volume]

expect roles("Vin;Bouteilles par carton;Qté/carton;Prix TTC bouteille")
  == [:wine, :pack, :pack, :ignored]

// A column that has the name and more is still the name's.
expect roles("Vin et couleur;Cuvée / Mill.;Color;Mill") == [:wine, :wine, :colour, :vintage]

expect roles("Vin;Prix public TTC;Prix caveau TTC;Prix actuel TTC;PV TTC")
  == [:wine, :ignored, :ignored, :price, :price]

expect roles("Vin;Prix;Tarif particulier") == [:wine, :ignored, :ignored]
expect roles("Domaine Roux;Tarif 2027\nVin;PVC") == [:wine, :ignored]
expect roles("Domaine Roux;Tarif 2027\nVin;P.V. T.T.C.") == [:wine, :price]
expect roles("Domaine Roux;Tarif 2027\nVin;Prix TTC") == [:wine, :ignored]
expect roles("Vin;Prix TTC caveau*") == [:wine, :ignored]

expect roles("Roux;Marie;x6;? €\nRoux;Morgon;x6;58,20") == [:grower, :wine, :pack, :cost]

expect roles("Vin;Cont.;Taille;Prix HT\nMorgon;75 cl;75 cl;9,70")
  == [:wine, :volume, :ignored, :cost]

expect roles("Vin;Cont.;Prix HT\nMorgon;75 cl;9,70\nVin;Cont.;Prix HT") == [:wine, :volume, :cost]
