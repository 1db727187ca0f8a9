import ./sheet { read_sheet }

fn roles(text: Str) -> List<Role> { read_sheet(text).roles }

fn role_of(heading: Str) -> Role { roles_by_heading([heading])[0] }

expect roles("Réf;Domaine;Appellation;Cuvée;Millésime;Contenance;Colisage;P.U. H.T.;Prix de vente")
  == [:ignored, :grower, :wine, :wine, :vintage, :volume, :pack, :bottle_cost, :price]

expect roles("Grower,Wine,Pack,Case price,Price") == [:grower, :wine, :pack, :pack_cost, :ignored]
expect roles("Vin;Prix HT/bouteille;Prix carton") == [:wine, :bottle_cost, :pack_cost]

// These could be a cost or a shelf price, so the merchant has to say.
expect roles("Vin;Format;Prix") == [:wine, :pack, :ignored]
expect roles("Vin;Prix de vente HT;Prix conseillé TTC") == [:wine, :ignored, :ignored]
expect roles("Morgon;18,50") == [:wine, :ignored]

expect roles("Roux;Morgon;2024;carton de 6;58,20;18,50\nRoux;Fleurie;;magnum;22;")
  == [:grower, :wine, :vintage, :pack, :cost, :ignored]

test "a heading that only seems to name another format keeps its role" {
  heading = each(
    "Prix HT bouteille 75 cl",
    "Prix HT/btl au 01/01/2027",
    "Prix HT/btl au 1/2/2027",
    "Tarif bouteille 2031/2032",
    "Prix HT bouteille demi-gros",
    "Prix HT à l'unité, bouteille",
  )
  expect role_of(heading) == :bottle_cost
}

expect roles("Vin;Format (bouteille/magnum);Contenance (cl);Prix HT carton 6 x 75 cl")
  == [:wine, :pack, :volume, :pack_cost]

test "a column that's about another format is never the line's own cost, pack or shelf price" {
  heading = each(
    "Prix HT caisse de 3 magnums",
    "Prix carton ½",
    "Prix HT bouteille ou magnum",
    "Prix HT magnum/bouteille",
    "Prix HT 75cl / 150cl",
    "Prix HT 150",
    "Prix magnum",
    "Prix actuel magnum",
    "Colisage magnum",
    "Cond. magnum",
    "Carton magnums",
  )
  expect role_of(heading) == :ignored and topic_of(heading) == :other
}

test "every format but the ordinary bottle has a column of its own" (format: Format) {
  expect role_of("Prix HT bouteille {format.volume}").format
    == if format == :bottle { none } else { some(format) }
}

expect roles("Vin;Contenance du carton;Format (L)") == [:wine, :pack, :volume]

expect roles("Vin;Bouteilles par carton;Qté/carton;Prix TTC bouteille")
  == [:wine, :pack, :pack, :ignored]

// A column that has the name and more is still the name's.
expect roles("Vin et couleur;Cuvée / Mill.;Color;Mill") == [:wine, :wine, :colour, :vintage]

expect roles("Vin;Prix public TTC;Prix caveau TTC;Prix actuel TTC;PV TTC")
  == [:wine, :ignored, :ignored, :price, :price]

expect roles("Vin;Prix;Tarif particulier") == [:wine, :ignored, :ignored]
expect roles("Domaine Roux;Tarif 2027\nVin;PVC") == [:wine, :ignored]
expect roles("Domaine Roux;Tarif 2027\nVin;P.V. T.T.C.") == [:wine, :price]
expect roles("Domaine Roux;Tarif 2027\nVin;Prix TTC") == [:wine, :ignored]
expect roles("Vin;Prix TTC caveau*") == [:wine, :ignored]

expect roles("Roux;Marie;x6;? €\nRoux;Morgon;x6;58,20") == [:grower, :wine, :pack, :cost]

expect roles("Vin;Cont.;Taille;Prix HT\nMorgon;75 cl;75 cl;9,70")
  == [:wine, :volume, :ignored, :cost]

expect roles("Vin;Cont.;Prix HT\nMorgon;75 cl;9,70\nVin;Cont.;Prix HT") == [:wine, :volume, :cost]
