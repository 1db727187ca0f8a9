// The cellar that a first visit shows. The growers are made up, and their prices are chosen so that
// every rule has something to do.
import ./rules/bands { Band, Bands }
import ./rules/cellar { Cellar, Ladder }
import ./rules/endings { Endings }
import ./rules/freight { Freight }
import ./rules/money { Amount, Price }
import ./rules/pricing { Book }
import ./rules/recipe { Recipe }
import ./rules/settle { Threshold }
import ./rules/wine { Cost, Count, Format, Wine }

const silex = "Domaine des Trois Silex"
const aubepin = "Clos Aubépin"
const delorge = "Domaine Anne Delorge"
const tramontane = "Mas de la Tramontane"
const champagne = "Champagne Lenoir-Vasseur"

fn wine(
  id: Int,
  grower: Str,
  name: Str,
  amount: Amount,
  count: Count,
  shelf: Price?,
  format: Format = :bottle,
) -> Wine {
  Wine { id, grower, name, format, cost: Cost { amount, count }, shelf }
}

fn wines() -> List<Wine> {
  [
    wine(1, silex, "Touraine Sauvignon 2025", 6480, 12, 1090),
    wine(2, silex, "Vouvray Sec 2024", 10_000, 12, 1690),
    wine(3, silex, "Vouvray Réserve 2022", 5160, 6, 1790),
    wine(4, silex, "Vouvray Moelleux 2020", 5700, 6, 1920, format: :half_liter),
    wine(5, aubepin, "Beaujolais-Villages 2025", 7440, 12, 1290),
    wine(6, aubepin, "Morgon 2024", 5820, 6, 1850),
    wine(7, aubepin, "Morgon Côte du Py 2023", 8100, 6, 2600),
    wine(8, aubepin, "Morgon 2024", 2150, 1, 3800, format: :magnum),
    wine(9, delorge, "Petit Chablis 2025", 11_880, 12, 1990),
    wine(10, delorge, "Chablis 2024", 8220, 6, 2500),
    Wine { ..wine(11, delorge, "Chablis Vieilles Vignes 2023", 8700, 6, 2750), lock: 2750 },
    wine(12, delorge, "Chablis Grand Cru Les Clos 2022", 28_140, 6, 7900),
    wine(13, tramontane, "Côtes Catalanes Rosé 2026", 5280, 12, none),
    wine(14, tramontane, "Côtes du Roussillon 2024", 7080, 12, 1350),
    wine(15, tramontane, "Collioure 2023", 7260, 6, 2450),
    wine(16, champagne, "Brut Tradition", 11_340, 6, 3200),
    Wine { ..wine(17, champagne, "Brut Réserve", 11_700, 6, 3400), lock: 3400 },
    wine(18, champagne, "Brut Tradition", 12_600, 3, 7200, format: :magnum),
  ]
}

fn ladders() -> List<Ladder> {
  [
    Ladder { id: 1, name: "Champagne", gap: 300, rungs: [16, 17] },
    Ladder { id: 2, name: "Chablis", gap: 200, rungs: [9, 10, 11, 12] },
    Ladder { id: 3, name: "Vouvray", gap: 200, rungs: [1, 2, 3] },
    Ladder { id: 4, name: "Beaujolais", gap: 150, rungs: [5, 6, 7] },
  ]
}

fn recipe() -> Recipe {
  Recipe {
    steps: [
      :freight(Freight { id: 1, name: "Carriage", charge: :per_bottle(45) }),
      :freight(Freight {
        id: 2,
        name: "Gift cartons",
        charge: :per_case(360),
        growers: [champagne],
      }),
      :margin,
      :tax,
      :endings,
    ],
    margins: Bands {
      first: 3800,
      later: [Band { from: 1500, value: 3400 }, Band { from: 3000, value: 3000 }],
    },
    tax: 2000,
    endings: Endings {
      styles: Bands { first: :fifty_or_ninety, later: [Band { from: 2500, value: :whole_euros }] },
    },
    min_margin: 3000,
  }
}

pub fn book() -> Book {
  cellar = Cellar.of(wines(), ladders()) else panic("the example's ladders agree")
  Book { cellar, recipe: recipe(), threshold: Threshold { amount: 50, share: 200 } }
}

// A list to try pasting, with a new vintage, a new grower and a line that can't be read.
pub const list = """
  Domaine;Vin;Millésime;Conditionnement;Prix HT du colis;Prix actuel TTC
  Clos Aubépin;Beaujolais-Villages;2025;carton de 12;74,40;
  ;Morgon;2025;carton de 6;63,00;
  ;Morgon Côte du Py;2023;6 x 75 cl;84,60;
  Domaine Weisskopf;Riesling;2024;caisse de douze;93,60;15,50
  ;Riesling Grand Cru;2021;bouteille;19,80;36,00
  ;Crémant d'Alsace;;3 magnums;52,50;33,00
  ;Vendanges Tardives;2018;6 x 50 cl;épuisé;42,00
  """
