import json
import ./samples { bottle }
import ./wine { Wine }

const rise = Move { due: 2590, cost: 1300 }
const cut = Move { due: 2050, cost: 1000 }

test "a restraint is read and written as earlier versions saved it" {
  (text, restraint) = each(
    (
      `{"price":2320,"due":2590,"cost":1300,"max_rise":500}`,
      Restraint { price: 2320, max_rise: 500, rise },
    ),
    (
      `{"price":2320,"due":2050,"cost":1000,"max_rise":500}`,
      Restraint { price: 2320, max_rise: 500, cut },
    ),
    (
      `{"price":2320,"due":2590,"cost":1300,"max_rise":500,"cut":{"due":2050,"cost":1000}}`,
      Restraint { price: 2320, max_rise: 500, rise, cut },
    ),
  )
  saved = json.encode(bottle(1, 1300)).trim_suffix("}") + `,"restraint":` + text + "}"
  wine = Wine { ..bottle(1, 1300), restraint }
  expect json.try_decode<Wine>(saved) == wine and json.encode(wine) == saved
}

test "of two merged wines, the one that was shelved at the dearer cost is remembered" {
  dearer = Restraint { price: 2320, max_rise: 500, rise }
  cheaper = Restraint { price: 2320, max_rise: 900, cut }
  expect after_merge(dearer, cheaper, 2320) == dearer
    and after_merge(cheaper, dearer, 2320) == dearer
}
