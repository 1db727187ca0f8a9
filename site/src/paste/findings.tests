import ../rules/samples { bottle }
import ./fixtures { rows_in }

// The line has just one cost, so only its outcome can raise a doubt.
fn doubts(outcome: Outcome) -> List<Doubt> {
  findings_of(rows_in("Vin;Prix HT bouteille\nMorgon;9,70")[0], outcome).doubts
}

expect doubts(:added(Wine { ..bottle(1, 970), shelf: 1850 })) == []
expect doubts(:added(bottle(1, 162))) == [:very_cheap]
expect doubts(:added(Wine { ..bottle(1, 970), shelf: 1164 })) == [:far_from_price]
expect doubts(:added(Wine { ..bottle(1, 400), shelf: 4500 })) == [:far_from_price]

expect doubts(:known(bottle(1, 250), bottle(1, 162), false))
  == [:far_from_old_cost(162, 250), :very_cheap]

expect doubts(:known(bottle(1, 970), bottle(1, 1100), false)) == []

// She has already accepted this one.
expect doubts(:known(bottle(1, 162), bottle(1, 162), false)) == []

test "a cost that has moved is a doubt or a change, and never both" {
  row = rows_in("Vin;Prix HT bouteille\nMorgon;9,70")[0]
  expect findings_of(row, :known(bottle(1, 1000), bottle(1, 970), false))
    == Findings { changes: [:cost(1000)] }
  expect findings_of(row, :known(bottle(1, 1300), bottle(1, 970), false))
    == Findings { doubts: [:far_from_old_cost(970, 1300)] }
}

test are_far_apart {
  Cost { amount: 970, count: 1 }, Cost { amount: 5820, count: 1 }     => true
  Cost { amount: 2400, count: 1 }, Cost { amount: 400, count: 1 }     => true
  Cost { amount: 970, count: 1 }, Cost { amount: 5820, count: 6 }     => false
  Cost { amount: 6720, count: 6 }, Cost { amount: 10_080, count: 12 } => false
  Cost { amount: 6720, count: 6 }, Cost { amount: 10_079, count: 12 } => true
}
