import ../rules/samples { bottle }

expect doubt_about(:added(Wine { ..bottle(1, 970), shelf: 1850 })) is none
expect doubt_about(:added(bottle(1, 162))) == :very_cheap
expect doubt_about(:added(Wine { ..bottle(1, 970), shelf: 1164 })) == :far_from_price
expect doubt_about(:added(Wine { ..bottle(1, 400), shelf: 4500 })) == :far_from_price
expect doubt_about(:known(bottle(1, 250), bottle(1, 162), false)) == :very_cheap
expect doubt_about(:known(bottle(1, 970), bottle(1, 1100), false)) is none

// She has already accepted this one.
expect doubt_about(:known(bottle(1, 162), bottle(1, 162), false)) is none

test are_far_apart {
  Cost { amount: 970, count: 1 }, Cost { amount: 5820, count: 1 }     => true
  Cost { amount: 2400, count: 1 }, Cost { amount: 400, count: 1 }     => true
  Cost { amount: 970, count: 1 }, Cost { amount: 5820, count: 6 }     => false
  Cost { amount: 6720, count: 6 }, Cost { amount: 10_080, count: 12 } => false
  Cost { amount: 6720, count: 6 }, Cost { amount: 10_079, count: 12 } => true
}
