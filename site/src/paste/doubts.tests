import ../rules/samples { bottle }

expect doubt_about(:added(Wine { ..bottle(1, 970), shelf: 1850 })) is none
expect doubt_about(:added(bottle(1, 162))) == :very_cheap
expect doubt_about(:added(Wine { ..bottle(1, 970), shelf: 1164 })) == :far_from_price
expect doubt_about(:added(Wine { ..bottle(1, 400), shelf: 4500 })) == :far_from_price
expect doubt_about(:known(bottle(1, 970), bottle(1, 5820), false)) == :cost_jumped
expect doubt_about(:known(bottle(1, 2400), bottle(1, 400), false)) == :cost_jumped
expect doubt_about(:known(bottle(1, 970), bottle(1, 1100), false)) is none

// She has already accepted this one.
expect doubt_about(:known(bottle(1, 162), bottle(1, 162), false)) is none
