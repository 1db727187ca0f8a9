fn pack(count: Count?, format: Format = :bottle) -> Pack { Pack { count, format } }

test "a case of six is read in its usual spellings" {
  text = each(
    "6",
    "x6",
    "Carton de 6",
    "CB6",
    "case of six",
    "6 x 75 cl",
    "6×75",
    "75cl 6 btls",
    "6*0,75L",
    "Caisse bois de 6 bouteilles",
    "750 ml, carton de 6 (6)",
  )
  expect read_pack(text) == pack(6)
}

expect read_pack("caisse de douze") == pack(12)
expect read_pack("1 magnum") == pack(1, :magnum)
expect read_pack("Unité") == pack(1)
expect read_pack("6 unités") == pack(6)
expect read_pack("3 magnums") == pack(3, :magnum)
expect read_pack("6x1,5l") == pack(6, :magnum)
expect read_pack("12 demi-bouteilles") == pack(12, :half)
expect read_pack("24 x 37,5 cl") == pack(24, :half)

fn named(format: Format) -> Pack { Pack { count: none, format, is_just_named: true } }

expect read_pack("Bouteille") == named(:bottle)
expect read_pack("Magnum") == named(:magnum)
expect read_pack("1/2 bouteille") == named(:half)
expect read_pack("Double magnum") == named(:jeroboam)

// A volume alone doesn't say whether the cost is for one bottle or for a case.
expect read_pack("75 cl") == pack(none)
expect read_pack("150") == pack(none, :magnum)
expect read_pack("") == pack(none)

test "a pack that would have to be guessed is refused" {
  text = each(
    "carton",
    "1 carton",
    "caisse de magnums",
    "2 cartons de 6",
    "magnum 75 cl",
    "6 x 70 cl",
    "0",
    "600",
    "BIB 5 L",
    "palette",
  )
  expect read_pack(text) is none
}

expect split_format("Morgon 2024 (Magnum)") == ("Morgon 2024", "(Magnum)")
expect split_format("Morgon 2024 - 150 cl") == ("Morgon 2024", "150 cl")
expect split_format("Morgon 37,5cl 2024") == ("Morgon 2024", "37,5cl")
expect split_format("Morgon Double Magnum") == ("Morgon", "Double Magnum")
expect split_format("Vouvray  Demi-Sec 1er Cru") == ("Vouvray Demi-Sec 1er Cru", "")

test "no text makes the readers panic" (text: Text) {
  _ = read_pack(text)
  _ = split_format(text)
}
