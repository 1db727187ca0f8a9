import ../rules/samples { book_of, bottle }

fn explained(wines: [Wine]) -> List<Text> {
  conflicts = book_of(wines, [wines.map(wine => wine.id)]).reprice().conflicts
  conflicts.map(
    conflict => "{name_lock(conflict)} {explain_conflict(conflict)}".replace("\u{a0}", " ")
  )
}

fn locked(id: Int, price: money.Amount) -> Wine { Wine { ..bottle(id, 500), lock: price } }

expect explained([locked(1, 1600), locked(2, 1500)])
  == ["Wine 2 (Roux) is locked at 15,00 €. Beneath it, Wine 1 is locked at 16,00 €."]

expect explained([locked(1, 1400), bottle(2, 500), locked(3, 1500)]) == [
  "Wine 3 (Roux) is locked at 15,00 €. Beneath it, Wine 2 can't go under 15,00 € while Wine 1 is locked at 14,00 €.",
]

expect explained([bottle(1, 1050), bottle(2, 500), locked(3, 1500)]) == [
  "Wine 3 (Roux) is locked at 15,00 €. Beneath it, Wine 2 can't go under 19,00 € while Wine 1 keeps its minimum margin.",
]
