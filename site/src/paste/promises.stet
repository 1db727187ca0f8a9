// The promises that compare one paste with another. This file is only proofs, and none of it is in
// the page.
import ../rules/pricing { Book }
import ../rules/wine { Wine }
import ./growers { has_its_grower, names_a_grower, with_growers }
import ./keys { Key, have_own_keys }
import ./pasting { Choices, Paste, are_up_to_date, paste_rows, with_list }
import ./repeats { without_duplicates }
import ./rows { Row }
import ./vintages { is_new }
import ../rules/recipe

// Whether the wine is as a paste left it, though its shelf may have been repriced.
spec fn is_as_left(later: Wine, pasted: Wine, choices: Choices) -> Bool {
  later == Wine { ..pasted, shelf: later.shelf, restraint: later.restraint }
    and (later.shelf == pasted.shelf or not choices.restores_prices)
}

spec fn are_as_left(later: [Wine], pasted: [Wine], choices: Choices) -> Bool {
  (every a in later {
    any b in pasted { is_as_left(a, b, choices) }
  })
    and (every b in pasted {
      any a in later { is_as_left(a, b, choices) }
    })
}

spec fn are_named_in(wines: [Wine], others: [Wine]) -> Bool {
  every a in wines {
    any b in others {
      a.grower == b.grower and a.name == b.name and a.format == b.format
    }
  }
}

proof fn same_names_give_same_grower(
  row: Row,
  first: Row,
  second: Row,
  known: [Wine],
  later: [Wine],
) {
  require are_named_in(known, later) and are_named_in(later, known)
  require has_its_grower(row, first, known) and has_its_grower(row, second, later)
  claim first == second
}

proof fn taken_rows_stay_taken(rows: [Row], pasted: [Wine], later: [Wine], choices: Choices) {
  require are_up_to_date(pasted, rows, choices) and are_as_left(later, pasted, choices)
  claim are_up_to_date(later, rows, choices)

  replaces = choices.replaces_vintages
  prove every key: Key {
    is_new(key, rows, pasted, replaces) == is_new(key, rows, later, replaces)
  } by {
    vintages.newness_goes_by_vintages(key, rows, pasted, rows, later, replaces)
  }
}

proof fn same_rows_change_nothing(
  known: [Wine],
  pasted: [Row],
  choices: Choices,
  first: Paste,
  later: [Wine],
  second: Paste,
) {
  require identical(paste_rows(known, pasted, choices), first)
    and identical(paste_rows(later, pasted, choices), second)
  require have_own_keys(known) and have_own_keys(later) and are_as_left(later, first.wines, choices)
  claim second.wines == later

  // Both pastes use the same rows, since a list that names no grower adds and renames no wine.
  (named, named_again) = (with_growers(pasted, known), with_growers(pasted, later))
  if not names_a_grower(pasted) {
    prove are_named_in(known, later) and are_named_in(later, known)
    prove every at, row in pasted { named[at] == named_again[at] } by {
      same_names_give_same_grower(row, named[at], named_again[at], known, later)
    }
  }

  taken_rows_stay_taken(without_duplicates(named), first.wines, later, choices)
}

// Pasting a list a second time leaves the book just as the first paste left it.
pub proof fn second_paste_changes_nothing(
  book: Book,
  pasted: [Row],
  choices: Choices,
  once: Book,
  twice: Book,
) {
  require have_own_keys(book.cellar.wines)
  require identical(with_list(book, pasted, choices), once)
    and identical(with_list(once, pasted, choices), twice)
  claim identical(twice, once)

  (known, later) = (book.cellar.wines, once.cellar.wines)
  same_rows_change_nothing(
    known,
    pasted,
    choices,
    paste_rows(known, pasted, choices),
    later,
    paste_rows(later, pasted, choices),
  )
}

proof fn shelving_leaves_the_rest(wines: [Wine], shelved: [Wine], choices: Choices) {
  require shelved.size == wines.size and not choices.restores_prices and have_own_keys(wines)
  require every at, wine in shelved { wine.is_reshelved(wines[at]) }

  claim have_own_keys(shelved) and are_as_left(shelved, wines, choices)
}

// Nor does it undo the prices that were shelved in between, unless that's asked for.
pub proof fn paste_after_shelving_changes_nothing(
  book: Book,
  pasted: [Row],
  choices: Choices,
  once: Book,
  shelved: Book,
  again: Book,
) {
  require have_own_keys(book.cellar.wines) and not choices.restores_prices
  require identical(with_list(book, pasted, choices), once) and identical(once.shelved(), shelved)
  require identical(with_list(shelved, pasted, choices), again)
  claim identical(again, shelved)

  (known, later) = (book.cellar.wines, shelved.cellar.wines)
  prove identical(shelved.recipe, once.recipe)
  prove every step in shelved.recipe.steps { step.is_spelled_as(later) } by {
    recipe.spelling_goes_by_growers(step, once.cellar.wines, later)
  }

  (first, second) = (paste_rows(known, pasted, choices), paste_rows(later, pasted, choices))
  shelving_leaves_the_rest(once.cellar.wines, later, choices)
  prove are_as_left(later, first.wines, choices)
  same_rows_change_nothing(known, pasted, choices, first, later, second)
  prove second.wines == later
}
