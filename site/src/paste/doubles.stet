// A wine that came in under another spelling is a double. This merges it into the one that stays.
import ../rules/cellar { Cellar, Ladder }
import ../rules/money { Amount }
import ../rules/restraint { after_merge }
import ../rules/wine { Wine }
import ./keys { wine_key }
import ./links { NameLink, leading_to }
import ./names { Name, wine_name }
import ./repeats { covers, is_dearer }

pub type Refusal =
  | not_two_wines
  | other_format
  | locks_differ(double: Amount, kept: Amount)
  | share_ladder(name: Text)
  | ladders_contradict
  | third_wine(Wine)

// `wine` is the one that stays, as it now is.
pub data Merged { wine: Wine, cellar: Cellar, links: List<NameLink> }

spec fn keeps_places(before: Ladder, after: Ladder, double_id: Int, kept_id: Int) -> Bool {
  after == Ladder { ..before, rungs: after.rungs }
    and after.rungs.size == before.rungs.size
    and (every at, id in before.rungs {
      after.rungs[at] == if id == double_id { kept_id } else { id }
    })
}

pub fn merge_double(cellar: Cellar, links: [NameLink], double_id: Int, kept_id: Int) -> Merged {
  // Neither wine's lock is lost, and no other wine changes.
  claim if succeeds {
    result.wine.id == kept_id
      and result.cellar.wines.has(result.wine)
      and (every wine in cellar.wines {
        if wine.id == double_id or wine.id == kept_id {
          wine.format == result.wine.format and (wine.lock is none or wine.lock == result.wine.lock)
        } else {
          result.cellar.wines.has(wine)
        }
      })
  }

  // The double is gone, and the wine that stays isn't one that she had besides.
  claim if succeeds {
    every wine in result.cellar.wines {
      wine.id != double_id
        and (wine == result.wine
          or (cellar.wines.has(wine) and wine_key(wine) != wine_key(result.wine)))
    }
  }

  // Each place on a ladder has the wine that it had, or the one that took the double's place.
  claim if succeeds {
    result.cellar.ladders.size == cellar.ladders.size
      and (every at, ladder in cellar.ladders {
        keeps_places(ladder, result.cellar.ladders[at], double_id, kept_id)
      })
  }

  double = cellar.wine(double_id) else fail Refusal.not_two_wines
  kept = cellar.wine(kept_id) else fail Refusal.not_two_wines
  if double_id == kept_id { fail Refusal.not_two_wines }
  if double.format != kept.format { fail Refusal.other_format }
  if double.lock is some(theirs) and kept.lock is some(ours) and theirs != ours {
    fail Refusal.locks_differ(theirs, ours)
  }

  if cellar.ladders.first_where(it => it.rungs.has(double_id) and it.rungs.has(kept_id))
      is some(shared) {
    fail Refusal.share_ladder(shared.name)
  }

  wine = combined(double, kept)
  key = wine_key(wine)
  others = cellar.wines.filter(other => other.id != double_id and other.id != kept_id)
  if others.first_where(other => wine_key(other) == key) is some(third) {
    fail Refusal.third_wine(third)
  }

  ladders = cellar.ladders.map(ladder => Ladder {
    ..ladder,
    rungs: ladder.rungs.map(id => if id == double_id { kept_id } else { id }),
  })

  after = Cellar.of(others + [wine], ladders) else fail Refusal.ladders_contradict
  Merged {
    wine,
    links: leading_to(after.wines, handed_over(links, wine_name(double), wine_name(wine))),
    cellar: after,
  }
}

fn combined(double: Wine, kept: Wine) -> Wine {
  claim (result.id, result.grower, result.format) == (kept.id, kept.grower, kept.format)
  claim result.lock == (kept.lock else double.lock)

  // A bottle only gets cheaper than it was for either if their vintages differ.
  claim (covers(result.cost, kept.cost) and covers(result.cost, double.cost))
    or (wine_name(double).vintage() is some(a) and wine_name(kept).vintage() is some(b) and a != b)

  // If either was shelved under a limit at the price that stays, it's remembered for that cost.
  claim every either in [double, kept] {
    if either.restraint is some(theirs)
        and either.shelf == theirs.price
        and result.shelf == theirs.price {
      result.restraint is some(ours) and ours.price == theirs.price and ours.cost() >= theirs.cost()
    }
  }

  shelf = kept.shelf else double.shelf
  var wine = Wine {
    ..kept,
    shelf,
    // Remembering the double's pasted price keeps its list from replacing hers, if it comes again.
    pasted_shelf: if kept.shelf is none {
      double.pasted_shelf else kept.pasted_shelf
    } else {
      kept.pasted_shelf else double.pasted_shelf
    },
    restraint: after_merge(kept.restraint, double.restraint, shelf),
    lock: kept.lock else double.lock,
    min_margin: kept.min_margin else double.min_margin,
  }

  (theirs, ours) = (wine_name(double), wine_name(kept))
  if theirs.vintage() is some(year) and ours.vintage() is some(own_year) and year != own_year {
    if year > own_year {
      (wine.name, wine.cost) = (ours.with_vintage_of(theirs).wine, double.cost)
    }
  } else if is_dearer(double.cost, kept.cost) {
    wine.cost = double.cost
  }

  wine
}

// The double's links lead to the wine that stays, as does its own name.
fn handed_over(links: [NameLink], double: Name, kept: Name) -> List<NameLink> {
  own = NameLink.wine(double, kept)
  source = own.source()
  moved = links.filter(link => link.source() != source).map(link => match link {
    :wine(from, _) if link.target() == source => NameLink.wine(from, kept)
    else => link
  })

  moved + [own]
}
