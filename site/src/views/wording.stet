// The words for what the rules decided.
import ../rules/money { euros, percent }
import ../rules/pricing { Conflict, Line }
import ../rules/recipe { Recipe, Step }
import ../rules/wine { Wine, describe_pack }

pub table Status | label: Str {
  steps          | "By the steps"
  held           | "Held"
  capped         | "Capped"
  floor          | "Margin floor"
  lifted         | "Lifted"
  lowered        | "Lowered"
  locked         | "Locked"
  thin           | "Locked, low margin"
}

pub fn status_of(line: Line) -> Status {
  match line.reason {
    :steps => :steps
    :held(_) | :still_held => :held
    :capped(_) | :still_capped(_) => :capped
    :floor | :past_limit(_, none) => :floor
    :above(_) | :past_limit(_, some(_)) => :lifted
    :under(_) => :lowered
    :locked => if line.price < line.floor { :thin } else { :locked }
  }
}

pub fn explain(line: Line) -> Text {
  match line.reason {
    :steps => "This is the price that your steps ask for."
    :held(ideal) => "Left as it is, since a move to {euros(ideal)} is too small for a new label."
    :capped(uncapped) =>
      "Capped by your limit on rises. Without it, the price would be {euros(uncapped)}."
    :still_capped(uncapped) => "Capped, since it was shelved at this price, and its cost is no higher. Without your limit, the price would be {euros(uncapped)}."
    :still_held => "Left as it is, since it was held at this cost when the prices were shelved."
    :past_limit(limit, none) => "Above its limit of {euros(limit)}, since no ending within that keeps the minimum margin, which needs {euros(line.floor)}."
    :past_limit(limit, some(lower)) => "Above its limit of {euros(limit)}, since no ending within that keeps its gap over {lower.title()} on its ladder."
    :floor => "Raised, since the minimum margin needs at least {euros(line.floor)}."
    :above(lower) => "Lifted, to stay above {lower.title()} on its ladder."
    :under(upper) => "Lowered, to stay under {upper.title()}, which is locked."
    :locked if line.price < line.floor =>
      "Locked below its minimum margin, which needs {euros(line.floor)}."
    :locked => "Locked, so no rule moves it."
  }
}

pub fn name_lock(conflict: Conflict) -> Text {
  lock = conflict.lock
  "{lock.title()} ({lock.grower}) is locked at {euros(lock.lock else panic("only a lock blocks a ladder"))}."
}

pub fn explain_conflict(conflict: Conflict) -> Text {
  (lower, foot) = (conflict.lower.title(), conflict.foot)
  lowest = euros(conflict.lowest)
  if conflict.lower.lock is not none { return "Beneath it, {lower} is locked at {lowest}." }

  cause = if foot.lock is some(price) {
    "while {foot.title()} is locked at {euros(price)}"
  } else if foot.id == conflict.lower.id {
    "and keep its minimum margin"
  } else {
    "while {foot.title()} keeps its minimum margin"
  }

  "Beneath it, {lower} can't go under {lowest} {cause}."
}

// A step, with the setting that it has for this wine.
pub fn describe_step(step: Step, recipe: Recipe, wine: Wine) -> Text {
  match step {
    :freight(freight) => freight.name
    :margin => "Margin of {percent(recipe.margins.at(recipe.landed_cost(wine)))}"
    :tax => "Tax of {percent(recipe.tax)}"
    :endings => "Price ending"
  }
}

// What the grower charges, as in "63,00 € / case of 6".
pub fn describe_cost(wine: Wine) -> Text {
  "{euros(wine.cost.amount)} / {describe_pack(wine.cost.count, wine.format)}"
}
