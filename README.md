# Ardoise

Ardoise turns growers' case prices into shelf prices, for a French wine merchant. It's a web page
with no server, and keeps its data in the browser. It's written in Stet, whose pages are
experimental, and it has only been tried in Chromium.

    stet run --watch    # serves it at http://127.0.0.1:8080, and needs Node 22.15 or later
    stet test           # the page's tests also need Chromium
    stet prove
    stet release        # writes the site to site/dist

## Using it

It opens on an example cellar, and every change to the cellar or its steps can be undone.

1. **Paste** costs, current prices or both, with French or English headings or none. A list may mix
   bottles, magnums and cases. You see what each line would do before you use it.
2. **Arrange the steps** for freight, margin, tax and price endings. Under them are the minimum
   margin, and the size of change that's too small to make.
3. **Build ladders** of wines that have to climb in price. Open a wine to see its workings, lock its
   price or give it its own minimum.
4. **Print** the new list, and labels for the prices that moved. Then mark them as shelved, which
   makes them today's prices.

## The rules that it keeps

These are proved for every cellar and every arrangement of the steps, for any run that finishes.
The main claims are in [pricing.stet](site/src/rules/pricing.stet) and
[promises.stet](site/src/rules/promises.stet).

- **No unlocked price is below its minimum margin,** after rounding and in whole cents. A locked wine
  has exactly its locked price. A bottle's share of its case and of each freight charge is rounded
  up, and its price before tax is rounded down, so rounding can't hide a shortfall. Which charges
  apply to a wine, and adding them up, are only tested.
- **Every ladder keeps its order and its gap, or the lock in its way is named.** No lock is named
  while some choice of prices could keep every margin, lock and ladder. Ladders that contradict each
  other are refused, which is checked on every change. That no others are refused is only tested.
- **Running the same costs again changes nothing.** Once the new prices are shelved, another run
  moves none of them. That pasting the same list again leaves the wines as they were is only tested.
- **A run's labels are for just the wines whose price moved.**

One rule about pasting is proved, in [entries.stet](site/src/paste/entries.stet): **a cost is divided
by a pack's count only if it's given as the pack's cost,** and then it is whenever the count is known.
Telling which column gives the pack's cost, by its heading or by your answer, is only tested. So are
reading the count, and which format a cost goes to.

The rest is only tested: that a run finishes without a fault, that a price follows the steps and gets
its ending when nothing is in the way, which changes are trivial, the reason that's given for a price,
the rest of reading pasted lists, saving, and all that the page draws or exports. Nothing has been
tried on a real printer, or with a screen reader.

## What was decided

The brief leaves these open.

- A margin is the shop's share of the price before tax (the *taux de marque*). All freight counts as
  cost, wherever its step stands. Freight is per 75 cl, per case, or a percentage of the cost.
- When rules disagree, locks come first, then the minimum margin, then ladders, then skipping a
  trivial change, and last the ending. So a small change is made if a margin or a ladder needs it.
- A ladder lifts its upper wine. Under a lock it lowers the wines beneath, as far as their margins
  allow. If that leaves room for the order but not for the gap, the order is kept and the lock is
  still named. A lock that's below its minimum margin is flagged, and kept.
- A wine is known by its grower, name and format, whatever their case and accents, so a magnum is a
  wine of its own. One that's listed twice takes its dearer cost. A paste never removes a wine.
- A newer vintage takes over the last one's price, lock and ladders, unless the list has both or you
  turn that off. If its price doesn't move, it gets no label.
- If a line is pasted again unchanged, its old shelf price doesn't replace the one that has been set
  since, unless you ask for that.
- A line that's ambiguous, such as "1,234" or a case with no count, is left out with the reason. A cost
  that looks like a bottle's taken for a case's is marked to check.

## How a list's columns are read

What each column holds is guessed from its heading, and you can change any of them.

- **A cost column that names a format other than 75 cl,** such as "Prix HT magnum" or "Prix HT 37,5 cl",
  gives the cost of one bottle of that format, and each filled cell is a wine of its own. The formats
  are 37,5 cl, 50 cl, 62 cl, 1 L, 1,5 L and 3 L.
  - The line's pack, shelf price and other costs stay with the format that the line gives, or 75 cl
    if it gives none. If that format has its own column filled too, that cost is used, and the line's
    other cost is shown as left out.
  - A heading starts as "Ignore" if it names such a format and a case, several formats, another
    volume, or a price by the liter. So does a shelf price or a pack count for such a format. A
    format's name that the page has never heard of isn't noticed.
- **If a cost column doesn't say whether it's for a bottle or for the pack,** and a line with such a
  cost has a pack of more than one, the page asks, and no line can be used until you answer. That
  covers "Prix HT", a heading that names both, a list with no headings, and a pack that you gave.
  - One click answers for the whole list, as does choosing what the column is. So a column that mixes
    the two has to be pasted as two lists.
  - The answer lasts while you change, add or remove a line. You're asked again once the list is
    used, or when several lines change at once, as when another list is pasted over it or beneath it.
    A list of one line counts as another if several of its cells change at once.
  - Such a line needs no answer if it also has a bottle's or a pack's cost in a column that does say,
    and that cost is used. Beside a column for another format, "Prix HT 75 cl" says that it's for
    a bottle.
  - A pack's count and format come from its line, even under a heading such as "carton de 6 x 75 cl".
- **A column headed Couleur, Colour or Color is part of the wine's name,** unless the name already has
  that word, and "Mill." is a vintage. A wine that was saved without its colour or vintage isn't
  renamed, so such a list adds new wines beside it.
- **If a line is left out as a repeat, and differs from the one that's used in an ignored column,** its
  note names that column. Set it to "Wine" to make it part of the name. The same goes for a vintage
  that isn't a four-digit year. Only the lines of one list are compared.

## The code

In site/src, rules/ works out the prices and paste/ reads lists, and neither knows about the page.
store.stet has what's saved, and views/ draws it. Each file's tests are beside it.

The page uses Stet's data table, sortable lists, undo, dialogs, toasts, tabs, menus, tooltips,
comboboxes, shortcuts, file button and icons. It leaves extra/panes, since the steps have one useful
width and fold away in a narrow window. It leaves the data table's editable grid, since a new price
is worked out and not typed. The printed list and the labels are set as documents, and not as tables.
