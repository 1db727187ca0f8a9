# Ardoise

Ardoise turns growers' case prices into shelf prices, for a French wine merchant. You paste the
growers' lists and your current prices. It adds freight, margin and tax, rounds to an attractive
ending, and keeps related wines in order. You get a new list, and labels for the prices that moved.

It's a web page with no server, and it keeps your cellar in the browser. It's written in Stet, whose
pages are experimental.

## Run it and reprice a list

Run `stet run --watch` in this folder, and open http://127.0.0.1:8080. That needs Node 22.15 or later.
The page opens on an example cellar, and you can undo any change to the cellar or its steps.

Click "Paste costs", and paste this list. Its costs are before tax, and its last column has today's
shelf prices.

```
Domaine;Vin;Colisage;Prix HT carton;Prix actuel
Roux;Morgon 2025;6;63,00;19,50
Roux;Fleurie 2025;6;67,20;20,00
Roux;Gamay 2025;12;69,60;11,50
Roux;Morgon 2025;1 magnum;22,50;
```

The preview shows what each line would do, and here all four are "New". Click "Use 4 lines". They
replace the example's wines, and are priced by its steps.

| Wine | Landed cost | Today | New price |
|-|-|-|-|
| Gamay 2025 | 6,25 € | 11,50 € | 11,50 € |
| Morgon 2025 | 10,95 € | 19,50 € | 21,50 € |
| Fleurie 2025 | 11,65 € | 20,00 € | 22,50 € |
| Morgon 2025 · Magnum | 23,40 € | – | 43,00 € |

A bottle of Morgon costs 10,50 €, and 0,45 € more for carriage. A margin of 38 % and tax of 20 % take
that to 21,21 €, whose closest ending is 21,50 €. The steps ask 11,90 € for the Gamay, but it's "Held",
since a change of under 0,50 € isn't worth a label. So the "Labels" tab has three.

| Grower | Wine | Format | By the liter | Price |
|-|-|-|-|-|
| Roux | Morgon 2025 | 75 cl | 28,67 €/L | 21,50 € |
| Roux | Fleurie 2025 | 75 cl | 30,00 €/L | 22,50 € |
| Roux | Morgon 2025 | Magnum 1,5 L | 28,67 €/L | 43,00 € |

Print them, and the list under "New list". Then click "Mark as shelved" and confirm, which makes the
new prices today's.

Your own lists may have costs, current prices or both, under French or English headings or none. On
the left of the page you can arrange the steps, and set the minimum margin, the size of change that's
too small to make, and how far a price may rise. Under "Ladders" you can list wines that have to climb
in price. Click a wine to open its sheet, where you can see its workings, lock its price, give it its
own minimum margin or merge it into another.

## What is proved and what is only tested

A rule that's proved holds for every cellar and every arrangement of the steps, in any run or paste
that finishes. A rule that's only tested has been tried on examples, some of them drawn at random.

The page's four main promises are proved, with a limit on rises or without one.

- No unlocked price is below its minimum margin, after rounding and in whole cents. Rounding can't hide
  a shortfall: with nothing rounded, a pack's takings pay the tax, the grower and every charge, and
  leave that margin.
- Each wine on a ladder keeps its gap over the one beneath it, or the lock in the way is named.
- Running the same costs again changes nothing. Once you click "Mark as shelved", another run with
  nothing changed moves no price.
- The labels are for just the wines whose price moved.

The proofs take a wine's cost and today's price as the page has them. Splitting a list and guessing
its columns are only tested, and a misread list can give a price that loses money. So check the columns,
and each line's cost and format, before you use a list. [Limits](#limits) has the layouts that are
known to be misread.

Each group of rules below says which of them are proved. That a run or a paste finishes without a fault
is only tested. So are saving, undo, the preview, the other reasons that are given for a price, and all
that the page draws or exports. It has only been tried in Chromium, and never on a real printer or with
a screen reader.

## The rules

### Prices, ladders and locks

A margin is the shop's share of the price before tax, or the *taux de marque*. When rules disagree,
locks come first, then the minimum margin, then ladders, then skipping a trivial change, and last the
ending. So a small change is made if a margin or a ladder needs it.

These rules are proved, in [pricing.stet](site/src/rules/pricing.stet),
[promises.stet](site/src/rules/promises.stet) and
[step_promises.stet](site/src/rules/step_promises.stet).

- A bottle's cost has every freight charge that's owed on it and no other, wherever its step stands.
  A charge is per 75 cl, per case, or a percentage of the cost. It's owed if it names no growers, or
  names the wine's grower in the wine's own spelling.
- Each step works on what the one before it left. The endings step takes the closest ending, or the
  next one up if you chose that. A step that comes after it isn't rounded again.
- A locked wine has exactly its locked price, even below its minimum margin.
- With no lock above it on its ladders, a wine gets the steps' price. If that's too low for its margin
  or a wine beneath it, it's lifted to the first ending that isn't. It keeps today's price instead just
  when that's high enough and the change would be trivial. If the endings are the last step, any such
  price that moves has its ending.
- Under a lock, a wine still gets the steps' price, or keeps today's for a trivial change, if that price
  is high enough and the steps' prices keep their gaps all the way up to the lock.
- Each lock that's named is in the way. No prices could keep the gap beneath it, along with the margins,
  the locks and the gaps beneath unlocked wines. The page gives the right lowest price for the wine
  beneath it, and names the right wine as the cause.

These are only tested.

- Where the steps' prices don't fit under a lock, it lowers the wines beneath it as far as their margins
  allow. If that leaves room for the order but not for the gap, the order is kept and the lock is still
  named.
- A lock that's below its minimum margin is flagged.
- Ladders that contradict each other are refused, which is checked on every change. Any others are
  accepted, apart from the case in [Limits](#limits).

### The limit on rises

"Raise by at most" is a percentage of today's price, from 0 to 100, and empty means no limit. A wine's
limit is today's price plus that, rounded down to the cent, and a price may be exactly at it. The limit
can cap a price that the rules above give, or keep today's in its place, but it comes last when rules
disagree. It doesn't apply to cuts, to locked prices, or to a wine with no price today.

These rules are proved, in [cap_promises.stet](site/src/rules/cap_promises.stet).

- A "Capped" wine is never above its limit or below today's price. The uncapped price that's given for
  it is its price with the field empty.
- With no lock above it, a wine that would pass its limit takes the highest ending within it, whichever
  way you round, if that's high enough for its margin and ladders. If today's price is high enough too,
  it keeps that instead when the ending is no higher, the rise to it is trivial, the wine is held, or
  the page remembers shelving it in place of that rise.
- An unlocked wine only passes its limit if today's price, and every ending beneath its new one, is too
  low for its margin or a wine beneath it.
- A limit makes no price higher than it is with the field empty. The proof leaves out a cellar in which
  your last shelving kept some wine from being cut.
- A wine that's "Held" with the field empty is held with a limit, even if the wine that lifts it is
  capped, so long as its price still clears the wines beneath it.
- A wine that you shelve as "Capped" only rises again if today's price changes, if you raise or empty
  the limit, or if its minimum margin, a ladder or its own lock needs that. It can also rise once its
  cost per bottle, or the price that the steps and ladders ask for, is higher than at that shelving.
- No paste or later shelving makes the page forget that shelving, while today's price stays and the
  limit is no higher. So a lock, a lower "Skip changes under", a lower cost or a new vintage doesn't by
  itself let the wine rise.

These are only tested, as is which price a capped wine takes under a lock, or with no ending within its
limit.

- A wine that passes its limit takes the first ending that's high enough. It says "Margin floor" or
  "Lifted", and its sheet names the limit. Once it's shelved, it stays as a capped wine does.
- The limit never lowers the wine beneath, and a wine above a capped one only has to clear the capped
  price.
- A shelving is remembered through a reload and a backup, and the wine does rise from today's price for
  the reasons above. So raise the limit or empty the field to finish a rise in a year when the cost
  doesn't move. A cut is still made.
- If a wine is shelved as "Capped" several times at one price, it's the highest of those costs and
  asked-for prices that has to be passed, and the last of those limits.
- A wine that was shelved as "Held" above a capped one isn't cut until its cost, or the price that's
  asked for, changes.

### Pasting

A wine is known by its grower, name and format, whatever their case and accents, so a magnum is a wine
of its own. Which spellings count as one name, and which words as a vintage, is only tested.

These rules are proved, in [entries.stet](site/src/paste/entries.stet),
[pasting.stet](site/src/paste/pasting.stet), [promises.stet](site/src/paste/promises.stet) and
[findings.stet](site/src/paste/findings.stet). The proofs start from a list that's been split into cells,
with a role for each column, and they take a linked line by your name for it.

- A line's costs are those in its cells, and none goes missing unless the line has another or is shown
  as left out. The pack's cost is used if its count is known, since cases are discounted. Next comes a
  bottle's, and last one that doesn't say what it's for, which is only used for a single bottle. A cost
  is divided by a count only if it's given as the pack's.
- A paste keeps every wine, with its lock, its own minimum and its ladders, unless you have it clear the
  example first. It takes no freight charge off a wine.
- A wine changes only for a line that's about it, and the preview is given every wine that changes.
- A wine keeps its pack if its line gives none, as does a vintage that takes over from it. The proof
  stops at a million euros a pack, which is the most that one can cost.
- A cost only reaches a wine whose grower is named for its line, by the list, by a link or by you.
- In a list that names its growers, each cost that was read comes in, unless its vintage is outdated.
  A wine that's listed twice takes the dearer cost, not counting freight. With "Add wines that I don't
  have" off, this goes for the wines that you have, and no wine is added.
- A paste renames a wine only to a later vintage, and never past one that you have. While "A new vintage
  replaces the last" is on, it adds no vintage that's outdated, which means that you have a later one
  than any that was read from the list.
- The shelf price that was last pasted for a wine doesn't replace one that has been set since, whatever
  the line's cost or vintage, unless you tick "Go back to this list's shelf prices".
- A line is marked "To check" if, per bottle, the cheaper of its cost and the one that it replaces is
  under three quarters of the dearer, with nothing rounded.
- Pasting the same list again, with the same choices, changes nothing. That holds after its prices are
  shelved too, unless you ask to go back to the list's. The proof is for a cellar that has no wine twice,
  and no paste puts one in twice. Only a backup that was edited by hand can, and that case is tested.

These are only tested, as are finding a column's cell, reading an amount, a count, a name or a format,
telling which lines give no pack, and that a good line isn't left out.

- A line's grower is the one in its grower's cell, or else the last one above it, or else the one that
  you give. A title isn't read as a grower, so growers that are given only as titles are pasted one at a
  time. A new wine gets its grower's freight however the list spells him.
- A line that has a cost and no grower is left out until you give one. A line that only has a shelf
  price finds its wine by name.
- Any shelf price but the one last pasted is believed, since only the latest is remembered. A line that
  has none leaves today's alone.
- A newer vintage takes over the last one's price, lock and ladders, unless the list has both or you
  turn that off. If its price doesn't move, it gets no label. It comes in as a new wine if the list brings
  several new vintages, or lacks several of yours.
- A line that can't be read gives no vintage, so 2025 takes over from a 2024 whose line says "épuisé".
  A line that only has a shelf price does give one.
- The line for an outdated vintage is left out, and its note names yours. With "A new vintage replaces
  the last" off, it comes in as a new wine.
- With "Add wines that I don't have" off, a line that would be new is left out, and can still be linked.
  A vintage that takes over isn't new. The choice is on again for the next list.
- A line gives no pack if its cost isn't given as a pack's and it has no number of bottles. A format
  alone isn't a number, but the pack that you give for the list is, on the lines that take it. With no
  pack, a new wine is a single bottle, as is one whose pack would cost over a million euros.
- A line that's ambiguous, such as "1,234" or a case with no count, is left out with the reason. So is
  one whose cost says "TTC", or whose shelf price says "HT".
- A line is also "To check", each time that it's pasted, if its pack's cost is used and fails that same
  test of three quarters against its own bottle's cost. So is a new or changed line if a bottle costs
  under 2 €, or its shelf price is under 1,25 times that cost or over six times it. Where two costs are
  far apart, the note gives both. A marked line is still used with the rest.
- The preview names your wines that get no cost, for each of your growers who has a cost in the list,
  even one that isn't used. A line that can't be read gives no cost.
- A paste never repairs a wine that was saved wrongly.

### Links and merges

A link says that a list's name for a grower or a wine means one of yours. A merge makes one wine of two
that you have.

These rules are proved, in [links.stet](site/src/paste/links.stet),
[link_changes.stet](site/src/paste/link_changes.stet) and [doubles.stet](site/src/paste/doubles.stet).

- A link changes only a line's grower and name, and the line is then pasted as if it were spelled your
  way. A linked wine becomes yours, in the line's vintage if yours has one, and otherwise with none.
- Only a link that was remembered, or made in the preview, is used or saved.
- A name that you have, in any vintage, wins over a link, which waits until that name is gone.
- A merge loses neither wine's lock nor any place on a ladder. It changes no other wine, and never makes
  a wine that you have besides. A merge that's refused changes nothing.

These are only tested, as is that the links spell a list the same way when it's pasted again.

- A grower that you don't have can be linked to one of yours, once for all his lines. A list that names
  no growers uses no links until you give its grower.
- A line that's none of your wines, in any vintage, can be linked to one of the same grower and format.
  If it has no vintage, it can only be linked to a wine that has none.
- A name with a vintage and the same name without one count as two, like a Champagne's "Brut" and
  "Brut 2018". So "Cornas 2022" can be linked to your "Cornas", and each needs its own link.
- A link is suggested if two names fit. They fit if they're the same without their vintage and the words
  Domaine, Dom, Château, Ch and Cuvée, with St, Ste, VV and GC read as Saint, Sainte, Vieilles Vignes and
  Grand Cru. If no wine fits, the line is tried without its Rouge, Blanc or Rosé.
- Nothing is suggested if several of your names fit, or if another name in the list fits the same wine.
  That may be your own spelling, a linked line, or a line whose cost is "épuisé". Vintages of one name
  count once, and two spellings of one grower are both suggested.
- A line with a suggestion is "To check", and nothing is linked until you click. "Accept all suggestions"
  links the growers first, and then takes what's suggested for their wines.
- Links are saved and undone with the paste, go into backups, and serve later vintages. Only those that
  the list uses are saved. If you unlink a remembered one in the preview, it's forgotten once the list is
  used, and a wine's sheet can forget its own and its grower's. A link also goes when you no longer have
  its grower, or its wine in any vintage.
- A wine can be merged into another of the same format. That's refused, with the reason, if they're
  locked at different prices, share a ladder, would make ladders contradict each other, or would become
  a third wine that you have.
- The wine that stays keeps its grower and name. Of two different vintages it takes the later, with that
  one's cost. Otherwise it takes the other's cost only if that's dearer per bottle.
- It takes the other's shelf price, lock and own minimum where it has none, and all its links. The
  other's grower and name become a link to it, which says nothing about that grower's other wines. A link
  from a name with no vintage is dropped if the wine that stays has one.
- It remembers the last pasted price of the wine whose shelf price it has, or else the other's. It also
  remembers either wine's shelving under a limit at that price, or of two, the one with the dearer cost.

### How a list's columns are read

What each column holds is guessed from its heading, and you can change any of them. It's proved that a
format's column gives a wine of that format, and the rest of this is only tested.

- Cells may be set apart by tabs, semicolons, commas or runs of spaces. With spaces, a line that has an
  empty cell is read by where its cells stand, and is left out if the lines don't line up. A "-" is an
  empty cell, and a ditto mark or "idem" is the cell above.
- A paste is read by its first headings, which may come again, as on a new page. Lines under other
  headings are left out, to be pasted by themselves. So are lines under a row that's just a format, such
  as "MAGNUMS", unless they give a format other than 75 cl or a title "Bouteilles" comes between.
- A row that has a count of bottles in the pack's column is a wine, and never other headings. If its cost
  is words, such as "Prix à venir", it alone is left out. The first headings may still have a count
  there, if one of them is only a word such as "Vin" or "Domaine". A row with a name, and just
  "Bouteille" or "Magnum" in that column, is a wine too, unless it has such a heading or says "HT" or
  "TTC".
- Only Prix actuel, Prix de vente, Prix de vente actuel, PV, Current price and Shelf price start as
  today's shelf price, with or without "TTC", "bouteille" and signs. Any other heading that looks like a
  selling price starts as "Ignore", as does a case's price that says "TTC", and each amount after the
  first in a list with no headings.
- A heading with the word PVC, PPC, public, caveau or particulier starts as "Ignore", since it's the
  grower's advice or his own price to the public.
- A number of cases starts as "Ignore". That's a heading that says cartons, caisses, cases or packs, and
  has no word for bottles. It's also one with Nb, Nbr, Nbre, Nombre, Qté, Quantité or Stock and a word for
  a case, such as colis or carton, unless it has "par", "/" or a word for bottles.
- A column that would start as "Ignore" starts as "Bottle volume" if more than half of its filled cells
  are just a volume with its unit, such as "37,5 cl", and no other column has that role. Of two such
  columns, the first is taken.
- A cost column that names 37,5 cl, 50 cl, 62 cl, 1 L, 1,5 L or 3 L gives the cost of one bottle of that
  format, and each filled cell is a wine of its own. "Prix HT magnum" and "Prix HT Mg" are such columns,
  though "Mg" is only read in a heading.
  - The line's pack, shelf price and other costs stay with the format that the line gives, or with 75 cl
    if it gives none. If that format has its own column filled too, that cost is used, and the line's
    other cost is shown as left out.
  - A heading starts as "Ignore" if it names such a format and a case, several formats, another volume,
    or a price by the liter. So does a shelf price or a pack count for such a format. A format's name
    that the page has never heard of isn't noticed.
- The page asks if a cost doesn't say whether it's for a bottle or for the pack, and its line has a pack
  of more than one. No line can be used until you answer. That covers "Prix HT", a heading that names
  both, a list with no headings, and a pack that you gave.
  - One click answers for the whole list, as does choosing what the column is. So a column that mixes
    the two has to be pasted as two lists.
  - The answer lasts while you change, add or remove a line. You're asked again once the list is used, or
    when several lines change at once, as when another list is pasted over it or beneath it. A list of
    one line counts as another if several of its cells change at once.
  - A line needs no answer if it also has a bottle's or a pack's cost in a column that says so. Beside a
    column for another format, "Prix HT 75 cl" says that it's for a bottle.
- A pack's count and format come from its line, even under a heading such as "carton de 6 x 75 cl", and
  a line whose count isn't the heading's is left out.
  - Where the heading of the pack's cost says carton, caisse or case, a format alone gives no count,
    whether it's "Bouteille", "75 cl" or a "magnum" in the name. The line takes the pack that you give
    for the list, and without one its pack's cost isn't used. "1", "1 magnum" and "unité" are counts.
  - Under any other heading, such as "Prix HT du colis", "Bouteille" or "Magnum" is one bottle.
- A line's format may be in its name, as in "magnum", "demi-bouteille" or "150 cl". "Demi" alone isn't
  taken for one, and a name such as "Mathusalem" is a cuvée's. A line that gives a volume that no known
  bottle has is left out.
- A column headed Couleur, Colour or Color is part of the wine's name, unless the name already has that
  word, and "Mill." is a vintage. A wine that was saved without its colour or vintage isn't renamed, so
  such a list adds new wines beside it, unless you link them.
- If a line is left out as a repeat, and differs from the one that's used in an ignored column, its note
  names that column. Set it to "Wine" to make it part of the name. The same goes for a vintage that isn't
  a four-digit year. Only the lines of one list are compared.

## Limits

These lists give a wine the wrong cost. The line is marked "To check" if that's far enough from the
cost that it replaces, so a smaller mistake, or one in a new wine, may have no mark.

- A price with tax is taken for a cost if its heading says "TVA incluse" or "inc VAT", and not "TTC".
  Set it to "Ignore".
- "Marge HT bouteille" is taken for the cost, ahead of "Prix d'achat HT". Set it to "Ignore".
- A second row of headings, such as "37,5 cl;75 cl;150 cl" or "TTC", is passed over, and the wines
  beneath it are still used. Make the two rows one.
- A ditto mark is read as an empty cell after a line that has no figure or after repeated headings, and
  a curly one isn't known. In the format's column that means 75 cl, as does a merged cell. Write the
  format on each line.
- Two ditto marks on one line can move its later cells a column to the left. Write "idem" instead.
- A format's title isn't noticed if its row has the grower's name too, or more words, as in
  "NOS MAGNUMS". Give each line its format.
- In a "Format" column that's in liters, 3 is read as a case of three bottles. Head it "Format (L)".
- Volumes with no unit are passed over under a heading such as "Cont.". Set it to "Bottle volume".
- A number of cases is taken for the pack if its heading also has "par", "/" or a word for bottles, as
  "Nb colis (6 bouteilles)" does. Set it to "Ignore".

These lists are misread in other ways.

- "Cuvée Magnum Opus" is read as a magnum of "Cuvée Opus".
- A 3 L bag-in-box is labelled "Jeroboam".
- A page's footer, such as "Domaine Roux;Tarif 2027;Page 1", can be taken for other headings, which
  leaves out the lines beneath it. Take it out.
- A title that stands in the grower's column, such as "CRUS", becomes the grower of the lines beneath
  it that name none.
- A second list whose headings have a count in the pack's column, such as "Carton de 6", isn't
  noticed, so its lines are read by the first list's headings. Paste it by itself.
- A "Prix à venir" line with no count, whose pack is empty or just "75 cl", can be taken for other
  headings. The lines beneath it are then shown as left out. Take that line out.
- In a list with "Prix HT carton", choosing "Case of 6" also applies to a "Magnum" line, even one that
  only has a bottle's cost. Write "1 magnum" for a single one.

These prices and refusals may surprise you.

- A merge can drop the freight of the double's grower. The wine that stays only pays its own grower's
  charges, even if it takes the double's cost.
- A dearer cost can give a lower price, where it crosses into a band that has a lower margin. With the
  example's steps, a case of six gives 29,00 € at 87,00 €, and 27,00 € at 87,60 €.
- The wines on each side of a lock that blocks a ladder can be out of order. The lock is named, but the
  wine above it only has to clear the locked price, and may be cheaper than the wine beneath.
- If you paste or type the new prices as today's, in place of "Mark as shelved", a capped one can rise
  again.
- A wine that's locked low can be refused a place on a second ladder, though one would fit. Unlock it
  while you add it.
- Earlier versions only remembered a capped price if the next run would have moved it. Any other that
  they shelved can still rise, until it's shelved as "Capped" again.

## The code

`stet test` runs the tests, of which the page's need Chromium. `stet prove` proves the claims, and
`stet release` writes the site to site/dist.

In site/src, rules/ works out the prices and paste/ reads lists, and neither knows about the page.
store.stet has what's saved, and views/ draws it.

| To find | Start at |
|-|-|
| A whole run of prices | `Book.reprice`, in rules/pricing.stet |
| What a wine remembers of a shelving | rules/restraint.stet |
| Where to add a heading | paste/headings.stet, or paste/words.stet for a case or a bottle |
| What a column starts as | paste/roles.stet |
| How a line is read | `Reading.items_in`, in paste/entries.stet |
| The steps of a paste | `paste_rows`, in paste/pasting.stet |
| What's "To check" | paste/findings.stet |

A file whose name ends in promises.stet, proofs.stet or terms.stet is only for the prover. Tests are
beside what they test, and are named for it. They share helpers.tests, rules/samples.tests and
paste/fixtures.tests, and store.tests opens the data that earlier versions saved.

The page uses Stet's data table, sortable lists, undo, dialogs, toasts, tabs, menus, tooltips,
comboboxes, shortcuts, file button and icons. It leaves extra/panes, since the steps have one useful
width and fold away in a narrow window. It leaves the data table's editable grid, since a new price
is worked out and not typed. The printed list and the labels are set as documents, and not as tables.
A list's growers are sentences too, with the data table's page buttons.
