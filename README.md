# Ardoise

Ardoise turns growers' case prices into shelf prices, for a French wine merchant. It's a web page
with no server, and keeps its data in the browser. It's written in Stet, whose pages are
experimental, and it has only been tried in Chromium.

    stet run --watch    # serves it at http://127.0.0.1:8080, and needs Node 22.15 or later
    stet test           # the page's tests also need Chromium
    stet prove
    stet release        # writes the site to site/dist

## Using it

It opens on an example cellar, and every change to the cellar or its steps can be undone.

1. **Paste** costs, current prices or both, with French or English headings or none. A list may mix
   bottles, magnums and cases. You see what each line would do before you use it, and can link a
   grower's spellings to your own.
2. **Arrange the steps** for freight, margin, tax and price endings. Under them are the minimum
   margin, the size of change that's too small to make, and how far a price may rise.
3. **Build ladders** of wines that have to climb in price. Open a wine to see its workings, lock its
   price, give it its own minimum or merge it into another.
4. **Print** the new list, and labels for the prices that moved. Then mark them as shelved, which
   makes them today's prices.

## The rules that it keeps

In this section, what's in bold is proved for every cellar and every arrangement of the steps, for any
run or paste that finishes. Each rule says where its proof stops. Bold in later sections is only for
emphasis.

The proofs take a wine's cost and today's price as the page has them. Guessing what a pasted column
holds is only tested, and a misread list can give a price that loses money. So before you use one,
check its columns and the cost and format that each line gets. [Limits](#limits) has the layouts that
are known to be misread.

### Prices

The main claims are in [pricing.stet](site/src/rules/pricing.stet),
[promises.stet](site/src/rules/promises.stet) and
[step_promises.stet](site/src/rules/step_promises.stet).

- **No unlocked price is below its minimum margin,** after rounding and in whole cents. A locked wine
  has exactly its locked price.
  - **A bottle's cost has every freight charge that's owed on it, and no other.** A charge is owed if
    it names no growers, or names the wine's grower in the wine's own spelling.
  - **Rounding can't hide a shortfall.** With nothing rounded, a pack's takings pay the tax, the
    grower and every charge, and leave the minimum margin.
- **Every ladder keeps its order and its gap, or the lock in its way is named.**
  - **Each lock that's named is in the way.** It's at the top of a step that's broken, and no prices
    could mend that step while keeping the margins, the locks and the steps that end at no lock. The
    lowest price that's given for the wine beneath it is right, and so is the wine that it's put down to.
  - Ladders that contradict each other are refused, which is checked on every change. That no other
    set of ladders is refused is only tested, and adding a wine to one can be: see "Limits".
- **A price follows the steps.** Each step works on what the one before it left, and the endings step
  takes the closest ending, or the next one up if you chose that. "Raise by at most" can cap the price
  that these points give, or keep today's in its place, as "Rises" says below.
  - **With no lock above it on its ladders, a wine gets the steps' price,** or if that's too low for its
    margin or a wine beneath it, the first ending that isn't. It keeps today's price instead just when
    that's high enough and the change would be trivial.
  - **Such a price has its ending whenever it moves,** if the endings are the last step.
  - **Under a lock, a wine still gets the steps' price,** or keeps today's for a trivial change, if that
    price is high enough and the steps' prices keep their gaps all the way up to the lock. Which price
    and ending it gets otherwise is only tested, though it keeps the rules above.
- **Running the same costs again changes nothing.** Once you click "Mark as shelved", another run with
  nothing changed moves no price, with a limit on rises or without. If you paste or type the new prices
  as today's instead, a capped one can rise again.
- **A run's labels are for just the wines whose price moved.**

### Rises

The claims are in [cap_promises.stet](site/src/rules/cap_promises.stet). The rules above for margins,
ladders and locks hold under any limit.

- **A capped wine is never above its limit, or below today's price.** It's never a locked or a new one.
  **The price that it would have had is its price with the field empty.**
- **With no lock above it, a wine that would go above its limit takes the highest ending within it,** if
  that's high enough for its margin and ladders. **If today's price is high enough too, it keeps that
  instead when the ending is no higher, the rise to it is trivial, the wine is held, or the page
  remembers shelving it in place of that rise.** Under a lock, or if no ending at all is within the
  limit, which price it takes is only tested.
- **An unlocked wine only goes above its limit if today's price, and every ending beneath its new one,
  is too low for its margin or a wine beneath it.**
- **A limit makes no price higher than it is with the field empty,** unless your last shelving kept
  some wine from being cut. The proof leaves out such a cellar.
- **A wine that's held with the field empty is held with a limit,** if its price still clears the wines
  beneath it.
- **A wine that you shelve as "Capped" only rises again if** today's price changes, you raise or empty
  the limit, its minimum margin, a ladder or its own lock needs that, or its cost per bottle or the
  price that the steps and ladders ask for is higher than at that shelving. **No paste or later
  shelving makes it forget, so long as today's price stays and the limit is no higher.** That a reload
  and a backup keep that memory is only tested, as is that the wine does rise for one of those reasons.

### Pasting

The main claims are in [entries.stet](site/src/paste/entries.stet),
[merge.stet](site/src/paste/merge.stet) and [promises.stet](site/src/paste/promises.stet). They start
from a list that's been split into cells, with a role for each column, and take a linked line by your
name for it.

- **A line's costs are those in its cells, and none goes missing unless the line has another or is
  shown as left out.** The pack's cost is used if its count is known, then a bottle's, and last one
  that doesn't say what it's for, which is only used for a single bottle. **A cost is divided by a
  pack's count only if it's given as the pack's.** A format's column gives a wine of that format.
  Finding a column's cell is only tested, as is reading an amount, a count, and a line's grower, name,
  format and shelf price. So is that the count agrees with the heading's, and that a good line isn't
  left out.
- **A paste keeps every wine, with its lock, its own minimum and its ladders,** unless you have it clear
  the example first. **It renames a wine only to a later vintage, and never past one that you have.
  It takes no freight charge off a wine.** That a later vintage does take over, and that a new wine
  gets its grower's freight however the list spells him, are only tested.
- **With vintages replacing each other, no paste adds a vintage of a wine if you already have a later
  one than any that was read from the list.** Which vintage the note names is only tested.
- **A cost only reaches a wine whose grower is named for its line,** by the list, by a link or by you.
  A line that has a cost and no grower is left out until you give the grower. One that only has a
  shelf price finds its wine by name. Which grower a line has is only tested: it's the one in its
  grower's cell, or else the last one above it, or else the one that you give. A title isn't read as a
  grower, so growers that are given only as titles are pasted one at a time.
- **In a list that names its growers, each other cost that was read comes in, or gives way to a dearer
  one for the same wine.** With "Add wines that I don't have" off, that's proved for the wines that you
  have, and **no wine is added.** In any list, **a wine changes only for a row that's about it, and keeps its
  pack if that row gives none,** up to a million euros a pack. Telling which rows give none is only
  tested.
- **A line is marked "To check" if, per bottle, the cheaper of its cost and the one that it replaces is
  under three quarters of the dearer,** with nothing rounded. **The preview is given every wine that a
  paste changes.** That it draws the mark, with a note that gives both costs, is only tested. A marked
  line is still used with the rest.
- **A shelf price that you've set is never replaced by the one last pasted,** unless you ask. That any
  other pasted price is believed, and that a line with no shelf price leaves today's alone, are only
  tested.
- **Pasting the same list again, with the same choices, changes nothing.** That holds after its prices
  are shelved too, unless you ask to go back to the list's. The proof is for a cellar that has no wine
  twice, and **no paste puts one in twice.** Only a backup that was edited by hand can, and that case is
  tested.

### Linking and merging

The main claims are in [links.stet](site/src/paste/links.stet) and
[doubles.stet](site/src/paste/doubles.stet).

- **A link changes only a line's grower and name. A linked wine becomes the one that its link leads
  to, in the line's vintage if yours has one.**
  The line is then pasted by the same code as any other, so it does what it would if spelled your way.
- **Only a link that was remembered, or made in the preview, is used or saved. None is used for a name
  that you have.** That the preview only makes one at your click is only tested.
- That a second paste changes nothing is proved for the lines as the links spell them. That the links
  spell them the same way the second time is only tested, on drawn cellars, links and lists.
- **A merge loses neither wine's lock nor any place on a ladder, changes no other wine, and never makes
  a wine that you have besides. A refused one changes nothing.** Which merges are refused and why, and
  the name, cost, shelf price, own minimum and links that the wine ends with, are only tested.

### Only tested

Besides those above, these are only tested: that a run or a paste finishes without a fault, the
other reasons that are given for a price, splitting a list and guessing its columns, which lines its
headings are meant for, which spellings count as one name and which words as a vintage, what's
suggested, which wines are named as getting no cost, the preview, saving and undo, and all that the
page draws or exports. Nothing has been tried on a real printer, or with a screen reader.

## What was decided

The brief leaves these open.

- A margin is the shop's share of the price before tax (the *taux de marque*). All freight counts as
  cost, wherever its step stands. Freight is per 75 cl, per case, or a percentage of the cost.
- When rules disagree, locks come first, then the minimum margin, then ladders, then skipping a
  trivial change, and last the ending. So a small change is made if a margin or a ladder needs it.
  The limit on rises gives way to all of these.
- A step that comes after the endings isn't rounded again, so it can leave a price with no ending.
- A ladder lifts its upper wine. Under a lock it lowers the wines beneath, as far as their margins
  allow. If that leaves room for the order but not for the gap, the order is kept and the lock is
  still named. A lock that's below its minimum margin is flagged, and kept.
- A wine is known by its grower, name and format, whatever their case and accents, so a magnum is a
  wine of its own. One that's listed twice takes its dearer cost, not counting freight. A paste never
  removes a wine, or repairs one that was saved wrongly.
- A newer vintage takes over the last one's price, lock and ladders, unless the list has both or you
  turn that off. It comes in as a new wine if the list brings several new vintages, or lacks several
  of yours. If its price doesn't move, it gets no label. A line that's left out keeps no vintage, so
  2025 takes over from a 2024 whose line says "épuisé".
- If you have a later vintage of a wine than any that a list gives, its lines for vintages that you
  don't have are left out, and the note names yours. With "A new vintage replaces the last" turned
  off, they come in as new wines. A line that can't be read gives no vintage, but one that only has a
  shelf price does.
- The shelf price that was last pasted for a wine doesn't replace one that has been set since,
  whatever the line's cost or vintage, unless you tick "Go back to this list's shelf prices". Any
  other is believed, since only the latest is remembered.
- If a line's cost isn't given as a pack's, and no number of bottles is given, a wine that you have
  keeps its pack, as does a vintage that takes over from it. A new wine is a single bottle. A format
  alone isn't a number, but the pack that you give for the list is, on the lines that take it. No
  pack can cost over a million euros, so a wine whose pack would becomes a single bottle.
- A line that has both a pack's cost and a bottle's takes the pack's if its count is known, since
  cases are discounted. If per bottle the cheaper is under three quarters of the dearer, the line is
  marked "To check" with both figures, each time that it's pasted. A bottle's cost is always used
  before one that doesn't say what it's for.
- A line that's ambiguous, such as "1,234" or a case with no count, is left out with the reason. So is
  one whose cost says "TTC", or whose shelf price says "HT". A new or changed line is marked
  "To check" if a bottle costs under 2 €, or its shelf price is under 1,25 times that cost or over six
  times it.

## The limit on rises

- **"Raise by at most" is a percentage of today's price,** from 0 to 100, and empty means no limit. A
  wine's limit is today's price plus that, rounded down to the cent. A price may be exactly at it.
- **A wine that would go above its limit is "Capped"** at the highest ending that's within it,
  whichever way you round. It keeps today's price if that ending is no higher, or the rise to it is
  trivial. Its sheet gives the price that it would have with the field empty.
- **Cuts, locked prices and wines with no price today aren't limited.** A wine that's "Held" without
  the limit is still "Held", even if the wine that lifts it is capped.

Your brief has three promises that a limit could break. Each is kept, and the limit gives way:

- **The minimum margin.** If today's price is under it, a capped wine takes its ending even for a
  trivial rise. If no ending within the limit keeps the margin, the wine goes above its limit, to the
  first ending that does, and never above what it would have had. It then says "Margin floor", and its
  sheet names the limit.
- **The ladders.** In the same way, a wine goes above its limit to keep its gap over the wine
  beneath, and says "Lifted". The limit never lowers the wine beneath. A wine above a capped one only
  has to clear the capped price.
- **Running the same costs again changes nothing.** So once a capped price is shelved, it doesn't
  climb by another step. The wine stays "Capped" at that price, through reloads, backups, locks, a
  lower "Skip changes under" and pastes of the same cost or a lower one, even for a new vintage. So
  does one that had to go above its limit. Cuts are still made.
  - It can rise again, from today's price, for the reasons under "Rises". So raise the limit or empty
    the field to finish a rise in a year when the cost doesn't move.
  - If it's shelved as "Capped" several times at one price, it's the highest of those costs and
    asked-for prices that has to be passed, and the last of those limits.
  - A wine that was "Held" above a capped one isn't cut by the next run either. It is once its cost, or
    the price that's asked for, changes.
  - A merged wine remembers this if either wine did, at the shelf price that it has. If both did, it
    remembers the one with the dearer cost.

## Links and merges

- **A grower that you don't have can be linked to one of yours,** once for all his lines.
- **A line that's none of your wines, in any vintage, can be linked to one of the same grower and
  format.** It's then read as your name with its own vintage. If your wine has no vintage, the line's
  is dropped, and a line with no vintage can only be linked to such a wine.
  - A name with a vintage and the same name without one count as two, like a Champagne's "Brut" and
    "Brut 2018". So "Cornas 2022" can be linked to your "Cornas", and each needs its own link.
  - A list that names no growers uses no links, until you give its grower.
- **A link is suggested if two names fit,** which is when they're the same without their vintage and
  the words Domaine, Dom, Château, Ch and Cuvée, reading St, Ste, VV and GC as Saint, Sainte, Vieilles
  Vignes and Grand Cru. If no wine fits, the line is tried without its Rouge, Blanc or Rosé.
  - Nothing is suggested if several of your names fit, or if another name in the list fits the same
    wine. That may be your own spelling, a linked line, or a line whose cost is "épuisé". Vintages of
    one name count once. Two spellings of one grower are both suggested.
  - A line with a suggestion is "To check", and is treated as if there were none until you accept.
    "Accept all" links the growers first, and then takes what's suggested for their wines.
- **Links are saved and undone with the paste,** go into backups, and serve later vintages. Only those
  that the list uses are saved. Unlinking a remembered one in the preview forgets it once the list is
  used, and a wine's sheet can forget its own and its grower's.
  - A link goes when you no longer have its grower, or its wine in any vintage.
  - A name that you have, in any vintage, wins over a link, which waits until that name is gone.
- **A wine can be merged into another of the same format,** from its sheet.
  - The one that stays keeps its grower and name. Of two different vintages it takes the later, with
    that one's cost. Otherwise it takes the other's cost only if that's dearer per bottle.
  - It takes the other's shelf price, lock and own minimum where it has none, and all its ladder
    places and links. The other's grower and name become a link to it, which says nothing about that
    grower's other wines. A link from a name with no vintage is dropped if the wine that stays has one.
  - It remembers the last pasted price of the wine whose shelf price it has, or else the other's.
  - It's refused, with the reason, if they're locked at different prices, share a ladder, would make
    ladders contradict each other, or would become a third wine that you have.
- **With "Add wines that I don't have" off,** lines that would be new are left out, and can still be
  linked. A vintage that takes over isn't new. The choice is on again for the next list.
- **The preview names your wines that get no cost,** for each of your growers who has a cost in the
  list, even one that isn't used. A line that can't be read gives no cost.

## How a list's columns are read

What each column holds is guessed from its heading, and you can change any of them.

- **Only these headings start as today's shelf price:** Prix actuel, Prix de vente, Prix de vente actuel,
  PV, Current price and Shelf price, with or without "TTC", "bouteille" and signs. Any other that looks
  like a selling price starts as "Ignore", as does each amount after the first in a list with no
  headings.
- **A heading with the word PVC, PPC, public, caveau or particulier** starts as "Ignore", since it's
  the grower's advice or his own price to the public.
- **A column that would start as "Ignore" starts as "Bottle volume"** if more than half of its filled
  cells are just a volume with its unit, such as "37,5 cl", and no other column has that role. Of two
  such columns, the first is taken.
- **A cost column that names a format other than 75 cl,** such as "Prix HT magnum", "Prix HT Mg" or
  "Prix HT 37,5 cl", gives the cost of one bottle of that format, and each filled cell is a wine of its
  own. The formats are 37,5 cl, 50 cl, 62 cl, 1 L, 1,5 L and 3 L. "Mg" is only read in a heading.
  - The line's pack, shelf price and other costs stay with the format that the line gives, or 75 cl
    if it gives none. If that format has its own column filled too, that cost is used, and the line's
    other cost is shown as left out.
  - A heading starts as "Ignore" if it names such a format and a case, several formats, another
    volume, or a price by the liter. So does a shelf price or a pack count for such a format. A
    format's name that the page has never heard of isn't noticed.
- **If a cost column doesn't say whether it's for a bottle or for the pack,** and a line with such a
  cost has a pack of more than one, the page asks, and no line can be used until you answer. That
  covers "Prix HT", a heading that names both, a list with no headings, and a pack that you gave.
  - One click answers for the whole list, as does choosing what the column is. So a column that mixes
    the two has to be pasted as two lists.
  - The answer lasts while you change, add or remove a line. You're asked again once the list is
    used, or when several lines change at once, as when another list is pasted over it or beneath it.
    A list of one line counts as another if several of its cells change at once.
  - Such a line needs no answer if it also has a bottle's or a pack's cost in a column that does say,
    and that cost is used. Beside a column for another format, "Prix HT 75 cl" says that it's for
    a bottle.
- **A pack's count and format come from its line,** even under a heading such as "carton de 6 x 75 cl".
  A line whose count isn't the heading's is left out. A case's price that says "TTC" starts as "Ignore".
  - A number of cases starts as "Ignore" too. That's a heading with Nb, Nbr, Nbre, Nombre, Qté, Quantité
    or Stock and a word for a case, such as colis or carton, unless it also has "par", "/" or a word for
    bottles. It's also one that says cartons, caisses, cases or packs, and has no word for bottles.
  - Where the heading of the pack's cost says carton, caisse or case, a format alone gives no count,
    whether it's "Bouteille", "75 cl" or a "magnum" in the name. The line takes the pack that you
    give for the list, and without one its pack's cost isn't used. "1", "1 magnum" and "unité" are
    counts.
  - Under any other heading, such as "Prix HT du colis", "Bouteille" or "Magnum" is one bottle.
- **Cells may be set apart by tabs, semicolons, commas or runs of spaces.** With spaces, a line that
  has an empty cell is read by where its cells stand, and is left out if the lines don't line up. A
  "-" is an empty cell, and a ditto mark or "idem" is the cell above, except as "Limits" says.
- **A paste is read by its first headings.** They may come again, as on a new page. Lines under other
  headings are left out, to be pasted by themselves. So are lines under a row that's just a format,
  such as "MAGNUMS", unless they give a format other than 75 cl or a title "Bouteilles" comes between.
  - A row that has a count of bottles in the pack's column is a wine, and never other headings. If its
    cost is words, such as "Prix à venir", it alone is left out. The first headings may still have a
    count there, if one of them is only a word such as "Vin" or "Domaine".
  - A row with a name, and just "Bouteille" or "Magnum" in that column, is a wine too, unless it has
    such a heading, or says "HT" or "TTC".
- **A line's format may be in its name,** as in "magnum", "demi-bouteille" or "150 cl". "Demi" alone
  isn't taken for one, and a name such as "Mathusalem" is a cuvée's. A line that gives a volume that
  no known bottle has is left out.
- **A column headed Couleur, Colour or Color is part of the wine's name,** unless the name already has
  that word, and "Mill." is a vintage. A wine that was saved without its colour or vintage isn't
  renamed, so such a list adds new wines beside it, unless you link them.
- **If a line is left out as a repeat, and differs from the one that's used in an ignored column,** its
  note names that column. Set it to "Wine" to make it part of the name. The same goes for a vintage
  that isn't a four-digit year. Only the lines of one list are compared.

## Limits

These lists give a wine the wrong cost. The line is marked "To check" if that's far enough from the
cost that it replaces, so a smaller mistake, or one in a new wine, may have no mark.

- A price with tax is taken for a cost if its heading says "TVA incluse" or "inc VAT", and not "TTC".
  Set it to "Ignore".
- "Marge HT bouteille" is taken for the cost, ahead of "Prix d'achat HT". Set it to "Ignore".
- A second row of headings, such as "37,5 cl;75 cl;150 cl" or "TTC", is passed over, and the wines
  beneath it are still used. Make the two rows one.
- A ditto mark is read as an empty cell after a line that has no figure or after repeated headings, and
  a curly one isn't known. In the format's column that means 75 cl, as does a merged cell. Write the
  format on each line.
- Two ditto marks on one line can move its later cells a column to the left. Write "idem" instead.
- A format's title isn't noticed if its row has the grower's name too, or more words, as in
  "NOS MAGNUMS". Give each line its format.
- In a "Format" column that's in liters, 3 is read as a case of three bottles. Head it "Format (L)".
- Volumes with no unit are passed over under a heading such as "Cont.". Set it to "Bottle volume".
- A number of cases is taken for the pack if its heading also has "par", "/" or a word for bottles, as
  "Nb colis (6 bouteilles)" does. Set it to "Ignore".

These are its other known limits.

- "Cuvée Magnum Opus" is read as a magnum of "Cuvée Opus".
- A 3 L bag-in-box is labelled "Jeroboam".
- A page's footer, such as "Domaine Roux;Tarif 2027;Page 1", can be taken for other headings, which
  leaves out the lines beneath it. Take it out.
- A title that stands in the grower's column, such as "CRUS", becomes the grower of the lines beneath
  it that name none.
- A second list whose headings have a count in the pack's column, such as "Carton de 6", isn't
  noticed, so its lines are read by the first list's headings. Paste it by itself.
- A "Prix à venir" line with no count, whose pack is empty or just "75 cl", can be taken for other
  headings. The lines beneath it are then shown as left out. Take that line out.
- In a list with "Prix HT carton", choosing "Case of 6" also applies to a "Magnum" line, even one that
  only has a bottle's cost. Write "1 magnum" for a single one.
- A wine that's locked low can be refused a place on a second ladder, though one would fit. Unlock it
  while you add it.
- Earlier versions only remembered a capped price if the next run would have moved it. Any other that
  they shelved can still rise, until it's shelved as "Capped" again.

## The code

In site/src, rules/ works out the prices and paste/ reads lists, and neither knows about the page.
store.stet has what's saved, and views/ draws it. Each file's tests are beside it, and a file
whose name ends in promises.stet has only proofs.

The page uses Stet's data table, sortable lists, undo, dialogs, toasts, tabs, menus, tooltips,
comboboxes, shortcuts, file button and icons. It leaves extra/panes, since the steps have one useful
width and fold away in a narrow window. It leaves the data table's editable grid, since a new price
is worked out and not typed. The printed list and the labels are set as documents, and not as tables.
A list's growers are sentences too, with the data table's page buttons.
