# Reviews

Each review is as it was written. Since then, bugs 1, 2, 3, 5 and 6 of the first have been fixed, and
bug 6 of the second. A cost with no grower is now left out, and a cheaper cost no longer raises a capped
price. The owner has kept the page as it is on the other questions. "Limits" in [README.md](README.md)
has the bugs that remain.

## 9 January 2027, at fc2878b

I read the rules, the paste code and the views, and drove the page in Chromium. I tried limits with
ladders, locks, links and merges; shelving and then changing a cost, a lock or a setting; some fifty
lists with ordinary headings; two tabs, full storage, and a backup restored, undone and cut short; a
phone's width; and 5,000 wines, which took 11 s from paste to reload. Drawn cellars were shelved
several times over, and given a lower limit. No proved claim failed. I didn't try printing.

Unless it says otherwise, each case starts from the example's steps and this paste, with no limit.
A "/" starts a new line.

`Domaine;Vin;Colisage;Prix HT carton;Prix actuel` / `Roux;Morgon 2025;6;63,00;19,50` /
`Roux;Fleurie 2025;6;67,20;20,00` / `Roux;Gamay 2025;12;69,60;11,50`

### Bugs, worst first

In 1 to 5 the preview only says "Changed", and nothing is marked to check. She could correct the
column by hand, but nothing tells her to.

1. **A number of cases is taken for the bottles in one, and the wine is sold at a loss.**
   - Input: `Domaine;Vin;Nb colis;Prix HT carton` / `Roux;Morgon 2025;10;63,00`.
   - Right: the column is ignored, and the line is left out until she gives a pack. README says that
     a number of cases starts as "Ignore".
   - Seen: the cost becomes 63,00 for a "case of 10", and Morgon gets a label at 12,90. That's 10,75
     before tax, for a bottle that costs her 10,95. "Nombre de colis", "Quantité (carton)" and
     "Stock (colis)" are read as the pack too.
2. **A half bottle's cost replaces the bottle's, which is sold at a loss.**
   - Input: `Domaine;Vin;Cont.;Colisage;Prix HT bouteille` / `Roux;Fleurie 2025;37,5 cl;12;6,20`.
   - Right: a new half bottle, or a warning, since the line says 37,5 cl and each format is a wine of
     its own. Her 75 cl Fleurie stays at 22,50.
   - Seen: the 75 cl Fleurie gets a label at 12,90, which is 10,75 before tax on a cost of 11,65. A
     column of formats is also passed over under "Vol.", "Taille", "Centilisation" and "Bouteille".
3. **A column that isn't her shelf price replaces today's prices.** Labels go missing, and the limit
   on rises is worked out from the wrong figure.
   - Input, at a limit of 5 %: `Domaine;Vin;Colisage;Prix HT carton;Stock actuel` /
     `Roux;Morgon 2025;6;63,00;48`.
   - Right: a count of stock is no price, so Morgon stays "Capped" at 19,50.
   - Seen: today's price becomes 48,00, and Morgon gets a label at 21,50, which is 10 % up.
   - `Domaine;Vin;Unité de vente;Prix HT bouteille` / `Roux;Gamay 2025;12;5,80` puts Gamay on the new
     list at 12,00, "Held" and with no label, while its shelf says 11,50.
   - `Domaine;Vin;Colisage;Prix HT carton;Prix de vente recommandé` / `Roux;Morgon 2025;6;63,00;21,50`
     lists Morgon at 21,50 with no label, while its shelf says 19,50.
   - "Current stock", "Stock boutique", "Ventes 2026", "Tarif actuel" (the grower's old tariff),
     "Prix de vente suggéré TTC" and "Suggested retail price" are read as today's price too.
4. **A case's price with tax is taken for its cost, unless the heading says "TTC".**
   - Input: `Domaine;Vin;Colisage;Prix HT bouteille;Prix carton TVA incluse` /
     `Roux;Morgon 2025;6;10,50;75,60`.
   - Right: the cost stays 10,50 and the new price 21,50. README says that a case's price with tax
     starts as "Ignore", and that headings may be French or English.
   - Seen: the cost becomes 12,60, so tax is charged twice, and Morgon goes to 25,00.
     `Grower;Wine;Pack;Bottle price ex VAT;Case price inc VAT` / `Roux;Fleurie 2025;6;11.20;80.64`
     likewise takes Fleurie to 27,00, in place of 22,50.
5. **A selling price before tax is taken for today's price, unless the heading says "HT".**
   - Input: `Domaine;Vin;Colisage;Prix HT carton;Prix de vente hors taxes` /
     `Roux;Morgon 2025;6;63,00;16,25`.
   - Right: it's ignored, as "Prix de vente HT" is, and today's price stays 19,50.
   - Seen: today's price becomes 16,25.
6. **A shelved capped price climbs again on the same cost.** README lists what lets it rise again: a
   change in its cost, today's price or the price that's due, or a higher or empty limit. None of
   those differs in either case here, so each should stay where it was shelved.
   - At 10 %, mark the prices as shelved, with Morgon at 20,90. Click "Lock at today's price" on it.
     Paste `Domaine;Vin;Colisage;Prix HT carton` / `Faure;Cornas;6;156,00`, and mark that as shelved.
     Unlock Morgon. It goes to 21,50, the jump from 19,50 that the limit was to prevent.
   - At 4 %, mark the prices as shelved, with Fleurie gone from 20,00 to 20,50. Set "Skip changes
     under" to 0,30 € and 1 %. Fleurie goes to 20,90, which is 4,5 % in all.

### For the owner to decide

README allows each of these, but they could hurt.

- **Should pasting the new prices count as shelving them?** At 10 %, download the new list and paste
  it back, or paste the same costs with 20,90 as Morgon's current price, without "Mark as shelved".
  Morgon goes on to 21,50. The brief says that running the same costs again changes nothing, and with
  a limit that only holds if she uses the button.
- **Should a cheaper cost raise a price?** Shelve at 10 %, and paste Fleurie at 66,90 a case, down from
  67,20. It rises from 21,90 to 22,50. Yet Morgon 2026 at just the cost of 2025 stays "Capped" at 20,90,
  until she raises or empties the limit.
- **Should a limit on rises cause a cut?** Add `Roux;Morgon VV 2025;6;63,60;22,50`, on a ladder 1,00
  above Morgon. With no limit it stays at 22,50. At 10 % it's cut to 21,90, and at 0 % to 21,50.
- **Should one wine's rise push another past its limit?** Take only `Roux;Chénas 2024;6;75,00;22,90`
  and `Roux;Chénas VV 2024;6;78,00;23,90`, on a ladder with a gap of 1,00. At 7 % they go to 24,50 and
  26,00, which is 8,8 % up. 23,90 and 25,00 would keep both limits, both margins and the gap.
- **Should a second cost on a line be dropped in silence?**
  `Domaine;Vin;Colisage;Prix HT carton 2026;Tarif 2027` / `Roux;Morgon 2025;6;63,00;72,00` says
  "Unchanged", and Morgon is priced on last year's cost.
- **Should a new vintage get a label if its price doesn't move?** Gamay 2026 at 69,60 gets none, so the
  shelf still says 2025.
- **Should a line that's "To check" be used with the rest?** Each of these is marked, and comes in
  with one click on "Use":
  - A grower's "Prix TTC" of 12,60 becomes Morgon's price today. At 10 %, its label then says 18,90,
    a cut from 19,50.
  - Under the title "NOS MAGNUMS", a magnum at 20,00 replaces the bottle's cost, and the bottle goes
    to 37,00.
  - Beneath a list of bottles' costs, a second list headed `Vin;Domaine;Carton de 6;Prix HT carton`
    is read by the first headings, and Fleurie's case at 67,20 takes it to 116,00.

## 9 January 2027, a second review, at 6916c9e

The code is as it was for the review above, so I looked where that didn't. In Chromium I tried how a
list is laid out: ditto marks, titles, headings on two rows, no headings, and no growers. I also tried
building ladders around locks, margin bands, a merge under a grower's own freight, Ctrl+Z in the paste
dialog, a saved cellar cut short, 500 random steps, and 2,000 wines on 200 ladders, where changing tab
and then a setting took under 4 s. I printed 133 labels and the new list to A4 PDFs in dark mode, and
nothing was cut off on the pages that I looked at. No proved claim failed, and nothing panicked.

Each case starts from the example's steps and the three Roux wines above, with no limit unless it
says so.

### Bugs, worst first

No line in these inputs is marked "To check". Wherever the 75 cl Fleurie goes to 12,90, it's sold at a
loss: that's 10,75 before tax, on a cost of 11,65.

1. **A ditto mark in the format's column can become 75 cl, so a half bottle's cost replaces the
   bottle's.**
   - Input: `Domaine;Vin;Format;Prix HT bouteille` / `Roux;Morgon 2025;37,5 cl;épuisé` /
     `Roux;Fleurie 2025;idem;6,20`.
   - Right: a new half bottle of Fleurie, as there is when Morgon has a cost. README says that a ditto
     mark or "idem" is the cell above. Her 75 cl Fleurie stays at 22,50.
   - Seen: the 75 cl Fleurie is "Changed", and goes to 12,90. Every column has the right role, so
     checking those doesn't help.
   - With Morgon at 5,90, the bottle's cost is still replaced if the headings come again between the
     two lines, as on a new page, or if the mark is `”`, `“`, `«` or `〃`.
2. **Two ditto marks on one line move its later cells a column to the left.**
   - Input: `Domaine;Vin;Région;Cépage;Prix HT bouteille;Prix HT 37,5 cl` /
     `Roux;Morgon 2025;Beaujolais;Gamay;10,50;5,90` / `Roux;Fleurie 2025;";";11,20;6,20`.
   - Right: Fleurie keeps its cost of 11,20, and a half bottle is added at 6,20, as with just one mark.
   - Seen: no half of Fleurie is added, and the bottle takes 6,20 and goes to 12,90.
   - Under `Domaine;Vin;Colisage;Prix HT carton` / `Roux;Morgon 2025;6;63,00`, the line
     `";Fleurie 2025;";72,00` is left out with "It has no cost or price."
3. **A second row of headings is passed over, and the wines beneath it are still used.**
   - Input, as a spreadsheet gives a heading that spans three columns: `Domaine;Vin;Prix HT bouteille;;` /
     `;;37,5 cl;75 cl;150 cl` / `Roux;Fleurie 2025;6,20;11,20;24,00`.
   - Right: the bottle's cost stays 11,20, or the line is left out, since the list says that 6,20 is
     for 37,5 cl.
   - Seen: only the second row is left out, with "“37,5 cl” isn't an amount", and the 75 cl Fleurie
     goes to 12,90.
   - `Domaine;Vin;Colisage;Prix carton` / `;;;TTC` / `Roux;Morgon 2025;6;75,60` likewise takes a price
     with tax for the cost, and Morgon goes to 25,00 in place of 21,50.
4. **A format's title isn't noticed if its row has the grower's name too.**
   - Input, with the grower filled down the column: `Domaine;Vin;Prix HT bouteille` /
     `Roux;Morgon 2025;10,50` / `Roux;DEMI-BOUTEILLES;` / `Roux;Fleurie 2025;6,20`.
   - Right: Fleurie's line is left out, as it is when "DEMI-BOUTEILLES" stands alone.
   - Seen: the 75 cl Fleurie goes to 12,90.
5. **Her margin is taken for the cost, though the cost is on the same line.**
   - Input: `Domaine;Vin;Prix d'achat HT;Marge HT bouteille;Prix actuel` /
     `Roux;Morgon 2025;10,50;5,75;19,50`.
   - Right: a margin is no cost, so Morgon keeps 10,50 and goes to 21,50.
   - Seen: its cost becomes 5,75 and it goes to 11,90, which is 9,91 before tax on a cost of 10,95.
6. **In a list with no headings, the case's cost becomes today's price, which defeats the limit.**
   - Input, at a limit of 5 %: `Roux;Morgon 2025;6;10,50;63,00` / `Roux;Fleurie 2025;6;11,20;67,20`.
     Asked about column 4, answer "A bottle".
   - Right: each last figure is exactly six bottles' cost, so it's taken for that, or at least marked
     to check. Morgon stays "Capped" at 19,50.
   - Seen: today's prices become 63,00 and 67,20. Morgon goes to 21,50, a rise of 10 % that's shown as
     a cut of 41,50.
7. **In a "Format" column that's in liters, 3 is read as a case of three 75 cl bottles.**
   - Input: `Domaine;Vin;Format;Prix HT bouteille` / `Roux;Chénas 2025;0,75;10,50` /
     `Roux;Chénas 2025;1,5;22,00` / `Roux;Chénas 2025;3;52,00`.
   - Right: a bottle at 21,50, a magnum at 42,00 and a jeroboam at 93,00, as under "Format (L)". Or
     the last line is left out as ambiguous.
   - Seen: 0,75 and 1,5 are read as liters, but the bottle's line is left out as a repeat, and the
     75 cl Chénas is new at 90,00.
8. **A bag-in-box is labelled as a jeroboam.**
   - Input: `Domaine;Vin;Prix HT bouteille` / `Roux;Gamay BIB 3 L;11,00`.
   - Right: its label says "3 L", or the line is left out, since a jeroboam is a bottle.
   - Seen: the label that customers read says "Gamay BIB" and "Jeroboam 3 L".
9. **A wine is refused a place on a ladder, though there's one that contradicts nothing.**
   - Input: make the ladder "Roux, by cost", and lock Fleurie at 18,00. Make an empty ladder, and add
     Morgon and then Fleurie.
   - Right: Fleurie joins above Morgon, which is her order and the other ladder's. README says that
     only ladders that contradict each other are refused.
   - Seen: Fleurie isn't added, "since your other ladders put those wines the other way round".

### For the owner to decide

- **Should a list with no grower's column change a wine before she says whose list it is?**
  `Domaine Faure - Tarif 2027` / `Vin;Colisage;Prix HT carton` / `Morgon 2025;6;39,00` replaces the cost
  of Roux's Morgon, which goes to 13,50, a true margin of under 3 %. The preview does say "Roux", and
  has an empty field for the grower, but nothing is marked to check.
- **Should an empty format be 75 cl, when an empty grower is the one above?** Merged cells paste as
  `Domaine;Vin;Format;Prix HT bouteille` / `Roux;Morgon 2025;37,5 cl;5,90` / `;Fleurie 2025;;6,20`, and
  the 75 cl Fleurie goes to 12,90.
- **Should "Accept all suggestions" link a white to a wine that has no colour in its name?** Given only
  `Roux;Morgon Blanc 2025;6;42,00`, it links that to her red Morgon, which goes to 14,50.
- **Should a title become a grower?** In `Domaine;Vin;Colisage;Prix HT carton` /
  `Roux;Morgon 2025;6;63,00` / `CRUS;;;` / `;Fleurie 2025;6;90,00`, the title says "Left out", yet a second
  Fleurie is added by the grower "CRUS", and hers keeps its old cost. The preview does say both.
- **Should a merge drop a grower's freight without a word?** Paste Morgon again under "Dom. Roux",
  charge "Carriage" at 2,00 to him alone, and merge his Morgon into Roux's. Its landed cost falls from
  12,50 to 10,50, and its price from 24,50 to 20,50.
- **Should a dearer cost give a lower price?** With the example's margin bands, Morgon is 29,00 at 87,00
  a case, and 27,00 at 87,60.
- **Should the wines on each side of a blocking lock keep their order?** On "Roux, by cost", paste Gamay
  at 150,00 for 12 and lock Morgon at 19,50. The lock is named, but Fleurie, at the top, stays at 22,50,
  under Gamay's 25,00. Neither of those is locked.
