@import "stet/look";

@palette { color: #80203c; gray: warm }

:root {
  --radius: 8px;
  --font-heading: "Iowan Old Style", "Palatino Linotype", Palatino, Georgia, "Liberation Serif", serif;
  --claret: #46101f;
  --cream: #f8f1e4;
  --paper: light-dark(#f6f0e6, #201b1a);
  --alarm: light-dark(#a3290f, #ff9d85);
  --alarm-wash: light-dark(#fcebe3, #3a201a);
  --green: light-dark(#2c6b3f, #8fd3a2);
  --gold: light-dark(#7d5a08, #e6c46e);
  --blue: light-dark(#2b568c, #9fc2f0);
}

small { color: var(--muted-foreground) }

/* The reason for a price has the same color wherever it's shown. */
.why {
  --tone: var(--muted-foreground);
  padding: .15rem .55rem;
  border-radius: 1rem;
  background: color-mix(in srgb, var(--tone) 12%, transparent);
  color: var(--tone);
  font-size: .78rem;
  font-weight: 500;
  white-space: nowrap;
}

.why[data-status=capped] { --tone: var(--green) }
.why[data-status=floor] { --tone: var(--gold) }
.why:is([data-status=lifted], [data-status=lowered]) { --tone: var(--blue) }
.why[data-status=locked] { --tone: var(--foreground) }
.why[data-status=thin] { --tone: var(--alarm) }

/* The page scrolls and the table doesn't, so that its header stays at the top of the window. */
.prices { overflow: visible }

/* The data table's groups are the growers, so they're set like the headings of a wine list. */
.prices .table-group { --row-background: var(--paper) }
.prices .table-group > * { padding-inline-start: 0; overflow: visible }

.prices .table-group .table-sort {
  position: static;
  max-width: none;
  margin-inline-start: -.4rem;
  font: 600 1rem var(--font-heading);
}

.prices .table-group .table-icon { opacity: .6; visibility: visible }

@media (width >= 48rem) {
  /* A great bottle's price has five digits, which need the whole cell. */
  .prices td:has(.cost, .today, .price, .change) { padding-inline: 0 .6rem }
  .prices thead th:nth-child(n + 2):nth-child(-n + 5) { padding-inline-end: .6rem }
  .prices tr:not(.table-group) > :last-child { padding-inline: 1rem 0 }
}

/* On a tablet, the landed cost gives its room to the wine's name. */
@media screen and (width < 56rem) {
  .prices :is(th, td, col):nth-child(2) { display: none }
  .prices table { min-width: 0 !important }
}

/* On a phone a pasted line is a card, and its note and choices have a whole row of that. */
.preview td:has(.happens) { grid-column: 1 / -1; flex-basis: 100% }

/* A sentence about a section, with that section's buttons. */
.toolbar { display: flex; flex-wrap: wrap; align-items: center; gap: .5rem }
.toolbar > p { flex: 1 1 16rem; margin: 0; color: var(--muted-foreground) }

@page { margin: 12mm 9mm }

@media print {
  .screen-only, .toasts { display: none !important }
}
