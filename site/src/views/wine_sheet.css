.sheet { width: min(29rem, 100vw); display: flex; flex-direction: column; gap: 1.1rem }
.sheet > * { margin: 0; flex: none }
header { display: flex; flex-wrap: nowrap; justify-content: space-between; align-items: start; gap: 1rem }
header p { margin: 0; font-size: .85rem }
h2 { margin: 0; font: 500 1.5rem/1.2 var(--font-heading) }

.verdict { padding: 1rem; border-radius: var(--radius); background: var(--paper) }
.headline { display: flex; align-items: center; justify-content: space-between; margin: 0 }
.headline strong { font: 2.4rem/1.1 var(--font-heading) }
.explanation { margin: .35rem 0 .85rem; font-size: .9rem }

/* The bar and its legend both go cost, margin, tax. */
:is(.shares, .legend) > :nth-child(1) { --share: #c9a24a }
:is(.shares, .legend) > :nth-child(2) { --share: light-dark(#80203c, #d9718e) }
:is(.shares, .legend) > :nth-child(3) { --share: #a39b93 }
.shares { display: flex; gap: 2px; height: .7rem; border-radius: 1rem; overflow: hidden }
.shares span { background: var(--share) }
.legend { display: flex; justify-content: space-between; gap: .5rem; margin: .6rem 0 0 }
.legend > div { padding-inline-start: .5rem; border-inline-start: 3px solid var(--share) }
.legend dt { font-size: .78rem; font-weight: 400; color: var(--muted-foreground) }
.legend dd { margin: 0; font-size: .9rem }

.workings { padding: 0; list-style: none; font-size: .9rem; font-variant-numeric: tabular-nums }

.workings li {
  display: grid;
  grid-template-columns: 1fr auto minmax(4.75rem, auto);
  gap: .5rem;
  margin: 0;
  padding-block: .35rem;
  border-bottom: 1px solid var(--border);
}

.workings li > :last-child { text-align: end }
.workings li:last-child { font-weight: 600 }

.settings { display: grid; gap: .75rem; --field-width: 7.5rem }
.settings label { display: flex; justify-content: space-between; align-items: center; gap: 1rem }
.settings small { display: block; font-weight: 400 }
.lock-buttons { margin-top: -.4rem }
.remove { align-self: start; color: var(--alarm) }
