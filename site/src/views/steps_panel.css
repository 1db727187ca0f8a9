section { display: grid; grid-template-columns: minmax(0, 1fr); gap: .5rem }
header { display: flex; align-items: center; justify-content: space-between }
h2 { margin: 0; font: 500 1.3rem var(--font-heading) }

.followed { display: grid; grid-template-columns: 1fr auto; gap: .35rem; align-items: baseline }
.followed select { grid-column: 1 / -1; width: 100% }
.followed small { padding-inline-start: .75rem }
.followed .running { padding-inline-end: .8rem }
.running { font-size: .95rem; font-variant-numeric: tabular-nums; color: var(--primary-text) }

.steps > :global(li) { align-items: start }
.steps > :global(li > button) { margin-top: .35rem }
.step { flex: 1; min-width: 0; display: grid; grid-template-columns: minmax(0, 1fr); gap: .5rem }
.heading { display: flex; align-items: center; justify-content: space-between; gap: .5rem }
.heading > :first-child { display: grid; min-width: 0; text-align: start; white-space: normal }
.heading strong { display: flex; align-items: center; gap: .25rem; overflow-wrap: anywhere }
.heading :global(svg) { width: .9rem; opacity: .55; transition: rotate .15s }
.heading[aria-expanded=true] :global(svg) { rotate: 180deg }
.heading small { font-weight: 400 }
.caution { margin: 0; font-size: .8rem; color: var(--gold) }

.limits label { display: flex; align-items: center; justify-content: space-between; gap: .5rem }
.limits small { display: block; font-weight: 400 }

.outcome {
  display: flex;
  align-items: center;
  justify-content: space-between;
  margin: 0;
  padding-top: .85rem;
  border-top: 3px double var(--input);
}

.outcome > span { display: grid; justify-items: start; gap: .2rem; font-weight: 500 }
.outcome strong { font: 2rem var(--font-heading); color: var(--primary-text) }
