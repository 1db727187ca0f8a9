.key, .ladder { --floor: #c9a24a; --above: light-dark(#80203c, #d9718e) }
.key { display: flex; flex-wrap: wrap; gap: .25rem 1.25rem; margin: 0; font-size: .8rem }
.key span { display: flex; align-items: center; gap: .4rem }
.key span::before { content: ""; width: 1rem; height: .55rem; border-radius: 2px }
.key .key-floor::before { background: var(--floor) }
.key .key-above::before { background: var(--above) }
.key .key-today::before { width: 2px; height: 1rem; background: var(--foreground) }

.ladder {
  container-type: inline-size;
  display: grid;
  grid-template-columns: minmax(0, 1fr);
  gap: .6rem;
  padding: .75rem 1rem 1rem;
  border-radius: calc(var(--radius) * 1.5);
  background: var(--paper);
}

header { display: flex; flex-wrap: wrap; align-items: center; gap: .25rem 1rem }
header label { display: flex; align-items: center; gap: .5rem; font-size: .85rem }

.name {
  flex: 1 1 10rem;
  min-width: 0;
  margin-inline-start: -.5rem;
  border-color: transparent;
  background: none;
  box-shadow: none;
  font: 500 1.3rem var(--font-heading);
}

.name:hover { border-color: var(--input) }
.rungs { gap: .3rem }
.rungs:not(:has(:global(li))) { display: none }
.add { display: grid; gap: inherit; width: min(20rem, 100%) }

.rung {
  flex: 1;
  min-width: 0;
  display: grid;
  grid-template-columns: minmax(0, 15rem) minmax(3rem, 1fr) 8.25rem minmax(4.5rem, auto) auto;
  align-items: center;
  gap: .3rem .75rem;
}

.title { display: grid; justify-content: start; gap: 0; text-align: start; white-space: normal }
.title small { font-weight: 400 }
.rung strong { text-align: end; font-variant-numeric: tabular-nums }
.blocking strong { color: var(--alarm) }
.reason { text-align: end }

.track { position: relative; height: .7rem }
.track span { position: absolute; inset-block: 0; transition: width .25s }
.bar { border-radius: 3px; background: var(--above) }
.floor { border-radius: 3px 0 0 3px; background: var(--floor) }
.track .tick { inset-block: -.25rem; width: 2px; background: var(--foreground) }

@container (width < 40rem) {
  .rung { grid-template-columns: minmax(0, 1fr) auto auto }
  .track { order: 1; grid-column: 1 / -1; margin-block: .2rem }
  .reason { order: 2; grid-column: 1 / -1; text-align: start }
  .reason:empty { display: none }
}
