.app {
  display: grid;
  grid-template: auto 1fr / 22.5rem minmax(0, 1fr);
  min-height: 100dvh;
  background: linear-gradient(to right, var(--paper) 22.5rem, transparent 0);
}

.masthead {
  grid-column: 1 / -1;
  display: flex;
  align-items: center;
  gap: .6rem;
  height: 3.75rem;
  padding-inline: 1.25rem;
  background: var(--claret);
  color: var(--cream);
}

.masthead h1 { margin: 0; font-size: 1.6rem; font-weight: 500; color: inherit }
.masthead p { margin: .25rem 0 0 .4rem; font: italic 1rem var(--font-heading); opacity: .8 }
.masthead > :global(svg) { width: 1.5rem; height: 1.5rem; color: #e6c46e }
.tools { display: flex; align-items: center; gap: .25rem; margin-inline-start: auto }
.tools .ghost { color: inherit; background: none }
.tools .ghost:enabled:hover { background: #ffffff22 }
.tools .ghost:disabled { opacity: .35 }
.tools .paste { margin-inline-start: .5rem; background: var(--cream); color: var(--claret) }
.tools .paste:hover { background: white }
.tools :focus-visible { outline-color: var(--cream) }

aside {
  position: sticky;
  top: 0;
  align-self: start;
  display: grid;
  grid-template-columns: minmax(0, 1fr);
  gap: 1.1rem;
  max-height: 100dvh;
  overflow-y: auto;
  padding: 1.1rem 1.25rem 1.5rem;
}

main {
  display: flex;
  flex-direction: column;
  gap: 1rem;
  min-width: 0;
  padding: 1.25rem 1.5rem 3rem;
}

@media print {
  .app { display: block; min-height: 0; background: none }
  .masthead, aside { display: none }
  main { display: block; padding: 0 }
}
