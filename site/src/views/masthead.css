.masthead {
  grid-column: 1 / -1;
  display: flex;
  align-items: center;
  gap: .6rem;
  height: 3.75rem;
  padding-inline: 1.25rem;
  background: var(--claret);
  color: var(--cream);
}

.masthead > :global(svg) { flex: none; width: 1.5rem; height: 1.5rem; color: #e6c46e }
.masthead > p { margin: .25rem 0 0 .4rem; font: italic 1rem var(--font-heading); opacity: .8 }
h1 { margin: 0; font-size: 1.6rem; font-weight: 500; color: inherit }

.tools { display: flex; align-items: center; gap: .25rem; margin-inline-start: auto }
.tools .ghost { color: inherit; background: none }
.tools .ghost:enabled:hover { background: #ffffff22 }
.tools .ghost:disabled { opacity: .35 }
.tools > :focus-visible { outline-color: var(--cream) }
.paste { margin-inline-start: .5rem; background: var(--cream); color: var(--claret) }
.paste:hover { background: white }

.backups { display: grid; gap: .5rem; color: var(--foreground) }
.backups p { margin: 0 0 .25rem; font-size: .9rem }
.clear { color: var(--alarm) }

@media (width < 48rem) {
  .masthead > p { display: none }
}

@media (width < 30rem) {
  .masthead { padding-inline: 1rem }
  .tools { gap: 0 }
  .paste span { display: none }
}
