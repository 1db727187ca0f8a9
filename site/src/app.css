.masthead {
  display: flex;
  align-items: center;
  gap: .6rem;
  height: 3.75rem;
  padding-inline: 1.25rem;
  background: var(--claret);
  color: var(--cream);
}

.masthead h1 { margin: 0; font-size: 1.6rem; font-weight: 500; color: inherit }
.masthead p { margin: .25rem 0 0 .4rem; font: italic 1rem var(--font-heading); opacity: .8 }
.masthead > :global(svg) { width: 1.5rem; height: 1.5rem; color: #e6c46e }
.tools { display: flex; align-items: center; gap: .25rem; margin-inline-start: auto }
.tools .ghost { color: inherit; background: none }
.tools .ghost:enabled:hover { background: #ffffff22 }
.tools .ghost:disabled { opacity: .35 }
.tools :focus-visible { outline-color: var(--cream) }

main {
  display: flex;
  flex-direction: column;
  gap: 1rem;
  min-width: 0;
  padding: 1.25rem 1.5rem 3rem;
}
