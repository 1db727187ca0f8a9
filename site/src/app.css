.app {
  display: grid;
  grid-template: auto 1fr / 22.5rem minmax(0, 1fr);
  min-height: 100dvh;
  background: linear-gradient(to right, var(--paper) 22.5rem, transparent 0);
}

aside {
  position: sticky;
  top: 0;
  align-self: start;
  display: grid;
  grid-template-columns: minmax(0, 1fr);
  gap: 1.1rem;
  max-height: 100dvh;
  overflow-y: auto;
  padding: 1.1rem 1.25rem 1.5rem;
}

main {
  display: flex;
  flex-direction: column;
  gap: 1rem;
  min-width: 0;
  padding: 1.25rem 1.5rem 3rem;
}

.example { margin: 0; font: italic 1.05rem var(--font-heading); color: var(--muted-foreground) }
.example .link { font: inherit }
.empty { margin-block: 10vh }

@media print {
  .app { display: block; min-height: 0; background: none }
  main { display: block; padding: 0 }
}
