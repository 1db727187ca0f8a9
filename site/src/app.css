.app {
  display: grid;
  grid-template: auto 1fr / 22.5rem minmax(0, 1fr);
  min-height: 100dvh;
  background: linear-gradient(to right, var(--paper) 22.5rem, transparent 0);
}

aside {
  position: sticky;
  top: 0;
  align-self: start;
  max-height: 100dvh;
  overflow-y: auto;
}

.panel { display: grid; grid-template-columns: minmax(0, 1fr); gap: 1.1rem; padding: 1.1rem 1.25rem 1.5rem }
.unfold { display: none }

main {
  display: flex;
  flex-direction: column;
  gap: 1rem;
  min-width: 0;
  padding: 1.25rem 1.5rem 3rem;
}

.example { margin: 0; font: italic 1.05rem var(--font-heading); color: var(--muted-foreground) }
.example .link { font: inherit }
.empty { margin-block: 10vh }

.empty h2 { font: 500 1.6rem var(--font-heading) }
.empty .row { justify-content: center; margin-top: 1rem }

@media screen and (width < 76rem) {
  .app { display: block; background: none }
  aside { position: static; max-height: none; background: var(--paper) }
  .panel { max-width: 30rem; margin-inline: auto; padding-top: 0 }
  .panel:not(.unfolded) { display: none }

  .unfold {
    display: flex;
    align-items: center;
    justify-content: space-between;
    width: 100%;
    padding: .8rem 1.25rem;
    font-weight: 500;
  }
}

@media screen and (width < 44rem) {
  main { padding-inline: 1rem }
}

@media print {
  .app { display: block; min-height: 0; background: none }
  main { display: block; padding: 0 }
}
