.paste {
  display: flex;
  flex-direction: column;
  gap: 0;
  width: min(62rem, 100vw - 1rem);
  max-width: none;
  max-height: calc(100dvh - 3rem);
  margin-top: 1.5rem;
  padding: 0;
  overflow: hidden;
}

header, footer { display: flex; justify-content: space-between; gap: 1rem; margin: 0; padding: 1rem 1.5rem }
header { flex-wrap: nowrap; align-items: start }
footer { align-items: center; border-top: 1px solid var(--border); background: var(--paper) }
h2 { margin: 0; font: 500 1.5rem var(--font-heading) }
p { margin: 0 }

.body { display: flex; flex-direction: column; gap: 1rem; margin: 0; padding: .25rem 1.5rem 1.25rem; overflow-y: auto }
.body > :global(*) { flex: none }

textarea {
  width: 100%;
  height: 11rem;
  field-sizing: fixed;
  font: .82rem/1.5 ui-monospace, "Liberation Mono", monospace;
  tab-size: 12;
  text-overflow: clip;
}

.roles { display: grid; grid-template-columns: repeat(auto-fill, minmax(9.3rem, 1fr)); gap: .5rem }
.roles span { min-height: 1lh; overflow: hidden; text-overflow: ellipsis; white-space: nowrap; font-size: .8rem }
.roles label { min-width: 0; gap: .15rem }
.roles select { width: 100%; min-width: 0; font-size: .85rem }
.ignored { color: var(--muted-foreground); border-style: dashed }
.options { display: flex; flex-wrap: wrap; align-items: end; gap: .5rem 1.5rem }
.options:empty { display: none }
.question { display: flex; flex-wrap: wrap; align-items: center; justify-content: space-between; gap: .5rem 1rem }
