.figures {
  display: grid;
  grid-template-columns: repeat(4, 1fr);
  gap: 1rem 0;
  margin: 0;
}

.figures > div { padding-inline: 1.25rem; border-inline-start: 1px solid var(--border) }
.figures > div:first-child { padding-inline-start: 0; border: 0 }
dt, dd { margin: 0; font-size: .85rem; font-weight: 400; color: var(--muted-foreground) }
dt + dd { font: 2rem/1.25 var(--font-heading); color: var(--foreground) }
dd small { font-size: 1.05rem }
dd.danger { color: var(--alarm) }

.conflict {
  display: flex;
  flex-wrap: wrap;
  align-items: center;
  gap: .5rem .85rem;
  padding: .75rem 1rem;
  border-radius: var(--radius);
  background: var(--alarm-wash);
}

.conflict > :global(svg) { color: var(--alarm) }
.conflict p { flex: 1 1 14rem; margin: 0; font-size: .9rem }

@media (width < 44rem) {
  .figures { grid-template-columns: 1fr 1fr }
  .figures > div:nth-child(odd) { padding-inline-start: 0; border: 0 }
  .figures > div { padding-inline-end: 0 }
  dt + dd { font-size: 1.6rem }
}
