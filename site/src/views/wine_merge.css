.merge { display: grid; gap: .5rem; scroll-margin: 1rem }
h3 { margin: 0; font: 600 1rem var(--font-heading) }
p, dl { margin: 0; font-size: .9rem; overflow-wrap: anywhere }
dl { display: grid; grid-template-columns: max-content 1fr; gap: .25rem 1rem; padding: .75rem 1rem; border-radius: var(--radius); background: var(--paper) }
dt, dd { margin: 0 }
dt { font-weight: 400; color: var(--muted-foreground) }
