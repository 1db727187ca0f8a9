.missing { padding: .6rem .9rem; border-radius: var(--radius); background: var(--paper); font-size: .85rem }
p { margin: 0 0 .25rem; color: var(--muted-foreground) }
ul { max-height: 9rem; margin: 0; padding: 0; overflow-y: auto; list-style: none }
li { margin: 0 }
