ul { margin: 0; padding: 0; list-style: none }
li { margin: 0; padding-block: .4rem; border-top: 1px solid var(--border) }
.choice { display: flex; flex-wrap: wrap; align-items: center; gap: .35rem .6rem; font-size: .85rem }
.said { flex: 3 1 14rem; overflow-wrap: anywhere }
.wine-link { margin-block: .35rem }
.suggestion { height: auto; max-width: 100%; border-color: var(--gold); color: var(--gold); white-space: normal }
