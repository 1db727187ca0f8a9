.filters { display: flex; flex-wrap: wrap; gap: .5rem; align-items: center }
.filters > :global(:first-child) { flex: 1 1 8rem; min-width: 0; max-width: 16rem }
.wine { display: grid; line-height: 1.3; font-weight: 500 }
.wine small { font-weight: 400 }
.price { font-size: 1.05rem }
.price.moved { font-weight: 700 }
.change.up { color: var(--primary-text) }
.change.down { color: var(--green) }
.wine button { justify-self: start; text-align: start; font-weight: inherit }

/* This lifts the reason over the link that covers its row, so that its tooltip can show. */
.why { position: relative }
