.number-field { flex: none; width: var(--field-width, 6.25rem); min-width: 0 }
input { width: 100%; min-width: 0; text-align: end; font-variant-numeric: tabular-nums }
