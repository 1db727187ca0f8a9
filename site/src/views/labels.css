.labels {
  display: grid;
  grid-template-columns: repeat(auto-fill, 63mm);
  justify-content: space-evenly;
  gap: 1rem;
  margin: 0;
  padding: 1.5rem 1rem;
  border-radius: calc(var(--radius) * 1.5);
  background: var(--paper);
  list-style: none;
}

.labels li { margin: 0; break-inside: avoid }
.was { display: block; margin-top: .35rem; text-align: center }

/* A label is paper, so it keeps its colors in dark mode. */
.label {
  display: grid;
  grid-template: auto 1fr auto / 1fr auto;
  width: 63mm;
  min-height: 38mm;
  padding: 3.6mm 4mm 3mm;
  outline: .25mm solid #80203c;
  outline-offset: -1.6mm;
  background: #fffdf8;
  box-shadow: 0 1px 3px #0003;
  color: #241a1a;
  font-family: var(--font-heading);
  overflow-wrap: anywhere;
}

.grower, .name { grid-column: 1 / -1; text-align: center }
.grower { font-size: 6.5pt; letter-spacing: .12em; text-transform: uppercase; color: #80203c }
.name { align-self: center; font-size: 13.5pt; line-height: 1.1; text-wrap: balance }
.name.long { font-size: 10.5pt }
.volume { display: grid; align-self: end; font: 7.5pt/1.35 var(--font-sans); color: #554a47 }
.unusual { font-weight: 700 }
.amount { font-size: 27pt; line-height: 1; white-space: nowrap; color: #80203c }
.amount span { font-size: 15pt }

@media print {
  .labels { gap: 0; justify-content: center; padding: 0; background: none }
  .label { background: none; box-shadow: none; border: .1mm dashed #bbb }
}
