/* On screen the list is chalked on a slate, and on paper it's plain black. */
.slate {
  --chalk: #f1ede4;
  --yellow-chalk: #f3d98b;
  --pink-chalk: #f0b6c2;
  padding: 1.75rem clamp(1rem, 4vw, 2.75rem);
  border: .6rem solid #9a7245;
  border-radius: .5rem;
  background: radial-gradient(ellipse at 30% 15%, #394143, #242a2c 75%);
  box-shadow: inset 0 0 1.5rem #0008;
  color: var(--chalk);
  font: 1.05rem/1.35 var(--font-heading);
}

h2 { margin: 0 0 1.5rem; font: italic 2.4rem var(--font-heading); text-align: center; color: inherit }
.growers { columns: 19rem; column-gap: 3rem }
section { padding-bottom: 1.4rem; break-inside: avoid }

h3 {
  margin: 0 0 .4rem;
  font: .8rem/1.4 var(--font-heading);
  letter-spacing: .14em;
  text-transform: uppercase;
  color: var(--pink-chalk);
}

dl { display: block; margin: 0 }
dl > div { display: flex; align-items: last baseline; gap: .4rem; padding-block: .15rem }
dl > div::after { content: ""; order: 1; flex: 1 0 1rem; border-bottom: 1px dotted; opacity: .45 }
dt, dd { margin: 0; font: inherit; color: inherit; overflow-wrap: anywhere }
dt i, dd { white-space: nowrap }
dd { order: 2 }
.moved dd { color: var(--yellow-chalk) }
.slate > p { margin: .5rem 0 0; font-size: .85rem; font-style: italic; text-align: center; opacity: .75 }

@media print {
  .slate {
    --chalk: black;
    --yellow-chalk: black;
    --pink-chalk: #80203c;
    padding: 0 4mm;
    border: 0;
    background: none;
    box-shadow: none;
  }
}
