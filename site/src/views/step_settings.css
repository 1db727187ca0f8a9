/* The fields also take the room under the step's handle. */
.fields {
  display: grid;
  grid-template-columns: minmax(0, 1fr);
  gap: .5rem;
  margin: 0 0 .25rem -1.6rem;
  font-size: .9rem;
}

.fields .link { justify-self: start; font-size: .85rem }
.pair { display: flex; align-items: center; justify-content: space-between; gap: .5rem }
.pair select { flex: 1; min-width: 0 }

.band {
  --field-width: 100%;
  display: grid;
  grid-template-columns: 2.1rem 5.6rem minmax(0, 1fr) 1.5rem;
  align-items: center;
  gap: .3rem;
}

.band select { width: 100%; min-width: 0; padding-inline-start: .5rem }
.band .lowest { grid-column: span 2 }
