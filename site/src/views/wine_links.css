h3 { margin: 0; font: 600 1rem var(--font-heading) }
ul { margin: 0; padding: 0; list-style: none }
li { display: flex; justify-content: space-between; align-items: center; gap: 1rem; margin: .4rem 0 0 }
span { overflow-wrap: anywhere }
small { display: block }
