/* "Close" stays in reach down a long list. The shadow covers the dialog's padding above it. */
header {
  position: sticky;
  top: 0;
  z-index: 1;
  display: flex;
  gap: 0.5rem;
  align-items: center;
  justify-content: space-between;
  background: var(--paper);
  box-shadow: 0 -1rem 0 0.5rem var(--paper), 0 0.4rem var(--paper);
}

h2 { margin: 0; font: 400 1.5rem/1.1 var(--font-heading) }
header button, form button, input { min-height: 2.75rem }

h3 {
  margin: 0.5rem 0 0;
  color: var(--faint-ink);
  font: 500 0.72rem/1.4 var(--font-sans);
  letter-spacing: 0.12em;
  text-transform: uppercase;
}

form { display: grid; grid-template-columns: minmax(0, 1fr) auto; gap: 0.5rem; align-items: end; max-width: 20rem }
form button { align-self: end }
form p { grid-column: 1 / -1; margin: 0; color: #f08d6e; font-size: 0.85rem }
.nothing { color: var(--faint-ink); font: italic 1.15rem/1.3 var(--font-heading) }

ul {
  display: grid;
  grid-template-columns: repeat(auto-fill, minmax(min(17rem, 100%), 1fr));
  gap: 0.25rem;
  margin: 0;
  padding: 0;
  list-style: none;
}

li { margin: 0 }
li button { display: flex; gap: 0.75rem; align-items: center; justify-content: start; width: 100%; padding: 0.35rem; border-radius: var(--radius); text-align: start }
li button:hover { background: #ffffff14 }
strong { display: block; font: 400 1.1rem/1.3 var(--font-heading) }
small { color: var(--faint-ink); font-size: 0.82rem }
