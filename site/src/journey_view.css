.stops { display: flex; gap: 3px }
.stops i { width: 8px; height: 8px; border: 1px solid var(--faint-ink); border-radius: 50% }
.stops .passed { background: var(--water); border-color: var(--water) }
.stops .here { background: var(--ribbon); border-color: var(--ribbon) }

.log {
  display: grid;
  grid-template-columns: repeat(5, minmax(0, 1fr));
  gap: 0.75rem;
  margin: 0;
  padding: 0;
  list-style: none;

  @media (width < 56rem) { grid-template-columns: repeat(2, minmax(0, 1fr)) }
}

.log li {
  display: grid;
  grid-template-rows: auto 1fr auto;
  margin: 0;
  padding: 0.75rem;
  border: 1px solid var(--rule);
  border-radius: 4px;
  background: var(--land);
}

.log h3 { margin: 0.25rem 0 0; font-size: 1.05rem; font-style: italic }
.log p { display: flex; justify-content: space-between; align-items: baseline; gap: 0.5rem; margin: 0 }
.log span { color: var(--faint-ink); font-size: 0.85rem }
.log strong { font: 1.6rem var(--font-heading); color: var(--ribbon) }
