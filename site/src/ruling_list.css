#rulings { display: grid; gap: 0.5rem; overflow-wrap: anywhere }

h2 { margin: 0; font: 700 1.3rem / 1.2 var(--font-heading) }
p { margin: 0 }
ol { display: grid; gap: 0.4rem; margin: 0; padding: 0; list-style: none }

li {
  display: grid;
  grid-template-columns: minmax(0, 1fr) auto;
  align-items: center;
  gap: 0.3rem 0.6rem;
  margin: 0;
  padding: 0.45rem 0.75rem;
  border: 1px solid var(--border);
  border-radius: 0.5rem;
  background: var(--card);
  font-size: 0.83rem;
  line-height: 1.35;
}

[role="alert"] { grid-column: 1 / -1 }
