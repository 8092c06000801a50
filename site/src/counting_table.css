.counting-table {
  display: grid;
  grid-template-columns: minmax(0, 1fr);
  gap: 0.6rem;
  padding: 0.75rem 1rem;
  border: 0.4rem solid #6b4a2e;
  border-radius: 1.1rem;
  background: radial-gradient(ellipse at 50% 20%, #26604e, var(--baize) 75%);
  box-shadow: inset 0 0 1.5rem #0006, 0 0.5rem 1.5rem #2a1c0a33;
  color: var(--chalk);
  outline: none;
}

header, footer {
  display: flex;
  flex-wrap: wrap;
  justify-content: space-between;
  align-items: center;
  gap: 0.4rem 1rem;
}

h2, p { margin: 0 }
h2 { flex: 1 1 14rem; overflow-wrap: anywhere; font: 700 1.3rem / 1.2 var(--font-heading) }

footer {
  color: var(--chalk-faint);
  font-size: 0.85rem;
  font-variant-numeric: tabular-nums;
}

footer b { color: var(--chalk) }

.legend::before {
  content: "";
  display: inline-block;
  width: 1.75rem;
  margin-inline-end: 0.5rem;
  border-top: 1px dashed var(--brass);
  vertical-align: middle;
}

@media (width < 40rem) {
  .counting-table { padding: 0.5rem; border-width: 0.2rem }
}
