#sheet {
  --background: var(--card);
  margin-top: 0.5rem;
  padding: 0.85rem 1.1rem;
  border: 1px solid var(--border);
  border-radius: 0.75rem;
  background: var(--card);
}

#sheet header {
  display: flex;
  flex-wrap: wrap;
  justify-content: space-between;
  align-items: center;
  gap: 0.4rem 1rem;
  margin-bottom: 0.6rem;
}

#sheet h2 { margin: 0; font: 700 1.3rem / 1.2 var(--font-heading) }

.count-sheet { container-type: inline-size; min-width: 0; font-variant-numeric: tabular-nums }
.count-sheet :global(td) { height: 2.5rem; padding-block: 0.15rem }
.count-sheet :global(tbody tr:last-child) { --row-background: var(--muted); font-weight: 700 }

/* Earlier rounds would scroll into the box's own padding, so the names take that room instead. */
.count-sheet :global(.pin-first) { padding-inline-start: 0 }
.count-sheet :global(tr > :first-child) { padding-inline-start: 0.625rem }

/* The names wrap, and so do the rounds' headings, so that any round fits whole beside the names. */
.line-label, .count-sheet :global(th > span) {
  display: inline-block;
  width: max-content;
  white-space: normal;
  overflow-wrap: anywhere;
}

.line-label { max-width: calc(50cqi - 2.5rem) }
.count-sheet :global(th > span) { max-width: calc(50cqi - 0.75rem) }

.line-label.candidate::before {
  content: "";
  display: inline-block;
  width: 0.7rem;
  height: 0.7rem;
  margin-inline-end: 0.5rem;
  border-radius: 2px;
  background: var(--tint);
}

.figure { display: inline-grid; justify-items: end; line-height: 1.15; vertical-align: middle }
.change { color: var(--muted-foreground); font-size: 0.7rem }
.exactly { font-size: 0.7rem }
.amount { display: flex; align-items: center; gap: 0.2rem }
.nothing .amount { color: var(--muted-foreground) }

[data-mark="elected"] .amount {
  padding: 0.05rem 0.3rem;
  border-radius: 0.25rem;
  background: var(--brass);
  color: var(--ink);
  font-weight: 700;
}

[data-mark="last"] .amount { color: var(--destructive) }
