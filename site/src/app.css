main {
  display: grid;
  grid-template-columns: minmax(0, 1fr);
  align-items: start;
  gap: 1rem 1.5rem;
  max-width: 96rem;
  margin-inline: auto;
  padding: 0.85rem clamp(0.5rem, 2vw, 1.5rem) 3rem;
}

.masthead {
  display: flex;
  flex-wrap: wrap;
  align-items: baseline;
  gap: 0.25rem 1.25rem;
}

.links { display: flex; gap: 0.4rem; align-self: center; margin-inline-start: auto }

h1 { margin: 0; font-size: clamp(1.25rem, 5vw, 1.5rem) }
h1 span { color: var(--primary-text); font-style: italic; font-weight: 400 }

#facts { margin: 0; color: var(--muted-foreground); overflow-wrap: anywhere }
#facts b { color: var(--foreground) }
#unread, #unruled { flex-basis: 100%; margin: 0; overflow-wrap: anywhere }

.beside { display: grid; gap: 1.25rem; outline: none }

@media (width >= 70rem) {
  main { grid-template-columns: minmax(0, 1fr) clamp(18rem, 24vw, 23rem) }
  .masthead, main > :global(#rules) { grid-column: 1 / -1 }
  .beside { grid-row: span 2 }
  main { grid-template-rows: auto auto 1fr }
}
