.editor { width: min(54rem, 96vw); max-width: none }

form { display: grid; grid-template-columns: minmax(0, 1fr); gap: 0.85rem; max-width: none }
h2 { margin: 0; font: 700 1.3rem / 1.2 var(--font-heading) }
p { margin: 0 }

.sources, .own, .ways-back { display: flex; flex-wrap: wrap; align-items: center; gap: 0.4rem }
.own button { max-width: 100%; height: auto; white-space: normal; overflow-wrap: anywhere }
.fields { display: grid; grid-template-columns: minmax(0, 1fr) 5rem; gap: 0.75rem }

.paste {
  --code-min-height: 18rem;
  --code-max-height: 18rem;
  display: grid;
  grid-template-columns: minmax(0, 1fr);
  align-items: start;
  gap: 1rem;
}

.formats { color: var(--muted-foreground); font-size: 0.8rem; line-height: 1.35 }
pre { margin: 0.25rem 0 0.65rem; padding: 0.35rem 0.5rem; color: var(--foreground); font-size: 0.75rem }

#verdict { min-height: 1.5rem; overflow-wrap: anywhere }
#dropped { font-weight: 600 }

@media (width >= 45rem) {
  .paste { grid-template-columns: minmax(0, 1fr) 15rem; row-gap: 0.5rem }
  div.formats { grid-row: span 2 }
}
