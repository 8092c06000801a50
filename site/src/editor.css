.editor { width: min(54rem, 96vw); max-width: none }

form { display: grid; grid-template-columns: minmax(0, 1fr); gap: 0.85rem; max-width: none }
h2 { margin: 0; font: 700 1.3rem / 1.2 var(--font-heading) }

.sources, .own, .ways-back { display: flex; flex-wrap: wrap; align-items: center; gap: 0.4rem }
.own button { max-width: 100%; height: auto; white-space: normal; overflow-wrap: anywhere }
.fields { display: grid; grid-template-columns: minmax(0, 1fr) 5rem; gap: 0.75rem }

.paste {
  --code-min-height: 18rem;
  --code-max-height: 18rem;
  display: grid;
  grid-template-columns: minmax(0, 1fr);
  align-items: start;
  gap: 1rem;
}

#dropped { margin: 0; font-weight: 600 }

@media (width >= 45rem) {
  .paste { grid-template-columns: minmax(0, 1fr) 15rem; row-gap: 0.5rem }
}
