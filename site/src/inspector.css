.inspector { width: min(48rem, 96vw); max-width: none }
h2 { margin-bottom: 0.75rem; font-family: var(--font-heading) }
footer { display: flex; justify-content: end; margin-top: 1rem }
