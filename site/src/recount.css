.recount { width: min(68rem, 96vw); max-width: none; margin: auto }
h2 { font-family: var(--font-heading) }
p { overflow-wrap: anywhere }
footer { display: flex; justify-content: end; gap: 0.5rem; margin-top: 1rem }
