.formats { color: var(--muted-foreground); font-size: 0.8rem; line-height: 1.35 }
p { margin: 0 }
pre { margin: 0.25rem 0 0.65rem; padding: 0.35rem 0.5rem; color: var(--foreground); font-size: 0.75rem }

/* The examples stand beside the ballots, and the note on doubtful papers goes below those. */
@media (width >= 45rem) {
  div.formats { grid-row: span 2 }
}
