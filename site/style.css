@import "stet/look";

@palette { color: #1f6b53; gray: warm }

:root {
  --font-heading: "Iowan Old Style", "Palatino Linotype", Palatino, Georgia, "Liberation Serif", serif;
  --page: light-dark(#f6f1e6, #151815);

  /* The table and the papers on it look the same by day and by night. */
  --baize: #1c4a3c;
  --baize-deep: #12352b;
  --chalk: #f4f1e4;
  --chalk-faint: #b9d0c4;
  --paper: #fffaf0;
  --ink: #26221a;
  --brass: #f2c46b;
  --chalk-red: #ffb4a6;
}

html, body { background: var(--page) }

/* An element that stands for a candidate sets --hue, and takes its colors from that. */
.tinted {
  --tint: oklch(0.8 0.115 var(--hue));
  --tint-pale: oklch(0.93 0.045 var(--hue));
}

.tinted.neutral {
  --tint: oklch(0.74 0.012 150);
  --tint-pale: oklch(0.9 0.008 150);
}

@media (prefers-reduced-motion: reduce) {
  *, ::before, ::after {
    animation: none !important;
    transition: none !important;
  }
}
