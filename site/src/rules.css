#rules { display: grid; gap: 0.75rem; margin-top: 1rem }

h2 { margin: 0; font: 700 1.3rem / 1.2 var(--font-heading) }
p { margin: 0; color: var(--muted-foreground) }

ol {
  display: grid;
  grid-template-columns: repeat(auto-fill, minmax(min(17rem, 100%), 1fr));
  gap: 1rem 1.75rem;
  margin: 0;
  padding: 0;
  list-style: none;
}

li {
  margin: 0;
  padding-top: 0.5rem;
  border-top: 1px solid var(--input);
  counter-increment: rule;
  line-height: 1.45;
}

b { display: block; font: 700 1.05rem / 1.5 var(--font-heading) }
b::before { content: counter(rule) ". "; color: var(--primary-text) }
