.watch-list { display: grid; gap: 0.65rem; overflow-wrap: anywhere }

h2 { margin: 0; font: 700 1.3rem / 1.2 var(--font-heading) }
h3, p { margin: 0 }
ol, ul { display: grid; margin: 0; padding: 0; list-style: none }
ol { gap: 0.6rem; grid-template-columns: repeat(auto-fit, minmax(min(17rem, 100%), 1fr)) }

.settings { display: grid; grid-template-columns: repeat(2, minmax(0, 12rem)); gap: 0.6rem }
.settings label { gap: 0.15rem; font-size: 0.8rem }
.settings .kind { grid-column: 1 / -1 }

.close-round {
  display: grid;
  align-content: start;
  gap: 0.35rem;
  margin: 0;
  padding: 0.55rem 0.75rem 0.65rem;
  border: 1px solid var(--border);
  border-radius: 0.5rem;
  background: var(--card);
}

.close-round.order { border-color: var(--warning-mark) }
.close-round.seat { border-color: var(--destructive) }

header { display: flex; justify-content: space-between; align-items: center; gap: 0.5rem }
h3 button { font-weight: 700 }

.margin { font: 1.02rem / 1.25 var(--font-heading); font-variant-numeric: lining-nums }
.challenge { display: grid; justify-items: start; gap: 0.3rem; font-size: 0.83rem; line-height: 1.35 }

.struck-papers { gap: 0.2rem }

.struck-papers li {
  margin: 0;
  padding: 0.1rem 0.45rem;
  border: 1px dashed var(--input);
  border-radius: 3px;
  background: var(--page);
  font-size: 0.78rem;
}

.stake { display: flex; align-items: center; gap: 0.3rem; font-weight: 700 }
.harmless, .small-print { color: var(--muted-foreground); font-size: 0.8rem; line-height: 1.35 }
.all-clear { padding: 0.75rem; border-radius: 0.5rem; background: var(--success-soft) }
