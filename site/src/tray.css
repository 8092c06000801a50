.tray {
  display: grid;
  grid-template: 1fr auto / minmax(0, 1fr);
  gap: 0.3rem;
  min-height: 17rem;
  padding: 0.55rem 0.75rem;
  border: 2px solid transparent;
  border-radius: 0.6rem;
  outline: none;
  background: #12352b80;
  overflow-wrap: anywhere;
}

.tray.open {
  grid-template-rows: auto 1fr auto;
  border-color: var(--tint);
  background: var(--baize-deep);
}

p { margin: 0 }

#working { color: var(--chalk-faint); font-size: 0.85rem; line-height: 1.35 }
#working b { color: var(--tint) }

.interval {
  display: grid;
  grid-template-columns: repeat(auto-fit, minmax(min(19rem, 100%), 1fr));
  align-items: center;
  gap: 0.5rem 1.5rem;
}

.words { display: grid; justify-items: start; gap: 0.5rem }
.words button { background: var(--chalk); color: var(--ink) }

.question { color: var(--brass); font: 700 1.75rem / 1.2 var(--font-heading) }
.rule { max-width: 28rem; color: var(--chalk-faint) }

#warning {
  display: flex;
  align-items: center;
  gap: 0.45rem;
  padding: 0.3rem 0.8rem;
  border-radius: 0.4rem;
  background: var(--brass);
  color: var(--ink);
}

#remark { min-height: 1.5rem }
.remark { display: flex; align-items: center; gap: 0.45rem; color: #b4efc6 }
:is(.remark, #warning) :global(svg) { flex: none }
.remark.prompt { color: var(--chalk) }
.remark.refusal { color: var(--chalk-red); font-weight: 600 }

/* On a phone, the answer to a move and the parcels come first, to be in sight with the columns. */
@media (width < 40rem) {
  .tray.open { grid-template-rows: auto; align-content: start }
  #remark { order: -1; min-height: 2.3rem; font-size: 0.8rem; line-height: 1.35 }
  #working { order: 1 }
  .question { font-size: 1.4rem }
}
