.tray {
  display: grid;
  grid-template: 1fr auto / minmax(0, 1fr);
  gap: 0.3rem;
  min-height: 17rem;
  padding: 0.55rem 0.75rem;
  border: 2px solid transparent;
  border-radius: 0.6rem;
  outline: none;
  background: #12352b80;
}

.tray.open {
  grid-template-rows: auto 1fr auto;
  border-color: var(--tint);
  background: var(--baize-deep);
}

p { margin: 0 }

#working { color: var(--chalk-faint); font-size: 0.85rem; line-height: 1.35 }
#working b { color: var(--tint) }

.parcels {
  display: flex;
  align-items: start;
  gap: 0.85rem;
  margin-inline: -0.75rem;
  padding: 0.6rem 0.75rem;
  overflow-x: auto;
  scrollbar-color: var(--chalk-faint) transparent;
}

.parcel {
  flex: none;
  width: auto;
  height: auto;
  padding: 0;
  border-radius: 2px;
  background: none;
  transition: translate 0.15s, rotate 0.15s;
  user-select: none;
}

.parcel:nth-child(odd) { rotate: -0.8deg }
.parcel:nth-child(even) { rotate: 0.7deg }
.parcel:hover { translate: 0 -2px }
.parcel[aria-pressed="true"] { outline: 3px solid var(--brass); outline-offset: 2px; rotate: 0deg }
.parcel:focus-visible { outline: 3px dashed white; outline-offset: 2px }

.interval {
  display: grid;
  place-content: center;
  justify-items: center;
  gap: 0.5rem;
  text-align: center;
}

.question { color: var(--brass); font: 700 1.75rem / 1.2 var(--font-heading) }
.rule { max-width: 28rem; color: var(--chalk-faint) }

#remark { min-height: 1.5rem }
.remark { display: flex; align-items: center; gap: 0.45rem; color: #b4efc6 }
.tray:not(.open) .remark { justify-content: center }
.remark :global(svg) { flex: none }
.remark.prompt { color: var(--chalk) }
.remark.refusal { color: var(--chalk-red); font-weight: 600 }
