.parcels {
  display: flex;
  align-items: start;
  gap: 0.85rem;
  margin-inline: -0.75rem;
  padding: 0.6rem 0.75rem;
  overflow-x: auto;
  scrollbar-color: var(--chalk-faint) transparent;
}

.parcel {
  flex: none;
  width: auto;
  height: auto;
  padding: 0;
  border-radius: 2px;
  background: none;
  transition: translate 0.15s, rotate 0.15s;
  cursor: grab;
  user-select: none;
}

.parcel:nth-child(odd) { rotate: -0.8deg }
.parcel:nth-child(even) { rotate: 0.7deg }
.parcel:hover { translate: 0 -2px }
.parcel[aria-pressed="true"] { outline: 3px solid var(--brass); outline-offset: 2px; rotate: 0deg }
.parcel:focus-visible { outline: 3px dashed white; outline-offset: 2px }

.parcel.lifted { opacity: 0.3 }

/* It hangs just below the pointer, so that the column it's aimed at can be seen. */
.ghost-parcel {
  position: fixed;
  z-index: 10;
  translate: -50% -0.6rem;
  rotate: 3deg;
  filter: drop-shadow(0 0.75rem 0.75rem #0008);
  pointer-events: none;
}
