/* --word is the width in ems of the widest word in any name. The names shrink until it fits on a
   line, then the columns widen, and only then is it broken. */
.columns-of-papers {
  --smallest-name: 0.68rem;
  --room-for-word: min(var(--word) * var(--smallest-name) + 0.4rem, 9rem);
  position: relative;
  display: grid;
  grid-template-columns: repeat(auto-fit, minmax(max(4.75rem, var(--digits) * 0.56rem, var(--room-for-word)), 1fr));
  gap: 0.5rem;
}

.column {
  container-type: inline-size;
  display: flex;
  flex-direction: column;
  min-width: 0;
  padding-bottom: 0.5rem;
  border-radius: 0.5rem;
  background: var(--baize-deep);
  text-align: center;
}

/* It grows to match the tallest in its row, which keeps the quota line level. */
header {
  flex: 1;
  display: flex;
  flex-direction: column;
  padding: 0.3rem 0.2rem 0.25rem;
  border-top: 0.3rem solid var(--tint);
  border-radius: 0.5rem 0.5rem 0 0;
  background: var(--paper);
  color: var(--ink);
}

h3, p { margin: 0 }

h3 {
  margin-block: auto;
  padding-block: calc((1.25rem - 1.15em) / 2);
  font-size: clamp(var(--smallest-name), min(16cqi, (100cqi - 0.4rem) / var(--word)), 1.05rem);
  line-height: 1.15;
  overflow-wrap: anywhere;
}

.watched h3::before { content: "★ " / ""; font-size: 0.8em }

.standing {
  display: flex;
  justify-content: center;
  align-items: center;
  gap: 0.15rem;
  color: #615a4b;
  font-size: min(0.7rem, 13cqi);
  white-space: nowrap;
}

.standing.seated { color: var(--ink); font-weight: 700 }
header:has(.seated) { background: var(--brass) }
.out header { background: #2f584b; color: var(--chalk) }
.out h3 { text-decoration: line-through }
.out .standing { color: var(--chalk-faint) }

.stack-of-piles {
  position: relative;
  display: flex;
  flex-direction: column-reverse;
  height: clamp(7rem, 21vh, 15rem);
  margin: 0.6rem 0.5rem 0.3rem;
  border-bottom: 1px solid #ffffff40;
}

/* The fine lines are the edges of the papers. */
.pile {
  flex: none;
  border-radius: 2px;
  background: repeating-linear-gradient(to top, #0000 0 2px, #0000001a 2px 3px), var(--tint);
  box-shadow: inset 0 1px #12352b99;
  color: var(--ink);
  transition: height 0.45s ease;

  @starting-style { height: 0 !important }
}

/* A winner's quota is value with no papers behind it. */
.pile.kept { background: var(--tint-pale) }

.pile span {
  display: grid;
  place-items: center;
  height: 100%;
  overflow: hidden;
  font-size: 0.7rem;
  font-weight: 600;
  line-height: 1;
  white-space: nowrap;
}

.quota {
  position: absolute;
  inset-inline: -0.5rem;
  border-top: 1px dashed var(--brass);
  pointer-events: none;
}

.votes, .no-votes {
  font-size: 1rem;
  font-weight: 700;
  font-variant-numeric: tabular-nums;
  line-height: 1.3;
}

.papers { color: var(--chalk-faint); font-size: 0.75rem }

.papers button { color: inherit; font-size: inherit; text-decoration-style: dotted }

.action { height: 1.6rem; margin: 0.3rem 0.35rem 0 }

.move {
  width: 100%;
  height: 100%;
  min-height: 0;
  padding: 0;
  border: 1px solid #ffffff38;
  background: none;
  box-shadow: none;
  color: var(--chalk);
  font-size: 0.75rem;
}

.column:has(.move) { cursor: pointer }
.column:has(.move):hover { background: #17463a }
.column:hover .move { border-color: var(--brass); color: var(--brass) }

.source { box-shadow: 0 0 0 2px var(--tint) }

.refused {
  box-shadow: 0 0 0 2px var(--chalk-red);
  animation: shake 0.3s;
}

.column.aimed, .column.aimed:hover { background: #22604f; box-shadow: 0 0 0 3px var(--brass) }

/* A pile's tooltip would cover the parcel that's being dragged. */
.aimed .pile { pointer-events: none }

@keyframes shake {
  25% { translate: -4px 0 }
  75% { translate: 4px 0 }
}

.crowded { column-gap: 0.3rem }
.crowded .stack-of-piles { height: 3.5rem }
.crowded .pile span { display: none }

/* Exhausted and Rejected take their height from the candidates beside them. In a row of their own
   they have hardly any, so they lie flat along the whole of it. */
.last-place {
  --flat: 2.5rem;
  container: last-place / size;
  grid-column: span var(--columns);
  gap: inherit;
  min-height: var(--flat);
}

.set-aside { display: flex; gap: inherit; height: 100% }
.set-aside .column { flex: 1 }

@container last-place (height < 6rem) {
  .set-aside { position: absolute; inset: auto 0 0; height: var(--flat) }
  .set-aside .column { flex-direction: row; align-items: center; gap: 0.5rem; padding: 0 }

  header {
    flex: 0 0 6rem;
    align-self: stretch;
    padding-block: 0.1rem;
    border-top: 0;
    border-left: 0.3rem solid var(--tint);
    border-radius: 0.5rem 0 0 0.5rem;
  }

  h3 { font-size: 0.85rem }
  .stack-of-piles, .no-votes { display: none }
  .action { flex: 0 0 4.25rem; margin: 0 0.35rem 0 auto }
}

@media (width < 40rem) {
  .columns-of-papers { grid-template-columns: repeat(auto-fit, minmax(max(4.5rem, var(--digits) * 0.5rem), 1fr)); gap: 0.3rem }
  .stack-of-piles { height: 3.5rem }
  .pile span { display: none }
  .last-place { --flat: calc(var(--columns) * 2.8rem - 0.3rem) }
  @container last-place (height < 6rem) { .set-aside { flex-direction: column } }
  .votes, .no-votes { font-size: 0.8rem }
}
