.ballot-paper {
  display: block;
  width: max-content;
  min-width: 7.9rem;
  max-width: min(20rem, 70vw);
  padding-bottom: 0.3rem;
  border-radius: 2px;
  background: var(--paper);
  box-shadow: 0 2px 5px #0007;
  color: var(--ink);
  font-size: 0.8rem;
  font-weight: 400;
  line-height: 1.1rem;
  text-align: start;
}

.thick {
  box-shadow: 1px 1px #a9a08b, 2px 2px var(--paper), 3px 3px #a9a08b, 4px 4px var(--paper), 4px 6px 6px #0007;
}

/* The names set the paper's width, and the slip wraps to fit. */
.slip {
  contain: inline-size;
  display: block;
  margin-bottom: 0.3rem;
  padding: 0.2rem 0.4rem;
  border-radius: 2px 2px 0 0;
  background: var(--tint);
  font-size: 0.72rem;
  white-space: normal;
}

.line { display: flex; gap: 0.45rem; margin: -1px 0.5rem 0 }

.box {
  flex: none;
  width: 1.3rem;
  border: 1px solid #8d8573;
  color: #1d3fae;
  font: italic 700 0.95rem / 1.05rem var(--font-heading);
  font-variant-numeric: lining-nums;
  text-align: center;
}

.name { overflow-wrap: anywhere; white-space: normal }
.struck .name { color: #a3301c; text-decoration: line-through }
