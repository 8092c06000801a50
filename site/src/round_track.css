.round-track { display: flex; flex-wrap: wrap; gap: 0.35rem }

button {
  position: relative;
  width: 1.65rem;
  height: 1.65rem;
  min-height: 0;
  padding: 0;
  border: 1px solid #ffffff45;
  border-radius: 50%;
  background: none;
  box-shadow: none;
  color: var(--chalk);
  font-size: 0.8rem;
}

button:hover { border-color: var(--brass) }
.done { background: var(--chalk); color: var(--ink) }
[aria-current="true"] { box-shadow: 0 0 0 1px var(--baize), 0 0 0 3px var(--brass) }

.close::after {
  content: "";
  position: absolute;
  inset: -0.25rem -0.25rem auto auto;
  width: 0.7rem;
  height: 0.7rem;
  border: 2px solid var(--baize);
  border-radius: 50%;
  background: #ffb02e;
}

.seat::after { background: #ff6a55 }
