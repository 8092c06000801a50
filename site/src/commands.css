.controls { display: flex; flex-wrap: wrap; gap: 0.35rem }

button {
  border: 1px solid #ffffff45;
  background: #ffffff14;
  box-shadow: none;
  color: var(--chalk);
}

button:hover:enabled { background: #ffffff2e }
