.magpie {
  display: flex;
  align-items: center;
  gap: 0.35rem;
  min-height: 2rem;
  margin: 0;
  font-size: 0.95rem;
}

button { font-size: inherit; font-weight: 700 }
button.ghost { border: 1px solid var(--rule); color: var(--ink) }
