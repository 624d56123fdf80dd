.desk {
  display: grid;
  grid-template-columns: minmax(0, 4fr) minmax(0, 3fr);
  align-content: start;
  gap: 0.75rem 1.75rem;
  padding: 1.1rem 1.5rem 1.25rem;
}

footer {
  display: flex;
  flex-wrap: wrap;
  align-items: center;
  justify-content: space-between;
  gap: 0.5rem;
}

footer button { color: var(--faded-ink); font-size: 0.95rem }

.word-form {
  display: grid;
  align-content: start;
  gap: 0.6rem;
  max-width: none;
}

.word-form h2 {
  margin: 0;
  font-size: 1.5rem;
  font-weight: 400;
}

.letter {
  display: inline-grid;
  place-items: center;
  width: 2.7rem;
  height: 2.7rem;
  margin: 0 0.15rem;
  border: 2px solid var(--ink);
  border-radius: 8px;
  background: var(--paper);
  box-shadow: 0 3px 0 var(--ink);
  font-size: 1.7rem;
  font-weight: 700;
  line-height: 1;
  transition: background 0.15s, translate 0.15s, box-shadow 0.15s;
}

.letter.used {
  background: var(--green);
  box-shadow: 0 0 0 var(--ink);
  color: white;
  translate: 0 3px;
}

.entry { display: flex; gap: 0.5rem; margin-top: 0.2rem }
.entry.rebuffed { animation: shake 0.3s }

input {
  flex: 1;
  min-width: 0;
  height: 3.1rem;
  border: 2px solid var(--ink);
  background: var(--paper);
  font-size: 1.4rem;
  font-weight: 700;
  letter-spacing: 0.08em;
  text-transform: uppercase;
}

input::placeholder { font-style: italic; font-weight: 400; letter-spacing: 0; text-transform: none }

.pay { flex: none; width: 9.5rem; height: 3.1rem; padding: 0; font-size: 1.05rem; font-weight: 700 }
.pay:not(.primary) { border: 2px solid var(--rule); background: none; color: var(--faded-ink) }

#verdict { margin: 0; color: var(--faded-ink); font-style: italic }
#verdict.ready { color: var(--green) }
#verdict.rebuffed { color: var(--red); font-weight: 700 }

.bill {
  display: flex;
  flex-direction: column;
  grid-row: span 3;
  gap: 0.4rem;
  padding: 0.8rem 1rem;
  border: 1px solid var(--rule);
  border-radius: 3px;
  background: var(--paper);
  box-shadow: 0 2px 6px #5a3d1426;
}

.nothing { margin: auto; padding: 0.5rem 0; color: var(--faded-ink); font-style: italic; text-align: center }

ul { display: grid; grid-template-columns: 1fr auto auto auto; gap: 0.2rem 0.6rem; margin: 0 0 auto; padding: 0 }
li { display: grid; grid-column: 1 / -1; grid-template-columns: subgrid; align-items: baseline; row-gap: 0; margin: 0; line-height: 1.15 }
li :global(.coins) { justify-self: end }
.title { font-size: 0.95rem; font-weight: 700 }
.wording { grid-column: 1 / -1; color: var(--faded-ink); font-size: 0.82rem; font-style: italic }
.evidence { color: var(--faded-ink); font-size: 0.75rem; letter-spacing: 0.04em; overflow-wrap: anywhere }
mark { padding: 0; border-radius: 0; background: #f8d9c4; color: var(--red); font-weight: 700 }
.sum { color: var(--faded-ink); font-size: 0.85rem; white-space: nowrap }

dl { display: block; margin: 0; padding-top: 0.35rem; border-top: 3px double var(--rule) }
dl div { display: flex; align-items: baseline; justify-content: space-between }
dt, dd { margin: 0; color: inherit; font-size: inherit }
.total { font-size: 1.25rem; font-weight: 700 }
.left { color: var(--faded-ink); font-size: 0.95rem }
.short { color: var(--red) }

@keyframes shake {
  25% { translate: -6px }
  50% { translate: 5px }
  75% { translate: -3px }
}

@media (max-width: 46rem) {
  .desk { grid-template-columns: minmax(0, 1fr); padding: 0.9rem }
  .bill { grid-row: auto }
  .pay { width: 7.8rem; font-size: 0.98rem }
  input { padding-inline: 0.6rem; font-size: 1.15rem; letter-spacing: 0.04em }
}
