.page {
  max-width: 82rem;
  margin: 0 auto;
  padding: 0 1.25rem 2rem;
  background: none;
  color: var(--cream);
}

header {
  display: flex;
  flex-wrap: wrap;
  align-items: center;
  gap: 0.25rem 1.75rem;
  padding: 0.6rem 0;
}

hgroup {
  display: flex;
  align-items: baseline;
  gap: 0.9rem;
  margin-right: auto;
}

.bridge { display: flex; align-items: baseline; gap: 0.5rem }
hgroup p { margin: 0; color: #b9c9b4; white-space: nowrap }

h1 {
  margin: 0;
  font-size: 1.7rem;
  font-style: italic;
  letter-spacing: 0;
}

dl, dl div {
  display: flex;
  align-items: baseline;
  gap: 0.45rem;
  margin: 0;
}

dl { gap: 1.5rem }
dt { color: #b9c9b4; font-size: 1rem }
dd { margin: 0; font-size: 1.35rem; font-weight: 700 }
.purse dd { color: var(--gold) }

nav { display: flex; gap: 0.5rem }
nav button { border: 1px solid #5f7a64; background: none; color: var(--cream) }
nav button:hover { background: #ffffff1a }
nav button:focus-visible { outline-color: var(--gold) }

main {
  display: grid;
  grid-template-columns: minmax(0, 1fr) 20rem;
  grid-template-rows: auto auto 1fr;
  align-items: start;
  gap: 0.75rem 1.25rem;
}

aside { grid-area: 1 / 2 / span 3 }

/* A narrower page has a lower picture, which leaves a small laptop room for the bill. */
@media (max-height: 46rem) {
  .page { max-width: 71rem }
}

/* In one column the signboard comes just above the field, so both show over a phone's keyboard. */
@media (max-width: 62rem) {
  main { grid-template-columns: minmax(0, 1fr); grid-template-rows: none }
  aside { grid-area: 2 / 1 }
  header { justify-content: space-between }
  hgroup { flex: 1 0 100%; justify-content: space-between }
}

@media (max-width: 40rem) {
  .page { padding-inline: 0.6rem }
  header { gap: 0.1rem 0.5rem }
  h1 { font-size: 1.45rem }
  dl { gap: 0.9rem }
  dl div { flex-direction: column; gap: 0; line-height: 1.1 }
  dt { font-size: 0.8rem }
  dd { font-size: 1.15rem }
  nav { gap: 0.3rem }
  nav button { padding-inline: 0.5rem; font-size: 0.95rem }
}

/* The badge goes under the bridge’s number, and each button takes two lines, so that all three stay beside the purse. */
@media (max-width: 26rem) {
  .bridge { flex-direction: column; align-items: end; gap: 0; line-height: 1.1 }
  hgroup { gap: 0.3rem }

  nav button {
    width: 3.3rem;
    height: auto;
    padding: 0.25rem 0.2rem;
    font-size: 0.85rem;
    line-height: 1.05;
    white-space: normal;
  }
}
