.page {
  max-width: 82rem;
  margin: 0 auto;
  padding: 0 1.25rem 2rem;
  background: none;
  color: var(--cream);
}

header {
  display: flex;
  flex-wrap: wrap;
  align-items: center;
  gap: 0.25rem 1.75rem;
  padding: 0.6rem 0;
}

hgroup {
  display: flex;
  align-items: baseline;
  gap: 0.9rem;
  margin-right: auto;
}

hgroup p { margin: 0; color: #b9c9b4; white-space: nowrap }

h1 {
  margin: 0;
  font-size: 1.7rem;
  font-style: italic;
  letter-spacing: 0;
}

dl, dl div {
  display: flex;
  align-items: baseline;
  gap: 0.45rem;
  margin: 0;
}

dl { gap: 1.5rem }
dt { color: #b9c9b4; font-size: 1rem }
dd { margin: 0; font-size: 1.35rem; font-weight: 700 }
.purse dd { color: var(--gold) }

nav { display: flex; gap: 0.5rem }
nav button { border: 1px solid #5f7a64; background: none; color: var(--cream) }
nav button:hover { background: #ffffff1a }
nav button:focus-visible { outline-color: var(--gold) }

main {
  display: grid;
  grid-template-columns: minmax(0, 1fr) 20rem;
  grid-template-rows: auto auto 1fr;
  align-items: start;
  gap: 0.75rem 1.25rem;
}

aside { grid-area: 1 / 2 / span 3 }
