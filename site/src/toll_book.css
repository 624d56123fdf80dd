.toll-book { width: min(52rem, 100vw - 1rem); max-width: none }
.pages, section { display: grid; grid-template-columns: minmax(0, 1fr); gap: 0.4rem }
.pages { gap: 1rem }
h2, h3, p, dl, dd { margin: 0 }

header { display: flex; align-items: center; justify-content: space-between; gap: 1rem }

dl { display: grid; grid-auto-columns: minmax(0, 1fr); grid-auto-flow: column; gap: 0.5rem }

dl div {
  padding: 0.5rem 0.3rem;
  border: 1px solid var(--rule);
  border-radius: 10px;
  background: var(--paper);
  line-height: 1.2;
  text-align: center;
}

dd { font-size: 1.4rem; font-variant-numeric: lining-nums; font-weight: 700 }
small { display: block; color: var(--faded-ink); font-size: 0.85rem; font-weight: 400 }

.games { --border: #dfcda3; --muted-foreground: var(--faded-ink) }
.pages :global(:is(table, thead, tr, th, td)) { --row-background: transparent; background: none !important }
.games .row-link { color: var(--green); font-weight: 700; text-decoration: underline }
.games :global(td) { height: auto; padding-block: 0.4rem }
.noun { display: none }

.past-game > button { justify-self: start }
.past-game h3 { outline: none }
.past-game :global(.ledger) { padding: 0.5rem 0 0; background: none; box-shadow: none }

/* The columns don't fit side by side, so each game takes three short lines. */
@media (max-width: 46rem) {
  .toll-book { padding-inline: 0.9rem }
  dt { font-size: 0.85rem }
  .noun { display: inline }
  .games :global(:is(table, tbody)) { display: block; min-width: 0 }
  .games :global(thead) { display: none }

  .games :global(tr) {
    display: grid;
    grid-template-columns: repeat(3, minmax(0, 1fr));
    padding-block: 0.4rem;
    border-top: 1px solid var(--border);
  }

  .games :global(:is(th, td)) {
    grid-column: 1 / -1;
    height: auto;
    padding: 0 !important;
    border: none;
    box-shadow: none;
    font-size: 0.92rem;
    text-align: start;
  }

  .games :global(:is(th, td):nth-child(1):not(:only-child)) { grid-area: 1 / 1 / 2 / 3 }
  .games :global(td:nth-child(2)) { grid-area: 2 / 1 }
  .games :global(td:nth-child(3)) { grid-area: 2 / 2 / 3 / 4 }
  .games :global(td:nth-child(4)) { grid-area: 3 / 1 }
  .games :global(td:nth-child(5)) { grid-area: 3 / 2 }
  .games :global(td:nth-child(6)) { grid-area: 1 / 3; text-align: end }
  .games :global(td:nth-child(7)) { grid-area: 3 / 3; text-align: end }
}
