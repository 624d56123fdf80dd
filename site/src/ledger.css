.ledger {
  --row-background: var(--cream);
  --border: #dfcda3;
  --muted-foreground: var(--faded-ink);

  container-type: inline-size;
  display: grid;
  grid-template-columns: minmax(0, 1fr);
  gap: 0.4rem;
  padding: 1.1rem 1.5rem 1.25rem;
  box-shadow: 0 6px 20px #0005;
}

.ledger :global(:is(table, thead, tr, th, td)) { background: var(--cream) }
.ledger :global(td) { height: auto; padding-block: 0.3rem; line-height: 1.25 }

.word { letter-spacing: 0.05em }
.detail { font-size: 0.92rem; white-space: nowrap }
.charges { white-space: normal }
.charge { white-space: nowrap }

/* A whole charge needs room, which the other columns give up in a narrow ledger. */
@container (max-width: 48rem) {
  .brought-on { white-space: normal }
  .ledger :global(:is(th, td)) { padding-inline: 0.3rem !important }
}

/* The columns don't fit side by side, so a crossing's details go on lines under its word. */
@media (max-width: 46rem) {
  .ledger { padding: 0.9rem }
  .ledger :global(:is(table, thead, tbody)) { display: block; min-width: 0 }

  .ledger :global(tr) {
    display: grid;
    grid-template-columns: 3.4rem minmax(0, 1fr) auto;
    align-items: baseline;
    padding-block: 0.3rem;
    border-bottom: 1px solid var(--border);
  }

  .ledger :global(:is(th, td)) {
    grid-column: 2 / -1;
    height: auto;
    padding: 0 0.3rem !important;
    border: none;
    box-shadow: none;
  }

  .ledger :global(:is(th, td):nth-child(1)) { grid-area: 1 / 1 }
  .ledger :global(:is(th, td):nth-child(2)) { grid-area: 1 / 2 }
  .ledger :global(:is(th, td):nth-child(4)) { grid-area: 1 / 3 }
  .ledger :global(thead th:is(:nth-child(3), :nth-child(n + 5))) { display: none }

  .word { letter-spacing: 0; overflow-wrap: anywhere; white-space: normal }
  .detail { white-space: normal }
  .detail::before { color: var(--faded-ink) }
  .charges::before { content: "Charges: " }
  .brought-on::before { content: "Brought on: " }
  .cheapest::before { content: "Cheapest word: " }
}
