.ledger {
  --row-background: var(--cream);
  --border: #dfcda3;
  --muted-foreground: var(--faded-ink);

  display: grid;
  grid-template-columns: minmax(0, 1fr);
  gap: 0.4rem;
  padding: 1.1rem 1.5rem 1.25rem;
  box-shadow: 0 6px 20px #0005;
}

.ledger :global(:is(table, thead, tr, th, td)) { background: var(--cream) }
.ledger :global(td) { height: auto; padding-block: 0.3rem; line-height: 1.25 }

.word { letter-spacing: 0.05em }
.detail { font-size: 0.92rem; white-space: nowrap }
.charges { white-space: normal }

@media (max-width: 46rem) {
  .ledger { padding: 0.9rem }
  .ledger :global(:is(th, td)) { padding-inline: 0.3rem !important }

  /* The charges and the toll that was brought on don't fit. */
  .ledger :global(:is(th, td):is(:nth-child(3), :nth-child(5))) { display: none }
}
