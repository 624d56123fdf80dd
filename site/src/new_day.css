.new-day {
  display: flex;
  flex-wrap: wrap;
  align-items: center;
  justify-content: center;
  gap: 0.3rem 0.7rem;
  margin-bottom: 0.75rem;
  padding: 0.5rem;
  border-radius: 14px;
  background: var(--gold);
  box-shadow: 0 4px 14px #0007;
  color: var(--ink);
}

/* A phone scrolls down to the ending. Over the desk, though, this could hide the letters. */
.pinned { position: sticky; top: 0.4rem; z-index: 5 }

p { margin: 0; font-weight: 700 }
